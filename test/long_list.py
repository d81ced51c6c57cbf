#!/usr/bin/env python3
"""Asks for the shopping list in a full workshop where each bike that's listed raises the others' costs.

Each kind and size runs out at a different point, so costs have to be worked out again and again.
Then it orders a short list, which has to come true.
"""
import sys

sys.dont_write_bytecode = True
from harness import KINDS, approve, call, inspected_bike, part, rng, rolling, run, sizes


def shop_as_parts_run_out():
    for at, kind in enumerate(KINDS):
        call("PUT", "/prices/" + kind, {"price": 100 + at})

    # No wreck has a seatpost, so every bike has to buy some.
    wrecks = []
    for count in range(70):
        kinds = [kind for at, kind in enumerate(KINDS[:-1]) if count < 7 + 3 * at]
        parts = [part(kind, sizes(6), "good") for kind in kinds * 4]
        wrecks.append(inspected_bike(parts, frame_is_sound=False))
    for _ in range(130):
        inspected_bike([part(kind, sizes(rng.choice([0, 1, 1, 2, 6])), "missing") for kind in KINDS * 4])

    reply = call("GET", "/shopping?budget=100000000")
    costs = [bike["cost"] for bike in reply["bikes"]]
    assert len(costs) == 130 and costs == sorted(costs) and sum(costs) == reply["total"]

    reply = call("GET", f"/shopping?budget={sum(costs[:3])}")
    assert len(reply["bikes"]) == 3
    for bike in reply["bikes"]:
        for item in bike["buy"]:
            call("POST", "/orders", {"need": item["need"]["id"]}, 201)
    for wreck in wrecks:
        approve(wreck)

    assert rolling() == {bike["bike"]["id"] for bike in reply["bikes"]}


run(shop_as_parts_run_out)
