#!/usr/bin/env python3
"""Asks for the shopping list in a full workshop where each bike that's listed raises the others' costs.

Each kind and size runs out at a different point, so costs have to be worked out again and again.
Then it orders a short list, which has to come true.
"""
import sys

sys.dont_write_bytecode = True
from full_workshop import KINDS, call, rng, run, sizes


def inspect(parts, frame_is_sound):
    bike = call("POST", "/bikes", {"label": "bike"}, 201)
    job = "/jobs/" + bike["jobs"][0]["id"]
    call("POST", job + "/claim")
    parts = [dict(zip(("kind", "sizes", "condition"), part)) for part in parts]
    call("POST", job + "/inspected", {"frame_is_sound": frame_is_sound, "parts": parts})
    return bike["id"]


def shop_as_parts_run_out():
    for at, kind in enumerate(KINDS):
        call("PUT", "/prices/" + kind, {"price": 100 + at})

    # No wreck has a seatpost, so every bike has to buy some.
    wrecks = []
    for count in range(70):
        kinds = [kind for at, kind in enumerate(KINDS[:-1]) if count < 7 + 3 * at]
        wrecks.append(inspect([(kind, sizes(6), "good") for kind in kinds * 4], False))
    for _ in range(130):
        inspect([(kind, sizes(rng.choice([0, 1, 1, 2, 6])), "missing") for kind in KINDS * 4], True)

    reply = call("GET", "/shopping?budget=100000000")
    costs = [bike["cost"] for bike in reply["bikes"]]
    assert len(costs) == 130 and costs == sorted(costs) and sum(costs) == reply["total"]

    reply = call("GET", f"/shopping?budget={sum(costs[:3])}")
    assert len(reply["bikes"]) == 3
    for bike in reply["bikes"]:
        for item in bike["buy"]:
            call("POST", "/orders", {"need": item["need"]["id"]}, 201)
    for wreck in wrecks:
        call("PUT", f"/bikes/{wreck}/decision", {"decision": "donor"})

    bikes = call("GET", "/bikes")["bikes"]
    rolling = {bike["id"] for bike in bikes if bike["decision"] != "donor" and not bike["shortages"]}
    assert rolling == {bike["bike"]["id"] for bike in reply["bikes"]}


run(shop_as_parts_run_out)
