#!/usr/bin/env python3
"""Has one inspection move thousands of promises, none of which can be put back.

The new bike takes one rare part from each of many others. They can't be finished any more, so all
their common parts go to the bikes behind them.
"""
import sys

sys.dont_write_bytecode = True
from harness import KINDS, approve, call, inspected_bike, part, run


def parts(kinds, size, condition):
    return [part(kind, {"size": size}, condition) for kind in kinds]


def bike_needing(common, rare):
    return inspected_bike(parts(common, "common", "missing") + parts(rare, "rare", "missing"))["id"]


def take_the_rare_parts():
    for on_donor in [parts(KINDS * 3, "rare", "good")] + [parts(KINDS * 4, "common", "good")] * 52:
        approve(inspected_bike(on_donor), even_if_whole=True)
    ahead = [bike_needing(common=KINDS * 3, rare=[kind]) for kind in KINDS * 3]
    behind = [bike_needing(common=KINDS * 3 + [kind], rare=[]) for kind in (KINDS * 3)[1:]]

    def finishable():
        bikes = call("GET", "/bikes")["bikes"]
        return {bike["id"] for bike in bikes if bike["needs"] and not bike["shortages"]}

    assert finishable() == set(ahead)
    newcomer = bike_needing(common=[], rare=KINDS * 3)
    assert finishable() == {newcomer, *behind}


run(take_the_rare_parts)
