#!/usr/bin/env python3
"""Has one inspection move thousands of promises, none of which can be put back.

The new bike takes one rare part from each of many others. They can't be finished any more, so all
their common parts go to the bikes behind them.
"""
import sys

sys.dont_write_bytecode = True
from full_workshop import KINDS, call, run


def inspect(parts, condition):
    bike = call("POST", "/bikes", {"label": "bike"}, 201)
    job = "/jobs/" + bike["jobs"][0]["id"]
    call("POST", job + "/claim")
    parts = [part | {"condition": condition} for part in parts]
    call("POST", job + "/inspected", {"frame_is_sound": True, "parts": parts})
    return bike["id"]


def take_the_rare_parts():
    common = [{"kind": kind, "sizes": {"size": "common"}} for kind in KINDS]
    rare = [{"kind": kind, "sizes": {"size": "rare"}} for kind in KINDS * 3]
    approval = {"decision": "donor", "even_if_whole": True}
    for parts in [rare] + [common * 4] * 52:
        call("PUT", f"/bikes/{inspect(parts, 'good')}/decision", approval)
    ahead = [inspect(common * 3 + [part], "missing") for part in rare]
    behind = [inspect(common * 3 + [part], "missing") for part in (common * 3)[1:]]

    def finishable():
        bikes = call("GET", "/bikes")["bikes"]
        return {bike["id"] for bike in bikes if bike["needs"] and not bike["shortages"]}

    assert finishable() == set(ahead)
    newcomer = inspect(rare, "missing")
    assert finishable() == {newcomer, *behind}


run(take_the_rare_parts)
