#!/usr/bin/env python3
"""Asks for proposals in a workshop that's full of stuck bikes, each with all the parts it may have.

With no wrecks and no stock, a bike can only be finished by giving up others.
"""
import sys

sys.dont_write_bytecode = True
from harness import any_parts, call, inspected_bike, run


def propose_among_stuck_bikes():
    for _ in range(200):
        inspected_bike(any_parts(0.5))
    reply = call("GET", "/proposals")
    finished = {bike["id"] for bike in reply["would_finish"]}
    donors = {proposal["donor"]["id"] for proposal in reply["proposals"]}
    assert len(finished) > 50 and not finished & donors

    supplies = [supply for proposal in reply["proposals"] for supply in proposal["supplies"]]
    supplied = {supply["need"]["id"] for supply in supplies}
    assert len({supply["part"]["id"] for supply in supplies}) == len(supplied) == len(supplies)
    for bike in finished:
        for part in call("GET", "/bikes/" + bike)["parts"]:
            assert part["condition"] == "good" or part["id"] in supplied


run(propose_among_stuck_bikes)
