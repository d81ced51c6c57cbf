#!/usr/bin/env python3
"""Claims a removal while the bins hold as many promised chains as they can.

Any of them could be swapped for any other, so the rule that the bins come first follows them all,
and compares each need with all the loose chains that fit nothing.
"""
import sys

sys.dont_write_bytecode = True
from harness import approve, call, claim, inspected_bike, run


def chain(last_size):
    sizes = {name.rjust(40, "n"): "v" * 40 for name in "abcde"}
    return {"kind": "chain", "sizes": sizes | {"f".rjust(40, "n"): last_size.rjust(40, "v")}}


def four_chains(condition):
    return [chain("8") | {"condition": condition}] * 4


def claim_the_only_removal():
    needs = 199 * 4
    for at in range(2000):
        call("POST", "/stock", chain("8" if at < needs - 1 else "9") | {"bin": "A1"}, 201)
    for _ in range(199):
        inspected_bike(four_chains("missing"))
    approve(inspected_bike(four_chains("good")), even_if_whole=True)

    tasks = [job["task"] for job in call("GET", "/jobs")["jobs"]]
    assert (tasks.count("fitting"), tasks.count("removal")) == (needs - 1, 1)
    claim("removal")


run(claim_the_only_removal)
