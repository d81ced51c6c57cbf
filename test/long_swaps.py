#!/usr/bin/env python3
"""Claims a removal while the bins hold as many promised chains as they can.

Any of them could be swapped for any other, so the rule that the bins come first follows them all,
and compares each need with all the loose chains that fit nothing.
"""
import sys

sys.dont_write_bytecode = True
from full_workshop import call, claim, run


def chain(last_size):
    sizes = {name.rjust(40, "n"): "v" * 40 for name in "abcde"}
    return {"kind": "chain", "sizes": sizes | {"f".rjust(40, "n"): last_size.rjust(40, "v")}}


def inspect_chains(condition):
    bike = call("POST", "/bikes", {"label": "bike"}, 201)
    job = "/jobs/" + bike["jobs"][0]["id"]
    call("POST", job + "/claim")
    parts = [chain("8") | {"condition": condition}] * 4
    call("POST", job + "/inspected", {"frame_is_sound": True, "parts": parts})
    return bike["id"]


def claim_the_only_removal():
    needs = 199 * 4
    for at in range(2000):
        call("POST", "/stock", chain("8" if at < needs - 1 else "9") | {"bin": "A1"}, 201)
    for _ in range(199):
        inspect_chains("missing")
    approval = {"decision": "donor", "even_if_whole": True}
    call("PUT", f"/bikes/{inspect_chains('good')}/decision", approval)

    tasks = [job["task"] for job in call("GET", "/jobs")["jobs"]]
    assert (tasks.count("fitting"), tasks.count("removal")) == (needs - 1, 1)
    claim("removal")


run(claim_the_only_removal)
