#!/usr/bin/env python3
"""Asks for proposals where dozens of donors would each only trade one bike for another.

No suggestion of them gains anything, so each bike and each donor is tried by itself, on top of the
many donors that do gain. Then it approves the proposals, which have to come true.
"""
import sys

sys.dont_write_bytecode = True
from harness import KINDS, approve, call, inspected_bike, part, rng, rolling, run, sizes

COMMON = [kind for kind in KINDS if kind not in ("chain", "fork", "stem")]


def parts(need_count, needs=(), has=()):
    kinds = rng.sample(COMMON * 4, len(COMMON) * 4)
    return (
        [part(kind, sizes(rng.randrange(3)), "missing") for kind in kinds[:need_count]]
        + [part(kind, sizes(6), "good") for kind in kinds[need_count:]]
        + [part(kind, {}, "missing") for kind in needs]
        + [part(kind, {}, "good") for kind in has]
    )


def propose_among_trades():
    # The bins have the only chains. A fork would let an earlier bike take one.
    for _ in range(60):
        call("POST", "/stock", {"kind": "chain", "sizes": {}, "bin": "A1"}, 201)
        inspected_bike(parts(24, needs=["chain"]))
    for _ in range(50):
        inspected_bike(parts(20, needs=["chain", "fork"]))
        inspected_bike(parts(40, needs=["stem"], has=["fork"]))
    for _ in range(40):
        inspected_bike(parts(10, needs=["stem"]))

    before = rolling()
    reply = call("GET", "/proposals")
    assert len(reply["would_finish"]) == 60 and not reply["would_stall"]
    for proposal in reply["proposals"]:
        approve(proposal["donor"])
    assert rolling() == before | {bike["id"] for bike in reply["would_finish"]}


run(propose_among_trades)
