#!/usr/bin/env python3
"""Asks for proposals where dozens of donors would each only trade one bike for another.

No suggestion of them gains anything, so each bike and each donor is tried by itself, on top of the
many donors that do gain. Then it approves the proposals, which have to come true.
"""
import sys

sys.dont_write_bytecode = True
from full_workshop import KINDS, call, rng, run, sizes

COMMON = [kind for kind in KINDS if kind not in ("chain", "fork", "stem")]


def inspect(need_count, needs=(), has=()):
    kinds = rng.sample(COMMON * 4, len(COMMON) * 4)
    parts = [(kind, sizes(rng.randrange(3)), "missing") for kind in kinds[:need_count]]
    parts += [(kind, sizes(6), "good") for kind in kinds[need_count:]]
    parts += [(kind, {}, "missing") for kind in needs] + [(kind, {}, "good") for kind in has]
    bike = call("POST", "/bikes", {"label": "bike"}, 201)
    job = "/jobs/" + bike["jobs"][0]["id"]
    call("POST", job + "/claim")
    parts = [dict(zip(("kind", "sizes", "condition"), part)) for part in parts]
    call("POST", job + "/inspected", {"frame_is_sound": True, "parts": parts})


def rolling():
    bikes = call("GET", "/bikes")["bikes"]
    return {bike["id"] for bike in bikes if bike["decision"] != "donor" and not bike["shortages"]}


def propose_among_trades():
    # The bins have the only chains. A fork would let an earlier bike take one.
    for _ in range(60):
        call("POST", "/stock", {"kind": "chain", "sizes": {}, "bin": "A1"}, 201)
        inspect(24, needs=["chain"])
    for _ in range(50):
        inspect(20, needs=["chain", "fork"])
        inspect(40, needs=["stem"], has=["fork"])
    for _ in range(40):
        inspect(10, needs=["stem"])

    before = rolling()
    reply = call("GET", "/proposals")
    assert len(reply["would_finish"]) == 60 and not reply["would_stall"]
    for proposal in reply["proposals"]:
        call("PUT", f"/bikes/{proposal['donor']['id']}/decision", {"decision": "donor"})
    assert rolling() == before | {bike["id"] for bike in reply["would_finish"]}


run(propose_among_trades)
