#!/usr/bin/env python3
"""Fills the built server to its limits, and checks that each route still answers.

The sizes are as long as they may be, and nearly every part fits nearly every need of its kind,
which is the most work for planning.
"""
import sys

sys.dont_write_bytecode = True
from harness import (
    KINDS, SKILLS, act_as, any_parts, approve, call, claim, inspected_bike, join, run, sizes,
)


def order_parts():
    needs = [item["need"] for bike in call("GET", "/shopping?budget=100000000")["bikes"] for item in bike["buy"]]
    orders = [call("POST", "/orders", {"need": need["id"]}, 201) for need in needs[:2]]
    call("POST", f"/orders/{orders[0]['id']}/arrived", {"bin": "N1", "sizes": needs[0]["sizes"]})
    call("DELETE", "/orders/" + orders[1]["id"], status=204)
    assert [order["part"]["bin"] for order in call("GET", "/orders")["orders"]] == ["N1"]


def replace_own_account():
    for job in call("GET", "/jobs")["jobs"][:200]:
        call("POST", f"/jobs/{job['id']}/claim")
    old_id = call("GET", "/me")["id"]
    joined = join("cora2")
    assert call("POST", f"/people/{old_id}/replace", {"with": joined["id"]})["skills"] == SKILLS
    act_as(joined)
    assert not any("claimed_by" in job for job in call("GET", "/jobs?all=true")["jobs"])


def fill_and_use():
    for _ in range(2000):
        part = call("POST", "/stock", {"kind": "chain", "sizes": sizes(6), "bin": "A1"}, 201)
    call("POST", "/stock", {"kind": "chain", "sizes": {}, "bin": "A1"}, 409)

    wrecks = [inspected_bike(any_parts(1), frame_is_sound=False) for _ in range(80)]
    needy = [inspected_bike(any_parts(0.1)) for _ in range(120)]
    call("POST", "/bikes", {"label": "one too many"}, 409)
    assert call("GET", "/proposals")["would_finish"]
    for kind in KINDS:
        call("PUT", "/prices/" + kind, {"price": 1_000_000})
    assert call("GET", "/shopping?budget=100000000")["bikes"]
    for wreck in wrecks:
        approve(wreck)

    call("GET", "/proposals")
    assert len(call("GET", "/bikes")["bikes"]) == 200
    assert len(call("GET", "/stock")["parts"]) == 2000
    promised = [job["part"]["id"] for job in call("GET", "/jobs?all=true")["jobs"]]
    assert len(promised) == len(set(promised)) > 5000

    order_parts()
    call("POST", claim("removal") + "/removed", {"bin": "B2"})
    call("POST", claim("removal") + "/faulty", {"condition": "seized"})
    call("POST", claim("fitting") + "/fitted")
    call("POST", claim("fitting") + "/hand-back", status=204)
    call("DELETE", "/stock/" + part["id"], status=204)
    call("POST", f"/bikes/{wrecks[0]['id']}/reinspect")
    call("POST", f"/bikes/{needy[0]['id']}/scrap")
    replace_own_account()


run(fill_and_use)
