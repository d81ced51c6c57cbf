#!/usr/bin/env python3
"""Puts thousands of removals on hold, and has one bike fail the fullest check 300 times."""
import sys

sys.dont_write_bytecode = True
from harness import KINDS, approve, call, donate, inspect, part, report, run


def all_parts(condition, size):
    return [part(kind, {"size": size}, condition) for kind in KINDS * 4]


def fail_again_and_again():
    bike = donate()
    for turn in range(300):
        bike = inspect(bike, all_parts("good", "other"))
        faults = [{"part": found["id"], "condition": "missing"} for found in bike["parts"]]
        report(bike, "checked", {"passed": False, "faults": faults, "note": f"{turn:500}"})
        bike = call("POST", f"/bikes/{bike['id']}/reinspect")
    assert [int(check["note"]) for check in bike["failed_checks"]] == list(range(300))


def hold_every_removal():
    bikes = [donate() for _ in range(199)]
    for bike in bikes[:99]:
        inspect(bike, all_parts("good", "1" * 35 + ".0 mm"))
        approve(bike, even_if_whole=True)

    # Each of the others has one need that no donor can meet.
    for bike in bikes[99:]:
        inspect(bike, all_parts("missing", "1" * 35)[1:] + all_parts("missing", "rare")[:1])

    [inspection] = call("GET", "/jobs")["jobs"]
    assert len(inspection["failed_checks"]) == 300
    on_hold = [job for job in call("GET", "/jobs?all=true")["jobs"] if "on_hold" in job]
    assert len(on_hold) > 9000
    assert call("POST", f"/jobs/{on_hold[0]['id']}/claim", status=409)["error"] == "on_hold"
    assert [job["on_hold"] for job in call("GET", "/bikes/" + bikes[0]["id"])["jobs"]] == [True] * 92


def fail_and_hold():
    fail_again_and_again()
    hold_every_removal()


run(fail_and_hold)
