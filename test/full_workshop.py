#!/usr/bin/env python3
"""Fills the built server to its limits, and checks that each route still answers.

The sizes are as long as they may be, and nearly every part fits nearly every need of its kind,
which is the most work for planning.
"""
import http.client
import json
import os
import random
import subprocess
import time

KINDS = """front_wheel rear_wheel tire tube front_brake rear_brake brake_lever brake_pads chain
cassette crankset bottom_bracket front_derailleur rear_derailleur shifter fork headset stem
handlebar grips pedals saddle seatpost""".split()
SKILLS = "inspection wheels brakes drivetrain steering general safety_check".split()
LOGIN = {"name": "cora", "password": "a long password"}

rng = random.Random(1)
slowest = {}
token = None


def call(method, path, body=None, status=200):
    headers = {"content-type": "application/json"}
    if token:
        headers["authorization"] = f"Bearer {token}"
    began = time.monotonic()
    connection.request(method, path, None if body is None else json.dumps(body), headers)
    response = connection.getresponse()
    text = response.read()
    route = method + " " + "/".join(":id" if len(p) > 20 else p for p in path.split("?")[0].split("/"))
    route = "PUT /prices/:kind" if route.startswith("PUT /prices") else route
    slowest[route] = max(slowest.get(route, 0), time.monotonic() - began)
    assert response.status == status, (route, response.status, text[:300])
    return json.loads(text) if text else None


def sizes(count):
    names = rng.sample("abcdefgh", count)
    return {name.rjust(40, "n"): "v" * 40 for name in names}


def inspect(good_share, frame_is_sound):
    bike = call("POST", "/bikes", {"label": "b" * 80}, 201)
    parts = []
    for kind in KINDS * 4:
        is_good = rng.random() < good_share
        parts.append({
            "kind": kind,
            "sizes": sizes(6 if is_good else rng.choice([0, 1, 1, 2, 6])),
            "condition": "good" if is_good else "missing",
        })
    job = "/jobs/" + bike["jobs"][0]["id"]
    call("POST", job + "/claim")
    call("POST", job + "/inspected", {"frame_is_sound": frame_is_sound, "parts": parts})
    return bike["id"]


def claim(task):
    job = next(job for job in call("GET", "/jobs")["jobs"] if job["task"] == task)
    call("POST", f"/jobs/{job['id']}/claim")
    return "/jobs/" + job["id"]


def order_parts():
    needs = [item["need"] for bike in call("GET", "/shopping?budget=100000000")["bikes"] for item in bike["buy"]]
    orders = [call("POST", "/orders", {"need": need["id"]}, 201) for need in needs[:2]]
    call("POST", f"/orders/{orders[0]['id']}/arrived", {"bin": "N1", "sizes": needs[0]["sizes"]})
    call("DELETE", "/orders/" + orders[1]["id"], status=204)
    assert [order["part"]["bin"] for order in call("GET", "/orders")["orders"]] == ["N1"]


def replace_own_account():
    global token
    for job in call("GET", "/jobs")["jobs"][:200]:
        call("POST", f"/jobs/{job['id']}/claim")
    old_id = call("GET", "/me")["id"]
    joined = call("POST", "/join", LOGIN | {"name": "cora2"}, 201)
    assert call("POST", f"/people/{old_id}/replace", {"with": joined["id"]})["skills"] == SKILLS
    token = joined["token"]
    assert not any("claimed_by" in job for job in call("GET", "/jobs?all=true")["jobs"])


def fill_and_use():
    for _ in range(2000):
        part = call("POST", "/stock", {"kind": "chain", "sizes": sizes(6), "bin": "A1"}, 201)
    call("POST", "/stock", {"kind": "chain", "sizes": {}, "bin": "A1"}, 409)

    wrecks = [inspect(1, False) for _ in range(80)]
    needy = [inspect(0.1, True) for _ in range(120)]
    call("POST", "/bikes", {"label": "one too many"}, 409)
    assert call("GET", "/proposals")["would_finish"]
    for kind in KINDS:
        call("PUT", "/prices/" + kind, {"price": 1_000_000})
    assert call("GET", "/shopping?budget=100000000")["bikes"]
    for wreck in wrecks:
        call("PUT", f"/bikes/{wreck}/decision", {"decision": "donor"})

    call("GET", "/proposals")
    assert len(call("GET", "/bikes")["bikes"]) == 200
    assert len(call("GET", "/stock")["parts"]) == 2000
    promised = [job["part"]["id"] for job in call("GET", "/jobs?all=true")["jobs"]]
    assert len(promised) == len(set(promised)) > 5000

    order_parts()
    call("POST", claim("removal") + "/removed", {"bin": "B2"})
    call("POST", claim("removal") + "/faulty", {"condition": "seized"})
    call("POST", claim("fitting") + "/fitted")
    call("POST", claim("fitting") + "/hand-back", status=204)
    call("DELETE", "/stock/" + part["id"], status=204)
    call("POST", f"/bikes/{wrecks[0]}/reinspect")
    call("POST", f"/bikes/{needy[0]}/scrap")
    replace_own_account()


def run(scene):
    """Starts the server, and plays the scene as a coordinator with every skill."""
    global connection, token
    settings = {"COORDINATOR_NAME": LOGIN["name"], "COORDINATOR_PASSWORD": LOGIN["password"]}
    server = subprocess.Popen([os.environ["PROGRAM"]], env=os.environ | settings, stdout=subprocess.PIPE)
    try:
        assert server.stdout.readline(), "the server didn't start"
        connection = http.client.HTTPConnection("127.0.0.1", int(os.environ["PORT"]), timeout=60)
        token = call("POST", "/login", LOGIN)["token"]
        call("PUT", "/people/" + call("GET", "/me")["id"], {"role": "coordinator", "skills": SKILLS})
        scene()
    finally:
        server.terminate()
        server.wait()
        for route, seconds in slowest.items():
            print(f"{seconds * 1000:6.0f} ms  {route}")


if __name__ == "__main__":
    run(fill_and_use)
