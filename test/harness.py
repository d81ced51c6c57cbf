"""What the scripts share. It has no #! line, so `stet test --scripts` doesn't run it."""
import http.client
import json
import os
import random
import subprocess
import time

KINDS = """front_wheel rear_wheel tire tube front_brake rear_brake brake_lever brake_pads chain
cassette crankset bottom_bracket front_derailleur rear_derailleur shifter fork headset stem
handlebar grips pedals saddle seatpost""".split()
SKILLS = "inspection wheels brakes drivetrain steering general safety_check".split()
LOGIN = {"name": "cora", "password": "a long password"}

rng = random.Random(1)
slowest = {}
token = None


def call(method, path, body=None, status=200):
    headers = {"content-type": "application/json"}
    if token:
        headers["authorization"] = f"Bearer {token}"
    began = time.monotonic()
    connection.request(method, path, None if body is None else json.dumps(body), headers)
    response = connection.getresponse()
    text = response.read()
    route = method + " " + "/".join(":id" if len(p) > 20 else p for p in path.split("?")[0].split("/"))
    route = "PUT /prices/:kind" if route.startswith("PUT /prices") else route
    slowest[route] = max(slowest.get(route, 0), time.monotonic() - began)
    assert response.status == status, (route, response.status, text[:300])
    return json.loads(text) if text else None


def sizes(count):
    names = rng.sample("abcdefgh", count)
    return {name.rjust(40, "n"): "v" * 40 for name in names}


def part(kind, sizes, condition):
    return {"kind": kind, "sizes": sizes, "condition": condition}


def any_parts(good_share):
    """As many parts as a bike may have. Nearly every good one fits nearly every need of its kind."""
    return [
        part(kind, sizes(6), "good")
        if rng.random() < good_share
        else part(kind, sizes(rng.choice([0, 1, 1, 2, 6])), "missing")
        for kind in KINDS * 4
    ]


# These take and return a bike as the server shows it.


def donate():
    return call("POST", "/bikes", {"label": "b" * 80}, 201)


def report(bike, route, body):
    """Claims the bike's first job, and reports on it."""
    job = "/jobs/" + bike["jobs"][0]["id"]
    call("POST", job + "/claim")
    return call("POST", f"{job}/{route}", body)


def inspect(bike, parts, frame_is_sound=True):
    return report(bike, "inspected", {"frame_is_sound": frame_is_sound, "parts": parts})


def inspected_bike(parts, frame_is_sound=True):
    return inspect(donate(), parts, frame_is_sound)


def approve(bike, even_if_whole=False):
    verdict = {"decision": "donor", "even_if_whole": even_if_whole}
    return call("PUT", f"/bikes/{bike['id']}/decision", verdict)


def claim(task):
    """Claims the first job that's offered with this task, and returns its path."""
    job = next(job for job in call("GET", "/jobs")["jobs"] if job["task"] == task)
    call("POST", f"/jobs/{job['id']}/claim")
    return "/jobs/" + job["id"]


def rolling():
    """The ids of the bikes with no shortage, donors aside."""
    bikes = call("GET", "/bikes")["bikes"]
    return {bike["id"] for bike in bikes if bike["decision"] != "donor" and not bike["shortages"]}


def join(name):
    return call("POST", "/join", LOGIN | {"name": name}, 201)


def act_as(account):
    """Makes the later calls with the token that /join or /login gave."""
    global token
    token = account["token"]


def run(scene):
    """Starts the server, and plays the scene as a coordinator with every skill."""
    global connection
    settings = {"COORDINATOR_NAME": LOGIN["name"], "COORDINATOR_PASSWORD": LOGIN["password"]}
    server = subprocess.Popen([os.environ["PROGRAM"]], env=os.environ | settings, stdout=subprocess.PIPE)
    try:
        assert server.stdout.readline(), "the server didn't start"
        connection = http.client.HTTPConnection("127.0.0.1", int(os.environ["PORT"]), timeout=60)
        act_as(call("POST", "/login", LOGIN))
        call("PUT", "/people/" + call("GET", "/me")["id"], {"role": "coordinator", "skills": SKILLS})
        scene()
    finally:
        server.terminate()
        server.wait()
        for route, seconds in slowest.items():
            print(f"{seconds * 1000:6.0f} ms  {route}")
