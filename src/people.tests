import server/scenarios { anonymous, as_user, kill, start }
import ./helpers {
  appoint, crew, join, labels, log_in, refusal_in, send_login, volunteer, with_server,
}

test "someone who joins is an outsider, and is remembered after a crash" with scenarios {
  with_server(() => {
    ann = join("ann")
    kill()
    start([])
    expect ann.get("/me").text_at("role") == "outsider"
    expect anonymous().get("/me").status() == 401
  })
}

test "logging out ends just that token" with scenarios {
  with_server(() => {
    (_, ann, _) = crew()
    again = log_in("ann")
    expect again.post("/logout", "").status() == 204
    expect again.get("/me").status() == 401
    expect ann.get("/me").status() == 200
  })
}

test "a wrong password is refused, and so is a name that's taken" with scenarios {
  with_server(() => {
    _ = crew()
    expect send_login("/login", "ann", "a wrong password").status() == 401
    expect send_login("/join", "ann", "ann password").status() == 409
  })
}

test "only a coordinator gives out roles and skills" with scenarios {
  with_server(() => {
    cora = log_in("cora")
    (ann, bo) = (volunteer(cora, "ann", [:brakes, :wheels, :brakes]), join("bo"))
    expect ann.get("/me").json_at("skills") == `["wheels","brakes"]`
    expect refusal_in(appoint(ann, ann, :coordinator, [])) == "403 not_coordinator"
    expect refusal_in(appoint(bo, bo, :volunteer, [])) == "403 outsider"
    expect ann.get("/people").status() == 403
    expect cora.get("/people").int_at("people.size") == 3
    expect cora.put("/people/nobody", `{"role":"volunteer","skills":[]}`).status() == 404
  })
}

test "the last coordinator can't step down" with scenarios {
  with_server(() => {
    (cora, ann) = (log_in("cora"), join("ann"))
    expect refusal_in(appoint(cora, cora, :volunteer, [])) == "409 last_coordinator"
    expect appoint(cora, ann, :coordinator, []).status() == 200
    expect appoint(cora, cora, :volunteer, []).status() == 200

    // The settings still name her, but don't give the role back.
    kill()
    start([])
    expect cora.get("/people").status() == 403
  })
}

test "people are listed in the order that they joined, in pages of 1 to 200" with scenarios {
  with_server(() => {
    cora = log_in("cora")
    for name in ["ann", "bob", "dan"] { _ = volunteer(cora, name, Skill.all) }
    first = cora.get("/people?limit=3")
    expect labels(first, "people", "name") == "cora, ann, bob"
    last = cora.get("/people?limit=3&from={first.text_at("next")}")
    expect labels(last, "people", "name") == "dan" and not last.contains(`"next"`)
    expect [200, 0, 201].map(limit => cora.get("/people?limit={limit}").status()) == [200, 400, 400]
  })
}

test "the settings add a coordinator under a new name, and change no other account" with scenarios {
  with_server(() => {
    (cora, ann, _) = crew()
    start(["COORDINATOR_NAME=ann", "COORDINATOR_PASSWORD=a new password"])
    expect ann.get("/me").text_at("role") == "volunteer"
    expect send_login("/login", "ann", "ann password").status() == 200
    expect send_login("/login", "ann", "a new password").status() == 401

    start(["COORDINATOR_NAME=dora"])
    dora = as_user("dora").with_login(send_login("/login", "dora", "a new password"))
    for person in [cora, dora] { expect person.get("/me").text_at("role") == "coordinator" }
  })
}
