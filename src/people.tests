import server/scenarios { anonymous, kill, start }
import ./helpers { join, log_in, volunteer, with_server }

test "someone who joins is an outsider, and is remembered after a crash" with scenarios {
  with_server(() => {
    ann = join("ann")
    kill()
    start([])
    expect ann.get("/me").text_at("role") == "outsider"
    expect anonymous().get("/me").status() == 401
  })
}

test "only a coordinator gives out roles and skills" with scenarios {
  with_server(() => {
    cora = log_in("cora")
    (ann, bo) = (volunteer(cora, "ann", [:brakes, :wheels, :brakes]), join("bo"))
    expect ann.get("/me").json_at("skills") == `["wheels","brakes"]`
    expect helpers.appoint(ann, ann, :coordinator, []).text_at("error") == "not_coordinator"
    expect helpers.appoint(bo, bo, :volunteer, []).text_at("error") == "outsider"
    expect ann.get("/people").status() == 403
    expect cora.get("/people").int_at("people.size") == 3
    expect cora.put("/people/nobody", `{"role":"volunteer","skills":[]}`).status() == 404
  })
}

test "the last coordinator can't step down" with scenarios {
  with_server(() => {
    (cora, ann) = (log_in("cora"), join("ann"))
    expect helpers.appoint(cora, cora, :volunteer, []).text_at("error") == "last_coordinator"
    expect helpers.appoint(cora, ann, :coordinator, []).status() == 200
    expect helpers.appoint(cora, cora, :volunteer, []).status() == 200

    // The settings still name her, but don't give the role back.
    kill()
    start([])
    expect cora.get("/people").status() == 403
  })
}
