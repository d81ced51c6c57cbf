import server/scenarios { Reply, TestClient, kill, start }
import ./helpers {
  appoint, claim_on, crew, donate, id_of, inspected_bike, inspection, job_on, join, log_in,
  refusal_in, replace_account, replace_by_id, stocked, volunteer, with_server,
}
import ./parts { Skill }

// Cora, Ann, and a new account of Ann's that has just joined.
fn forgetful_crew() -> (TestClient, TestClient, TestClient) {
  cora = log_in("cora")
  (cora, volunteer(cora, "ann", [:inspection, :wheels]), join("ann2"))
}

fn role_and_skills(shown: Reply) -> Text { "{shown.text_at("role")} {shown.json_at("skills")}" }

test "a new account takes the old one's role and skills, and keeps them after a crash"
    with scenarios {
  with_server(() => {
    (cora, ann, ann2) = forgetful_crew()
    reply = replace_account(cora, ann, ann2)
    expect reply.status() == 200 and not reply.contains("replaced_by")
    expect reply.text_at("id") == id_of(ann2) and reply.text_at("name") == "ann2"
    expect role_and_skills(reply) == `volunteer ["inspection","wheels"]`

    if each(false, true) {
      kill()
      start([])
    }

    expect ann2.get("/bikes").status() == 200 and log_in("ann2").get("/bikes").status() == 200
    expect role_and_skills(ann2.get("/me")) == `volunteer ["inspection","wheels"]`
    expect refusal_in(ann.get("/bikes")) == "403 outsider"
    me = log_in("ann").get("/me")
    expect role_and_skills(me) == "outsider []" and me.text_at("replaced_by") == id_of(ann2)

    listed = cora.get("/people")
    for at in 0..3 {
      is_ann = listed.text_at("people.{at}.name") == "ann"
      expect listed.json_at("people.{at}").contains("replaced_by") == is_ann
      if is_ann {
        expect listed.text_at("people.{at}.replaced_by") == id_of(ann2)
      }
    }
  })
}

test "a replaced account hands back its jobs" with scenarios {
  with_server(() => {
    (cora, ann, ann2) = forgetful_crew()
    job = claim_on(ann, donate(ann, "Red"))
    expect replace_account(cora, ann, ann2).status() == 200
    expect not cora.get("/jobs?all=true").contains("claimed_by")

    report = inspection([], frame_is_sound: false)
    expect ann.post("{job}/inspected", report).status() == 403
    expect ann2.post("{job}/claim", "").status() == 200
    expect ann2.post("{job}/inspected", report).status() == 200
  })
}

test "the new account loses its own skills, and the jobs that took them" with scenarios {
  with_server(() => {
    cora = log_in("cora")
    inspects = each(true, false)
    skills: List<Skill> = if inspects { [:inspection, :wheels] } else { [:wheels] }
    (ann, ann2) = (volunteer(cora, "ann", skills), volunteer(cora, "ann2", [:inspection, :brakes]))
    _ = claim_on(ann2, donate(ann2, "Red"))

    reply = replace_account(cora, ann, ann2)
    jobs = cora.get("/jobs?all=true")
    if inspects {
      expect reply.json_at("skills") == `["inspection","wheels"]`
      expect jobs.text_at("jobs.0.claimed_by") == "ann2"
    } else {
      expect reply.json_at("skills") == `["wheels"]`
      expect jobs.int_at("jobs.size") == 1 and not jobs.contains("claimed_by")
    }
  })
}

test "a refused replacement changes neither account" with scenarios {
  with_server(() => {
    (cora, ann, ann2) = forgetful_crew()
    job = claim_on(ann, donate(ann, "Red"))
    before = cora.get("/people").json_at("people")
    expect refusal_in(replace_account(ann, ann, ann2)) == "403 not_coordinator"
    expect refusal_in(replace_account(ann2, ann, ann2)) == "403 outsider"
    expect replace_by_id(ann, "nobody", "nobody").status() == 403
    for body in [`{}`, `{"with":null}`, `{"with":7}`, `{"with":["a"]}`, `[]`, ""] {
      expect cora.post("/people/{id_of(ann)}/replace", body).status() == 400
      expect ann.post("/people/{id_of(ann)}/replace", body).status() == 400
    }

    expect replace_by_id(cora, "nobody", id_of(ann2)).status() == 404
    for unknown in ["nobody", "", "n".repeat(60_000)] {
      expect replace_by_id(cora, id_of(ann), unknown).status() == 404
    }

    expect replace_by_id(cora, "nobody", "nobody").status() == 404
    expect refusal_in(replace_account(cora, ann, ann)) == "409 same_account"
    expect refusal_in(replace_account(cora, ann, cora)) == "409 last_coordinator"
    expect cora.get("/people").json_at("people") == before
    expect ann.post("{job}/inspected", inspection([])).status() == 200
  })
}

test "a replacement with its ids the wrong way round is refused" with scenarios {
  with_server(() => {
    (cora, ann, ann2) = forgetful_crew()
    (bo, dan) = (volunteer(cora, "bo", []), join("dan"))
    expect refusal_in(replace_account(cora, ann, cora)) == "409 last_coordinator"
    expect appoint(cora, dan, :coordinator, []).status() == 200

    before = cora.get("/people").body
    expect refusal_in(replace_account(cora, ann2, ann)) == "409 would_demote"
    expect refusal_in(replace_account(cora, ann, dan)) == "409 would_demote"
    expect cora.get("/people").body == before

    expect replace_account(cora, ann, ann2).status() == 200
    expect replace_account(cora, ann2, bo).status() == 200
    expect refusal_in(replace_account(cora, ann, dan)) == "409 replaced"
  })
}

test "a replacement goes through just if the new account's role is no higher" with scenarios {
  lowest_first = [Role.outsider, Role.volunteer, Role.coordinator]
  (given, had) = (each(0..3), each(0..3))
  with_server(() => {
    (cora, ann, ann2) = forgetful_crew()
    expect appoint(cora, ann, lowest_first[given], []).status() == 200
    expect appoint(cora, ann2, lowest_first[had], []).status() == 200
    expect replace_account(cora, ann, ann2).status() == if given < had { 409 } else { 200 }
    expect ann2.get("/me").text_at("role") == lowest_first[max(given, had)].name
  })
}

test "a replacement can't be undone, but the new account may be replaced in its turn"
    with scenarios {
  with_server(() => {
    (cora, ann, ann2) = forgetful_crew()
    ann3 = join("ann3")
    expect replace_account(cora, ann, ann2).status() == 200
    for role in Role.all {
      expect refusal_in(appoint(cora, ann, role, [])) == "409 replaced"
    }

    for (former, successor) in [(ann, ann3), (ann2, ann), (ann, cora), (cora, ann)] {
      expect refusal_in(replace_account(cora, former, successor)) == "409 replaced"
    }

    expect refusal_in(replace_account(cora, ann, ann)) == "409 same_account"
    expect replace_by_id(cora, id_of(ann), "nobody").status() == 404

    expect replace_account(cora, ann2, ann3).status() == 200
    expect role_and_skills(ann3.get("/me")) == `volunteer ["inspection","wheels"]`
    expect ann.get("/me").text_at("replaced_by") == id_of(ann2)
    expect ann2.get("/me").text_at("replaced_by") == id_of(ann3)
  })
}

test "a coordinator may replace their own account" with scenarios {
  with_server(() => {
    (cora, cora2) = (log_in("cora"), join("cora2"))
    expect replace_account(cora, cora, cora2).status() == 200

    // The settings still name her, but don't give the role back.
    if each(false, true) {
      kill()
      start([])
    }

    expect cora2.get("/me").text_at("role") == "coordinator"
    expect refusal_in(cora.get("/people")) == "403 outsider"
  })
}

test "neither account is sent a stored reply from before the replacement" with scenarios {
  with_server(() => {
    (cora, ann, ann2) = forgetful_crew()
    expect appoint(cora, ann2, :volunteer, []).status() == 200
    donor = each(ann, ann2).with_header("idempotency-key", "k")
    _ = donate(donor, "Red")
    expect replace_account(cora, ann, ann2).status() == 200
    expect refusal_in(donor.post("/bikes", `{"label":"Red"}`)) == "409 already_done"
  })
}

// Takes in a bike, which this person fits a chain to. Returns its id.
fn repaired_bike(by: TestClient) -> Text {
  bike = inspected_bike(by, "Red", ["chain missing"])
  _ = stocked(by, "chain")
  expect by.post("{claim_on(by, bike)}/fitted", "").text_at("jobs.0.task") == "safety_check"
  bike
}

fn pass(by: TestClient, bike: Str) {
  expect by.post("{claim_on(by, bike)}/checked", `{"passed":true}`).text_at("stage") == "ready"
}

test "nobody checks a bike that they repaired under an earlier account" with scenarios {
  with_server(() => {
    (cora, ann, bo) = crew()
    red = repaired_bike(ann)
    var latest = ann
    for name in ["ann2", "ann3"] {
      next = join(name)
      expect replace_account(cora, latest, next).status() == 200
      latest = next
      expect latest.get("/jobs").int_at("jobs.size") == 0
      expect refusal_in(latest.post("{job_on(bo, red)}/claim", "")) == "403 own_repair"
    }

    // Nor does it help to take another account's place, or to restart.
    expect replace_account(cora, volunteer(cora, "ann0", Skill.all), latest).status() == 200
    kill()
    start([])
    expect refusal_in(latest.post("{job_on(bo, red)}/claim", "")) == "403 own_repair"

    pass(bo, red)
    expect cora.post("/bikes/{red}/ride-out", "").json_at("repaired_by") == `["ann"]`
  })
}

test "a check of what turns out to be one's own repair is handed back" with scenarios {
  with_server(() => {
    (cora, ann, bo) = crew()
    ann2 = volunteer(cora, "ann2", Skill.all)
    (red, blue) = (repaired_bike(ann), repaired_bike(bo))
    (own, other) = (claim_on(ann2, red), claim_on(ann2, blue))
    expect replace_account(cora, ann, ann2).status() == 200

    expect refusal_in(ann2.post("{own}/checked", `{"passed":true}`)) == "403 not_your_job"
    expect ann2.post("{other}/checked", `{"passed":true}`).status() == 200
    expect bo.post("{own}/claim", "").status() == 200
  })
}

test "a bike that turns out to have been passed by its repairer needs another check"
    with scenarios {
  with_server(() => {
    (cora, ann, bo) = crew()
    ann2 = volunteer(cora, "ann2", Skill.all)
    (repairer, checker) = each((ann, ann2), (ann2, ann))
    (red, gone) = (repaired_bike(repairer), repaired_bike(repairer))
    (blue, green) = (repaired_bike(bo), repaired_bike(repairer))
    for bike in [red, gone, blue] { pass(checker, bike) }
    pass(bo, green)
    expect cora.post("/bikes/{gone}/ride-out", "").status() == 200

    // The two may be linked directly, or only through a third account.
    if each(true, false) {
      expect replace_account(cora, ann, ann2).status() == 200
    } else {
      ann3 = join("ann3")
      expect replace_account(cora, ann, ann3).status() == 200
      expect cora.get("/bikes/{red}").text_at("stage") == "ready"
      expect replace_account(cora, ann2, ann3).status() == 200
    }

    stages = [red, gone, blue, green].map(bike => cora.get("/bikes/{bike}").text_at("stage"))
    expect stages == ["in_repair", "ridden_out", "ready", "ready"]
    expect refusal_in(cora.post("/bikes/{red}/ride-out", "")) == "409 wrong_stage"
    pass(bo, red)
    expect cora.post("/bikes/{red}/ride-out", "").text_at("passed_by") == "bo"
  })
}
