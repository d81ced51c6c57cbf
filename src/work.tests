import json { Json }
import server/scenarios { TestClient, kill, start }
import ./helpers {
  claim_on, crew, decide_on, donate, inspected_bike, inspection, job_on, part_of, refusal_in,
  stocked, volunteer, with_server,
}
import ./parts { Condition, Skill }

data Reported is Json { part: Text, condition: Text }

// Each fault is a part's id and its condition.
fn check_report(passed: Bool, faults: [(Str, Str)] = [], note: Str? = none) -> Text {
  var report = json.object().put("passed", passed)
  if not faults.is_empty() {
    report = report.put("faults", faults.map(((part, condition)) => Reported { part, condition }))
  }

  if note is some(text) { report = report.put("note", text) }
  report.finish()
}

test "an inspection records a bike's parts, sizes and condition" with scenarios {
  with_server(() => {
    (_, ann, _) = crew()
    id = inspected_bike(ann, "Red", ["seatpost Diameter=27.2 cracked", "chain good"])
    bike = ann.get("/bikes/{id}")
    expect bike.text_at("stage") == "in_repair"
    expect bike.json_at("parts.0.sizes") == `{"diameter":"27.2"}`
    expect bike.text_at("parts.0.condition") == "cracked"
    expect bike.text_at("parts.1.kind") == "chain"
    expect bike.int_at("jobs.size") == 0

    wreck = inspected_bike(ann, "Bent", [], frame_is_sound: false)
    expect ann.get("/bikes/{wreck}").text_at("stage") == "beyond_repair"
  })
}

test "only its claimant reports on a job, and a refused report leaves it with them" with scenarios {
  with_server(() => {
    (_, ann, bo) = crew()
    path = "{claim_on(ann, donate(ann, "Red"))}/inspected"
    expect refusal_in(bo.post(path, inspection([]))) == "403 not_your_job"
    expect refusal_in(ann.post(path, inspection(["tire good"; 5]))) == "400 too_many_parts"
    expect ann.post(path, inspection(["bell good"])).status() == 400
    expect ann.post(path, inspection(["tire missing"; 4])).status() == 200
    expect ann.post(path, inspection([])).status() == 404
  })
}

test "a cracked or seized part sends the need to the next source" with scenarios {
  with_server(() => {
    (cora, ann, _) = crew()
    red = inspected_bike(ann, "Red", ["seatpost d=27.2 missing"])
    donors = ["Gray", "Rust"].map(label => {
      inspected_bike(ann, label, ["seatpost d=27.2 good"], frame_is_sound: false)
    })

    for donor in donors { _ = decide_on(cora, donor, "donor") }
    _ = stocked(ann, "seatpost d=27.2")

    fitting = claim_on(ann, red)
    expect ann.post("{fitting}/faulty", `{"condition":"good"}`).status() == 400
    expect ann.post("{fitting}/faulty", `{"condition":"cracked"}`).status() == 200
    expect ann.get("/stock").int_at("parts.size") == 0

    for donor in donors {
      marked = ann.post("{claim_on(ann, donor)}/faulty", `{"condition":"seized"}`)
      expect marked.text_at("parts.0.condition") == "seized"
    }

    expect ann.get("/jobs?all=true").int_at("jobs.size") == 0
    expect ann.get("/bikes/{red}").text_at("parts.0.condition") == "missing"
  })
}

test "a finished bike's safety check goes to someone who didn't work on it" with scenarios {
  with_server(() => {
    (cora, ann, bo) = crew()
    cy = volunteer(cora, "cy", [:inspection, :drivetrain, :safety_check])
    red = inspected_bike(cy, "Red", ["chain missing"])
    _ = stocked(cy, "chain")
    _ = bo.post("{claim_on(bo, red)}/hand-back", "")
    expect ann.post("{claim_on(ann, red)}/fitted", "").text_at("jobs.0.task") == "safety_check"

    for repairer in [ann, bo] {
      expect repairer.get("/jobs").int_at("jobs.size") == 0
      expect refusal_in(repairer.post("{job_on(cy, red)}/claim", "")) == "403 own_repair"
    }

    passed = cy.post("{claim_on(cy, red)}/checked", check_report(passed: true))
    expect passed.text_at("stage") == "ready" and passed.int_at("jobs.size") == 0
    expect passed.json_at("repaired_by") == `["bo","ann"]` and passed.text_at("passed_by") == "cy"
    expect refusal_in(decide_on(cora, red, "donor")) == "409 wrong_stage"
  })
}

test "a part that fails the check becomes a need" with scenarios {
  with_server(() => {
    (_, ann, _) = crew()
    red = inspected_bike(ann, "Red", ["fork good"])
    (fork, spare) = (ann.get("/bikes/{red}").text_at("parts.0.id"), stocked(ann, "fork"))
    path = "{claim_on(ann, red)}/checked"
    expect refusal_in(ann.post(path, check_report(passed: true, faults: [(fork, "cracked")])))
      == "400 has_faults"
    expect refusal_in(ann.post(path, check_report(passed: false, faults: [(spare, "cracked")])))
      == "400 wrong_part"
    failed = ann.post(path, check_report(passed: false, faults: [(fork, "cracked")]))
    expect failed.text_at("stage") == "in_repair" and failed.text_at("jobs.0.part.id") == spare
  })
}

test "a part that's named twice is one need, and is listed twice" with scenarios {
  with_server(() => {
    (_, ann, bo) = crew()
    red = inspected_bike(ann, "Red", ["chain good"])
    chain = part_of(ann, red, "chain")
    report = check_report(passed: false, faults: [(chain, "cracked"), (chain, "missing")])
    failed = bo.post("{claim_on(bo, red)}/checked", report.trim_suffix("}") + `,"note":null}`)
    expect failed.status() == 200 and failed.int_at("needs") == 1
    expect failed.text_at("parts.0.condition") == "missing"
    expect failed.json_at("failed_checks")
      == `[{"by":"bo","faults":[{"kind":"chain","condition":"cracked"},{"kind":"chain","condition":"missing"}]}]`
  })
}

test "a bike that fails with no part to blame is inspected afresh" with scenarios {
  with_server(() => {
    (_, ann, _) = crew()
    red = inspected_bike(ann, "Red", ["fork good"])
    failed = ann.post("{claim_on(ann, red)}/checked", check_report(passed: false))
    expect failed.text_at("stage") == "awaiting_inspection"
    again = ann.post("{claim_on(ann, red)}/inspected", inspection(["chain seized"]))
    expect again.int_at("parts.size") == 1 and again.text_at("parts.0.kind") == "chain"
  })
}

test "a failed check and its note stay with the bike, for everyone who looks it over"
    with scenarios {
  with_server(() => {
    (cora, ann, bo) = crew()
    dan = volunteer(cora, "dan", Skill.all)
    red = inspected_bike(ann, "Red", ["tire missing"])
    _ = stocked(ann, "tire")
    expect not ann.get("/jobs").contains("failed_checks")
    expect ann.post("{claim_on(ann, red)}/fitted", "").json_at("failed_checks") == "[]"
    expect bo.get("/jobs").json_at("jobs.0.failed_checks") == "[]"

    path = "{claim_on(bo, red)}/checked"
    failed = bo.post(path, check_report(passed: false, note: "Bent down tube"))
    warning = `[{"by":"bo","faults":[],"note":"Bent down tube"}]`
    expect failed.text_at("stage") == "awaiting_inspection"
    expect failed.json_at("failed_checks") == warning
    expect failed.json_at("jobs.0.failed_checks") == warning
    expect not ann.get("/bikes").contains("failed_checks")

    _ = ann.post("{claim_on(ann, red)}/inspected", inspection([]))
    expect dan.get("/jobs").json_at("jobs.0.failed_checks") == warning
    check = job_on(dan, red)
    expect dan.post("{check}/claim", "").json_at("failed_checks") == warning
    expect dan.post("{check}/checked", check_report(passed: true)).status() == 200
    expect cora.post("/bikes/{red}/ride-out", "").json_at("failed_checks") == warning

    kill()
    start([])
    expect ann.get("/bikes/{red}").json_at("failed_checks") == warning
  })
}

test "a note has 1 to 500 bytes, and goes only with a failure" with scenarios {
  note = each(" ", "n".repeat(500), "é".repeat(250))
  with_server(() => {
    (_, ann, _) = crew()
    red = inspected_bike(ann, "Red", [])
    path = "{claim_on(ann, red)}/checked"
    for wrong in ["", "n".repeat(501), "é".repeat(251)] {
      expect ann.post(path, check_report(passed: false, note: wrong)).status() == 400
    }

    expect ann.post(path, `{"passed":false,"note":7}`).status() == 400
    expect refusal_in(ann.post(path, check_report(passed: true, note: "fine"))) == "400 has_note"
    failed = ann.post(path, check_report(passed: false, note: note))
    expect failed.int_at("failed_checks.size") == 1
    expect failed.text_at("failed_checks.0.note") == note
  })
}

fn in_bins(by: TestClient) -> Int { by.get("/stock").int_at("parts.size") }

test "a fitting that's reported as seized costs no part until the volunteer says which"
    with scenarios {
  with_server(() => {
    (_, ann, bo) = crew()
    for _ in 0..3 { _ = stocked(ann, "seatpost") }
    red = inspected_bike(ann, "Red", ["seatpost seized"])
    path = "{claim_on(ann, red)}/faulty"
    expect refusal_in(bo.post(path, `{"condition":"seized"}`)) == "403 not_your_job"
    for report in [`{"condition":"seized"}`, `{"condition":"seized","discard":false}`] {
      refused = ann.post(path, report)
      expect refusal_in(refused) == "409 which_part"
      for words in ["loose part would be thrown away", "hand the job back and tell a coordinator"] {
        expect refused.text_at("message").contains(words)
      }
    }

    expect ann.get("/bikes/{red}").text_at("jobs.0.claimed_by") == "ann" and in_bins(ann) == 3
    expect ann.post(path, `{"condition":"seized","discard":true}`).status() == 200
    expect in_bins(ann) == 2
    for report in [`{"condition":"cracked"}`, `{"condition":"missing"}`] {
      expect ann.post("{claim_on(ann, red)}/faulty", report).status() == 200
    }

    expect in_bins(ann) == 0 and ann.get("/bikes/{red}").int_at("shortages") == 1
  })
}

test "a donor's part that isn't there sends the need to the next donor" with scenarios {
  with_server(() => {
    (cora, ann, _) = crew()
    red = inspected_bike(ann, "Red", ["chain missing"])
    donors = ["Gray", "Rust"].map(label => {
      inspected_bike(ann, label, ["chain good"], frame_is_sound: false)
    })

    for donor in donors { _ = decide_on(cora, donor, "donor") }
    marked = ann.post("{claim_on(ann, donors[0])}/faulty", `{"condition":"missing"}`)
    expect marked.status() == 200 and marked.text_at("parts.0.condition") == "missing"
    expect ann.post("{claim_on(ann, donors[1])}/faulty", `{"condition":"seized"}`).status() == 200
    expect ann.get("/jobs?all=true").int_at("jobs.size") == 0
    expect ann.get("/bikes/{red}").int_at("shortages") == 1
  })
}

test "a check may find a part missing, and each failure outlasts the parts that it named"
    with scenarios {
  with_server(() => {
    (cora, ann, bo) = crew()
    dan = volunteer(cora, "dan", Skill.all)
    red = inspected_bike(ann, "Red", ["chain good", "saddle good"])
    (chain, saddle) = (part_of(ann, red, "chain"), part_of(ann, red, "saddle"))
    failed = bo.post("{claim_on(bo, red)}/checked", check_report(passed: false, faults: [
      (saddle, "missing"),
    ]))
    expect failed.text_at("stage") == "in_repair" and failed.int_at("needs") == 1

    _ = stocked(ann, "saddle")
    _ = ann.post("{claim_on(ann, red)}/fitted", "")
    report = check_report(passed: false, faults: [(chain, "worn_out")], note: "Skips")
    _ = dan.post("{claim_on(dan, red)}/checked", report)
    _ = cora.post("/bikes/{red}/reinspect", "")
    first = `{"by":"bo","faults":[{"kind":"saddle","condition":"missing"}]}`
    second = `{"by":"dan","faults":[{"kind":"chain","condition":"worn_out"}],"note":"Skips"}`
    expect ann.post("{claim_on(ann, red)}/inspected", inspection([])).json_at("failed_checks")
      == "[{first},{second}]"
    expect cora.post("/bikes/{red}/scrap", "").json_at("failed_checks") == "[{first},{second}]"
  })
}

// The conditions are those of an inspection, so this doesn't depend on the code's list of faults.
test "any fault can be reported on any job, and costs a part only if it's plain which one"
    with scenarios {
  task = each("fitting", "removal", "inspection", "safety_check")
  condition = each(Condition.all.filter(found => found != :good)).name
  discard = each("", `,"discard":false`, `,"discard":true`)
  with_server(() => {
    (cora, ann, _) = crew()
    bike = bike_awaiting(cora, ann, task)
    job = claim_on(ann, bike)
    (before, stock) = (ann.get("/bikes/{bike}").body, ann.get("/stock").body)
    reply = ann.post("{job}/faulty", "\{\"condition\":\"{condition}\"{discard}}")

    is_unclear = task == "fitting" and condition == "seized" and not discard.contains("true")
    if is_unclear or task is ("inspection" | "safety_check") {
      expect refusal_in(reply) == if is_unclear { "409 which_part" } else { "409 wrong_task" }
      expect ann.get("/bikes/{bike}").body == before and ann.get("/stock").body == stock
    } else {
      expect reply.status() == 200 and in_bins(ann) == 0
      expect reply.text_at("parts.0.condition")
        == if task == "removal" { condition } else { "worn_out" }
    }

    if task == "safety_check" {
      chain = part_of(ann, bike, "chain")
      failed = ann.post("{job}/checked", check_report(passed: false, faults: [(chain, condition)]))
      expect failed.text_at("parts.0.condition") == condition
      expect failed.text_at("failed_checks.0.faults.0.condition") == condition
    }
  })
}

// Returns the id of a bike whose only job has this task.
fn bike_awaiting(cora: TestClient, ann: TestClient, task: Str) -> Text {
  if task == "inspection" { return donate(ann, "Red") }
  if task == "safety_check" { return inspected_bike(ann, "Red", ["chain good"]) }

  red = inspected_bike(ann, "Red", ["chain worn_out"])
  if task == "fitting" {
    _ = stocked(ann, "chain")
    return red
  }

  gray = inspected_bike(ann, "Gray", ["chain good"], frame_is_sound: false)
  _ = decide_on(cora, gray, "donor")
  gray
}
