import json
import server/scenarios { kill, start }
import ./helpers {
  claim_on, crew, decide, donate, inspected_bike, inspection, job_on, refusal_in, stocked,
  volunteer, with_server,
}
import ./parts { Skill }

test "an inspection records a bike's parts, sizes and condition" with scenarios {
  with_server(() => {
    (_, ann, _) = crew()
    id = inspected_bike(ann, "Red", ["seatpost Diameter=27.2 cracked", "chain good"])
    bike = ann.get("/bikes/{id}")
    expect bike.text_at("stage") == "in_repair"
    expect bike.json_at("parts.0.sizes") == `{"diameter":"27.2"}`
    expect bike.text_at("parts.0.condition") == "cracked"
    expect bike.text_at("parts.1.kind") == "chain"
    expect bike.int_at("jobs.size") == 0

    wreck = inspected_bike(ann, "Bent", [], frame_is_sound: false)
    expect ann.get("/bikes/{wreck}").text_at("stage") == "beyond_repair"
  })
}

test "only its holder reports on a job, and a refused report leaves it with them" with scenarios {
  with_server(() => {
    (_, ann, bo) = crew()
    path = "{claim_on(ann, donate(ann, "Red"))}/inspected"
    expect bo.post(path, inspection([])).text_at("error") == "not_your_job"
    expect ann.post(path, inspection(["tire good"; 5])).text_at("error") == "too_many_parts"
    expect ann.post(path, inspection(["bell good"])).status() == 400
    expect ann.post(path, inspection(["tire missing"; 4])).status() == 200
    expect ann.post(path, inspection([])).status() == 404
  })
}

test "a cracked or seized part sends the need to the next source" with scenarios {
  with_server(() => {
    (cora, ann, _) = crew()
    red = inspected_bike(ann, "Red", ["seatpost d=27.2 missing"])
    donors = ["Gray", "Rust"].map(label => {
      inspected_bike(ann, label, ["seatpost d=27.2 good"], frame_is_sound: false)
    })

    for donor in donors { _ = decide(cora, donor, "donor") }
    _ = stocked(ann, "seatpost d=27.2")

    fitting = claim_on(ann, red)
    expect ann.post("{fitting}/faulty", `{"condition":"good"}`).status() == 400
    expect ann.post("{fitting}/faulty", `{"condition":"cracked"}`).status() == 200
    expect ann.get("/stock").int_at("parts.size") == 0

    for donor in donors {
      marked = ann.post("{claim_on(ann, donor)}/faulty", `{"condition":"seized"}`)
      expect marked.text_at("parts.0.condition") == "seized"
    }

    expect ann.get("/jobs?all=true").int_at("jobs.size") == 0
    expect ann.get("/bikes/{red}").text_at("parts.0.condition") == "missing"
  })
}

test "a finished bike's safety check goes to someone who didn't work on it" with scenarios {
  with_server(() => {
    (cora, ann, bo) = crew()
    cy = helpers.volunteer(cora, "cy", [:inspection, :drivetrain, :safety_check])
    red = inspected_bike(cy, "Red", ["chain missing"])
    _ = stocked(cy, "chain")
    _ = bo.post("{claim_on(bo, red)}/hand-back", "")
    expect ann.post("{claim_on(ann, red)}/fitted", "").text_at("jobs.0.task") == "safety_check"

    for repairer in [ann, bo] {
      expect repairer.get("/jobs").int_at("jobs.size") == 0
      expect repairer.post("{job_on(cy, red)}/claim", "").text_at("error") == "own_repair"
    }

    passed = cy.post("{claim_on(cy, red)}/checked", `{"passed":true}`)
    expect passed.text_at("stage") == "ready" and passed.int_at("jobs.size") == 0
    expect passed.json_at("repaired_by") == `["bo","ann"]` and passed.text_at("passed_by") == "cy"
    expect decide(cora, red, "donor").text_at("error") == "wrong_stage"
  })
}

fn check_report(passed: Bool, part_id: Str) -> Text {
  `{"passed":PASSED,"faults":[{"part":"ID","condition":"cracked"}]}`
    .replace("PASSED", "{passed}")
    .replace("ID", part_id)
}

test "a part that fails the check becomes a need" with scenarios {
  with_server(() => {
    (_, ann, _) = crew()
    red = inspected_bike(ann, "Red", ["fork good"])
    (fork, spare) = (ann.get("/bikes/{red}").text_at("parts.0.id"), stocked(ann, "fork"))
    path = "{claim_on(ann, red)}/checked"
    expect ann.post(path, check_report(true, fork)).text_at("error") == "has_faults"
    expect ann.post(path, check_report(false, spare)).text_at("error") == "wrong_part"
    failed = ann.post(path, check_report(false, fork))
    expect failed.text_at("stage") == "in_repair" and failed.text_at("jobs.0.part.id") == spare
  })
}

test "a bike that fails with no part to blame is inspected afresh" with scenarios {
  with_server(() => {
    (_, ann, _) = crew()
    red = inspected_bike(ann, "Red", ["fork good"])
    failed = ann.post("{claim_on(ann, red)}/checked", `{"passed":false}`)
    expect failed.text_at("stage") == "awaiting_inspection"
    again = ann.post("{claim_on(ann, red)}/inspected", inspection(["chain seized"]))
    expect again.int_at("parts.size") == 1 and again.text_at("parts.0.kind") == "chain"
  })
}

test "a failed check and its note stay with the bike, for everyone who looks it over"
    with scenarios {
  with_server(() => {
    (cora, ann, bo) = crew()
    dan = volunteer(cora, "dan", Skill.all)
    red = inspected_bike(ann, "Red", ["tire missing"])
    _ = stocked(ann, "tire")
    expect not ann.get("/jobs").contains("failed_checks")
    expect ann.post("{claim_on(ann, red)}/fitted", "").json_at("failed_checks") == "[]"
    expect bo.get("/jobs").json_at("jobs.0.failed_checks") == "[]"

    path = "{claim_on(bo, red)}/checked"
    failed = bo.post(path, `{"passed":false,"note":"Bent down tube"}`)
    warning = `[{"by":"bo","faults":[],"note":"Bent down tube"}]`
    expect failed.text_at("stage") == "awaiting_inspection"
    expect failed.json_at("failed_checks") == warning
    expect failed.json_at("jobs.0.failed_checks") == warning
    expect not ann.get("/bikes").contains("failed_checks")

    _ = ann.post("{claim_on(ann, red)}/inspected", inspection([]))
    expect dan.get("/jobs").json_at("jobs.0.failed_checks") == warning
    check = job_on(dan, red)
    expect dan.post("{check}/claim", "").json_at("failed_checks") == warning
    expect dan.post("{check}/checked", `{"passed":true}`).status() == 200
    expect cora.post("/bikes/{red}/ride-out", "").json_at("failed_checks") == warning

    kill()
    start([])
    expect ann.get("/bikes/{red}").json_at("failed_checks") == warning
  })
}

fn noted(passed: Bool, note: Str) -> Text {
  json.object().put("passed", passed).put("note", note).finish()
}

test "a note has 1 to 500 bytes, and goes only with a failure" with scenarios {
  note = each(" ", "n".repeat(500), "é".repeat(250))
  with_server(() => {
    (_, ann, _) = crew()
    red = inspected_bike(ann, "Red", [])
    path = "{claim_on(ann, red)}/checked"
    for wrong in ["", "n".repeat(501), "é".repeat(251)] {
      expect ann.post(path, noted(false, wrong)).status() == 400
    }

    expect ann.post(path, `{"passed":false,"note":7}`).status() == 400
    expect refusal_in(ann.post(path, noted(true, "fine"))) == "400 has_note"
    failed = ann.post(path, noted(false, note))
    expect failed.int_at("failed_checks.size") == 1
    expect failed.text_at("failed_checks.0.note") == note
  })
}
