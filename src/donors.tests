import server/scenarios { Reply, TestClient }
import ./helpers {
  claim_on, crew, decide_on, donate, inspected_bike, inspection, job_on, refusal_in, stocked,
  with_server,
}

test "an approved donor's part is removed, and then fitted" with scenarios {
  with_server(() => {
    (cora, ann, bo) = crew()
    red = inspected_bike(ann, "Red", ["chain speeds=8 missing"])
    gray = inspected_bike(ann, "Gray", ["chain speeds=8 good"], frame_is_sound: false)
    expect decide_on(ann, gray, "donor").status() == 403
    expect refusal_in(decide_on(cora, donate(ann, "Unseen"), "donor")) == "409 wrong_stage"
    expect ann.get("/bikes/{gray}").int_at("jobs.size") == 0

    expect decide_on(cora, gray, "donor").text_at("jobs.0.need.bike.label") == "Red"
    expect ann.get("/bikes/{red}").int_at("jobs.size") == 0
    removal = claim_on(ann, gray)
    expect refusal_in(ann.post("{removal}/fitted", "")) == "409 wrong_task"
    expect ann.post("{removal}/removed", `{"bin":"B2"}`).text_at("parts.0.condition") == "missing"

    expect bo.get("/bikes/{red}").text_at("jobs.0.part.bin") == "B2"
    expect bo.post("{claim_on(bo, red)}/fitted", "").text_at("parts.0.condition") == "good"
  })
}

test "loose stock calls off a removal, unless it's under way" with scenarios {
  with_server(() => {
    (cora, ann, _) = crew()
    red = inspected_bike(ann, "Red", ["chain missing"])
    gray = inspected_bike(ann, "Gray", ["chain good"], frame_is_sound: false)
    _ = decide_on(cora, gray, "donor")
    called_off = job_on(ann, gray)
    chain = stocked(ann, "chain")
    expect ann.post("{called_off}/claim", "").status() == 404

    _ = ann.delete("/stock/{chain}")
    removal = claim_on(ann, gray)
    _ = stocked(ann, "chain")
    expect ann.get("/bikes/{red}").int_at("jobs.size") == 0
    expect ann.post("{removal}/hand-back", "").status() == 204
    expect ann.get("/bikes/{gray}").int_at("jobs.size") == 0
    expect ann.get("/bikes/{red}").text_at("jobs.0.task") == "fitting"
  })
}

test "an approval can be taken back between removals" with scenarios {
  with_server(() => {
    (cora, ann, _) = crew()
    red = inspected_bike(ann, "Red", ["chain missing", "saddle missing"])
    gray = inspected_bike(ann, "Gray", ["chain good", "saddle good", "fork cracked"])
    _ = decide_on(cora, gray, "donor")
    removal = claim_on(ann, gray)
    expect refusal_in(decide_on(cora, gray, "keeper")) == "409 in_use"
    expect refusal_in(decide_on(cora, red, "donor")) == "409 in_use"

    _ = ann.post("{removal}/removed", `{"bin":"B2"}`)
    kept = decide_on(cora, gray, "keeper")
    expect kept.int_at("jobs.size") == 0 and kept.text_at("parts.0.condition") == "missing"
  })
}

test "a new loose part calls off a removal by taking the place of one that's promised"
    with scenarios {
  with_server(() => {
    (cora, ann, _) = crew()
    eight = stocked(ann, "chain speeds=8")
    blue = inspected_bike(ann, "Blue", ["chain missing"])
    red = inspected_bike(ann, "Red", ["chain speeds=8 missing"])
    gray = inspected_bike(ann, "Gray", ["chain speeds=8 good"], frame_is_sound: false)
    expect decide_on(cora, gray, "donor").text_at("jobs.0.task") == "removal"

    nine = stocked(ann, "chain speeds=9")
    expect ann.get("/bikes/{gray}").int_at("jobs.size") == 0
    expect ann.get("/bikes/{red}").text_at("jobs.0.part.id") == eight
    expect ann.get("/bikes/{blue}").text_at("jobs.0.part.id") == nine
  })
}

// Gray is proposed for Red's sake, but is then repaired. Returns both ids.
fn repaired_since_it_was_proposed(cora: TestClient, ann: TestClient) -> (Text, Text) {
  red = inspected_bike(ann, "Red", ["chain missing"])
  gray = inspected_bike(ann, "Gray", ["chain good", "saddle missing"])
  expect cora.get("/proposals").text_at("proposals.0.donor.id") == gray
  _ = stocked(ann, "saddle")
  expect ann.post("{claim_on(ann, gray)}/fitted", "").text_at("jobs.0.task") == "safety_check"
  (red, gray)
}

fn insist(by: TestClient, bike: Str, decision: Str = "donor") -> Reply {
  by.put("/bikes/{bike}/decision", "\{\"decision\":\"{decision}\",\"even_if_whole\":true}")
}

test "a whole bike becomes a donor only if the coordinator insists" with scenarios {
  with_server(() => {
    (cora, ann, _) = crew()
    (_, gray) = repaired_since_it_was_proposed(cora, ann)
    check = job_on(ann, gray)
    expect refusal_in(decide_on(cora, gray, "donor")) == "409 bike_is_whole"
    expect cora.put("/bikes/{gray}/decision", `{"decision":"donor","even_if_whole":false}`).status()
      == 409
    expect job_on(ann, gray) == check

    donor = insist(cora, gray)
    expect donor.status() == 200 and donor.int_at("jobs.size") == 1
    expect donor.text_at("jobs.0.task") == "removal"
    expect donor.text_at("jobs.0.need.bike.label") == "Red"

    again = decide_on(cora, gray, "donor")
    expect again.status() == 200 and again.text_at("decision") == "donor"
    expect again.text_at("jobs.0.id") == donor.text_at("jobs.0.id")
  })
}

test "the other refusals come before a whole bike's, and insisting lifts none of them"
    with scenarios {
  with_server(() => {
    (cora, ann, bo) = crew()
    (_, gray) = repaired_since_it_was_proposed(cora, ann)
    expect insist(ann, gray).status() == 403
    expect insist(cora, gray, "keeper").text_at("decision") == "keeper"
    expect refusal_in(decide_on(cora, gray, "donor")) == "409 bike_is_whole"

    check = claim_on(bo, gray)
    for refusal in ["409 in_use", "409 wrong_stage"] {
      expect refusal_in(decide_on(cora, gray, "donor")) == refusal
      expect refusal_in(insist(cora, gray)) == refusal
      _ = bo.post("{check}/checked", `{"passed":true}`)
    }
  })
}

test "a donor that's found whole becomes undecided, and any other stays a donor" with scenarios {
  (saddle, frame_is_sound, decision, task, shortages) = each(
    ("saddle good", true, "undecided", "safety_check", 1),
    ("saddle cracked", true, "donor", "removal", 0),
    ("saddle good", false, "donor", "removal", 0),
  )
  with_server(() => {
    (cora, ann, _) = crew()
    (red, gray) = repaired_since_it_was_proposed(cora, ann)
    _ = insist(cora, gray)
    _ = cora.post("/bikes/{gray}/reinspect", "")
    report = inspection(["chain good", saddle], frame_is_sound)
    found = ann.post("{claim_on(ann, gray)}/inspected", report)
    expect found.text_at("decision") == decision
    expect found.int_at("jobs.size") == 1 and found.text_at("jobs.0.task") == task
    expect ann.get("/bikes/{red}").int_at("shortages") == shortages
  })
}

test "a keeper that's found whole stays a keeper" with scenarios {
  with_server(() => {
    (cora, ann, _) = crew()
    red = donate(ann, "Red")
    _ = decide_on(cora, red, "keeper")
    found = ann.post("{claim_on(ann, red)}/inspected", inspection(["chain good"]))
    expect found.text_at("decision") == "keeper"
  })
}
