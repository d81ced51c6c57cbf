import server/scenarios { Reply, TestClient }
import ./helpers {
  appoint, claim_on, crew, decide_on, donate, inspected_bike, inspection, job_on, order_on,
  refusal_in, stocked, volunteer, with_server,
}

test "an approved donor's part is removed, and then fitted" with scenarios {
  with_server(() => {
    (cora, ann, bo) = crew()
    red = inspected_bike(ann, "Red", ["chain speeds=8 missing"])
    gray = inspected_bike(ann, "Gray", ["chain speeds=8 good"], frame_is_sound: false)
    expect decide_on(ann, gray, "donor").status() == 403
    expect refusal_in(decide_on(cora, donate(ann, "Unseen"), "donor")) == "409 wrong_stage"
    expect ann.get("/bikes/{gray}").int_at("jobs.size") == 0

    expect decide_on(cora, gray, "donor").text_at("jobs.0.need.bike.label") == "Red"
    expect ann.get("/bikes/{red}").int_at("jobs.size") == 0
    removal = claim_on(ann, gray)
    expect refusal_in(ann.post("{removal}/fitted", "")) == "409 wrong_task"
    expect ann.post("{removal}/removed", `{"bin":"B2"}`).text_at("parts.0.condition") == "missing"

    expect bo.get("/bikes/{red}").text_at("jobs.0.part.bin") == "B2"
    expect bo.post("{claim_on(bo, red)}/fitted", "").text_at("parts.0.condition") == "good"
  })
}

test "loose stock calls off a removal, unless it's under way" with scenarios {
  with_server(() => {
    (cora, ann, _) = crew()
    red = inspected_bike(ann, "Red", ["chain missing"])
    gray = inspected_bike(ann, "Gray", ["chain good"], frame_is_sound: false)
    _ = decide_on(cora, gray, "donor")
    called_off = job_on(ann, gray)
    chain = stocked(ann, "chain")
    expect ann.post("{called_off}/claim", "").status() == 404

    _ = ann.delete("/stock/{chain}")
    removal = claim_on(ann, gray)
    _ = stocked(ann, "chain")
    expect ann.get("/bikes/{red}").int_at("jobs.size") == 0
    expect ann.post("{removal}/hand-back", "").status() == 204
    expect ann.get("/bikes/{gray}").int_at("jobs.size") == 0
    expect ann.get("/bikes/{red}").text_at("jobs.0.task") == "fitting"
  })
}

test "an approval can be taken back between removals" with scenarios {
  with_server(() => {
    (cora, ann, _) = crew()
    red = inspected_bike(ann, "Red", ["chain missing", "saddle missing"])
    gray = inspected_bike(ann, "Gray", ["chain good", "saddle good", "fork cracked"])
    _ = decide_on(cora, gray, "donor")
    removal = claim_on(ann, gray)
    expect refusal_in(decide_on(cora, gray, "keeper")) == "409 in_use"
    expect refusal_in(decide_on(cora, red, "donor")) == "409 in_use"

    _ = ann.post("{removal}/removed", `{"bin":"B2"}`)
    kept = decide_on(cora, gray, "keeper")
    expect kept.int_at("jobs.size") == 0 and kept.text_at("parts.0.condition") == "missing"
  })
}

test "a new loose part calls off a removal by taking the place of one that's promised"
    with scenarios {
  with_server(() => {
    (cora, ann, _) = crew()
    eight = stocked(ann, "chain speeds=8")
    blue = inspected_bike(ann, "Blue", ["chain missing"])
    red = inspected_bike(ann, "Red", ["chain speeds=8 missing"])
    gray = inspected_bike(ann, "Gray", ["chain speeds=8 good"], frame_is_sound: false)
    expect decide_on(cora, gray, "donor").text_at("jobs.0.task") == "removal"

    nine = stocked(ann, "chain speeds=9")
    expect ann.get("/bikes/{gray}").int_at("jobs.size") == 0
    expect ann.get("/bikes/{red}").text_at("jobs.0.part.id") == eight
    expect ann.get("/bikes/{blue}").text_at("jobs.0.part.id") == nine
  })
}

// Gray is proposed for Red's sake, but is then repaired. Returns both ids.
fn repaired_since_it_was_proposed(cora: TestClient, ann: TestClient) -> (Text, Text) {
  red = inspected_bike(ann, "Red", ["chain missing"])
  gray = inspected_bike(ann, "Gray", ["chain good", "saddle missing"])
  expect cora.get("/proposals").text_at("proposals.0.donor.id") == gray
  _ = stocked(ann, "saddle")
  expect ann.post("{claim_on(ann, gray)}/fitted", "").text_at("jobs.0.task") == "safety_check"
  (red, gray)
}

fn insist(by: TestClient, bike: Str, decision: Str = "donor") -> Reply {
  by.put("/bikes/{bike}/decision", "\{\"decision\":\"{decision}\",\"even_if_whole\":true}")
}

test "a whole bike becomes a donor only if the coordinator insists" with scenarios {
  with_server(() => {
    (cora, ann, _) = crew()
    (_, gray) = repaired_since_it_was_proposed(cora, ann)
    check = job_on(ann, gray)
    expect refusal_in(decide_on(cora, gray, "donor")) == "409 bike_is_whole"
    expect cora.put("/bikes/{gray}/decision", `{"decision":"donor","even_if_whole":false}`).status()
      == 409
    expect job_on(ann, gray) == check

    donor = insist(cora, gray)
    expect donor.status() == 200 and donor.int_at("jobs.size") == 1
    expect donor.text_at("jobs.0.task") == "removal"
    expect donor.text_at("jobs.0.need.bike.label") == "Red"

    again = decide_on(cora, gray, "donor")
    expect again.status() == 200 and again.text_at("decision") == "donor"
    expect again.text_at("jobs.0.id") == donor.text_at("jobs.0.id")
  })
}

test "the other refusals come before a whole bike's, and insisting lifts none of them"
    with scenarios {
  with_server(() => {
    (cora, ann, bo) = crew()
    (_, gray) = repaired_since_it_was_proposed(cora, ann)
    expect insist(ann, gray).status() == 403
    expect insist(cora, gray, "keeper").text_at("decision") == "keeper"
    expect refusal_in(decide_on(cora, gray, "donor")) == "409 bike_is_whole"

    check = claim_on(bo, gray)
    for refusal in ["409 in_use", "409 wrong_stage"] {
      expect refusal_in(decide_on(cora, gray, "donor")) == refusal
      expect refusal_in(insist(cora, gray)) == refusal
      _ = bo.post("{check}/checked", `{"passed":true}`)
    }
  })
}

test "a donor that's found whole becomes undecided, and any other stays a donor" with scenarios {
  (saddle, frame_is_sound, decision, task, shortages) = each(
    ("saddle good", true, "undecided", "safety_check", 1),
    ("saddle cracked", true, "donor", "removal", 0),
    ("saddle good", false, "donor", "removal", 0),
  )
  with_server(() => {
    (cora, ann, _) = crew()
    (red, gray) = repaired_since_it_was_proposed(cora, ann)
    _ = insist(cora, gray)
    _ = cora.post("/bikes/{gray}/reinspect", "")
    report = inspection(["chain good", saddle], frame_is_sound)
    found = ann.post("{claim_on(ann, gray)}/inspected", report)
    expect found.text_at("decision") == decision
    expect found.int_at("jobs.size") == 1 and found.text_at("jobs.0.task") == task
    expect ann.get("/bikes/{red}").int_at("shortages") == shortages
  })
}

test "a keeper that's found whole stays a keeper" with scenarios {
  with_server(() => {
    (cora, ann, _) = crew()
    red = donate(ann, "Red")
    _ = decide_on(cora, red, "keeper")
    found = ann.post("{claim_on(ann, red)}/inspected", inspection(["chain good"]))
    expect found.text_at("decision") == "keeper"
  })
}

// Gray is approved, and has a chain for Red and a saddle for Blue, which also lacks a fork. Returns
// the ids of Gray and Blue, and the path of the saddle's removal.
fn donor_for_a_stuck_bike(
  cora: TestClient,
  ann: TestClient,
  frame_is_sound: Bool = true,
) -> (Text, Text, Text) {
  _ = inspected_bike(ann, "Red", ["chain missing"])
  gray = inspected_bike(ann, "Gray", ["saddle good", "chain good", "grips missing"], frame_is_sound)
  blue = inspected_bike(ann, "Blue", ["saddle missing", "fork missing"])
  (gray, blue, "/jobs/{decide_on(cora, gray, "donor").text_at("parts.0.job")}")
}

// Sums up the `jobs` in a reply, as in "removal saddle on_hold=true".
fn jobs_in(reply: Reply) -> Text {
  lines = List.filled_by(reply.int_at("jobs.size"), at => {
    job = "jobs.{at}"
    has_field = reply.json_at(job).contains("on_hold")
    hold = if has_field { " on_hold={reply.json_at("{job}.on_hold")}" } else { "" }
    "{reply.text_at("{job}.task")} {reply.text_at("{job}.part.kind")}{hold}"
  })

  lines.join(", ")
}

test "a repairable donor isn't stripped for a bike that has a shortage" with scenarios {
  with_server(() => {
    (cora, ann, _) = crew()
    (gray, blue, removal) = donor_for_a_stuck_bike(cora, ann)
    both = "removal chain, removal saddle on_hold=true"
    expect jobs_in(ann.get("/jobs")) == "removal chain"
    expect jobs_in(ann.get("/jobs?all=true")) == both
    expect jobs_in(ann.get("/bikes/{gray}")) == both

    expect refusal_in(ann.post("{removal}/claim", "")) == "409 on_hold"
    expect ann.get("/bikes/{gray}").json_at("repaired_by") == "[]"
    unskilled = volunteer(cora, "cy", [:drivetrain])
    expect refusal_in(unskilled.post("{removal}/claim", "")) == "403 lacks_skill"
    expect ann.get("/bikes/{blue}").int_at("shortages") == 1

    _ = stocked(ann, "chain")
    expect jobs_in(ann.get("/jobs")) == "fitting chain"
  })
}

test "a wreck is stripped even for a bike that has a shortage" with scenarios {
  with_server(() => {
    (cora, ann, _) = crew()
    (_, _, removal) = donor_for_a_stuck_bike(cora, ann, frame_is_sound: false)
    expect jobs_in(ann.get("/jobs")) == "removal chain, removal saddle"
    _ = stocked(ann, "chain")
    expect jobs_in(ann.get("/jobs")) == "fitting chain, removal saddle"
    expect ann.post("{removal}/claim", "").status() == 200
  })
}

test "a hold lasts as long as the shortage, and never stops a removal that's under way"
    with scenarios {
  with_server(() => {
    (cora, ann, bo) = crew()
    (_, blue, removal) = donor_for_a_stuck_bike(cora, ann)
    _ = stocked(ann, "chain")
    ordered = order_on(cora, blue, "fork")
    expect jobs_in(ann.get("/jobs")) == "fitting chain, removal saddle"
    claimed = ann.post("{removal}/claim", "")
    expect claimed.status() == 200 and not claimed.contains("on_hold")

    expect cora.delete(ordered).status() == 204
    expect ann.get("/bikes/{blue}").int_at("shortages") == 1
    expect appoint(cora, ann, :volunteer, [:general, :drivetrain]).status() == 200
    expect jobs_in(ann.get("/jobs")) == "fitting chain, removal saddle"
    expect ann.post("{removal}/claim", "").body == claimed.body
    expect refusal_in(bo.post("{removal}/claim", "")) == "409 taken"
    if each(true, false) {
      expect ann.post("{removal}/removed", `{"bin":"B2"}`).status() == 200
    } else {
      expect ann.post("{removal}/hand-back", "").status() == 204
      expect jobs_in(ann.get("/jobs?all=true")) == "fitting chain, removal saddle on_hold=true"
      expect refusal_in(ann.post("{removal}/claim", "")) == "409 on_hold"
    }
  })
}

test "a removal stays on hold though an approved wreck has the part too" with scenarios {
  with_server(() => {
    (cora, ann, _) = crew()
    _ = inspected_bike(ann, "Blue", ["saddle missing", "fork missing"])
    gray = inspected_bike(ann, "Gray", ["grips missing", "saddle good"])
    expect jobs_in(decide_on(cora, gray, "donor")) == "removal saddle on_hold=true"
    removal = job_on(ann, gray)

    wreck = inspected_bike(ann, "Wreck", ["saddle good"], frame_is_sound: false)
    expect cora.get("/proposals").int_at("proposals.size") == 0
    expect decide_on(cora, wreck, "donor").status() == 200
    expect jobs_in(ann.get("/jobs?all=true")) == "removal saddle on_hold=true"
    expect job_on(ann, gray) == removal and jobs_in(ann.get("/jobs")) == ""

    _ = decide_on(cora, gray, "undecided")
    offered = ann.get("/jobs")
    expect jobs_in(offered) == "removal saddle" and offered.text_at("jobs.0.bike.id") == wreck
  })
}
