import server/scenarios { Reply, TestClient }
import ./helpers {
  appoint, crew, decide_on, inspected_bike, job_on, order_on, refusal_in, stocked, volunteer,
  with_server,
}

// Gray is approved, and has a chain for Red and a saddle for Blue, which also lacks a fork. Returns
// the ids of Gray and Blue, and the path of the saddle's removal.
fn donor_for_a_stuck_bike(
  cora: TestClient,
  ann: TestClient,
  frame_is_sound: Bool = true,
) -> (Text, Text, Text) {
  _ = inspected_bike(ann, "Red", ["chain missing"])
  gray = inspected_bike(ann, "Gray", ["saddle good", "chain good", "grips missing"], frame_is_sound)
  blue = inspected_bike(ann, "Blue", ["saddle missing", "fork missing"])
  (gray, blue, "/jobs/{decide_on(cora, gray, "donor").text_at("parts.0.job")}")
}

// Sums up the `jobs` in a reply, as in "removal saddle on_hold=true".
fn jobs_in(reply: Reply) -> Text {
  lines = List.filled_by(reply.int_at("jobs.size"), at => {
    job = "jobs.{at}"
    has_field = reply.json_at(job).contains("on_hold")
    hold = if has_field { " on_hold={reply.json_at("{job}.on_hold")}" } else { "" }
    "{reply.text_at("{job}.task")} {reply.text_at("{job}.part.kind")}{hold}"
  })

  lines.join(", ")
}

test "a repairable donor isn't stripped for a bike that has a shortage" with scenarios {
  with_server(() => {
    (cora, ann, _) = crew()
    (gray, blue, removal) = donor_for_a_stuck_bike(cora, ann)
    both = "removal chain, removal saddle on_hold=true"
    expect jobs_in(ann.get("/jobs")) == "removal chain"
    expect jobs_in(ann.get("/jobs?all=true")) == both
    expect jobs_in(ann.get("/bikes/{gray}")) == both

    expect refusal_in(ann.post("{removal}/claim", "")) == "409 on_hold"
    expect ann.get("/bikes/{gray}").json_at("repaired_by") == "[]"
    unskilled = volunteer(cora, "cy", [:drivetrain])
    expect refusal_in(unskilled.post("{removal}/claim", "")) == "403 lacks_skill"
    expect ann.get("/bikes/{blue}").int_at("shortages") == 1

    _ = stocked(ann, "chain")
    expect jobs_in(ann.get("/jobs")) == "fitting chain"
  })
}

test "a wreck is stripped even for a bike that has a shortage" with scenarios {
  with_server(() => {
    (cora, ann, _) = crew()
    (_, _, removal) = donor_for_a_stuck_bike(cora, ann, frame_is_sound: false)
    expect jobs_in(ann.get("/jobs")) == "removal chain, removal saddle"
    _ = stocked(ann, "chain")
    expect jobs_in(ann.get("/jobs")) == "fitting chain, removal saddle"
    expect ann.post("{removal}/claim", "").status() == 200
  })
}

test "a hold lasts as long as the shortage, and never stops a removal that's under way"
    with scenarios {
  with_server(() => {
    (cora, ann, bo) = crew()
    (_, blue, removal) = donor_for_a_stuck_bike(cora, ann)
    _ = stocked(ann, "chain")
    ordered = order_on(cora, blue, "fork")
    expect jobs_in(ann.get("/jobs")) == "fitting chain, removal saddle"
    claimed = ann.post("{removal}/claim", "")
    expect claimed.status() == 200 and not claimed.contains("on_hold")

    expect cora.delete(ordered).status() == 204
    expect ann.get("/bikes/{blue}").int_at("shortages") == 1
    expect appoint(cora, ann, :volunteer, [:general, :drivetrain]).status() == 200
    expect jobs_in(ann.get("/jobs")) == "fitting chain, removal saddle"
    expect ann.post("{removal}/claim", "").body == claimed.body
    expect refusal_in(bo.post("{removal}/claim", "")) == "409 taken"
    if each(true, false) {
      expect ann.post("{removal}/removed", `{"bin":"B2"}`).status() == 200
    } else {
      expect ann.post("{removal}/hand-back", "").status() == 204
      expect jobs_in(ann.get("/jobs?all=true")) == "fitting chain, removal saddle on_hold=true"
      expect refusal_in(ann.post("{removal}/claim", "")) == "409 on_hold"
    }
  })
}

test "a removal stays on hold though an approved wreck has the part too" with scenarios {
  with_server(() => {
    (cora, ann, _) = crew()
    _ = inspected_bike(ann, "Blue", ["saddle missing", "fork missing"])
    gray = inspected_bike(ann, "Gray", ["grips missing", "saddle good"])
    expect jobs_in(decide_on(cora, gray, "donor")) == "removal saddle on_hold=true"
    removal = job_on(ann, gray)

    wreck = inspected_bike(ann, "Wreck", ["saddle good"], frame_is_sound: false)
    expect cora.get("/proposals").int_at("proposals.size") == 0
    expect decide_on(cora, wreck, "donor").status() == 200
    expect jobs_in(ann.get("/jobs?all=true")) == "removal saddle on_hold=true"
    expect job_on(ann, gray) == removal and jobs_in(ann.get("/jobs")) == ""

    _ = decide_on(cora, gray, "undecided")
    offered = ann.get("/jobs")
    expect jobs_in(offered) == "removal saddle" and offered.text_at("jobs.0.bike.id") == wreck
  })
}
