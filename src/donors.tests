import server/scenarios
import ./helpers { claim_on, crew, donate, inspected_bike, job_on, stocked, with_server }

test "an approved donor's part is removed, and then fitted" with scenarios {
  with_server(() => {
    (cora, ann, bo) = crew()
    red = inspected_bike(ann, "Red", ["chain speeds=8 missing"])
    gray = inspected_bike(ann, "Gray", ["chain speeds=8 good"], frame_is_sound: false)
    expect helpers.decide(ann, gray, "donor").status() == 403
    expect helpers.decide(cora, donate(ann, "Unseen"), "donor").text_at("error") == "wrong_stage"
    expect ann.get("/bikes/{gray}").int_at("jobs.size") == 0

    expect helpers.decide(cora, gray, "donor").text_at("jobs.0.need.bike.label") == "Red"
    expect ann.get("/bikes/{red}").int_at("jobs.size") == 0
    removal = claim_on(ann, gray)
    expect ann.post("{removal}/fitted", "").text_at("error") == "wrong_task"
    expect ann.post("{removal}/removed", `{"bin":"B2"}`).text_at("parts.0.condition") == "missing"

    expect bo.get("/bikes/{red}").text_at("jobs.0.part.bin") == "B2"
    expect bo.post("{claim_on(bo, red)}/fitted", "").text_at("parts.0.condition") == "good"
  })
}

test "loose stock calls off a removal, unless it's under way" with scenarios {
  with_server(() => {
    (cora, ann, _) = crew()
    red = inspected_bike(ann, "Red", ["chain missing"])
    gray = inspected_bike(ann, "Gray", ["chain good"], frame_is_sound: false)
    _ = helpers.decide(cora, gray, "donor")
    called_off = job_on(ann, gray)
    chain = stocked(ann, "chain")
    expect ann.post("{called_off}/claim", "").status() == 404

    _ = ann.delete("/stock/{chain}")
    removal = claim_on(ann, gray)
    _ = stocked(ann, "chain")
    expect ann.get("/bikes/{red}").int_at("jobs.size") == 0
    expect ann.post("{removal}/hand-back", "").status() == 204
    expect ann.get("/bikes/{gray}").int_at("jobs.size") == 0
    expect ann.get("/bikes/{red}").text_at("jobs.0.task") == "fitting"
  })
}

test "an approval can be taken back between removals" with scenarios {
  with_server(() => {
    (cora, ann, _) = crew()
    red = inspected_bike(ann, "Red", ["chain missing", "saddle missing"])
    gray = inspected_bike(ann, "Gray", ["chain good", "saddle good", "fork cracked"])
    _ = helpers.decide(cora, gray, "donor")
    removal = claim_on(ann, gray)
    expect helpers.decide(cora, gray, "keeper").text_at("error") == "in_use"
    expect helpers.decide(cora, red, "donor").text_at("error") == "in_use"

    _ = ann.post("{removal}/removed", `{"bin":"B2"}`)
    kept = helpers.decide(cora, gray, "keeper")
    expect kept.int_at("jobs.size") == 0 and kept.text_at("parts.0.condition") == "missing"
  })
}

test "a new loose part calls off a removal by taking the place of one that's promised"
    with scenarios {
  with_server(() => {
    (cora, ann, _) = crew()
    eight = stocked(ann, "chain speeds=8")
    blue = inspected_bike(ann, "Blue", ["chain missing"])
    red = inspected_bike(ann, "Red", ["chain speeds=8 missing"])
    gray = inspected_bike(ann, "Gray", ["chain speeds=8 good"], frame_is_sound: false)
    expect helpers.decide(cora, gray, "donor").text_at("jobs.0.task") == "removal"

    nine = stocked(ann, "chain speeds=9")
    expect ann.get("/bikes/{gray}").int_at("jobs.size") == 0
    expect ann.get("/bikes/{red}").text_at("jobs.0.part.id") == eight
    expect ann.get("/bikes/{blue}").text_at("jobs.0.part.id") == nine
  })
}

// This is the first open question in NOTES.md.
test "a bike that needs nothing can become a donor, or stay one" with scenarios {
  with_server(() => {
    (cora, ann, _) = crew()
    _ = inspected_bike(ann, "Red", ["chain missing"])
    gray = inspected_bike(ann, "Gray", ["chain good"])
    expect ann.get("/bikes/{gray}").text_at("jobs.0.task") == "safety_check"
    expect helpers.decide(cora, gray, "donor").text_at("jobs.0.task") == "removal"

    _ = cora.post("/bikes/{gray}/reinspect", "")
    again = ann.post("{claim_on(ann, gray)}/inspected", helpers.inspection(["chain good"]))
    expect again.text_at("jobs.0.task") == "removal"
  })
}
