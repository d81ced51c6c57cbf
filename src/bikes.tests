import server/scenarios
import ./helpers {
  claim_on, crew, decide_on, donate, inspected_bike, inspection, job_on, join, log_in, refusal_in,
  stocked, with_server,
}

test "a donated bike waits for an inspection" with scenarios {
  with_server(() => {
    cora = log_in("cora")
    bike = cora.get("/bikes/{donate(cora, "Red Raleigh")}")
    expect bike.text_at("stage") == "awaiting_inspection"
    expect bike.text_at("jobs.0.task") == "inspection"
    expect cora.get("/bikes").text_at("bikes.0.label") == "Red Raleigh"
    expect cora.post("/bikes", `{"label":" "}`).status() == 400
    expect cora.get("/bikes/none").status() == 404
    expect join("stranger").get("/bikes").status() == 403
  })
}

test "a label has up to 80 characters, however many bytes they take" with scenarios {
  with_server(() => {
    (_, ann, _) = crew()
    for (length, status) in [(80, 201), (81, 400)] {
      body = json.object().put("label", "é".repeat(length)).finish()
      expect ann.post("/bikes", body).status() == status
    }
  })
}

test "the workshop holds 200 bikes" {
  var state = State {}, tx = saved_state.fake_tx("ann", Moment.epoch())
  for _ in 0..200 { _ = take_in(edit state, edit tx, "bike") }
  expect take_in(edit state, edit tx, "bike") fails error.Error { status: 409, .. }
  move_bike(edit state, edit tx, state.bikes_here()[0].0, :scrap)
  _ = take_in(edit state, edit tx, "bike")
}

test "a bike rides out only after its safety check" with scenarios {
  with_server(() => {
    (cora, ann, _) = crew()
    red = inspected_bike(ann, "Red", ["chain good"])
    expect refusal_in(cora.post("/bikes/{red}/ride-out", "")) == "409 wrong_stage"
    _ = ann.post("{claim_on(ann, red)}/checked", `{"passed":true}`)
    expect ann.post("/bikes/{red}/ride-out", "").status() == 403
    expect cora.post("/bikes/{red}/ride-out", "").text_at("stage") == "ridden_out"
    expect cora.get("/bikes").int_at("bikes.size") == 0
    expect refusal_in(cora.post("/bikes/{red}/reinspect", "")) == "409 wrong_stage"
  })
}

test "a new inspection undoes a pass, which isn't a failure" with scenarios {
  with_server(() => {
    (cora, ann, bo) = crew()
    red = inspected_bike(ann, "Red", ["chain good"])
    passed = bo.post("{claim_on(bo, red)}/checked", `{"passed":true,"note":null}`)
    expect passed.text_at("passed_by") == "bo"

    waiting = cora.post("/bikes/{red}/reinspect", "")
    expect not waiting.contains("passed_by") and waiting.json_at("failed_checks") == "[]"
    expect refusal_in(cora.post("/bikes/{red}/ride-out", "")) == "409 wrong_stage"

    job = job_on(ann, red)
    expect refusal_in(ann.post("{job}/hand-back", "")) == "403 not_your_job"
    expect cora.post("{job}/hand-back", "").status() == 204
    expect job_on(ann, red) == job

    expect cora.post("/bikes/{red}/scrap", "").status() == 200
    expect refusal_in(decide_on(cora, red, "undecided")) == "409 wrong_stage"
  })
}

test "scrapping a bike frees what was promised to it, but not from under a volunteer"
    with scenarios {
  with_server(() => {
    (cora, ann, _) = crew()
    _ = stocked(ann, "chain")
    red = inspected_bike(ann, "Red", ["chain missing"])
    _ = inspected_bike(ann, "Blue", ["chain missing"])
    fitting = claim_on(ann, red)
    expect refusal_in(cora.post("/bikes/{red}/scrap", "")) == "409 in_use"
    _ = ann.post("{fitting}/hand-back", "")
    expect cora.post("/bikes/{red}/scrap", "").text_at("stage") == "scrapped"
    expect ann.get("/jobs").text_at("jobs.0.bike.label") == "Blue"
  })
}

test "a donor gives nothing while it waits to be inspected again" with scenarios {
  with_server(() => {
    (cora, ann, _) = crew()
    _ = inspected_bike(ann, "Red", ["chain s=8 missing"])
    gray = inspected_bike(ann, "Gray", ["chain s=8 good"], frame_is_sound: false)
    _ = decide_on(cora, gray, "donor")
    waiting = cora.post("/bikes/{gray}/reinspect", "")
    expect waiting.int_at("jobs.size") == 1 and waiting.text_at("jobs.0.task") == "inspection"
    again = ann.post("{claim_on(ann, gray)}/inspected", inspection(["chain s=8 good"], false))
    expect again.text_at("jobs.0.task") == "removal"
  })
}
