import server/scenarios
import ./helpers { donate, join, log_in, with_server }

test "a donated bike waits for an inspection" with scenarios {
  with_server(() => {
    cora = log_in("cora")
    bike = cora.get("/bikes/{donate(cora, "Red Raleigh")}")
    expect bike.text_at("stage") == "awaiting_inspection"
    expect bike.text_at("jobs.0.task") == "inspection"
    expect cora.get("/bikes").text_at("bikes.0.label") == "Red Raleigh"
    expect cora.post("/bikes", `{"label":" "}`).status() == 400
    expect cora.get("/bikes/none").status() == 404
    expect join("stranger").get("/bikes").status() == 403
  })
}

test "the workshop holds 200 bikes" {
  var state = State {}, tx = saved_state.fake_tx("ann", Moment.epoch())
  for _ in 0..200 { _ = take_in(edit state, edit tx, "bike") }
  expect take_in(edit state, edit tx, "bike") fails error.Error { status: 409, .. }
}
