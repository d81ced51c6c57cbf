import server/scenarios
import ./helpers { crew, inspected_bike, stocked, with_server }

test "loose parts go into the bins and out again" with scenarios {
  with_server(() => {
    (_, ann, _) = crew()
    id = stocked(ann, "chain speeds=8")
    expect ann.get("/stock").text_at("parts.0.bin") == "A1"
    expect ann.delete("/stock/{id}").status() == 204
    expect ann.delete("/stock/{id}").status() == 404
    expect ann.get("/stock").int_at("parts.size") == 0
  })
}

test "a part that's on a bike isn't stock" with scenarios {
  with_server(() => {
    (_, ann, _) = crew()
    id = ann.get("/bikes/{inspected_bike(ann, "Red", ["chain good"])}").text_at("parts.0.id")
    expect ann.get("/stock").int_at("parts.size") == 0
    expect ann.delete("/stock/{id}").status() == 404
  })
}

test "the bins hold 2,000 parts" {
  var state = State {}, tx = saved_state.fake_tx("ann", Moment.epoch())
  chain = Spec { kind: :chain, sizes: [] }
  for i in 1..2_000 {
    state.parts.insert("{i}", Part { spec: chain, condition: :good, place: :in_bin("A1") })
  }

  _ = shelve(edit state, edit tx, chain, "A1")
  expect shelve(edit state, edit tx, chain, "A1") fails error.Error { status: 409, .. }
}

test "the stock is listed by kind, and then oldest first" with scenarios {
  with_server(() => {
    (_, ann, _) = crew()
    ids = ["saddle", "chain", "saddle"].map(kind => stocked(ann, kind))
    listed = ann.get("/stock")
    expect [0, 1, 2].map(at => listed.text_at("parts.{at}.id")) == [ids[1], ids[0], ids[2]]
  })
}
