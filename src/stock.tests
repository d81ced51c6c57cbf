import server/scenarios { Reply, TestClient }
import ./helpers { crew, inspected_bike, stocked, with_server }

test "loose parts go into the bins and out again" with scenarios {
  with_server(() => {
    (_, ann, _) = crew()
    id = stocked(ann, "chain speeds=8")
    expect ann.get("/stock").text_at("parts.0.bin") == "A1"
    expect ann.delete("/stock/{id}").status() == 204
    expect ann.delete("/stock/{id}").status() == 404
    expect ann.get("/stock").int_at("parts.size") == 0
  })
}

test "a part that's on a bike isn't stock" with scenarios {
  with_server(() => {
    (_, ann, _) = crew()
    id = ann.get("/bikes/{inspected_bike(ann, "Red", ["chain good"])}").text_at("parts.0.id")
    expect ann.get("/stock").int_at("parts.size") == 0
    expect ann.delete("/stock/{id}").status() == 404
  })
}

test "the bins hold 2,000 parts" {
  var state = State {}, tx = saved_state.fake_tx("ann", Moment.epoch())
  chain = Spec { kind: :chain, sizes: [] }
  for i in 1..2_000 {
    state.parts.insert("{i}", Part { spec: chain, condition: :good, place: :in_bin("A1") })
  }

  _ = shelve(edit state, edit tx, chain, "A1")
  expect shelve(edit state, edit tx, chain, "A1") fails error.Error { status: 409, .. }
}

test "the stock is listed by kind, and then oldest first" with scenarios {
  with_server(() => {
    (_, ann, _) = crew()
    ids = ["saddle", "chain", "saddle"].map(kind => stocked(ann, kind))
    listed = ann.get("/stock")
    expect [0, 1, 2].map(at => listed.text_at("parts.{at}.id")) == [ids[1], ids[0], ids[2]]
  })
}

fn add_seatpost(by: TestClient, sizes: Str) -> Reply {
  by.post("/stock", "\{\"kind\":\"seatpost\",\"bin\":\"A1\",\"sizes\":{sizes}}")
}

test "sizes are shown in order of name, with each number in its shortest spelling" with scenarios {
  with_server(() => {
    (_, ann, _) = crew()
    part = add_seatpost(ann, `{"Diameter":"027.20 mm","a":".5","b":"5.","010":"0.0"}`)
    expect part.json_at("sizes") == `{"010":"0","a":".5","b":"5.","diameter":"27.2"}`
  })
}

test "a part has up to six sizes, of up to 40 bytes each" with scenarios {
  with_server(() => {
    (_, ann, _) = crew()
    for (count, digits, status) in [(6, 1, 201), (7, 1, 400), (1, 40, 201), (1, 41, 400)] {
      sizes = Map.of_pairs(List.filled_by(count, at => ("size {at}", "1".repeat(digits))))
      expect add_seatpost(ann, json.encode(sizes)).status() == status
    }
  })
}
