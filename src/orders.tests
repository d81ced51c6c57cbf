import server/scenarios
import ./state { Bike }
import ./helpers {
  arrive, claim_on, crew, decide_on, inspected_bike, job_on, order, order_on, part_of, refusal_in,
  standing_of, stocked, with_server,
}

test "an ordered need is no shortage, and gives up its unclaimed job" with scenarios {
  with_server(() => {
    (cora, ann, _) = crew()
    chain = stocked(ann, "chain")
    red = inspected_bike(ann, "Red", ["chain missing"])
    blue = inspected_bike(ann, "Blue", ["chain missing"])
    (need, fitting) = (part_of(ann, red, "chain"), job_on(ann, red))
    expect order(ann, need).status() == 403

    placed = order(cora, need)
    expect placed.status() == 201
    expect placed.text_at("need.id") == need and placed.json_at("part") == "null"
    expect ann.get("/orders").json_at("orders") == "[{placed.body}]"
    expect standing_of(ann, red) == "needs 1, shortages 0, on order 1, jobs 0"
    expect ann.post("{fitting}/claim", "").status() == 404
    expect ann.get("/bikes/{blue}").text_at("jobs.0.part.id") == chain

    path = "/orders/{placed.text_at("id")}"
    expect ann.delete(path).status() == 403
    expect cora.delete(path).status() == 204
    expect cora.delete(path).status() == 404
    expect standing_of(ann, red) == "needs 1, shortages 0, on order 0, jobs 1"
  })
}

test "orders are listed oldest first" with scenarios {
  with_server(() => {
    (cora, ann, _) = crew()
    red = inspected_bike(ann, "Red", ["chain missing", "stem cracked", "fork seized"])
    ids = ["stem", "fork", "chain"].map(kind => order(cora, part_of(ann, red, kind)).text_at("id"))
    listed = ann.get("/orders")
    expect [0, 1, 2].map(at => listed.text_at("orders.{at}.id")) == ids
    expect ann.get("/bikes").int_at("bikes.0.on_order") == 3
  })
}

test "only a need of a bike in repair can be ordered" with scenarios {
  with_server(() => {
    (cora, ann, _) = crew()
    red = inspected_bike(ann, "Red", ["chain good"])
    wreck = inspected_bike(ann, "Wreck", ["chain missing"], frame_is_sound: false)
    donor = inspected_bike(ann, "Donor", ["chain missing"])
    doubted = inspected_bike(ann, "Doubted", ["chain missing"])
    _ = decide_on(cora, donor, "donor")
    _ = cora.post("/bikes/{doubted}/reinspect", "")

    expect order(cora, "unknown").status() == 404
    on_bikes = [red, wreck, donor, doubted].map(bike => part_of(ann, bike, "chain"))
    for id in on_bikes + [stocked(ann, "stem")] {
      expect refusal_in(order(cora, id)) == "409 not_needed"
    }
  })
}

test "a need can't be ordered while someone is removing a part for it" with scenarios {
  with_server(() => {
    (cora, ann, _) = crew()
    red = inspected_bike(ann, "Red", ["chain missing"])
    wreck = inspected_bike(ann, "Wreck", ["chain good"], frame_is_sound: false)
    _ = decide_on(cora, wreck, "donor")
    removal = claim_on(ann, wreck)
    expect refusal_in(order(cora, part_of(ann, red, "chain"))) == "409 in_use"

    _ = ann.post("{removal}/hand-back", "")
    expect order(cora, part_of(ann, red, "chain")).status() == 201
    expect ann.get("/jobs?all=true").int_at("jobs.size") == 0
  })
}

test "a bike with an order isn't proposed, and stays in repair" with scenarios {
  with_server(() => {
    (cora, ann, _) = crew()
    red = inspected_bike(ann, "Red", ["chain missing"])
    gray = inspected_bike(ann, "Gray", ["chain good", "headset missing", "fork missing"])
    expect cora.get("/proposals").text_at("proposals.0.donor.id") == gray

    id = order(cora, part_of(ann, gray, "fork")).text_at("id")
    expect cora.get("/proposals").int_at("proposals.size") == 0
    for refused in [
      decide_on(cora, gray, "donor"),
      cora.post("/bikes/{gray}/reinspect", ""),
      cora.post("/bikes/{gray}/scrap", ""),
    ] {
      expect refusal_in(refused) == "409 has_orders"
    }

    _ = cora.delete("/orders/{id}")
    expect cora.get("/proposals").text_at("proposals.0.donor.id") == gray
    _ = order(cora, part_of(ann, red, "chain"))
    expect cora.get("/proposals").body == `{"proposals":[],"would_finish":[],"would_stall":[]}`
  })
}

test "the other refusals come before has_orders, and a bike with an order may be a keeper"
    with scenarios {
  with_server(() => {
    (cora, ann, _) = crew()
    _ = stocked(ann, "chain")
    red = inspected_bike(ann, "Red", ["chain missing", "fork missing"])
    _ = order(cora, part_of(ann, red, "fork"))
    expect decide_on(cora, red, "keeper").status() == 200
    expect refusal_in(cora.post("/bikes/{red}/ride-out", "")) == "409 wrong_stage"

    _ = claim_on(ann, red)
    expect refusal_in(decide_on(cora, red, "donor")) == "409 in_use"
    expect refusal_in(cora.post("/bikes/{red}/reinspect", "")) == "409 in_use"
    expect refusal_in(cora.post("/bikes/{red}/scrap", "")) == "409 in_use"
  })
}

test "an order leaves its bike's turn as it was" with scenarios {
  with_server(() => {
    (cora, ann, _) = crew()
    _ = stocked(ann, "chain")
    red = inspected_bike(ann, "Red", ["chain missing", "fork missing"])
    blue = inspected_bike(ann, "Blue", ["chain missing"])
    _ = order(cora, part_of(ann, red, "fork"))
    expect standing_of(ann, blue) == "needs 1, shortages 0, on order 0, jobs 1"
    expect standing_of(ann, red) == "needs 2, shortages 1, on order 1, jobs 0"
  })
}

test "a part is kept if it fits when it arrives, and is ordinary stock if not" with scenarios {
  with_server(() => {
    (cora, ann, _) = crew()
    red = inspected_bike(ann, "Red", ["seatpost diameter=27.2 missing"])
    blue = inspected_bike(ann, "Blue", ["seatpost diameter=26.8 missing"])
    first = order_on(cora, red, "seatpost")
    expect arrive(ann, first, `{"diameter":" "}`).status() == 400
    thin = arrive(ann, first, `{"diameter":"26.8"}`)
    expect thin.status() == 200 and thin.text_at("bin") == "N1"
    expect ann.get("/bikes/{blue}").text_at("jobs.0.part.id") == thin.text_at("id")
    expect standing_of(ann, red) == "needs 1, shortages 1, on order 0, jobs 0"
    expect ann.get("/orders").int_at("orders.size") == 0
    expect arrive(ann, first, `{"diameter":"26.8"}`).status() == 404

    (second, sizes) = (order_on(cora, red, "seatpost"), `{"Diameter":"27.2","length":"350"}`)
    right = arrive(ann, second, sizes)
    expect ann.get("/bikes/{red}").text_at("jobs.0.part.id") == right.text_at("id")
    expect ann.get("/orders").json_at("orders.0.part") == right.body
    expect refusal_in(arrive(ann, second, sizes)) == "409 already_arrived"
    expect ann.get("/stock").int_at("parts.size") == 2

    _ = ann.post("{claim_on(ann, red)}/faulty", `{"condition":"cracked"}`)
    expect ann.get("/orders").int_at("orders.size") == 0
    expect standing_of(ann, red) == "needs 1, shortages 1, on order 0, jobs 0"
  })
}

test "an order stands until its part is fitted, and makes nobody a repairer" with scenarios {
  with_server(() => {
    (cora, ann, bo) = crew()
    _ = stocked(ann, "chain")
    red = inspected_bike(ann, "Red", ["chain missing"])
    blue = inspected_bike(ann, "Blue", ["chain missing"])
    (reds, blues) = (part_of(ann, red, "chain"), part_of(ann, blue, "chain"))
    ordered = order_on(cora, red, "chain")
    expect refusal_in(order(cora, reds)) == "409 in_use"
    fitting = claim_on(bo, blue)
    expect refusal_in(order(cora, blues)) == "409 in_use"
    _ = bo.post("{fitting}/fitted", "")
    expect refusal_in(order(cora, blues)) == "409 not_needed"

    _ = stocked(ann, "chain")
    expect standing_of(ann, red) == "needs 1, shortages 0, on order 1, jobs 0"
    bought = arrive(ann, ordered).text_at("id")
    expect ann.get("/bikes/{red}").text_at("jobs.0.part.id") == bought
    kept_fitting = claim_on(bo, red)
    expect refusal_in(cora.delete(ordered)) == "409 in_use"

    expect bo.post("{kept_fitting}/fitted", "").json_at("repaired_by") == `["bo"]`
    expect ann.get("/orders").int_at("orders.size") == 0
    expect cora.delete(ordered).status() == 404
    expect ann.post("{job_on(ann, red)}/claim", "").text_at("task") == "safety_check"
  })
}

test "a kept part isn't swapped to save a removal, and deleting it ends its order" with scenarios {
  is_deleted = each(false, true)
  with_server(() => {
    (cora, ann, _) = crew()
    blue = inspected_bike(ann, "Blue", ["chain missing"])
    eight = arrive(ann, order_on(cora, blue, "chain"), `{"speeds":"8"}`).text_at("id")
    fitting = job_on(ann, blue)
    nine = stocked(ann, "chain speeds=9")
    red = inspected_bike(ann, "Red", ["chain speeds=8 missing"])
    wreck = inspected_bike(ann, "Wreck", ["chain speeds=8 good"], frame_is_sound: false)
    expect cora.get("/proposals").text_at("would_finish.0.id") == red
    expect decide_on(cora, wreck, "donor").text_at("jobs.0.need.bike.id") == red
    expect job_on(ann, blue) == fitting

    if is_deleted { expect ann.delete("/stock/{eight}").status() == 204 }
    _ = claim_on(ann, wreck)
    expect ann.get("/orders").int_at("orders.size") == if is_deleted { 0 } else { 1 }
    expect ann.get("/bikes/{blue}").text_at("jobs.0.part.id")
      == if is_deleted { nine } else { eight }
  })
}

test "a stuck bike keeps its ordered part from one that could roll" with scenarios {
  with_server(() => {
    (cora, ann, _) = crew()
    blue = inspected_bike(ann, "Blue", ["chain missing", "fork missing"])
    ordered = order_on(cora, blue, "chain")
    chain = arrive(ann, ordered).text_at("id")
    red = inspected_bike(ann, "Red", ["chain missing"])
    wreck = inspected_bike(ann, "Wreck", ["chain good"], frame_is_sound: false)
    expect decide_on(cora, wreck, "donor").text_at("jobs.0.need.bike.id") == red
    expect ann.get("/bikes/{blue}").text_at("jobs.0.part.id") == chain

    _ = cora.delete(ordered)
    expect ann.get("/bikes/{red}").text_at("jobs.0.part.id") == chain
  })
}

test "a part can arrive when the bins are full" {
  var state = State {}, tx = saved_state.fake_tx("ann", Moment.epoch())
  chain = parts.Spec { kind: :chain, sizes: [] }
  for i in 0..2_000 {
    state.parts.insert("{i}", Part { spec: chain, condition: :good, place: :in_bin("A1") })
  }

  state.bikes.insert("red", Bike { label: "Red", stage: :in_repair })
  state.parts.insert("need", Part { spec: chain, condition: :missing, place: :on_bike("red") })
  id = place(edit state, edit tx, "need")
  bought = receive(edit state, edit tx, id, Map(), "N1")
  expect state.loose_parts().size == 2_001
  expect state.job_for("need")?.1.task.promise()?.part == bought
}
