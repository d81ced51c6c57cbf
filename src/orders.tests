import server/scenarios
import ./helpers {
  claim_on, crew, decide, inspected_bike, job_on, order, part_of, standing_of, stocked, with_server,
}

test "an ordered need is no shortage, and gives up its unclaimed job" with scenarios {
  with_server(() => {
    (cora, ann, _) = crew()
    chain = stocked(ann, "chain")
    red = inspected_bike(ann, "Red", ["chain missing"])
    blue = inspected_bike(ann, "Blue", ["chain missing"])
    (need, fitting) = (part_of(ann, red, "chain"), job_on(ann, red))
    expect order(ann, need).status() == 403

    placed = order(cora, need)
    expect placed.status() == 201
    expect placed.text_at("need.id") == need and placed.json_at("part") == "null"
    expect ann.get("/orders").json_at("orders") == "[{placed.body}]"
    expect standing_of(ann, red) == "needs 1, shortages 0, on order 1, jobs 0"
    expect ann.post("{fitting}/claim", "").status() == 404
    expect ann.get("/bikes/{blue}").text_at("jobs.0.part.id") == chain

    path = "/orders/{placed.text_at("id")}"
    expect ann.delete(path).status() == 403
    expect cora.delete(path).status() == 204
    expect cora.delete(path).status() == 404
    expect standing_of(ann, red) == "needs 1, shortages 0, on order 0, jobs 1"
  })
}

test "orders are listed oldest first" with scenarios {
  with_server(() => {
    (cora, ann, _) = crew()
    red = inspected_bike(ann, "Red", ["chain missing", "stem cracked", "fork seized"])
    ids = ["stem", "fork", "chain"].map(kind => order(cora, part_of(ann, red, kind)).text_at("id"))
    listed = ann.get("/orders")
    expect [0, 1, 2].map(at => listed.text_at("orders.{at}.id")) == ids
    expect ann.get("/bikes").int_at("bikes.0.on_order") == 3
  })
}

test "only a need of a bike in repair can be ordered" with scenarios {
  with_server(() => {
    (cora, ann, _) = crew()
    red = inspected_bike(ann, "Red", ["chain good"])
    wreck = inspected_bike(ann, "Wreck", ["chain missing"], frame_is_sound: false)
    donor = inspected_bike(ann, "Donor", ["chain missing"])
    doubted = inspected_bike(ann, "Doubted", ["chain missing"])
    _ = decide(cora, donor, "donor")
    _ = cora.post("/bikes/{doubted}/reinspect", "")

    expect order(cora, "unknown").status() == 404
    on_bikes = [red, wreck, donor, doubted].map(bike => part_of(ann, bike, "chain"))
    for id in on_bikes + [stocked(ann, "stem")] {
      refused = order(cora, id)
      expect refused.status() == 409 and refused.text_at("error") == "not_needed"
    }
  })
}

test "a need can't be ordered while someone is removing a part for it" with scenarios {
  with_server(() => {
    (cora, ann, _) = crew()
    red = inspected_bike(ann, "Red", ["chain missing"])
    wreck = inspected_bike(ann, "Wreck", ["chain good"], frame_is_sound: false)
    _ = decide(cora, wreck, "donor")
    removal = claim_on(ann, wreck)
    refused = order(cora, part_of(ann, red, "chain"))
    expect refused.status() == 409 and refused.text_at("error") == "in_use"

    _ = ann.post("{removal}/hand-back", "")
    expect order(cora, part_of(ann, red, "chain")).status() == 201
    expect ann.get("/jobs?all=true").int_at("jobs.size") == 0
  })
}

test "a bike with an order isn't proposed, and stays in repair" with scenarios {
  with_server(() => {
    (cora, ann, _) = crew()
    red = inspected_bike(ann, "Red", ["chain missing"])
    gray = inspected_bike(ann, "Gray", ["chain good", "headset missing", "fork missing"])
    expect cora.get("/proposals").text_at("proposals.0.donor.id") == gray

    id = order(cora, part_of(ann, gray, "fork")).text_at("id")
    expect cora.get("/proposals").int_at("proposals.size") == 0
    for refused in [
      decide(cora, gray, "donor"),
      cora.post("/bikes/{gray}/reinspect", ""),
      cora.post("/bikes/{gray}/scrap", ""),
    ] {
      expect refused.status() == 409 and refused.text_at("error") == "has_orders"
    }

    _ = cora.delete("/orders/{id}")
    expect cora.get("/proposals").text_at("proposals.0.donor.id") == gray
    _ = order(cora, part_of(ann, red, "chain"))
    expect cora.get("/proposals").body == `{"proposals":[],"would_finish":[],"would_stall":[]}`
  })
}

test "the other refusals come before has_orders, and a bike with an order may be a keeper"
    with scenarios {
  with_server(() => {
    (cora, ann, _) = crew()
    _ = stocked(ann, "chain")
    red = inspected_bike(ann, "Red", ["chain missing", "fork missing"])
    _ = order(cora, part_of(ann, red, "fork"))
    expect decide(cora, red, "keeper").status() == 200
    expect cora.post("/bikes/{red}/ride-out", "").text_at("error") == "wrong_stage"

    _ = claim_on(ann, red)
    expect decide(cora, red, "donor").text_at("error") == "in_use"
    expect cora.post("/bikes/{red}/reinspect", "").text_at("error") == "in_use"
    expect cora.post("/bikes/{red}/scrap", "").text_at("error") == "in_use"
  })
}

test "an order leaves its bike's turn as it was" with scenarios {
  with_server(() => {
    (cora, ann, _) = crew()
    _ = stocked(ann, "chain")
    red = inspected_bike(ann, "Red", ["chain missing", "fork missing"])
    blue = inspected_bike(ann, "Blue", ["chain missing"])
    _ = order(cora, part_of(ann, red, "fork"))
    expect standing_of(ann, blue) == "needs 1, shortages 0, on order 0, jobs 1"
    expect standing_of(ann, red) == "needs 2, shortages 1, on order 1, jobs 0"
  })
}
