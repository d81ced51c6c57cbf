import server/scenarios { TestClient, kill, start }
import ./helpers {
  arrive, crew, decide_on, inspected_bike, labels, order, order_on, set_price, standing_of, stocked,
  with_server,
}

// A coordinator who has set some prices, and a volunteer.
fn with_prices(scene: fn(TestClient, TestClient)) {
  with_server(() => {
    (cora, ann, _) = crew()
    prices = [("chain", 800), ("saddle", 1000), ("stem", 1200), ("tire", 1200), ("fork", 3500)]
    for (kind, cents) in prices { _ = set_price(cora, kind, cents) }
    scene(cora, ann)
  })
}

// The list in a line, such as "Blue 800 (chain 800), total 800, unpriced [fork]".
fn listed(by: TestClient, budget: Int) -> Text {
  reply = by.get("/shopping?budget={budget}")
  var line = ""
  for at in 0..reply.int_at("bikes.size") {
    items = List.filled_by(reply.int_at("bikes.{at}.buy.size"), item => {
      path = "bikes.{at}.buy.{item}"
      "{reply.text_at("{path}.need.kind")} {reply.int_at("{path}.price")}"
    })

    (label, cost) = (reply.text_at("bikes.{at}.bike.label"), reply.int_at("bikes.{at}.cost"))
    line.add("{label} {cost} ({items.join(", ")}), ")
  }

  line.add("total {reply.int_at("total")}")
  unpriced = reply.json_at("unpriced").replace("\"", "")
  if unpriced == "[]" { line } else { "{line}, unpriced {unpriced}" }
}

fn proposed(by: TestClient) -> Text { labels(by.get("/proposals"), "proposals", "donor.label") }

fn order_all(by: TestClient, budget: Int) {
  reply = by.get("/shopping?budget={budget}")
  for at in 0..reply.int_at("bikes.size") {
    for item in 0..reply.int_at("bikes.{at}.buy.size") {
      expect order(by, reply.text_at("bikes.{at}.buy.{item}.need.id")).status() == 201
    }
  }
}

test "the cheapest bikes are listed, for as long as the budget lasts" with scenarios {
  with_prices((cora, ann) => {
    _ = inspected_bike(ann, "Red", ["fork missing"])
    _ = inspected_bike(ann, "Green", ["chain missing", "stem missing"])
    _ = inspected_bike(ann, "Blue", ["chain missing"])
    _ = inspected_bike(ann, "Gray", ["headset missing"])
    (blue, green) = ("Blue 800 (chain 800)", "Green 2000 (chain 800, stem 1200)")
    expect listed(cora, 6300)
      == "{blue}, {green}, Red 3500 (fork 3500), total 6300, unpriced [headset]"
    expect listed(cora, 2800) == "{blue}, {green}, total 2800, unpriced [headset]"
    expect listed(cora, 2799) == "{blue}, total 800, unpriced [headset]"
    expect listed(cora, 0) == "total 0, unpriced [headset]"

    _ = set_price(cora, "headset", 0)
    expect listed(cora, 0) == "Gray 0 (headset 0), total 0"
  })
}

test "the list takes a coordinator, and a budget of up to 100,000,000 whole cents" with scenarios {
  with_prices((cora, ann) => {
    for query in ["?budget=-1", "?budget=8.5", "?budget=100000001", "?budget=", ""] {
      expect cora.get("/shopping{query}").status() == 400
    }

    expect cora.get("/shopping?budget=100000000").body == `{"bikes":[],"total":0,"unpriced":[]}`
    expect ann.get("/shopping?budget=5000").status() == 403
  })
}

test "the list counts on the wrecks, and works out costs afresh after each bike" with scenarios {
  with_prices((cora, ann) => {
    _ = stocked(ann, "saddle")
    wreck = inspected_bike(ann, "Wreck", ["tire good", "fork good"], frame_is_sound: false)
    red = inspected_bike(ann, "Red", ["fork missing"])
    blue = inspected_bike(ann, "Blue", ["saddle missing", "tire missing", "stem missing"])
    green = inspected_bike(ann, "Green", ["saddle missing", "stem missing"])
    expect listed(cora, 3400)
      == "Green 1200 (stem 1200), Blue 2200 (saddle 1000, stem 1200), total 3400"
    expect listed(cora, 3399) == "Green 1200 (stem 1200), total 1200"

    order_all(cora, 3400)
    _ = decide_on(cora, wreck, "donor")
    for bike in [red, blue, green] { expect ann.get("/bikes/{bike}").int_at("shortages") == 0 }
  })
}

test "the list counts on a wreck only while it may be proposed, or gives parts" with scenarios {
  with_prices((cora, ann) => {
    _ = inspected_bike(ann, "Red", ["chain missing"])
    wreck = inspected_bike(ann, "Wreck", ["chain good"], frame_is_sound: false)
    (nothing, red) = ("total 0", "Red 800 (chain 800), total 800")
    expect proposed(cora) == "Wreck" and listed(cora, 800) == nothing
    _ = decide_on(cora, wreck, "keeper")
    expect proposed(cora) == "" and listed(cora, 800) == red
    _ = decide_on(cora, wreck, "donor")
    expect proposed(cora) == "" and listed(cora, 800) == nothing
    _ = cora.post("/bikes/{wreck}/reinspect", "")
    expect proposed(cora) == "" and listed(cora, 800) == red
  })
}

test "nothing is bought that a swap would free" with scenarios {
  with_prices((cora, ann) => {
    eight = stocked(ann, "chain speeds=8")
    wreck = inspected_bike(ann, "Wreck", ["chain speeds=9 good"], frame_is_sound: false)
    _ = decide_on(cora, wreck, "donor")
    blue = inspected_bike(ann, "Blue", ["chain missing"])
    red = inspected_bike(ann, "Red", ["chain speeds=8 missing", "stem missing"])
    expect standing_of(ann, red) == "needs 2, shortages 2, on order 0, jobs 0"
    expect listed(cora, 5000) == "Red 1200 (stem 1200), total 1200"

    order_all(cora, 5000)
    expect ann.get("/bikes/{red}").text_at("jobs.0.part.id") == eight
    expect ann.get("/bikes/{wreck}").text_at("jobs.0.need.bike.id") == blue
    expect standing_of(ann, red) == "needs 2, shortages 0, on order 1, jobs 1"
  })
}

test "a bought part stays with its bike, though an earlier one could use it" with scenarios {
  with_prices((cora, ann) => {
    for kind in ["chain", "saddle", "tire", "crankset", "cassette"] { _ = stocked(ann, kind) }
    blue = inspected_bike(ann, "Blue", ["chain missing", "saddle missing", "tire missing"])
    green = inspected_bike(ann, "Green", ["chain missing", "stem missing"])
    pink = inspected_bike(ann, "Pink", ["stem missing", "crankset missing", "cassette missing"])
    expect listed(cora, 1200) == "Pink 1200 (stem 1200), total 1200"

    ordered = order_on(cora, pink, "stem")
    expect standing_of(ann, pink) == "needs 3, shortages 0, on order 1, jobs 2"
    expect listed(cora, 1200) == "total 0"

    fitting = "/jobs/{arrive(ann, ordered).text_at("job")}"
    for step in 0..3 {
      if step == 1 {
        expect ann.post("{fitting}/claim", "").status() == 200
        expect ann.post("{fitting}/hand-back", "").status() == 204
      } else if step == 2 {
        kill()
        start([])
      }

      expect standing_of(ann, pink) == "needs 3, shortages 0, on order 0, jobs 3"
      expect standing_of(ann, blue) == "needs 3, shortages 0, on order 0, jobs 3"
      expect standing_of(ann, green) == "needs 2, shortages 2, on order 0, jobs 0"
    }

    expect cora.delete(ordered).status() == 204
    expect standing_of(ann, green) == "needs 2, shortages 0, on order 0, jobs 2"
    for bike in [blue, pink] { expect ann.get("/bikes/{bike}").int_at("shortages") == 1 }
  })
}

test "a tie goes to the fewest needs, and then the longest wait" with scenarios {
  with_prices((cora, ann) => {
    _ = stocked(ann, "chain")
    _ = inspected_bike(ann, "Red", ["chain missing", "stem missing"])
    _ = inspected_bike(ann, "Blue", ["tire missing"])
    _ = inspected_bike(ann, "Green", ["stem missing"])
    expect listed(cora, 3600)
      == "Blue 1200 (tire 1200), Green 1200 (stem 1200), Red 1200 (stem 1200), total 3600"
  })
}

test "the unpriced kinds are those still lacking once the listed bikes have theirs" with scenarios {
  with_prices((cora, ann) => {
    _ = stocked(ann, "grips")
    _ = inspected_bike(ann, "Red", ["grips missing", "fork missing"])
    _ = inspected_bike(ann, "Blue", ["grips missing", "chain missing"])
    _ = inspected_bike(ann, "Gray", ["tube missing", "cassette missing", "tube missing"])
    expect listed(cora, 0) == "total 0, unpriced [cassette,tube]"
    expect listed(cora, 9000) == "Blue 800 (chain 800), total 800, unpriced [cassette,grips,tube]"
  })
}
