import server/scenarios { TestClient }
import ./helpers { crew, decide_on, inspected_bike, labels, stocked, with_server }

// Returns the proposed donors and the bikes that they'd finish, as in "Gray, Rust for Red".
fn advice(cora: TestClient) -> Text {
  reply = cora.get("/proposals")
  "{labels(reply, "proposals", "donor.label")} for {labels(reply, "would_finish")}"
}

// Returns the parts of one proposal and the bikes that they're for, as in "chain, stem for Red,
// Blue".
fn supplies_of(cora: TestClient, at: Int) -> Text {
  (reply, list) = (cora.get("/proposals"), "proposals.{at}.supplies")
  "{labels(reply, list, "part.kind")} for {labels(reply, list, "need.bike.label")}"
}

fn shortages(by: TestClient, bikes: [Text]) -> List<Int> {
  bikes.map(id => by.get("/bikes/{id}").int_at("shortages"))
}

test "of two stuck bikes, the worse is proposed, and nothing is stripped yet" with scenarios {
  with_server(() => {
    (cora, ann, _) = crew()
    gray = inspected_bike(ann, "Gray", ["chain good", "saddle missing", "fork cracked"])
    _ = inspected_bike(ann, "Red", ["chain missing", "saddle good", "fork good"])
    expect advice(cora) == "Gray for Red"
    expect cora.get("/proposals").text_at("proposals.0.supplies.0.need.bike.label") == "Red"
    expect ann.get("/proposals").status() == 403
    expect ann.get("/jobs").int_at("jobs.size") == 0

    _ = decide_on(cora, gray, "keeper")
    expect advice(cora) == "Red for Gray"
    _ = decide_on(cora, gray, "donor")
    expect advice(cora) == " for "
    expect ann.get("/jobs").text_at("jobs.0.task") == "removal"
  })
}

test "nothing is proposed for a need that the bins can meet, or from a bike that they can"
    with scenarios {
  with_server(() => {
    (cora, ann, _) = crew()
    _ = inspected_bike(ann, "Red", ["chain s=8 missing"])
    _ = inspected_bike(ann, "Gray", ["chain s=8 good", "fork cracked"])
    _ = inspected_bike(ann, "Wrong size", ["chain s=9 good"], frame_is_sound: false)
    for kind in ["chain s=8", "fork"] {
      expect advice(cora) == "Gray for Red"
      id = stocked(ann, kind)
      expect advice(cora) == " for "
      _ = ann.delete("/stock/{id}")
    }
  })
}

test "one donor is proposed where one will do, and a wreck before a repairable bike"
    with scenarios {
  with_server(() => {
    (cora, ann, _) = crew()
    _ = inspected_bike(ann, "Red", ["chain missing", "saddle missing"])
    _ = inspected_bike(ann, "Blue", ["chain good", "saddle good", "stem missing", "fork cracked"])
    _ = inspected_bike(ann, "Gray", ["chain good", "stem missing", "fork cracked", "grips missing"])
    expect advice(cora) == "Blue for Red"
    _ = inspected_bike(ann, "Wreck", ["chain good", "saddle good"], frame_is_sound: false)
    expect advice(cora) == "Wreck for Red"
  })
}

test "one wreck is proposed where one will do" with scenarios {
  with_server(() => {
    (cora, ann, _) = crew()
    _ = inspected_bike(ann, "Red", ["chain missing", "saddle missing"])
    _ = inspected_bike(ann, "Bent", ["chain good"], frame_is_sound: false)
    _ = inspected_bike(ann, "Wreck", ["chain good", "saddle good"], frame_is_sound: false)
    _ = inspected_bike(ann, "Rust", ["saddle good"], frame_is_sound: false)
    expect advice(cora) == "Wreck for Red"
  })
}

test "only a wreck is proposed for a bike that would still be stuck" with scenarios {
  with_server(() => {
    (cora, ann, _) = crew()
    _ = inspected_bike(ann, "Red", ["chain missing", "fork cracked"])
    _ = inspected_bike(ann, "Gray", ["chain good", "fork cracked", "stem missing"])
    expect advice(cora) == " for "
    _ = inspected_bike(ann, "Wreck", ["chain good"], frame_is_sound: false)
    expect advice(cora) == "Wreck for "
  })
}

test "a bike that stays stuck is supplied by the wreck that has most of what it needs"
    with scenarios {
  with_server(() => {
    (cora, ann, _) = crew()
    _ = inspected_bike(ann, "Red", ["chain missing", "saddle missing", "fork missing"])
    _ = inspected_bike(ann, "Bent", ["chain good"], frame_is_sound: false)
    _ = inspected_bike(ann, "Rust", ["chain good", "saddle good"], frame_is_sound: false)
    _ = inspected_bike(ann, "Snap", ["saddle good"], frame_is_sound: false)
    expect advice(cora) == "Rust for " and labels(cora.get("/proposals"), "would_stall") == ""
    expect supplies_of(cora, 0) == "chain, saddle for Red, Red"

    _ = inspected_bike(ann, "Blue", ["stem missing"])
    _ = inspected_bike(ann, "Torn", ["stem good", "chain good"], frame_is_sound: false)
    expect advice(cora) == "Torn, Rust for Blue"
    expect supplies_of(cora, 0) == "stem for Blue"
    expect supplies_of(cora, 1) == "saddle, chain for Red, Red"  // Saddles are now the scarcer.
  })
}

test "a loose part that's promised to a stuck bike counts before any donor" with scenarios {
  with_server(() => {
    (cora, ann, _) = crew()
    _ = stocked(ann, "chain")
    gray = inspected_bike(ann, "Gray", ["chain missing", "fork cracked", "saddle good"])
    red = inspected_bike(ann, "Red", ["chain missing", "saddle missing"])
    expect ann.get("/jobs").text_at("jobs.0.bike.label") == "Gray"
    expect advice(cora) == "Gray for Red"
    expect cora.get("/proposals").int_at("proposals.0.supplies.size") == 1
    _ = decide_on(cora, gray, "donor")
    expect ann.get("/bikes/{red}").int_at("shortages") == 0
  })
}

// Returns the ids of B, C and Wreck.
fn two_that_a_wreck_would_finish(ann: TestClient) -> (Text, Text, Text) {
  _ = inspected_bike(ann, "A", ["fork missing", "stem missing"])
  b = inspected_bike(ann, "B", ["fork good", "chain missing", "tire missing"])
  c = inspected_bike(ann, "C", ["stem good", "saddle missing", "tire missing"])
  on_wreck: List<Str> = ["chain good", "saddle good", "tire good", "tire good"]
  (b, c, inspected_bike(ann, "Wreck", on_wreck, frame_is_sound: false))
}

test "bikes that a wreck would finish aren't given up for one that has waited longer"
    with scenarios {
  with_server(() => {
    (cora, ann, _) = crew()
    (b, c, wreck) = two_that_a_wreck_would_finish(ann)
    expect advice(cora) == "Wreck for B, C"
    expect cora.get("/proposals").int_at("proposals.0.supplies.size") == 4

    _ = decide_on(cora, wreck, "donor")
    jobs = ann.get("/jobs")
    expect jobs.int_at("jobs.size") == 4
    for at in 0..4 { expect jobs.text_at("jobs.{at}.task") == "removal" }
    for bike in [b, c] { expect ann.get("/bikes/{bike}").int_at("shortages") == 0 }
  })
}

test "a wreck that's a keeper saves no bike from being given up" with scenarios {
  with_server(() => {
    (cora, ann, _) = crew()
    _ = decide_on(cora, two_that_a_wreck_would_finish(ann).2, "keeper")
    expect advice(cora) == "C, B for A"
  })
}

test "a bike that a wreck would finish isn't traded for another" with scenarios {
  with_server(() => {
    (cora, ann, _) = crew()
    _ = inspected_bike(ann, "A", ["fork missing"])
    _ = inspected_bike(ann, "B", ["fork good", "chain missing"])
    _ = inspected_bike(ann, "Wreck", ["chain good"], frame_is_sound: false)
    expect advice(cora) == "Wreck for B"
  })
}

test "a bike that takes any chain leaves the one that another has to have" with scenarios {
  (first, second) = each((8, 9), (9, 8))
  with_server(() => {
    (cora, ann, _) = crew()
    _ = inspected_bike(ann, "Red", ["chain missing"])
    _ = inspected_bike(ann, "Blue", ["chain speeds=8 missing"])
    _ = inspected_bike(
      ann,
      "Wreck",
      ["chain speeds={first} good", "chain speeds={second} good"],
      frame_is_sound: false,
    )
    expect advice(cora) == "Wreck for Red, Blue"

    reply = cora.get("/proposals")
    supplies = List.filled_by(reply.int_at("proposals.0.supplies.size"), at => {
      supply = "proposals.0.supplies.{at}"
      (reply.text_at("{supply}.part.sizes.speeds"), reply.text_at("{supply}.need.bike.label"))
    })

    expect supplies.sorted() == [("8", "Blue"), ("9", "Red")]
  })
}

test "the forecast is by fewest needs, whichever bikes the wrecks finish" with scenarios {
  with_server(() => {
    (cora, ann, _) = crew()
    _ = inspected_bike(ann, "Red", ["fork missing"])
    _ = inspected_bike(ann, "Blue", ["chain missing", "saddle missing"])
    _ = inspected_bike(ann, "Gray", [
      "fork good", "headset missing", "crankset missing", "cassette missing",
    ])
    _ = inspected_bike(ann, "Wreck", ["chain good", "saddle good"], frame_is_sound: false)
    expect advice(cora) == "Wreck, Gray for Red, Blue"
  })
}

fn two_that_need_donors(ann: TestClient) {
  _ = inspected_bike(ann, "Red", ["chain missing"])
  _ = inspected_bike(ann, "Blue", ["fork missing", "stem missing"])
  _ = inspected_bike(ann, "Gray", [
    "chain good", "fork good", "headset missing", "crankset missing", "cassette missing",
  ])
}

test "a donor isn't proposed if a later one would do its job too" with scenarios {
  with_server(() => {
    (cora, ann, _) = crew()
    two_that_need_donors(ann)
    _ = inspected_bike(ann, "Green", [
      "stem good", "fork good", "chain good", "headset missing", "crankset missing",
    ])
    expect advice(cora) == "Green for Red, Blue"
    expect cora.get("/proposals").int_at("proposals.0.supplies.size") == 3
  })
}

test "two donors are proposed if both are needed" with scenarios {
  with_server(() => {
    (cora, ann, _) = crew()
    two_that_need_donors(ann)
    _ = inspected_bike(ann, "Green", [
      "stem good", "fork good", "headset missing", "crankset missing",
    ])
    expect advice(cora) == "Gray, Green for Red, Blue"
  })
}

test "a bike that turns out not to be needed as a donor is finished if it can be" with scenarios {
  with_server(() => {
    (cora, ann, _) = crew()
    two_that_need_donors(ann)
    _ = inspected_bike(ann, "Green", [
      "stem good", "fork good", "chain good", "headset good", "crankset good", "cassette good",
      "saddle missing", "grips missing",
    ])
    expect advice(cora) == "Green for Red, Blue, Gray"
  })
}

test "the forecast follows the turns, and gives up no bike for one that would stay stuck"
    with scenarios {
  is_wreck_first = each(true, false)
  with_server(() => {
    (cora, ann, _) = crew()
    red = inspected_bike(ann, "Red", ["fork missing"])
    green = inspected_bike(ann, "Green", ["chain missing", "stem missing"])
    blue = inspected_bike(ann, "Blue", ["chain missing", "saddle missing", "tire missing"])
    pink = inspected_bike(ann, "Pink", ["stem missing", "crankset missing", "cassette missing"])
    gray = inspected_bike(ann, "Gray", ["fork good", "stem good", "headset missing"])
    teal = inspected_bike(ann, "Teal", ["crankset good", "cassette good", "headset missing"])
    on_wreck: List<Str> = ["chain good", "saddle good", "tire good"]
    wreck = inspected_bike(ann, "Wreck", on_wreck, frame_is_sound: false)
    expect advice(cora) == "Wreck, Gray for Red, Green"

    for donor in if is_wreck_first { [wreck, gray] } else { [gray, wreck] } {
      expect decide_on(cora, donor, "donor").status() == 200
    }

    expect shortages(ann, [red, green, blue, pink, teal]) == [0, 0, 1, 3, 1]
  })
}

test "a wreck supplies a bike that has no shortage, to free its part for another" with scenarios {
  also_needed = each(List<Str>(), ["fork missing"])
  with_server(() => {
    (cora, ann, _) = crew()
    eight = stocked(ann, "chain speeds=8")
    _ = inspected_bike(ann, "Blue", ["chain missing"])
    red = inspected_bike(ann, "Red", ["chain speeds=8 missing"] + also_needed)
    wreck =
      inspected_bike(ann, "Wreck", ["chain speeds=9 good", "fork good"], frame_is_sound: false)
    _ = inspected_bike(ann, "Gray", ["chain speeds=8 good", "headset missing"])
    expect advice(cora) == "Wreck for Red"
    expect cora.get("/proposals").text_at("proposals.0.supplies.0.need.bike.label") == "Blue"

    expect decide_on(cora, wreck, "donor").text_at("jobs.0.need.bike.label") == "Blue"
    expect ann.get("/bikes/{red}").text_at("jobs.0.part.id") == eight
  })
}

test "a bike with no shortage isn't supplied if the donor's part fits the stuck one"
    with scenarios {
  with_server(() => {
    (cora, ann, _) = crew()
    for kind in ["chain", "saddle", "tire"] { _ = stocked(ann, kind) }
    _ = inspected_bike(ann, "Blue", ["chain missing", "saddle missing", "tire missing"])
    _ = inspected_bike(ann, "Red", ["chain missing", "fork missing"])
    wreck = inspected_bike(ann, "Wreck", ["chain good", "fork good"], frame_is_sound: false)
    expect advice(cora) == "Wreck for Red"
    expect labels(cora.get("/proposals"), "proposals.0.supplies", "need.bike.label") == "Red, Red"
    expect labels(decide_on(cora, wreck, "donor"), "jobs", "need.bike.label") == "Red, Red"
  })
}

// Blue has no shortage, but Green is ahead of it, and would take its chain if there were a stem.
fn one_that_would_take_anothers_chain(ann: TestClient) -> (Text, Text) {
  for kind in ["chain", "saddle", "tire"] { _ = stocked(ann, kind) }
  blue = inspected_bike(ann, "Blue", ["chain missing", "saddle missing", "tire missing"])
  (blue, inspected_bike(ann, "Green", ["chain missing", "stem missing"]))
}

test "the coordinator is told of a bike that would lose its part" with scenarios {
  with_server(() => {
    (cora, ann, _) = crew()
    (blue, green) = one_that_would_take_anothers_chain(ann)
    wreck = inspected_bike(ann, "Wreck", ["stem good"], frame_is_sound: false)
    expect advice(cora) == "Wreck for Green"
    expect labels(cora.get("/proposals"), "would_stall") == "Blue"

    _ = decide_on(cora, wreck, "donor")
    expect shortages(ann, [green, blue]) == [0, 1]
  })
}

test "a repairable bike isn't given up just to trade one bike for another" with scenarios {
  with_server(() => {
    (cora, ann, _) = crew()
    _ = one_that_would_take_anothers_chain(ann)
    _ = inspected_bike(ann, "Gray", ["stem good", "headset missing"])
    expect advice(cora) == " for "
    expect labels(cora.get("/proposals"), "would_stall") == ""
  })
}

test "repairable bikes are given up to finish two bikes in place of one" with scenarios {
  (stems, expected) = each((["Gray"], "Gray"), (["Gray", "Teal"], "Teal, Gray"))
  with_server(() => {
    (cora, ann, _) = crew()
    _ = one_that_would_take_anothers_chain(ann)
    _ = inspected_bike(ann, "Pink", ["saddle missing", "stem missing"])
    for label in stems {
      listed = List.filled(2 / stems.size, "stem good"[..]) + ["headset missing"]
      _ = inspected_bike(ann, label, listed)
    }

    expect advice(cora) == "{expected} for Green, Pink"
    expect labels(cora.get("/proposals"), "would_stall") == "Blue"
  })
}

// Gray's fork would finish Red, but its stem would let Green take a part from each of three bikes.
fn one_that_would_cost_more_than_it_gave(ann: TestClient) {
  _ = inspected_bike(ann, "Red", ["fork missing"])
  _ = inspected_bike(ann, "Green", [
    "chain missing", "saddle missing", "tire missing", "stem missing",
  ])
  for (scarce, own) in [("chain", "tube"), ("saddle", "grips"), ("tire", "pedals")] {
    kinds = [scarce, own, own, own]
    for kind in kinds { _ = stocked(ann, kind) }
    listed = kinds.map(kind => "{kind} missing")
    _ = inspected_bike(ann, scarce, listed.map(words => words[..]))
  }

  _ = inspected_bike(ann, "Gray", ["fork good", "stem good", "headset missing", "shifter missing"])
}

test "a donor that would do harm doesn't stop others from being proposed" with scenarios {
  with_server(() => {
    (cora, ann, _) = crew()
    one_that_would_cost_more_than_it_gave(ann)
    expect advice(cora) == " for "
    _ = inspected_bike(ann, "Pink", ["crankset missing", "cassette missing"])
    _ = inspected_bike(ann, "Teal", ["crankset good", "headset missing"])
    _ = inspected_bike(ann, "Rust", ["cassette good", "headset missing"])
    expect advice(cora) == "Rust, Teal for Pink"
    _ = inspected_bike(ann, "Gold", ["fork good", "headset missing"])
    expect advice(cora) == "Gold, Rust, Teal for Red, Pink"
  })
}
