import server/scenarios { TestClient }
import ./helpers { crew, decide, inspected_bike, stocked, with_server }

// Returns the proposed donors and the bikes that they'd finish, as in "Gray, Rust for Red".
fn advice(cora: TestClient) -> Text {
  reply = cora.get("/proposals")
  donors =
    List.filled_by(reply.int_at("proposals.size"), i => reply.text_at("proposals.{i}.donor.label"))
  finished =
    List.filled_by(reply.int_at("would_finish.size"), i => reply.text_at("would_finish.{i}.label"))
  "{donors.join(", ")} for {finished.join(", ")}"
}

test "of two stuck bikes, the worse is proposed, and nothing is stripped yet" with scenarios {
  with_server(() => {
    (cora, ann, _) = crew()
    gray = inspected_bike(ann, "Gray", ["chain good", "saddle missing", "fork cracked"])
    _ = inspected_bike(ann, "Red", ["chain missing", "saddle good", "fork good"])
    expect advice(cora) == "Gray for Red"
    expect cora.get("/proposals").text_at("proposals.0.supplies.0.need.bike.label") == "Red"
    expect ann.get("/proposals").status() == 403
    expect ann.get("/jobs").int_at("jobs.size") == 0

    _ = decide(cora, gray, "keeper")
    expect advice(cora) == "Red for Gray"
    _ = decide(cora, gray, "donor")
    expect advice(cora) == " for "
    expect ann.get("/jobs").text_at("jobs.0.task") == "removal"
  })
}

test "nothing is proposed for a need that the bins can meet, or from a bike that they can"
    with scenarios {
  with_server(() => {
    (cora, ann, _) = crew()
    _ = inspected_bike(ann, "Red", ["chain s=8 missing"])
    _ = inspected_bike(ann, "Gray", ["chain s=8 good", "fork cracked"])
    _ = inspected_bike(ann, "Wrong size", ["chain s=9 good"], frame_is_sound: false)
    for kind in ["chain s=8", "fork"] {
      expect advice(cora) == "Gray for Red"
      id = stocked(ann, kind)
      expect advice(cora) == " for "
      _ = ann.delete("/stock/{id}")
    }
  })
}

test "one donor is proposed where one will do, and a wreck before a repairable bike"
    with scenarios {
  with_server(() => {
    (cora, ann, _) = crew()
    _ = inspected_bike(ann, "Red", ["chain missing", "saddle missing"])
    _ = inspected_bike(ann, "Blue", ["chain good", "saddle good", "stem missing", "fork cracked"])
    _ = inspected_bike(ann, "Gray", ["chain good", "stem missing", "fork cracked", "grips missing"])
    expect advice(cora) == "Blue for Red"
    _ = inspected_bike(ann, "Wreck", ["chain good", "saddle good"], frame_is_sound: false)
    expect advice(cora) == "Wreck for Red"
  })
}

test "one wreck is proposed where one will do" with scenarios {
  with_server(() => {
    (cora, ann, _) = crew()
    _ = inspected_bike(ann, "Red", ["chain missing", "saddle missing"])
    _ = inspected_bike(ann, "Bent", ["chain good"], frame_is_sound: false)
    _ = inspected_bike(ann, "Wreck", ["chain good", "saddle good"], frame_is_sound: false)
    _ = inspected_bike(ann, "Rust", ["saddle good"], frame_is_sound: false)
    expect advice(cora) == "Wreck for Red"
  })
}

test "only a wreck is proposed for a bike that would still be stuck" with scenarios {
  with_server(() => {
    (cora, ann, _) = crew()
    _ = inspected_bike(ann, "Red", ["chain missing", "fork cracked"])
    _ = inspected_bike(ann, "Gray", ["chain good", "fork cracked", "stem missing"])
    expect advice(cora) == " for "
    _ = inspected_bike(ann, "Wreck", ["chain good"], frame_is_sound: false)
    expect advice(cora) == "Wreck for "
  })
}

test "a loose part that's promised to a stuck bike counts before any donor" with scenarios {
  with_server(() => {
    (cora, ann, _) = crew()
    _ = stocked(ann, "chain")
    gray = inspected_bike(ann, "Gray", ["chain missing", "fork cracked", "saddle good"])
    red = inspected_bike(ann, "Red", ["chain missing", "saddle missing"])
    expect ann.get("/jobs").text_at("jobs.0.bike.label") == "Gray"
    expect advice(cora) == "Gray for Red"
    expect cora.get("/proposals").int_at("proposals.0.supplies.size") == 1
    _ = decide(cora, gray, "donor")
    expect ann.get("/bikes/{red}").int_at("shortages") == 0
  })
}

// Returns the ids of B, C and Wreck.
fn two_that_a_wreck_would_finish(ann: TestClient) -> (Text, Text, Text) {
  _ = inspected_bike(ann, "A", ["fork missing", "stem missing"])
  b = inspected_bike(ann, "B", ["fork good", "chain missing", "tire missing"])
  c = inspected_bike(ann, "C", ["stem good", "saddle missing", "tire missing"])
  on_wreck: List<Str> = ["chain good", "saddle good", "tire good", "tire good"]
  (b, c, inspected_bike(ann, "Wreck", on_wreck, frame_is_sound: false))
}

test "bikes that a wreck would finish aren't given up for one that has waited longer"
    with scenarios {
  with_server(() => {
    (cora, ann, _) = crew()
    (b, c, wreck) = two_that_a_wreck_would_finish(ann)
    expect advice(cora) == "Wreck for B, C"
    expect cora.get("/proposals").int_at("proposals.0.supplies.size") == 4

    _ = decide(cora, wreck, "donor")
    jobs = ann.get("/jobs")
    expect jobs.int_at("jobs.size") == 4
    for at in 0..4 { expect jobs.text_at("jobs.{at}.task") == "removal" }
    for bike in [b, c] { expect ann.get("/bikes/{bike}").int_at("shortages") == 0 }
  })
}

test "a wreck that's a keeper saves no bike from being given up" with scenarios {
  with_server(() => {
    (cora, ann, _) = crew()
    _ = decide(cora, two_that_a_wreck_would_finish(ann).2, "keeper")
    expect advice(cora) == "C, B for A"
  })
}

test "a bike that a wreck would finish isn't traded for another" with scenarios {
  with_server(() => {
    (cora, ann, _) = crew()
    _ = inspected_bike(ann, "A", ["fork missing"])
    _ = inspected_bike(ann, "B", ["fork good", "chain missing"])
    _ = inspected_bike(ann, "Wreck", ["chain good"], frame_is_sound: false)
    expect advice(cora) == "Wreck for B"
  })
}

test "a bike that takes any chain leaves the one that another has to have" with scenarios {
  (first, second) = each((8, 9), (9, 8))
  with_server(() => {
    (cora, ann, _) = crew()
    _ = inspected_bike(ann, "Red", ["chain missing"])
    _ = inspected_bike(ann, "Blue", ["chain speeds=8 missing"])
    _ = inspected_bike(
      ann,
      "Wreck",
      ["chain speeds={first} good", "chain speeds={second} good"],
      frame_is_sound: false,
    )
    expect advice(cora) == "Wreck for Red, Blue"

    reply = cora.get("/proposals")
    supplies = List.filled_by(reply.int_at("proposals.0.supplies.size"), at => {
      supply = "proposals.0.supplies.{at}"
      (reply.text_at("{supply}.part.sizes.speeds"), reply.text_at("{supply}.need.bike.label"))
    })

    expect supplies.sorted() == [("8", "Blue"), ("9", "Red")]
  })
}

test "the forecast is by fewest needs, whichever bikes the wrecks finish" with scenarios {
  with_server(() => {
    (cora, ann, _) = crew()
    _ = inspected_bike(ann, "Red", ["fork missing"])
    _ = inspected_bike(ann, "Blue", ["chain missing", "saddle missing"])
    _ = inspected_bike(ann, "Gray", [
      "fork good", "headset missing", "crankset missing", "cassette missing",
    ])
    _ = inspected_bike(ann, "Wreck", ["chain good", "saddle good"], frame_is_sound: false)
    expect advice(cora) == "Wreck, Gray for Red, Blue"
  })
}

fn two_that_need_donors(ann: TestClient) {
  _ = inspected_bike(ann, "Red", ["chain missing"])
  _ = inspected_bike(ann, "Blue", ["fork missing", "stem missing"])
  _ = inspected_bike(ann, "Gray", [
    "chain good", "fork good", "headset missing", "crankset missing", "cassette missing",
  ])
}

test "a donor isn't proposed if a later one would do its job too" with scenarios {
  with_server(() => {
    (cora, ann, _) = crew()
    two_that_need_donors(ann)
    _ = inspected_bike(ann, "Green", [
      "stem good", "fork good", "chain good", "headset missing", "crankset missing",
    ])
    expect advice(cora) == "Green for Red, Blue"
    expect cora.get("/proposals").int_at("proposals.0.supplies.size") == 3
  })
}

test "two donors are proposed if both are needed" with scenarios {
  with_server(() => {
    (cora, ann, _) = crew()
    two_that_need_donors(ann)
    _ = inspected_bike(ann, "Green", [
      "stem good", "fork good", "headset missing", "crankset missing",
    ])
    expect advice(cora) == "Gray, Green for Red, Blue"
  })
}

test "a bike that turns out not to be needed as a donor is finished if it can be" with scenarios {
  with_server(() => {
    (cora, ann, _) = crew()
    two_that_need_donors(ann)
    _ = inspected_bike(ann, "Green", [
      "stem good", "fork good", "chain good", "headset good", "crankset good", "cassette good",
      "saddle missing", "grips missing",
    ])
    expect advice(cora) == "Green for Red, Blue, Gray"
  })
}

// The rest are the first two open questions in NOTES.md.
test "once donors are approved, a bike with fewer needs may take a forecast bike's part"
    with scenarios {
  with_server(() => {
    (cora, ann, _) = crew()
    red = inspected_bike(ann, "Red", ["fork missing"])
    green = inspected_bike(ann, "Green", ["chain missing", "stem missing"])
    blue = inspected_bike(ann, "Blue", ["chain missing", "saddle missing", "tire missing"])
    gray = inspected_bike(ann, "Gray", ["fork good", "stem good", "headset missing"])
    on_wreck: List<Str> = ["chain good", "saddle good", "tire good"]
    wreck = inspected_bike(ann, "Wreck", on_wreck, frame_is_sound: false)
    expect advice(cora) == "Wreck, Gray for Red, Blue"

    for donor in [wreck, gray] { _ = decide(cora, donor, "donor") }
    expect [red, green, blue].map(id => ann.get("/bikes/{id}").int_at("shortages")) == [0, 0, 1]
  })
}

test "a repairable donor gets no removal if a swap with a bike that has no shortage will do"
    with scenarios {
  with_server(() => {
    (cora, ann, _) = crew()
    _ = stocked(ann, "chain speeds=8")
    blue = inspected_bike(ann, "Blue", ["chain missing"])
    red = inspected_bike(ann, "Red", ["chain speeds=8 missing", "fork missing"])
    wreck =
      inspected_bike(ann, "Wreck", ["chain speeds=9 good", "fork good"], frame_is_sound: false)
    gray = inspected_bike(ann, "Gray", ["chain speeds=8 good", "headset missing"])
    expect advice(cora) == "Wreck, Gray for Red"

    for donor in [wreck, gray] { _ = decide(cora, donor, "donor") }
    for bike in [blue, red] { expect ann.get("/bikes/{bike}").int_at("shortages") == 0 }
    expect ann.get("/bikes/{gray}").int_at("jobs.size") == 0
  })
}

test "a repairable donor may be stripped only for a forecast bike that then stays stuck"
    with scenarios {
  with_server(() => {
    (cora, ann, _) = crew()
    _ = inspected_bike(ann, "Red", ["fork missing"])
    _ = inspected_bike(ann, "Green", ["chain missing", "stem missing"])
    _ = inspected_bike(ann, "Blue", ["chain missing", "saddle missing", "tire missing"])
    pink = inspected_bike(ann, "Pink", ["stem missing", "crankset missing", "cassette missing"])
    gray = inspected_bike(ann, "Gray", ["fork good", "stem good", "headset missing"])
    teal = inspected_bike(ann, "Teal", ["crankset good", "cassette good", "headset missing"])
    on_wreck: List<Str> = ["chain good", "saddle good", "tire good"]
    wreck = inspected_bike(ann, "Wreck", on_wreck, frame_is_sound: false)
    expect advice(cora) == "Wreck, Teal, Gray for Red, Blue, Pink"

    for donor in [wreck, teal, gray] { _ = decide(cora, donor, "donor") }
    stripped = ann.get("/bikes/{teal}")
    for at in 0..2 {
      expect stripped.text_at("jobs.{at}.need.bike.label") == "Pink"
    }

    expect ann.get("/bikes/{pink}").int_at("shortages") == 1
  })
}
