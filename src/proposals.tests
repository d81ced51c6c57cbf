import server/scenarios { TestClient }
import ./helpers { crew, decide, inspected_bike, stocked, with_server }

// Returns the proposed donors and the bikes that they'd finish, as in "Gray, Rust for Red".
fn advice(cora: TestClient) -> Text {
  reply = cora.get("/proposals")
  donors =
    List.filled_by(reply.int_at("proposals.size"), i => reply.text_at("proposals.{i}.donor.label"))
  finished =
    List.filled_by(reply.int_at("would_finish.size"), i => reply.text_at("would_finish.{i}.label"))
  "{donors.join(", ")} for {finished.join(", ")}"
}

test "of two stuck bikes, the worse is proposed, and nothing is stripped yet" with scenarios {
  with_server(() => {
    (cora, ann, _) = crew()
    gray = inspected_bike(ann, "Gray", ["chain good", "saddle missing", "fork cracked"])
    _ = inspected_bike(ann, "Red", ["chain missing", "saddle good", "fork good"])
    expect advice(cora) == "Gray for Red"
    expect cora.get("/proposals").text_at("proposals.0.supplies.0.need.bike.label") == "Red"
    expect ann.get("/proposals").status() == 403
    expect ann.get("/jobs").int_at("jobs.size") == 0

    _ = decide(cora, gray, "keeper")
    expect advice(cora) == "Red for Gray"
    _ = decide(cora, gray, "donor")
    expect advice(cora) == " for "
    expect ann.get("/jobs").text_at("jobs.0.task") == "removal"
  })
}

test "nothing is proposed for a need that the bins can meet, or from a bike that they can"
    with scenarios {
  with_server(() => {
    (cora, ann, _) = crew()
    _ = inspected_bike(ann, "Red", ["chain s=8 missing"])
    _ = inspected_bike(ann, "Gray", ["chain s=8 good", "fork cracked"])
    _ = inspected_bike(ann, "Wrong size", ["chain s=9 good"], frame_is_sound: false)
    for kind in ["chain s=8", "fork"] {
      expect advice(cora) == "Gray for Red"
      id = stocked(ann, kind)
      expect advice(cora) == " for "
      _ = ann.delete("/stock/{id}")
    }
  })
}

test "one donor is proposed where one will do, and a wreck before a repairable bike"
    with scenarios {
  with_server(() => {
    (cora, ann, _) = crew()
    _ = inspected_bike(ann, "Red", ["chain missing", "saddle missing"])
    _ = inspected_bike(ann, "Blue", ["chain good", "saddle good", "stem missing", "fork cracked"])
    _ = inspected_bike(ann, "Gray", ["chain good", "stem missing", "fork cracked", "grips missing"])
    expect advice(cora) == "Blue for Red"
    _ = inspected_bike(ann, "Wreck", ["chain good", "saddle good"], frame_is_sound: false)
    expect advice(cora) == "Wreck for Red"
  })
}

test "only a wreck is proposed for a bike that would still be stuck" with scenarios {
  with_server(() => {
    (cora, ann, _) = crew()
    _ = inspected_bike(ann, "Red", ["chain missing", "fork cracked"])
    _ = inspected_bike(ann, "Gray", ["chain good", "fork cracked", "stem missing"])
    expect advice(cora) == " for "
    _ = inspected_bike(ann, "Wreck", ["chain good"], frame_is_sound: false)
    expect advice(cora) == "Wreck for "
  })
}

test "a loose part that's promised to a stuck bike counts before any donor" with scenarios {
  with_server(() => {
    (cora, ann, _) = crew()
    _ = stocked(ann, "chain")
    gray = inspected_bike(ann, "Gray", ["chain missing", "fork cracked", "saddle good"])
    red = inspected_bike(ann, "Red", ["chain missing", "saddle missing"])
    expect ann.get("/jobs").text_at("jobs.0.bike.label") == "Gray"
    expect advice(cora) == "Gray for Red"
    expect cora.get("/proposals").int_at("proposals.0.supplies.size") == 1
    _ = decide(cora, gray, "donor")
    expect ann.get("/bikes/{red}").int_at("shortages") == 0
  })
}
