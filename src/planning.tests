import server/scenarios
import ./helpers {
  claim_on, crew, decide_on, inspected_bike, job_on, refusal_in, stocked, volunteer, with_server,
}

test "a loose part that fits releases a fitting job for its skill" with scenarios {
  with_server(() => {
    (cora, ann, _) = crew()
    red = inspected_bike(ann, "Red", ["chain speeds=8 worn_out", "saddle missing"])
    _ = stocked(ann, "chain speeds=9")
    expect ann.get("/jobs").int_at("jobs.size") == 0

    chain = stocked(ann, "chain speeds=8")
    expect volunteer(cora, "cy", [:brakes]).get("/jobs").int_at("jobs.size") == 0
    di = volunteer(cora, "di", [:drivetrain])
    expect di.get("/jobs").text_at("jobs.0.part.id") == chain
    expect di.post("{claim_on(di, red)}/fitted", "").text_at("parts.0.condition") == "good"
    expect di.get("/stock").int_at("parts.size") == 1
  })
}

test "a promise moves to a closer bike only until its job is claimed" with scenarios {
  with_server(() => {
    (_, ann, _) = crew()
    chain = stocked(ann, "chain")
    red = inspected_bike(ann, "Red", ["chain missing", "saddle missing", "fork cracked"])
    first = job_on(ann, red)
    blue = inspected_bike(ann, "Blue", ["chain missing", "saddle missing"])
    expect ann.post("{first}/claim", "").status() == 404

    second = claim_on(ann, blue)
    green = inspected_bike(ann, "Green", ["chain missing"])
    expect ann.get("/bikes/{green}").int_at("jobs.size") == 0
    expect refusal_in(ann.delete("/stock/{chain}")) == "409 in_use"

    expect ann.post("{second}/hand-back", "").status() == 204
    expect ann.get("/bikes/{green}").text_at("jobs.0.part.id") == chain
    expect ann.delete("/stock/{chain}").status() == 204
    expect ann.get("/jobs").int_at("jobs.size") == 0
  })
}

test "a new bike gets a spare part, and not one that's promised" with scenarios {
  with_server(() => {
    (_, ann, _) = crew()
    chains = ["8", "9", "8"].map(speeds => stocked(ann, "chain speeds={speeds}"))
    blue = inspected_bike(ann, "Blue", ["chain missing"])
    fitting = job_on(ann, blue)
    red = inspected_bike(ann, "Red", ["chain speeds=8 missing"])
    expect ann.post("{fitting}/claim", "").status() == 200
    expect ann.get("/bikes/{red}").text_at("jobs.0.part.id") == chains[2]
  })
}

test "a bike keeps its loose part if a donor has one for the newcomer" with scenarios {
  with_server(() => {
    (cora, ann, _) = crew()
    _ = stocked(ann, "chain speeds=8")
    on_wreck: List<Str> = ["chain speeds=9 good", "chain speeds=8 good"]
    wreck = inspected_bike(ann, "Wreck", on_wreck, frame_is_sound: false)
    _ = decide_on(cora, wreck, "donor")
    fitting = job_on(ann, inspected_bike(ann, "Blue", ["chain missing"]))
    _ = inspected_bike(ann, "Red", ["chain speeds=8 missing", "fork missing"])
    expect ann.post("{fitting}/claim", "").status() == 200
    expect ann.get("/bikes/{wreck}").text_at("jobs.0.need.bike.label") == "Red"
  })
}

test "a cracked tire doesn't withdraw the job to fit the other one" with scenarios {
  with_server(() => {
    (_, ann, _) = crew()
    for _ in 0..2 { _ = stocked(ann, "tire") }
    red = inspected_bike(ann, "Red", ["tire missing"; 2])
    second = ann.get("/bikes/{red}").text_at("jobs.1.id")
    expect ann.post("{claim_on(ann, red)}/faulty", `{"condition":"cracked"}`).status() == 200
    expect ann.post("/jobs/{second}/claim", "").status() == 200
  })
}

test "a stuck bike doesn't take a loose part from one that's about to roll" with scenarios {
  with_server(() => {
    (cora, ann, _) = crew()
    _ = stocked(ann, "chain speeds=8")
    wreck = inspected_bike(ann, "Wreck", ["chain speeds=9 good"], frame_is_sound: false)
    _ = decide_on(cora, wreck, "donor")
    blue = inspected_bike(ann, "Blue", ["chain missing"])
    fitting = job_on(ann, blue)

    red = inspected_bike(ann, "Red", ["chain speeds=8 missing", "fork missing"])
    expect ann.get("/bikes/{wreck}").int_at("jobs.size") == 0
    expect job_on(ann, blue) == fitting
    expect ann.get("/bikes/{red}").int_at("shortages") == 2

    _ = stocked(ann, "fork")
    expect ann.get("/bikes/{red}").int_at("jobs.size") == 2
    expect ann.get("/bikes/{wreck}").text_at("jobs.0.need.bike.label") == "Blue"
  })
}

test "a stuck bike gives up its loose part to one that would wait, unless it's claimed"
    with scenarios {
  is_claimed = each(false, true)
  with_server(() => {
    (cora, ann, _) = crew()
    chain = stocked(ann, "chain")
    red = inspected_bike(ann, "Red", ["chain missing", "fork missing"])
    expect ann.get("/bikes/{red}").text_at("jobs.0.part.id") == chain
    wreck = inspected_bike(ann, "Wreck", ["chain good"], frame_is_sound: false)
    _ = decide_on(cora, wreck, "donor")
    if is_claimed { _ = claim_on(ann, red) }

    blue = inspected_bike(ann, "Blue", ["chain missing"])
    (fitted, waiting) = if is_claimed { (red, "Blue") } else { (blue, "Red") }
    expect ann.get("/bikes/{wreck}").text_at("jobs.0.need.bike.label") == waiting
    expect ann.get("/bikes/{fitted}").text_at("jobs.0.part.id") == chain
  })
}
