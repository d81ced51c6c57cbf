import server/scenarios
import ./helpers { claim_on, crew, inspected_bike, job_on, stocked, volunteer, with_server }

test "a loose part that fits releases a fitting job for its skill" with scenarios {
  with_server(() => {
    (cora, ann, _) = crew()
    red = inspected_bike(ann, "Red", ["chain speeds=8 worn_out", "saddle missing"])
    _ = stocked(ann, "chain speeds=9")
    expect ann.get("/jobs").int_at("jobs.size") == 0

    chain = stocked(ann, "chain speeds=8")
    expect volunteer(cora, "cy", [:brakes]).get("/jobs").int_at("jobs.size") == 0
    di = volunteer(cora, "di", [:drivetrain])
    expect di.get("/jobs").text_at("jobs.0.part.id") == chain
    expect di.post("{claim_on(di, red)}/fitted", "").text_at("parts.0.condition") == "good"
    expect di.get("/stock").int_at("parts.size") == 1
  })
}

test "a promise moves to a closer bike only until its job is claimed" with scenarios {
  with_server(() => {
    (_, ann, _) = crew()
    chain = stocked(ann, "chain")
    red = inspected_bike(ann, "Red", ["chain missing", "saddle missing", "fork cracked"])
    first = job_on(ann, red)
    blue = inspected_bike(ann, "Blue", ["chain missing", "saddle missing"])
    expect ann.post("{first}/claim", "").status() == 404

    second = claim_on(ann, blue)
    green = inspected_bike(ann, "Green", ["chain missing"])
    expect ann.get("/bikes/{green}").int_at("jobs.size") == 0
    expect ann.delete("/stock/{chain}").text_at("error") == "in_use"

    expect ann.post("{second}/hand-back", "").status() == 204
    expect ann.get("/bikes/{green}").text_at("jobs.0.part.id") == chain
    expect ann.delete("/stock/{chain}").status() == 204
    expect ann.get("/jobs").int_at("jobs.size") == 0
  })
}
