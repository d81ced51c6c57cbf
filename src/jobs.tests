import tasks
import server/scenarios
import ./helpers { appoint, claim_on, donate, job_on, log_in, refusal_in, volunteer, with_server }

test "a job is offered only to those with its skill" with scenarios {
  with_server(() => {
    cora = log_in("cora")
    (ann, bo) = (volunteer(cora, "ann", [:inspection]), volunteer(cora, "bo", [:brakes]))
    job = job_on(bo, donate(bo, "Red"))
    expect ann.get("/jobs").int_at("jobs.size") == 1
    expect bo.get("/jobs").int_at("jobs.size") == 0
    expect bo.get("/jobs?all=true").int_at("jobs.size") == 1
    expect refusal_in(bo.post("{job}/claim", "")) == "403 lacks_skill"
    for _ in 0..2 {
      expect ann.post("{job}/claim", "").text_at("claimed_by") == "ann"
    }

    expect ann.get("/jobs").int_at("jobs.size") == 1
  })
}

test "when three volunteers claim a job at once, one gets it" with scenarios {
  with_server(() => {
    cora = log_in("cora")
    rivals = ["ann", "bo", "cy"].map(name => volunteer(cora, name, [:inspection]))
    job = job_on(cora, donate(cora, "Red"))
    statuses =
      simulate(only: [], () => tasks.map_index(3, i => rivals[i].post("{job}/claim", "").status()))
    expect statuses.sorted() == [200, 409, 409]
  })
}

test "a job goes back by its claimant, by a coordinator, or with the skill" with scenarios {
  with_server(() => {
    cora = log_in("cora")
    (ann, bo) = (volunteer(cora, "ann", [:inspection]), volunteer(cora, "bo", [:inspection]))
    bike = donate(cora, "Red")
    job = claim_on(ann, bike)
    expect refusal_in(bo.post("{job}/hand-back", "")) == "403 not_your_job"
    expect ann.post("{job}/hand-back", "").status() == 204
    expect cora.post("{claim_on(bo, bike)}/hand-back", "").status() == 204

    _ = claim_on(ann, bike)
    expect appoint(cora, ann, :volunteer, [:inspection, :brakes]).status() == 200
    expect refusal_in(bo.post("{job}/claim", "")) == "409 taken"
    expect appoint(cora, ann, :outsider, [:inspection]).status() == 200
    expect bo.post("{job}/claim", "").status() == 200
  })
}
