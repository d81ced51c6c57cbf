import server/scenarios
import ./helpers {
  claim_on, crew, decide, donate, inspected_bike, inspection, stocked, with_server,
}

test "an inspection records a bike's parts, sizes and condition" with scenarios {
  with_server(() => {
    (_, ann, _) = crew()
    id = inspected_bike(ann, "Red", ["seatpost Diameter=27.2 cracked", "chain good"])
    bike = ann.get("/bikes/{id}")
    expect bike.text_at("stage") == "in_repair"
    expect bike.json_at("parts.0.sizes") == `{"diameter":"27.2"}`
    expect bike.text_at("parts.0.condition") == "cracked"
    expect bike.text_at("parts.1.kind") == "chain"
    expect bike.int_at("jobs.size") == 0

    wreck = inspected_bike(ann, "Bent", [], frame_is_sound: false)
    expect ann.get("/bikes/{wreck}").text_at("stage") == "beyond_repair"
  })
}

test "only its holder reports on a job, and a refused report leaves it with them" with scenarios {
  with_server(() => {
    (_, ann, bo) = crew()
    path = "{claim_on(ann, donate(ann, "Red"))}/inspected"
    expect bo.post(path, inspection([])).text_at("error") == "not_your_job"
    expect ann.post(path, inspection(["tire good"; 5])).text_at("error") == "too_many_parts"
    expect ann.post(path, inspection(["bell good"])).status() == 400
    expect ann.post(path, inspection(["tire missing"; 4])).status() == 200
    expect ann.post(path, inspection([])).status() == 404
  })
}

test "a cracked or seized part sends the need to the next source" with scenarios {
  with_server(() => {
    (cora, ann, _) = crew()
    red = inspected_bike(ann, "Red", ["seatpost d=27.2 missing"])
    donors = ["Gray", "Rust"].map(label => {
      inspected_bike(ann, label, ["seatpost d=27.2 good"], frame_is_sound: false)
    })

    for donor in donors { _ = decide(cora, donor, "donor") }
    _ = stocked(ann, "seatpost d=27.2")

    fitting = claim_on(ann, red)
    expect ann.post("{fitting}/faulty", `{"condition":"good"}`).status() == 400
    expect ann.post("{fitting}/faulty", `{"condition":"cracked"}`).status() == 200
    expect ann.get("/stock").int_at("parts.size") == 0

    for donor in donors {
      marked = ann.post("{claim_on(ann, donor)}/faulty", `{"condition":"seized"}`)
      expect marked.text_at("parts.0.condition") == "seized"
    }

    expect ann.get("/jobs?all=true").int_at("jobs.size") == 0
    expect ann.get("/bikes/{red}").text_at("parts.0.condition") == "missing"
  })
}
