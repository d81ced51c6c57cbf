import server/scenarios
import ./helpers { claim_on, crew, donate, inspected_bike, inspection, with_server }

test "an inspection records a bike's parts, sizes and condition" with scenarios {
  with_server(() => {
    (_, ann, _) = crew()
    id = inspected_bike(ann, "Red", ["seatpost Diameter=27.2 cracked", "chain good"])
    bike = ann.get("/bikes/{id}")
    expect bike.text_at("stage") == "in_repair"
    expect bike.json_at("parts.0.sizes") == `{"diameter":"27.2"}`
    expect bike.text_at("parts.0.condition") == "cracked"
    expect bike.text_at("parts.1.kind") == "chain"
    expect bike.int_at("jobs.size") == 0

    wreck = inspected_bike(ann, "Bent", [], frame_is_sound: false)
    expect ann.get("/bikes/{wreck}").text_at("stage") == "beyond_repair"
  })
}

test "only its holder reports on a job, and a refused report leaves it with them" with scenarios {
  with_server(() => {
    (_, ann, bo) = crew()
    path = "{claim_on(ann, donate(ann, "Red"))}/inspected"
    expect bo.post(path, inspection([])).text_at("error") == "not_your_job"
    expect ann.post(path, inspection(["tire good"; 5])).text_at("error") == "too_many_parts"
    expect ann.post(path, inspection(["bell good"])).status() == 400
    expect ann.post(path, inspection(["tire missing"; 4])).status() == 200
    expect ann.post(path, inspection([])).status() == 404
  })
}
