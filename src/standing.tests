import server/scenarios
import ./helpers { claim_on, crew, decide_on, donate, inspected_bike, stocked, with_server }

test "bikes and jobs are listed from the closest to riding out" with scenarios {
  with_server(() => {
    (cora, ann, _) = crew()
    _ = decide_on(cora, inspected_bike(ann, "donor", ["stem good", "grips missing"]), "donor")
    _ = inspected_bike(ann, "wreck", [], frame_is_sound: false)
    _ = donate(ann, "unseen")
    _ = inspected_bike(ann, "stuck", ["fork cracked"])
    _ = inspected_bike(ann, "two to fit", ["chain missing", "saddle missing"])
    _ = inspected_bike(ann, "one to fetch", ["stem cracked"])
    _ = inspected_bike(ann, "to check", [])
    _ = ann.post("{claim_on(ann, inspected_bike(ann, "ready", []))}/checked", `{"passed":true}`)
    for kind in ["chain", "saddle"] { _ = stocked(ann, kind) }

    board = cora.get("/bikes")
    expect List.filled_by(8, i => board.text_at("bikes.{i}.label")).join(", ")
      == "ready, to check, one to fetch, two to fit, stuck, unseen, wreck, donor"
    expect board.int_at("bikes.3.needs") == 2 and board.int_at("bikes.3.shortages") == 0
    expect board.int_at("bikes.4.shortages") == 1

    jobs = ann.get("/jobs")
    expect List.filled_by(5, i => jobs.text_at("jobs.{i}.task")).join(", ")
      == "safety_check, removal, fitting, fitting, inspection"
  })
}
