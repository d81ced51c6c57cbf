// Tests of the whole server: races, crashes, who may use each route, and generated requests.
import tasks
import server/access_test { Customer }
import server/request_search
import server/scenarios { Reply, TestClient }
import ./helpers {
  arrive, claim_on, crew, decide_on, donate, id_of, inspected_bike, job_on, join, log_in, order,
  order_on, part_of, replace_account, replace_by_id, set_price, standing_of, stocked, volunteer,
  with_server,
}
import ./parts { Skill }

test "a claim, new stock and a change of mind may race, and the need keeps one source"
    with scenarios {
  with_server(() => {
    (cora, ann, bo) = crew()
    _ = inspected_bike(ann, "Red", ["chain missing"])
    gray = inspected_bike(ann, "Gray", ["chain good"], frame_is_sound: false)
    _ = decide_on(cora, gray, "donor")
    removal = job_on(ann, gray)
    statuses = simulate(only: [], () => tasks.map_index(3, i => match i {
      0 => ann.post("{removal}/claim", "").status()
      1 => decide_on(cora, gray, "keeper").status()
      else => bo.post("/stock", `{"kind":"chain","sizes":{},"bin":"A1"}`).status()
    }))

    jobs = cora.get("/jobs?all=true")
    expect jobs.int_at("jobs.size") == 1
    if statuses[0] == 200 {
      expect statuses == [200, 409, 201] and jobs.text_at("jobs.0.task") == "removal"
    } else {
      expect statuses == [404, 200, 201] and jobs.text_at("jobs.0.task") == "fitting"
    }
  })
}

test "an approval that races with a bike's last fitting never strips it" with scenarios {
  with_server(() => {
    (cora, ann, _) = crew()
    _ = inspected_bike(ann, "Red", ["chain missing"])
    gray = inspected_bike(ann, "Gray", ["chain good", "saddle missing"])
    _ = stocked(ann, "saddle")
    fitting = claim_on(ann, gray)
    statuses = simulate(only: [], () => tasks.map_index(2, i => match i {
      0 => ann.post("{fitting}/fitted", "").status()
      else => decide_on(cora, gray, "donor").status()
    }))

    expect statuses == [200, 409]
    expect ann.get("/bikes/{gray}").text_at("jobs.0.task") == "safety_check"
  })
}

test "an order may race with a claim and an approval, and the need keeps one source"
    with scenarios {
  with_server(() => {
    (cora, ann, _) = crew()
    _ = stocked(ann, "chain")
    red = inspected_bike(ann, "Red", ["chain missing"])
    (need, fitting) = (part_of(ann, red, "chain"), job_on(ann, red))
    statuses = simulate(only: [], () => tasks.map_index(3, i => match i {
      0 => order(cora, need).status()
      1 => ann.post("{fitting}/claim", "").status()
      else => decide_on(cora, red, "donor").status()
    }))

    expect [[201, 404, 409], [409, 200, 409], [409, 404, 200]].any(one_wins => statuses == one_wins)
    expect ann.get("/orders").int_at("orders.size") == statuses.count(status => status == 201)
    expect ann.get("/jobs?all=true").int_at("jobs.size") == if statuses[1] == 200 { 1 } else { 0 }
  })
}

test "a removal's claim may race with a new shortage, and starts only if it comes first"
    with scenarios {
  with_server(() => {
    (cora, ann, bo) = crew()
    fork = stocked(ann, "fork")
    _ = inspected_bike(ann, "Blue", ["saddle missing", "fork missing"])
    gray = inspected_bike(ann, "Gray", ["saddle good", "grips missing"])
    _ = decide_on(cora, gray, "donor")
    removal = job_on(ann, gray)
    statuses = simulate(only: [], () => tasks.map_index(2, i => match i {
      0 => ann.post("{removal}/claim", "").status()
      else => bo.delete("/stock/{fork}").status()
    }))

    expect statuses[0] is (200 | 409) and statuses[1] == 204
    donor = ann.get("/bikes/{gray}")
    expect donor.contains("on_hold") == (statuses[0] == 409)
    expect donor.json_at("repaired_by") == if statuses[0] == 200 { `["ann"]` } else { "[]" }
  })
}

test "two reports of one arrival add one part" with scenarios {
  with_server(() => {
    (cora, ann, bo) = crew()
    ordered = order_on(cora, inspected_bike(ann, "Red", ["chain missing"]), "chain")
    statuses = simulate(only: [], () => tasks.map_index(2, i => {
      arrive(if i == 0 { ann } else { bo }, ordered).status()
    }))

    expect statuses.sorted() == [200, 409]
    expect ann.get("/stock").int_at("parts.size") == 1
  })
}

test "whatever fails during an arrival, the part is neither lost nor doubled" with scenarios {
  with_server(() => {
    (cora, ann, _) = crew()
    red = inspected_bike(ann, "Red", ["chain missing"])
    ordered = order_on(cora, red, "chain")
    reporter = ann.with_header("idempotency-key", "k")
    reply = simulate(() => arrive(reporter, ordered))

    in_bins = ann.get("/stock").int_at("parts.size")
    if reply.end is :status(200) { expect in_bins == 1 }
    expect ann.get("/bikes/{red}").int_at("on_order") == 1 - in_bins

    expect arrive(reporter, ordered).status() == 200
    expect ann.get("/stock").int_at("parts.size") == 1
    expect standing_of(ann, red) == "needs 1, shortages 0, on order 0, jobs 1"
  })
}

test "two replacements and an appointment may race, and the account is replaced once"
    with scenarios {
  with_server(() => {
    (cora, ann, _) = crew()
    successors = [join("ann2"), join("ann3")]
    (old_id, new_ids) = (id_of(ann), successors.map(person => id_of(person)))
    statuses = simulate(only: [], () => tasks.map_index(3, i => match i {
      0 | 1 => replace_by_id(cora, old_id, new_ids[i]).status()
      else => cora.put("/people/{old_id}", `{"role":"coordinator","skills":[]}`).status()
    }))

    expect statuses[..2].sorted() == [200, 409] and statuses[2] is (200 | 409)
    (won, me) = (if statuses[0] == 200 { 0 } else { 1 }, ann.get("/me"))
    expect me.text_at("role") == "outsider" and me.text_at("replaced_by") == new_ids[won]
    expect successors[1 - won].get("/me").text_at("role") == "outsider"
    expect successors[won].get("/me").text_at("role")
      == if statuses[2] == 200 { "coordinator" } else { "volunteer" }
  })
}

test "a check that races with a replacement never leaves one's own repair ready" with scenarios {
  with_server(() => {
    (cora, ann, ann2) = crew()
    _ = stocked(ann, "chain")
    red = inspected_bike(ann, "Red", ["chain missing"])
    _ = ann.post("{claim_on(ann, red)}/fitted", "")
    (check, old_id, new_id) = (claim_on(ann2, red), id_of(ann), id_of(ann2))
    statuses = simulate(only: [], () => tasks.map_index(2, i => match i {
      0 => replace_by_id(cora, old_id, new_id).status()
      else => ann2.post("{check}/checked", `{"passed":true}`).status()
    }))

    expect statuses[0] == 200 and statuses[1] is (200 | 403)
    bike = cora.get("/bikes/{red}")
    expect bike.text_at("stage") == "in_repair" and bike.text_at("jobs.0.task") == "safety_check"
    expect not bike.contains("claimed_by")
  })
}

test "whatever fails during a replacement, both accounts change or neither does" with scenarios {
  with_server(() => {
    (cora, cora2) = (log_in("cora"), join("cora2"))
    (old_id, new_id) = (id_of(cora), id_of(cora2))
    reply = simulate(() => replace_by_id(cora, old_id, new_id))

    is_done = cora.get("/me").contains("replaced_by")
    if reply.end is :status(200) { expect is_done }
    expect [cora, cora2].map(person => person.get("/me").text_at("role"))
      == if is_done { ["outsider", "coordinator"] } else { ["coordinator", "outsider"] }
  })
}

fn report_removal(by: TestClient, job: Str) -> Reply {
  by.with_header("idempotency-key", "k").post("{job}/removed", `{"bin":"B2"}`)
}

test "whatever fails during a removal, the part is neither lost nor doubled" with scenarios {
  with_server(() => {
    (cora, ann, _) = crew()
    red = inspected_bike(ann, "Red", ["chain missing"])
    gray = inspected_bike(ann, "Gray", ["chain good"], frame_is_sound: false)
    _ = decide_on(cora, gray, "donor")
    removal = claim_on(ann, gray)
    reply = simulate(() => report_removal(ann, removal))

    in_bins = ann.get("/stock").int_at("parts.size")
    if reply.end is :status(200) { expect in_bins == 1 }
    expect (in_bins == 0) == (ann.get("/bikes/{gray}").text_at("parts.0.condition") == "good")

    expect report_removal(ann, removal).status() == 200
    expect ann.get("/stock").int_at("parts.size") == 1
    expect ann.get("/bikes/{red}").text_at("jobs.0.task") == "fitting"
  })
}

test "whatever fails during a failing report, the failure is neither lost nor doubled"
    with scenarios {
  with_server(() => {
    (_, ann, _) = crew()
    red = inspected_bike(ann, "Red", [])
    (path, report) = ("{claim_on(ann, red)}/checked", `{"passed":false,"note":"Bent"}`)
    checker = ann.with_header("idempotency-key", "k")
    reply = simulate(() => checker.post(path, report))

    bike = ann.get("/bikes/{red}")
    if reply.end is :status(200) { expect bike.int_at("failed_checks.size") == 1 }
    expect (bike.int_at("failed_checks.size") == 0) == (bike.text_at("stage") == "in_repair")

    expect checker.post(path, report).status() == 200
    expect ann.get("/bikes/{red}").int_at("failed_checks.size") == 1
  })
}

// Everyone shares one workshop, so a "customer" here is just a crew. It passes through every kind
// of job, and leaves some unfinished, to give the two searches below something to work on.
fn set_up_crew(name: Str) -> Customer {
  cora = log_in("cora")
  (ann, bo) = (volunteer(cora, "{name}a", Skill.all), volunteer(cora, "{name}b", Skill.all))
  outsider = join("{name}c")
  expect replace_account(cora, join("{name}d"), outsider).status() == 200
  gray = inspected_bike(ann, name, ["chain of={name} good"; 3], frame_is_sound: false)
  red = inspected_bike(ann, name, ["chain of={name} missing"])
  _ = cora.get("/proposals")
  _ = decide_on(cora, gray, "donor")
  _ = ann.post("{claim_on(ann, gray)}/faulty", `{"condition":"seized"}`)
  _ = ann.post("{claim_on(ann, gray)}/hand-back", "")
  _ = ann.post("{claim_on(ann, gray)}/removed", `{"bin":"B2"}`)
  _ = ann.post("{claim_on(ann, red)}/fitted", "")
  _ = bo.post("{claim_on(bo, red)}/checked", `{"passed":true}`)
  expect cora.post("/bikes/{red}/ride-out", "").status() == 200

  spare = donate(ann, name)
  _ = cora.post("/bikes/{spare}/reinspect", "")
  _ = cora.post("/bikes/{spare}/scrap", "")
  _ = ann.delete("/stock/{stocked(ann, "fork")}")
  _ = stocked(ann, "saddle of={name}")
  _ = set_price(cora, "chain", 800)
  _ = set_price(cora, "fork", 3500)
  _ = cora.delete("/prices/fork")
  _ = inspected_bike(ann, name, ["chain of={name} missing", "saddle of={name} cracked"])

  pink = inspected_bike(ann, name, ["stem missing", "tire missing", "tube missing"])
  _ = cora.get("/shopping?budget=5000")
  ordered = ["stem", "tire", "tube"].map(kind => order_on(cora, pink, kind))
  expect cora.delete(ordered[0]).status() == 204
  expect arrive(ann, ordered[1]).status() == 200
  Customer {
    people: [cora, ann, bo, outsider],
    refused: [
      (outsider, "/* except /me /logout /join /login /healthz"),
      (ann, "GET /people"),
      (ann, "POST /people/:id/replace"),
      (ann, "GET /proposals"),
      (ann, "POST PUT /bikes/:id/*"),
      (ann, "PUT DELETE /prices/:kind"),
      (ann, "GET /shopping"),
      (ann, "POST /orders"),
      (ann, "DELETE /orders/:id"),
    ],
  }
}

test "each route refuses those that it isn't for" with scenarios {
  set_time_limit(5m)
  access_test.run(with_server, set_up_crew, [:shared("/*")])
}

test "no sequence of requests breaks a rule" (seed: request_search.Seed) with scenarios {
  set_time_limit(5m)
  request_search.run(with_server, seed, set_up_crew)
}
