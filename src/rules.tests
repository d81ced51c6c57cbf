// These break each rule on purpose. The routes never do, so nothing else would notice if a rule
// were weakened or removed.
import server/saved_state
import ./parts { Condition, Measure, Skill, Spec }
import ./planning
import ./state {
  Bike, Decision, FailedCheck, Job, Order, Part, Person, Place, Promise, Role, Stage,
}

fn chain(speeds: Str, condition: Condition, place: Place) -> Part {
  wanted = Spec { kind: :chain, sizes: [Measure { name: "speeds", value: speeds }] }
  Part { spec: wanted, condition, place }
}

fn fitting(bike: Str, part: Str) -> Job {
  Job { bike, task: :fitting(Promise { need: "{bike} chain", part }), skill: :drivetrain }
}

// Red and Blue each need a chain of 8 speeds, and the bin has one of 8 and one of 9.
fn workshop() -> State {
  var state = State {}
  state.people.put("cora", Person { name: "cora", role: :coordinator })
  for name in ["ann", "bo"] {
    state.people.put(name, Person { name, role: :volunteer, skills: copy Skill.all[..] })
  }

  for bike in ["red", "blue"] {
    state.bikes.put(bike, Bike { label: bike, stage: :in_repair })
    state.parts.put("{bike} chain", chain("8", :missing, :on_bike(bike)))
  }

  for speeds in ["8", "9"] { state.parts.put(speeds, chain(speeds, :good, :in_bin("A1"))) }
  state.bikes.put("new", Bike { label: "new" })
  state.jobs.put("inspect", Job { bike: "new", task: :inspection, skill: :inspection })
  state
}

// Returns the name of the rule that `user_id` would break by this edit, or "".
fn broken(before: State, user_id: Str, make_edit: fn(edit State)) -> Text {
  var after = copy before, tx = saved_state.fake_tx(user_id, Moment.epoch())
  make_edit(edit after)
  saved_state.run_rules(before, after, edit tx)
  if tx.broken_rule is some(e) { e.text() } else { "" }
}

test "only a coordinator gives out roles and skills" {
  rule = "only a coordinator gives out roles and skills"
  boss = Person { name: "ann", role: :coordinator }
  expect broken(workshop(), "cora", state => state.people.put("ann", boss)) == ""
  expect broken(workshop(), "ann", state => state.people.put("ann", boss)) == rule
  expect broken(workshop(), "new", state => state.people.put("new", boss)) == rule
}

fn replaced(name: Str, by: Str) -> Person { Person { name, replaced_by: by } }

fn add_earlier_account(edit state: State, person_id: Str, id: Str) {
  expect state.people.update(person_id, person => person.earlier_accounts.push(id))
}

test "only a coordinator replaces an account" {
  (who, id) = (each("cora", "ann", "bo", "new"), each("ann", "new"))
  var before = workshop()
  add_earlier_account(edit before, "bo", id)
  rule = broken(before, who, state => state.people.put(id, replaced(id, "bo")))
  expect rule == match (who, id) {
    ("cora", _) => ""
    ("new", "new") => "only a coordinator replaces an account"
    else => "only a coordinator gives out roles and skills"
  }
}

test "a replaced account stays an outsider for good" {
  rule = "a replaced account stays an outsider for good"
  var before = workshop()
  gone = replaced("ann", "bo")
  kept = each(Person { ..gone, role: :volunteer }, Person { ..gone, skills: [:wheels] })
  expect broken(before, "cora", state => state.people.put("ann", kept)) == rule

  before.people.put("ann", gone)
  for person in [kept, replaced("ann", "cora"), Person { name: "ann" }] {
    expect broken(before, "cora", state => state.people.put("ann", person)) == rule
  }

  expect broken(before, "cora", state => state.people.remove("ann")) == rule
}

test "a replacement never lowers the new account's role" {
  lowest_first = [Role.outsider, Role.volunteer, Role.coordinator]
  (was, now) = (each(0..3), each(0..3))
  var before = workshop()
  before.people.put("bo", Person { name: "bo", role: lowest_first[was] })
  expect broken(before, "cora", state => {
    state.people.put("ann", replaced("ann", "bo"))
    state.people.put("bo", Person {
      name: "bo",
      role: lowest_first[now],
      earlier_accounts: ["ann"],
    })
  }) == if now < was { "a replacement never lowers the new account's role" } else { "" }
}

fn give(edit state: State, job_id: Str, person_id: Str) {
  expect state.jobs.update(job_id, job => { job.claimed_by = person_id })
}

test "a job is claimed only while it's free, by someone with its skill" {
  rule = "a job is claimed only while it's free, by someone with its skill"
  var before = workshop()
  expect broken(before, "ann", state => give(edit state, "inspect", "ann")) == ""
  expect broken(before, "ann", state => give(edit state, "inspect", "bo")) == rule
  expect broken(before, "cora", state => give(edit state, "inspect", "cora")) == rule
  give(edit before, "inspect", "bo")
  expect broken(before, "ann", state => give(edit state, "inspect", "ann")) == rule
}

test "nobody keeps a job after losing its skill" {
  var before = workshop()
  unskilled = Person { name: "ann", role: :volunteer }
  expect broken(before, "cora", state => state.people.put("ann", unskilled)) == ""
  give(edit before, "inspect", "ann")
  expect broken(before, "cora", state => state.people.put("ann", unskilled))
    == "nobody keeps a job after losing its skill"
}

test "a job names the skill for its task and its kind of part" {
  (job, right) = each(
    (Job { bike: "new", task: :inspection, skill: :general }, Skill.inspection),
    (Job { bike: "blue", task: :safety_check, skill: :general }, Skill.safety_check),
    (fitting("red", "8"), Skill.drivetrain),
    (removal(), Skill.drivetrain),
  )
  skill = each(Skill.all)
  expect broken(with_gray(:donor), "ann", state => state.jobs.put("a", Job { ..job, skill }))
    == if skill == right { "" } else { "a job names the skill for its task and its kind of part" }
}

test "a promised part can't become a kind that takes another skill" {
  var before = workshop()
  before.jobs.put("a", fitting("red", "8"))
  expect broken(before, "ann", state => {
    for id in ["8", "red chain"] {
      expect state.parts.update(id, part => { part.spec.kind = :fork })
    }
  }) == "a job names the skill for its task and its kind of part"
}

test "a part is promised to one bike, and a need gets one part" {
  rule = "a part is promised to one bike, and a need gets one part"
  var before = workshop()
  expect broken(before, "ann", state => state.jobs.put("a", fitting("red", "8"))) == ""
  before.jobs.put("a", fitting("red", "8"))
  before.parts.put("spare", before.part("8"))
  expect broken(before, "ann", state => state.jobs.put("b", fitting("blue", "8"))) == rule
  expect broken(before, "ann", state => state.jobs.put("b", fitting("red", "spare"))) == rule
}

test "a promised part is good, and fits" {
  rule = "a promised part is good, and fits"
  var before = workshop()
  expect broken(before, "ann", state => state.jobs.put("a", fitting("red", "9"))) == rule
  before.jobs.put("a", fitting("red", "8"))
  expect broken(before, "ann", state => state.set_condition("8", :cracked)) == rule
  expect broken(before, "ann", state => state.parts.remove("8")) == rule
  expect broken(before, "ann", state => state.parts.put("8", before.part("9"))) == rule
}

test "an ordered need and its part are promised only to each other" {
  (bike, part, kept) = (each("red", "blue"), each("8", "spare"), each(none, some("8")))
  (job, order) = (fitting(bike, part), Order { need: "red chain", part: kept.map(id => copy id) })
  is_honored = (bike == "red") == (kept == some(part))
  rule = if is_honored {
    ""
  } else {
    "an ordered need and its part are promised only to each other"
  }

  // Either may come first.
  var before = workshop()
  before.parts.put("spare", before.part("8"))
  if each(true, false) {
    before.orders.put("o", order)
    expect broken(before, "ann", state => state.jobs.put("a", job)) == rule
  } else {
    before.jobs.put("a", job)
    expect broken(before, "cora", state => state.orders.put("o", order)) == rule
  }
}

// Adds Gray, which has a good chain of 8 speeds.
fn with_gray(decision: Decision) -> State {
  var state = workshop()
  state.bikes.put("gray", Bike { label: "gray", stage: :in_repair, decision })
  state.parts.put("gray chain", chain("8", :good, :on_bike("gray")))
  state
}

fn removal() -> Job {
  promise = Promise { need: "red chain", part: "gray chain" }
  Job { bike: "gray", task: :removal(promise), skill: :drivetrain }
}

fn decide_gray(edit state: State, decision: Decision) {
  expect state.bikes.update("gray", bike => { bike.decision = decision })
}

test "only a coordinator decides that a bike is a donor" {
  expect broken(with_gray(:undecided), "cora", state => decide_gray(edit state, :donor)) == ""
  expect broken(with_gray(:undecided), "ann", state => decide_gray(edit state, :donor))
    == "only a coordinator decides that a bike is a donor"
}

fn gray_awaiting_inspection() -> State {
  var state = with_gray(:donor)
  state.set_stage("gray", :awaiting_inspection)
  state.jobs.put("a", Job {
    bike: "gray",
    task: :inspection,
    skill: :inspection,
    claimed_by: "ann",
  })

  state
}

test "a donor that's found whole stops being one" {
  var before = gray_awaiting_inspection()
  expect broken(before, "ann", state => state.set_stage("gray", :in_repair))
    == "a donor that's found whole stops being one"
  expect broken(before, "ann", state => state.set_stage("gray", :beyond_repair)) == ""
  before.set_condition("gray chain", :cracked)
  expect broken(before, "ann", state => state.set_stage("gray", :in_repair)) == ""
}

test "an inspector changes a decision only by making a whole donor undecided" {
  rule = "only a coordinator decides that a bike is a donor"
  (who, was, now) =
    (each("ann", "bo"), each(Decision.donor, :keeper), each(Decision.undecided, :keeper))
  (stage, condition) = (each(Stage.in_repair, :beyond_repair), each(Condition.good, :cracked))
  var before = gray_awaiting_inspection()
  decide_gray(edit before, was)
  before.set_condition("gray chain", condition)
  has_lapsed =
    who == "ann" and (was, now, stage, condition) == (:donor, :undecided, :in_repair, :good)
  expect broken(before, who, state => {
    state.set_stage("gray", stage)
    decide_gray(edit state, now)
  }) == if was == now or has_lapsed { "" } else { rule }
}

test "no job takes a part off a bike that isn't a donor" {
  rule = "no job takes a part off a bike that isn't a donor"
  var before = with_gray(:donor)
  expect broken(before, "ann", state => state.jobs.put("a", removal())) == ""
  expect broken(with_gray(:undecided), "ann", state => state.jobs.put("a", removal())) == rule
  expect broken(before, "ann", state => state.jobs.put("a", fitting("red", "gray chain"))) == rule
  before.jobs.put("a", removal())
  expect broken(before, "cora", state => decide_gray(edit state, :keeper)) == rule

  before.jobs.put("a", fitting("red", "8"))
  expect broken(before, "ann", state => state.parts.put("8", chain("8", :good, :on_bike("blue"))))
    == rule
}

test "a part comes off a bike only if it's a donor" {
  rule = "a part comes off a bike only if it's a donor"
  (donor, keeper) = (with_gray(:donor), with_gray(:keeper))
  expect broken(donor, "ann", state => state.set_condition("gray chain", :missing)) == ""
  expect broken(keeper, "ann", state => state.set_condition("gray chain", :missing)) == rule
  expect broken(keeper, "ann", state => state.parts.put("gray chain", keeper.part("8"))) == rule
  expect broken(keeper, "ann", state => state.parts.remove("gray chain")) == rule
}

test "no removal starts while a spare loose part would do" {
  var before = with_gray(:donor)
  before.jobs.put("a", removal())
  expect before.bikes.update("gray", bike => bike.repairers.push("ann"))
  expect broken(before, "ann", state => give(edit state, "a", "ann"))
    == "no removal starts while the bins would do"
  before.jobs.put("b", fitting("blue", "8"))
  expect broken(before, "ann", state => give(edit state, "a", "ann")) == ""
}

test "nobody starts to strip a sound frame for a bike that has a shortage" {
  rule = "nobody starts to strip a sound frame for a bike that has a shortage"
  (stage, is_ordered) = (each(Stage.in_repair, :beyond_repair), each(true, false))
  var before = with_gray(:donor)
  before.set_stage("gray", stage)
  before.parts.remove("8")
  before.parts.put("unmet", chain("7", :missing, :on_bike("red")))
  if is_ordered { before.orders.put("o", Order { need: "unmet" }) }
  before.jobs.put("a", removal())
  expect before.bikes.update("gray", bike => bike.repairers.push("ann"))
  expect broken(before, "ann", state => give(edit state, "a", "ann"))
    == if stage == :in_repair and not is_ordered { rule } else { "" }

  give(edit before, "a", "ann")
  expect broken(before, "cora", state => state.orders.remove("o")) == ""
}

// Red's chain is to come off Gray. But Blue could let Red have the loose one of 8 speeds, if Green
// let Blue have the silver one, and took the one of 9 speeds.
fn with_two_swaps() -> State {
  var state = with_gray(:donor)
  expect state.bikes.update("gray", bike => bike.repairers.push("ann"))
  state.bikes.put("green", Bike { label: "green", stage: :in_repair })

  (any_chain, color) =
    (Spec { kind: :chain, sizes: [] }, Measure { name: "color", value: "silver" })
  silver = Spec { kind: :chain, sizes: [color] }
  expect state.parts.update("8", part => part.spec.sizes.insert(0, color))
  state.parts.put("silver", Part { spec: silver, condition: :good, place: :in_bin("A1") })
  state.parts.put("blue chain", Part { ..state.part("blue chain"), spec: silver })
  state.parts.put("green chain", Part {
    spec: any_chain,
    condition: :missing,
    place: :on_bike("green"),
  })

  state.jobs.put("a", removal())
  state.jobs.put("b", fitting("blue", "8"))
  state.jobs.put("c", fitting("green", "silver"))
  state
}

test "no removal starts that a swap of promises would save" {
  expect broken(with_two_swaps(), "ann", state => give(edit state, "a", "ann"))
    == "no removal starts while the bins would do"
}

test "a removal may start if the swaps end at a claimed job, or at no spare part" {
  var before = with_two_swaps()
  if each(some("b"), some("c"), none) is some(job_id) {
    give(edit before, job_id, "bo")
  } else {
    before.parts.remove("9")
  }

  expect broken(before, "ann", state => give(edit state, "a", "ann")) == ""
}

test "a stuck bike keeps no loose part from one that could roll" {
  rule = "a stuck bike keeps no loose part from one that could roll"
  var before = with_gray(:donor)
  before.jobs.put("a", removal())
  before.jobs.put("b", fitting("blue", "8"))
  unmet = chain("7", :missing, :on_bike("blue"))
  expect broken(before, "ann", state => state.parts.put("unmet", unmet)) == rule

  before.parts.put("unmet", unmet)
  before.jobs.remove("b")
  expect broken(before, "ann", state => state.jobs.put("b", fitting("blue", "8"))) == rule

  // It may if either job is claimed, if the other bike is stuck too, or if the part doesn't fit.
  match each(0..4) {
    0 => give(edit before, "a", "ann")
    1 => before.jobs.put("b", Job { ..fitting("blue", "8"), claimed_by: "ann" })
    2 => before.parts.put("also unmet", chain("7", :missing, :on_bike("red")))
    else => for id in ["8", "blue chain"] {
      expect before.parts.update(id, part => { part.spec = unmet.spec })
    }
  }

  if not before.jobs.has("b") { before.jobs.put("b", fitting("blue", "8")) }
  expect broken(before, "ann", state => state.parts.remove("9")) == ""
}

test "an order can't unstick a bike and leave it waiting behind a stuck one" {
  var before = with_gray(:donor)
  before.jobs.put("a", removal())
  before.jobs.put("b", fitting("blue", "8"))
  for bike in ["red", "blue"] {
    before.parts.put("{bike} unmet", chain("7", :missing, :on_bike(bike)))
  }

  expect broken(before, "cora", state => state.orders.put("o", Order { need: "red unmet" }))
    == "a stuck bike keeps no loose part from one that could roll"
}

test "planning may put right, with nobody signed in, the promises of an earlier release" {
  var before = with_gray(:donor), tx = saved_state.fake_tx("", Moment.epoch())
  before.parts.put("unmet", chain("7", :missing, :on_bike("blue")))
  before.jobs.put("a", removal())
  before.jobs.put("b", fitting("blue", "8"))
  expect broken(before, "", state => {
    planning.replan(edit state, edit tx)
    expect state.job_for("8")?.1 == fitting("red", "8")
  }) == ""
}

// Ann has fitted Red's chain, and `checker` has claimed its safety check.
fn with_check(checker: Str) -> State {
  var state = workshop()
  state.bikes.put("red", Bike { label: "red", stage: :in_repair, repairers: ["ann"] })
  state.set_condition("red chain", :good)
  state.jobs.put("a", Job {
    bike: "red",
    task: :safety_check,
    skill: :safety_check,
    claimed_by: checker,
  })

  state
}

fn pass_red(edit state: State, checker: Str) {
  state.bikes.put("red", Bike { ..state.bike("red"), stage: :ready, passed_by: checker })
}

test "whoever works on a bike is remembered as its repairer" {
  rule = "whoever works on a bike is remembered as its repairer"
  var before = workshop()
  before.jobs.put("a", fitting("red", "8"))
  expect broken(before, "ann", state => give(edit state, "a", "ann")) == rule
  expect broken(with_check("bo"), "ann", state => state.bikes.put("red", before.bike("red")))
    == rule
}

test "a fitting is a job on the bike that gets the part" {
  misplaced = Job { ..fitting("red", "8"), bike: "blue" }
  expect broken(workshop(), "ann", state => state.jobs.put("a", misplaced))
    == "a fitting is a job on the bike that gets the part"
}

test "no repairer is given a bike's safety check" {
  var before = with_check("bo")
  expect before.jobs.update("a", job => { job.claimed_by = none })
  expect broken(before, "bo", state => give(edit state, "a", "bo")) == ""
  expect broken(before, "ann", state => give(edit state, "a", "ann"))
    == "no repairer is given a bike's safety check"
}

test "nobody passes a bike that they repaired" {
  expect broken(with_check("bo"), "bo", state => pass_red(edit state, "bo")) == ""
  expect broken(with_check("ann"), "ann", state => pass_red(edit state, "ann"))
    == "nobody passes a bike that they repaired"
}

test "a repairer's earlier account bars them from a check too" {
  var before = with_check("bo")
  add_earlier_account(edit before, "bo", "ann")
  expect broken(before, "bo", state => pass_red(edit state, "bo"))
    == "nobody passes a bike that they repaired"
  expect before.jobs.update("a", job => { job.claimed_by = none })
  expect broken(before, "bo", state => give(edit state, "a", "bo"))
    == "no repairer is given a bike's safety check"
}

test "a person's earlier accounts are remembered as theirs" {
  rule = "a person's earlier accounts are remembered as theirs"
  var before = workshop()
  add_earlier_account(edit before, "ann", "first")
  expect broken(before, "cora", state => state.people.put("ann", Person { name: "ann" })) == rule
  expect broken(before, "cora", state => state.people.remove("ann")) == rule

  gone = Person { ..replaced("ann", "bo"), earlier_accounts: ["first"] }
  (has_ann, has_first, is_replaced) = (each(true, false), each(true, false), each(true, false))
  if is_replaced { before.people.put("bo", replaced("bo", "cora")) }
  if has_ann { add_earlier_account(edit before, "bo", "ann") }
  if has_first { add_earlier_account(edit before, "bo", "first") }
  expect broken(before, "cora", state => state.people.put("ann", gone))
    == if has_ann and has_first and not is_replaced { "" } else { rule }
}

test "nobody keeps a check of what they repaired under another account" {
  rule = "nobody keeps a check of what they repaired under another account"
  var before = with_check("bo")
  expect broken(before, "cora", state => add_earlier_account(edit state, "bo", "ann")) == rule
  expect broken(before, "cora", state => add_earlier_account(edit state, "bo", "cy")) == ""

  before.jobs.remove("a")
  pass_red(edit before, "bo")
  (id, earlier) = each(("bo", "ann"), ("ann", "bo"))
  expect broken(before, "cora", state => add_earlier_account(edit state, id, earlier)) == rule
  expect broken(before, "cora", state => {
    add_earlier_account(edit state, id, earlier)
    state.set_stage("red", :in_repair)
  }) == ""
}

test "a bike is ready only when it needs nothing and its checker says so" {
  rule = "a bike is ready only when it needs nothing and its checker says so"
  var before = with_check("bo")
  expect broken(before, "cora", state => pass_red(edit state, "cora")) == rule
  expect broken(before, "bo", state => pass_red(edit state, "cora")) == rule
  before.set_condition("red chain", :cracked)
  expect broken(before, "bo", state => pass_red(edit state, "bo")) == rule
}

type Tampering = crack | add_need | swap_chain | repair | forge_check

fn tamper_with_red(edit state: State, how: Tampering) {
  match how {
    :crack => state.set_condition("red chain", :cracked)
    :add_need => state.parts.put("second chain", chain("8", :missing, :on_bike("red")))
    :swap_chain => state.parts.put("red chain", chain("9", :good, :on_bike("red")))
    :repair => expect state.bikes.update("red", bike => bike.repairers.push("bo"))
    :forge_check => expect state.bikes.update("red", bike => { bike.passed_by = "ann" })
  }
}

test "a ready bike can change only by going back for another check" {
  (how, stage) = (each(Tampering.all), each(Stage.ready, :ridden_out, :awaiting_inspection))
  var before = with_check("bo")
  pass_red(edit before, "bo")
  expect broken(before, "cora", state => {
    tamper_with_red(edit state, how)
    state.set_stage("red", stage)
  }) == if stage == :awaiting_inspection { "" } else { "a bike rides out just as it was checked" }
}

test "only a ready bike rides out" {
  var before = with_check("bo")
  expect broken(before, "cora", state => state.set_stage("red", :ridden_out))
    == "only a ready bike rides out"
  pass_red(edit before, "bo")
  expect broken(before, "cora", state => state.set_stage("red", :ridden_out)) == ""
}

fn failure_by(checker: Str) -> FailedCheck { FailedCheck { by: checker, faults: [], note: none } }

test "a safety check that fails is recorded on its bike" {
  (names_a_part, recorded_on) = (each(true, false), each(none, some("red"), some("blue")))
  var before = with_check("bo")
  before.failed_checks.put(("red", "1"), failure_by("bo"))
  expect broken(before, "bo", state => {
    state.jobs.remove("a")
    if names_a_part {
      state.set_condition("red chain", :cracked)
    } else {
      state.set_stage("red", :awaiting_inspection)
    }

    if recorded_on is some(bike) { state.failed_checks.put((bike, "2"), failure_by("bo")) }
  }) == if recorded_on == "red" { "" } else { "a safety check that fails is recorded on its bike" }
}

test "a failed safety check is kept for good" {
  rule = "a failed safety check is kept for good"
  var before = workshop()
  before.failed_checks.put(("red", "1"), failure_by("bo"))
  expect broken(before, "cora", state => state.failed_checks.remove(("red", "1"))) == rule
  expect broken(before, "cora", state => state.failed_checks.put(("red", "1"), failure_by("ann")))
    == rule
}

test "only its checker finds a part missing from a bike that isn't a donor, and only by failing it" {
  (who, has_failed) = (each("bo", "ann"), each(true, false))
  expect broken(with_check("bo"), who, state => {
    state.set_condition("red chain", :missing)
    if has_failed { state.failed_checks.put(("red", "1"), failure_by(who)) }
  }) == if who == "bo" and has_failed { "" } else { "a part comes off a bike only if it's a donor" }
}
