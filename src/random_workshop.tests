// Runs a small, busy workshop at random. After each step it tests the spec's rules against the
// whole state, and against a diary that's kept apart from the code's own records.
import random
import server/saved_state { Tx }
import ./bikes { Move }
import ./donors
import ./holds { Holds }
import ./made_up_workshops { set_any_prices }
import ./orders
import ./parts { Condition, Fault, Kind, Measure, Skill, Spec }
import ./people
import ./proposals
import ./proposals_model { expect_sound_proposals }
import ./queue { claim_job, hand_back }
import ./replacements
import ./shopping_model { expect_sound_list }
import ./slow_matching { most_met, would_do }
import ./state {
  Bike, Decision, FailedCheck, FoundFault, Job, Note, Order, Part, Person, Promise, State,
}
import ./stock
import ./work { FaultyPart, Finding }

// ## The diary

type Diary {
  volunteers: List<Text> = ["ann", "bo", "cy"],  // the accounts in use
  replaced: Map<Text, Text> = Map(),  // each of the others, and the one that took its place
  approved: Set<Text> = Set(),
  insisted: Set<Text> = Set(),  // approved with `even_if_whole`, and not inspected since
  repairs: Set<(Text, Text)> = Set(),  // who, and which bike
  passed: Map<Text, Text> = Map(),  // which bike, and who
  failed: Map<Text, List<FailedCheck>> = Map(),  // by bike
  orders: Map<Text, Order> = Map(),
  good_parts: Int = 0,  // on bikes and in bins together
}

fn Diary.has_order_naming(self, id: Str) -> Bool {
  @orders.any((_, order) => order.need == id or order.part == some(id))
}

fn Diary.end_order_of(edit self, part_id: Str) {
  @orders.retain((_, order) => order.part != some(part_id))
}

fn Diary.latest_account(self, id: Str) -> Text {
  if @replaced.get(id) is some(next) { @latest_account(next) } else { id }
}

fn Diary.has_repaired(self, id: Str, bike: Str) -> Bool {
  @repairs.any(((who, which)) => which == bike and @latest_account(who) == @latest_account(id))
}

// ## What people do

// Two kinds and two sizes, so that bikes compete for parts.
fn any_spec(edit rng: random.Rng) -> Spec {
  var sizes = List<Measure>()
  for name in ["a", "b"] {
    if rng.below(2) == 0 { sizes.push(Measure { name, value: "{rng.below(4) / 3}" }) }
  }

  Spec { kind: [Kind.chain, Kind.saddle][rng.below(2)], sizes }
}

fn good_on(state: State, bike: Str) -> Int {
  state.parts.all().values().count(part => part.place == :on_bike(bike) and part.condition == :good)
}

fn do_job(edit state: State, edit diary: Diary, edit tx: Tx, edit rng: random.Rng, id: Str) {
  job = state.jobs.get(id) else panic("it was just chosen")
  if job.task is :fitting(promise) { diary.end_order_of(promise.part) }
  if job.task is (:removal(_) | :fitting(_)) and rng.below(5) == 0 {
    (fault, discard) = (Fault.all[rng.below(Fault.all.size)], rng.below(2) == 0)
    _ = work.record_fault(edit state, edit tx, id, fault, discard)
    expect job.task is :removal(_) or fault != :seized or discard
    diary.good_parts -= 1
    return
  }

  match job.task {
    :inspection => {
      var findings = List<Finding>()
      for _ in 0..rng.below(5) {
        condition = if rng.below(2) == 0 { Condition.good } else { Condition.all[1 + rng.below(4)] }
        findings.push(Finding { spec: any_spec(edit rng), condition })
      }

      diary.good_parts += findings.count(found => found.condition == :good)
        - good_on(state, job.bike)
      frame_is_sound = rng.below(5) > 0
      _ = work.record_inspection(edit state, edit tx, id, frame_is_sound, findings)
      diary.insisted.swap_remove(job.bike)
      if frame_is_sound and findings.all(found => found.condition == :good) {
        diary.approved.swap_remove(job.bike)
      }
    }
    :removal(_) => {
      _ = work.record_removal(edit state, edit tx, id, "bin")
      expect diary.approved.has(job.bike)
    }
    :fitting(_) => _ = work.record_fitting(edit state, edit tx, id)
    :safety_check => if rng.below(3) == 0 {
      var faulty = List<FaultyPart>(), faults = List<FoundFault>()
      for (part_id, part) in state.parts_on(job.bike) {
        if rng.below(2) == 0 { continue }
        fault = Fault.all[rng.below(Fault.all.size)]
        faulty.push(FaultyPart { id: part_id, fault })
        faults.push(FoundFault { kind: part.spec.kind, condition: fault.condition })
      }

      note = if rng.below(2) == 0 { some(Note("about {id}")) } else { none }
      _ = work.record_check(edit state, edit tx, id, :failed(faulty, note))
      diary.good_parts -= faults.size
      diary.failed.get_or_insert(job.bike, []).push(FailedCheck { by: tx.user_id, faults, note })
    } else {
      _ = work.record_check(edit state, edit tx, id, :passed)
      expect not diary.has_repaired(tx.user_id, job.bike)
      diary.passed[job.bike] = tx.user_id
    }
  }
}

// Whether the job takes a part off a sound frame, for a bike that has a need with nothing coming.
fn would_strip_in_vain(state: State, diary: Diary, job: Job) -> Bool {
  :removal(promise) = job.task else return false
  met = state.jobs.all().values().filter_map(other => other.task.promise()?.need)
  state.bike(job.bike).stage == :in_repair and state.parts.all().to_map().any((id, part) => {
    part.place == state.part(promise.need).place
      and part.condition != :good
      and not met.has(id)
      and not diary.has_order_naming(id)
  })
}

fn volunteer_step(edit state: State, edit diary: Diary, edit tx: Tx, edit rng: random.Rng) {
  match rng.below(13) {
    0 => _ = bikes.take_in(edit state, edit tx, "bike")
    1 => {
      _ = stock.shelve(edit state, edit tx, any_spec(edit rng), "bin")
      diary.good_parts += 1
    }
    2 => {
      ids = state.parts.all().keys()
      id = rng.choice(ids) else return
      stock.discard(edit state, edit tx, id)
      diary.end_order_of(id)
      diary.good_parts -= 1
    }
    3 => {
      ids = diary.orders.keys()
      id = rng.choice(ids) else return
      order = copy diary.orders.get(id) else panic("it was just chosen")
      sizes = Map.of(any_spec(edit rng).sizes, size => (size.name, parts.SizeText(size.value)))
      part = orders.receive(edit state, edit tx, id, sizes, "bin")
      expect order.part is none
      diary.good_parts += 1
      if can_meet(state.part(part), state.part(order.need)) {
        diary.orders[id] = Order { ..order, part }
      } else {
        diary.orders.swap_remove(id)
      }
    }
    else => {
      jobs = state.jobs.all().to_list()
      (id, job) = rng.choice(jobs) else return
      if job.claimed_by is none {
        has_to_wait = would_strip_in_vain(state, diary, job)
        var holds = Holds(state)  // It's asked about every job, as it is for a list.
        expect jobs.filter(((_, other)) => holds.has(other)).has((id, job)) == has_to_wait
        _ = claim_job(edit state, tx, id) catch e {
          expect has_to_wait or e.status == 403
          fail e
        }

        expect not has_to_wait
        if job.task is (:removal(_) | :fitting(_)) { diary.repairs.add((tx.user_id, job.bike)) }
      } else if rng.below(8) == 0 {
        hand_back(edit state, edit tx, id)
      } else {
        do_job(edit state, edit diary, edit tx, edit rng, id)
      }
    }
  }
}

// Someone joins in a volunteer's place. They're either that volunteer, or a newcomer who's needed
// because two of the volunteers turn out to be one.
fn replace_volunteer(edit state: State, edit diary: Diary, edit tx: Tx, edit rng: random.Rng) {
  (at, joined) = (rng.below(3), "account {diary.replaced.size}")
  state.people.insert(joined, Person { name: joined, role: :volunteer, skills: copy Skill.all[..] })
  former = replace(edit diary.volunteers[at], joined)
  successor = diary.volunteers[rng.below(3)]
  _ = replacements.hand_over(edit state, edit tx, former, successor)
  diary.replaced[former] = successor
  for bike, checker in copy diary.passed {
    if diary.has_repaired(checker, bike) { diary.passed.swap_remove(bike) }
  }
}

fn coordinator_step(edit state: State, edit diary: Diary, edit tx: Tx, edit rng: random.Rng) {
  ids = state.bikes.all().keys()
  bike = rng.choice(ids) else return
  match rng.below(10) {
    0 => {
      skills = if rng.below(4) == 0 {
        [Skill.inspection, Skill.general]
      } else {
        copy Skill.all[..]
      }

      _ = people.set_role(edit state, edit tx, diary.volunteers[rng.below(3)], :volunteer, skills)
    }
    1 | 5 => {
      move = if diary.passed.has(bike) and rng.below(4) > 0 {
        Move.ride_out
      } else {
        Move.all[rng.below(3)]
      }

      if move != :reinspect { diary.good_parts -= good_on(state, bike) }
      bikes.move_bike(edit state, edit tx, bike, move)
      expect diary.passed.swap_remove(bike) is not none or move != :ride_out
    }
    2 | 3 => {
      (decision, even_if_whole) = (Decision.all[rng.below(3)], rng.below(3) == 0)
      donors.decide(edit state, edit tx, bike, decision, even_if_whole)
      if decision != :donor {
        diary.approved.swap_remove(bike)
        diary.insisted.swap_remove(bike)
      } else if diary.approved.add(bike) and even_if_whole {
        diary.insisted.add(bike)
      }
    }
    6 | 7 => {
      needs = state.parts.all().to_list().filter(((_, part)) => part.condition != :good)
      (need, _) = rng.choice(needs) else return
      diary.orders[orders.place(edit state, edit tx, need)] = Order { need }
    }
    8 => {
      placed = diary.orders.keys()
      id = rng.choice(placed) else return
      orders.cancel(edit state, edit tx, id)
      diary.orders.swap_remove(id)
    }
    9 => replace_volunteer(edit state, edit diary, edit tx, edit rng)
    else => for proposal in proposals.propose(state).proposals {
      donors.decide(edit state, edit tx, proposal.donor, :donor) catch _ {
        panic("a proposal can be approved")
      }

      diary.approved.add(proposal.donor)
    }
  }
}

// ## What has to be true after each step

fn expect_sound(state: State, diary: Diary) {
  expect_no_part_is_lost_or_made(state, diary)
  expect_replaced_accounts_stay_out(state, diary)
  expect_fair_claims(state, diary)
  expect_sound_promises(state, diary)
  expect_sound_orders(state, diary)
  expect_no_idle_part(state, diary)
  expect_no_swap_saves_a_removal(state, diary)
  expect_no_wait_behind_a_stuck_bike(state, diary)
  expect_sound_decisions(state, diary)
  expect_sound_checks(state, diary)
}

fn can_meet(part: Part, need: Part) -> Bool {
  part.condition == :good and would_do(part.spec, need.spec)
}

fn all_promises(state: State) -> List<Promise> {
  state.jobs.all().values().filter_map(job => job.task.promise())
}

// The ids of the parts and the needs that are in a job, and of the needs that have an order.
fn provided_for(state: State, diary: Diary) -> Set<Text> {
  var ids = Set.of(diary.orders.values().map(order => order.need))
  for promise in all_promises(state) { ids.extend([promise.part, promise.need]) }

  ids
}

// Whether planning may still change the job. It's unclaimed, and its part isn't kept for an order.
fn Diary.may_swap(self, job: Job) -> Bool {
  job.claimed_by is none and not (job.task is :fitting(made) and @has_order_naming(made.part))
}

fn bikes_with_needs(state: State) -> Set<Text> {
  needs = state.parts.all().values().filter(part => part.condition != :good)
  Set.of(needs.map(need => need.needy_bike()))
}

fn expect_no_part_is_lost_or_made(state: State, diary: Diary) {
  expect state.parts.all().values().count(part => part.condition == :good) == diary.good_parts
}

fn expect_replaced_accounts_stay_out(state: State, diary: Diary) {
  for id, person in state.people.all().to_map() {
    expect person.replaced_by == diary.replaced.get(id)
    if diary.replaced.has(id) { expect person.role == :outsider and person.skills.is_empty() }
  }
}

// Whoever has a job has its skill, and isn't checking their own repair.
fn expect_fair_claims(state: State, diary: Diary) {
  for job in state.jobs.all().values() {
    claimant = job.claimed_by else continue
    expect state.people.get(claimant)?.skills.has(job.skill) == true
    expect job.task is not :safety_check or not diary.has_repaired(claimant, job.bike)
  }
}

// Each part and each need is in one promise, whose part fits, and is loose or on an approved donor.
fn expect_sound_promises(state: State, diary: Diary) {
  var promised = Set<Text>()
  for promise in all_promises(state) {
    expect promised.add(promise.part) and promised.add(promise.need)
    expect can_meet(state.part(promise.part), state.part(promise.need))
    if state.part(promise.part).place is :on_bike(donor) { expect diary.approved.has(donor) }
  }
}

// An ordered need has just the fitting of its own part, and no job at all before that arrives.
fn expect_sound_orders(state: State, diary: Diary) {
  expect state.orders.all().to_map() == diary.orders
  promises = all_promises(state)
  for _, order in diary.orders {
    bike = state.bike_needing(order.need)
    expect state.bike(bike).stage == :in_repair and not diary.approved.has(bike)
    expect state.part(order.need).condition != :good
    expect diary.orders.count((_, other) => other.need == order.need) == 1
    expect promises.first_where(made => made.need == order.need)?.part == order.part
  }
}

// No part sits idle that would meet a need, or that would save a removal.
fn expect_no_idle_part(state: State, diary: Diary) {
  (all_parts, jobs) = (state.parts.all().to_map(), state.jobs.all().values())
  promised = provided_for(state, diary)
  for id, part in all_parts {
    if promised.has(id) { continue }
    if part.place is :on_bike(bike)
        and not (diary.approved.has(bike) and state.bike(bike).stage != :awaiting_inspection) {
      continue
    }

    for need_id, need in all_parts {
      :on_bike(needy) = need.place else continue
      if need.condition == :good or not can_meet(part, need) { continue }
      if state.bike(needy).stage == :in_repair and not diary.approved.has(needy) {
        expect promised.has(need_id)
      }

      if part.place is :in_bin(_) {
        expect not jobs.any(
          job => job.claimed_by is none and job.task is :removal(made) and made.need == need_id
        )
      }
    }
  }
}

// No other way of making the unclaimed promises would use more loose parts.
fn expect_no_swap_saves_a_removal(state: State, diary: Diary) {
  jobs = state.jobs.all().values()
  free = jobs.filter(job => diary.may_swap(job))
  in_use = jobs.filter(job => not diary.may_swap(job)).filter_map(job => job.task.promise()?.part)
  wanted = free.filter_map(job => job.task.promise()).map(made => state.part(made.need).spec)
  loose = state.loose_parts().filter(((id, _)) => not in_use.has(id)).map(((_, part)) => part.spec)
  expect most_met(wanted, loose) == free.count(job => job.task is :fitting(_))
}

// No bike that could roll waits for a removal while a stuck one has a loose part that would do.
fn expect_no_wait_behind_a_stuck_bike(state: State, diary: Diary) {
  promised = provided_for(state, diary)
  stuck_at = state.parts.all().to_map().filter_map((id, part) => {
    if part.condition == :good or promised.has(id) { none } else { some(part.place) }
  })

  free = state.jobs.all().values().filter(job => diary.may_swap(job))
  for job in free {
    :removal(awaited) = job.task else continue
    need = state.part(awaited.need)
    expect stuck_at.has(need.place) or not free.any(other => {
      other.task is :fitting(made)
        and stuck_at.has(:on_bike(other.bike))
        and can_meet(state.part(made.part), need)
    })
  }
}

// A bike is a donor just if it was approved, and a whole one only if the coordinator insisted.
fn expect_sound_decisions(state: State, diary: Diary) {
  needy = bikes_with_needs(state)
  for id, bike in state.bikes.all().to_map() {
    expect (bike.decision == :donor) == diary.approved.has(id)
    if bike.stage == :in_repair and not needy.has(id) and bike.decision == :donor {
      expect diary.insisted.has(id)
    }
  }
}

// A finished bike has one safety check, a ready one has passed it, and no failure is lost.
fn expect_sound_checks(state: State, diary: Diary) {
  (needy, jobs) = (bikes_with_needs(state), state.jobs.all().values())
  for id, bike in state.bikes.all().to_map() {
    is_finished = bike.stage == :in_repair and not needy.has(id) and not diary.approved.has(id)
    expect jobs.count(job => job.bike == id and job.task is :safety_check)
      == if is_finished { 1 } else { 0 }
    expect (bike.stage == :ready) == diary.passed.has(id)
    expect not needy.has(id) or bike.stage != :ready
    expect state.failed_checks_of(id) == (diary.failed.get(id) else [])
  }
}

test "the rules hold whatever people do" (seed: u64) {
  set_time_limit(10m)
  var state = State {}, diary = Diary {}, rng = random.new(seed)
  state.people.put("cora", Person { name: "cora", role: :coordinator })
  for name in diary.volunteers {
    state.people.put(name, Person { name, role: :volunteer, skills: copy Skill.all[..] })
  }

  set_any_prices(edit state, edit rng)
  for step in 0..700 {
    who = if rng.below(6) == 0 { "cora" } else { diary.volunteers[rng.below(3)] }
    var after = copy state, later = copy diary
    var tx = saved_state.fake_tx(who, Moment.from_seconds(step))
    {
      if who == "cora" {
        coordinator_step(edit after, edit later, edit tx, edit rng)
      } else {
        volunteer_step(edit after, edit later, edit tx, edit rng)
      }
    } catch e {
      expect e.status is (403 | 404 | 409)
      continue  // The store discards a change that's refused.
    }

    saved_state.run_rules(state, after, edit tx)
    expect tx.broken_rule?.text() == none
    state = after
    diary = later
    expect_sound(state, diary)
    expect_sound_proposals(state)
    expect_sound_list(state, rng.below(8) * 100)
  }
}
