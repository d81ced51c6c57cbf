// Judges proposals by the rules in NOTES.md. It reads the tables for itself and has its own slow
// matching, so that it shares no mistake with the code.
import random
import server/saved_state { Tx }
import ./donors { decide }
import ./orders
import ./parts { Kind, Measure, Spec }
import ./planning
import ./proposals { Advice, Proposal }
import ./rules
import ./state { Bike, Decision, Job, Part, State }

pub data Workshop {
  in_repair: List<Text> = [],            // by fewest needs, and then longest wait
  stuck: List<Text> = [],                // in the same order
  needs: Map<Text, List<Spec>> = Map(),  // each bike's, apart from those claimed or ordered
  good: Map<Text, List<Spec>> = Map(),   // each bike's
  on_hand: List<Spec> = [],
  wrecks: List<Text> = [],
  repairable: List<Text> = [],  // the others that may be proposed
}

pub fn Workshop.new(state: State) -> Workshop {
  var shop = Workshop {}, met = Set<Text>()
  var claimed = Set<Text>(), busy = Set<Text>()
  for job in state.jobs.all().values() {
    promise = job.task.promise() else continue
    needy = state.bike_needing(promise.need)
    met.add(promise.need)
    if job.holder is none { continue }
    claimed.extend([promise.need, promise.part])
    busy.extend([job.bike, needy])
  }

  for order in state.orders.all().values() {
    met.add(order.need)
    claimed.add(order.need)
    if order.part is some(kept) { claimed.add(kept) }
    busy.add(state.bike_needing(order.need))
  }

  var ranks = List<(Int, Text, Bool)>(), supply = state.loose_parts()
  for id, bike in state.bikes.all().to_map() {
    good = state.parts_on(id).filter(((_, part)) => part.condition == :good)
    needs = state.parts_on(id).filter(((_, part)) => part.condition != :good)
    shop.good[id] = good.map(((_, part)) => part.spec)
    shop.needs[id] = needs.filter(((need, _)) => not claimed.has(need)).map(((_, it)) => it.spec)

    is_short = bike.stage == :in_repair and needs.any(((need, _)) => not met.has(need))
    if bike.stage == :in_repair and bike.decision != :donor {
      ranks.push((needs.size, id, is_short))
    }

    if bike.decision == :donor and bike.stage != :awaiting_inspection { supply.append(good) }
    if bike.decision == :undecided and not busy.has(id) {
      if is_short { shop.repairable.push(id) }
      if bike.stage == :beyond_repair { shop.wrecks.push(id) }
    }
  }

  for (_, id, is_short) in ranks.sorted() {
    shop.in_repair.push(id)
    if is_short { shop.stuck.push(id) }
  }

  shop.on_hand = supply.filter(((id, _)) => not claimed.has(id)).map(((_, part)) => part.spec)
  shop
}

pub fn specs_of(by_bike: Map<Text, List<Spec>>, bikes: [Text]) -> List<Spec> {
  bikes.flat_map(id => by_bike.get(id) else panic("every bike is listed"))
}

// Whether the parts on hand and these donors can finish these bikes together.
fn Workshop.can_finish(self, bikes: [Text], donors: [Text]) -> Bool {
  needs = specs_of(@needs, bikes)
  most_met(needs, @on_hand + specs_of(@good, donors)) == needs.size
}

// The bikes that would have no shortage if just these were also approved.
pub fn Workshop.outcome(self, donors: [Text]) -> List<Text> {
  var finished = List<Text>()
  for id in @in_repair {
    if not donors.has(id) and @can_finish(finished + [id], donors) { finished.push(id) }
  }

  finished
}

fn is_ordered(state: State, need: Str) -> Bool {
  state.orders.all().values().any(order => order.need == need)
}

fn would_do(part: Spec, need: Spec) -> Bool {
  part.kind == need.kind and need.sizes.all(size => part.sizes.has(size))
}

// The most needs that can each have a fitting part of their own.
pub fn most_met(needs: [Spec], supply: [Spec]) -> Int {
  var holders: List<Int?> = List.filled(supply.size, none), count = 0
  for need in 0..needs.size {
    var tried = List.filled(supply.size, false)
    if find_part(need, needs, supply, edit holders, edit tried) { count += 1 }
  }

  count
}

fn find_part(
  need: Int,
  needs: [Spec],
  supply: [Spec],
  edit holders: [Int?],
  edit tried: [Bool],
) -> Bool {
  for at, part in supply {
    if tried[at] or not would_do(part, needs[need]) { continue }
    tried[at] = true
    holder = holders[at]
    if holder is some(other) and not find_part(other, needs, supply, edit holders, edit tried) {
      continue
    }

    holders[at] = need
    return true
  }

  false
}

pub fn expect_sound_proposals(state: State) {
  (shop, advice) = (Workshop(state), proposals.propose(state))
  donors = advice.proposals.map(proposal => proposal.donor)
  (wrecks, given_up) =
    (donors.filter(id => shop.wrecks.has(id)), donors.filter(id => shop.repairable.has(id)))
  expect wrecks.size + given_up.size == donors.size

  // Wrecks come first, and the bikes that they finish depend on no other donor.
  (finished, by_wrecks) = (shop.outcome(donors), shop.outcome(shop.wrecks))
  expect not donors.any(id => by_wrecks.has(id))
  expect shop.can_finish(by_wrecks.filter(id => finished.has(id)), wrecks)
  expect finished == shop.outcome(shop.wrecks + given_up)

  // No repairable bike is given up that the outcome could do without, or for no gain.
  expect given_up.is_empty() or finished.size > by_wrecks.size
  expect shop.needs_each(finished, given_up)

  // No bike is passed over that could be finished too, even by giving up more, unless those donors
  // might let another jump in.
  pool = shop.repairable.filter(id => not finished.has(id) and not by_wrecks.has(id))
  for id in shop.in_repair {
    if finished.has(id) or donors.has(id) { continue }
    most = shop.wrecks + pool.filter(other => other != id)
    expect not shop.can_finish(finished + [id], most) or shop.may_jump_in(finished + [id], most)
  }

  // Nor would giving up any one more bike finish more, within those rules.
  for id in pool.filter(id => not given_up.has(id)) {
    more = shop.outcome(shop.wrecks + given_up + [id])
    expect more.size <= finished.size or not shop.needs_each(more, given_up + [id])
  }

  expect_sound_supplies(state, shop, advice.proposals, finished)
  expect_sound_approval(state, shop, advice)
}

// Whether these bikes can't be finished without any one of these repairable donors.
fn Workshop.needs_each(self, bikes: [Text], given_up: [Text]) -> Bool {
  given_up.all(id => not @can_finish(bikes, @wrecks + given_up.filter(other => other != id)))
}

// Whether some other bike could be finished in its turn, ahead of one of these.
fn Workshop.may_jump_in(self, bikes: [Text], donors: [Text]) -> Bool {
  var ahead = List<Text>()
  for id in @in_repair {
    if ahead.size == bikes.size { break }
    if bikes.has(id) {
      ahead.push(id)
    } else if @can_finish(ahead + [id], donors.filter(other => other != id)) {
      return true
    }
  }

  false
}

// Approves every proposal, in some order, and compares what planning then does with the forecast.
fn expect_sound_approval(state: State, shop: Workshop, advice: Advice) {
  var approved = copy state, tx = saved_state.fake_tx("cora", Moment.from_seconds(1_000_000))
  var donors = advice.proposals.map(proposal => proposal.donor)
  var rng = random.new(u64(state.parts.size()))
  rng.shuffle(edit donors)
  for id in donors {
    decide(edit approved, edit tx, id, :donor) catch _ { panic("a proposal can be approved") }
  }

  expect_steady(approved)

  // Planning finishes each bike that it can in its turn.
  still_stuck = Workshop(approved).stuck
  planned = shop.in_repair.filter(id => not donors.has(id) and not still_stuck.has(id))
  expect planned == shop.outcome(donors)

  // The coordinator was told of just the bikes that were finished, and those that lost their parts.
  expect advice.would_finish == planned.filter(id => shop.stuck.has(id))
  expect advice.would_stall == still_stuck.filter(id => not shop.stuck.has(id))

  // No repairable bike was given up in vain.
  for id in donors.filter(id => shop.repairable.has(id)) {
    expect approved.jobs_on(id).any(((_, job)) => {
      job.task is :removal(promise) and planned.has(approved.bike_needing(promise.need))
    })
  }
}

fn expect_sound_supplies(state: State, shop: Workshop, proposed: [Proposal], finished: [Text]) {
  donors = proposed.map(proposal => proposal.donor)
  var named = Set<Text>()
  for proposal in proposed {
    for supply in proposal.supplies {
      (part, need) = (state.part(supply.part), state.part(supply.need))
      expect named.add(supply.part) and named.add(supply.need)
      expect part.place == :on_bike(proposal.donor) and part.condition == :good
      expect would_do(part.spec, need.spec)
      expect not donors.has(state.bike_needing(supply.need))
    }
  }

  // A bike that stays stuck is offered whatever is left that costs no more bikes.
  left = (shop.wrecks + donors)
    .flat_map(id => state.good_parts_of(id))
    .filter(((id, _)) => not named.has(id))
  for bike in shop.stuck {
    if finished.has(bike) or donors.has(bike) { continue }
    for (id, need) in state.needs_of(bike) {
      if named.has(id) or state.job_for(id) is not none or is_ordered(state, id) { continue }
      expect not left.any(((_, part)) => would_do(part.spec, need.spec))
    }
  }

  // The parts on hand can do all that the supplies leave, and as much as they ever could.
  rest = finished
    .flat_map(id => state.needs_of(id))
    .filter(
      ((id, _)) => not state.is_in_hand(id) and not is_ordered(state, id) and not named.has(id)
    )
    .map(((_, need)) => need.spec)
  expect most_met(rest, shop.on_hand) == rest.size
  expect most_met(specs_of(shop.needs, finished), shop.on_hand) == rest.size
}

// Few kinds and sizes, so that bikes compete for parts. A need records fewer sizes than a part.
fn any_spec(edit rng: random.Rng, kinds: Int, is_good: Bool) -> Spec {
  var sizes = List<Measure>()
  for name in ["a", "b"] {
    if rng.chance(if is_good { 0.8 } else { 0.3 }) {
      sizes.push(Measure { name, value: "{rng.below(2)}" })
    }
  }

  Spec { kind: Kind.all[rng.below(kinds)], sizes }
}

// No stuck bike holds another up, and planning again would withdraw no job.
pub fn expect_steady(state: State) {
  expect rules.stuck_bikes_hold_nobody_up(State {}, state)
  var again = copy state, tx = saved_state.fake_tx("ann", Moment.from_seconds(2_000_000))
  planning.replan(edit again, edit tx)
  expect again.jobs.all().to_list() == state.jobs.all().to_list()
}

// About half of them arrive, and not all of those fit.
fn order_some_parts(edit state: State, edit tx: Tx, edit rng: random.Rng) {
  for (need, _) in planning.open_needs(state, planning.bikes_to_repair(state)) {
    if rng.below(8) > 0 { continue }
    id = orders.place(edit state, edit tx, need)
    sizes =
      Map.of(any_spec(edit rng, 1, true).sizes, size => (size.name, parts.SizeText(size.value)))
    if rng.below(2) == 0 { _ = orders.receive(edit state, edit tx, id, sizes, "bin") }
  }

  expect_steady(state)
}

// It has wrecks, keepers, approved donors, loose parts, orders and claimed jobs.
pub fn any_workshop(edit rng: random.Rng, bike_count: Int) -> State {
  var state = State {}, tx = saved_state.fake_tx("ann", Moment.epoch())
  kinds = rng.between(2, 8)
  for _ in 0..bike_count {
    id = tx.new_id()
    state.bikes.insert(id, Bike {
      label: "bike",
      stage: if rng.below(8) == 0 { :beyond_repair } else { :in_repair },
      decision: if rng.below(5) == 0 { Decision.all[rng.below(3)] } else { :undecided },
    })

    for _ in 0..rng.between(2, 8) {
      is_good = rng.below(2) == 0
      state.parts.insert(tx.new_id(), Part {
        spec: any_spec(edit rng, kinds, is_good),
        condition: if is_good { :good } else { :missing },
        place: :on_bike(id),
      })
    }
  }

  for _ in 0..rng.below(bike_count) {
    spec = any_spec(edit rng, kinds, true)
    state.parts.insert(tx.new_id(), Part { spec, condition: :good, place: :in_bin("bin") })
  }

  planning.replan(edit state, edit tx)
  expect_steady(state)
  if rng.below(2) == 0 { order_some_parts(edit state, edit tx, edit rng) }
  for id, job in state.jobs.all().to_map() {
    if rng.below(6) == 0 { state.jobs.put(id, Job { ..job, holder: "ann" }) }
  }

  state
}

test "the proposals keep their rules in any workshop" (seed: u64) {
  set_time_limit(10m)
  var rng = random.new(seed)
  for bike_count in [3, 4, 5, 6, 8, 12, 20, 40] {
    expect_sound_proposals(any_workshop(edit rng, bike_count))
  }
}
