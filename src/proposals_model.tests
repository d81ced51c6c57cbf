// Judges proposals by the rules in NOTES.md, with the plain model in src/workshop_model.tests.
import random
import server/saved_state
import ./donors { decide }
import ./made_up_workshops { any_workshop }
import ./proposals { Advice, Proposal }
import ./slow_matching { most_met, would_do }
import ./state { State }
import ./steady_plans { expect_steady }
import ./workshop_model { specs_of, Workshop }

fn is_ordered(state: State, need: Str) -> Bool {
  state.orders.all().values().any(order => order.need == need)
}

pub fn expect_sound_proposals(state: State) {
  (shop, advice) = (Workshop(state), proposals.propose(state))
  donors = advice.proposals.map(proposal => proposal.donor)
  (wrecks, given_up) =
    (donors.filter(id => shop.wrecks.has(id)), donors.filter(id => shop.repairable.has(id)))
  expect wrecks.size + given_up.size == donors.size

  // Wrecks come first, and the bikes that they finish depend on no other donor.
  (finished, by_wrecks) = (shop.outcome(donors), shop.outcome(shop.wrecks))
  expect not donors.any(id => by_wrecks.has(id))
  expect shop.can_finish(by_wrecks.filter(id => finished.has(id)), wrecks)
  expect finished == shop.outcome(shop.wrecks + given_up)

  // No repairable bike is given up that the outcome could do without, or for no gain.
  expect given_up.is_empty() or finished.size > by_wrecks.size
  expect shop.needs_each(finished, given_up)

  // No bike is passed over that could be finished too, even by giving up more, unless those donors
  // might let another jump in.
  pool = shop.repairable.filter(id => not finished.has(id) and not by_wrecks.has(id))
  for id in shop.in_repair {
    if finished.has(id) or donors.has(id) { continue }
    most = shop.wrecks + pool.filter(other => other != id)
    expect not shop.can_finish(finished + [id], most) or shop.may_jump_in(finished + [id], most)
  }

  // Nor would giving up any one more bike finish more, within those rules.
  for id in pool.filter(id => not given_up.has(id)) {
    more = shop.outcome(shop.wrecks + given_up + [id])
    expect more.size <= finished.size or not shop.needs_each(more, given_up + [id])
  }

  expect_sound_supplies(state, shop, advice.proposals, finished)
  expect_sound_approval(state, shop, advice)
}

// Whether these bikes can't be finished without any one of these repairable donors.
fn Workshop.needs_each(self, bikes: [Text], given_up: [Text]) -> Bool {
  given_up.all(id => not @can_finish(bikes, @wrecks + given_up.filter(other => other != id)))
}

// Whether some other bike could be finished in its turn, ahead of one of these.
fn Workshop.may_jump_in(self, bikes: [Text], donors: [Text]) -> Bool {
  var ahead = List<Text>()
  for id in @in_repair {
    if ahead.size == bikes.size { break }
    if bikes.has(id) {
      ahead.push(id)
    } else if @can_finish(ahead + [id], donors.filter(other => other != id)) {
      return true
    }
  }

  false
}

// Approves every proposal, in some order, and compares what planning then does with the forecast.
fn expect_sound_approval(state: State, shop: Workshop, advice: Advice) {
  var approved = copy state, tx = saved_state.fake_tx("cora", Moment.from_seconds(1_000_000))
  var donors = advice.proposals.map(proposal => proposal.donor)
  var rng = random.new(u64(state.parts.size()))
  rng.shuffle(edit donors)
  for id in donors {
    decide(edit approved, edit tx, id, :donor) catch _ { panic("a proposal can be approved") }
  }

  expect_steady(approved)

  // Planning finishes each bike that it can in its turn.
  still_stuck = Workshop(approved).stuck
  planned = shop.in_repair.filter(id => not donors.has(id) and not still_stuck.has(id))
  expect planned == shop.outcome(donors)

  // The coordinator was told of just the bikes that were finished, and those that lost their parts.
  expect advice.would_finish == planned.filter(id => shop.stuck.has(id))
  expect advice.would_stall == still_stuck.filter(id => not shop.stuck.has(id))

  // No repairable bike was given up in vain.
  for id in donors.filter(id => shop.repairable.has(id)) {
    expect approved.jobs_on(id).any(((_, job)) => {
      job.task is :removal(promise) and planned.has(approved.bike_needing(promise.need))
    })
  }
}

fn expect_sound_supplies(state: State, shop: Workshop, proposed: [Proposal], finished: [Text]) {
  donors = proposed.map(proposal => proposal.donor)
  var named = Set<Text>()
  for proposal in proposed {
    for supply in proposal.supplies {
      (part, need) = (state.part(supply.part), state.part(supply.need))
      expect named.add(supply.part) and named.add(supply.need)
      expect part.place == :on_bike(proposal.donor) and part.condition == :good
      expect would_do(part.spec, need.spec)
      expect not donors.has(state.bike_needing(supply.need))
    }
  }

  // A bike that stays stuck is offered whatever is left that costs no more bikes.
  left = (shop.wrecks + donors)
    .flat_map(id => state.good_parts_of(id))
    .filter(((id, _)) => not named.has(id))
  for bike in shop.stuck {
    if finished.has(bike) or donors.has(bike) { continue }
    for (id, need) in state.needs_of(bike) {
      if named.has(id) or state.job_for(id) is not none or is_ordered(state, id) { continue }
      expect not left.any(((_, part)) => would_do(part.spec, need.spec))
    }
  }

  // The parts on hand can do all that the supplies leave, and as much as they ever could.
  rest = finished
    .flat_map(id => state.needs_of(id))
    .filter(
      ((id, _)) => not state.is_in_claimed_job(id)
        and not is_ordered(state, id)
        and not named.has(id)
    )
    .map(((_, need)) => need.spec)
  expect most_met(rest, shop.on_hand) == rest.size
  expect most_met(specs_of(shop.needs, finished), shop.on_hand) == rest.size
}

test "the proposals keep their rules in any workshop" (seed: u64) {
  set_time_limit(10m)
  var rng = random.new(seed)
  for bike_count in [3, 4, 5, 6, 8, 12, 20, 40] {
    expect_sound_proposals(any_workshop(edit rng, bike_count))
  }
}
