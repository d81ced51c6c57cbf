// Chooses bikes to propose as donors. A proposal is only advice: it's worked out when it's asked
// for, and promises nothing until a coordinator approves it.
part proofs/proposals

import ./finishing { Need, Pick, Spare, Workshop }
import ./forecast { Forecast }
import ./leftovers
import ./planning
import ./standing
import ./state { Part, Promise, State }

pub data Proposal { donor: Text, supplies: List<Promise> }

// If all of the proposals were approved, the bikes in `would_finish` would stop being stuck, and
// those in `would_stall` would start.
pub data Advice { proposals: List<Proposal>, would_finish: List<Text>, would_stall: List<Text> }

pub fn propose(state: State) -> Advice {
  claim keeps_the_rules(survey(state), result, result.proposals.map(it => it.donor))

  // The forecast decides which bikes are given up and which are finished, and supplies the latter.
  shop = survey(state)
  made = forecast.make(shop)
  (given_up, outcome) = (made.choice.given_up, made.choice.outcome)
  to_finish = picks_in(shop, made)

  // It gives nothing to a bike that it can't finish. But such a bike can still use what's left on
  // the wrecks and the donors, which may be a reason to propose one more wreck.
  still_stuck = shop.stuck.filter(id => not outcome.has(id) and not given_up.has(id))
  shortages = as_needs(still_stuck.flat_map(id => standing.shortages(state, id)))
  left_over = leftovers.share_out(shop, to_finish, shortages)

  proposals = by_donor(shop, to_finish + left_over)
  proof has_the_forecast_outcome(shop, made, proposals.map(proposal => proposal.donor))
  Advice {
    proposals,
    would_finish: outcome.filter(id => shop.stuck.has(id)),
    would_stall: shop.queue.filter(id => not shop.stuck.has(id) and not outcome.has(id)),
  }
}

// Draws up the lists that the proposals are worked out from.
fn survey(state: State) -> Workshop {
  claim every bike in result.queue { not result.wrecks.has(bike) }

  queue = planning.bikes_to_repair(state)
  stuck = queue.filter(id => standing.is_stuck(state, id))
  bikes = standing.closest_first(state)
  wrecks = bikes.filter(id => is_wreck(state, id))
  candidates = bikes.filter(id => wrecks.has(id) or (stuck.has(id) and is_free_to_strip(state, id)))

  var spares = List<Spare>()
  for rank, bike in candidates {
    for (id, part) in state.good_parts_of(bike) {
      spares.push(Spare { id, spec: part.spec, bike, rank })
    }
  }

  needs = as_needs(planning.open_needs(state, queue))
  on_hand = planning.available_parts(state).map(((_, part)) => part.spec)
  Workshop { queue, stuck, candidates, wrecks, needs, spares, on_hand }
}

fn as_needs(rows: [(Text, Part)]) -> List<Need> {
  rows.map(((id, part)) => Need { id, spec: part.spec, bike: part.needy_bike() })
}

// The proposals and the shopping list both count on every wreck's parts.
pub fn is_wreck(state: State, id: Str) -> Bool {
  state.bike(id).stage == :beyond_repair and is_free_to_strip(state, id)
}

// Whether nobody has decided on the bike, is working on it, or has ordered a part for it.
fn is_free_to_strip(state: State, id: Str) -> Bool {
  state.bike(id).decision == :undecided
    and not state.is_being_worked_on(id)
    and not state.has_orders(id)
}

// The spares that the forecast sets aside. The other parts that it gives out are already on hand.
fn picks_in(shop: Workshop, made: Forecast) -> List<Pick> {
  claim every donor: Text {
    shop.draws_on(result, donor) == shop.takes_from(made.part_for, donor)
  }

  var picks = List<Pick>()
  for at, choice in made.part_for {
    if choice is some(spare) and spare < shop.spares.size {
      picks.push(Pick { need: shop.needs[at].id, spare })
    }
  }

  picks
}

// Makes a proposal for each bike that a spare is picked from, furthest from riding out first.
fn by_donor(shop: Workshop, picks: [Pick]) -> List<Proposal> {
  claim every donor: Text {
    result.map(it => it.donor).has(donor) == shop.draws_on(picks, donor)
  }

  furthest_first = picks.sorted_by(pick => -shop.spares[pick.spare].rank)
  furthest_first.group_by(pick => shop.spares[pick.spare].bike).map((donor, own) => Proposal {
    donor,
    supplies: own.map(pick => Promise { need: pick.need, part: shop.spares[pick.spare].id }),
  })
}
