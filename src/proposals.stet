// Chooses bikes to propose as donors. A proposal is only advice: it's worked out when it's asked
// for, and promises nothing until a coordinator approves it.
part proofs/proposals

import ./finishing { Workshop }
import ./forecast { Forecast }
import ./matching { Need }
import ./parts { Spec }
import ./planning
import ./standing
import ./state { Part, Promise, State }

pub data Proposal { donor: Text, supplies: List<Promise> }

// If all of the proposals were approved, the bikes in `would_finish` would stop being stuck, and
// those in `would_stall` would start.
pub data Advice { proposals: List<Proposal>, would_finish: List<Text>, would_stall: List<Text> }

// A good part on a bike that may be proposed. `donor` is a position in `Search.candidates`.
data Spare { id: Text, donor: Int, is_taken: Bool = false }

data Candidate { id: Text, is_wreck: Bool, supplies: List<Promise> = [] }

// `options` are the positions in `Search.spares` of the parts that fit.
data Shortage { need: Text, options: List<Int> }
data Pick { need: Text, spare: Int }

// The ids of the needs and the spares are in the order that `shop` has those.
type Search {
  shop: Workshop,
  need_ids: List<Text>,
  candidates: List<Candidate>,  // closest to riding out first
  spares: List<Spare>,
  spare_specs: List<Spec>,
}
  claim @spares.size == @shop.spares.size and every at, spare in @spares {
    0 <= spare.donor < @candidates.size and @candidates[spare.donor].id == @shop.spares[at].bike
  }

  claim every candidate in @candidates {
    if candidate.is_wreck { @shop.wrecks.has(candidate.id) }
  }

pub fn propose(state: State) -> Advice {
  claim keeps_the_rules(Search(state).shop, result, result.proposals.map(it => it.donor))

  var search = Search(state)
  spec shop = search.shop
  made = forecast.make(search.shop)
  outcome = made.choice.outcome
  search.commit(search.picks_for(made))

  // The others can have what costs no more bikes.
  stuck = copy search.shop.stuck
  for id in stuck {
    invariant every donor: Text {
      search.proposes(donor) == shop.takes_from(made.part_for, donor)
        or (search.proposes(donor) and shop.wrecks.has(donor))
    }

    if search.is_proposed(id) or outcome.has(id) { continue }
    shortages = search.options_for(standing.shortages(state, id))
    search.commit(search.pick(shortages))
  }

  chosen = search.candidates.reversed().filter(candidate => not candidate.supplies.is_empty())
  proposed = chosen.map(donor => Proposal { donor: donor.id, supplies: donor.supplies })
  spec donors = proposed.map(proposal => proposal.donor)
  prove every donor: Text { donors.has(donor) == search.proposes(donor) }
  proof has_the_forecast_outcome(shop, made, donors)
  Advice {
    proposals: proposed,
    would_finish: outcome.filter(id => stuck.has(id)),
    would_stall: search.shop.queue.filter(id => not stuck.has(id) and not outcome.has(id)),
  }
}

fn Search.new(state: State) -> Search {
  claim every bike in result.shop.queue { not result.shop.wrecks.has(bike) }
  claim every candidate in result.candidates { candidate.supplies.is_empty() }

  queue = planning.bikes_to_repair(state)
  stuck = queue.filter(id => standing.is_stuck(state, id))
  bikes = standing.closest_first(state)
  wrecks = bikes.filter(id => is_wreck(state, id))
  candidates = bikes
    .filter(id => wrecks.has(id) or (stuck.has(id) and is_free_to_strip(state, id)))
    .map(id => Candidate { id, is_wreck: wrecks.has(id) })

  var spares = List<Spare>(), on_donors = List<finishing.Spare>()
  for donor, candidate in candidates {
    for (id, part) in state.good_parts_of(candidate.id) {
      spares.push(Spare { id, donor })
      on_donors.push(finishing.Spare { spec: part.spec, bike: candidate.id })
    }
  }

  needs = planning.open_needs(state, queue)
  spare_specs = on_donors.map(spare => spare.spec)
  shop = Workshop {
    needs: needs.map(((_, need)) => Need { spec: need.spec, bike: need.needy_bike() }),
    spares: on_donors,
    on_hand: planning.available_parts(state).map(((_, part)) => part.spec),
    wrecks,
    stuck,
    queue,
  }

  Search { shop, need_ids: needs.map(((id, _)) => id), candidates, spares, spare_specs }
}

// The spares that the forecast sets aside.
fn Search.picks_for(self, made: Forecast) -> List<Pick> {
  claim every donor: Text {
    @draws_on(result, donor) == @shop.takes_from(made.part_for, donor)
  }

  var picks = List<Pick>()
  for at, choice in made.part_for {
    if choice is some(spare) and spare < @spares.size {
      picks.push(Pick { need: @need_ids[at], spare })
    }
  }

  picks
}

spec fn Search.draws_on(self, picks: [Pick], donor: Str) -> Bool {
  any pick in picks {
    0 <= pick.spare < @shop.spares.size and @shop.spares[pick.spare].bike == donor
  }
}

spec fn Search.proposes(self, bike_id: Str) -> Bool {
  any candidate in @candidates { candidate.id == bike_id and candidate.supplies.size > 0 }
}

// The proposals and the shopping list both count on every wreck's parts.
pub fn is_wreck(state: State, id: Str) -> Bool {
  state.bike(id).stage == :beyond_repair and is_free_to_strip(state, id)
}

// Whether nobody has decided on the bike, is working on it, or has ordered a part for it.
fn is_free_to_strip(state: State, id: Str) -> Bool {
  state.bike(id).decision == :undecided
    and not state.is_being_worked_on(id)
    and not state.has_orders(id)
}

// The hardest to meet come first, so that an easy one doesn't take their only part.
fn Search.options_for(self, needs: [(Text, Part)]) -> List<Shortage> {
  options = matching.fitting_parts(needs.map(((_, part)) => part.spec), @spare_specs)
  shortages = List.filled_by(needs.size, at => Shortage { need: needs[at].0, options: options[at] })
  shortages.sorted_by(shortage => shortage.options.size)
}

fn Search.is_proposed(self, bike_id: Str) -> Bool {
  @candidates.any(candidate => candidate.id == bike_id and not candidate.supplies.is_empty())
}

// Chooses a spare for as many of one bike's shortages as it can, from the wrecks and the donors
// that are already proposed. It prefers one that's proposed, then a wreck, then one that has more
// of what this bike needs, and then the one that's furthest from riding out.
fn Search.pick(self, shortages: [Shortage]) -> List<Pick> {
  claim every donor: Text {
    if @draws_on(result, donor) { @shop.wrecks.has(donor) or @proposes(donor) }
  }

  var is_opened = @candidates.map(candidate => not candidate.supplies.is_empty())
  may_give = List.filled_by(@candidates.size, at => @candidates[at].is_wreck or is_opened[at])

  var could_meet = List.filled(@candidates.size, 0)
  for shortage in shortages {
    var donors =
      shortage.options.filter(at => not @spares[at].is_taken).map(at => @spares[at].donor)
    donors.dedup()
    for donor in donors { could_meet[donor] += 1 }
  }

  var picks = List<Pick>(), is_taken = @spares.map(spare => spare.is_taken)
  for shortage in shortages {
    usable = shortage.options.filter(at => not is_taken[at] and may_give[@spares[at].donor])
    spare = usable.max_by(at => {
      donor = @spares[at].donor
      (is_opened[donor], @candidates[donor].is_wreck, could_meet[donor], donor)
    }) else continue

    is_taken[spare] = true
    is_opened[@spares[spare].donor] = true
    picks.push(Pick { need: shortage.need, spare })
  }

  picks
}

fn Search.commit(edit self, picks: [Pick]) {
  claim every donor: Text {
    @proposes(donor) == ((old self).proposes(donor) or @draws_on(picks, donor))
  }

  for Pick { need, spare } in picks {
    @spares[spare].is_taken = true
    @candidates[@spares[spare].donor].supplies.push(Promise { need, part: @spares[spare].id })
  }
}
