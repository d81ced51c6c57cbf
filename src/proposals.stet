// Chooses bikes to propose as donors. A proposal is only advice: it's worked out when it's asked
// for, and promises nothing until a coordinator approves it.
import ./finishing { Workshop }
import ./forecast { Forecast }
import ./matching { Need }
import ./parts { Spec }
import ./planning
import ./standing
import ./state { Part, Promise, State }

pub data Proposal { donor: Text, supplies: List<Promise> }

// A good part on a bike that may be proposed. `donor` is a position in `Search.candidates`.
data Spare { id: Text, donor: Int, is_taken: Bool = false }

data Candidate { id: Text, is_wreck: Bool, supplies: List<Promise> = [] }

// `options` are the positions in `Search.spares` of the parts that fit.
data Shortage { need: Text, options: List<Int> }
data Pick { need: Text, spare: Int }

// The ids of the needs and the spares are in the order that `shop` has those.
type Search {
  shop: Workshop,
  need_ids: List<Text>,
  candidates: List<Candidate>,  // closest to riding out first
  spares: List<Spare>,
  spare_specs: List<Spec>,
}
  claim @spares.size == @shop.spares.size and every at, spare in @spares {
    0 <= spare.donor < @candidates.size and @candidates[spare.donor].id == @shop.spares[at].bike
  }

  claim every candidate in @candidates {
    if candidate.is_wreck { @shop.wrecks.has(candidate.id) }
  }

// Returns the proposals, and the bikes that could be finished if they were all approved.
pub fn propose(state: State) -> (List<Proposal>, List<Text>) {
  claim keeps_the_rules(Search(state).shop, result.0.map(proposal => proposal.donor), result.1)

  var search = Search(state)
  spec shop = search.shop
  made = forecast.make(search.shop)
  search.commit(search.picks_for(made))

  // The others can have what costs no more bikes.
  for id in copy search.shop.stuck {
    invariant every donor: Text {
      search.proposes(donor) == shop.takes_from(made.part_for, donor)
        or (search.proposes(donor) and shop.wrecks.has(donor))
    }

    if search.is_proposed(id) or made.finished.has(id) { continue }
    shortages = search.options_for(standing.shortages(state, id))
    search.commit(search.pick(shortages))
  }

  chosen = search.candidates.reversed().filter(candidate => not candidate.supplies.is_empty())
  proposed = chosen.map(donor => Proposal { donor: donor.id, supplies: donor.supplies })
  spec donors = proposed.map(proposal => proposal.donor)
  prove every donor: Text { donors.has(donor) == search.proposes(donor) }
  prove shop.finishes(made.part_for, made.finished, donors)
  prove every donor in donors {
    if not shop.wrecks.has(donor) {
      not shop.can_finish(made.finished, shop.wrecks + donors.filter(other => other != donor))
    }
  } by {
    prove every other_way: List<Int?> {
      if shop.finishes(
        other_way,
        made.finished,
        shop.wrecks + donors.filter(other => other != donor),
      ) {
        made.could_be_met_by(shop, other_way) and not shop.takes_from(other_way, donor)
      }
    }
  }

  (proposed, made.finished)
}

// Rules 7, 8 and 9 in NOTES.md.
spec fn keeps_the_rules(shop: Workshop, donors: [Text], would_finish: [Text]) -> Bool {
  every bike in shop.finished_by_wrecks(shop.stuck) {
    would_finish.has(bike) and not donors.has(bike)
  }
    and shop.can_finish(would_finish, donors)
    and every donor in donors {
      shop.wrecks.has(donor)
        or (not would_finish.has(donor)
          and not shop.can_finish(
            would_finish,
            shop.wrecks + donors.filter(other => other != donor),
          ))
    }
}

fn Search.new(state: State) -> Search {
  claim every bike in result.shop.stuck { not result.shop.wrecks.has(bike) }
  claim every candidate in result.candidates { candidate.supplies.is_empty() }

  stuck = planning.bikes_to_repair(state).filter(id => is_stuck(state, id))
  candidates = standing.closest_first(state)
    .filter(id => may_propose(state, id))
    .map(id => Candidate { id, is_wreck: state.bike(id).stage == :beyond_repair })

  var spares = List<Spare>(), on_donors = List<finishing.Spare>()
  for donor, candidate in candidates {
    for (id, part) in state.good_parts_of(candidate.id) {
      spares.push(Spare { id, donor })
      on_donors.push(finishing.Spare { spec: part.spec, bike: candidate.id })
    }
  }

  needs = planning.open_needs(state, stuck)
  spare_specs = on_donors.map(spare => spare.spec)
  shop = Workshop {
    needs: needs.map(((_, need)) => Need { spec: need.spec, bike: need.needy_bike() }),
    spares: on_donors,
    on_hand: parts_on_hand(state, Set.of(stuck)),
    wrecks: candidates.filter(candidate => candidate.is_wreck).map(candidate => candidate.id),
    stuck,
  }

  Search { shop, need_ids: needs.map(((id, _)) => id), candidates, spares, spare_specs }
}

// Parts in the bins and on approved donors that no finishable bike is counting on. Some are
// promised to stuck bikes, but planning gives them to any bike that they would finish.
fn parts_on_hand(state: State, stuck: Set<Text>) -> List<Spec> {
  var on_hand = List<Spec>()
  for (id, part) in planning.available_parts(state) {
    promise = state.job_for(id)?.1.task.promise()
    if promise is some(made) and not stuck.has(state.bike_needing(made.need)) { continue }
    on_hand.push(part.spec)
  }

  on_hand
}

// The spares that the forecast sets aside.
fn Search.picks_for(self, made: Forecast) -> List<Pick> {
  claim every donor: Text {
    @draws_on(result, donor) == @shop.takes_from(made.part_for, donor)
  }

  var picks = List<Pick>()
  for at, choice in made.part_for {
    if choice is some(spare) and spare < @spares.size {
      picks.push(Pick { need: @need_ids[at], spare })
    }
  }

  picks
}

spec fn Search.draws_on(self, picks: [Pick], donor: Str) -> Bool {
  any pick in picks {
    0 <= pick.spare < @shop.spares.size and @shop.spares[pick.spare].bike == donor
  }
}

spec fn Search.proposes(self, bike_id: Str) -> Bool {
  any candidate in @candidates { candidate.id == bike_id and candidate.supplies.size > 0 }
}

fn is_stuck(state: State, id: Str) -> Bool { not standing.shortages(state, id).is_empty() }

// A bike that the bins and the approved donors can finish is never proposed.
fn may_propose(state: State, id: Str) -> Bool {
  bike = state.bike(id)
  bike.decision == :undecided
    and (bike.stage == :beyond_repair or (bike.stage == :in_repair and is_stuck(state, id)))
    and not state.is_being_worked_on(id)
}

// The hardest to meet come first, so that an easy one doesn't take their only part.
fn Search.options_for(self, needs: [(Text, Part)]) -> List<Shortage> {
  options = matching.fitting_parts(needs.map(((_, part)) => part.spec), @spare_specs)
  shortages = List.filled_by(needs.size, at => Shortage { need: needs[at].0, options: options[at] })
  shortages.sorted_by(shortage => shortage.options.size)
}

fn Search.is_proposed(self, bike_id: Str) -> Bool {
  @candidates.any(candidate => candidate.id == bike_id and not candidate.supplies.is_empty())
}

// Chooses a spare for as many of one bike's shortages as it can, from the wrecks and the donors
// that are already proposed. It prefers one that's proposed, then a wreck, then one that has more
// of what this bike needs, and then the one that's furthest from riding out.
fn Search.pick(self, shortages: [Shortage]) -> List<Pick> {
  claim every donor: Text {
    if @draws_on(result, donor) { @shop.wrecks.has(donor) or @proposes(donor) }
  }

  var is_opened = @candidates.map(candidate => not candidate.supplies.is_empty())
  may_give = List.filled_by(@candidates.size, at => @candidates[at].is_wreck or is_opened[at])

  var could_meet = List.filled(@candidates.size, 0)
  for shortage in shortages {
    var donors =
      shortage.options.filter(at => not @spares[at].is_taken).map(at => @spares[at].donor)
    donors.dedup()
    for donor in donors { could_meet[donor] += 1 }
  }

  var picks = List<Pick>(), is_taken = @spares.map(spare => spare.is_taken)
  for shortage in shortages {
    usable = shortage.options.filter(at => not is_taken[at] and may_give[@spares[at].donor])
    spare = usable.max_by(at => {
      donor = @spares[at].donor
      (is_opened[donor], @candidates[donor].is_wreck, could_meet[donor], donor)
    }) else continue

    is_taken[spare] = true
    is_opened[@spares[spare].donor] = true
    picks.push(Pick { need: shortage.need, spare })
  }

  picks
}

fn Search.commit(edit self, picks: [Pick]) {
  claim every donor: Text {
    @proposes(donor) == ((old self).proposes(donor) or @draws_on(picks, donor))
  }

  for Pick { need, spare } in picks {
    @spares[spare].is_taken = true
    @candidates[@spares[spare].donor].supplies.push(Promise { need, part: @spares[spare].id })
  }
}
