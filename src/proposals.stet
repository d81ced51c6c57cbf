// Chooses bikes to propose as donors. A proposal is only advice: it's worked out when it's asked
// for, and promises nothing until a coordinator approves it.
//
// Finding the fewest donors is a set cover, so this is greedy, and starts with the closest bike.
import ./matching
import ./parts { Spec }
import ./standing
import ./state { Promise, State }

pub data Proposal { donor: Text, supplies: List<Promise> }

// A good part on a bike that may be proposed. `donor` is a position in `Search.candidates`.
data Spare { id: Text, donor: Int, is_taken: Bool = false }

data Candidate {
  id: Text,
  is_wreck: Bool,
  is_rescued: Bool = false,  // The proposals get it rolling, so it can't be a donor.
  supplies: List<Promise> = [],
}

// `options` are the positions in `Search.spares` of the parts that fit.
data Shortage { need: Text, options: List<Int> }
data Pick { need: Text, spare: Int }

// The candidates are in order, closest to riding out first.
type Search { candidates: List<Candidate>, spares: List<Spare> }

// Returns the proposals, and the bikes whose every shortage they would meet.
pub fn propose(state: State) -> (List<Proposal>, List<Text>) {
  order = standing.closest_first(state)
  var search = Search { candidates: [], spares: [] }, specs = List<Spec>()
  for id in order.filter(id => may_propose(state, id)) {
    for (part_id, part) in state.good_parts_of(id) {
      search.spares.push(Spare { id: part_id, donor: search.candidates.size })
      specs.push(part.spec)
    }

    search.candidates.push(Candidate { id, is_wreck: state.bike(id).stage == :beyond_repair })
  }

  // A bike that could be repaired is only given up to finish another.
  var rescued = List<Text>(), still_stuck = List<(Text, List<Shortage>)>()
  for id in order.filter(id => state.bike(id).wants_parts()) {
    if search.is_proposed(id) { continue }
    shortages = shortages_of(state, id, specs)
    if shortages.is_empty() { continue }

    picks = search.pick(id, shortages, may_give_up_bikes: true)
    if picks.size == shortages.size {
      search.commit(picks)
      for edit candidate in search.candidates {
        if candidate.id == id { candidate.is_rescued = true }
      }

      rescued.push(id)
    } else {
      still_stuck.push((id, shortages))
    }
  }

  // The others can have what costs no more bikes.
  for (id, shortages) in still_stuck {
    if not search.is_proposed(id) {
      search.commit(search.pick(id, shortages, may_give_up_bikes: false))
    }
  }

  chosen = search.candidates.reversed().filter(candidate => not candidate.supplies.is_empty())
  (chosen.map(donor => Proposal { donor: donor.id, supplies: donor.supplies }), rescued)
}

// A bike that the bins and the approved donors can finish is never proposed.
fn may_propose(state: State, id: Str) -> Bool {
  bike = state.bike(id)
  is_stuck = bike.stage == :in_repair and not standing.shortages(state, id).is_empty()
  bike.decision == :undecided
    and (bike.stage == :beyond_repair or is_stuck)
    and not state.is_being_worked_on(id)
}

// The hardest to meet come first, so that an easy one doesn't take their only part.
fn shortages_of(state: State, bike_id: Str, spares: [Spec]) -> List<Shortage> {
  needs = standing.shortages(state, bike_id)
  options = matching.fitting_parts(needs.map(((_, part)) => part.spec), spares)
  shortages = List.filled_by(needs.size, at => Shortage { need: needs[at].0, options: options[at] })
  shortages.sorted_by(shortage => shortage.options.size)
}

fn Search.is_proposed(self, bike_id: Str) -> Bool {
  @candidates.any(candidate => candidate.id == bike_id and not candidate.supplies.is_empty())
}

// Chooses a spare for as many of one bike's shortages as it can. It prefers a donor that's already
// proposed, then a wreck, then one that has more of what this bike needs, and then the one that's
// furthest from riding out.
fn Search.pick(self, bike_id: Str, shortages: [Shortage], may_give_up_bikes: Bool) -> List<Pick> {
  var is_opened = @candidates.map(candidate => not candidate.supplies.is_empty())
  may_give = List.filled_by(@candidates.size, at => {
    candidate = @candidates[at]
    candidate.id != bike_id
      and not candidate.is_rescued
      and (may_give_up_bikes or candidate.is_wreck or is_opened[at])
  })

  var could_meet = List.filled(@candidates.size, 0)
  for shortage in shortages {
    var donors =
      shortage.options.filter(at => not @spares[at].is_taken).map(at => @spares[at].donor)
    donors.dedup()
    for donor in donors { could_meet[donor] += 1 }
  }

  var picks = List<Pick>(), is_taken = @spares.map(spare => spare.is_taken)
  for shortage in shortages {
    usable = shortage.options.filter(at => not is_taken[at] and may_give[@spares[at].donor])
    spare = usable.max_by(at => {
      donor = @spares[at].donor
      (is_opened[donor], @candidates[donor].is_wreck, could_meet[donor], donor)
    }) else continue

    is_taken[spare] = true
    is_opened[@spares[spare].donor] = true
    picks.push(Pick { need: shortage.need, spare })
  }

  picks
}

fn Search.commit(edit self, picks: [Pick]) {
  for Pick { need, spare } in picks {
    @spares[spare].is_taken = true
    @candidates[@spares[spare].donor].supplies.push(Promise { need, part: @spares[spare].id })
  }
}
