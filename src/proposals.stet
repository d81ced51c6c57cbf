// Chooses bikes to propose as donors. A proposal is only advice: it's worked out when it's asked
// for, and promises nothing until a coordinator approves it.
import ./finishing { Workshop }
import ./forecast
import ./matching { Need }
import ./parts { Spec }
import ./planning
import ./standing
import ./state { Part, Promise, State }

pub data Proposal { donor: Text, supplies: List<Promise> }

// A good part on a bike that may be proposed. `donor` is a position in `Search.candidates`.
data Spare { id: Text, donor: Int, is_taken: Bool = false }

data Candidate { id: Text, is_wreck: Bool, supplies: List<Promise> = [] }

// `options` are the positions in `Search.spares` of the parts that fit.
data Shortage { need: Text, options: List<Int> }
data Pick { need: Text, spare: Int }

type Search {
  candidates: List<Candidate> = [],  // closest to riding out first
  spares: List<Spare> = [],
  spare_specs: List<Spec> = [],
  // Parts in the bins and on approved donors that no finishable bike is counting on. Some are
  // promised to stuck bikes, but planning gives them to any bike that they would finish.
  on_hand: List<Spec> = [],
}

// Returns the proposals, and the bikes that could be finished if they were all approved.
pub fn propose(state: State) -> (List<Proposal>, List<Text>) {
  stuck = planning.bikes_to_repair(state).filter(id => is_stuck(state, id))
  var search = Search(state, Set.of(stuck))
  rescued = search.rescue(state, stuck)

  // The others can have what costs no more bikes.
  for id in stuck {
    if search.is_proposed(id) or rescued.has(id) { continue }
    shortages = search.options_for(standing.shortages(state, id))
    search.commit(search.pick(shortages))
  }

  chosen = search.candidates.reversed().filter(candidate => not candidate.supplies.is_empty())
  (chosen.map(donor => Proposal { donor: donor.id, supplies: donor.supplies }), rescued)
}

fn Search.new(state: State, stuck: Set<Text>) -> Search {
  var search = Search {}
  for id in standing.closest_first(state).filter(id => may_propose(state, id)) {
    for (part_id, part) in state.good_parts_of(id) {
      search.spares.push(Spare { id: part_id, donor: search.candidates.size })
      search.spare_specs.push(part.spec)
    }

    search.candidates.push(Candidate { id, is_wreck: state.bike(id).stage == :beyond_repair })
  }

  for (id, part) in planning.available_parts(state) {
    promise = state.job_for(id)?.1.task.promise()
    if promise is some(made) and not stuck.has(state.bike_needing(made.need)) { continue }
    search.on_hand.push(part.spec)
  }

  search
}

// Sets spares aside for the stuck bikes that can be finished, and returns those bikes.
fn Search.rescue(edit self, state: State, stuck: [Text]) -> List<Text> {
  var need_ids = List<Text>(), needs = List<Need>()
  for bike in stuck {
    for (id, part) in state.needs_of(bike) {
      if state.is_in_hand(id) { continue }
      need_ids.push(id)
      needs.push(Need { spec: part.spec, bike })
    }
  }

  spares = List.filled_by(@spares.size, at => {
    finishing.Spare { spec: @spare_specs[at], bike: @candidates[@spares[at].donor].id }
  })

  wrecks = @candidates.filter(candidate => candidate.is_wreck).map(candidate => candidate.id)
  made = forecast.make(Workshop { stuck, needs, spares, on_hand: @on_hand, wrecks })
  for at, choice in made.part_for {
    if choice is some(spare) and spare < @spares.size {
      @commit([Pick { need: need_ids[at], spare }])
    }
  }

  made.finished
}

fn is_stuck(state: State, id: Str) -> Bool { not standing.shortages(state, id).is_empty() }

// A bike that the bins and the approved donors can finish is never proposed.
fn may_propose(state: State, id: Str) -> Bool {
  bike = state.bike(id)
  bike.decision == :undecided
    and (bike.stage == :beyond_repair or (bike.stage == :in_repair and is_stuck(state, id)))
    and not state.is_being_worked_on(id)
}

// The hardest to meet come first, so that an easy one doesn't take their only part.
fn Search.options_for(self, needs: [(Text, Part)]) -> List<Shortage> {
  options = matching.fitting_parts(needs.map(((_, part)) => part.spec), @spare_specs)
  shortages = List.filled_by(needs.size, at => Shortage { need: needs[at].0, options: options[at] })
  shortages.sorted_by(shortage => shortage.options.size)
}

fn Search.is_proposed(self, bike_id: Str) -> Bool {
  @candidates.any(candidate => candidate.id == bike_id and not candidate.supplies.is_empty())
}

// Chooses a spare for as many of one bike's shortages as it can, from the wrecks and the donors
// that are already proposed. It prefers one that's proposed, then a wreck, then one that has more
// of what this bike needs, and then the one that's furthest from riding out.
fn Search.pick(self, shortages: [Shortage]) -> List<Pick> {
  var is_opened = @candidates.map(candidate => not candidate.supplies.is_empty())
  may_give = List.filled_by(@candidates.size, at => @candidates[at].is_wreck or is_opened[at])

  var could_meet = List.filled(@candidates.size, 0)
  for shortage in shortages {
    var donors =
      shortage.options.filter(at => not @spares[at].is_taken).map(at => @spares[at].donor)
    donors.dedup()
    for donor in donors { could_meet[donor] += 1 }
  }

  var picks = List<Pick>(), is_taken = @spares.map(spare => spare.is_taken)
  for shortage in shortages {
    usable = shortage.options.filter(at => not is_taken[at] and may_give[@spares[at].donor])
    spare = usable.max_by(at => {
      donor = @spares[at].donor
      (is_opened[donor], @candidates[donor].is_wreck, could_meet[donor], donor)
    }) else continue

    is_taken[spare] = true
    is_opened[@spares[spare].donor] = true
    picks.push(Pick { need: shortage.need, spare })
  }

  picks
}

fn Search.commit(edit self, picks: [Pick]) {
  for Pick { need, spare } in picks {
    @spares[spare].is_taken = true
    @candidates[@spares[spare].donor].supplies.push(Promise { need, part: @spares[spare].id })
  }
}
