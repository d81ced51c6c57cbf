// Puts back the promises that the matching broke for nothing, so that their jobs aren't withdrawn.
//
// Putting one back may push another need off its part, and that one another. So it looks for a
// series of moves that leaves each bike with as many parts, and uses as many loose ones.
import ./matching { Need, Offer }
import ./parts { Kind }

// Who has to move next, or what they move to. `spares` stands for the unused parts, in the bins or
// on donors. Taking one of those has to free another like it.
type Step = need(Int) | offer(Int) | spares(kind: Kind, is_loose: Bool)

type Plan {
  needs: [Need],
  offers: [Offer],
  options: [List<Int>],
  needs_on: Map<Text, List<Int>>,
  offer_for: List<Int?>,
  need_for: List<Int?>,
  // Steps that a failed search came by. They lead only to each other, so skipping them keeps a
  // shortage from being searched again for each promise that it broke.
  dead_ends: Set<Step> = Set(),
}

// `options` are the offers that fit each need, and `chosen` has the one that it gets, if any.
pub fn put_back(
  needs: [Need],
  offers: [Offer],
  options: [List<Int>],
  chosen: [Int?],
) -> List<Int?> {
  var plan = Plan {
    needs,
    offers,
    options,
    needs_on: List.filled_by(needs.size, at => at).group_by(at => needs[at].bike),
    offer_for: List.filled(needs.size, none),
    need_for: List.filled(offers.size, none),
  }

  for need, choice in chosen { plan.give(need, choice) }

  // Loose parts go back first, since a need hasn't gained one that it only took from another.
  for is_loose in [true, false] {
    for at, need in needs {
      offer = need.promised else continue
      if offers[offer].is_loose != is_loose or plan.has_gained(at) { continue }
      for (mover, choice) in plan.moves_for(at, offer) else [] { plan.give(mover, choice) }
    }
  }

  plan.offer_for
}

fn Plan.give(edit self, need: Int, choice: Int?) {
  if @offer_for[need] is some(earlier) and @need_for[earlier] == need { @need_for[earlier] = none }
  if choice is some(offer) { @need_for[offer] = need }
  @offer_for[need] = choice
}

// Whether the offer is with the need that it was promised to.
fn Plan.is_kept(self, offer: Int) -> Bool {
  @need_for[offer] is some(need) and @needs[need].promised == offer
}

// A loose part in place of one from a donor gets its bike rolling sooner, so that change stays.
fn Plan.has_gained(self, need: Int) -> Bool {
  @offer_for[need] is some(offer)
    and @offers[offer].is_loose
    and @needs[need].promised is some(promised)
    and not @offers[promised].is_loose
}

// The moves that give this need this offer and break no other promise. It's none if there's no way,
// or if the need has it already.
fn Plan.moves_for(edit self, need: Int, offer: Int) -> List<(Int, Int?)>? {
  if @is_kept(offer) or not @options[need].has(offer) { return none }

  skips_dead_ends = not @dead_ends.has(:need(need))
  var came_from = Map<Step, Step>(), waiting = Deque<Step>()
  came_from[:offer(offer)] = :need(need)
  waiting.push_back(:offer(offer))
  while not came_from.has(:need(need)) {
    step = waiting.pop_front() else {
      @dead_ends.extend(came_from.keys())
      return none
    }

    if skips_dead_ends and @dead_ends.has(step) { continue }
    for next in @steps_after(step, @offers[offer].is_loose) {
      if came_from.has(next) { continue }
      came_from[next] = step
      waiting.push_back(next)
    }
  }

  // The steps make a ring, and each need in it takes the offer that follows it, or goes without.
  var moves = List<(Int, Int?)>(), later = Step.need(need)
  loop {
    step = came_from.get(later) else panic("the search came by this step")
    if step is :need(mover) {
      moves.push((mover, if later is :offer(taken) { some(taken) } else { none }))
      if mover == need { return moves }
    }

    later = step
  }
}

fn Plan.steps_after(self, step: Step, may_undo_gains: Bool) -> List<Step> {
  match step {
    :offer(offer) => if @need_for[offer] is some(need) {
      [:need(need)]
    } else {
      [:spares(@offers[offer].spec.kind, @offers[offer].is_loose)]
    }
    :spares(kind, is_loose) => @offer_for
      .filter_map(choice => choice)
      .filter(at => @offers[at].spec.kind == kind and @offers[at].is_loose == is_loose)
      .filter(at => not @is_kept(at))
      .map(at => Step.offer(at))
    :need(need) => {
      open = @options[need].filter(at => not @is_kept(at))
      if @has_gained(need) and not may_undo_gains {
        return open.filter(at => @offers[at].is_loose).map(at => Step.offer(at))
      }

      // Its bike does as well if another of its needs is met instead.
      Need { bike, spec, .. } = @needs[need]
      on_bike = @needs_on.get(bike) else panic("it has this need")
      unmet = on_bike.filter(at => @offer_for[at] is none and @needs[at].spec.kind == spec.kind)
      open.map(at => Step.offer(at)) + unmet.map(at => Step.need(at))
    }
  }
}
