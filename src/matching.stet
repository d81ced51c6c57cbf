// Decides which part should meet which need. It knows nothing of the store, and names each need and
// part by its position in a list.
import ./pairing { Pairing }
import ./parts { Kind, Spec }
import ./promises
import ./rolling

// Needs with the same `bike` are on one bike. `promised` is the offer that it has now, if any.
pub data Need { spec: Spec, bike: Text, promised: Int? = none }

// A good part that's in a bin, or else on an approved donor.
pub data Offer { spec: Spec, is_loose: Bool }

// Returns the offer for each need, if it gets one. Bikes come first if their needs do.
//
// It meets as many needs as can be met, with as few parts from donors as that takes. It keeps
// each promise that it can at no cost to any bike, unless a loose part takes a donor's place. But
// before either of those, a stuck bike gives up a loose part that one with no shortage waits for.
pub fn assign(needs: [Need], offers: [Offer]) -> List<Int?> {
  claim is_sound(result, needs, offers)

  options = fitting_parts(needs.map(need => need.spec), offers.map(offer => offer.spec))
  first = first_plan(needs, offers, options)
  var best = promises.put_back(needs, offers, options, first)
  if rolling.narrow(needs, offers, options, best) is some(fewer) {
    best = promises.put_back(needs, offers, fewer, first_plan(needs, offers, fewer))
  }

  if best == first { return first }

  // That uses as many loose parts, so sharing out from it moves nothing. But the claim is then true
  // of it, however it was made.
  met = List.filled_by(needs.size, at => at).filter(at => best[at] is not none)
  share_out(needs, offers, options, met, best)
}

pub spec fn is_sound(chosen: [Int?], needs: [Need], offers: [Offer]) -> Bool {
  chosen.size == needs.size
    and every need, choice in chosen {
      if choice is some(offer) { can_meet(offers, offer, needs, need) }
    }
    // No part goes to two needs.
    and pairing.is_one_to_one(chosen)
    // No swap would let a loose part take the place of one from a donor.
    and any in_group: List<Bool> { has_used_up_the_bins(in_group, needs, offers, chosen) }
}

fn first_plan(needs: [Need], offers: [Offer], options: [List<Int>]) -> List<Int?> {
  proved require options.size == needs.size and pairing.all_below(options, offers.size)
  claim if has_all_that_fit(options, needs, offers) { is_sound(result, needs, offers) }

  served = choose_needs(needs, Pairing(options, offers.size))
  share_out(needs, offers, options, served, needs.map(need => need.promised))
}

spec fn has_all_that_fit(options: [List<Int>], needs: [Need], offers: [Offer]) -> Bool {
  options.size == needs.size and every at, found in options {
    are_what_fits(found, offers.map(offer => offer.spec), needs[at].spec)
  }
}

// The parts choose among the needs that are to be served, and the loose ones choose first. That
// serves them all, and uses as much loose stock as any choice could (the Mendelsohn-Dulmage
// theorem). It starts from the offer that each need prefers.
fn share_out(
  needs: [Need],
  offers: [Offer],
  options: [List<Int>],
  served: [Int],
  preferred: [Int?],
) -> List<Int?> {
  proved require options.size == needs.size and pairing.all_below(options, offers.size)
  claim if has_all_that_fit(options, needs, offers) { is_sound(result, needs, offers) }

  spec is_complete = has_all_that_fit(options, needs, offers)
  var takers = List.filled(offers.size, List<Int>())
  for done, need in served {
    invariant every offer, of_offer in takers {
      every taker in of_offer { served.has(taker) and pairing.accepts(options, taker, offer) }
    }

    invariant every at in 0..done {
      every offer in options[served[at]] { takers[offer].has(served[at]) }
    }

    for offer in options[need] { takers[offer].push(need) }
  }

  prove every need in served {
    every at, offer in offers {
      if is_complete and parts.fits(offer.spec, needs[need].spec) {
        pairing.accepts(takers, at, need)
      }
    }
  }

  var pairs = Pairing(takers, needs.size)
  give_out(edit pairs, offers, served, preferred, is_loose: true)
  spec from_bins = pairs
  give_out(edit pairs, offers, served, preferred, is_loose: false)

  // The group is the needs that no spare loose part's search came to.
  spec in_group =
    range_list(0, needs.size).map(at => served.has(at) and not from_bins.is_dead_end[at])

  // Only its needs are met from donors.
  prove every need, choice in pairs.seeker_of {
    if choice is some(offer) and not offers[offer].is_loose { in_group[need] }
  }

  // It has every loose part that fits one of them.
  prove every need in 0..needs.size {
    every at, offer in offers {
      if is_complete
          and in_group[need]
          and offer.is_loose
          and parts.fits(offer.spec, needs[need].spec) {
        from_bins.is_paired(at)
          and pairs.is_paired(at)
          and pairs.target_of[at] is some(other)
          and in_group[other]
      }
    }
  }

  prove if is_complete {
    has_used_up_the_bins(in_group, needs, offers, pairs.seeker_of)
  }

  pairs.seeker_of
}

// Finds a need for each loose offer, or for each of the others, starting from `preferred`.
fn give_out(
  edit pairs: Pairing,
  offers: [Offer],
  served: [Int],
  preferred: [Int?],
  is_loose: Bool,
) {
  require pairs.options.size == offers.size
  claim identical(pairs.options, old pairs.options) and pairs.keeps_dead_ends_of(old pairs)
  claim every at, offer in offers {
    if offer.is_loose == is_loose {
      pairs.is_paired(at) or pairing.only_accepts(pairs.options, at, pairs.is_dead_end)
    } else {
      pairs.is_paired(at) == (old pairs).is_paired(at)
    }
  }

  for need in served {
    if preferred[need] is some(offer) and offers[offer].is_loose == is_loose {
      pairs.prefer(offer, need)
    }
  }

  for at, offer in offers {
    invariant every other in 0..offers.size {
      if offers[other].is_loose == is_loose {
        other >= at
          or pairs.is_paired(other)
          or pairing.only_accepts(pairs.options, other, pairs.is_dead_end)
      } else {
        pairs.is_paired(other) == (old pairs).is_paired(other)
      }
    }

    if offer.is_loose == is_loose { _ = pairs.add(at) }
  }
}

// The group has every need that's met from a donor, and already gets each loose part that fits any
// of its needs. So however the parts were swapped around, it couldn't get another from the bins.
pub spec fn has_used_up_the_bins(
  in_group: [Bool],
  needs: [Need],
  offers: [Offer],
  chosen: [Int?],
) -> Bool {
  in_group.size == needs.size and chosen.size == needs.size and every need, is_in in in_group {
    every at, offer in offers {
      if not offer.is_loose {
        is_in or chosen[need] != at
      } else if is_in and parts.fits(offer.spec, needs[need].spec) {
        any other, choice in chosen { choice == at and in_group[other] }
      } else {
        true
      }
    }
  }
}

pub spec fn can_meet(offers: [Offer], offer: Int, needs: [Need], need: Int) -> Bool {
  0 <= offer < offers.size
    and 0 <= need < needs.size
    and parts.fits(offers[offer].spec, needs[need].spec)
}

// Bikes that can be finished go first, so that a scarce part isn't spent on one that would still be
// stuck. The others get what's left over, in the same order.
fn choose_needs(needs: [Need], take pairs: Pairing) -> List<Int> {
  by_bike = List.filled_by(needs.size, at => at).group_by(at => needs[at].bike).values()
  for of_one_bike in by_bike { _ = pairs.add_all(of_one_bike) }

  var served = List<Int>()
  for need in by_bike.flat_map(of_one_bike => of_one_bike) {
    if pairs.add(need) { served.push(need) }
  }

  served
}

// Returns, for each need, the positions of the parts that fit it.
pub fn fitting_parts(needs: [Spec], supply: [Spec]) -> List<List<Int>> {
  claim never panics
  claim result.size == needs.size
  claim every at, found in result { are_what_fits(found, supply, needs[at]) }

  var of_kind = List.filled(Kind.all.size, List<Int>())
  for at, part in supply {
    invariant of_kind.size == Kind.all.size and pairing.all_below(of_kind, at)
    invariant every earlier in 0..at { of_kind[Int(supply[earlier].kind)].has(earlier) }

    of_kind[Int(part.kind)].push(at)
  }

  // Many bikes need the same thing, so each is looked for once.
  var known = Map<Spec, List<Int>>(), options = List<List<Int>>()
  for need in needs {
    invariant every wanted, found in known { are_what_fits(found, supply, wanted) }

    if not known.has(need) {
      known[need] = of_kind[Int(need.kind)].filter(at => parts.fits(supply[at], need))
    }

    options.push(known.get(need) else panic("it was just added"))
  }

  options
}

pub spec fn are_what_fits(positions: [Int], supply: [Spec], need: Spec) -> Bool {
  every at in positions { 0 <= at < supply.size and parts.fits(supply[at], need) }
    and every at, part in supply { positions.has(at) or not parts.fits(part, need) }
}
