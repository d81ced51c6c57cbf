// Decides which part should meet which need. It knows nothing of the store, and names each need and
// part by its position in a list.
import ./pairing { Pairing }
import ./parts { Kind, Spec }

// Needs with the same `bike` are on one bike. `promised` is the offer that it has now, if any.
pub data Need { spec: Spec, bike: Text, promised: Int? = none }

// A good part that's in a bin, or else on an approved donor.
pub data Offer { spec: Spec, is_loose: Bool }

// Returns the offer for each need, if it gets one. Bikes come first if their needs do.
//
// It meets as many needs as can be met, with as few parts from donors as that takes. Within that,
// it tries to leave promises as they are.
pub fn assign(needs: [Need], offers: [Offer]) -> List<Int?> {
  claim result.size == needs.size
  claim every need, choice in result {
    if choice is some(offer) { can_meet(offers, offer, needs, need) }
  }

  // No part goes to two needs.
  claim every a, choice in result {
    every b, other in result {
      if choice is not none and choice == other { a == b }
    }
  }

  options = fitting_parts(needs.map(need => need.spec), offers.map(offer => offer.spec))
  served = choose_needs(needs, Pairing(options, offers.size))

  // Now the parts choose among those needs, and the loose ones choose first. That still serves them
  // all, and uses as much loose stock as any choice could (the Mendelsohn-Dulmage theorem).
  var takers = List.filled(offers.size, List<Int>())
  for need in served {
    invariant all_take(takers, offers, needs)

    for offer in options[need] { takers[offer].push(need) }
  }

  var pairing = Pairing(takers, needs.size)
  for is_loose in [true, false] {
    for need in served {
      if needs[need].promised is some(offer) and offers[offer].is_loose == is_loose {
        pairing.prefer(offer, need)
      }
    }

    for at, offer in offers {
      if offer.is_loose == is_loose { _ = pairing.add(at) }
    }
  }

  pairing.seeker_of
}

spec fn can_meet(offers: [Offer], offer: Int, needs: [Need], need: Int) -> Bool {
  0 <= offer < offers.size
    and 0 <= need < needs.size
    and parts.fits(offers[offer].spec, needs[need].spec)
}

spec fn all_take(takers: [List<Int>], offers: [Offer], needs: [Need]) -> Bool {
  every offer, of_offer in takers {
    every need in of_offer { can_meet(offers, offer, needs, need) }
  }
}

// Bikes that can be finished go first, so that a scarce part isn't spent on one that would still be
// stuck. The others get what's left over.
fn choose_needs(needs: [Need], take pairing: Pairing) -> List<Int> {
  everyone = List.filled_by(needs.size, at => at)
  for _, of_one_bike in everyone.group_by(at => needs[at].bike) { _ = pairing.add_all(of_one_bike) }

  var served = List<Int>()
  for need in everyone {
    if pairing.add(need) { served.push(need) }
  }

  served
}

// Returns, for each need, the positions of the parts that fit it.
pub fn fitting_parts(needs: [Spec], supply: [Spec]) -> List<List<Int>> {
  claim result.size == needs.size
  claim every at, found in result { all_fit(found, supply, needs[at]) }

  var of_kind = List.filled(Kind.all.size, List<Int>())
  for at, part in supply { of_kind[Int(part.kind)].push(at) }

  // Many bikes need the same thing, so each is looked for once.
  var known = Map<Spec, List<Int>>(), options = List<List<Int>>()
  for need in needs {
    invariant every wanted, found in known { all_fit(found, supply, wanted) }

    if not known.has(need) {
      known[need] = of_kind[Int(need.kind)].filter(at => parts.fits(supply[at], need))
    }

    options.push(known.get(need) else panic("it was just added"))
  }

  options
}

spec fn all_fit(positions: [Int], supply: [Spec], need: Spec) -> Bool {
  every at in positions { 0 <= at < supply.size and parts.fits(supply[at], need) }
}
