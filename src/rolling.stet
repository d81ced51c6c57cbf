// Keeps loose parts for the bikes that could roll, so that a stuck bike doesn't make one wait for a
// removal. It only narrows the offers that each need may take, and leaves the rest to the matching.
import ./matching { Need, Offer }
import ./pairing { all_below, Pairing }
import ./parts { Kind }

// `chosen` is a plan that was made with all of `options`. This returns none if it delays nobody.
// Otherwise it returns fewer options, which finish the same bikes and use as many loose parts.
pub fn narrow(
  needs: [Need],
  offers: [Offer],
  options: [List<Int>],
  chosen: [Int?],
) -> List<List<Int>>? {
  proved require options.size == needs.size and all_below(options, offers.size)
  claim if result is some(fewer) { fewer.size == needs.size and all_below(fewer, offers.size) }

  everyone = List.filled_by(needs.size, at => at)
  stuck = Set.of(everyone.filter(at => chosen[at] is none).map(at => needs[at].bike))
  could_roll = needs.map(need => not stuck.has(need.bike))
  kinds = contested_kinds(needs, offers, options, chosen, could_roll)
  if kinds.is_empty() { return none }

  // The bikes that could roll take as many loose parts as they can. Those at the dead ends are too
  // few for the needs that want them.
  loose = options.map(fitting => fitting.filter(offer => offers[offer].is_loose))
  var pairs = Pairing(loose, offers.size)
  for at in everyone {
    if could_roll[at] and kinds.has(needs[at].spec.kind) { _ = pairs.add(at) }
  }

  // Only those needs may have those parts. The same bikes' other needs get loose parts for sure.
  everyone.map(at => {
    if not kinds.has(needs[at].spec.kind) { return copy options[at] }
    may_wait =
      could_roll[at] and (pairs.target_of[at] is not some(taken) or pairs.is_dead_end[taken])
    options[at].filter(offer => {
      may_wait or (not pairs.is_dead_end[offer] and (offers[offer].is_loose or not could_roll[at]))
    })
  })
}

// The kinds of part that a bike that could roll waits for, while a stuck one gets a loose part that
// would do. If the wait is in place of a fitting, any loose part of that kind counts, since swaps
// may have passed the stuck bike's gain along.
fn contested_kinds(
  needs: [Need],
  offers: [Offer],
  options: [List<Int>],
  chosen: [Int?],
  could_roll: [Bool],
) -> Set<Kind> {
  var is_tied_up = List.filled(offers.size, false), tied_up_kinds = Set<Kind>()
  for at, choice in chosen {
    if choice is some(offer) and offers[offer].is_loose and not could_roll[at] {
      is_tied_up[offer] = true
      tied_up_kinds.add(needs[at].spec.kind)
    }
  }

  var kinds = Set<Kind>()
  for at, need in needs {
    waits = could_roll[at] and chosen[at] is some(offer) and not offers[offer].is_loose
    if not waits or not tied_up_kinds.has(need.spec.kind) { continue }
    had_a_fitting = need.promised is some(promised) and offers[promised].is_loose
    if had_a_fitting or options[at].any(offer => is_tied_up[offer]) { kinds.add(need.spec.kind) }
  }

  kinds
}
