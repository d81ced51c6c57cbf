// Offers the spares that the forecast leaves over to the bikes that stay stuck. That brings them
// closer to riding out, and costs no more bikes, since the spares come only from the wrecks and
// from the bikes that are given up anyway. No forecast rests on it, so a greedy choice will do.
import ./finishing { Need, Pick, Workshop }
import ./matching

data Donor { is_wreck: Bool, is_proposed: Bool }

// `options` are the positions of the spares that fit.
data Shortage { need: read Need, options: [Int] }

// Returns a spare for as many of these needs as it can, a bike at a time. `taken` is what the
// forecast has set aside.
pub fn share_out(shop: Workshop, taken: [Pick], needs: [Need]) -> List<Pick> {
  claim every donor: Text {
    if shop.draws_on(result, donor) { shop.wrecks.has(donor) or shop.draws_on(taken, donor) }
  }

  proposed = Set.of(taken.map(pick => shop.spares[pick.spare].bike))
  wrecks = Set.of(shop.wrecks)
  var donors =
    shop.candidates.map(id => Donor { is_wreck: wrecks.has(id), is_proposed: proposed.has(id) })
  var is_left = shop.spares.map(spare => wrecks.has(spare.bike) or proposed.has(spare.bike))
  for pick in taken { is_left[pick.spare] = false }

  // Needs that are alike share one list of options, which may be hundreds long.
  wanted = Set.of(needs.map(need => need.spec))
  options = matching.fitting_parts(wanted.keys(), shop.spares.map(spare => spare.spec))
  shortages = List.filled_by(needs.size, at => {
    alike = wanted.position(needs[at].spec) else panic("it was just added")
    Shortage { need: needs[at], options: options[alike] }
  })

  var picks = List<Pick>()
  for _, of_one_bike in shortages.group_by(shortage => shortage.need.bike) {
    invariant every at, spare in shop.spares {
      if is_left[at] {
        shop.wrecks.has(spare.bike) or shop.draws_on(taken, spare.bike)
      }
    }

    // An easy need mustn't take a hard one's only part.
    hardest_first = of_one_bike.sorted_by(shortage => shortage.options.size)
    picks.append(supply_bike(shop, hardest_first, edit donors, edit is_left))
  }

  picks
}

// It prefers a donor that's already proposed, then a wreck, then one that has more of what this
// bike needs, and then the one that's furthest from riding out.
fn supply_bike(
  shop: Workshop,
  shortages: [Shortage],
  edit donors: [Donor],
  edit is_left: [Bool],
) -> List<Pick> {
  claim every pick in result { 0 <= pick.spare < is_left.size and (old is_left)[pick.spare] }
  claim every at, is_still_left in is_left { (old is_left)[at] or not is_still_left }

  var could_meet = List.filled(donors.size, 0)
  for shortage in shortages {
    var ranks = shortage.options.filter(at => is_left[at]).map(at => shop.spares[at].rank)
    ranks.dedup()
    for rank in ranks { could_meet[rank] += 1 }
  }

  var picks = List<Pick>()
  for shortage in shortages {
    usable = shortage.options.filter(at => is_left[at])
    spare = usable.max_by(at => {
      rank = shop.spares[at].rank
      (donors[rank].is_proposed, donors[rank].is_wreck, could_meet[rank], rank)
    }) else continue

    is_left[spare] = false
    donors[shop.spares[spare].rank].is_proposed = true
    picks.push(Pick { need: shortage.need.id, spare })
  }

  picks
}
