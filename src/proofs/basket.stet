// What the claims about a basket mean, and the lemmas that prove them.
part of basket

// ## Terms of the claims

// Whether these bikes can be finished together, if the needs in `ordered` have their own parts.
spec fn Workshop.can_finish(self, bikes: [Text], ordered: [Int]) -> Bool {
  any chosen: List<Int?> { @finishes(chosen, bikes, ordered) }
}

spec fn Workshop.finishes(self, chosen: [Int?], bikes: [Text], ordered: [Int]) -> Bool {
  chosen.size == @needs.size and is_one_to_one(chosen) and every need, choice in chosen {
    if choice is some(part) {
      @fits(part, need)
    } else {
      ordered.has(need) or not bikes.has(@needs[need].bike)
    }
  }
}

spec fn Workshop.fits(self, part: Int, need: Int) -> Bool {
  0 <= need < @needs.size
    and 0 <= part < @supply.size
    and parts.fits(@supply[part], @needs[need].spec)
}

// The bikes that would have no shortage if these needs were ordered, and the wrecks approved.
spec fn Workshop.outcome(self, ordered: [Int]) -> [Text] { @finished_in_turn(@queue, ordered) }

// Each bike is finished if it can be, together with those before it that were.
spec fn Workshop.finished_in_turn(self, turns: [Text], ordered: [Int]) -> [Text] {
  claim every bike in result { turns.has(bike) }

  bike = turns.last() else return []
  earlier = @finished_in_turn(turns[..turns.size - 1], ordered)
  if @can_finish(earlier + [bike], ordered) { earlier + [bike] } else { earlier }
}

spec fn bought(purchases: [Purchase]) -> [Int] { purchases.flat_map(purchase => purchase.buy) }

// The bikes that the list starts from, and then those that it adds.
spec fn Workshop.counted(self, purchases: [Purchase]) -> [Text] {
  @outcome([]) + purchases.map(purchase => purchase.bike)
}

spec fn Workshop.charges_rightly(self, purchase: Purchase) -> Bool {
  @costs(purchase.buy, purchase.cost) and every need in purchase.buy { @is_on(need, purchase.bike) }
}

spec fn Workshop.costs(self, needs: [Int], cost: Int) -> Bool {
  cost >= 0
    and every need in needs { @price_of(need) >= 0 }
    and cost == needs.sum(need => @price_of(need))
}

// It's -1 if there's none.
spec fn Workshop.price_of(self, need: Int) -> Int {
  if 0 <= need < @needs.size and @needs[need].price is some(price) { price } else { -1 }
}

spec fn Workshop.is_on(self, need: Int, bike: Text) -> Bool {
  0 <= need < @needs.size and @needs[need].bike == bike
}

// ## What the search keeps true

spec fn Workshop.offers_what_fits(self, options: [List<Int>]) -> Bool {
  options.size == @needs.size and every need: Int {
    every part: Int { accepts(options, need, part) == @fits(part, need) }
  }
}

// The needs that have parts are just those of these bikes that aren't ordered.
spec fn Workshop.has_met(self, pairs: Pairing, bikes: [Text], ordered: [Int]) -> Bool {
  every at, need in @needs {
    pairs.is_paired(at) == (bikes.has(need.bike) and not ordered.has(at))
  }
}

spec fn Workshop.lists_only_stuck_bikes(self, purchases: [Purchase]) -> Bool {
  every bike in @counted(purchases) { @queue.has(bike) } and every need in bought(purchases) {
    0 <= need < @needs.size
      and @counted(purchases).has(@needs[need].bike)
      and not @outcome([]).has(@needs[need].bike)
  }
}

// No swap would get any of these needs a part.
spec fn are_beyond_reach(pairs: Pairing, needs: [Int]) -> Bool {
  needs.all_distinct(need => need)
    and every need in needs { only_accepts(pairs.options, need, pairs.is_dead_end) }
}

spec fn Workshop.are_needs_on(self, needs: [Int], bike: Text) -> Bool {
  needs.all_distinct(need => need) and every need: Int { needs.has(need) == @is_on(need, bike) }
}

spec fn Workshop.are_quotes(self, quotes: [Quote], counted: [Text]) -> Bool {
  quotes.all_distinct(quote => quote.bike) and every quote in quotes {
    @queue.has(quote.bike)
      and not counted.has(quote.bike)
      and @are_needs_on(quote.needs, quote.bike)
      and if quote.cost is some(cost) { @costs(quote.buy, cost) }
  }
}

// ## Lemmas

proof fn finishes_what_it_met(shop: Workshop, pairs: Pairing, bikes: [Text], ordered: [Int]) {
  require shop.offers_what_fits(pairs.options), shop.has_met(pairs, bikes, ordered)
  claim shop.can_finish(bikes, ordered)
}

proof fn adds_a_bike(
  shop: Workshop,
  before: Pairing,
  pairs: Pairing,
  purchases: [Purchase],
  next: Purchase,
  needs: [Int],
) {
  require shop.lists_only_stuck_bikes(purchases), are_beyond_reach(before, bought(purchases))
  require shop.has_met(before, shop.counted(purchases), bought(purchases))
  require shop.queue.has(next.bike), not shop.counted(purchases).has(next.bike)
  require shop.are_needs_on(needs, next.bike), next.buy.all_distinct(need => need)
  require every need in next.buy { needs.has(need) }
  require identical(pairs.options, before.options), pairs.keeps_dead_ends_of(before)
  require pairs.has_tried(before, needs, next.buy)
  claim shop.counted(purchases + [next]) == shop.counted(purchases) + [next.bike]
  claim shop.lists_only_stuck_bikes(purchases + [next])
  claim are_beyond_reach(pairs, bought(purchases + [next]))
  claim shop.has_met(pairs, shop.counted(purchases + [next]), bought(purchases + [next]))

  prove bought(purchases + [next]) == bought(purchases) + next.buy
}

proof fn comes_true(shop: Workshop, pairs: Pairing, purchases: [Purchase]) {
  require shop.offers_what_fits(pairs.options), shop.lists_only_stuck_bikes(purchases)
  require shop.has_met(pairs, shop.counted(purchases), bought(purchases))
  claim every bike: Text {
    shop.outcome(bought(purchases)).has(bike) == shop.counted(purchases).has(bike)
  }

  nobody_jumps_in(shop, shop.queue, shop.counted(purchases), bought(purchases))
}

// A bike that isn't counted is kept out by the bikes that kept it out before, since nothing is
// ordered for it or for them.
proof fn nobody_jumps_in(shop: Workshop, turns: [Text], counted: [Text], ordered: [Int]) {
  require shop.can_finish(counted, ordered)
  require every bike in shop.finished_in_turn(turns, []) { counted.has(bike) }
  require every need in ordered {
    0 <= need < shop.needs.size
      and counted.has(shop.needs[need].bike)
      and not shop.finished_in_turn(turns, []).has(shop.needs[need].bike)
  }

  claim every bike: Text {
    shop.finished_in_turn(turns, ordered).has(bike) == (turns.has(bike) and counted.has(bike))
  }

  if turns.last() is some(last) {
    earlier = turns[..turns.size - 1]
    (was, now) = (shop.finished_in_turn(earlier, []), shop.finished_in_turn(earlier, ordered))
    nobody_jumps_in(shop, earlier, counted, ordered)
    prove every chosen: List<Int?> {
      if not counted.has(last) and shop.finishes(chosen, now + [last], ordered) {
        shop.finishes(chosen, was + [last], [])
      }
    }
  }
}

proof fn buys_the_fewest(shop: Workshop, pairs: Pairing, purchases: [Purchase]) {
  require shop.offers_what_fits(pairs.options), shop.lists_only_stuck_bikes(purchases)
  require shop.has_met(pairs, shop.counted(purchases), bought(purchases))
  require are_beyond_reach(pairs, bought(purchases))
  claim every others: List<Int> {
    if shop.can_finish(shop.counted(purchases), others) { bought(purchases).size <= others.size }
  }

  prove every others: List<Int> {
    every chosen: List<Int?> {
      if shop.finishes(chosen, shop.counted(purchases), others) {
        bought(purchases).size <= others.size
      }
    }
  } by {
    too_few_dead_ends(shop, pairs, purchases, chosen, others)
  }
}

// The ordered needs and those at the dead ends accept only dead ends. So however the parts are
// chosen, as many of them as were ordered have to be bought for.
proof fn too_few_dead_ends(
  shop: Workshop,
  pairs: Pairing,
  purchases: [Purchase],
  chosen: [Int?],
  others: [Int],
) {
  require shop.offers_what_fits(pairs.options), shop.lists_only_stuck_bikes(purchases)
  require shop.has_met(pairs, shop.counted(purchases), bought(purchases))
  require are_beyond_reach(pairs, bought(purchases))
  claim if shop.finishes(chosen, shop.counted(purchases), others) {
    bought(purchases).size <= others.size
  }

  (bikes, ordered) = (shop.counted(purchases), bought(purchases))
  if shop.finishes(chosen, bikes, others) {
    dead_ends = range_list(0, pairs.seeker_of.size).filter(part => pairs.is_dead_end[part])
    prove every part, is_dead in pairs.is_dead_end {
      if is_dead { dead_ends.has(part) }
    }

    holders = dead_ends.map(part => pairs.seeker_of[part] else 0)
    prove holders.all_distinct(need => need) and every need in holders { pairs.is_paired(need) }
    crowd = holders + ordered
    prove every need in crowd {
      only_accepts(pairs.options, need, pairs.is_dead_end) and bikes.has(shop.needs[need].bike)
    }

    prove crowd.all_distinct(need => need)

    // A part that's bought is numbered below 0, by its need.
    sources = crowd.map(need => chosen[need] else (-1 - need))
    new_parts = others.map(need => -1 - need)
    prove every need in crowd {
      if chosen[need] is some(part) { accepts(pairs.options, need, part) } else { others.has(need) }
    }

    prove every need in crowd {
      if chosen[need] is some(part) { dead_ends.has(part) } else { new_parts.has(-1 - need) }
    }

    pigeonhole(sources, source => source, dead_ends + new_parts)
  }
}
