// Chooses which parts to buy. It knows nothing of the store, and names each need and part by its
// position in a list.
//
// All the needs share one Pairing, so a bike buys nothing that a swap could free for it.
part proofs/basket

import ./matching
import ./pairing { accepts, is_one_to_one, only_accepts, Pairing }
import ./parts { Kind, Price, Spec }

// `price` is that of its kind, if there is one.
pub data Need { spec: Spec, bike: Text, price: Price? }

pub data Workshop {
  queue: List<Text>,  // the bikes in repair, donors aside, in the order of their turns
  needs: List<Need>,
  supply: List<Spec>,  // the parts on hand, and those on the wrecks
}

// The needs that this bike has to buy parts for.
pub data Purchase { bike: Text, buy: List<Int>, cost: Int }

pub data Basket { purchases: List<Purchase>, total: Int, unpriced: List<Kind> }

// What a bike had to buy when that was last worked out. `cost` is none if any of it has no price.
data Quote { bike: Text, needs: List<Int>, buy: List<Int> = [], cost: Int? = 0 }

pub fn fill(shop: Workshop, budget: Size) -> Basket {
  proved require shop.queue.all_distinct(bike => bike)

  // It's within the budget, and each bike is charged the prices of its own needs.
  claim result.total == result.purchases.sum(it => it.cost) and result.total <= budget
  claim every purchase in result.purchases { shop.charges_rightly(purchase) }

  // Once it's all ordered, the outcome is what it was, and the listed bikes.
  claim every bike: Text {
    shop.outcome(bought(result.purchases)).has(bike) == shop.counted(result.purchases).has(bike)
  }

  // No fewer parts would finish those bikes, whichever needs they were bought for.
  claim every others: List<Int> {
    if shop.can_finish(shop.counted(result.purchases), others) {
      bought(result.purchases).size <= others.size
    }
  }

  var pairs = unpaired(shop)
  var quotes = take_turns(shop, edit pairs)

  // A cost can only rise as more bikes are counted. So a bike is the cheapest of all if it has the
  // lowest quote, and that turns out to be still right. The earliest turn wins a tie.
  var purchases = List<Purchase>(), total = 0
  while quotes.find_min_by(quote => (quote.cost is none, quote.cost else 0)) is some(at) {
    invariant shop.lists_only_stuck_bikes(purchases)
    invariant shop.has_met(pairs, shop.counted(purchases), bought(purchases))
    invariant shop.are_quotes(quotes, shop.counted(purchases))

    // This is why no fewer parts would do.
    invariant are_beyond_reach(pairs, bought(purchases))

    quote = quotes[at]
    if quote.cost is not some(cost) or cost > budget - total { break }

    spec before = pairs
    unmet = pairs.add_all_but(quote.needs, quote.buy)
    if unmet == quote.buy {
      purchase = Purchase { bike: quote.bike, buy: unmet, cost }
      proof adds_a_bike(shop, before, pairs, purchases, purchase, quote.needs)
      purchases.push(purchase)
      total += cost
      _ = quotes.remove(at)
    } else {
      quotes[at].cost = shop.cost_of(unmet)
      quotes[at].buy = unmet
    }
  }

  proof comes_true(shop, pairs, purchases)
  proof buys_the_fewest(shop, pairs, purchases)
  Basket { purchases, total, unpriced: unpriced_kinds(shop, edit pairs, quotes) }
}

fn unpaired(shop: Workshop) -> Pairing {
  claim shop.offers_what_fits(result.options) and shop.has_met(result, [], [])

  options = matching.fitting_parts(shop.needs.map(need => need.spec), shop.supply)
  Pairing(options, shop.supply.size)
}

// Does what planning would if the wrecks were approved, and returns the bikes that it leaves stuck.
fn take_turns(shop: Workshop, edit pairs: Pairing) -> List<Quote> {
  proved require shop.queue.all_distinct(bike => bike)
  proved require shop.offers_what_fits(pairs.options) and shop.has_met(pairs, [], [])
  claim identical(pairs.options, old pairs.options)
  claim shop.has_met(pairs, shop.outcome([]), []) and shop.are_quotes(result, shop.outcome([]))

  var stuck = List<Quote>()
  for done, bike in shop.queue {
    invariant shop.has_met(pairs, shop.finished_in_turn(shop.queue[..done], []), [])
    invariant shop.are_quotes(stuck, shop.finished_in_turn(shop.queue[..done], []))
    invariant every quote in stuck { shop.queue[..done].has(quote.bike) }

    spec earlier = shop.finished_in_turn(shop.queue[..done], [])
    needs = shop.needs_on(bike)
    is_met = pairs.add_all(needs)
    prove if is_met { shop.can_finish(earlier + [bike], []) } by {
      finishes_what_it_met(shop, pairs, earlier + [bike], [])
    }

    prove shop.finished_in_turn(shop.queue[..done + 1], [])
      == if is_met { earlier + [bike] } else { earlier }
    if not is_met { stuck.push(Quote { bike, needs }) }
  }

  stuck
}

fn Workshop.needs_on(self, bike: Text) -> List<Int> {
  claim @are_needs_on(result, bike)

  var found = List<Int>()
  for at, need in @needs {
    if need.bike == bike { found.push(at) }
  }

  found
}

fn Workshop.cost_of(self, buy: [Int]) -> Int? {
  claim if result is some(cost) { @costs(buy, cost) }

  var cost = 0
  for need in buy { cost += try @needs[need].price }

  cost
}

// Each of these bikes has to buy something, so none of them gets added to the pairs.
fn unpriced_kinds(shop: Workshop, edit pairs: Pairing, left_out: [Quote]) -> List<Kind> {
  proved require every quote in left_out { quote.needs.all_distinct(need => need) }

  var kinds = Set<Kind>()
  for quote in left_out {
    for at in pairs.add_all_but(quote.needs, []) {
      if shop.needs[at].price is none { kinds.add(shop.needs[at].spec.kind) }
    }
  }

  kinds.keys().sorted_by(kind => kind.name)
}
