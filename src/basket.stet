// Chooses which parts to buy. It knows nothing of the store, and names each need and part by its
// position in a list.
//
// All the needs share one Pairing, so a bike buys nothing that a swap could free for it.
import ./matching
import ./pairing { Pairing }
import ./parts { Kind, Price, Spec }

// `price` is that of its kind, if there is one.
pub data Need { spec: Spec, bike: Text, price: Price? }

pub data Workshop {
  queue: List<Text>,  // the bikes in repair, donors aside, in the order of their turns
  needs: List<Need>,
  supply: List<Spec>,  // the parts on hand, and those on the wrecks
}

// The needs that this bike has to buy parts for.
pub data Purchase { bike: Text, buy: List<Int>, cost: Int }

pub data Basket { purchases: List<Purchase>, total: Int, unpriced: List<Kind> }

// What a bike had to buy when that was last worked out. `cost` is none if any of it has no price.
data Quote { bike: Text, needs: List<Int>, buy: List<Int> = [], cost: Int? = 0 }

pub fn fill(shop: Workshop, budget: Size) -> Basket {
  options = matching.fitting_parts(shop.needs.map(need => need.spec), shop.supply)
  var pairs = Pairing(options, shop.supply.size)
  var quotes = take_turns(shop, edit pairs)

  // A cost can only rise as more bikes are counted. So a bike is the cheapest of all if it has the
  // lowest quote, and that turns out to be still right. The earliest turn wins a tie.
  var purchases = List<Purchase>(), total = 0
  while quotes.find_min_by(quote => (quote.cost is none, quote.cost else 0)) is some(at) {
    Quote { bike, needs, buy, cost } = quotes[at]
    if cost is not some(cents) or cents > budget - total { break }

    unmet = pairs.add_all_but(needs, buy)
    if unmet == buy {
      purchases.push(Purchase { bike, buy, cost: cents })
      total += cents
      _ = quotes.remove(at)
    } else {
      quotes[at].cost = shop.cost_of(unmet)
      quotes[at].buy = unmet
    }
  }

  Basket { purchases, total, unpriced: unpriced_kinds(shop, edit pairs, quotes) }
}

// Does what planning would if the wrecks were approved, and returns the bikes that it leaves stuck.
fn take_turns(shop: Workshop, edit pairs: Pairing) -> List<Quote> {
  everyone = List.filled_by(shop.needs.size, at => at)
  var stuck = List<Quote>()
  for bike in shop.queue {
    needs = everyone.filter(at => shop.needs[at].bike == bike)
    if not pairs.add_all(needs) { stuck.push(Quote { bike, needs }) }
  }

  stuck
}

fn Workshop.cost_of(self, buy: [Int]) -> Int? {
  var cost = 0
  for need in buy { cost += try @needs[need].price }
  cost
}

// Each of these bikes has to buy something, so none of them gets added to the pairs.
fn unpriced_kinds(shop: Workshop, edit pairs: Pairing, left_out: [Quote]) -> List<Kind> {
  var kinds = Set<Kind>()
  for quote in left_out {
    for at in pairs.add_all_but(quote.needs, []) {
      if shop.needs[at].price is none { kinds.add(shop.needs[at].spec.kind) }
    }
  }

  kinds.keys().sorted_by(kind => kind.name)
}
