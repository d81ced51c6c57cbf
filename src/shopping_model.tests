// Judges shopping lists by the rules in NOTES.md, with the plain model in src/workshop_model.tests.
import random
import server/saved_state
import ./donors
import ./made_up_workshops { any_workshop, set_any_prices }
import ./orders
import ./parts { Kind, Spec }
import ./shopping { Budget, ShoppingList }
import ./slow_matching { most_met }
import ./state { State }
import ./steady_plans { expect_steady }
import ./workshop_model { specs_of, Workshop }

// How many parts these needs lack, with the parts on hand and the wrecks.
fn lacking(shop: Workshop, needs: [Spec]) -> Int {
  needs.size - most_met(needs, shop.on_hand + specs_of(shop.good, shop.wrecks))
}

// The kind of each part that this bike must buy, to be finished together with those counted.
fn must_buy(shop: Workshop, counted: [Text], bike: Text) -> List<Kind> {
  (theirs, its) = (specs_of(shop.needs, counted), specs_of(shop.needs, [bike]))
  Kind.all.filter(kind => its.any(need => need.kind == kind)).flat_map(kind => {
    before = theirs.filter(need => need.kind == kind)
    after = before + its.filter(need => need.kind == kind)
    List.filled(lacking(shop, after) - lacking(shop, before), kind)
  })
}

fn cost_of(state: State, kinds: [Kind]) -> Int? {
  prices = kinds.filter_map(kind => state.prices.get(kind.name))
  if prices.size == kinds.size { prices.sum() } else { none }
}

// The bikes to list and their costs. Every cost is worked out again in every round.
fn cheapest_first(state: State, shop: Workshop, budget: Int) -> List<(Text, Int)> {
  var counted = shop.outcome(shop.wrecks), chosen = List<(Text, Int)>(), left = budget
  loop {
    var best: (Text, Int)? = none
    for bike in shop.in_repair.filter(id => not counted.has(id)) {
      cost = cost_of(state, must_buy(shop, counted, bike)) else continue
      if cost <= left and (best is not some((_, lowest)) or cost < lowest) { best = (bike, cost) }
    }

    (bike, cost) = best else return chosen
    counted.push(bike)
    chosen.push((bike, cost))
    left -= cost
  }
}

pub fn expect_sound_list(state: State, budget: Budget) {
  (shop, list) = (Workshop(state), shopping.list(state, budget))
  expect list.bikes.map(it => (it.bike.id, it.cost)) == cheapest_first(state, shop, budget)
  for listed in list.bikes {
    expect listed.cost == listed.buy.sum(item => item.price)
    for item in listed.buy {
      expect state.bike_needing(item.need.id) == listed.bike.id
      expect state.prices.get(item.need.kind.name) == item.price
    }
  }

  // It's within the budget, and no fewer parts would finish its bikes.
  counted = shop.outcome(shop.wrecks) + list.bikes.map(it => it.bike.id)
  expect list.total == list.bikes.sum(it => it.cost) and list.total <= budget
  expect list.bikes.sum(it => it.buy.size) == lacking(shop, specs_of(shop.needs, counted))

  still_to_buy =
    shop.in_repair.filter(id => not counted.has(id)).flat_map(id => must_buy(shop, counted, id))
  unpriced = Kind.all.filter(kind => still_to_buy.has(kind) and not state.prices.has(kind.name))
  expect list.unpriced == unpriced.sorted_by(kind => kind.name)

  expect_comes_true(state, shop, list, counted)
}

// Orders the whole list and approves every wreck, in some order, and sees what planning then does.
fn expect_comes_true(state: State, shop: Workshop, list: ShoppingList, counted: [Text]) {
  var after = copy state, tx = saved_state.fake_tx("cora", Moment.from_seconds(1_000_000))
  var steps = list.bikes.flat_map(it => it.buy.map(item => item.need.id)) + shop.wrecks
  var rng = random.new(u64(state.parts.size()))
  rng.shuffle(edit steps)
  for id in steps {
    if shop.wrecks.has(id) {
      donors.decide(edit after, edit tx, id, :donor) catch _ { panic("a wreck can be approved") }
    } else {
      _ = orders.place(edit after, edit tx, id) catch _ { panic("what's listed can be ordered") }
    }
  }

  expect_steady(after)
  stuck = Workshop(after).stuck
  expect shop.in_repair.filter(id => not stuck.has(id)).sorted() == counted.sorted()
}

test "the list keeps its rules in any workshop" (seed: u64) {
  set_time_limit(10m)
  var rng = random.new(seed)
  for bike_count in [3, 4, 5, 6, 8, 12, 20, 40] {
    var state = any_workshop(edit rng, bike_count)
    set_any_prices(edit state, edit rng)
    expect_sound_list(state, rng.below(bike_count * 2) * 100)
  }
}
