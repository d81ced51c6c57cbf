// A plain model of a workshop, by which the proposals and the shopping list are judged. It reads
// the tables for itself and uses the slow matching, so that it shares no mistake with the code.
import ./parts { Spec }
import ./slow_matching { most_met }
import ./state { State }

pub data Workshop {
  in_repair: List<Text> = [],            // by fewest needs, and then longest wait
  stuck: List<Text> = [],                // in the same order
  needs: Map<Text, List<Spec>> = Map(),  // each bike's, apart from those claimed or ordered
  good: Map<Text, List<Spec>> = Map(),   // each bike's
  on_hand: List<Spec> = [],
  wrecks: List<Text> = [],
  repairable: List<Text> = [],  // the others that may be proposed
}

pub fn Workshop.new(state: State) -> Workshop {
  var shop = Workshop {}, met = Set<Text>()
  var claimed = Set<Text>(), busy = Set<Text>()
  for job in state.jobs.all().values() {
    promise = job.task.promise() else continue
    needy = state.bike_needing(promise.need)
    met.add(promise.need)
    if job.claimed_by is none { continue }
    claimed.extend([promise.need, promise.part])
    busy.extend([job.bike, needy])
  }

  for order in state.orders.all().values() {
    met.add(order.need)
    claimed.add(order.need)
    if order.part is some(kept) { claimed.add(kept) }
    busy.add(state.bike_needing(order.need))
  }

  var ranks = List<(Int, Text, Bool)>(), supply = state.loose_parts()
  for id, bike in state.bikes.all().to_map() {
    good = state.parts_on(id).filter(((_, part)) => part.condition == :good)
    needs = state.parts_on(id).filter(((_, part)) => part.condition != :good)
    shop.good[id] = good.map(((_, part)) => part.spec)
    shop.needs[id] = needs.filter(((need, _)) => not claimed.has(need)).map(((_, it)) => it.spec)

    is_short = bike.stage == :in_repair and needs.any(((need, _)) => not met.has(need))
    if bike.stage == :in_repair and bike.decision != :donor {
      ranks.push((needs.size, id, is_short))
    }

    if bike.decision == :donor and bike.stage != :awaiting_inspection { supply.append(good) }
    if bike.decision == :undecided and not busy.has(id) {
      if is_short { shop.repairable.push(id) }
      if bike.stage == :beyond_repair { shop.wrecks.push(id) }
    }
  }

  for (_, id, is_short) in ranks.sorted() {
    shop.in_repair.push(id)
    if is_short { shop.stuck.push(id) }
  }

  shop.on_hand = supply.filter(((id, _)) => not claimed.has(id)).map(((_, part)) => part.spec)
  shop
}

pub fn specs_of(by_bike: Map<Text, List<Spec>>, bikes: [Text]) -> List<Spec> {
  bikes.flat_map(id => by_bike.get(id) else panic("every bike is listed"))
}

// Whether the parts on hand and these donors can finish these bikes together.
pub fn Workshop.can_finish(self, bikes: [Text], donors: [Text]) -> Bool {
  needs = specs_of(@needs, bikes)
  most_met(needs, @on_hand + specs_of(@good, donors)) == needs.size
}

// The bikes that would have no shortage if just these were also approved.
pub fn Workshop.outcome(self, donors: [Text]) -> List<Text> {
  var finished = List<Text>()
  for id in @in_repair {
    if not donors.has(id) and @can_finish(finished + [id], donors) { finished.push(id) }
  }

  finished
}
