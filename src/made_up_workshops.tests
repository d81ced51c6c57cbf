// Workshops that are drawn at random, and written straight into the tables.
import random
import server/saved_state { Tx }
import ./orders
import ./parts { Kind, Measure, Spec }
import ./planning
import ./state { Bike, Decision, Job, Part, State }
import ./steady_plans { expect_steady }

// Few kinds and sizes, so that bikes compete for parts. A need records fewer sizes than a part.
fn any_spec(edit rng: random.Rng, kinds: Int, is_good: Bool) -> Spec {
  var sizes = List<Measure>()
  for name in ["a", "b"] {
    if rng.chance(if is_good { 0.8 } else { 0.3 }) {
      sizes.push(Measure { name, value: "{rng.below(2)}" })
    }
  }

  Spec { kind: Kind.all[rng.below(kinds)], sizes }
}

// About half of them arrive, and not all of those fit.
fn order_some_parts(edit state: State, edit tx: Tx, edit rng: random.Rng) {
  for (need, _) in planning.open_needs(state, planning.bikes_to_repair(state)) {
    if rng.below(8) > 0 { continue }
    id = orders.place(edit state, edit tx, need)
    sizes =
      Map.of(any_spec(edit rng, 1, true).sizes, size => (size.name, parts.SizeText(size.value)))
    if rng.below(2) == 0 { _ = orders.receive(edit state, edit tx, id, sizes, "bin") }
  }

  expect_steady(state)
}

// It has wrecks, keepers, approved donors, loose parts, orders and claimed jobs.
pub fn any_workshop(edit rng: random.Rng, bike_count: Int) -> State {
  var state = State {}, tx = saved_state.fake_tx("ann", Moment.epoch())
  kinds = rng.between(2, 8)
  for _ in 0..bike_count {
    id = tx.new_id()
    state.bikes.insert(id, Bike {
      label: "bike",
      stage: if rng.below(8) == 0 { :beyond_repair } else { :in_repair },
      decision: if rng.below(5) == 0 { Decision.all[rng.below(3)] } else { :undecided },
    })

    for _ in 0..rng.between(2, 8) {
      is_good = rng.below(2) == 0
      state.parts.insert(tx.new_id(), Part {
        spec: any_spec(edit rng, kinds, is_good),
        condition: if is_good { :good } else { :missing },
        place: :on_bike(id),
      })
    }
  }

  for _ in 0..rng.below(bike_count) {
    spec = any_spec(edit rng, kinds, true)
    state.parts.insert(tx.new_id(), Part { spec, condition: :good, place: :in_bin("bin") })
  }

  planning.replan(edit state, edit tx)
  expect_steady(state)
  if rng.below(2) == 0 { order_some_parts(edit state, edit tx, edit rng) }
  for id, job in state.jobs.all().to_map() {
    if rng.below(6) == 0 { state.jobs.put(id, Job { ..job, claimed_by: "ann" }) }
  }

  state
}

// Few prices, so that bikes often tie. Some kinds are free, and some have no price.
pub fn set_any_prices(edit state: State, edit rng: random.Rng) {
  for kind in Kind.all {
    if rng.below(6) > 0 { state.prices.put(kind.name, rng.below(4) * 100) }
  }
}
