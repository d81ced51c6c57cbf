// What the claim about proposals means, and the lemma that proves it.
part of proposals

// Rule 7 in NOTES.md, as far as the forecast goes.
spec fn keeps_the_rules(shop: Workshop, advice: Advice, donors: [Text]) -> Bool {
  outcome = shop.outcome(donors)
  advice.would_finish == outcome.filter(bike => shop.stuck.has(bike))
    and advice.would_stall
      == shop.queue.filter(bike => not shop.stuck.has(bike) and not outcome.has(bike))
    and are_worth_stripping(shop, donors)
}

spec fn are_worth_stripping(shop: Workshop, donors: [Text]) -> Bool {
  (outcome, by_wrecks) = (shop.outcome(donors), shop.outcome(shop.wrecks))
  shop.can_finish(outcome, donors) and every donor in donors {
    not by_wrecks.has(donor)
      and if not shop.wrecks.has(donor) {
        shop.stuck.has(donor)
          and outcome.size > by_wrecks.size
          and not shop.can_finish(outcome, shop.wrecks + donors.filter(other => other != donor))
      }
  }
}

// The forecast counts on all of the wrecks, but needs only those that it takes parts from.
proof fn has_the_forecast_outcome(shop: Workshop, made: Forecast, donors: [Text]) {
  require made.choice.is_allowed(shop)
  require shop.finishes(made.part_for, made.choice.outcome, shop.wrecks + made.choice.given_up)
  require every bike in shop.queue { not shop.wrecks.has(bike) }
  require every donor: Text {
    donors.has(donor) == shop.takes_from(made.part_for, donor)
      or (donors.has(donor) and shop.wrecks.has(donor))
  }

  claim shop.outcome(donors) == made.choice.outcome and are_worth_stripping(shop, donors)

  (given_up, outcome) = (made.choice.given_up, made.choice.outcome)

  // The repairable donors are just the bikes that were given up, since each of those is needed.
  prove every donor in given_up { donors.has(donor) }
  prove every donor in donors { shop.wrecks.has(donor) or given_up.has(donor) }
  finishing.has_same_outcome(shop, shop.queue, donors, shop.wrecks + given_up)
  prove every donor in donors {
    if not shop.wrecks.has(donor) {
      not shop.can_finish(outcome, shop.wrecks + donors.filter(other => other != donor))
    }
  } by {
    prove every other_way: List<Int?> {
      if shop.finishes(other_way, outcome, shop.wrecks + donors.filter(other => other != donor)) {
        shop.finishes(other_way, outcome, shop.wrecks + given_up)
          and not shop.takes_from(other_way, donor)
      }
    }
  }
}
