// What the forecast is given, and what it means in NOTES.md for bikes to be finished together.
import ./pairing { is_one_to_one }
import ./parts { Spec }

pub data Need { id: Text, spec: Spec, bike: Text }

// A good part on a bike that may be proposed. `rank` is that bike's position in `candidates`.
pub data Spare { id: Text, spec: Spec, bike: Text, rank: Int }

// Needs are known by their positions, and parts by theirs among the spares and then those on hand.
pub data Workshop {
  queue: List<Text>,       // the bikes in repair, donors aside, in the order of their turns
  stuck: List<Text>,       // those of them that have a shortage now
  candidates: List<Text>,  // the bikes that may be proposed, closest to riding out first
  wrecks: List<Text>,      // those of them that have an unsound frame
  needs: List<Need>,
  spares: List<Spare>,
  on_hand: List<Spec>,
}

// Sets a spare aside for the need that has this id.
pub data Pick { need: Text, spare: Int }

// Whether the parts on hand and these donors can finish these bikes together.
pub spec fn Workshop.can_finish(self, bikes: [Text], donors: [Text]) -> Bool {
  any chosen: List<Int?> { @finishes(chosen, bikes, donors) }
}

pub spec fn Workshop.finishes(self, chosen: [Int?], bikes: [Text], donors: [Text]) -> Bool {
  @is_allocation(chosen) and every need, choice in chosen {
    if choice is some(part) {
      part >= @spares.size or donors.has(@spares[part].bike)
    } else {
      not bikes.has(@needs[need].bike)
    }
  }
}

// Each need gets a fitting part of its own, or none.
pub spec fn Workshop.is_allocation(self, chosen: [Int?]) -> Bool {
  chosen.size == @needs.size and is_one_to_one(chosen) and every need, choice in chosen {
    if choice is some(part) { @fits(part, need) }
  }
}

pub spec fn Workshop.fits(self, part: Int, need: Int) -> Bool {
  0 <= need < @needs.size
    and 0 <= part < @spares.size + @on_hand.size
    and parts.fits(
      if part < @spares.size { @spares[part].spec } else { @on_hand[part - @spares.size] },
      @needs[need].spec,
    )
}

// The bikes that would have no shortage if just these donors were also approved.
pub spec fn Workshop.outcome(self, donors: [Text]) -> [Text] { @finished_in_turn(@queue, donors) }

// Each bike is finished if it can be, together with those before it that were.
pub spec fn Workshop.finished_in_turn(self, turns: [Text], donors: [Text]) -> [Text] {
  claim every bike in result { turns.has(bike) and not donors.has(bike) }

  bike = turns.last() else return []
  earlier = @finished_in_turn(turns[..turns.size - 1], donors)
  is_finished = not donors.has(bike) and @can_finish(earlier + [bike], donors)
  if is_finished { earlier + [bike] } else { earlier }
}

// Whether these bikes are all stuck, and the wrecks alone would finish none of them.
pub spec fn Workshop.may_give_up(self, bikes: [Text]) -> Bool {
  every bike in bikes { @stuck.has(bike) and not @outcome(@wrecks).has(bike) }
}

// Whether these bikes could be finished from the wrecks and the other donors.
pub spec fn Workshop.can_do_without(self, donor: Str, bikes: [Text], donors: [Text]) -> Bool {
  any chosen: List<Int?> {
    @finishes(chosen, bikes, @wrecks + donors) and not @takes_from(chosen, donor)
  }
}

// Whether any need gets a spare from this bike.
pub spec fn Workshop.takes_from(self, chosen: [Int?], donor: Str) -> Bool {
  any choice in chosen {
    choice is some(part) and 0 <= part < @spares.size and @spares[part].bike == donor
  }
}

// Whether any of these picks is a spare from this bike.
pub spec fn Workshop.draws_on(self, picks: [Pick], donor: Str) -> Bool {
  any pick in picks {
    0 <= pick.spare < @spares.size and @spares[pick.spare].bike == donor
  }
}

// Leaving out donors changes no outcome that can do without them, unless they'd take turns.
pub proof fn has_same_outcome(shop: Workshop, turns: [Text], fewer: [Text], donors: [Text]) {
  require every donor in fewer { donors.has(donor) }
  require every bike in turns { fewer.has(bike) or not donors.has(bike) }
  require shop.can_finish(shop.finished_in_turn(turns, donors), fewer)
  claim shop.finished_in_turn(turns, fewer) == shop.finished_in_turn(turns, donors)

  if turns.last() is some(bike) {
    earlier = shop.finished_in_turn(turns[..turns.size - 1], donors)
    has_same_outcome(shop, turns[..turns.size - 1], fewer, donors)
    prove if shop.can_finish(earlier + [bike], fewer) { shop.can_finish(earlier + [bike], donors) }
  }
}
