// What the forecast is given, and what it means in NOTES.md for bikes to be finished together.
import ./matching { Need }
import ./pairing { is_one_to_one }
import ./parts { Spec }

// A good part on a bike that may be proposed.
pub data Spare { spec: Spec, bike: Text }

// Needs are known by their positions, and parts by theirs among the spares and then those on hand.
pub data Workshop {
  stuck: List<Text>,  // in the order of their turns
  needs: List<Need>,
  spares: List<Spare>,
  on_hand: List<Spec>,
  wrecks: List<Text>,
}

// Whether the parts on hand and these donors can finish these bikes together.
pub spec fn Workshop.can_finish(self, bikes: [Text], donors: [Text]) -> Bool {
  any chosen: List<Int?> { @finishes(chosen, bikes, donors) }
}

pub spec fn Workshop.finishes(self, chosen: [Int?], bikes: [Text], donors: [Text]) -> Bool {
  @is_allocation(chosen) and every need, choice in chosen {
    if choice is some(part) {
      part >= @spares.size or donors.has(@spares[part].bike)
    } else {
      not bikes.has(@needs[need].bike)
    }
  }
}

// Each need gets a fitting part of its own, or none.
pub spec fn Workshop.is_allocation(self, chosen: [Int?]) -> Bool {
  chosen.size == @needs.size and is_one_to_one(chosen) and every need, choice in chosen {
    if choice is some(part) { @fits(part, need) }
  }
}

pub spec fn Workshop.fits(self, part: Int, need: Int) -> Bool {
  0 <= need < @needs.size
    and 0 <= part < @spares.size + @on_hand.size
    and parts.fits(
      if part < @spares.size { @spares[part].spec } else { @on_hand[part - @spares.size] },
      @needs[need].spec,
    )
}

// Those of these bikes that the wrecks would finish, when they take their turns in this order.
pub spec fn Workshop.finished_by_wrecks(self, turns: [Text]) -> [Text] {
  claim every bike in result { turns.has(bike) }

  bike = turns.last() else return []
  earlier = @finished_by_wrecks(turns[..turns.size - 1])
  if @can_finish(earlier + [bike], @wrecks) { earlier + [bike] } else { earlier }
}

// Whether any need gets a spare from this bike.
pub spec fn Workshop.takes_from(self, chosen: [Int?], donor: Str) -> Bool {
  any choice in chosen {
    choice is some(part) and 0 <= part < @spares.size and @spares[part].bike == donor
  }
}
