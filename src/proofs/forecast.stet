// The terms and lemmas that the proofs of the search use.
part of forecast

// An anchor accepts only its own spare, and a need accepts just the parts that fit it.
spec fn offers_what_fits(shop: Workshop, options: [List<Int>]) -> Bool {
  opaque
  every seeker: Int {
    every target: Int {
      accepts(options, seeker, target)
        == if seeker < shop.spares.size {
          0 <= seeker and target == seeker
        } else {
          shop.fits(target, seeker - shop.spares.size)
        }
    }
  }
}

spec fn groups_needs(shop: Workshop, needs_of: Map<Text, List<Int>>) -> Bool {
  opaque
  every at, need in shop.needs {
    needs_of.get(need.bike) is some(group) and group.has(shop.spares.size + at)
  }
    and every bike, group in needs_of {
      every seeker in group {
        0 <= seeker - shop.spares.size < shop.needs.size
          and shop.needs[seeker - shop.spares.size].bike == bike
      }
    }
}

spec fn groups_spares(shop: Workshop, spares_of: Map<Text, List<Int>>) -> Bool {
  every at, spare in shop.spares { spares_of.get(spare.bike) is some(group) and group.has(at) }
    and every bike, group in spares_of {
      every at in group { 0 <= at < shop.spares.size and shop.spares[at].bike == bike }
    }
}

spec fn no_part() -> Int? { none }

spec fn Search.is_need(self, seeker: Int) -> Bool {
  @shop.spares.size <= seeker < @shop.spares.size + @shop.needs.size
}

// The part that each need has now.
spec fn Search.chosen(self) -> [Int?] { @pairing.target_of[@shop.spares.size..] }

// The needs that have parts are just those of these bikes.
spec fn Search.has_met(self, bikes: [Text]) -> Bool {
  every seeker: Int {
    if @is_need(seeker) {
      @pairing.is_paired(seeker) == bikes.has(@shop.needs[seeker - @shop.spares.size].bike)
    }
  }
}

spec fn Search.meets_the_same_as(self, other: Search) -> Bool {
  every seeker: Int {
    if @is_need(seeker) {
      @pairing.is_paired(seeker) == other.pairing.is_paired(seeker)
    }
  }
}

spec fn Search.has_stripped(self, donors: [Text]) -> Bool {
  every donor: Text { @stripped.has(donor) == donors.has(donor) }
}

// Whether `chosen` meets the needs that are met now and `more`, and strips no others but `donors`.
spec fn Search.meets(self, chosen: [Int?], more: [Int], donors: [Text]) -> Bool {
  @shop.is_allocation(chosen) and every need, choice in chosen {
    if choice is some(part) {
      part >= @shop.spares.size
        or @stripped.has(@shop.spares[part].bike)
        or donors.has(@shop.spares[part].bike)
    } else {
      not @pairing.is_paired(@shop.spares.size + need) and not more.has(@shop.spares.size + need)
    }
  }
}

spec fn Search.needs_donor(self, donor: Str) -> Bool {
  every chosen: List<Int?> {
    if @meets(chosen, [], []) { @shop.takes_from(chosen, donor) }
  }
}

// A spare that's anchored to its donor can't be a need's.
proof fn is_an_allocation(search: Search) { claim search.meets(search.chosen(), [], []) }

proof fn finishes_what_it_met(search: Search, bikes: [Text], donors: [Text]) {
  require search.has_met(bikes),
    every donor: Text {
      if search.stripped.has(donor) { donors.has(donor) }
    }

  claim search.shop.can_finish(bikes, donors)

  is_an_allocation(search)
}

// An allocation becomes a pairing when each spare that it doesn't use is given to its anchor.
proof fn leaves_room(search: Search, chosen: List<Int?>, seekers: [Int]) {
  require search.meets(chosen, seekers, [])
  require every at in 0..search.shop.spares.size { not (seekers.has(at) and chosen.has(at)) }
  claim search.pairing.has_room_for(seekers)

  count = search.shop.spares.size
  other = range_list(0, count).map(at => if chosen.has(at) { no_part() } else { some(at) }) + chosen

  prove search.pairing.makes_room(other, seekers)
}

// The first needs went as far as they could with the parts on hand, and left these dead ends. Those
// that are confined to them take their parts from `chosen`, and no other need has one of those.
proof fn wrecks_still_do(search: Search, is_dead_end: [Bool], chosen: List<Int?>, first: [Int]) {
  require search.shop.is_allocation(chosen),
    every need, choice in chosen {
      if choice is some(part) {
        part >= search.shop.spares.size or search.shop.wrecks.has(search.shop.spares[part].bike)
      } else {
        not first.has(search.shop.spares.size + need)
      }
    }

  require every need in first {
    search.pairing.is_paired(need) or only_accepts(search.pairing.options, need, is_dead_end)
  }

  require is_dead_end.size == search.pairing.seeker_of.size,
    every target, is_dead in is_dead_end {
      if is_dead and search.pairing.seeker_of[target] is some(seeker) and search.is_need(seeker) {
        first.has(seeker) and only_accepts(search.pairing.options, seeker, is_dead_end)
      }
    }

  claim any merged: List<Int?> { search.meets(merged, first, search.shop.wrecks) }

  is_an_allocation(search)
  count = search.shop.spares.size
  merged = range_list(0, chosen.size).map(need => search.merge(need, is_dead_end, chosen, first))
  prove every need, choice in merged {
    if choice is some(part) {
      search.shop.fits(part, need) and accepts(search.pairing.options, count + need, part)
    }
  }

  prove every need, choice in merged {
    if choice is some(part) {
      is_dead_end[part] == search.is_confined(count + need, is_dead_end, first)
    }
  }

  prove pairing.is_one_to_one(merged)
}

spec fn Search.is_confined(self, need: Int, is_dead_end: [Bool], first: [Int]) -> Bool {
  first.has(need) and only_accepts(@pairing.options, need, is_dead_end)
}

spec fn Search.merge(self, need: Int, is_dead_end: [Bool], chosen: [Int?], first: [Int]) -> Int? {
  source = if @is_confined(@shop.spares.size + need, is_dead_end, first) {
    chosen
  } else {
    @chosen()
  }

  if 0 <= need < source.size { source[need] } else { none }
}
