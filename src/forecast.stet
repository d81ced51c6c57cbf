// Works out which stuck bikes could be finished, and with parts from which others. It knows nothing
// of the store, and names each need and part by its position in a list.
//
// All the needs share one Pairing, so no bike loses out because an earlier one took the wrong part.
// A donor that's left whole holds on to its spares, by a seeker for each that accepts no other. So
// the forecast can do without a donor just when those seekers can all be added.
part proofs/forecast

import ./finishing { Workshop }
import ./matching
import ./pairing { accepts, only_accepts, Pairing }

// `part_for` has the part for each need, if its bike is finished.
pub data Forecast { finished: List<Text>, part_for: List<Int?> }

// Of two donors that are equally useful, the one whose spares come first is left whole.
pub fn make(shop: Workshop) -> Forecast {
  claim never panics

  // Each bike that the wrecks would finish in its turn is finished.
  claim every bike in shop.finished_by_wrecks(shop.stuck) { result.finished.has(bike) }

  // Each need of a finished bike gets a fitting part of its own.
  claim shop.is_allocation(result.part_for)
  claim every need, choice in result.part_for {
    (choice is not none) == result.finished.has(shop.needs[need].bike)
  }

  // A repairable donor isn't one of the finished bikes, and they couldn't do without it.
  claim every donor: Text {
    if shop.takes_from(result.part_for, donor) and not shop.wrecks.has(donor) {
      not result.finished.has(donor) and result.depends_on(shop, donor)
    }
  }

  var search = Search(shop)
  search.strip(shop.wrecks)
  by_wrecks = search.finish_with_wrecks(shop)
  proof finishes_what_it_met(search, by_wrecks, shop.wrecks)
  finished = search.finish_with_donors(shop, by_wrecks)

  spec settled = search
  search.share_out(shop, by_wrecks, finished)
  forecast = Forecast { finished, part_for: search.pairing.target_of[shop.spares.size..] }
  proof is_an_allocation(search)

  prove every chosen: List<Int?> {
    if forecast.could_be_met_by(shop, chosen) { settled.meets(chosen, [], []) }
  }

  forecast
}

// However its bikes are finished from the parts on hand, the wrecks and its donors, this bike gives
// one of the parts.
pub spec fn Forecast.depends_on(self, shop: Workshop, donor: Str) -> Bool {
  every chosen: List<Int?> {
    if @could_be_met_by(shop, chosen) { shop.takes_from(chosen, donor) }
  }
}

pub spec fn Forecast.could_be_met_by(self, shop: Workshop, chosen: [Int?]) -> Bool {
  shop.is_allocation(chosen) and every need, choice in chosen {
    if choice is some(part) {
      part >= shop.spares.size
        or shop.wrecks.has(shop.spares[part].bike)
        or shop.takes_from(@part_for, shop.spares[part].bike)
    } else {
      not @finished.has(shop.needs[need].bike)
    }
  }
}

// The targets are the spares and then the parts on hand. The seekers are the holds and then the
// needs, so a spare and the hold on it have the same number.
type Search {
  shop: ProofOnly<Workshop>,
  pairing: Pairing,
  needs_of: Map<Text, List<Int>>,
  spares_of: Map<Text, List<Int>>,
  donor_of: List<Int>,          // each spare's, as a position in `spares_of`
  stripped: Set<Text> = Set(),  // the donors that don't hold on to their spares
}
  claim @pairing.options.size == @shop.spares.size + @shop.needs.size
    and @donor_of.size == @shop.spares.size
  claim offers_what_fits(@shop, @pairing.options)
  claim groups_needs(@shop, @needs_of)
  claim groups_spares(@shop, @spares_of)
  claim every donor in @donor_of { 0 <= donor < @spares_of.size }
  claim every at, spare in @shop.spares { @pairing.is_paired(at) != @stripped.has(spare.bike) }

fn Search.new(shop: Workshop) -> Search {
  claim never panics
  claim identical(result.shop, shop) and result.stripped.is_empty() and result.has_met([])

  Workshop { needs, spares, .. } = shop
  supply = spares.map(spare => spare.spec) + shop.on_hand
  var options = matching.fitting_parts(needs.map(need => need.spec), supply)

  // A need tries the parts on hand first, and then the likeliest donors, so it's moved less often.
  for edit fitting in options { fitting.reverse() }
  prove options.size == needs.size
    and every need, fitting in options { matching.are_what_fits(fitting, supply, needs[need].spec) }

  holds = List.filled_by(spares.size, at => at)
  var pairing = Pairing(holds.map(at => List.filled(1, at)) + options, supply.size)
  prove offers_what_fits(shop, pairing.options)
  for at in 0..spares.size {
    invariant every seeker, held in pairing.target_of {
      held == if seeker < at { some(seeker) } else { none }
    }

    pairing.prefer(at, at)
  }

  spares_of = holds.group_by(at => spares[at].bike)
  seekers = List.filled_by(needs.size, at => spares.size + at)
  needs_of = seekers.group_by(seeker => needs[seeker - spares.size].bike)
  prove groups_spares(shop, spares_of)
  prove groups_needs(shop, needs_of)
  Search {
    shop: proof_only(shop),
    pairing,
    needs_of,
    donor_of: spares.map(spare => spares_of.position(spare.bike) else panic("it has this spare")),
    spares_of,
  }
}

// Gives each stuck bike its turn, with only the wrecks stripped. Returns those that it finishes.
fn Search.finish_with_wrecks(edit self, shop: Workshop) -> List<Text> {
  proved require identical(@shop, shop) and @has_met([]) and @has_stripped(shop.wrecks)
  claim never panics
  claim result == shop.finished_by_wrecks(shop.stuck)
  claim @has_met(result)
    and @has_stripped(shop.wrecks)
    and every bike in result { shop.stuck.has(bike) }

  var finished = List<Text>()
  for bike in shop.stuck {
    invariant @has_met(finished)
      and @has_stripped(shop.wrecks)
      and every earlier in finished { shop.stuck.has(earlier) }

    spec before = self
    prove if finished.has(bike) { shop.can_finish(finished + [bike], shop.wrecks) } by {
      finishes_what_it_met(self, finished + [bike], shop.wrecks)
    }

    needs = @needs_on([bike])
    is_met = @meet(needs, [])
    prove if is_met { shop.can_finish(finished + [bike], shop.wrecks) } by {
      finishes_what_it_met(self, finished + [bike], shop.wrecks)
    }

    prove every chosen: List<Int?> {
      if shop.finishes(chosen, finished + [bike], shop.wrecks) { before.meets(chosen, needs, []) }
    }

    if is_met { finished.push(bike) }
  }

  finished
}

// Gives the other stuck bikes their turns, and returns all that are finished. A bike that could be
// repaired is only given up to finish another.
fn Search.finish_with_donors(edit self, shop: Workshop, by_wrecks: [Text]) -> List<Text> {
  proved require identical(@shop, shop) and @has_met(by_wrecks) and @has_stripped(shop.wrecks)
  proved require every bike in by_wrecks { shop.stuck.has(bike) }
  claim never panics
  claim @has_met(result) and @keeps_apart(result) and @needs_every_donor()
  claim every bike in by_wrecks { result.has(bike) }

  var finished = copy by_wrecks, waiting = copy shop.stuck
  while not waiting.is_empty() {
    invariant @has_met(finished) and @keeps_apart(finished) and @needs_every_donor()
    invariant every bike in finished { shop.stuck.has(bike) }
    invariant every bike in waiting { shop.stuck.has(bike) }

    for bike in waiting {
      invariant @has_met(finished) and @keeps_apart(finished)

      if finished.has(bike) or @stripped.has(bike) { continue }
      others = shop.stuck.filter(other => other != bike and not finished.has(other))
      if @meet(@needs_on([bike]), others) { finished.push(bike) }
    }

    // Later donors may do an earlier one's job too. Then it's left whole, and gets a turn of its
    // own. A round that finishes no bike strips none, so it spares none and is the last.
    spared = @spare_needless_donors(shop)
    waiting = shop.stuck.filter(bike => spared.has(bike))
  }

  in_turn = shop.stuck.filter(bike => finished.has(bike))
  prove every bike: Text { in_turn.has(bike) == finished.has(bike) }
  in_turn
}

// Leaves whole each repairable donor that the others make needless, and returns those.
fn Search.spare_needless_donors(edit self, shop: Workshop) -> List<Text> {
  proved require identical(@shop, shop)
  claim never panics
  claim @needs_every_donor() and @meets_the_same_as(old self)
  claim every donor: Text {
    if @stripped.has(donor) != (old @stripped).has(donor) {
      not @stripped.has(donor) and not shop.wrecks.has(donor)
    }
  }

  donors = @given_up(shop)
  var spared = List<Text>()
  for done, donor in donors {
    invariant every other: Text {
      if @stripped.has(other) != (old @stripped).has(other) {
        not @stripped.has(other) and not shop.wrecks.has(other)
      }
    }

    invariant every at in 0..done { not @stripped.has(donors[at]) or @needs_donor(donors[at]) }

    if @leave_whole(donor) { spared.push(donor) }
  }

  spared
}

// Meets all of these needs, and strips only as many more of these donors as that takes. If it
// can't, it returns false, and meets none of them.
fn Search.meet(edit self, needs: [Int], donors: [Text]) -> Bool {
  proved require every need in needs { @is_need(need) }
  claim never panics
  claim every need: Int {
    if @is_need(need) {
      @pairing.is_paired(need)
        == if needs.has(need) { result } else { (old @pairing).is_paired(need) }
    }
  }

  claim every donor: Text {
    if @stripped.has(donor) != (old @stripped).has(donor) {
      @stripped.has(donor) and donors.has(donor)
    }
  }

  claim result or every chosen: List<Int?> { not (old self).meets(chosen, needs, donors) }

  unmet = @try_each(needs)
  if unmet.is_empty() { return true }

  whole = @least_useful_first(donors.filter(donor => not @stripped.has(donor)), unmet)
  @strip(whole)
  spec opened = self
  prove every chosen: List<Int?> {
    if (old self).meets(chosen, needs, donors) { opened.pairing.has_room_for(needs) }
  } by {
    leaves_room(opened, chosen, needs)
  }

  is_met = @pairing.add_all(needs)
  for donor in whole { _ = @leave_whole(donor) }

  is_met
}

// Meets as many of these needs as it can with no more donors, in order, and returns the rest.
fn Search.try_each(edit self, needs: [Int]) -> List<Int> {
  proved require every need in needs { @is_need(need) }
  claim never panics
  claim @pairing.keeps_dead_ends_of(old @pairing)
  claim every need in result { needs.has(need) }
  claim every need in needs {
    @pairing.is_paired(need)
      or (result.has(need) and only_accepts(@pairing.options, need, @pairing.is_dead_end))
  }

  claim every seeker: Int {
    if @pairing.is_paired(seeker) != (old @pairing).is_paired(seeker) {
      @pairing.is_paired(seeker) and needs.has(seeker)
    }
  }

  var unmet = List<Int>()
  for need in needs {
    if not @pairing.add(need) { unmet.push(need) }
  }

  unmet
}

// Donors are left whole in this order, so that one is stripped where one will do.
fn Search.least_useful_first(self, donors: [Text], needs: [Int]) -> List<Text> {
  proved require every need in needs { @is_need(need) }
  claim never panics
  claim every donor: Text {
    result.has(donor) == (donors.has(donor) and @spares_of.has(donor))
  }

  var could_meet = List.filled(@spares_of.size, 0), last_counted = List.filled(@spares_of.size, -1)
  for turn, need in needs {
    for target in @pairing.options[need] {
      invariant every donor in 0..@spares_of.size {
        could_meet[donor] - 1 <= last_counted[donor] <= turn
      }

      donor = @donor_of.get(target) else continue  // It's a part on hand.
      if replace(edit last_counted[donor], turn) != turn { could_meet[donor] += 1 }
    }
  }

  positions = donors.filter_map(donor => @spares_of.position(donor))
  positions.sorted_by(at => (could_meet[at], at)).map(at => @spares_of.key_at(at))
}

// The stripped donors that could have been repaired, in the order of their spares.
fn Search.given_up(self, shop: Workshop) -> List<Text> {
  claim never panics
  claim every donor: Text {
    result.has(donor)
      == (@spares_of.has(donor) and @stripped.has(donor) and not shop.wrecks.has(donor))
  }

  @spares_of.keys().filter(donor => @stripped.has(donor) and not shop.wrecks.has(donor))
}

fn Search.strip(edit self, donors: [Text]) {
  claim never panics
  claim @meets_the_same_as(old self)
  claim every donor: Text {
    @stripped.has(donor) == ((old @stripped).has(donor) or donors.has(donor))
  }

  for done, donor in donors {
    invariant every other: Text {
      @stripped.has(other) == ((old @stripped).has(other) or donors[..done].has(other))
    }

    @pairing.remove_all(@spares_on(donor))
    @stripped.add(donor)
  }
}

// Returns false if the needs that have been met can't all do without this donor.
fn Search.leave_whole(edit self, donor: Str) -> Bool {
  claim never panics
  claim @meets_the_same_as(old self)
  claim every other: Text {
    @stripped.has(other) == ((old @stripped).has(other) and not (result and other == donor))
  }

  claim result or (old self).needs_donor(donor)

  if not @stripped.has(donor) { return true }
  holds = @spares_on(donor)
  prove every chosen: List<Int?> {
    if @meets(chosen, [], []) and not @shop.takes_from(chosen, donor) {
      @pairing.has_room_for(holds)
    }
  } by {
    leaves_room(self, chosen, holds)
  }

  if not @pairing.add_all(holds) { return false }
  @stripped.swap_remove(donor)
  true
}

// Gives out the parts afresh, now that it's known who gets them. The parts on hand go first, only
// the wrecks that are needed are stripped, and the bikes in `by_wrecks` wait for no other donor.
fn Search.share_out(edit self, shop: Workshop, by_wrecks: [Text], finished: [Text]) {
  proved require identical(@shop, shop)
    and @has_met(finished)
    and shop.can_finish(by_wrecks, shop.wrecks)
  proved require every bike in by_wrecks { finished.has(bike) }
  claim never panics
  claim @has_met(finished)
  claim every donor: Text {
    if @stripped.has(donor) { (old @stripped).has(donor) or shop.wrecks.has(donor) }
  }

  (first, needs) = (@needs_on(by_wrecks), @needs_on(finished))
  given_up = @given_up(shop)
  proof is_an_allocation(self)
  @pairing.remove_all(needs)
  @leave_all_whole()

  _ = @try_each(first)
  spec after_first = self
  _ = @try_each(needs)
  prove every chosen: List<Int?> {
    if shop.finishes(chosen, by_wrecks, shop.wrecks) {
      any merged: List<Int?> { @meets(merged, first, shop.wrecks) }
    }
  } by {
    wrecks_still_do(self, after_first.pairing.is_dead_end, chosen, first)
  }

  if not @meet(first, shop.wrecks) { panic("the wrecks finished these before") }
  @strip(given_up)
  prove @meets((old self).chosen(), needs, shop.wrecks)
  if not @meet(needs, shop.wrecks) { panic("the donors finished these before") }
}

fn Search.leave_all_whole(edit self) {
  proved require @has_met([])
  claim never panics
  claim @has_met([]) and @has_stripped([])

  donors = @stripped.keys()
  for done, donor in donors {
    invariant every other: Text {
      if @stripped.has(other) { donors[done..].has(other) }
    }

    spec nothing = range_list(0, @shop.needs.size).map(_ => no_part())
    prove @meets(nothing, [], []) and not @shop.takes_from(nothing, donor)
    _ = @leave_whole(donor)
  }
}

fn Search.needs_on(self, bikes: [Text]) -> List<Int> {
  claim never panics
  claim every need: Int {
    result.has(need) == (@is_need(need) and bikes.has(@shop.needs[need - @shop.spares.size].bike))
  }

  var needs = List<Int>()
  for done, bike in bikes {
    invariant every need: Int {
      needs.has(need)
        == (@is_need(need) and bikes[..done].has(@shop.needs[need - @shop.spares.size].bike))
    }

    if @needs_of.get(bike) is some(found) { needs.extend(found) }
  }

  needs
}

fn Search.spares_on(self, donor: Str) -> List<Int> {
  claim never panics
  claim every at: Int {
    result.has(at) == (0 <= at < @shop.spares.size and @shop.spares[at].bike == donor)
  }

  copy @spares_of.get(donor) else []
}
