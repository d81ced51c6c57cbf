// Works out which bikes to give up, and which would then be finished. It knows nothing of the
// store, and names each need and part by its position in a list.
//
// All the needs share one Pairing, so no bike loses out because an earlier one took the wrong part.
// A donor that's left whole has an anchor on each of its spares, which is a seeker that accepts no
// other. So the forecast can do without a donor just when its anchors can all be added.
part proofs/forecast

import ./finishing { Workshop }
import ./matching
import ./pairing { accepts, only_accepts, Pairing }

// With the wrecks and `given_up` as donors, `outcome` has the bikes that would have no shortage.
pub data Choice { given_up: List<Text>, outcome: List<Text> }

// `part_for` has the part for each need, if its bike is in the outcome.
pub data Forecast { choice: Choice, part_for: List<Int?> }

// Of two donors that are equally useful, the one whose spares come first is left whole.
pub fn make(shop: Workshop) -> Forecast {
  claim never panics
  claim result.choice.is_allowed(shop)

  // Each need of a bike in the outcome gets a fitting part of its own, from hand or from a donor.
  claim shop.finishes(result.part_for, result.choice.outcome, shop.wrecks + result.choice.given_up)

  var search = Search(shop)
  by_wrecks = search.settle(shop, [])
  choice = search.give_up_bikes(shop, by_wrecks)
  search.share_out(shop, by_wrecks.outcome, choice)
  proof is_an_allocation(search)
  Forecast { choice, part_for: search.pairing.target_of[shop.spares.size..] }
}

// The outcome is what planning would make of these donors, and it needs each bike that's given up.
pub spec fn Choice.is_settled(self, shop: Workshop) -> Bool {
  @outcome == shop.outcome(shop.wrecks + @given_up)
    and shop.can_finish(@outcome, shop.wrecks + @given_up)
    and every donor in @given_up { not shop.can_do_without(donor, @outcome, @given_up) }
}

// It's settled, and gives up no bike unless that finishes more than the wrecks alone would.
pub spec fn Choice.is_allowed(self, shop: Workshop) -> Bool {
  gain = @outcome.size - shop.outcome(shop.wrecks).size
  @is_settled(shop) and shop.may_give_up(@given_up) and gain >= min(@given_up.size, 1)
}

// The targets are the spares and then the parts on hand. The seekers are the anchors and then the
// needs, so a spare and its anchor have the same number.
type Search {
  shop: ProofOnly<Workshop>,
  pairing: Pairing,
  needs_of: Map<Text, List<Int>>,
  spares_of: Map<Text, List<Int>>,
  donor_of: List<Int>,          // each spare's, as a position in `spares_of`
  stripped: Set<Text> = Set(),  // the donors whose spares aren't anchored
}
  claim @pairing.options.size == @shop.spares.size + @shop.needs.size
    and @donor_of.size == @shop.spares.size
  claim offers_what_fits(@shop, @pairing.options)
  claim groups_needs(@shop, @needs_of)
  claim groups_spares(@shop, @spares_of)
  claim every donor in @donor_of { 0 <= donor < @spares_of.size }
  claim every at, spare in @shop.spares { @pairing.is_paired(at) != @stripped.has(spare.bike) }

fn Search.new(shop: Workshop) -> Search {
  claim never panics
  claim identical(result.shop, shop) and result.stripped.is_empty() and result.has_met([])

  Workshop { needs, spares, .. } = shop
  supply = spares.map(spare => spare.spec) + shop.on_hand
  var options = matching.fitting_parts(needs.map(need => need.spec), supply)

  // A need tries the parts on hand first, and then the likeliest donors, so it's moved less often.
  for edit fitting in options { fitting.reverse() }
  prove options.size == needs.size
    and every need, fitting in options { matching.are_what_fits(fitting, supply, needs[need].spec) }

  anchors = List.filled_by(spares.size, at => at)
  var pairing = Pairing(anchors.map(at => List.filled(1, at)) + options, supply.size)
  prove offers_what_fits(shop, pairing.options)
  for at in 0..spares.size {
    invariant every seeker, target in pairing.target_of {
      target == if seeker < at { some(seeker) } else { none }
    }

    pairing.prefer(at, at)
  }

  spares_of = anchors.group_by(at => spares[at].bike)
  seekers = List.filled_by(needs.size, at => spares.size + at)
  needs_of = seekers.group_by(seeker => needs[seeker - spares.size].bike)
  prove groups_spares(shop, spares_of)
  prove groups_needs(shop, needs_of)
  Search {
    shop: proof_only(shop),
    pairing,
    needs_of,
    donor_of: spares.map(spare => spares_of.position(spare.bike) else panic("it has this spare")),
    spares_of,
  }
}

// Adds repairable donors for as long as that gets more bikes finished. Each way of choosing them is
// only a suggestion, since their other parts may let an earlier bike jump in.
fn Search.give_up_bikes(edit self, shop: Workshop, by_wrecks: Choice) -> Choice {
  proved require identical(@shop, shop) and by_wrecks.is_allowed(shop)
  proved require by_wrecks.outcome == shop.outcome(shop.wrecks)
  claim never panics
  claim result.is_allowed(shop)

  pool = shop.stuck.filter(bike => not by_wrecks.outcome.has(bike))
  var best = copy by_wrecks
  loop {
    // First the bikes get turns that cost no other its parts, and then turns that may.
    count = best.outcome.size
    others_last = shop.queue.sorted_by(bike => not best.outcome.has(bike))
    @consider(shop, @donors_for(shop, others_last, best.given_up, pool), edit best)
    in_turn = @donors_for(shop, shop.queue, best.given_up, pool)
    if best.gives_up_all(in_turn) { return best }
    @consider(shop, in_turn, edit best)
    if best.outcome.size == count { @try_one_at_a_time(shop, pool, edit best) }
    if best.outcome.size == count { return best }
  }
}

// One donor that does harm can spoil a whole suggestion. So this looks for donors for each bike by
// itself, and then tries each donor by itself.
fn Search.try_one_at_a_time(edit self, shop: Workshop, pool: [Text], edit best: Choice) {
  proved require identical(@shop, shop) and best.is_allowed(shop) and shop.may_give_up(pool)
  claim never panics
  claim best.is_allowed(shop)

  for bike in shop.queue {
    if best.outcome.has(bike) or best.given_up.has(bike) { continue }
    @consider(shop, @donors_for(shop, (copy best.outcome) + [bike], best.given_up, pool), edit best)
  }

  for donor in reverse pool {
    if best.outcome.has(donor) { continue }
    @consider(shop, (copy best.given_up) + [donor], edit best)
  }
}

// Giving up these bikes becomes the best choice, if that would finish more.
fn Search.consider(edit self, shop: Workshop, bikes: [Text], edit best: Choice) {
  proved require identical(@shop, shop) and best.is_allowed(shop) and shop.may_give_up(bikes)
  claim never panics
  claim best.is_allowed(shop)

  if best.gives_up_all(bikes) { return }
  choice = @settle(shop, bikes)
  if choice.outcome.size > best.outcome.size { best = choice }
}

fn Choice.gives_up_all(self, bikes: [Text]) -> Bool { bikes.all(bike => @given_up.has(bike)) }

// Finishes each of these bikes that it can, in this order, and returns those that it gave up. It
// starts with `given_up`, and takes any more from `pool`.
fn Search.donors_for(
  edit self,
  shop: Workshop,
  turns: [Text],
  given_up: [Text],
  pool: [Text],
) -> List<Text> {
  claim never panics
  claim every donor in result { pool.has(donor) }

  @start_again(shop.wrecks + given_up)
  var unfinished = copy pool
  for bike in turns {
    if @stripped.has(bike) { continue }
    others = unfinished.filter(other => other != bike)
    if @meet(@needs_on([bike]), others) { unfinished = others }
  }

  @spares_of.keys().filter(donor => @stripped.has(donor) and pool.has(donor))
}

// Works out what would come of giving up these bikes. One that turns out not to be needed is left
// whole, and so takes a turn of its own, which may change the outcome.
fn Search.settle(edit self, shop: Workshop, bikes: [Text]) -> Choice {
  proved require identical(@shop, shop)
  claim never panics
  claim result.is_settled(shop) and every donor in result.given_up { bikes.has(donor) }

  var given_up = copy bikes
  loop {
    outcome = @take_turns(shop, given_up)
    proof finishes_what_it_met(self, outcome, shop.wrecks + given_up)
    spec all_stripped = self
    spared = @spare_needless(given_up)
    if spared.is_empty() {
      prove every chosen: List<Int?> {
        if shop.finishes(chosen, outcome, shop.wrecks + given_up) {
          all_stripped.meets(chosen, [], [])
        }
      }

      return Choice { given_up, outcome }
    }

    given_up.retain(donor => not spared.has(donor))
  }
}

// Does what planning would, if the wrecks and these bikes were approved.
fn Search.take_turns(edit self, shop: Workshop, given_up: [Text]) -> List<Text> {
  proved require identical(@shop, shop)
  claim never panics
  claim result == shop.outcome(shop.wrecks + given_up)
  claim @has_met(result) and @has_stripped(shop.wrecks + given_up)

  donors = shop.wrecks + given_up
  @start_again(donors)
  var finished = List<Text>()
  for done, bike in shop.queue {
    invariant @has_met(finished) and @has_stripped(donors)
    invariant finished == shop.finished_in_turn(shop.queue[..done], donors)

    if @stripped.has(bike) { continue }
    spec before = self
    prove if finished.has(bike) { shop.can_finish(finished + [bike], donors) } by {
      finishes_what_it_met(self, finished + [bike], donors)
    }

    needs = @needs_on([bike])
    is_met = @meet(needs, [])
    prove if is_met { shop.can_finish(finished + [bike], donors) } by {
      finishes_what_it_met(self, finished + [bike], donors)
    }

    prove every chosen: List<Int?> {
      if shop.finishes(chosen, finished + [bike], donors) { before.meets(chosen, needs, []) }
    }

    if is_met { finished.push(bike) }
  }

  finished
}

// Leaves whole each of these donors that the others make needless, and returns those.
fn Search.spare_needless(edit self, donors: [Text]) -> List<Text> {
  claim never panics
  claim if result.is_empty() {
    every donor in donors { (old self).needs_donor(donor) }
  }

  var spared = List<Text>()
  for done, donor in donors {
    invariant @meets_the_same_as(old self)
    invariant if spared.is_empty() {
      every other: Text { @stripped.has(other) == (old @stripped).has(other) }
        and every at in 0..done { (old self).needs_donor(donors[at]) }
    }

    if @leave_whole(donor) { spared.push(donor) }
  }

  spared
}

// Meets all of these needs, and strips only as many more of these donors as that takes. If it
// can't, it returns false, and meets none of them.
fn Search.meet(edit self, needs: [Int], donors: [Text]) -> Bool {
  proved require every need in needs { @is_need(need) }
  claim never panics
  claim every need: Int {
    if @is_need(need) {
      @pairing.is_paired(need)
        == if needs.has(need) { result } else { (old @pairing).is_paired(need) }
    }
  }

  claim every donor: Text {
    if @stripped.has(donor) != (old @stripped).has(donor) {
      @stripped.has(donor) and donors.has(donor)
    }
  }

  claim result or every chosen: List<Int?> { not (old self).meets(chosen, needs, donors) }

  unmet = @try_each(needs)
  if unmet.is_empty() { return true }

  whole = @least_useful_first(donors.filter(donor => not @stripped.has(donor)), unmet)
  @strip(whole)
  spec opened = self
  prove every chosen: List<Int?> {
    if (old self).meets(chosen, needs, donors) { opened.pairing.has_room_for(needs) }
  } by {
    leaves_room(opened, chosen, needs)
  }

  is_met = @pairing.add_all(needs)
  for donor in whole { _ = @leave_whole(donor) }

  is_met
}

// Meets as many of these needs as it can with no more donors, in order, and returns the rest.
fn Search.try_each(edit self, needs: [Int]) -> List<Int> {
  proved require every need in needs { @is_need(need) }
  claim never panics
  claim @pairing.keeps_dead_ends_of(old @pairing)
  claim every need in result { needs.has(need) }
  claim every need in needs {
    @pairing.is_paired(need)
      or (result.has(need) and only_accepts(@pairing.options, need, @pairing.is_dead_end))
  }

  claim every seeker: Int {
    if @pairing.is_paired(seeker) != (old @pairing).is_paired(seeker) {
      @pairing.is_paired(seeker) and needs.has(seeker)
    }
  }

  var unmet = List<Int>()
  for need in needs {
    if not @pairing.add(need) { unmet.push(need) }
  }

  unmet
}

// Donors are left whole in this order, so that one is stripped where one will do.
fn Search.least_useful_first(self, donors: [Text], needs: [Int]) -> List<Text> {
  proved require every need in needs { @is_need(need) }
  claim never panics
  claim every donor: Text {
    result.has(donor) == (donors.has(donor) and @spares_of.has(donor))
  }

  var could_meet = List.filled(@spares_of.size, 0), last_counted = List.filled(@spares_of.size, -1)
  for turn, need in needs {
    for target in @pairing.options[need] {
      invariant every donor in 0..@spares_of.size {
        could_meet[donor] - 1 <= last_counted[donor] <= turn
      }

      donor = @donor_of.get(target) else continue  // It's a part on hand.
      if replace(edit last_counted[donor], turn) != turn { could_meet[donor] += 1 }
    }
  }

  positions = donors.filter_map(donor => @spares_of.position(donor))
  positions.sorted_by(at => (could_meet[at], at)).map(at => @spares_of.key_at(at))
}

fn Search.strip(edit self, donors: [Text]) {
  claim never panics
  claim @meets_the_same_as(old self)
  claim every donor: Text {
    @stripped.has(donor) == ((old @stripped).has(donor) or donors.has(donor))
  }

  for done, donor in donors {
    invariant every other: Text {
      @stripped.has(other) == ((old @stripped).has(other) or donors[..done].has(other))
    }

    @pairing.remove_all(@spares_on(donor))
    @stripped.add(donor)
  }
}

// Returns false if the needs that have been met can't all do without this donor.
fn Search.leave_whole(edit self, donor: Str) -> Bool {
  claim never panics
  claim @meets_the_same_as(old self)
  claim every other: Text {
    @stripped.has(other) == ((old @stripped).has(other) and not (result and other == donor))
  }

  claim result or (old self).needs_donor(donor)

  if not @stripped.has(donor) { return true }
  anchors = @spares_on(donor)
  prove every chosen: List<Int?> {
    if @meets(chosen, [], []) and not @shop.takes_from(chosen, donor) {
      @pairing.has_room_for(anchors)
    }
  } by {
    leaves_room(self, chosen, anchors)
  }

  if not @pairing.add_all(anchors) { return false }
  @stripped.swap_remove(donor)
  true
}

// Gives out the parts afresh, now that it's known who gets them. The parts on hand go first, only
// the wrecks that are needed are stripped, and the bikes in `by_wrecks` wait for no other donor.
fn Search.share_out(edit self, shop: Workshop, by_wrecks: [Text], choice: Choice) {
  proved require identical(@shop, shop) and shop.can_finish(by_wrecks, shop.wrecks)
  proved require shop.can_finish(choice.outcome, shop.wrecks + choice.given_up)
  claim never panics
  claim @has_met(choice.outcome)
  claim every donor: Text {
    if @stripped.has(donor) { choice.given_up.has(donor) or shop.wrecks.has(donor) }
  }

  // A bike with no shortage chooses first, so that it's supplied only to free its part for another.
  bikes = choice.outcome.sorted_by(bike => shop.stuck.has(bike))
  (first, needs) = (@needs_on(bikes.filter(bike => by_wrecks.has(bike))), @needs_on(bikes))
  @start_again([])

  _ = @try_each(first)
  spec after_first = self
  _ = @try_each(needs)
  prove every chosen: List<Int?> {
    if shop.finishes(chosen, by_wrecks, shop.wrecks) {
      any merged: List<Int?> { @meets(merged, first, shop.wrecks) }
    }
  } by {
    wrecks_still_do(self, after_first.pairing.is_dead_end, chosen, first)
  }

  if not @meet(first, shop.wrecks) { panic("the wrecks finished these before") }
  @strip(choice.given_up)
  prove every chosen: List<Int?> {
    if shop.finishes(chosen, choice.outcome, shop.wrecks + choice.given_up) {
      @meets(chosen, needs, shop.wrecks)
    }
  }

  if not @meet(needs, shop.wrecks) { panic("the donors finished these before") }
}

// Takes back every need's part, and leaves just these donors stripped.
fn Search.start_again(edit self, donors: [Text]) {
  claim never panics
  claim @has_met([]) and @has_stripped(donors)

  spare_count = @donor_of.size
  needs = List.filled_by(@pairing.options.size - spare_count, at => spare_count + at)
  prove every seeker: Int {
    if @is_need(seeker) { needs[seeker - spare_count] == seeker and needs.has(seeker) }
  }

  @pairing.remove_all(needs)
  others = @stripped.keys().filter(donor => not donors.has(donor))
  for done, donor in others {
    invariant @has_met([]) and every other: Text {
      if @stripped.has(other) { donors.has(other) or others[done..].has(other) }
    }

    spec nothing = range_list(0, @shop.needs.size).map(_ => no_part())
    prove @meets(nothing, [], []) and not @shop.takes_from(nothing, donor)
    _ = @leave_whole(donor)
  }

  @strip(donors)
}

fn Search.needs_on(self, bikes: [Text]) -> List<Int> {
  claim never panics
  claim every need: Int {
    result.has(need) == (@is_need(need) and bikes.has(@shop.needs[need - @shop.spares.size].bike))
  }

  var needs = List<Int>()
  for done, bike in bikes {
    invariant every need: Int {
      needs.has(need)
        == (@is_need(need) and bikes[..done].has(@shop.needs[need - @shop.spares.size].bike))
    }

    if @needs_of.get(bike) is some(found) { needs.extend(found) }
  }

  needs
}

fn Search.spares_on(self, donor: Str) -> List<Int> {
  claim never panics
  claim every at: Int {
    result.has(at) == (0 <= at < @shop.spares.size and @shop.spares[at].bike == donor)
  }

  copy @spares_of.get(donor) else []
}
