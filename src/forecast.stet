// Works out which stuck bikes could be finished, and with parts from which others. It knows nothing
// of the store, and names each need and part by its position in a list.
//
// All the needs share one Pairing, so no bike loses out because an earlier one took the wrong part.
// A donor that's left whole holds on to its spares, by a seeker for each that accepts no other. So
// the forecast can do without a donor just when those seekers can all be added.
import ./matching { Need }
import ./pairing { Pairing }
import ./parts { Spec }

// A good part on a bike that may be proposed.
pub data Spare { spec: Spec, bike: Text }

// `spare_for` has the spare for each need, if its bike is finished and it gets no part on hand.
pub data Forecast { finished: List<Text>, spare_for: List<Int?> }

// Bikes have their turns in the order of their needs. Of two donors that are equally useful, the
// one whose spares come first is left whole.
pub fn make(needs: [Need], on_hand: [Spec], spares: [Spare], wrecks: [Text]) -> Forecast {
  var search = Search(needs, on_hand, spares)
  stuck = search.needs_of.keys()

  search.strip(wrecks)
  by_wrecks = stuck.filter(bike => search.meet(search.needs_of[bike], []))

  // A bike that could be repaired is only given up to finish another.
  var finished = Set.of(by_wrecks), waiting = copy stuck
  while not waiting.is_empty() {
    for bike in waiting {
      if finished.has(bike) or search.stripped.has(bike) { continue }
      others = stuck.filter(other => other != bike and not finished.has(other))
      if search.meet(search.needs_of[bike], others) { finished.add(bike) }
    }

    // Later donors may do an earlier one's job too. Then it's left whole, and gets a turn of its
    // own. A round that finishes no bike strips none, so it spares none and is the last.
    spared = search.given_up(wrecks).filter(donor => search.leave_whole(donor))
    waiting = stuck.filter(bike => spared.has(bike))
  }

  in_turn = stuck.filter(bike => finished.has(bike))
  search.share_out(by_wrecks, in_turn, wrecks)
  Forecast { finished: in_turn, spare_for: search.spare_for_each_need() }
}

// The targets are the spares and then the parts on hand. The seekers are the holds and then the
// needs, so a spare and the hold on it have the same number.
type Search {
  pairing: Pairing,
  needs_of: Map<Text, List<Int>>,
  spares_of: Map<Text, List<Int>>,
  donor_of: List<Int>,          // each spare's, as a position in `spares_of`
  stripped: Set<Text> = Set(),  // the donors that don't hold on to their spares
}

fn Search.new(needs: [Need], on_hand: [Spec], spares: [Spare]) -> Search {
  supply = spares.map(spare => spare.spec) + on_hand
  var options = matching.fitting_parts(needs.map(need => need.spec), supply)

  // A need tries the parts on hand first, and then the likeliest donors, so it's moved less often.
  for edit fitting in options { fitting.reverse() }

  holds = List.filled_by(spares.size, at => at)
  var pairing = Pairing(holds.map(at => List.filled(1, at)) + options, supply.size)
  for at in holds { pairing.prefer(at, at) }

  spares_of = holds.group_by(at => spares[at].bike)
  seekers = List.filled_by(needs.size, at => spares.size + at)
  Search {
    pairing,
    needs_of: seekers.group_by(seeker => needs[seeker - spares.size].bike),
    donor_of: spares.map(spare => spares_of.position(spare.bike) else panic("it has this spare")),
    spares_of,
  }
}

// Meets all of these needs, and strips only as many more of these donors as that takes. If it
// can't, it returns false, and meets none of them.
fn Search.meet(edit self, needs: [Int], donors: [Text]) -> Bool {
  unmet = needs.filter(need => not @pairing.add(need))
  if unmet.is_empty() { return true }

  whole = @least_useful_first(donors.filter(donor => not @stripped.has(donor)), unmet)
  @strip(whole)
  is_met = @pairing.add_all(needs)
  for donor in whole { _ = @leave_whole(donor) }
  is_met
}

// Donors are left whole in this order, so that one is stripped where one will do.
fn Search.least_useful_first(self, donors: [Text], needs: [Int]) -> List<Text> {
  var could_meet = List.filled(@spares_of.size, 0)
  for need in needs {
    var able = @pairing.options[need].filter(at => @is_spare(at)).map(at => @donor_of[at])
    able.dedup()
    for donor in able { could_meet[donor] += 1 }
  }

  positions = donors.filter_map(donor => @spares_of.position(donor))
  positions.sorted_by(at => (could_meet[at], at)).map(at => @spares_of.key_at(at))
}

// The stripped donors that could have been repaired, in the order of their spares.
fn Search.given_up(self, wrecks: [Text]) -> List<Text> {
  @spares_of.keys().filter(donor => @stripped.has(donor) and not wrecks.has(donor))
}

fn Search.strip(edit self, donors: [Text]) {
  for donor in donors {
    @pairing.remove_all(@spares_of.get(donor) else continue)
    @stripped.add(donor)
  }
}

// Returns false if the needs that have been met can't all do without this donor.
fn Search.leave_whole(edit self, donor: Str) -> Bool {
  if not @pairing.add_all(@spares_of[donor]) { return false }
  @stripped.swap_remove(donor)
  true
}

// Gives out the parts afresh, now that it's known who gets them. The parts on hand go first, only
// the wrecks that are needed are stripped, and the bikes in `by_wrecks` wait for no other donor.
fn Search.share_out(edit self, by_wrecks: [Text], finished: [Text], wrecks: [Text]) {
  first = by_wrecks.flat_map(bike => @needs_of[bike])
  needs = finished.flat_map(bike => @needs_of[bike])
  given_up = @given_up(wrecks)
  @pairing.remove_all(needs)
  for donor in @stripped.keys() { _ = @leave_whole(donor) }

  for need in first + needs { _ = @pairing.add(need) }
  if not @meet(first, wrecks) { panic("the wrecks finished these before") }
  @strip(given_up)
  if not @meet(needs, wrecks) { panic("the donors finished these before") }
}

fn Search.is_spare(self, target: Int) -> Bool { target < @donor_of.size }

fn Search.spare_for_each_need(self) -> List<Int?> {
  @pairing.target_of[@donor_of.size..].map(target => {
    if target is some(at) and @is_spare(at) { at } else { none }
  })
}
