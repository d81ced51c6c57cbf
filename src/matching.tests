import random
import ./parts { Measure }

// A chain with a size named by each letter.
fn chain(letters: Str) -> Spec {
  Spec { kind: :chain, sizes: letters.char_list().map(c => Measure { name: "{c}", value: "1" }) }
}

fn need(bike: Str, letters: Str) -> Need { Need { spec: chain(letters), bike } }
fn loose(letters: Str) -> Offer { Offer { spec: chain(letters), is_loose: true } }
fn on_donor(letters: Str) -> Offer { Offer { spec: chain(letters), is_loose: false } }

test "loose stock is shared out so that nothing has to be stripped" {
  needs = [need("red", "a"), need("blue", "ab")]
  expect assign(needs, [on_donor("ab"), loose("ab"), loose("a")]) == [some(2), some(1)]
}

test "a scarce part goes to the first bike that it would finish" {
  needs = [need("stuck", "a"), need("stuck", "z"), need("red", "a"), need("blue", "a")]
  expect assign(needs, [loose("a")]) == [none, none, some(0), none]
}

test "a promise is kept, unless it would strip a donor for nothing" {
  promised = [Need { ..need("red", "a"), promised: 1 }]
  expect assign(promised, [loose("a"), loose("a")]) == [some(1)]
  expect assign(promised, [on_donor("a"), on_donor("a")]) == [some(1)]
  expect assign(promised, [loose("a"), on_donor("a")]) == [some(0)]
}

test "a removal gives way to a new loose part, but not to one that's promised" {
  red = Need { ..need("red", "b"), promised: 0 }
  expect assign([red, need("blue", "")], [on_donor("b"), loose("b")]) == [some(1), some(0)]

  needs = [red, need("blue", ""), Need { ..need("blue", ""), promised: 1 }]
  offers = [on_donor("b"), loose("b")]
  both_stuck = needs[..] + [need("red", "z"), need("blue", "z")]
  expect assign(both_stuck, offers) == [some(0), none, some(1), none, none]

  // Unless its own bike could roll, and the other couldn't.
  expect assign(needs, offers) == [some(1), some(0), none]
}

test "the stuck bike whose turn is last is the one that goes without" {
  needs = [
    need("blue", ""),
    need("red", "a"),
    need("red", "z"),
    need("pink", "a"),
    need("pink", "z"),
  ]
  expect assign(needs, [loose("a"), loose("a"), on_donor("b")]).map(it => it is not none)
    == [true, true, false, false, false]
}

test "what's left goes to the earlier bike, however the needs are listed" {
  (blue, red, green) = (need("blue", ""), need("red", ""), need("green", ""))
  needs = [blue, need("green", "a"), blue, red, green, red]
  expect assign(needs, [loose("a"), on_donor(""), on_donor("")])
    == [some(0), none, some(1), none, some(2), none]
}

// Red's part fits only Blue, whose own part fits Green.
test "a stuck bike may keep a loose part that would only help by a swap, but can't take one" {
  (blue, green, red) = (need("blue", "a"), need("green", "c"), need("red", "b"))
  offers = [loose("ab"), loose("ac"), on_donor("c")]
  expect assign(
    [Need { ..blue, promised: 1 }, green, Need { ..red, promised: 0 }, need("red", "z")],
    offers,
  ) == [some(1), some(2), some(0), none]
  expect assign(
    [Need { ..blue, promised: 0 }, Need { ..green, promised: 1 }, red, need("red", "z")],
    offers,
  ) == [some(0), some(1), none, none]
}

// Sizes are the bits of a mask here, so that the model below shares nothing with `fits`.
type Mask = u8 where it < 8
type Bike = red | blue | green

fn letters_of(mask: Mask) -> Text { ["", "a", "b", "ab", "c", "ac", "bc", "abc"][mask] }

// Tries every way to meet the needs, and returns the most that can be met, and then the most of
// those from loose stock.
fn best(wanted: [(Bike, Mask)], stock: [(Mask, Bool)], used: u32) -> (Int, Int) {
  (_, mask) = wanted.first() else return (0, 0)
  var most = best(wanted[1..], stock, used)
  for at, (has, is_loose) in stock {
    if (used & (1 << at)) != 0 or (has & mask) != mask { continue }
    (count, from_bins) = best(wanted[1..], stock, used | (1 << at))
    score = (count + 1, from_bins + if is_loose { 1 } else { 0 })
    if score > most { most = score }
  }

  most
}

test "the assignment is as good as the best of all" (
  all_wanted: [(Bike, Mask); 6],
  all_stock: [(Mask, Bool); 6],
  counts: (Mask, Mask),
  promises: [Mask; 6],
) {
  (wanted, stock) = (all_wanted.first_items(counts.0), all_stock.first_items(counts.1))
  offers = stock.map(((mask, is_loose)) => Offer { spec: chain(letters_of(mask)), is_loose })
  var needs = wanted.map(((bike, mask)) => need(bike.name, letters_of(mask)))
  for at in 0..needs.size {
    if promises[at] < stock.size { needs[at].promised = Int(promises[at]) }
  }

  (asked, chosen) = (copy needs, assign(needs, offers))
  var used = Set<Int>()
  for at, choice in chosen {
    needs[at].promised = choice
    offer = choice else continue
    expect used.add(offer)
    expect (stock[offer].0 & wanted[at].1) == wanted[at].1
  }

  // Needs go unmet only for the sake of a bike that could roll, which the last test looks into.
  (most, from_bins) = best(wanted, stock, 0)
  expect used.count(offer => stock[offer].1) == from_bins
  expect used.size == most or ways_to_delay(asked, offers, chosen).any(way => met(way) == most)
  expect assign(needs, offers) == chosen  // Planning again changes nothing.
}

// Every way to give the needs after `so_far` a fitting part of their own, or none.
fn all_ways(needs: [Need], offers: [Offer], so_far: [Int?]) -> List<List<Int?>> {
  next = needs.get(so_far.size) else return [copy so_far]
  var ways = all_ways(needs, offers, so_far + [none])
  for at, offer in offers {
    if so_far.has(at) or not would_do(offer, next) { continue }
    ways.append(all_ways(needs, offers, so_far + [some(at)]))
  }

  ways
}

fn is_from_bins(offers: [Offer], choice: Int?) -> Bool {
  choice is some(at) and offers[at].is_loose
}

// Whether `other` gives each bike as many parts as `chosen` does, and strips no more.
fn is_as_good(needs: [Need], offers: [Offer], other: [Int?], chosen: [Int?]) -> Bool {
  var gain = Map<Text, Int>()
  for at, one in needs {
    if other[at] is not none { gain.get_or_insert(one.bike, 0) += 1 }
    if chosen[at] is not none { gain.get_or_insert(one.bike, 0) -= 1 }
  }

  gain.all((_, parts) => parts >= 0)
    and other.count(it => is_from_bins(offers, it)) >= chosen.count(it => is_from_bins(offers, it))
}

// The needs that were promised a part on a donor, and get a loose one instead.
fn spared_a_wait(needs: [Need], offers: [Offer], way: [Int?]) -> Set<Int> {
  everyone = List.filled_by(needs.size, at => at)
  Set.of(everyone.filter(at => {
    needs[at].promised is some(was) and not offers[was].is_loose and is_from_bins(offers, way[at])
  }))
}

fn promises_kept(needs: [Need], way: [Int?]) -> Set<Int> {
  everyone = List.filled_by(needs.size, at => at)
  Set.of(everyone.filter(at => way[at] is not none and way[at] == needs[at].promised))
}

fn is_stuck(needs: [Need], way: [Int?], need: Int) -> Bool {
  List
    .filled_by(needs.size, at => at)
    .any(at => needs[at].bike == needs[need].bike and way[at] is none)
}

fn met(way: [Int?]) -> Int { way.count(choice => choice is not none) }

// The pairs of a need that waits for a removal though its bike has no shortage, and a loose part
// that a stuck bike gets.
fn waits(needs: [Need], offers: [Offer], way: [Int?]) -> List<(Need, Offer)> {
  var pairs = List<(Need, Offer)>()
  for at, waiting in needs {
    if is_stuck(needs, way, at) or is_from_bins(offers, way[at]) { continue }
    for other, choice in way {
      if choice is some(taken) and offers[taken].is_loose and is_stuck(needs, way, other) {
        pairs.push((waiting, offers[taken]))
      }
    }
  }

  pairs
}

// Every way to finish the same bikes as `chosen` does.
fn rivals(needs: [Need], offers: [Offer], chosen: [Int?]) -> List<List<Int?>> {
  everyone = List.filled_by(needs.size, at => at)
  finished = everyone.filter(at => not is_stuck(needs, chosen, at))
  all_ways(needs, offers, []).filter(way => finished.all(at => way[at] is not none))
}

// Those in which such a part would do for such a need, or the need has lost its fitting.
fn ways_to_delay(needs: [Need], offers: [Offer], chosen: [Int?]) -> List<List<Int?>> {
  rivals(needs, offers, chosen).filter(way => {
    waits(needs, offers, way)
      .any(((one, part)) => would_do(part, one) or is_from_bins(offers, one.promised))
  })
}

// How many loose parts go to bikes with no shortage.
fn head_start(needs: [Need], offers: [Offer], way: [Int?]) -> Int {
  List
    .filled_by(needs.size, at => at)
    .count(at => is_from_bins(offers, way[at]) and not is_stuck(needs, way, at))
}

fn would_do(offer: Offer, need: Need) -> Bool {
  need.spec.sizes.all(size => offer.spec.sizes.has(size))
}

// Up to five needs and six offers, with any promises that could have been made.
fn any_contest(edit rng: random.Rng) -> (List<Need>, List<Offer>) {
  offers = List.filled_by(rng.between(1, 6), _ => Offer {
    spec: chain(letters_of(Mask(rng.below(8)))),
    is_loose: rng.chance(0.5),
  })

  bikes = List.filled_by(rng.between(1, 5), _ => rng.below(4)).sorted()
  var needs = bikes.map(bike => need("{bike}", ["", "", "a", "b", "c"][rng.below(5)]))
  earlier = all_ways(needs, offers, [])
  for at, promise in earlier[rng.below(earlier.size)] { needs[at].promised = promise }

  (needs, offers)
}

test "no bike that could roll waits while a stuck one has a loose part that would do" (seed: u64) {
  var rng = random.new(seed)
  for _ in 0..20 {
    (needs, offers) = any_contest(edit rng)
    chosen = assign(needs, offers)
    expect not waits(needs, offers, chosen).any(((one, part)) => would_do(part, one))

    // Planning again changes nothing.
    expect assign(
      List.filled_by(needs.size, at => Need { ..needs[at], promised: chosen[at] }),
      offers,
    ) == chosen
  }
}

test "no promise is broken that could have been kept at no cost" (seed: u64) {
  var rng = random.new(seed)
  for _ in 0..20 {
    (needs, offers) = any_contest(edit rng)
    chosen = assign(needs, offers)
    kept = promises_kept(needs, chosen)
    is_contested = ways_to_delay(needs, offers, chosen).any(way => met(way) >= met(chosen))
    for other in all_ways(needs, offers, []) {
      also_kept = promises_kept(needs, other)
      if not also_kept.has_all(kept) or not is_as_good(needs, offers, other, chosen) { continue }

      if is_contested and head_start(needs, offers, other) < head_start(needs, offers, chosen) {
        continue
      }

      // Sparing a need its wait is worth withdrawing a removal, but never a fitting.
      expect not also_kept.difference(kept).any(at => is_from_bins(offers, other[at]))
      if spared_a_wait(needs, offers, other).has_all(spared_a_wait(needs, offers, chosen)) {
        expect also_kept == kept
      }
    }
  }
}

test "a need goes without only so that bikes that could roll get the most loose parts" (seed: u64) {
  var rng = random.new(seed)
  for _ in 0..20 {
    (needs, offers) = any_contest(edit rng)
    chosen = assign(needs, offers)
    others = rivals(needs, offers, chosen)
    if others.all(way => met(way) <= met(chosen)) { continue }
    expect others.map(way => (head_start(needs, offers, way), met(way))).max()
      == (head_start(needs, offers, chosen), met(chosen))
  }
}
