// Pairs seekers with targets, one to one, by augmenting paths. Both are numbered from 0.
//
// A seeker or a target that has a partner keeps having one as more are added, though maybe not the
// same one. So adding seekers in order of priority serves as many as possible, and never passes one
// over for a later one.

pub type Pairing {
  pub readonly options: List<List<Int>>,  // the targets that each seeker accepts, best first
  pub readonly target_of: List<Int?>,
  pub readonly seeker_of: List<Int?>,
  // Targets that a failed search went through. No later one can succeed by them, so skipping them
  // keeps a shortage from being searched again for each seeker.
  pub readonly is_dead_end: List<Bool>,
}
  claim @target_of.size == @options.size and @is_dead_end.size == @seeker_of.size
  claim all_below(@options, @seeker_of.size)

  // Each pair is one that its seeker accepts, and no seeker has two targets.
  claim every target, holder in @seeker_of {
    if holder is some(seeker) {
      accepts(@options, seeker, target)
        and 0 <= seeker < @target_of.size
        and @target_of[seeker] == target
    }
  }

  // No target has two seekers.
  claim every seeker, held in @target_of {
    if held is some(target) {
      0 <= target < @seeker_of.size and @seeker_of[target] == seeker
    }
  }

  // A dead end is held by a seeker who could only move to another.
  claim every target, is_dead in @is_dead_end {
    if is_dead {
      @seeker_of[target] is some(seeker) and only_accepts(@options, seeker, @is_dead_end)
    }
  }

pub spec fn accepts(options: [List<Int>], seeker: Int, target: Int) -> Bool {
  0 <= seeker < options.size and options[seeker].has(target)
}

pub spec fn only_accepts(options: [List<Int>], seeker: Int, is_marked: [Bool]) -> Bool {
  0 <= seeker < options.size
    and every target in options[seeker] { 0 <= target < is_marked.size and is_marked[target] }
}

pub spec fn all_below(lists: [List<Int>], limit: Int) -> Bool {
  every list in lists {
    every item in list { 0 <= item < limit }
  }
}

pub spec fn Pairing.is_paired(self, seeker: Int) -> Bool {
  0 <= seeker < @target_of.size and @target_of[seeker] is not none
}

// Whether there's any way at all to give targets to these seekers, and to those that have one now.
pub spec fn Pairing.has_room_for(self, seekers: [Int]) -> Bool {
  any other: List<Int?> { @makes_room(other, seekers) }
}

pub spec fn Pairing.makes_room(self, other: [Int?], seekers: [Int]) -> Bool {
  other.size == @options.size and is_one_to_one(other) and every seeker, choice in other {
    if choice is some(target) {
      accepts(@options, seeker, target)
    } else {
      not @is_paired(seeker) and not seekers.has(seeker)
    }
  }
}

pub spec fn is_one_to_one(choices: [Int?]) -> Bool {
  every a, choice in choices {
    every b, other in choices {
      if choice is not none and choice == other { a == b }
    }
  }
}

pub spec fn Pairing.keeps_dead_ends_of(self, earlier: Pairing) -> Bool {
  @seeker_of.size == earlier.seeker_of.size and every target, is_dead in earlier.is_dead_end {
    if is_dead {
      @is_dead_end[target] and @seeker_of[target] == earlier.seeker_of[target]
    }
  }
}

pub fn Pairing.new(take options: List<List<Int>>, target_count: Size) -> Pairing {
  proved require all_below(options, target_count)

  Pairing {
    target_of: List.filled(options.size, none),
    seeker_of: List.filled(target_count, none),
    is_dead_end: List.filled(target_count, false),
    options,
  }
}

// Pairs these two, if both are free and the seeker accepts the target.
pub fn Pairing.prefer(edit self, seeker: Int, target: Int) {
  if @target_of[seeker] is none and @seeker_of[target] is none and @options[seeker].has(target) {
    @target_of[seeker] = target
    @seeker_of[target] = seeker
  }
}

// Finds the seeker a target, moving as few others as it can. Returns false if there's no way to.
pub fn Pairing.add(edit self, seeker: Int) -> Bool {
  require 0 <= seeker < @options.size
  claim never panics
  claim identical(@options, old @options) and @keeps_dead_ends_of(old self)
  claim result == @is_paired(seeker)
  claim every other: Int {
    other == seeker or @is_paired(other) == (old self).is_paired(other)
  }

  claim if not result { only_accepts(@options, seeker, @is_dead_end) }
  claim if not result { identical(@target_of, old @target_of) }

  if @target_of[seeker] is not none { return true }

  var wanted_by = Map<Int, Int>(), waiting = Deque<Int>()
  waiting.push_back(seeker)
  while waiting.pop_front() is some(next) {
    invariant leads_back(@options, @target_of, wanted_by, seeker)
    invariant marks(@is_dead_end, old @is_dead_end, wanted_by)
    invariant every other in waiting.items() { is_reached(@target_of, wanted_by, seeker, other) }
    invariant waiting.items().has(seeker) or only_accepts(@options, seeker, @is_dead_end)
    invariant every target, _ in wanted_by {
      0 <= target < @seeker_of.size
        and @seeker_of[target] is some(holder)
        and (waiting.items().has(holder) or only_accepts(@options, holder, @is_dead_end))
    }

    invariant waiting.size <= wanted_by.size + 1

    if @options[next].first_where(target => @seeker_of[target] is none) is some(free) {
      for target, _ in wanted_by {
        invariant @is_dead_end.size == old @is_dead_end.size
        invariant every at, is_dead in @is_dead_end {
          is_dead == ((old @is_dead_end)[at] or _rest.has(at))
        }

        @is_dead_end[target] = false
      }

      prove identical(@is_dead_end, old @is_dead_end)
      @shift(seeker, next, free, wanted_by)
      return true
    }

    for done, target in @options[next] {
      invariant is_reached(@target_of, wanted_by, seeker, next)
      invariant leads_back(@options, @target_of, wanted_by, seeker)
      invariant marks(@is_dead_end, old @is_dead_end, wanted_by)
      invariant every other in waiting.items() { is_reached(@target_of, wanted_by, seeker, other) }
      invariant next == seeker
        or only_accepts(@options, seeker, @is_dead_end)
        or waiting.items().has(seeker)
      invariant every seen, _ in wanted_by {
        0 <= seen < @seeker_of.size
          and @seeker_of[seen] is some(holder)
          and (holder == next
            or waiting.items().has(holder)
            or only_accepts(@options, holder, @is_dead_end))
      }

      invariant every at in 0..done { @is_dead_end[@options[next][at]] }
      invariant waiting.size <= wanted_by.size + 1

      if @is_dead_end[target] { continue }
      @is_dead_end[target] = true
      wanted_by[target] = next
      waiting.push_back(@seeker_of[target] else panic("none of these is free"))
    }
  }

  false
}

// The search has marked just the targets in `wanted_by`, none of which was a dead end before.
spec fn marks(now: [Bool], before: [Bool], wanted_by: Map<Int, Int>) -> Bool {
  now.size == before.size and every target, is_dead in before {
    now[target] == (is_dead or wanted_by.has(target)) and not (is_dead and wanted_by.has(target))
  }
}

// The search began at this seeker, or came to it by its target.
spec fn is_reached(target_of: [Int?], wanted_by: Map<Int, Int>, first: Int, seeker: Int) -> Bool {
  0 <= seeker < target_of.size
    and (seeker == first or (target_of[seeker] is some(target) and wanted_by.has(target)))
}

spec fn found_at(wanted_by: Map<Int, Int>, target: Int) -> Int {
  wanted_by.position(target) else wanted_by.size
}

// Each target is wanted by the first seeker, or by one whose own target was found earlier.
spec fn leads_back(
  options: [List<Int>],
  target_of: [Int?],
  wanted_by: Map<Int, Int>,
  first: Int,
) -> Bool {
  target_of.size == options.size and every target, wanter in wanted_by {
    accepts(options, wanter, target)
      and (wanter == first
        or (target_of[wanter] is some(held)
          and found_at(wanted_by, held) < found_at(wanted_by, target)))
  }
}

// Gives `last` the free target, and each target that's given up to the seeker who wanted it, as far
// back as `first`.
fn Pairing.shift(edit self, first: Int, last: Int, free: Int, wanted_by: Map<Int, Int>) {
  proved require accepts(@options, last, free) and @seeker_of[free] is none
  proved require 0 <= first < @options.size and not @is_paired(first)
  proved require is_reached(@target_of, wanted_by, first, last)
  proved require leads_back(@options, @target_of, wanted_by, first)
  proved require every target, _ in wanted_by {
    not @is_dead_end[target] and @seeker_of[target] is not none
  }

  claim never panics
  claim identical(@options, old @options) and @keeps_dead_ends_of(old self)
  claim every other: Int {
    @is_paired(other) == (other == first or (old self).is_paired(other))
  }

  var seeker = last, target = free
  loop {
    // Only `target` is out of step: its last seeker has moved on.
    invariant @seeker_of.size == old @seeker_of.size and @target_of.size == old @target_of.size
    invariant accepts(@options, seeker, target) and not @is_dead_end[target]
    invariant every other, holder in @seeker_of {
      if holder is some(held_by) and other != target {
        accepts(@options, held_by, other)
          and 0 <= held_by < @target_of.size
          and @target_of[held_by] == other
      }
    }

    invariant every other, held in @target_of {
      (held is none) == ((old @target_of)[other] is none)
        and if held is some(at) {
          0 <= at < @seeker_of.size and at != target and @seeker_of[at] == other
        }
    }

    invariant every at, holder in @seeker_of {
      if @is_dead_end[at] or found_at(wanted_by, at) < found_at(wanted_by, target) {
        holder == (old @seeker_of)[at]
      }
    }

    invariant seeker == first
      or ((old @target_of)[seeker] is some(held)
        and found_at(wanted_by, held) < found_at(wanted_by, target))

    @seeker_of[target] = seeker
    target = replace(edit @target_of[seeker], some(target)) else return
    seeker = wanted_by.get(target) else panic("the search came by this target")
  }
}

// Finds targets for all of these seekers, or else returns false and leaves none of them with one.
pub fn Pairing.add_all(edit self, seekers: [Int]) -> Bool {
  require every seeker in seekers { 0 <= seeker < @options.size }
  claim never panics
  claim identical(@options, old @options) and @seeker_of.size == old @seeker_of.size
  claim every other: Int {
    @is_paired(other) == if seekers.has(other) { result } else { (old self).is_paired(other) }
  }

  // It gives up only if no other way of pairing would do.
  claim if not result { not (old self).has_room_for(seekers) }

  for done, seeker in seekers {
    invariant every other: Int {
      @is_paired(other) == (seekers[..done].has(other) or (old self).is_paired(other))
    }

    if @add(seeker) { continue }

    prove every other: List<Int?> { not (old self).makes_room(other, seekers) } by {
      no_room(self, seeker, other)
    }

    @remove_all(seekers)
    return false
  }

  true
}

// Adds these seekers in order, and returns those that get no target. Unless that's just `expected`,
// it then puts everything back as it was, so the dead ends needn't be found again.
pub fn Pairing.add_all_but(edit self, seekers: [Int], expected: [Int]) -> List<Int> {
  require every seeker in seekers { 0 <= seeker < @options.size }
  proved require seekers.all_distinct(seeker => seeker)
  claim identical(@options, old @options) and @keeps_dead_ends_of(old self)
  claim every seeker in result { seekers.has(seeker) }
  claim result.all_distinct(seeker => seeker)
  claim if result == expected {
    @has_tried(old self, seekers, result)
  } else {
    identical(self, old self)
  }

  (target_of, seeker_of, is_dead_end) = (copy @target_of, copy @seeker_of, copy @is_dead_end)
  var unmet = List<Int>()
  for done, seeker in seekers {
    invariant @has_tried(old self, seekers[..done], unmet)
    invariant every other in unmet { seekers[..done].has(other) }

    if not @add(seeker) { unmet.push(seeker) }
  }

  if unmet != expected {
    @target_of = target_of
    @seeker_of = seeker_of
    @is_dead_end = is_dead_end
  }

  unmet
}

// Each of these seekers has a target, or else is in `unmet` and accepts only dead ends.
pub spec fn Pairing.has_tried(self, earlier: Pairing, seekers: [Int], unmet: [Int]) -> Bool {
  every seeker in unmet { only_accepts(@options, seeker, @is_dead_end) } and every seeker: Int {
    @is_paired(seeker)
      == (earlier.is_paired(seeker) or (seekers.has(seeker) and not unmet.has(seeker)))
  }
}

// Frees these seekers' targets.
pub fn Pairing.remove_all(edit self, seekers: [Int]) {
  require every seeker in seekers { 0 <= seeker < @options.size }
  claim never panics
  claim identical(@options, old @options) and @seeker_of.size == old @seeker_of.size
  claim every other: Int {
    @is_paired(other) == ((old self).is_paired(other) and not seekers.has(other))
  }

  @is_dead_end = List.filled(@seeker_of.size, false)
  for seeker in seekers {
    if @target_of[seeker].take() is some(target) { @seeker_of[target] = none }
  }
}

// This seeker and those at the dead ends are one more than the dead ends, which are all they
// accept.
proof fn no_room(pairing: Pairing, seeker: Int, other: [Int?]) {
  require only_accepts(pairing.options, seeker, pairing.is_dead_end), not pairing.is_paired(seeker)
  claim not pairing.makes_room(other, [seeker])

  if pairing.makes_room(other, [seeker]) {
    dead_ends = range_list(0, pairing.seeker_of.size).filter(target => pairing.is_dead_end[target])
    prove every target, is_dead in pairing.is_dead_end {
      if is_dead { dead_ends.has(target) }
    }

    crowd = dead_ends.map(target => pairing.seeker_of[target] else seeker) + [seeker]
    prove every one in crowd {
      only_accepts(pairing.options, one, pairing.is_dead_end) and other[one] is not none
    }

    prove crowd.all_distinct(one => one)
    choices = crowd.map(one => other[one] else 0)
    prove every choice in choices { dead_ends.has(choice) }
    pigeonhole(choices, choice => choice, dead_ends)
  }
}
