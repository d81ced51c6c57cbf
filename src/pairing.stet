// Pairs seekers with targets, one to one, by augmenting paths. Both are numbered from 0.
//
// A seeker or a target that has a partner keeps having one as more are added, though maybe not the
// same one. So adding seekers in order of priority serves as many as possible, and never passes one
// over for a later one.

pub type Pairing {
  pub readonly options: List<List<Int>>,  // the targets that each seeker accepts, best first
  pub readonly target_of: List<Int?>,
  pub readonly seeker_of: List<Int?>,
  // Targets that a failed search went through. No later one can succeed by them, so skipping them
  // keeps a shortage from being searched again for each seeker.
  is_dead_end: List<Bool>,
}
  // Each pair is one that its seeker accepts, and no seeker has two targets.
  claim every target, holder in @seeker_of {
    if holder is some(seeker) {
      accepts(@options, seeker, target)
        and 0 <= seeker < @target_of.size
        and @target_of[seeker] == target
    }
  }

pub spec fn accepts(options: [List<Int>], seeker: Int, target: Int) -> Bool {
  0 <= seeker < options.size and options[seeker].has(target)
}

pub fn Pairing.new(take options: List<List<Int>>, target_count: Size) -> Pairing {
  Pairing {
    target_of: List.filled(options.size, none),
    seeker_of: List.filled(target_count, none),
    is_dead_end: List.filled(target_count, false),
    options,
  }
}

// Pairs these two, if both are free and the seeker accepts the target.
pub fn Pairing.prefer(edit self, seeker: Int, target: Int) {
  if @target_of[seeker] is none and @seeker_of[target] is none and @options[seeker].has(target) {
    @target_of[seeker] = target
    @seeker_of[target] = seeker
  }
}

// Finds the seeker a target, moving as few others as it can. Returns false if there's no way to.
pub fn Pairing.add(edit self, seeker: Int) -> Bool {
  if @target_of[seeker] is not none { return true }

  var wanted_by = Map<Int, Int>(), waiting = Deque<Int>()
  waiting.push_back(seeker)
  while waiting.pop_front() is some(next) {
    if @options[next].first_where(target => @seeker_of[target] is none) is some(free) {
      @shift(next, free, wanted_by)
      return true
    }

    for target in @options[next] {
      if @is_dead_end[target] { continue }
      @is_dead_end[target] = true
      wanted_by[target] = next
      waiting.push_back(@seeker_of[target] else panic("none of these is free"))
    }
  }

  false
}

// Gives `last` the free target, and each target that's given up to the seeker who wanted it.
fn Pairing.shift(edit self, last: Int, free: Int, wanted_by: Map<Int, Int>) {
  proved require accepts(@options, last, free)
  proved require every target, wanter in wanted_by { accepts(@options, wanter, target) }

  for target, _ in wanted_by { @is_dead_end[target] = false }

  var seeker = last, target = free
  loop {
    // Only `target` is out of step: its last seeker has moved on.
    invariant accepts(@options, seeker, target)
    invariant every other, holder in @seeker_of {
      if holder is some(held_by) and other != target {
        accepts(@options, held_by, other)
          and 0 <= held_by < @target_of.size
          and @target_of[held_by] == other
      }
    }

    @seeker_of[target] = seeker
    target = replace(edit @target_of[seeker], some(target)) else return
    seeker = wanted_by.get(target) else panic("the search came by this target")
  }
}

// Finds targets for all of these seekers, or else returns false and leaves none of them with one.
pub fn Pairing.add_all(edit self, seekers: [Int]) -> Bool {
  if seekers.all(seeker => @add(seeker)) { return true }

  @remove_all(seekers)
  false
}

// Frees these seekers' targets.
pub fn Pairing.remove_all(edit self, seekers: [Int]) {
  for seeker in seekers {
    if @target_of[seeker].take() is some(target) { @seeker_of[target] = none }
  }

  @is_dead_end = List.filled(@seeker_of.size, false)
}
