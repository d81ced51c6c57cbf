// The plainest way to match needs with parts. The tests judge the code by it, so it calls none of
// the code, not even `parts.fits`.
import ./parts { Spec }

pub fn would_do(part: Spec, need: Spec) -> Bool {
  part.kind == need.kind and need.sizes.all(size => part.sizes.has(size))
}

// The most needs that can each have a fitting part of their own.
pub fn most_met(needs: [Spec], supply: [Spec]) -> Int {
  var holders: List<Int?> = List.filled(supply.size, none), count = 0
  for need in 0..needs.size {
    var tried = List.filled(supply.size, false)
    if find_part(need, needs, supply, edit holders, edit tried) { count += 1 }
  }

  count
}

fn find_part(
  need: Int,
  needs: [Spec],
  supply: [Spec],
  edit holders: [Int?],
  edit tried: [Bool],
) -> Bool {
  for at, part in supply {
    if tried[at] or not would_do(part, needs[need]) { continue }
    tried[at] = true
    holder = holders[at]
    if holder is some(other) and not find_part(other, needs, supply, edit holders, edit tried) {
      continue
    }

    holders[at] = need
    return true
  }

  false
}
