// Finds the largest group of numbered programs in which none clashes with another.

// A program clashes with itself if it can't be in any group.
pub data Clashes { pairs: Set<(Int, Int)> = Set() }

pub fn Clashes.allows(self, a: Int, b: Int) -> Bool {
  not @pairs.has((a, b)) and not @pairs.has((b, a))
}

pub spec fn Clashes.allows_all(self, group: [Int]) -> Bool {
  every a in group {
    every b in group { @allows(a, b) }
  }
}

// This is the maximum clique problem, so the time is exponential at worst. It's quick when the
// programs fall into camps, as they do when each has a fixed convention.
pub fn largest_group(candidates: [Int], clashes: Clashes) -> List<Int> {
  claim every member in result { candidates.has(member) }
  claim clashes.allows_all(result)
  claim if candidates.all_distinct(each => each) { result.all_distinct(each => each) }
  claim every group: List<Int> {
    if clashes.allows_all(group) { members_among(candidates, group) <= result.size }
  }

  last = candidates.last() else return []
  others = candidates[..candidates.size - 1]
  if not clashes.allows(last, last) { return largest_group(others, clashes) }

  allies = others.filter(other => clashes.allows(last, other))
  prove every group: List<Int> {
    members_among(others, group) <= members_among(allies, group) + others.size - allies.size
  } by {
    filter_loses_few(others, other => clashes.allows(last, other), group)
  }

  var with_last = largest_group(allies, clashes)
  with_last.push(last)

  // Leaving it out could only be better if that made room for two others.
  if others.size - allies.size < 2 or with_last.size >= others.size { return with_last }

  without_last = largest_group(others, clashes)
  if without_last.size > with_last.size { without_last } else { with_last }
}

pub spec fn members_among(candidates: [Int], group: [Int]) -> Int {
  candidates.count(candidate => group.has(candidate))
}

// A filter can't drop more of a group's members than it drops in all.
proof fn filter_loses_few(candidates: [Int], keeps: fn(Int) -> Bool, group: [Int]) {
  spec kept = candidates.filter(keeps)
  claim members_among(candidates, group) <= members_among(kept, group) + candidates.size - kept.size

  if candidates.size > 0 {
    filter_loses_few(candidates[..candidates.size - 1], keeps, group)
  }
}
