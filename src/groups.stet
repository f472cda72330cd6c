// Finds the largest group of numbered programs in which none clashes with another.

// A program clashes with itself if it can't be in any group.
pub data Clashes { pairs: Set<(Int, Int)> = Set() }

pub fn Clashes.allows(self, a: Int, b: Int) -> Bool {
  not @pairs.has((a, b)) and not @pairs.has((b, a))
}

pub spec fn Clashes.allows_all(self, group: [Int]) -> Bool {
  every a in group {
    every b in group { @allows(a, b) }
  }
}

// The largest group with every candidate that's required. Returns none if those clash.
pub fn largest_group_with(required: Set<Int>, candidates: [Int], clashes: Clashes) -> List<Int>? {
  claim if result is some(chosen) {
    (every member in chosen { candidates.has(member) })
      and has_required(chosen, required, candidates)
      and clashes.allows_all(chosen)
      and if candidates.all_distinct(each => each) { chosen.all_distinct(each => each) }
  }

  claim every group: List<Int> {
    if clashes.allows_all(group) and has_required(group, required, candidates) {
      result is some(chosen) and members_among(candidates, group) <= chosen.size
    }
  }

  core = candidates.filter(each => required.has(each))
  if not core.all(a => core.all(b => clashes.allows(a, b))) { return none }

  allies =
    candidates.filter(each => not required.has(each) and core.all(a => clashes.allows(a, each)))
  prove every group: List<Int> {
    if clashes.allows_all(group) and has_required(group, required, candidates) {
      members_among(candidates, group) <= core.size + members_among(allies, group)
    }
  } by {
    filters_lose_none(
      candidates,
      each => required.has(each),
      each => not required.has(each) and core.all(a => clashes.allows(a, each)),
      group,
    )
  }

  core + largest_group(allies, clashes)
}

pub spec fn has_required(group: [Int], required: Set<Int>, candidates: [Int]) -> Bool {
  every candidate in candidates {
    if required.has(candidate) { group.has(candidate) }
  }
}

// This is the maximum clique problem, so the time is exponential at worst. It's quick when the
// programs fall into camps, as they do when each has a fixed convention.
pub fn largest_group(candidates: [Int], clashes: Clashes) -> List<Int> {
  claim every member in result { candidates.has(member) }
  claim clashes.allows_all(result)
  claim if candidates.all_distinct(each => each) { result.all_distinct(each => each) }
  claim every group: List<Int> {
    if clashes.allows_all(group) { members_among(candidates, group) <= result.size }
  }

  last = candidates.last() else return []
  others = candidates[..candidates.size - 1]
  if not clashes.allows(last, last) { return largest_group(others, clashes) }

  allies = others.filter(other => clashes.allows(last, other))
  prove every group: List<Int> {
    members_among(others, group) <= members_among(allies, group) + others.size - allies.size
  } by {
    filter_loses_few(others, other => clashes.allows(last, other), group)
  }

  var with_last = largest_group(allies, clashes)
  with_last.push(last)

  // Leaving it out could only be better if that made room for two others.
  if others.size - allies.size < 2 or with_last.size >= others.size { return with_last }

  without_last = largest_group(others, clashes)
  if without_last.size > with_last.size { without_last } else { with_last }
}

pub spec fn members_among(candidates: [Int], group: [Int]) -> Int {
  candidates.count(candidate => group.has(candidate))
}

// A filter can't drop more of a group's members than it drops in all.
proof fn filter_loses_few(candidates: [Int], keeps: fn(Int) -> Bool, group: [Int]) {
  spec kept = candidates.filter(keeps)
  claim members_among(candidates, group) <= members_among(kept, group) + candidates.size - kept.size

  if candidates.size > 0 {
    filter_loses_few(candidates[..candidates.size - 1], keeps, group)
  }
}

// If each of a group's members passes one of two filters, they're all counted in one or the other.
proof fn filters_lose_none(
  candidates: [Int],
  first: fn(Int) -> Bool,
  second: fn(Int) -> Bool,
  group: [Int],
) {
  claim if every each in candidates { not group.has(each) or first(each) or second(each) } {
    members_among(candidates, group)
      <= candidates.filter(first).size + members_among(candidates.filter(second), group)
  }

  if candidates.size > 0 {
    filters_lose_none(candidates[..candidates.size - 1], first, second, group)
  }
}
