// Works out which programs can stay as they are, if everyone is to use one kind of lock on one
// file.
import ./catalog { Catalog }
import ./conventions { Convention }
import ./groups { Clashes, has_required, members_among }
import ./locks { FileId, Kind, Lock }
import ./programs { Program }
import ./sharing { Sharer }
import ./verdicts {
  are_fellow_readers, both_lock_records, can_exclude, has_conflict, may_be_helpers, may_meet,
  share_as_readers, were_found_sharing_a_flock,
}

// One kind of lock on one file. Locks can only conflict within a scheme.
pub data Scheme { file: FileId, kind: Kind }

pub fn Scheme.of_lock(lock: Lock) -> Scheme { Scheme { file: lock.file, kind: lock.kind } }

// Whether any program that has `file` open could take up this scheme.
pub fn Scheme.is_available(self, file: FileId, catalog: Catalog) -> Bool {
  @file == file or catalog.can_start_locking(@file, @kind)
}

pub spec fn Scheme.within(self, sharer: Sharer) -> Convention {
  Convention {
    ..sharer.convention,
    locks: sharer.convention.locks.filter(lock => lock.file == @file and lock.kind == @kind),
    weak_guesses: [],
    series: [],
    paths: [],
  }
}

pub spec fn Scheme.has_parts(self, parts: [Convention], sharers: [Sharer]) -> Bool {
  parts.size == sharers.size and every at, sharer in sharers { parts[at] == @within(sharer) }
}

// A file's sharers, with their locks sorted into schemes. There can be as many schemes as samples,
// if a lock file is made afresh each time.
pub type Usage { pub readonly sharers: List<Sharer>, by_scheme: List<Map<Scheme, List<Lock>>> }
  claim @by_scheme.size == @sharers.size
  claim every at, sharer in @sharers {
    every scheme: Scheme {
      (@by_scheme[at].get(scheme) else []) == scheme.within(sharer).locks
    }
  }

pub fn Usage.new(sharers: [Sharer]) -> Usage {
  claim identical(result.sharers, sharers)

  Usage { sharers, by_scheme: sharers.map(locks_by_scheme) }
}

fn locks_by_scheme(sharer: Sharer) -> Map<Scheme, List<Lock>> {
  claim every scheme: Scheme { (result.get(scheme) else []) == scheme.within(sharer).locks }

  sharer.convention.locks.group_by(Scheme.of_lock)
}

// What each process does by this scheme. Weak guesses, series and paths play no part in advice, and
// there may be too many of them to copy for each scheme.
pub fn Usage.parts(self, scheme: Scheme) -> List<Convention> {
  claim scheme.has_parts(result, @sharers)

  List.filled_by(@sharers.size, at => Convention {
    ..@sharers[at].convention,
    locks: @by_scheme[at].get(scheme) else [],
    weak_guesses: [],
    series: [],
    paths: [],
  })
}

pub spec fn agree(a: Convention, b: Convention) -> Bool {
  opaque
  not (a.writes or b.writes)
    or has_conflict(a, b)
    or may_meet(a, b)
    or are_fellow_readers(a, b)
    or were_found_sharing_a_flock(a, b)
}

// Whether one of these two has to change. A process that has no lock of this scheme clashes with
// itself, unless it was never seen locking at all, so its pairs needn't be tried.
pub spec fn Scheme.has_clash(self, sharers: [Sharer], first: Int, second: Int) -> Bool {
  0 <= first <= second < sharers.size
    and sharers[first].convention.locks.size > 0
    and sharers[second].convention.locks.size > 0
    and if first == second {
      @within(sharers[first]).locks.size == 0
    } else {
      @within(sharers[first]).locks.size > 0
        and @within(sharers[second]).locks.size > 0
        and not agree(@within(sharers[first]), @within(sharers[second]))
    }
}

// Whether all the other programs already follow this scheme, and get along by it.
pub spec fn Scheme.needs_only(self, changed: [Program], sharers: [Sharer]) -> Bool {
  every first, a in sharers {
    every second, b in sharers {
      if @has_clash(sharers, first, second) { changed.has(a.program) or changed.has(b.program) }
    }
  }
}

pub spec fn was_seen_locking(program: Program, sharers: [Sharer]) -> Bool {
  any sharer in sharers {
    sharer.program == program and sharer.convention.locks.size > 0
  }
}

// Whether none of the programs that can't be changed is among these.
pub spec fn spares(changed: [Program], fixed: Set<Program>) -> Bool {
  every program in changed { not fixed.has(program) }
}

pub data Split { to_keep: List<Program>, to_change: List<Program> }

// Keeps as many programs as already exclude each other by this scheme, lock a record at a time, or
// were found with one inherited flock. Returns none if the `fixed` ones can't all be among them.
pub fn Scheme.split(self, sharers: [Sharer], parts: [Convention], fixed: Set<Program>) -> Split? {
  proved require @has_parts(parts, sharers)

  claim if result is some(split) {
    every program: Program {
      Int(split.to_keep.has(program)) + Int(split.to_change.has(program))
        == Int(was_seen_locking(program, sharers))
    }
  }

  claim if result is some(split) {
    @needs_only(split.to_change, sharers) and spares(split.to_change, fixed)
  }

  claim every changed: List<Program> {
    if @needs_only(changed, sharers) and spares(changed, fixed) {
      result is some(split) and split.to_change.size <= changed.size
    }
  }

  all = locking_programs(sharers)
  clashes = @find_clashes(sharers, parts, all)
  numbers = List.filled_by(all.size, at => at)
  required = Set.of(numbers.filter(at => fixed.has(all[at])))
  prove every at, program in all { required.has(at) == fixed.has(program) }

  largest = groups.largest_group_with(required, numbers, clashes)
  prove every changed: List<Program> {
    if @needs_only(changed, sharers) and spares(changed, fixed) {
      largest is some(members) and all.size - changed.size <= members.size
    }
  } by {
    spec rest = range_list(0, all.size).filter(at => not changed.has(all[at]))
    prove every at in rest { 0 <= at < all.size and not changed.has(all[at]) }
    prove clashes.allows_all(rest)
    prove has_required(rest, required, numbers)
    rest_is_large(all, changed)
  }

  group = try largest
  to_keep = group.map(at => all[at])
  to_change = all.filter(program => not to_keep.has(program))

  prove every at, program in all { to_keep.has(program) == group.has(at) }
  prove spares(to_change, fixed)

  prove every first, a in sharers {
    every second, b in sharers {
      if @has_clash(sharers, first, second) { to_change.has(a.program) or to_change.has(b.program) }
    }
  } by {
    if all.find(a.program) is some(i) and all.find(b.program) is some(j) {
      prove not clashes.allows(i, j)
    }
  }

  prove to_change.size <= all.size - group.size by { rest_is_small(all, to_keep) }
  Split { to_keep, to_change }
}

proof fn rest_is_small(all: [Program], kept: [Program]) {
  require kept.all_distinct(each => each), every program in kept { all.has(program) }
  claim all.filter(program => not kept.has(program)).size <= all.size - kept.size

  pigeonhole(kept, each => each, all.filter(program => kept.has(program)))
}

proof fn rest_is_large(all: [Program], changed: [Program]) {
  spec numbers = range_list(0, all.size)

  require all.all_distinct(each => each)

  claim all.size - changed.size
    <= members_among(numbers, numbers.filter(at => not changed.has(all[at])))

  pigeonhole(numbers.filter(at => changed.has(all[at])), at => all[at], changed)
  count_same(
    numbers,
    at => numbers.filter(each => not changed.has(all[each])).has(at),
    at => not changed.has(all[at]),
  )
}

fn locking_programs(sharers: [Sharer]) -> List<Program> {
  claim result.all_distinct(each => each)
  claim every program: Program { result.has(program) == was_seen_locking(program, sharers) }

  var programs = Set<Program>()
  for at, sharer in sharers {
    invariant every program: Program {
      programs.has(program) == was_seen_locking(program, sharers[..at])
    }

    if not sharer.convention.locks.is_empty() { programs.add(sharer.program) }
  }

  programs.keys()
}

spec fn Scheme.explains(self, pair: (Int, Int), sharers: [Sharer], all: [Program]) -> Bool {
  any first, a in sharers {
    any second, b in sharers {
      @has_clash(sharers, first, second)
        and all.find(a.program) == pair.0
        and all.find(b.program) == pair.1
    }
  }
}

spec fn Scheme.is_listed(
  self,
  first: Int,
  second: Int,
  clashes: Clashes,
  sharers: [Sharer],
  all: [Program],
) -> Bool {
  if @has_clash(sharers, first, second) {
    all.find(sharers[first].program) is some(a)
      and all.find(sharers[second].program) is some(b)
      and clashes.pairs.has((a, b))
  }
}

// Programs are numbered by their positions in `all`.
fn Scheme.find_clashes(self, sharers: [Sharer], parts: [Convention], all: [Program]) -> Clashes {
  proved require @has_parts(parts, sharers)
  proved require every sharer in sharers {
    if sharer.convention.locks.size > 0 { all.has(sharer.program) }
  }

  claim every pair in result.pairs { @explains(pair, sharers, all) }
  claim every first in 0..sharers.size {
    every second in 0..sharers.size { @is_listed(first, second, result, sharers, all) }
  }

  numbers = sharers.map(sharer => if sharer.convention.locks.is_empty() {
    none
  } else {
    all.find(sharer.program)
  })

  prove every at, sharer in sharers {
    numbers[at] == if sharer.convention.locks.size == 0 { none } else { all.find(sharer.program) }
  }

  var clashes = Clashes {}
  for first in 0..sharers.size {
    a = numbers[first] else continue
    if parts[first].locks.is_empty() {
      clashes.pairs.add((a, a))
      continue
    }

    for second in first + 1..sharers.size {
      invariant every pair in clashes.pairs { @explains(pair, sharers, all) }
      invariant every i in 0..first {
        every j in 0..sharers.size { @is_listed(i, j, clashes, sharers, all) }
      }

      invariant every j in 0..second { @is_listed(first, j, clashes, sharers, all) }

      if parts[second].locks.is_empty() { continue }
      b = numbers[second] else continue
      if not can_both_stay(parts[first], parts[second]) { clashes.pairs.add((a, b)) }
    }
  }

  clashes
}

fn can_both_stay(a: Convention, b: Convention) -> Bool {
  claim result == agree(a, b)

  not (a.writes or b.writes)
    or can_exclude(a, b)
    or both_lock_records(a, b)
    or share_as_readers(a, b)
    or may_be_helpers(a, b)
}
