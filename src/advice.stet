// Chooses the convention for a file that would have the fewest programs change.
import ./conventions { Convention }
import ./groups { Clashes }
import ./locks { FileId, Kind, Lock, whole_file }
import ./programs { Program }
import ./survey { Sharer }
import ./verdicts { both_lock_records, can_exclude }

// Each program in `to_change` should take `lock`, through a descriptor that it opens itself.
pub data Advice { lock: Lock, to_change: List<Program>, to_keep: List<Program> }

// One kind of lock on one file. Locks can only conflict within a scheme.
data Scheme { file: FileId, kind: Kind }

fn scheme_of(lock: Lock) -> Scheme { Scheme { file: lock.file, kind: lock.kind } }

// Processes that were never seen locking are left out, as we don't know if they'd have to change.
// Returns none if that leaves nobody.
pub fn advise(file: FileId, sharers: [Sharer]) -> Advice? {
  lockers = sharers.filter(sharer => not sharer.convention.locks.is_empty())
  var schemes = Set<Scheme>()
  for locker in lockers { schemes.extend(locker.convention.locks.map(scheme_of)) }

  // In a tie we prefer a lock on the file itself, which needs no agreement on a second name, and
  // then fcntl, which POSIX specifies.
  options = schemes.map(scheme => adopt(scheme, lockers))
  options.min_by(each => (each.to_change.size, each.lock.file != file, each.lock.kind is :flock))
}

// Keeps as many programs as already exclude each other by this scheme, or lock a record at a time.
fn adopt(scheme: Scheme, lockers: [Sharer]) -> Advice {
  narrowed =
    lockers.map(locker => Sharer { ..locker, convention: scheme.part_of(locker.convention) })
  all = Set.of(lockers.map(locker => locker.program)).keys()
  group = groups.largest_group(List.filled_by(all.size, at => at), find_clashes(narrowed, all))
  to_keep = group.map(at => all[at])

  // The new lock has to cover every byte that the kept programs may lock.
  kept_locks =
    narrowed.filter(each => to_keep.has(each.program)).flat_map(each => each.convention.locks)
  ranges = Set.of(kept_locks.map(lock => lock.range)).keys()
  range = if ranges is [only] { only } else { whole_file }

  Advice {
    lock: Lock { file: scheme.file, kind: scheme.kind, mode: :exclusive, range },
    to_change: all.filter(program => not to_keep.has(program)),
    to_keep,
  }
}

fn Scheme.part_of(self, convention: Convention) -> Convention {
  Convention { ..convention, locks: convention.locks.filter(lock => scheme_of(lock) == self) }
}

// Programs are numbered by their positions in `all`.
fn find_clashes(sharers: [Sharer], all: [Program]) -> Clashes {
  numbers = sharers.map(sharer => all.find(sharer.program) else panic("every program is listed"))

  var clashes = Clashes {}
  for first in 0..sharers.size {
    a = sharers[first].convention
    if a.locks.is_empty() { clashes.pairs.add((numbers[first], numbers[first])) }
    for second in first + 1..sharers.size {
      b = sharers[second].convention
      if (a.writes or b.writes) and not can_exclude(a, b) and not both_lock_records(a, b) {
        clashes.pairs.add((numbers[first], numbers[second]))
      }
    }
  }

  clashes
}
