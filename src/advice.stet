// Chooses the convention for a file that would have the fewest programs change.
import ./conventions { Convention }
import ./groups { Clashes }
import ./locks { ByteRange, FileId, Kind, Lock, whole_file }
import ./programs { Program }
import ./survey { Sharer }
import ./verdicts { both_lock_records, can_exclude, share_as_readers }

// Each program in `to_change` should take `lock`, through a descriptor that it opens itself.
pub data Advice {
  lock: Lock,
  to_change: List<Program>,
  to_keep: List<Program>,
  readers: List<Program>,  // those in `to_change` that have no process that writes
  is_shared_enough: Bool,  // whether the readers may take `lock` shared
}

// One kind of lock on one file. Locks can only conflict within a scheme.
data Scheme { file: FileId, kind: Kind }

fn scheme_of(lock: Lock) -> Scheme { Scheme { file: lock.file, kind: lock.kind } }

// Processes that were never seen locking are left out, as we don't know if they'd have to change.
// Returns none if that leaves nobody.
pub fn advise(file: FileId, sharers: [Sharer]) -> Advice? {
  var schemes = Set<Scheme>()
  for sharer in sharers { schemes.extend(sharer.convention.locks.map(scheme_of)) }

  // In a tie we prefer a lock on the file itself, which needs no agreement on a second name, and
  // then fcntl, which POSIX specifies.
  options = schemes.map(scheme => adopt(scheme, sharers))
  options.min_by(each => (each.to_change.size, each.lock.file != file, each.lock.kind is :flock))
}

// Keeps as many programs as already exclude each other by this scheme, or lock a record at a time.
fn adopt(scheme: Scheme, sharers: [Sharer]) -> Advice {
  // A program that writes is never told that a shared lock is enough.
  claim every sharer in sharers {
    if sharer.convention.writes { not result.readers.has(sharer.program) }
  }

  // Nor is one that takes this lock file in order to write another file.
  claim every sharer in sharers {
    if result.is_shared_enough and result.readers.has(sharer.program) {
      every protected in sharer.convention.protects { not protected.writes }
    }
  }

  // Where it's said to be enough, it conflicts with a lock of each kept writer.
  claim if result.is_shared_enough {
    every sharer in sharers {
      if result.to_keep.has(sharer.program)
          and sharer.convention.writes
          and sharer.convention.locks.size > 0 {
        any held in sharer.convention.locks {
          held.conflicts_with(Lock { ..result.lock, mode: :shared })
        }
      }
    }
  }

  lockers = sharers.filter(sharer => not sharer.convention.locks.is_empty())
  narrowed =
    lockers.map(locker => Sharer { ..locker, convention: scheme.part_of(locker.convention) })
  all = Set.of(lockers.map(locker => locker.program)).keys()
  group = groups.largest_group(List.filled_by(all.size, at => at), find_clashes(narrowed, all))
  to_keep = group.map(at => all[at])
  to_change = all.filter(program => not to_keep.has(program))
  kept = narrowed.filter(each => to_keep.has(each.program))
  lock = Lock {
    file: scheme.file,
    kind: scheme.kind,
    mode: :exclusive,
    range: covering_range(kept),
  }

  prove every locker in lockers {
    if to_keep.has(locker.program) {
      every held in scheme.part_of(locker.convention).locks {
        held.overlaps(lock) and locker.convention.locks.has(held)
      }
    }
  }

  readers = to_change.filter(program => only_reads(program, sharers))
  is_shared_enough = kept.all(each => is_safe_beside_shared_lock(each.convention))
    and not sharers.any(each => readers.has(each.program) and each.convention.locks_to_write())
  prove every locker in lockers {
    if is_shared_enough and to_keep.has(locker.program) and locker.convention.writes {
      any held in scheme.part_of(locker.convention).locks { held.mode is :exclusive }
    }
  }

  prove every locker in lockers {
    if is_shared_enough and to_keep.has(locker.program) and locker.convention.writes {
      any held in locker.convention.locks { held.mode is :exclusive and held.overlaps(lock) }
    }
  }

  Advice { lock, to_change, to_keep, readers, is_shared_enough }
}

// The new lock has to cover every byte that the kept programs may lock.
fn covering_range(kept: [Sharer]) -> ByteRange {
  claim every sharer in kept {
    every lock in sharer.convention.locks {
      result.first <= lock.range.first and lock.range.last <= result.last
    }
  }

  kept_locks = kept.flat_map(each => each.convention.locks)
  ranges = Set.of(kept_locks.map(lock => lock.range)).keys()
  if ranges is [only] { only } else { whole_file }
}

// A process that writes counts here even if it was never seen locking.
fn only_reads(program: Program, sharers: [Sharer]) -> Bool {
  not sharers.any(sharer => sharer.convention.writes and sharer.program == program)
}

fn is_safe_beside_shared_lock(kept: Convention) -> Bool {
  not kept.locks_to_write() or kept.locks.any(lock => lock.mode is :exclusive)
}

fn Scheme.part_of(self, convention: Convention) -> Convention {
  Convention { ..convention, locks: convention.locks.filter(lock => scheme_of(lock) == self) }
}

// Programs are numbered by their positions in `all`.
fn find_clashes(sharers: [Sharer], all: [Program]) -> Clashes {
  numbers = sharers.map(sharer => all.find(sharer.program) else panic("every program is listed"))

  var clashes = Clashes {}
  for first in 0..sharers.size {
    a = sharers[first].convention
    if a.locks.is_empty() { clashes.pairs.add((numbers[first], numbers[first])) }
    for second in first + 1..sharers.size {
      b = sharers[second].convention
      if not can_both_stay(a, b) { clashes.pairs.add((numbers[first], numbers[second])) }
    }
  }

  clashes
}

fn can_both_stay(a: Convention, b: Convention) -> Bool {
  not (a.writes or b.writes)
    or can_exclude(a, b)
    or both_lock_records(a, b)
    or share_as_readers(a, b)
}
