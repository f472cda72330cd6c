// Chooses the convention for a file that would have the fewest programs change.
import ./catalog { Catalog }
import ./conventions { Convention }
import ./locks { ByteRange, FileId, Lock, whole_file }
import ./programs { Program }
import ./schemes { Scheme, Split, Usage, agree, spares, was_seen_locking }
import ./sharing { Sharer }
import ./verdicts { are_at_odds, were_found_sharing_a_flock }

// Each program in `to_change` should take `lock`, through a descriptor that it opens itself.
pub data Advice {
  lock: Lock,
  to_change: List<Program>,
  to_keep: List<Program>,
  readers: List<Program>,  // those in `to_change` that have no process that writes
  is_shared_enough: Bool,  // whether the readers may take `lock` shared
}

// Whether a process's convention could be `after` once the advice has been followed. A program that
// changes may keep any of its old locks, except that an flock replaces one on the same file that it
// inherited, since it would otherwise wait for itself.
pub spec fn Advice.may_lead_to(self, after: Convention, sharer: Sharer) -> Bool {
  if not @to_change.has(sharer.program) { return after == sharer.convention }
  may_share = @is_shared_enough and @readers.has(sharer.program)
  after.writes == sharer.convention.writes
    and after.locks.has(Lock { ..@lock, mode: if may_share { :shared } else { @lock.mode } })
    and (@lock.kind is :fcntl or every joint in after.joint_flocks { joint.id.file != @lock.file })
}

// They aren't incompatible, whether or not they're seen to make a lock file afresh.
spec fn get_along(a: Convention, b: Convention) -> Bool {
  not are_at_odds(a, b) or were_found_sharing_a_flock(a, b)
}

spec fn Advice.reconciles(self, a: Sharer, b: Sharer) -> Bool {
  every ours: Convention {
    every theirs: Convention {
      if @may_lead_to(ours, a) and @may_lead_to(theirs, b) { get_along(ours, theirs) }
    }
  }
}

pub spec fn Advice.leaves_no_incompatible_pair(self, sharers: [Sharer]) -> Bool {
  every first, a in sharers {
    every second, b in sharers {
      if first < second { @reconciles(a, b) }
    }
  }
}

pub spec fn Advice.can_be_followed(self, file: FileId, catalog: Catalog) -> Bool {
  Scheme.of_lock(@lock).is_available(file, catalog)
}

// If some kind of lock that can be taken, on any file, could be agreed on without changing a
// `fixed` program, then there's advice, and it changes no more programs than that would.
pub spec fn changes_fewest(
  advice: Advice?,
  file: FileId,
  sharers: [Sharer],
  catalog: Catalog,
  fixed: Set<Program>,
) -> Bool {
  opaque
  every scheme: Scheme {
    every changed: List<Program> {
      if scheme.is_available(file, catalog)
          and scheme.needs_only(changed, sharers)
          and spares(changed, fixed) {
        advice is some(given) and given.to_change.size <= changed.size
      }
    }
  }
}

// Each program that was seen locking is either kept or changed, and no other is.
pub spec fn Advice.places_each_program(self, sharers: [Sharer]) -> Bool {
  every program: Program {
    Int(@to_keep.has(program)) + Int(@to_change.has(program))
      == Int(was_seen_locking(program, sharers))
  }
}

// A program that writes is never told that a shared lock is enough. Nor is one that takes this lock
// file in order to write another file.
pub spec fn Advice.lets_no_writer_share(self, sharers: [Sharer]) -> Bool {
  every sharer in sharers {
    if @readers.has(sharer.program) {
      not sharer.convention.writes
        and if @is_shared_enough {
          every protected in sharer.convention.protects { not protected.writes }
        }
    }
  }
}

// All that's promised of the advice, apart from which lock it chooses.
pub spec fn Advice.works_for(self, sharers: [Sharer]) -> Bool {
  opaque
  @leaves_no_incompatible_pair(sharers)
    and @places_each_program(sharers)
    and @lets_no_writer_share(sharers)
}

// Processes that were never seen locking are left out, as we don't know if they'd have to change.
// Returns none if that leaves nobody, or if every lock would have a `fixed` program change.
pub fn advise(file: FileId, sharers: [Sharer], catalog: Catalog, fixed: Set<Program>) -> Advice? {
  spec someone_locks = any sharer in sharers { sharer.convention.locks.size > 0 }
  claim if someone_locks {
    changes_fewest(result, file, sharers, catalog, fixed)
  } else {
    result is none
  }

  claim if someone_locks and fixed.size == 0 { result is not none }
  claim if result is some(advice) {
    advice.works_for(sharers)
      and advice.can_be_followed(file, catalog)
      and spares(advice.to_change, fixed)
  }

  in_use = schemes_in_use(sharers)
  prove someone_locks == (in_use.size > 0)
  if in_use.is_empty() { return none }

  var candidates = in_use.filter(scheme => scheme.is_available(file, catalog))
  if candidates.is_empty() { candidates.push(Scheme { file, kind: :fcntl }) }

  usage = Usage(sharers)
  tried = candidates.map(scheme => adopt(scheme, sharers, usage.parts(scheme), fixed))
  options = tried.filter_map(each => each)
  prove every option in options { candidates.has(Scheme.of_lock(option.lock)) }
  prove every option in options { option.can_be_followed(file, catalog) }

  best = copy options.min_by(each => (each.to_change.size, each.tie_rank(file, sharers, catalog)))

  prove every scheme: Scheme {
    every changed: List<Program> {
      if scheme.is_available(file, catalog)
          and scheme.needs_only(changed, sharers)
          and spares(changed, fixed) {
        best is some(advice) and advice.to_change.size <= changed.size
      }
    }
  } by {
    if not in_use.has(scheme) { unused_is_no_better(scheme, candidates[0], changed, sharers) }
    spec at = candidates.find(scheme) else 0
    prove candidates[at].needs_only(changed, sharers)
    prove tried[at] is some(advice)
      and advice.to_change.size <= changed.size
      and options.has(advice)
  }

  spec everyone = sharers.map(sharer => sharer.program)

  // Changing every program would always do.
  prove candidates[0].needs_only(everyone, sharers)
  prove if fixed.size == 0 { spares(everyone, fixed) }

  best
}

// What an advised lock is on, best first. The file itself needs no agreement on a second name.
type Place = file_itself | declared_lock_file | other_lock_file

fn Advice.place(self, file: FileId, catalog: Catalog) -> Place {
  if @lock.file == file { return :file_itself }
  if catalog.is_declared_lock_file(@lock.file) { :declared_lock_file } else { :other_lock_file }
}

// Whether a kept program was never seen to release the advised lock file.
fn Advice.may_hang(self, file: FileId, sharers: [Sharer]) -> Bool {
  @lock.file != file
    and sharers.any(each => each.never_released.has(@lock.file) and @to_keep.has(each.program))
}

// The lowest wins a tie. The last tie goes to fcntl, which POSIX specifies.
fn Advice.tie_rank(self, file: FileId, sharers: [Sharer], catalog: Catalog) -> (Int, Bool, Bool) {
  (Int(@place(file, catalog)), @may_hang(file, sharers), @lock.kind is :flock)
}

fn schemes_in_use(sharers: [Sharer]) -> List<Scheme> {
  claim every scheme: Scheme {
    result.has(scheme) == any sharer in sharers {
      any lock in sharer.convention.locks { Scheme.of_lock(lock) == scheme }
    }
  }

  Set.of(sharers.flat_map(sharer => sharer.convention.locks.map(Scheme.of_lock))).keys()
}

// A scheme that nobody uses has every program change.
proof fn unused_is_no_better(unused: Scheme, other: Scheme, changed: [Program], sharers: [Sharer]) {
  require every sharer in sharers {
    every lock in sharer.convention.locks { Scheme.of_lock(lock) != unused }
  }

  require unused.needs_only(changed, sharers)
  claim other.needs_only(changed, sharers)
}

fn adopt(scheme: Scheme, sharers: [Sharer], parts: [Convention], fixed: Set<Program>) -> Advice? {
  proved require scheme.has_parts(parts, sharers)

  claim if result is some(given) {
    given.works_for(sharers)
      and Scheme.of_lock(given.lock) == scheme
      and spares(given.to_change, fixed)
  }

  claim every changed: List<Program> {
    if scheme.needs_only(changed, sharers) and spares(changed, fixed) {
      result is some(given) and given.to_change.size <= changed.size
    }
  }

  // Where shared is said to be enough, it conflicts with a lock of each kept writer.
  claim if result is some(given) and given.is_shared_enough {
    every sharer in sharers {
      if given.to_keep.has(sharer.program)
          and sharer.convention.writes
          and sharer.convention.locks.size > 0 {
        any held in sharer.convention.locks {
          held.conflicts_with(Lock { ..given.lock, mode: :shared })
        }
      }
    }
  }

  Split { to_keep, to_change } = try scheme.split(sharers, parts, fixed)
  kept = kept_parts(sharers, parts, to_keep)
  lock = Lock {
    file: scheme.file,
    kind: scheme.kind,
    mode: :exclusive,
    range: covering_range(kept),
  }

  readers = to_change.filter(program => only_reads(program, sharers))
  is_shared_enough = kept.all(is_safe_beside_shared_lock)
    and not sharers.any(each => readers.has(each.program) and each.convention.locks_to_write())
  advice = Advice { lock, to_change, to_keep, readers, is_shared_enough }

  prove advice.lets_no_writer_share(sharers)

  prove every sharer in sharers {
    if is_kept(sharer, advice) and is_shared_enough and sharer.convention.writes {
      any held in scheme.within(sharer).locks { held.mode is :exclusive }
    }
  }

  proof following_works(scheme, advice, sharers)
  advice
}

spec fn is_kept(sharer: Sharer, advice: Advice) -> Bool {
  advice.to_keep.has(sharer.program) and sharer.convention.locks.size > 0
}

spec fn meets_new_lock(kept: Convention, advice: Advice) -> Bool {
  any held in kept.locks {
    held.overlaps(advice.lock)
      and if advice.is_shared_enough and kept.writes { held.mode is :exclusive }
  }
}

proof fn following_works(scheme: Scheme, advice: Advice, sharers: [Sharer]) {
  require advice.lock.mode is :exclusive, scheme.needs_only(advice.to_change, sharers)
  require advice.places_each_program(sharers), advice.lets_no_writer_share(sharers)
  require every sharer in sharers {
    if is_kept(sharer, advice) { meets_new_lock(sharer.convention, advice) }
  }

  claim advice.works_for(sharers)

  prove every first, a in sharers {
    every second, b in sharers {
      if first < second { advice.reconciles(a, b) }
    }
  } by {
    if is_kept(a, advice) and is_kept(b, advice) { more_locks_do_no_harm(scheme, a, b) }
  }
}

proof fn more_locks_do_no_harm(scheme: Scheme, a: Sharer, b: Sharer) {
  require agree(scheme.within(a), scheme.within(b))
  claim get_along(a.convention, b.convention)

  prove every lock in scheme.within(a).locks { a.convention.locks.has(lock) }
  prove every lock in scheme.within(b).locks { b.convention.locks.has(lock) }
}

// The parts of the kept processes that were seen locking.
fn kept_parts(sharers: [Sharer], parts: [Convention], to_keep: [Program]) -> List<Convention> {
  require parts.size == sharers.size

  claim every at, sharer in sharers {
    if to_keep.has(sharer.program) and sharer.convention.locks.size > 0 { result.has(parts[at]) }
  }

  var kept = List<Convention>()
  for at, sharer in sharers {
    if to_keep.has(sharer.program) and not sharer.convention.locks.is_empty() {
      kept.push(parts[at])
    }
  }

  kept
}

// The new lock has to cover every byte that the kept programs may lock.
fn covering_range(kept: [Convention]) -> ByteRange {
  claim every convention in kept {
    every lock in convention.locks {
      result.first <= lock.range.first and lock.range.last <= result.last
    }
  }

  kept_locks = kept.flat_map(each => each.locks)
  ranges = Set.of(kept_locks.map(lock => lock.range)).keys()
  if ranges is [only] { only } else { whole_file }
}

// A process that writes counts here even if it was never seen locking.
fn only_reads(program: Program, sharers: [Sharer]) -> Bool {
  not sharers.any(sharer => sharer.convention.writes and sharer.program == program)
}

fn is_safe_beside_shared_lock(kept: Convention) -> Bool {
  not kept.locks_to_write() or kept.locks.any(lock => lock.mode is :exclusive)
}
