// Decides whether two processes' conventions for one file keep each other out.
import ./afresh { Series }
import ./conventions { Convention, Records }
import ./flocks { flock_apart, use_own_descriptors }
import ./locks {
  FileId, Kind, Lock, any_conflict, any_overlap, group_by_file, in_mode, lock_files_in,
}
import ./paths { doubtful_files, is_doubtful }

pub type Cause = joint_flock | none_exclusive | different_ranges | different_kinds | different_files

// Why samples can't settle a pair.
pub type Doubt =
  | different_paths  // Only lock files keep them apart, and each may be two with one inode.
  | stray_lock_file  // Only a lock file keeps them apart, and it may be meant for another file.
  | weak_guess       // Only a guessed lock file keeps them apart, and it isn't always held.
  | record_locks     // Both lock a record at a time, and weren't seen to want the same one.
  | made_afresh      // Both keep remaking one lock file, and no conflict was seen on it.
  | handed_down      // Both were found with one inherited flock, and may take turns under it.

pub type Verdict =
  | both_read      // Neither writes, so they needn't exclude each other.
  | readers_share  // It's a lock file, which both take shared in order to read another file.
  | unobserved     // At least one was never seen locking.
  | compatible
  | uncertain(Doubt)
  | incompatible(Cause)

// Whether `lock` is an flock that both processes take through one inherited descriptor.
spec fn is_joint(lock: Lock, a: Convention, b: Convention) -> Bool {
  lock.kind is :flock
    and a.joint_flocks.any(joint => joint.id.file == lock.file and b.joint_flocks.has(joint))
    and not flock_apart(lock.file, a.own_flocks, b.own_flocks)
}

// Whether any of one process's locks keeps out any of the other's.
pub fn can_exclude(a: Convention, b: Convention) -> Bool {
  claim result == has_conflict(a, b)

  any_conflict(without_joint(a, b), b.locks)
}

// The same, leaving out their locks on these files.
fn can_exclude_without(files: Set<FileId>, a: Convention, b: Convention) -> Bool {
  claim result == any x in a.locks {
    any y in b.locks {
      x.conflicts_with(y) and not is_joint(x, a, b) and not files.has(x.file)
    }
  }

  any_conflict(without_joint(a, b).filter(lock => not files.has(lock.file)), b.locks)
}

// Our locks, apart from those that we share with them through an inherited descriptor.
fn without_joint(ours: Convention, theirs: Convention) -> List<Lock> {
  claim every lock: Lock {
    result.has(lock) == (ours.locks.has(lock) and not is_joint(lock, ours, theirs))
  }

  their_joint = Set.of(theirs.joint_flocks)
  files =
    Set.of(ours.joint_flocks.filter(joint => their_joint.has(joint)).map(joint => joint.id.file))
  ours.locks.filter(lock => {
    lock.kind is :fcntl
      or not files.has(lock.file)
      or use_own_descriptors(lock.file, ours.own_flocks, theirs.own_flocks)
  })
}

spec fn shows_three_ranges(held: [Lock], file: FileId) -> Bool {
  any x in held {
    any y in held {
      any z in held {
        x.file == file
          and y.file == file
          and z.file == file
          and x.kind is :fcntl
          and y.kind is :fcntl
          and z.kind is :fcntl
          and x.range != y.range
          and x.range != z.range
          and y.range != z.range
      }
    }
  }
}

spec fn moves_among_records(ours: Convention, file: FileId) -> Bool {
  shows_three_ranges(ours.locks, file)
    or ((any lock in ours.locks { lock.kind is :fcntl and lock.file == file })
      and any records in ours.credited { records.file == file })
}

// Whether both move from record to record of some file, where we lock one exclusively. We may then
// keep them out of it, without any sample having shown that.
spec fn may_meet_on_a_record(ours: Convention, theirs: Convention) -> Bool {
  any lock in ours.locks {
    lock.kind is :fcntl
      and (lock.mode is :exclusive
        or ours.credited.has(Records { file: lock.file, has_exclusive: true }))
      and moves_among_records(ours, lock.file)
      and moves_among_records(theirs, lock.file)
  }
}

pub fn both_lock_records(a: Convention, b: Convention) -> Bool {
  claim result == may_meet(a, b)

  ours = files_moved_among(a)
  theirs = files_moved_among(b)
  has_exclusive_on_both(a, ours, theirs) or has_exclusive_on_both(b, ours, theirs)
}

fn has_exclusive_on_both(convention: Convention, ours: Set<FileId>, theirs: Set<FileId>) -> Bool {
  convention.locks.any(lock => {
    lock.kind is :fcntl
      and ours.has(lock.file)
      and theirs.has(lock.file)
      and (lock.mode is :exclusive
        or convention.credited.has(Records { file: lock.file, has_exclusive: true }))
  })
}

fn files_moved_among(convention: Convention) -> Set<FileId> {
  claim every file: FileId { result.has(file) == moves_among_records(convention, file) }

  var files = record_files(convention.locks)
  for records in convention.credited {
    if files.has(records.file) { continue }
    if convention.locks.any(lock => lock.is_fcntl_on(records.file)) { files.add(records.file) }
  }

  files
}

// The files that are locked a record at a time.
fn record_files(held: [Lock]) -> Set<FileId> {
  claim every file: FileId { result.has(file) == shows_three_ranges(held, file) }

  var files = Set<FileId>()
  by_file = group_by_file(held)
  for file, on_file in by_file {
    prove shows_three_ranges(on_file, file) == shows_three_ranges(held, file)
    if has_three_ranges(on_file, file) { files.add(file) }
  }

  files
}

// One or two ranges may be fixed ones, such as a header. Three are taken to be records.
fn has_three_ranges(held: [Lock], file: FileId) -> Bool {
  claim result == shows_three_ranges(held, file)

  first = held.first_where(lock => lock.is_fcntl_on(file)) else return false
  second =
    held.first_where(lock => lock.is_fcntl_on(file) and lock.range != first.range) else return false
  held.any(
    lock => lock.is_fcntl_on(file) and lock.range != first.range and lock.range != second.range
  )
}

fn both_make_afresh(a: Convention, b: Convention) -> Bool {
  claim result == have_like_series(a, b)

  theirs = Set.of(b.series)
  a.series.any(ours => {
    theirs.has(Series { ..ours, has_exclusive: true })
      or (ours.has_exclusive and theirs.has(Series { ..ours, has_exclusive: false }))
  })
}

// Whether two processes share a lock file as readers of a file that it protects. They may have
// opened the lock file for writing, but they aren't meant to keep each other out.
pub fn share_as_readers(a: Convention, b: Convention) -> Bool {
  claim result == are_fellow_readers(a, b)

  a.protects.any(each => not each.writes and b.protects.has(each))
    and any_overlap(in_mode(a.locks, :shared), in_mode(b.locks, :shared))
}

// Of two processes that can't exclude each other, whether they may be a wrapper's helpers.
pub fn may_be_helpers(a: Convention, b: Convention) -> Bool {
  claim if not has_conflict(a, b) { result == were_found_sharing_a_flock(a, b) }

  a.is_found and b.is_found and any_conflict(a.locks, b.locks)
}

pub spec fn were_found_sharing_a_flock(a: Convention, b: Convention) -> Bool {
  a.is_found and b.is_found and any x in a.locks {
    any y in b.locks { x.conflicts_with(y) and is_joint(x, a, b) }
  }
}

pub spec fn has_conflict(a: Convention, b: Convention) -> Bool {
  any x in a.locks {
    any y in b.locks { x.conflicts_with(y) and not is_joint(x, a, b) }
  }
}

pub spec fn may_meet(a: Convention, b: Convention) -> Bool {
  may_meet_on_a_record(a, b) or may_meet_on_a_record(b, a)
}

pub spec fn are_fellow_readers(a: Convention, b: Convention) -> Bool {
  (any ours in a.protects {
    any theirs in b.protects {
      ours.file == theirs.file and not ours.writes and not theirs.writes
    }
  })
    and any x in a.locks {
      any y in b.locks { x.mode is :shared and y.mode is :shared and x.overlaps(y) }
    }
}

// Whether one of them writes, and both were seen locking, but no two of their locks conflict.
pub spec fn fail_to_exclude(a: Convention, b: Convention) -> Bool {
  (a.writes or b.writes) and a.locks.size > 0 and b.locks.size > 0 and not has_conflict(a, b)
}

// Whether they're incompatible, or would be but for making their lock file afresh or being found
// with one inherited flock.
pub spec fn are_at_odds(a: Convention, b: Convention) -> Bool {
  fail_to_exclude(a, b) and not may_meet(a, b) and not are_fellow_readers(a, b)
}

spec fn have_like_series(a: Convention, b: Convention) -> Bool {
  any x in a.series {
    any y in b.series {
      x.path == y.path and x.kind == y.kind and (x.has_exclusive or y.has_exclusive)
    }
  }
}

pub spec fn are_incompatible(a: Convention, b: Convention) -> Bool {
  are_at_odds(a, b) and not have_like_series(a, b) and not were_found_sharing_a_flock(a, b)
}

// Whether there's a writer, and they conflict only on files that are a weak guess for one of them.
pub spec fn rest_on_weak_guesses(a: Convention, b: Convention) -> Bool {
  (a.writes or b.writes) and has_conflict(a, b) and every x in a.locks {
    every y in b.locks {
      if x.conflicts_with(y) and not is_joint(x, a, b) {
        a.weak_guesses.has(x.file) or b.weak_guesses.has(x.file)
      }
    }
  }
}

// Whether there's a writer, and they conflict only on lock files that are doubtful for them.
pub spec fn rest_on_doubtful_files(a: Convention, b: Convention) -> Bool {
  (a.writes or b.writes) and has_conflict(a, b) and every x in a.locks {
    every y in b.locks {
      if x.conflicts_with(y) and not is_joint(x, a, b) { is_doubtful(x.file, a.paths, b.paths) }
    }
  }
}

pub fn judge(file: FileId, a: Convention, b: Convention) -> Verdict {
  spec has_writer = a.writes or b.writes

  claim (result is :incompatible(_)) == are_incompatible(a, b)
  claim (result is :uncertain(:record_locks)) == (fail_to_exclude(a, b) and may_meet(a, b))
  claim (result is :uncertain(:made_afresh)) == (are_at_odds(a, b) and have_like_series(a, b))
  claim (result is :uncertain(:handed_down))
    == (are_at_odds(a, b) and not have_like_series(a, b) and were_found_sharing_a_flock(a, b))
  claim (result is :unobserved) == (has_writer and (a.locks.size == 0 or b.locks.size == 0))
  claim if result is :readers_share { are_fellow_readers(a, b) }
  claim (result is :uncertain(:different_paths)) == rest_on_doubtful_files(a, b)
  claim if rest_on_weak_guesses(a, b) { result is :uncertain(_) }
  claim if result is :uncertain(:weak_guess) { rest_on_weak_guesses(a, b) }

  // A writer is never cleared by locks that the kernel would grant to both at once.
  claim if has_writer and result is :compatible | :both_read {
    any x in a.locks {
      any y in b.locks {
        x.file == y.file
          and x.kind == y.kind
          and (x.mode is :exclusive or y.mode is :exclusive)
          and x.range.first <= y.range.last
          and y.range.first <= x.range.last
      }
    }
  }

  if not a.writes and not b.writes { return :both_read }
  if a.locks.is_empty() or b.locks.is_empty() { return :unobserved }
  if not can_exclude(a, b) {
    if both_lock_records(a, b) { return :uncertain(:record_locks) }
    if share_as_readers(a, b) { return :readers_share }
    if both_make_afresh(a, b) { return :uncertain(:made_afresh) }
    if may_be_helpers(a, b) { return :uncertain(:handed_down) }
    return :incompatible(cause(a.locks, b.locks))
  }

  doubtful = doubtful_files(a.paths, b.paths)
  if not doubtful.is_empty() and not can_exclude_without(doubtful, a, b) {
    return :uncertain(:different_paths)
  }

  if (a.locks_several_files() or b.locks_several_files())
      and not can_exclude(a.only_on(file), b)
      and (has_stray_lock_file(file, a, b) or has_stray_lock_file(file, b, a)) {
    return :uncertain(:stray_lock_file)
  }

  weak_guesses = Set.of(a.weak_guesses + b.weak_guesses)
  if weak_guesses.is_empty() or can_exclude_without(weak_guesses, a, b) { return :compatible }
  :uncertain(:weak_guess)
}

spec fn as_given(found: Convention, series: [Series]) -> Convention {
  Convention { ..found, is_found: false, credited: [], series }
}

pub spec fn is_suspect(verdict: Verdict) -> Bool { verdict is :incompatible(_) | :uncertain(_) }

// A pair that would be listed if both were given by pid, with whatever series, is listed anyway.
pub proof fn finding_clears_no_pair(
  file: FileId,
  a: Convention,
  b: Convention,
  series_of_a: List<Series>,
  series_of_b: List<Series>,
) {
  claim if is_suspect(judge(file, as_given(a, series_of_a), as_given(b, series_of_b))) {
    is_suspect(judge(file, a, b))
  }
}

// Whether we use a lock file that doesn't keep them out. Samples can't show which of a process's
// lock files goes with which of its open files, so that may be the one that we rely on.
fn has_stray_lock_file(file: FileId, ours: Convention, theirs: Convention) -> Bool {
  our_locks = group_by_file(without_joint(ours, theirs))
  their_locks = group_by_file(theirs.locks)
  lock_files_in(ours.locks, file).any(locked => {
    not any_conflict(our_locks.get(locked) else [], their_locks.get(locked) else [])
  })
}

// Explains the nearest miss between two processes that can't exclude each other.
fn cause(ours: [Lock], theirs: [Lock]) -> Cause {
  if any_conflict(ours, theirs) { return :joint_flock }
  if any_overlap(ours, theirs) { return :none_exclusive }

  their_kinds = Set.of(theirs.map(lock => (lock.file, lock.kind)))
  if ours.any(lock => their_kinds.has((lock.file, lock.kind))) { return :different_ranges }
  if ours.any(lock => Kind.all.any(kind => their_kinds.has((lock.file, kind)))) {
    return :different_kinds
  }

  :different_files
}
