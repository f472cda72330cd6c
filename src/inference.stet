// Infers from a process's samples how it locks each of its files.
import ./catalog { Role }
import ./closer_look { CloserLooks }
import ./flocks { OwnFlock, is_disowned, without_disowned }
import ./locks { FileId, Lock, group_by_file, tidy }
import ./samples { History, OpenFile, Sightings, is_nearly_all, lists, lists_as_written }

// What a process's samples show of how it uses one file.
pub data FileUse {
  writes: Bool,
  locks: List<Lock> = [],           // on the file, or on lock files for it
  own_flocks: List<OwnFlock> = [],  // These say which exclusive flocks were left out of `locks`.
  weak_guesses: List<FileId> = [],  // guessed lock files that it often had the file open without
  open_samples: Int,
  locked_samples: Int = 0,
}

pub fn FileUse.locks_directly(self, file: FileId) -> Bool { @locks.any(lock => lock.file == file) }

// Whether `held` has every lock that was seen on the file, unless it's disowned, and no other but
// those that the process was seen to hold with the file open.
pub spec fn are_locks_for(
  file: FileId,
  held: [Lock],
  own_flocks: [OwnFlock],
  history: History,
) -> Bool {
  (every lock: Lock {
    if lock.file == file and history.saw_lock(lock) {
      held.has(lock) or is_disowned(lock, held, own_flocks)
    }
  })
    and every lock in held {
      history.saw_lock(lock) and (lock.file == file or history.saw_lock_while_open(lock, file))
    }
}

pub spec fn FileUse.is_true_to(self, history: History, file: FileId) -> Bool {
  @writes == history.saw_writing(file) and are_locks_for(file, @locks, @own_flocks, history)
}

// A possible lock file that a process held while it had a certain file open.
data Companion {
  locks: List<Lock> = [],
  samples: Int = 0,
  samples_with_own_lock: Int = 0,  // how often the open file was itself locked too
}

// What the samples in which one file was open add up to.
data Evidence {
  writes: Bool = false,
  open_samples: Int = 0,
  samples_with_own_lock: Int = 0,
  samples_with_companion: Int = 0,
  companions: Map<FileId, Companion> = Map(),
}

// For each file, the guessed lock files that some process uses for it without ever locking the file
// itself. They count for its other processes too.
pub data Reliance { by_file: Map<FileId, Set<FileId>> = Map() }

fn Reliance.has(self, lock_file: FileId, file: FileId) -> Bool {
  @by_file.get(file) is some(guesses) and guesses.has(lock_file)
}

pub fn Reliance.add(edit self, history: History, role: fn(FileId) -> Role) {
  var locked = Set<FileId>()
  for _, sightings in history.sightings { locked.extend(sightings.locks.map(lock => lock.file)) }

  guesses = locked.filter(file => role(file) is :either)
  for files, sightings in history.sightings {
    held = sightings.locks.keys().filter(lock => guesses.has(lock.file))
    for open in files {
      if locked.has(open.file) { continue }
      for lock in held {
        if history.closer_looks.rule_out(lock, open.file) { continue }
        @by_file.get_or_insert(open.file, Set()).add(lock.file)
      }
    }
  }
}

// Returns the process's use of each file that it was seen to have open.
pub fn infer(
  history: History,
  own_flocks: [OwnFlock],
  reliance: Reliance,
  role: fn(FileId) -> Role,
) -> Map<FileId, FileUse> {
  claim every file: FileId { result.has(file) == history.saw_open(file) }
  claim every file, use in result {
    use.is_true_to(history, file) and identical(use.own_flocks, own_flocks)
  }

  // A lock on one register never passes for a lock on another.
  claim every file, use in result {
    every lock in use.locks { lock.file == file or role(lock.file) is not :holds_data }
  }

  // It has no locks only if it was never seen holding a possible lock file either.
  claim every file, use in result {
    every lock: Lock {
      if history.saw_lock_while_open(lock, file) and role(lock.file) is not :holds_data {
        use.locks.size > 0
      }
    }
  }

  own_locks = locks_by_file(history)
  context = Context { own_locks, reliance, closer_looks: history.closer_looks }
  by_file = gather(history, context, role)

  var uses = Map<FileId, FileUse>()
  for file, evidence in by_file {
    invariant every done: FileId {
      uses.has(done) == (by_file.has(done) and not _rest.has(done))
    }

    invariant every done, use in uses {
      use.is_true_to(history, done)
        and identical(use.own_flocks, own_flocks)
        and (every lock in use.locks { lock.file == done or role(lock.file) is not :holds_data })
    }

    invariant every done, use in uses {
      use.locks.size > 0
        or (not own_locks.has(done) and every lock: Lock { not credits(by_file, done, lock) })
    }

    uses[file] = evidence.file_use(own_locks.get(file) else [], own_flocks, role)
  }

  uses
}

fn locks_by_file(history: History) -> Map<FileId, List<Lock>> {
  claim every file, held in result {
    held.size > 0 and every lock in held { lock.file == file and history.saw_lock(lock) }
  }

  claim every lock: Lock {
    if history.saw_lock(lock) { result.get(lock.file) is some(held) and held.has(lock) }
  }

  var all = Set<Lock>()
  for _, sightings in history.sightings { all.add_all(sightings.locks) }
  prove every lock: Lock { history.saw_lock(lock) == all.has(lock) }
  group_by_file(all.keys())
}

// What the whole watch shows, which decides whether a lock file in one of its samples counts.
data Context {
  own_locks: read Map<FileId, List<Lock>>,  // the process's locks on each file itself
  reliance: read Reliance,
  closer_looks: read CloserLooks,
}

// Whether a lock on another file, which has that role, may be what protects `file`.
spec fn Context.may_protect(self, lock: Lock, file: FileId, role: Role) -> Bool {
  is_relied_on = @reliance.by_file.get(file) is some(guesses) and guesses.has(lock.file)
  lock.file != file
    and not @closer_looks.rule_out(lock, file)
    and (role is :lock_file or (role is :either and (is_relied_on or not @own_locks.has(file))))
}

spec fn credits(by_file: Map<FileId, Evidence>, file: FileId, lock: Lock) -> Bool {
  by_file.get(file) is some(evidence) and evidence.has(lock)
}

spec fn shows_writer(by_file: Map<FileId, Evidence>, file: FileId) -> Bool {
  by_file.get(file) is some(evidence) and evidence.writes
}

fn gather(history: History, context: Context, role: fn(FileId) -> Role) -> Map<FileId, Evidence> {
  claim every file: FileId { result.has(file) == history.saw_open(file) }
  claim every file: FileId { shows_writer(result, file) == history.saw_writing(file) }
  claim every file: FileId {
    every lock: Lock {
      credits(result, file, lock)
        == (history.saw_both(lock, file) and context.may_protect(lock, file, role(lock.file)))
    }
  }

  var by_file = Map<FileId, Evidence>()
  for files, sightings in history.sightings {
    invariant every file: FileId {
      by_file.has(file)
        == any done, _ in history.sightings { not _rest.has(done) and lists(done, file) }
    }

    invariant every file: FileId {
      shows_writer(by_file, file)
        == any done, _ in history.sightings { not _rest.has(done) and lists_as_written(done, file) }
    }

    invariant every file: FileId {
      every lock: Lock {
        credits(by_file, file, lock)
          == (context.may_protect(lock, file, role(lock.file))
            and any done, alike in history.sightings {
              not _rest.has(done) and alike.locks.has(lock) and lists(done, file)
            })
      }
    }

    add_sightings(edit by_file, files, sightings, context, role)
  }

  by_file
}

fn add_sightings(
  edit by_file: Map<FileId, Evidence>,
  files: [OpenFile],
  sightings: Sightings,
  context: Context,
  role: fn(FileId) -> Role,
) {
  claim every file: FileId {
    by_file.has(file) == ((old by_file).has(file) or lists(files, file))
  }

  claim every file: FileId {
    shows_writer(by_file, file)
      == (shows_writer(old by_file, file) or lists_as_written(files, file))
  }

  claim every file: FileId {
    every lock: Lock {
      credits(by_file, file, lock)
        == (credits(old by_file, file, lock)
          or (lists(files, file)
            and sightings.locks.has(lock)
            and context.may_protect(lock, file, role(lock.file))))
    }
  }

  Context { own_locks, reliance, closer_looks } = context
  possible = sightings.locks.keys().filter(lock => role(lock.file) is not :holds_data)
  sure = Set.of(possible.map(lock => lock.file).filter(file => role(file) is :lock_file))
  prove every lock: Lock {
    possible.has(lock) == (sightings.locks.has(lock) and role(lock.file) is not :holds_data)
  }

  prove every lock in possible { sure.has(lock.file) == (role(lock.file) is :lock_file) }

  for at, open in files {
    invariant every file: FileId {
      every lock: Lock {
        credits(by_file, file, lock)
          == (credits(old by_file, file, lock)
            or (lists(files[..at], file)
              and sightings.locks.has(lock)
              and context.may_protect(lock, file, role(lock.file))))
      }
    }

    invariant every file: FileId {
      by_file.has(file) == ((old by_file).has(file) or lists(files[..at], file))
    }

    invariant every file: FileId {
      shows_writer(by_file, file)
        == (shows_writer(old by_file, file) or lists_as_written(files[..at], file))
    }

    spec before = by_file
    edit evidence = by_file.get_or_insert(open.file, Evidence {})

    // A file that's merely empty may be another register, so someone has to rely on it.
    counted = possible.filter(lock => {
      (not own_locks.has(open.file) or sure.has(lock.file) or reliance.has(lock.file, open.file))
        and not closer_looks.rule_out(lock, open.file)
    })

    evidence.add(open, group_by_file(counted), sightings.count)

    prove every lock: Lock {
      credits(by_file, open.file, lock)
        == (credits(before, open.file, lock)
          or (sightings.locks.has(lock) and context.may_protect(lock, open.file, role(lock.file))))
    }

    prove every file: FileId {
      if file != open.file {
        every lock: Lock { credits(by_file, file, lock) == credits(before, file, lock) }
      }
    }

    prove every file: FileId {
      lists(files[..at + 1], file) == (lists(files[..at], file) or file == open.file)
    }
  }
}

spec fn Evidence.has(self, lock: Lock) -> Bool {
  any _, companion in @companions { companion.locks.has(lock) }
}

fn Evidence.add(edit self, open: OpenFile, on_lock_files: Map<FileId, List<Lock>>, count: Int) {
  claim @writes == (old @writes or open.writes)
  claim every lock: Lock {
    @has(lock)
      == ((old self).has(lock)
        or any file, held in on_lock_files { file != open.file and held.has(lock) })
  }

  if open.writes { @writes = true }
  @open_samples += count
  if open.is_locked { @samples_with_own_lock += count }
  if on_lock_files.any((file, _) => file != open.file) { @samples_with_companion += count }

  for file, held in on_lock_files {
    invariant every lock: Lock {
      @has(lock)
        == ((old self).has(lock) or any done, locks in on_lock_files {
          not _rest.has(done) and done != open.file and locks.has(lock)
        })
    }

    if file == open.file { continue }
    edit companion = @companions.get_or_insert(file, Companion {})
    companion.locks.extend(held)
    companion.samples += count
    if open.is_locked { companion.samples_with_own_lock += count }
  }
}

fn Evidence.file_use(
  self,
  own_locks: [Lock],
  own_flocks: [OwnFlock],
  role: fn(FileId) -> Role,
) -> FileUse {
  claim result.writes == @writes and identical(result.own_flocks, own_flocks)
  claim every lock in result.locks { own_locks.has(lock) or @has(lock) }
  claim every lock: Lock {
    if own_locks.has(lock) or (own_locks.size == 0 and @has(lock)) {
      result.locks.has(lock) or is_disowned(lock, result.locks, result.own_flocks)
    }
  }

  var held = copy own_locks, weak_guesses = List<FileId>()
  for lock_file, companion in @companions {
    if not own_locks.is_empty() and not @is_habit(companion) { continue }
    held.extend(companion.locks)
    if not is_nearly_all(companion.samples, @open_samples) and role(lock_file) is :either {
      weak_guesses.push(lock_file)
    }
  }

  tidy(edit held)
  FileUse {
    writes: @writes,
    locks: without_disowned(held, own_flocks),
    own_flocks,
    weak_guesses,
    open_samples: @open_samples,
    locked_samples: if own_locks.is_empty() {
      @samples_with_companion
    } else {
      @samples_with_own_lock
    },
  }
}

// If a process locks the file itself, a lock file that it holds only some of that time is for
// something else.
fn Evidence.is_habit(self, companion: Companion) -> Bool {
  is_nearly_all(companion.samples_with_own_lock, @samples_with_own_lock)
}
