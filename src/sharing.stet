// Works out from a survey which processes share each file, and by what conventions.
import ./catalog { Catalog }
import ./conventions { Convention, Protected }
import ./credit { records_of_each, series_of_each }
import ./locks { FileId, Lock, lock_files_in }
import ./openers { Opener, are_openers, openers_by_file }
import ./procfs { Process }
import ./programs { Program }
import ./survey { Subject, Survey }
import ./flocks as takers { FlockLog }

// A process that had a certain file open, with all that's needed to judge it.
pub data Sharer {
  process: Process,
  program: Program,
  samples_taken: Int,
  convention: Convention,
  never_released: List<FileId> = [],  // the lock files that it held in all of its samples
}

// Whether a file counts as shared, if these processes had it open.
pub fn is_shared<T>(processes: [T], writes: fn(T) -> Bool) -> Bool {
  processes.size >= 2 and processes.any(writes)
}

pub spec fn Sharer.stands_for(self, subject: Subject, file: FileId) -> Bool {
  @process == subject.process
    and @program == subject.program
    and @convention.is_found == subject.is_found
    and @samples_taken == subject.history.samples_taken
    and subject.history.saw_open(file)
    and @convention.is_true_to(subject.history, file)
}

// Whether these are just the processes that had this device and inode open, under whatever names.
pub spec fn are_sharers(sharers: [Sharer], subjects: [Subject], file: FileId) -> Bool {
  sharers.size == subjects.count(subject => subject.history.saw_open(file))
    and (every sharer in sharers {
      any subject in subjects { sharer.stands_for(subject, file) }
    })
    and every subject in subjects {
      if subject.history.saw_open(file) {
        any sharer in sharers { sharer.stands_for(subject, file) }
      }
    }
}

// Whether the process was seen to use that file as stated, while it held a lock on `lock_file`.
pub spec fn saw_use(seen: Survey, process: Process, use: Protected, lock_file: FileId) -> Bool {
  use.file != lock_file and any subject in seen.subjects {
    subject.process == process
      and use.writes == subject.history.saw_writing(use.file)
      and any lock: Lock {
        lock.file == lock_file and subject.history.saw_lock_while_open(lock, use.file)
      }
  }
}

// The processes needn't have had a file open at the same time.
pub fn sharers_by_file(seen: Survey) -> Map<FileId, List<Sharer>> {
  claim every file: FileId { are_sharers(result.get(file) else [], seen.subjects, file) }
  claim every file, sharers in result {
    every sharer in sharers {
      every use in sharer.convention.protects { saw_use(seen, sharer.process, use, file) }
    }
  }

  opened = openers_by_file(seen)
  protected = protected_files(opened, seen.catalog)
  prove every key, uses in protected {
    every use in uses { saw_use(seen, key.1, use, key.0) }
  }

  var by_file = Map<FileId, List<Sharer>>()
  for file, openers in opened {
    invariant every done: FileId {
      by_file.has(done) == (opened.has(done) and not _rest.has(done))
    }

    invariant every done, each in by_file { are_sharers(each, seen.subjects, done) }

    by_file[file] = sharers_of(file, openers, protected, seen.catalog)
  }

  by_file
}

// What each lock file is for, in each process that takes it.
type ProtectedFiles = Map<(FileId, Process), List<Protected>>

fn sharers_of(
  file: FileId,
  openers: [Opener],
  protected: ProtectedFiles,
  catalog: Catalog,
) -> List<Sharer> {
  claim every subjects: List<Subject> {
    if are_openers(openers, subjects, file) { are_sharers(result, subjects, file) }
  }

  claim every sharer in result {
    sharer.convention.protects == (protected.get((file, sharer.process)) else [])
  }

  records = records_of_each(openers)
  series = series_of_each(openers, file, catalog)
  List.filled_by(openers.size, at => {
    Opener { subject, use, never_released } = openers[at]
    Sharer {
      process: subject.process,
      program: subject.program,
      samples_taken: subject.history.samples_taken,
      never_released,
      convention: Convention {
        writes: use.writes,
        locks: use.locks,
        joint_flocks: subject.flock_log.joint.keys(),
        own_flocks: use.own_flocks,
        protects: protected.get((file, subject.process)) else [],
        weak_guesses: use.weak_guesses,
        series: series[at],
        paths: subject.path_log.paths_of(lock_files_in(use.locks, file), catalog),
        credited: records[at],
        open_samples: use.open_samples,
        locked_samples: use.locked_samples,
        is_found: subject.is_found,
      },
    }
  })
}

spec fn shows_use(openers: [Opener], process: Process, use: Protected, lock_file: FileId) -> Bool {
  use.file != lock_file and any opener in openers {
    opener.subject.process == process
      and opener.use.writes == use.writes
      and any lock in opener.use.locks { lock.file == lock_file }
  }
}

fn protected_files(by_file: Map<FileId, List<Opener>>, catalog: Catalog) -> ProtectedFiles {
  claim every key, uses in result {
    every use in uses {
      by_file.get(use.file) is some(openers) and shows_use(openers, key.1, use, key.0)
    }
  }

  var protected: ProtectedFiles = Map()
  for file, openers in by_file {
    if not is_shared(openers, each => each.use.writes) { continue }
    if catalog.role(file) is :lock_file { continue }

    var taken_by_writers = Set<FileId>()
    for opener in openers {
      if opener.use.writes {
        taken_by_writers.add_all(lock_files_in(opener.use.locks, file))
      }
    }

    for opener in openers {
      for lock_file in lock_files_in(opener.use.locks, file) {
        // An empty file that only the readers lock is more likely to be a new register.
        if taken_by_writers.has(lock_file) or catalog.role(lock_file) is :lock_file {
          use = Protected { file, writes: opener.use.writes }
          protected.get_or_insert((lock_file, opener.subject.process), []).push(use)
        }
      }
    }
  }

  protected
}
