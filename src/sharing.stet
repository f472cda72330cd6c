// Works out from a survey which processes share each file, and by what conventions.
import ./afresh { Series, habitual_locks }
import ./catalog { Catalog }
import ./conventions { Convention, Protected }
import ./credit { records_of_each, series_of_each }
import ./inference { Reliance, infer }
import ./locks { FileId, Lock }
import ./procfs { Process }
import ./programs { Program }
import ./survey { Subject, Survey }
import ./flocks as takers { FlockLog }

// A process that had a certain file open.
pub data Sharer {
  process: Process,
  program: Program,
  samples_taken: Int,
  convention: Convention,
  never_released: List<FileId> = [],  // the lock files that it held in all of its samples
}

pub fn is_shared(sharers: [Sharer]) -> Bool {
  sharers.size >= 2 and sharers.any(sharer => sharer.convention.writes)
}

pub spec fn Sharer.stands_for(self, subject: Subject, file: FileId) -> Bool {
  @process == subject.process
    and @program == subject.program
    and @convention.is_found == subject.is_found
    and @samples_taken == subject.history.samples_taken
    and subject.history.saw_open(file)
    and @convention.is_true_to(subject.history, file)
}

// Whether these are just the processes that had this device and inode open, under whatever names.
pub spec fn are_sharers(sharers: [Sharer], subjects: [Subject], file: FileId) -> Bool {
  sharers.size == subjects.count(subject => subject.history.saw_open(file))
    and (every sharer in sharers {
      any subject in subjects { sharer.stands_for(subject, file) }
    })
    and every subject in subjects {
      if subject.history.saw_open(file) {
        any sharer in sharers { sharer.stands_for(subject, file) }
      }
    }
}

// Whether the process was seen to use that file as stated, while it held a lock on `lock_file`.
pub spec fn saw_use(seen: Survey, process: Process, use: Protected, lock_file: FileId) -> Bool {
  use.file != lock_file and any subject in seen.subjects {
    subject.process == process
      and use.writes == subject.history.saw_writing(use.file)
      and any lock: Lock {
        lock.file == lock_file and subject.history.saw_lock_while_open(lock, use.file)
      }
  }
}

// The processes needn't have had a file open at the same time.
pub fn sharers_by_file(seen: Survey) -> Map<FileId, List<Sharer>> {
  claim every file: FileId { are_sharers(result.get(file) else [], seen.subjects, file) }
  claim every file, sharers in result {
    every sharer in sharers {
      every use in sharer.convention.protects { saw_use(seen, sharer.process, use, file) }
    }
  }

  var reliance = Reliance {}
  for subject in seen.subjects {
    reliance.add(subject.history, file => seen.catalog.role(file))
  }

  var by_file = Map<FileId, List<Sharer>>()
  for at, subject in seen.subjects {
    invariant every file: FileId {
      are_sharers(by_file.get(file) else [], seen.subjects[..at], file)
    }

    spec before = by_file
    add_sharer(edit by_file, subject, reliance, seen.catalog)
    prove every file: FileId {
      are_sharers(by_file.get(file) else [], seen.subjects[..at + 1], file)
    } by {
      one_more_subject(before.get(file) else [], by_file.get(file) else [], seen.subjects, at, file)
    }
  }

  protected = protected_files(by_file, seen.catalog)
  prove every key, uses in protected {
    every use in uses { saw_use(seen, key.1, use, key.0) }
  }

  var annotated = Map<FileId, List<Sharer>>()
  for file, sharers in by_file {
    invariant every done: FileId {
      annotated.has(done) == (by_file.has(done) and not _rest.has(done))
    }

    invariant every done, each in annotated { are_sharers(each, seen.subjects, done) }

    annotated[file] = with_credit(seen, with_protected(sharers, file, protected), file)
  }

  annotated
}

spec fn gains(after: [Sharer], before: [Sharer], subject: Subject, file: FileId) -> Bool {
  if subject.history.saw_open(file) {
    after.size == before.size + 1
      and identical(after[..before.size], before)
      and after[before.size].stands_for(subject, file)
  } else {
    identical(after, before)
  }
}

proof fn one_more_subject(
  before: [Sharer],
  after: [Sharer],
  subjects: [Subject],
  at: Int,
  file: FileId,
) {
  require 0 <= at < subjects.size,
    are_sharers(before, subjects[..at], file),
    gains(after, before, subjects[at], file)
  claim are_sharers(after, subjects[..at + 1], file)
}

fn add_sharer(
  edit by_file: Map<FileId, List<Sharer>>,
  subject: Subject,
  reliance: Reliance,
  catalog: Catalog,
) {
  claim every file: FileId {
    gains(by_file.get(file) else [], (old by_file).get(file) else [], subject, file)
  }

  Subject { process, program, history, .. } = subject
  never_released = history.always_locked().filter(each => catalog.role(each) is not :holds_data)
  own_flocks = subject.flock_log.own_flocks(process.pid)
  by_subject = infer(history, reliance, each => catalog.role(each))
  for file, inferred in by_subject {
    invariant every other: FileId {
      if _rest.has(other) {
        identical(by_file.get(other), (old by_file).get(other))
      } else {
        gains(by_file.get(other) else [], (old by_file).get(other) else [], subject, other)
      }
    }

    var convention = Convention {
      ..inferred,
      is_found: subject.is_found,
      paths: subject.path_log.paths_of(inferred.lock_files(file), catalog),
      joint_flocks: subject.flock_log.joint.keys(),
      own_flocks: copy own_flocks,
    }

    convention.drop_disowned()

    sharer = Sharer {
      process,
      program,
      samples_taken: history.samples_taken,
      convention,
      never_released,
    }

    prove sharer.stands_for(subject, file)
    by_file.get_or_insert(file, []).push(sharer)
  }
}

fn with_protected(
  sharers: [Sharer],
  file: FileId,
  protected: Map<(FileId, Process), List<Protected>>,
) -> List<Sharer> {
  claim every subjects: List<Subject> {
    if are_sharers(sharers, subjects, file) { are_sharers(result, subjects, file) }
  }

  claim every sharer in result {
    sharer.convention.protects == (protected.get((file, sharer.process)) else [])
  }

  annotated = sharers.map(sharer => {
    protects = protected.get((file, sharer.process)) else []
    Sharer { ..sharer, convention: Convention { ..sharer.convention, protects } }
  })

  annotated
}

// Adds what the three-range and three-file rules go by.
fn with_credit(seen: Survey, take sharers: List<Sharer>, file: FileId) -> List<Sharer> {
  claim every subjects: List<Subject> {
    if are_sharers(old sharers, subjects, file) { are_sharers(result, subjects, file) }
  }

  claim every sharer in result {
    any before in old sharers {
      sharer.process == before.process and sharer.convention.protects == before.convention.protects
    }
  }

  records = records_of_each(sharers)
  series = find_series(seen, sharers, file)
  for at, edit sharer in sharers {
    sharer.convention.credited = records[at]
    sharer.convention.series = series[at]
  }

  sharers
}

// No one lock file that's made afresh is held often enough to count beside a lock on `file`. So if
// some process relies on those at one path, they're taken together for the others.
fn find_series(seen: Survey, sharers: [Sharer], file: FileId) -> List<List<Series>> {
  var held: List<List<Lock>> = sharers.map(sharer => sharer.convention.locks)
  series = series_of_each(sharers, held, file, seen.catalog)

  var relied_on = Set<Text>()
  for at, sharer in sharers {
    if sharer.convention.locks_directly(file) { continue }
    relied_on.extend(series[at].map(each => each.path))
  }

  if relied_on.is_empty() { return series }
  for at, sharer in sharers {
    if not sharer.convention.locks_directly(file) { continue }
    subject =
      seen.subjects.first_where(each => each.process == sharer.process) else panic("it was watched")
    held[at] += habitual_locks(relied_on, file, subject.history, seen.catalog)
  }

  series_of_each(sharers, held, file, seen.catalog)
}

spec fn shows_use(sharers: [Sharer], process: Process, use: Protected, lock_file: FileId) -> Bool {
  use.file != lock_file and any sharer in sharers {
    sharer.process == process
      and sharer.convention.writes == use.writes
      and any lock in sharer.convention.locks { lock.file == lock_file }
  }
}

// Says what each lock file is for, in each process that takes it.
fn protected_files(
  by_file: Map<FileId, List<Sharer>>,
  catalog: Catalog,
) -> Map<(FileId, Process), List<Protected>> {
  claim every key, uses in result {
    every use in uses {
      by_file.get(use.file) is some(sharers) and shows_use(sharers, key.1, use, key.0)
    }
  }

  var protected = Map<(FileId, Process), List<Protected>>()
  for file, sharers in by_file {
    if not is_shared(sharers) or catalog.role(file) is :lock_file { continue }

    var taken_by_writers = Set<FileId>()
    for sharer in sharers {
      if sharer.convention.writes { taken_by_writers.add_all(sharer.convention.lock_files(file)) }
    }

    for sharer in sharers {
      for lock_file in sharer.convention.lock_files(file) {
        // An empty file that only the readers lock is more likely to be a new register.
        if taken_by_writers.has(lock_file) or catalog.role(lock_file) is :lock_file {
          use = Protected { file, writes: sharer.convention.writes }
          protected.get_or_insert((lock_file, sharer.process), []).push(use)
        }
      }
    }
  }

  protected
}
