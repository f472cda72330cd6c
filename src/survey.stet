// Everything that a watch has seen.
import ./afresh { Series, habitual_locks }
import ./catalog { Catalog }
import ./conventions { Convention, Protected, Reliance }
import ./credit { records_of_each, series_of_each }
import ./locks { FileId, Lock, Pid }
import ./paths { PathLog }
import ./procfs { Process }
import ./programs { Program }
import ./samples { History, Sample }
import ./flocks as takers { FlockLog }

// A process that's being watched.
pub data Subject {
  process: Process,
  program: Program,
  is_found: Bool = false,   // A search found it, and it wasn't given by pid.
  roots: Set<Pid> = Set(),  // the --under processes that it was seen to be under
  history: History = History(),
  path_log: PathLog = PathLog(),
  flock_log: FlockLog = FlockLog(),
  has_exited: Bool = false,
}

pub data Survey {
  subjects: List<Subject>,  // Those that were given by pid come first.
  catalog: Catalog = Catalog(),
  roots: List<Pid> = [],         // the processes that were given with --under
  hidden: Set<Process> = Set(),  // those under them that we couldn't look at before they were found
  unplaced: Set<Pid> = Set(),    // those whose parents we couldn't read, so they may be under one
  replaced: Set<Text> = Set(),   // the --file names that were seen to lead to another file
}

// A process that had a certain file open.
pub data Sharer {
  process: Process,
  program: Program,
  samples_taken: Int,
  convention: Convention,
  never_released: List<FileId> = [],  // the lock files that it held in all of its samples
}

pub fn Survey.record(edit self, subject: Size, sample: Sample) {
  require subject < @subjects.size

  // The sample counts once, and for that process alone.
  claim @subjects.size == (old @subjects).size
  claim @subjects[subject].history.is_after((old @subjects)[subject].history, sample)
  claim every at, before in old @subjects {
    @subjects[at].process == before.process
      and @subjects[at].has_exited == before.has_exited
      and (at == subject or identical(@subjects[at].history, before.history))
  }

  @subjects[subject].history.record(sample)
  @subjects[subject].path_log.record(sample)
  @subjects[subject].flock_log.record(@subjects[subject].process.pid, sample)
  @catalog.record(sample)

  for other in 0..@subjects.size {
    if other == subject or @subjects[other].has_exited { continue }
    @subjects.edit_two(subject, other, (ours, theirs) => {
      ours.flock_log.note_joint(edit theirs.flock_log, theirs.process.pid)
    })
  }
}

// How many processes the search couldn't look at, whether or not it found them at another time.
pub fn Survey.hidden_count(self) -> Int {
  claim result >= @hidden.size
  claim if @unplaced.size > 0 { result > 0 }

  with_gaps = @subjects.filter(each => each.is_found and each.history.has_gaps())
  known = @hidden.keys() + with_gaps.map(each => each.process).filter(each => not @hidden.has(each))
  known.size + @unplaced.count(pid => not known.any(each => each.pid == pid))
}

pub fn is_shared(sharers: [Sharer]) -> Bool {
  sharers.size >= 2 and sharers.any(sharer => sharer.convention.writes)
}

pub spec fn Sharer.stands_for(self, subject: Subject, file: FileId) -> Bool {
  @process == subject.process
    and @program == subject.program
    and @convention.is_found == subject.is_found
    and @samples_taken == subject.history.samples_taken
    and subject.history.saw_open(file)
    and @convention.is_true_to(subject.history, file)
}

// Whether these are just the processes that had this device and inode open, under whatever names.
pub spec fn are_sharers(sharers: [Sharer], subjects: [Subject], file: FileId) -> Bool {
  sharers.size == subjects.count(subject => subject.history.saw_open(file))
    and (every sharer in sharers {
      any subject in subjects { sharer.stands_for(subject, file) }
    })
    and every subject in subjects {
      if subject.history.saw_open(file) {
        any sharer in sharers { sharer.stands_for(subject, file) }
      }
    }
}

// Whether the process was seen to use that file as stated, while it held a lock on `lock_file`.
pub spec fn Survey.saw_use(self, process: Process, use: Protected, lock_file: FileId) -> Bool {
  use.file != lock_file and any subject in @subjects {
    subject.process == process
      and use.writes == subject.history.saw_writing(use.file)
      and any lock: Lock {
        lock.file == lock_file and subject.history.saw_lock_while_open(lock, use.file)
      }
  }
}

// The processes needn't have had a file open at the same time.
pub fn Survey.sharers_by_file(self) -> Map<FileId, List<Sharer>> {
  claim every file: FileId { are_sharers(result.get(file) else [], @subjects, file) }
  claim every file, sharers in result {
    every sharer in sharers {
      every use in sharer.convention.protects { @saw_use(sharer.process, use, file) }
    }
  }

  var reliance = Reliance {}
  for subject in @subjects { reliance.add(subject.history, file => @catalog.role(file)) }

  var by_file = Map<FileId, List<Sharer>>()
  for at, subject in @subjects {
    invariant every file: FileId {
      are_sharers(by_file.get(file) else [], @subjects[..at], file)
    }

    spec before = by_file
    add_sharer(edit by_file, subject, reliance, @catalog)
    prove every file: FileId {
      are_sharers(by_file.get(file) else [], @subjects[..at + 1], file)
    } by {
      one_more_subject(before.get(file) else [], by_file.get(file) else [], @subjects, at, file)
    }
  }

  protected = protected_files(by_file, @catalog)
  prove every key, uses in protected {
    every use in uses { @saw_use(key.1, use, key.0) }
  }

  var annotated = Map<FileId, List<Sharer>>()
  for file, sharers in by_file {
    invariant every done: FileId {
      annotated.has(done) == (by_file.has(done) and not _rest.has(done))
    }

    invariant every done, each in annotated { are_sharers(each, @subjects, done) }

    annotated[file] = @with_credit(with_protected(sharers, file, protected), file)
  }

  annotated
}

spec fn gains(after: [Sharer], before: [Sharer], subject: Subject, file: FileId) -> Bool {
  if subject.history.saw_open(file) {
    after.size == before.size + 1
      and identical(after[..before.size], before)
      and after[before.size].stands_for(subject, file)
  } else {
    identical(after, before)
  }
}

proof fn one_more_subject(
  before: [Sharer],
  after: [Sharer],
  subjects: [Subject],
  at: Int,
  file: FileId,
) {
  require 0 <= at < subjects.size,
    are_sharers(before, subjects[..at], file),
    gains(after, before, subjects[at], file)
  claim are_sharers(after, subjects[..at + 1], file)
}

fn add_sharer(
  edit by_file: Map<FileId, List<Sharer>>,
  subject: Subject,
  reliance: Reliance,
  catalog: Catalog,
) {
  claim every file: FileId {
    gains(by_file.get(file) else [], (old by_file).get(file) else [], subject, file)
  }

  Subject { process, program, history, .. } = subject
  never_released = history.always_locked().filter(each => catalog.role(each) is not :holds_data)
  own_flocks = subject.flock_log.own_flocks(process.pid)
  by_subject = conventions.infer(history, reliance, each => catalog.role(each))
  for file, inferred in by_subject {
    invariant every other: FileId {
      if _rest.has(other) {
        identical(by_file.get(other), (old by_file).get(other))
      } else {
        gains(by_file.get(other) else [], (old by_file).get(other) else [], subject, other)
      }
    }

    var convention = Convention {
      ..inferred,
      is_found: subject.is_found,
      paths: subject.path_log.paths_of(inferred.lock_files(file), catalog),
      joint_flocks: subject.flock_log.joint.keys(),
      own_flocks: copy own_flocks,
    }

    convention.drop_disowned()

    sharer = Sharer {
      process,
      program,
      samples_taken: history.samples_taken,
      convention,
      never_released,
    }

    prove sharer.stands_for(subject, file)
    by_file.get_or_insert(file, []).push(sharer)
  }
}

fn with_protected(
  sharers: [Sharer],
  file: FileId,
  protected: Map<(FileId, Process), List<Protected>>,
) -> List<Sharer> {
  claim every subjects: List<Subject> {
    if are_sharers(sharers, subjects, file) { are_sharers(result, subjects, file) }
  }

  claim every sharer in result {
    sharer.convention.protects == (protected.get((file, sharer.process)) else [])
  }

  annotated = sharers.map(sharer => {
    protects = protected.get((file, sharer.process)) else []
    Sharer { ..sharer, convention: Convention { ..sharer.convention, protects } }
  })

  annotated
}

// Adds what the three-range and three-file rules go by.
fn Survey.with_credit(self, take sharers: List<Sharer>, file: FileId) -> List<Sharer> {
  claim every subjects: List<Subject> {
    if are_sharers(old sharers, subjects, file) { are_sharers(result, subjects, file) }
  }

  claim every sharer in result {
    any before in old sharers {
      sharer.process == before.process and sharer.convention.protects == before.convention.protects
    }
  }

  records = records_of_each(sharers)
  series = @find_series(sharers, file)
  for at, edit sharer in sharers {
    sharer.convention.credited = records[at]
    sharer.convention.series = series[at]
  }

  sharers
}

// No one lock file that's made afresh is held often enough to count beside a lock on `file`. So if
// some process relies on those at one path, they're taken together for the others.
fn Survey.find_series(self, sharers: [Sharer], file: FileId) -> List<List<Series>> {
  var held: List<List<Lock>> = sharers.map(sharer => sharer.convention.locks)
  series = series_of_each(sharers, held, file, @catalog)

  var relied_on = Set<Text>()
  for at, sharer in sharers {
    if sharer.convention.locks_directly(file) { continue }
    relied_on.extend(series[at].map(each => each.path))
  }

  if relied_on.is_empty() { return series }
  for at, sharer in sharers {
    if not sharer.convention.locks_directly(file) { continue }
    subject =
      @subjects.first_where(each => each.process == sharer.process) else panic("it was watched")
    held[at] += habitual_locks(relied_on, file, subject.history, @catalog)
  }

  series_of_each(sharers, held, file, @catalog)
}

spec fn shows_use(sharers: [Sharer], process: Process, use: Protected, lock_file: FileId) -> Bool {
  use.file != lock_file and any sharer in sharers {
    sharer.process == process
      and sharer.convention.writes == use.writes
      and any lock in sharer.convention.locks { lock.file == lock_file }
  }
}

// Says what each lock file is for, in each process that takes it.
fn protected_files(
  by_file: Map<FileId, List<Sharer>>,
  catalog: Catalog,
) -> Map<(FileId, Process), List<Protected>> {
  claim every key, uses in result {
    every use in uses {
      by_file.get(use.file) is some(sharers) and shows_use(sharers, key.1, use, key.0)
    }
  }

  var protected = Map<(FileId, Process), List<Protected>>()
  for file, sharers in by_file {
    if not is_shared(sharers) or catalog.role(file) is :lock_file { continue }

    var taken_by_writers = Set<FileId>()
    for sharer in sharers {
      if sharer.convention.writes { taken_by_writers.add_all(sharer.convention.lock_files(file)) }
    }

    for sharer in sharers {
      for lock_file in sharer.convention.lock_files(file) {
        // An empty file that only the readers lock is more likely to be a new register.
        if taken_by_writers.has(lock_file) or catalog.role(lock_file) is :lock_file {
          use = Protected { file, writes: sharer.convention.writes }
          protected.get_or_insert((lock_file, sharer.process), []).push(use)
        }
      }
    }
  }

  protected
}
