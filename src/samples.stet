// What was seen of a process.
import ./closer_look { CloserLooks, HeldWhileOpen }
import ./locks { FileId, FlockId, Lock }

// An open descriptor of a regular file or a folder.
pub data Descriptor {
  number: Int = 0,
  file: FileId,
  name: Text?,        // A deleted file has none.
  has_data: Bool,     // It's a regular file, and isn't empty.
  writes: Bool,       // It's open for writing.
  locks: List<Lock>,  // These are held through it, or being waited for.
  flock: FlockId? = none,
  is_folder: Bool = false,
  has_links: Bool = false,  // It's a regular file with two or more hard links.
}

// One look at a process.
pub data Sample {
  descriptors: List<Descriptor> = [],
  problem: Text? = none,     // why some descriptors may be missing
  awaited: List<Lock> = [],  // those of their locks that are being waited for
  closer_looks: CloserLooks = CloserLooks {},
}

pub spec fn Sample.shows_open(self, file: FileId) -> Bool {
  any descriptor in @descriptors { descriptor.file == file }
}

pub spec fn Sample.shows_writing(self, file: FileId) -> Bool {
  any descriptor in @descriptors { descriptor.file == file and descriptor.writes }
}

pub spec fn Sample.shows_lock(self, lock: Lock) -> Bool {
  any descriptor in @descriptors { descriptor.locks.has(lock) }
}

// What all of a process's descriptors of one file add up to.
pub data OpenFile { file: FileId, writes: Bool = false, is_locked: Bool = false }

// The samples in which a process had the same files open and locked.
pub data Sightings { count: Int = 0, locks: Set<Lock> = Set() }

// All of one process's samples. Like ones are merged, so that a long watch stays small, but it's
// still known which locks were held while which files were open.
pub type History {
  pub readonly samples_taken: Int = 0,
  pub readonly incomplete_samples: Int = 0,
  pub readonly last_problem: Text? = none,
  pub readonly sightings: Map<List<OpenFile>, Sightings> = Map(),
  pub readonly closer_looks: CloserLooks = CloserLooks {},
}

pub spec fn lists(files: [OpenFile], file: FileId) -> Bool {
  any open in files { open.file == file }
}

pub spec fn lists_as_written(files: [OpenFile], file: FileId) -> Bool {
  any open in files { open.file == file and open.writes }
}

// The claims on `new` and `record` show that these four mean "in some sample".
pub spec fn History.saw_open(self, file: FileId) -> Bool {
  any files, _ in @sightings { lists(files, file) }
}

pub spec fn History.saw_writing(self, file: FileId) -> Bool {
  any files, _ in @sightings { lists_as_written(files, file) }
}

pub spec fn History.saw_lock(self, lock: Lock) -> Bool {
  any _, alike in @sightings { alike.locks.has(lock) }
}

pub spec fn History.saw_both(self, lock: Lock, file: FileId) -> Bool {
  any files, alike in @sightings { alike.locks.has(lock) and lists(files, file) }
}

pub spec fn History.saw_lock_while_open(self, lock: Lock, file: FileId) -> Bool {
  @saw_both(lock, file) and not @closer_looks.rule_out(lock, file)
}

pub fn History.new() -> History {
  claim result.samples_taken == 0 and result.incomplete_samples == 0 and result.sightings.size == 0

  History {}
}

// Merging a sample in loses nothing and invents nothing, and names play no part in it.
pub spec fn History.is_after(self, before: History, sample: Sample) -> Bool {
  @samples_taken == before.samples_taken + 1
    and @incomplete_samples == before.incomplete_samples + Int(sample.problem is not none)
    and (every file: FileId {
      @saw_open(file) == (before.saw_open(file) or sample.shows_open(file))
    })
    and (every file: FileId {
      @saw_writing(file) == (before.saw_writing(file) or sample.shows_writing(file))
    })
    and (every lock: Lock {
      @saw_lock(lock) == (before.saw_lock(lock) or sample.shows_lock(lock))
    })
    and (every lock: Lock {
      every file: FileId {
        @saw_both(lock, file)
          == (before.saw_both(lock, file) or (sample.shows_lock(lock) and sample.shows_open(file)))
      }
    })
    and every held: HeldWhileOpen {
      @closer_looks.made.has(held)
          == (before.closer_looks.made.has(held) or sample.closer_looks.made.has(held))
        and @closer_looks.passed.has(held)
          == (before.closer_looks.passed.has(held) or sample.closer_looks.passed.has(held))
    }
}

pub fn History.record(edit self, sample: Sample) {
  claim @is_after(old self, sample)

  @samples_taken += 1
  if sample.problem is not none {
    @incomplete_samples += 1
    @last_problem = sample.problem
  }

  @closer_looks.add_all(sample.closer_looks)
  edit alike = @sightings.get_or_insert(sample.open_files(), Sightings {})
  alike.add(sample)
}

fn Sightings.add(edit self, sample: Sample) {
  claim every lock: Lock {
    @locks.has(lock) == ((old @locks).has(lock) or sample.shows_lock(lock))
  }

  @count += 1
  for descriptor in sample.descriptors { @locks.extend(descriptor.locks) }
}

pub fn History.has_gaps(self) -> Bool { @samples_taken == 0 or @incomplete_samples > 0 }

// The files on which each of its samples showed a lock.
pub fn History.always_locked(self) -> List<FileId> {
  var counts = Map<FileId, Int>()
  for files, alike in @sightings {
    for open in files {
      if open.is_locked { counts.get_or_insert(open.file, 0) += alike.count }
    }
  }

  counts.keys().filter(file => counts[file] == @samples_taken)
}

// We ask for nine times in ten and not always, since a sample isn't instantaneous.
pub fn is_nearly_all(count: Int, total: Int) -> Bool { 10 * count >= 9 * total }

fn Sample.open_files(self) -> List<OpenFile> {
  claim every file: FileId { lists(result, file) == @shows_open(file) }
  claim every file: FileId { lists_as_written(result, file) == @shows_writing(file) }

  var files = Map<FileId, OpenFile>()
  for at, descriptor in @descriptors {
    invariant every file, open in files {
      open.file == file
        and any done in @descriptors[..at] { done.file == file and done.writes == open.writes }
    }

    invariant every done in @descriptors[..at] {
      files.get(done.file) is some(open) and (open.writes or not done.writes)
    }

    edit open = files.get_or_insert(descriptor.file, OpenFile { file: descriptor.file })
    if descriptor.writes { open.writes = true }
    if not descriptor.locks.is_empty() { open.is_locked = true }
  }

  files.values()
}
