// What was seen of a process.
import ./locks { FileId, FlockId, Lock }

// An open descriptor of a regular file or a folder.
pub data Descriptor {
  file: FileId,
  name: Text?,        // A deleted file has none.
  has_data: Bool,     // It's a regular file, and isn't empty.
  writes: Bool,       // It's open for writing.
  locks: List<Lock>,  // These are held through it, or being waited for.
  flock: FlockId? = none,
}

// One look at a process.
pub data Sample {
  descriptors: List<Descriptor> = [],
  problem: Text? = none,  // why some descriptors may be missing
}

// What all of a process's descriptors of one file add up to.
pub data OpenFile { file: FileId, writes: Bool = false, is_locked: Bool = false }

// The samples in which a process had the same files open and locked.
pub data Sightings { count: Int = 0, locks: Set<Lock> = Set() }

// All of one process's samples. Like ones are merged, so that a long watch stays small, but it's
// still known which locks were held while which files were open.
pub type History {
  pub readonly samples_taken: Int = 0,
  pub readonly incomplete_samples: Int = 0,
  pub readonly last_problem: Text? = none,
  pub readonly sightings: Map<List<OpenFile>, Sightings> = Map(),
}

pub fn History.new() -> History { History {} }

pub fn History.record(edit self, sample: Sample) {
  claim @samples_taken == old @samples_taken + 1

  @samples_taken += 1
  if sample.problem is not none {
    @incomplete_samples += 1
    @last_problem = sample.problem
  }

  edit alike = @sightings.get_or_insert(sample.open_files(), Sightings {})
  alike.count += 1
  for descriptor in sample.descriptors { alike.locks.extend(descriptor.locks) }
}

pub fn History.has_gaps(self) -> Bool { @samples_taken == 0 or @incomplete_samples > 0 }

fn Sample.open_files(self) -> List<OpenFile> {
  var files = Map<FileId, OpenFile>()
  for descriptor in @descriptors {
    edit open = files.get_or_insert(descriptor.file, OpenFile { file: descriptor.file })
    if descriptor.writes { open.writes = true }
    if not descriptor.locks.is_empty() { open.is_locked = true }
  }

  files.values()
}
