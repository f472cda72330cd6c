// Infers from a process's samples how it locks each of its files.
import ./catalog { Role }
import ./locks { FileId, FlockId, Lock }
import ./samples { History, OpenFile }

// A shared file that a process has open under a lock file.
pub data Protected { file: FileId, writes: Bool }

// How one process uses one file.
pub data Convention {
  writes: Bool = false,
  locks: List<Lock> = [],  // all that it was seen to take, on the file or on lock files for it
  joint_flocks: List<FlockId> = [],  // those that another process held along with it
  protects: List<Protected> = [],  // the files for which it takes this one as a lock file
  open_samples: Int = 0,
  locked_samples: Int = 0,
}

pub fn Convention.is_unobserved_writer(self) -> Bool { @writes and @locks.is_empty() }

// A lock file that's opened read-only may still be what keeps a register's writers apart.
pub fn Convention.locks_to_write(self) -> Bool { @writes or @protects.any(each => each.writes) }

// Leaves out the locks on other files.
pub fn Convention.only_on(self, file: FileId) -> Convention {
  Convention { ..self, locks: @locks.filter(lock => lock.file == file) }
}

// The other files that it locks in order to use `file`.
pub fn Convention.lock_files(self, file: FileId) -> Set<FileId> {
  Set.of(@locks.filter_map(lock => if lock.file == file { none } else { lock.file }))
}

// A possible lock file that a process held while it had a certain file open.
data Companion {
  locks: List<Lock> = [],
  samples_with_own_lock: Int = 0,  // how often the open file was itself locked too
}

// What the samples say about one file.
data Evidence {
  own: Convention = Convention {},  // This counts only the locks on the file itself.
  companions: Map<FileId, Companion> = Map(),
  samples_with_companion: Int = 0,
}

// Returns a convention for each file that the process was seen to have open.
pub fn infer(history: History, role: fn(FileId) -> Role) -> Map<FileId, Convention> {
  var by_file = Map<FileId, Evidence>()
  for _, sightings in history.sightings {
    for lock in sightings.locks {
      by_file.get_or_insert(lock.file, Evidence {}).own.locks.push(lock)
    }
  }

  for files, sightings in history.sightings {
    possible = sightings.locks.keys().filter(lock => role(lock.file) is not :holds_data)
    on_possible_lock_files = possible.group_by(lock => lock.file)
    on_sure_lock_files =
      possible.filter(lock => role(lock.file) is :lock_file).group_by(lock => lock.file)

    for open in files {
      edit evidence = by_file.get_or_insert(open.file, Evidence {})

      // A file that's merely empty may be another register, so it's only a last resort.
      if evidence.own.locks.is_empty() {
        evidence.add(open, on_possible_lock_files, sightings.count)
      } else {
        evidence.add(open, on_sure_lock_files, sightings.count)
      }
    }
  }

  var conventions = Map<FileId, Convention>()
  for file, evidence in by_file { conventions[file] = evidence.convention() }
  conventions
}

fn Evidence.add(edit self, open: OpenFile, on_lock_files: Map<FileId, List<Lock>>, count: Int) {
  if open.writes { @own.writes = true }
  @own.open_samples += count
  if open.is_locked { @own.locked_samples += count }
  if on_lock_files.any((file, _) => file != open.file) { @samples_with_companion += count }

  for file, held in on_lock_files {
    if file == open.file { continue }
    edit companion = @companions.get_or_insert(file, Companion {})
    companion.locks.extend(held)
    if open.is_locked { companion.samples_with_own_lock += count }
  }
}

fn Evidence.convention(self) -> Convention {
  var convention = @own
  if @own.locks.is_empty() { convention.locked_samples = @samples_with_companion }
  for _, companion in @companions {
    if companion.is_part_of(@own) { convention.locks.extend(companion.locks) }
  }

  tidy(edit convention.locks)
  convention
}

// If a process locks the file itself, a lock file that it holds only some of that time is for
// something else. We ask for nine times in ten and not always, since a sample isn't instantaneous.
fn Companion.is_part_of(self, own: Convention) -> Bool {
  own.locks.is_empty() or 10 * @samples_with_own_lock >= 9 * own.locked_samples
}

// Sorts the locks so that those which differ only in range are together, and drops any repeats.
fn tidy(edit held: List<Lock>) {
  held.sort_by(lock => (lock.range.first, lock.range.last))
  held.sort_by(lock => (lock.file.device, lock.file.inode, Int(lock.kind), Int(lock.mode)))
  held.dedup()
}
