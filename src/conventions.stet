// Infers from a process's samples how it locks each of its files.
import ./locks { FileId, Lock }
import ./samples { History }

// How one process uses one file.
pub data Convention {
  writes: Bool = false,
  locks: List<Lock> = [],  // every lock that it was seen to take for this file
  open_samples: Int = 0,
  locked_samples: Int = 0,
}

pub fn Convention.is_unobserved_writer(self) -> Bool { @writes and @locks.is_empty() }

// Returns a convention for each file that the process was seen to have open.
pub fn infer(history: History) -> Map<FileId, Convention> {
  var conventions = Map<FileId, Convention>()
  for files, sightings in history.sightings {
    for open in files {
      edit convention = conventions.get_or_insert(open.file, Convention {})
      if open.writes { convention.writes = true }
      convention.open_samples += sightings.count
      if open.is_locked { convention.locked_samples += sightings.count }
    }

    for lock in sightings.locks {
      conventions.get_or_insert(lock.file, Convention {}).locks.push(lock)
    }
  }

  for _, edit convention in conventions { tidy(edit convention.locks) }
  conventions
}

// Sorts the locks so that those which differ only in range are together, and drops any repeats.
fn tidy(edit held: List<Lock>) {
  held.sort_by(lock => (lock.range.first, lock.range.last))
  held.sort_by(lock => (lock.file.device, lock.file.inode, Int(lock.kind), Int(lock.mode)))
  held.dedup()
}
