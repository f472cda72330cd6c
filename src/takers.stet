// An inherited descriptor shows whatever flock any process takes through it. This tells a process
// that flocks such a descriptor from one that only leaves it open.
import ./locks { FileId, Lock, Pid }
import ./samples { Sample }

// How a process flocks a file by itself.
pub data OwnFlock {
  file: FileId,
  has_exclusive: Bool,
  takers: List<Pid>,  // the process, and any other that took an flock through the same descriptors
}

data Flocked {
  by_number: Map<Int, Set<Pid>> = Map(),  // who was seen to have taken each descriptor's flock
  own: Set<Lock> = Set(),
}

// What one process's samples show.
pub type TakerLog { by_file: Map<FileId, Flocked> = Map() }

pub fn TakerLog.new() -> TakerLog { TakerLog {} }

pub fn TakerLog.record(edit self, pid: Pid, sample: Sample) {
  for descriptor in sample.descriptors {
    id = descriptor.flock else continue
    edit flocked = @by_file.get_or_insert(id.file, Flocked {})
    flocked.by_number.get_or_insert(descriptor.number, Set()).add(id.taken_by)

    // If it's waiting while this descriptor has another's lock, it has asked through its own.
    own = if id.taken_by == pid { descriptor.locks } else { sample.awaited }
    flocked.own.extend(own.filter(lock => lock.file == id.file and lock.kind is :flock))
  }
}

// Returns none if the process was never seen to flock the file by itself.
pub fn TakerLog.own_flock(self, pid: Pid, file: FileId) -> OwnFlock? {
  flocked = try @by_file.get(file)
  if flocked.own.is_empty() { return none }

  var takers = Set.of([pid])
  for _, seen in flocked.by_number {
    if seen.has(pid) { takers.add_all(seen) }
  }

  OwnFlock {
    file,
    has_exclusive: flocked.own.any(lock => lock.mode is :exclusive),
    takers: takers.keys(),
  }
}

// Both flock the file by themselves, and nothing shows that they do so through one descriptor.
pub spec fn flock_apart(file: FileId, a: [OwnFlock], b: [OwnFlock]) -> Bool {
  any ours in a {
    any theirs in b {
      ours.file == file
        and theirs.file == file
        and every pid in ours.takers { not theirs.takers.has(pid) }
    }
  }
}

pub fn use_own_descriptors(file: FileId, a: [OwnFlock], b: [OwnFlock]) -> Bool {
  claim result == flock_apart(file, a, b)

  a.any(
    ours => ours.file == file and b.any(theirs => {
      theirs.file == file and not ours.takers.any(pid => theirs.takers.has(pid))
    })
  )
}
