// Notices inherited flocks. An inherited descriptor shows whatever flock any process takes through
// it, so this also tells a process that flocks such a descriptor from one that only leaves it open.
import ./locks { FileId, FlockId, Lock, Pid }
import ./samples { Sample }

// An flock on a descriptor that several processes have. One from before the watch may be on another
// descriptor than those that the same process takes later.
pub data JointFlock { id: FlockId, predates_watch: Bool = false }

// How a process flocks a file by itself.
pub data OwnFlock {
  file: FileId,
  has_exclusive: Bool,
  takers: List<Pid>,  // the process, and any other that took an flock through the same descriptors
}

data Flocked {
  by_number: Map<Int, Set<Pid>> = Map(),  // who was seen to have taken each descriptor's flock
  own: Set<Lock> = Set(),
}

// What's been seen of one process's flocks.
pub type FlockLog {
  pub joint: Set<JointFlock> = Set(),  // those on descriptors that another watched process has too
  latest: Set<FlockId> = Set(),        // those that its last sample showed
  standing: Set<FlockId> = Set(),      // those that all of its samples showed
  has_samples: Bool = false,
  by_file: Map<FileId, Flocked> = Map(),
}

pub fn FlockLog.new() -> FlockLog { FlockLog {} }

pub fn FlockLog.record(edit self, pid: Pid, sample: Sample) {
  @latest = Set.of(sample.descriptors.filter_map(descriptor => descriptor.flock))
  @standing = if @has_samples { @standing.intersection(@latest) } else { @latest }
  @has_samples = true

  for descriptor in sample.descriptors {
    id = descriptor.flock else continue
    edit flocked = @by_file.get_or_insert(id.file, Flocked {})
    flocked.by_number.get_or_insert(descriptor.number, Set()).add(id.taken_by)

    // If it's waiting while this descriptor has another's lock, it has asked through its own.
    own = if id.taken_by == pid { descriptor.locks } else { sample.awaited }
    flocked.own.extend(own.filter(lock => lock.file == id.file and lock.kind is :flock))
  }
}

// Notes in both logs each descriptor that our latest sample shows the other process to have too.
pub fn FlockLog.note_joint(edit self, edit other: FlockLog, other_pid: Pid) {
  for id in @latest {
    joint = @joint_with(other, other_pid, id) else continue
    @joint.add(joint)
    other.joint.add(joint)
  }
}

// We were just seen to hold `id`. Returns none unless that shows that the other process has the
// same descriptor. Only its latest sample is compared, since in time a helper's pid is used again.
fn FlockLog.joint_with(self, other: FlockLog, other_pid: Pid, id: FlockId) -> JointFlock? {
  // A lock from before the watch may have been left by a parent, which has since closed its copy
  // and can take a lock of its own. So such a lock only counts if it outlasts the other's sample.
  is_ours_old = @standing.has(id)
  is_theirs_old = other.standing.has(id)
  is_joint = if is_ours_old {
    other.latest.has(id)
  } else {
    id.taken_by == other_pid or (other.latest.has(id) and not is_theirs_old)
  }

  if is_joint {
    JointFlock { id, predates_watch: is_ours_old and is_theirs_old }
  } else {
    none
  }
}

// How the process flocks by itself the files on which it has a joint flock.
pub fn FlockLog.own_flocks(self, pid: Pid) -> List<OwnFlock> {
  Set.of(@joint.map(joint => joint.id.file)).filter_map(file => @own_flock(pid, file))
}

// Returns none if the process was never seen to flock the file by itself.
fn FlockLog.own_flock(self, pid: Pid, file: FileId) -> OwnFlock? {
  flocked = try @by_file.get(file)
  if flocked.own.is_empty() { return none }

  var takers = Set.of([pid])
  for _, seen in flocked.by_number {
    if seen.has(pid) { takers.add_all(seen) }
  }

  OwnFlock {
    file,
    has_exclusive: flocked.own.any(lock => lock.mode is :exclusive),
    takers: takers.keys(),
  }
}

// Whether it's an exclusive flock that only showed on an inherited descriptor, since the process
// itself takes that flock shared.
pub fn is_disowned(lock: Lock, held: [Lock], own_flocks: [OwnFlock]) -> Bool {
  lock.kind is :flock
    and lock.mode is :exclusive
    and own_flocks.any(own => own.file == lock.file and not own.has_exclusive)
    and held.has(Lock { ..lock, mode: :shared })
}

pub fn without_disowned(held: [Lock], own_flocks: [OwnFlock]) -> List<Lock> {
  claim every lock in result { held.has(lock) }
  claim every lock: Lock {
    if held.has(lock) or is_disowned(lock, held, own_flocks) {
      result.has(lock) or is_disowned(lock, result, own_flocks)
    }
  }

  held.filter(lock => not is_disowned(lock, held, own_flocks))
}

// Both flock the file by themselves, and nothing shows that they do so through one descriptor.
pub spec fn flock_apart(file: FileId, a: [OwnFlock], b: [OwnFlock]) -> Bool {
  any ours in a {
    any theirs in b {
      ours.file == file
        and theirs.file == file
        and every pid in ours.takers { not theirs.takers.has(pid) }
    }
  }
}

pub fn use_own_descriptors(file: FileId, a: [OwnFlock], b: [OwnFlock]) -> Bool {
  claim result == flock_apart(file, a, b)

  a.any(
    ours => ours.file == file and b.any(theirs => {
      theirs.file == file and not ours.takers.any(pid => theirs.takers.has(pid))
    })
  )
}
