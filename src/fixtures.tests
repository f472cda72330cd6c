// Files and locks that several modules' tests use.
import random
import ./advice { Advice }
import ./conventions { Convention }
import ./flocks { JointFlock }
import ./locks { ByteRange, FileId, FlockId, Lock, Mode, Offset, Pid, whole_file }
import ./procfs { Process }
import ./programs { Program }
import ./samples { Descriptor, History, Sample }
import ./survey { Subject, Survey }

pub const register = FileId { device: 1, inode: 10 }
pub const lock_a = FileId { device: 1, inode: 11 }
pub const lock_b = FileId { device: 1, inode: 12 }
pub const spool = FileId { device: 1, inode: 13 }

pub fn flock(file: FileId = register, mode: Mode = :exclusive) -> Lock {
  Lock { file, kind: :flock, mode, range: whole_file }
}

pub fn fcntl(
  first: Offset,
  last: Offset,
  mode: Mode = :exclusive,
  file: FileId = register,
) -> Lock {
  Lock { file, kind: :fcntl, mode, range: ByteRange { first, last } }
}

pub fn opened(file: FileId, locks: [Lock] = [], writes: Bool = true) -> Descriptor {
  Descriptor { file, name: "/office/{file.inode}", has_data: file == register, writes, locks }
}

pub fn numbered(pid: Pid) -> Process { Process { pid, start_time: 0 } }

pub fn history_of(samples: [List<Descriptor>]) -> History {
  var history = History()
  for descriptors in samples { history.record(Sample { descriptors }) }
  history
}

pub fn writer(locks: [Lock]) -> Convention { Convention { writes: true, locks } }
pub fn reader(locks: [Lock]) -> Convention { Convention { locks } }

// A watch with no samples yet. The processes are numbered from 1, and each is a program of its own.
pub fn watching(process_count: Size) -> Survey {
  Survey {
    subjects: List.filled_by(process_count, at => Subject {
      process: numbered(at + 1),
      program: Program { name: "p{at + 1}" },
    }),
  }
}

// Takes one sample of each process.
pub fn survey_of(processes: [List<Descriptor>]) -> Survey {
  var seen = watching(processes.size)
  for at, descriptors in processes { seen.record(at, Sample { descriptors }) }
  seen
}

// The processes take turns, as in a watch, and some may have fewer samples than others.
pub fn survey_over_time(processes: [List<List<Descriptor>>]) -> Survey {
  var seen = watching(processes.size)
  for round in 0..(processes.map(samples => samples.size).max() else 0) {
    for at, samples in processes {
      descriptors = samples.get(round) else continue
      seen.record(at, Sample { descriptors })
    }
  }

  seen
}

// The lock that a program to change takes, if it's shared wherever the advice says that's enough.
pub fn advised_lock(program: Program, advice: Advice) -> Lock {
  may_share = advice.is_shared_enough and advice.readers.has(program)
  Lock { ..advice.lock, mode: if may_share { :shared } else { advice.lock.mode } }
}

pub const byte_count = 12

// A few records of one byte each, which may repeat.
fn random_records(edit rng: random.Rng) -> List<Lock> {
  file = if rng.below(4) == 0 { lock_a } else { register }
  List.filled_by(2 + rng.below(3), _ => {
    byte = rng.below(byte_count)
    fcntl(byte, byte, if rng.below(3) == 0 { :exclusive } else { :shared }, file)
  })
}

// Processes of up to four programs, named 0 to 3, whose ranges lie in the first `byte_count` bytes.
pub fn random_office(seed: Int, has_records: Bool) -> List<(Text, Convention)> {
  var rng = random.new(seed), office = List<(Text, Convention)>()
  for _ in 0..2 + rng.below(5) {
    var convention = Convention { writes: rng.below(4) > 0 }
    if rng.below(4) == 0 {
      convention.joint_flocks = [JointFlock { id: FlockId { file: register, taken_by: 1 } }]
    }

    for _ in 0..=rng.below(3) {
      file = if rng.below(4) == 0 { lock_a } else { register }
      mode: Mode = if rng.below(3) == 0 { :shared } else { :exclusive }
      first = rng.below(4)
      last = first + rng.below(4 - first)
      convention.locks.push(
        if rng.below(3) == 0 { flock(file, mode) } else { fcntl(first, last, mode, file) }
      )
    }

    if has_records and rng.below(4) > 0 {
      convention.locks.truncate(rng.below(2))
      convention.locks += random_records(edit rng)
    }

    office.push(("{rng.below(4)}", convention))
  }

  office
}

pub data Habits {
  lock_file_name: Text = "/office/a.lock",
  opens_read_only: Bool = false,  // The lock file is opened for writing only if the kernel insists.
}

pub fn survey_of_office(office: [(Text, Convention)], habits: Habits = Habits {}) -> Survey {
  var seen = survey_of(office.map(((_, convention)) => {
    var descriptors: List<Descriptor> = [
      opened(register, convention.only_on(register).locks, convention.writes),
    ]
    held = convention.only_on(lock_a).locks
    if not held.is_empty() {
      writes = not habits.opens_read_only
        or held.any(lock => lock.kind is :fcntl and lock.mode is :exclusive)
      descriptors.push(Descriptor { ..opened(lock_a, held, writes), name: habits.lock_file_name })
    }

    descriptors
  }))

  for at, (name, convention) in office {
    seen.subjects[at].program = Program { name }
    seen.subjects[at].flock_log.joint = Set.of(convention.joint_flocks)
  }

  seen
}

// The last one has the register's inode number, on another device.
pub const files: List<FileId> = [register, lock_a, lock_b, FileId { ..register, device: 2 }]

fn random_descriptor(edit rng: random.Rng) -> Descriptor {
  file = files[rng.below(files.size)]
  held = List.filled_by(rng.below(3), _ => {
    mode: Mode = if rng.below(3) == 0 { :shared } else { :exclusive }
    first = rng.below(3)
    if rng.below(2) == 0 {
      flock(file, mode)
    } else {
      fcntl(first, first + rng.below(2), mode, file)
    }
  })

  opened(file, held, writes: rng.below(2) == 0)
}

// One process's samples. Some repeat many times, so that a habit can have rare exceptions.
pub fn random_samples(edit rng: random.Rng) -> List<List<Descriptor>> {
  var samples = List<List<Descriptor>>()
  for _ in 0..rng.below(4) {
    descriptors = List.filled_by(rng.below(5), _ => random_descriptor(edit rng))
    times = if rng.below(3) == 0 { 7 + rng.below(5) } else { 1 }
    for _ in 0..times { samples.insert(rng.below(samples.size + 1), descriptors) }
  }

  samples
}
