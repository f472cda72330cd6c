// Files and locks that several modules' tests use.
import ./conventions { Convention }
import ./locks { ByteRange, FileId, Lock, Mode, Offset, whole_file }
import ./programs { Program }
import ./samples { Descriptor, History, Sample }
import ./survey { Subject, Survey }

pub const register = FileId { device: 1, inode: 10 }
pub const lock_a = FileId { device: 1, inode: 11 }
pub const lock_b = FileId { device: 1, inode: 12 }

pub fn flock(file: FileId = register, mode: Mode = :exclusive) -> Lock {
  Lock { file, kind: :flock, mode, range: whole_file }
}

pub fn fcntl(
  first: Offset,
  last: Offset,
  mode: Mode = :exclusive,
  file: FileId = register,
) -> Lock {
  Lock { file, kind: :fcntl, mode, range: ByteRange { first, last } }
}

pub fn opened(file: FileId, locks: [Lock] = [], writes: Bool = true) -> Descriptor {
  Descriptor { file, name: "/office/{file.inode}", has_data: file == register, writes, locks }
}

pub fn history_of(samples: [List<Descriptor>]) -> History {
  var history = History()
  for descriptors in samples { history.record(Sample { descriptors }) }
  history
}

pub fn writer(locks: [Lock]) -> Convention { Convention { writes: true, locks } }
pub fn reader(locks: [Lock]) -> Convention { Convention { locks } }

// Takes one sample of each process. They're numbered from 1, and each is a program of its own.
pub fn survey_of(processes: [List<Descriptor>]) -> Survey {
  var seen = Survey { subjects: [] }
  for index, descriptors in processes {
    seen.subjects.push(Subject { pid: index + 1, program: Program { name: "p{index + 1}" } })
    seen.record(index, Sample { descriptors })
  }

  seen
}
