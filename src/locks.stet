// Linux's advisory locks, and when one of them keeps out another on a local disk.

pub type Pid = Int where it > 0

// A file's identity. Names play no part in it.
pub data FileId { device: Int, inode: Int }

pub type Offset = Int where it >= 0

// The kernel stores "to the end of the file, however far it grows" as the largest offset.
pub const end_of_file: Offset = Int.max_value()

// Both ends are included, as they are in /proc.
pub data ByteRange { first: Offset, last: Offset } where first <= last

pub const whole_file = ByteRange { first: 0, last: end_of_file }

pub spec fn ByteRange.has(self, byte: Int) -> Bool { @first <= byte <= @last }

pub fn ByteRange.overlaps(self, other: ByteRange) -> Bool {
  claim result == any byte: Int { @has(byte) and other.has(byte) }

  first = max(@first, other.first)
  last = min(@last, other.last)
  prove if first <= last { @has(first) and other.has(first) }
  first <= last
}

// `fcntl` covers POSIX record locks, lockf and open file description (OFD) locks, since the kernel
// checks all of those against each other.
pub type Kind = fcntl | flock
pub type Mode = shared | exclusive

// The kernel reports an flock as covering the whole file.
pub data Lock { file: FileId, kind: Kind, mode: Mode, range: ByteRange }

pub fn Lock.conflicts_with(self, other: Lock) -> Bool {
  claim result
    == (@file.device == other.file.device
      and @file.inode == other.file.inode
      and @kind == other.kind
      and not (@mode is :shared and other.mode is :shared)
      and any byte: Int { @range.has(byte) and other.range.has(byte) })

  @overlaps(other) and (@mode is :exclusive or other.mode is :exclusive)
}

// Whether the two locks would conflict if one of them were exclusive.
pub fn Lock.overlaps(self, other: Lock) -> Bool {
  claim result
    == (@file.device == other.file.device
      and @file.inode == other.file.inode
      and @kind == other.kind
      and @range.first <= other.range.last
      and other.range.first <= @range.last)

  @file == other.file and @kind == other.kind and @range.overlaps(other.range)
}

pub fn Lock.is_fcntl_on(self, file: FileId) -> Bool { @kind is :fcntl and @file == file }

// Tells one flock from another on the same file. An flock belongs to a descriptor, so processes
// that inherit that descriptor all hold the same lock, whichever of them took it.
pub data FlockId { file: FileId, taken_by: Pid }

// An flock on a descriptor that several processes have. One from before the watch may be on another
// descriptor than those that the same process takes later.
pub data JointFlock { id: FlockId, predates_watch: Bool = false }

pub proof fn conflict_is_mutual(a: Lock, b: Lock) {
  claim a.conflicts_with(b) == b.conflicts_with(a)
}
