// Linux's advisory locks, and when one of them keeps out another on a local disk.

pub type Pid = Int where it > 0

// A file's identity. Names play no part in it.
pub data FileId { device: Int, inode: Int }

pub type Offset = Int where it >= 0

// The kernel stores "to the end of the file, however far it grows" as the largest offset.
pub const end_of_file: Offset = Int.max_value()

// Both ends are included, as they are in /proc.
pub data ByteRange { first: Offset, last: Offset } where first <= last

pub const whole_file = ByteRange { first: 0, last: end_of_file }

pub spec fn ByteRange.has(self, byte: Int) -> Bool { @first <= byte <= @last }

pub fn ByteRange.overlaps(self, other: ByteRange) -> Bool {
  claim result == any byte: Int { @has(byte) and other.has(byte) }

  first = max(@first, other.first)
  last = min(@last, other.last)
  prove if first <= last { @has(first) and other.has(first) }
  first <= last
}

// `fcntl` covers POSIX record locks, lockf and open file description (OFD) locks, since the kernel
// checks all of those against each other.
pub type Kind = fcntl | flock
pub type Mode = shared | exclusive

// The kernel reports an flock as covering the whole file.
pub data Lock { file: FileId, kind: Kind, mode: Mode, range: ByteRange }

pub fn Lock.conflicts_with(self, other: Lock) -> Bool {
  claim result
    == (@file.device == other.file.device
      and @file.inode == other.file.inode
      and @kind == other.kind
      and not (@mode is :shared and other.mode is :shared)
      and any byte: Int { @range.has(byte) and other.range.has(byte) })

  @overlaps(other) and (@mode is :exclusive or other.mode is :exclusive)
}

// Whether the two locks would conflict if one of them were exclusive.
pub fn Lock.overlaps(self, other: Lock) -> Bool {
  claim result
    == (@file.device == other.file.device
      and @file.inode == other.file.inode
      and @kind == other.kind
      and @range.first <= other.range.last
      and other.range.first <= @range.last)

  @file == other.file and @kind == other.kind and @range.overlaps(other.range)
}

// Puts the bytes of every file and kind on one line, on which each lock covers one stretch.
fn Lock.place(self, byte: Offset) -> (Int, Int, Int, Int) {
  (@file.device, @file.inode, Int(@kind), byte)
}

fn Lock.ends_before(self, other: Lock) -> Bool {
  @place(@range.last) < other.place(other.range.first)
}

// Whether it's quicker to try each pair than to sort, as it is for the locks of a short run.
fn are_few(ours: [Lock], theirs: [Lock]) -> Bool { min(ours.size, theirs.size) <= 2 }

// A long watch sees too many locks to try each pair, so this goes along both lists once, in order.
pub fn any_overlap(ours: [Lock], theirs: [Lock]) -> Bool {
  claim result == any x in ours {
    any y in theirs { x.overlaps(y) }
  }

  if are_few(ours, theirs) { return ours.any(x => theirs.any(y => x.overlaps(y))) }

  left = ours.sorted_by(lock => lock.place(lock.range.first))
  right = theirs.sorted_by(lock => lock.place(lock.range.first))
  var i = 0, j = 0
  while i < left.size and j < right.size {
    invariant every x in left[..i] {
      every y in right { not x.overlaps(y) }
    }

    invariant every y in right[..j] {
      every x in left { not x.overlaps(y) }
    }

    if left[i].overlaps(right[j]) { return true }
    if left[i].ends_before(right[j]) { i += 1 } else { j += 1 }
  }

  false
}

pub fn in_mode(held: [Lock], mode: Mode) -> List<Lock> { held.filter(lock => lock.mode == mode) }

pub fn any_conflict(ours: [Lock], theirs: [Lock]) -> Bool {
  claim result == any x in ours {
    any y in theirs { x.conflicts_with(y) }
  }

  if are_few(ours, theirs) { return ours.any(x => theirs.any(y => x.conflicts_with(y))) }
  any_overlap(in_mode(ours, :exclusive), theirs) or any_overlap(ours, in_mode(theirs, :exclusive))
}

pub fn Lock.is_fcntl_on(self, file: FileId) -> Bool { @kind is :fcntl and @file == file }

// The other files that these locks are on, if they're taken in order to use `file`.
pub fn lock_files_in(held: [Lock], file: FileId) -> Set<FileId> {
  claim every other in result {
    other != file and any lock in held { lock.file == other }
  }

  Set.of(held.filter_map(lock => if lock.file == file { none } else { lock.file }))
}

pub fn group_by_file(all: [Lock]) -> Map<FileId, List<Lock>> {
  claim every file, held in result {
    held.size > 0 and every lock in held { lock.file == file and all.has(lock) }
  }

  claim every lock in all { result.get(lock.file) is some(held) and held.has(lock) }

  all.group_by(lock => lock.file)
}

// Sorts the locks so that those which differ only in range are together, and drops any repeats.
pub fn tidy(edit held: List<Lock>) {
  claim every lock: Lock { held.has(lock) == (old held).has(lock) }

  held.sort_by(lock => (lock.range.first, lock.range.last))
  held.sort_by(lock => (lock.file.device, lock.file.inode, Int(lock.kind), Int(lock.mode)))
  held.dedup()
}

// Tells one flock from another on the same file. An flock belongs to a descriptor, so processes
// that inherit that descriptor all hold the same lock, whichever of them took it.
pub data FlockId { file: FileId, taken_by: Pid }

pub proof fn conflict_is_mutual(a: Lock, b: Lock) {
  claim a.conflicts_with(b) == b.conflicts_with(a)
}
