// A sample is read one descriptor at a time, so it can show a lock and an open file that the
// process never had together. This says which of those need a closer look, and how that went.
import ./catalog { Catalog }
import ./locks { FileId, Lock }
import ./samples { Descriptor }

// A lock on a possible lock file, and another file that seemed to be open while it was held.
pub data HeldWhileOpen { lock: Lock, file: FileId }

pub data CloserLooks { made: Set<HeldWhileOpen> = Set(), passed: Set<HeldWhileOpen> = Set() }

// Whether they were looked at closely, and were never found together then.
pub fn CloserLooks.rule_out(self, lock: Lock, file: FileId) -> Bool {
  @made.has(HeldWhileOpen { lock, file }) and not @passed.has(HeldWhileOpen { lock, file })
}

pub fn CloserLooks.add_all(edit self, more: CloserLooks) {
  @made.add_all(more.made)
  @passed.add_all(more.passed)
}

// What's known before a sample is taken.
pub data Focus {
  catalog: read Catalog,
  chosen: read Set<FileId>,   // If there are none, any file may be reported.
  earlier: read CloserLooks,  // those of the process's earlier samples
}

fn Focus.is_lock_file(self, descriptor: Descriptor) -> Bool {
  not descriptor.locks.is_empty() and @catalog.may_be_lock_file(descriptor)
}

fn Focus.is_register(self, descriptor: Descriptor) -> Bool {
  (@chosen.is_empty() or @chosen.has(descriptor.file)) and not @is_lock_file(descriptor)
}

// Once is enough, so a process that keeps to its habits costs no more to watch.
pub fn Focus.unchecked(self, held: [Lock], file: FileId) -> List<Lock> {
  held.filter(lock => lock.file != file and not @earlier.passed.has(HeldWhileOpen { lock, file }))
}

// Matches each of a sample's lock files with each of its registers, as they're read.
pub type Matcher {
  focus: read Focus,
  lock_files: List<Descriptor> = [],
  registers: List<Descriptor> = [],
}

pub fn Matcher.new(focus: Focus) -> Matcher { Matcher { focus } }

// Calls `look` with a lock file and a register, for each match that this descriptor completes. A
// lock may be brief, so that can't wait for the end of the sample. The descriptors that were read
// last come first, since the process is likeliest to have those still.
pub fn Matcher.add(edit self, descriptor: Descriptor, look: fn(Descriptor, Descriptor)) {
  if @focus.is_lock_file(descriptor) {
    for register in reverse @registers { look(descriptor, register) }
    @lock_files.push(descriptor)
  } else if @focus.is_register(descriptor) {
    for lock_file in reverse @lock_files { look(lock_file, descriptor) }
    @registers.push(descriptor)
  }
}

// The same, for a descriptor that was added before, and now has just a lock that's being waited
// for.
pub fn Matcher.add_awaited(edit self, awaited: Descriptor, look: fn(Descriptor, Descriptor)) {
  if not @focus.is_lock_file(awaited) { return }

  // While it showed no lock, it may have passed for a register.
  @registers.retain(each => each.number != awaited.number)
  @add(awaited, look)
}
