// A sample is read one descriptor at a time, so it can show a lock and an open file that the
// process never had together. This says which of those need a closer look, and how that went.
import ./catalog { Catalog }
import ./locks { FileId, Lock }
import ./samples { Descriptor }

// A lock on a possible lock file, and another file that seemed to be open while it was held.
pub data HeldWhileOpen { lock: Lock, file: FileId }

pub data CloserLooks { made: Set<HeldWhileOpen> = Set(), passed: Set<HeldWhileOpen> = Set() }

// Whether they were looked at closely, and were never found together then.
pub fn CloserLooks.rule_out(self, lock: Lock, file: FileId) -> Bool {
  @made.has(HeldWhileOpen { lock, file }) and not @passed.has(HeldWhileOpen { lock, file })
}

pub fn CloserLooks.add_all(edit self, more: CloserLooks) {
  @made.add_all(more.made)
  @passed.add_all(more.passed)
}

// What's known before a sample is taken.
pub data Focus {
  catalog: read Catalog,
  chosen: read Set<FileId>,   // If there are none, any file may be reported.
  earlier: read CloserLooks,  // those of the process's earlier samples
}

pub fn Focus.is_lock_file(self, descriptor: Descriptor) -> Bool {
  not descriptor.locks.is_empty() and @catalog.may_be_lock_file(descriptor)
}

pub fn Focus.is_register(self, descriptor: Descriptor) -> Bool {
  (@chosen.is_empty() or @chosen.has(descriptor.file)) and not @is_lock_file(descriptor)
}

// Once is enough, so a process that keeps to its habits costs no more to watch.
pub fn Focus.unchecked(self, held: [Lock], file: FileId) -> List<Lock> {
  held.filter(lock => lock.file != file and not @earlier.passed.has(HeldWhileOpen { lock, file }))
}
