// How one process uses one file, which is all that its pairs are judged by.
import ./afresh { Series }
import ./flocks { JointFlock, OwnFlock }
import ./inference { are_locks_for }
import ./locks { FileId, Lock }
import ./paths { LockPath }
import ./samples { History }

// A shared file that a process has open under a lock file.
pub data Protected { file: FileId, writes: Bool }

// A file on which a program's found processes took fcntl locks on three or more ranges in all.
pub data Records { file: FileId, has_exclusive: Bool }

// `sharing.sharers_of` makes each one whole, and nothing is added to it afterward.
pub data Convention {
  writes: Bool = false,
  locks: List<Lock> = [],  // all that it was seen to take, on the file or on lock files for it
  joint_flocks: List<JointFlock> = [],
  own_flocks: List<OwnFlock> = [],  // how it flocks those files by itself
  protects: List<Protected> = [],   // the files for which it takes this one as a lock file
  weak_guesses: List<FileId> = [],  // guessed lock files that it often had the file open without
  series: List<Series> = [],        // the lock files that it makes afresh
  paths: List<LockPath> = [],       // those of its lock files
  credited: List<Records> = [],     // the record locks that it's credited with
  open_samples: Int = 0,
  locked_samples: Int = 0,
  is_found: Bool = false,  // A search found the process.
}

pub fn Convention.is_unobserved_writer(self) -> Bool { @writes and @locks.is_empty() }

// A lock file that's opened read-only may still be what keeps a register's writers apart.
pub fn Convention.locks_to_write(self) -> Bool { @writes or @protects.any(each => each.writes) }

pub fn Convention.locks_several_files(self) -> Bool {
  @locks.any(lock => lock.file != @locks[0].file)
}

// Leaves out the locks on other files. It's called for each pair, so it doesn't copy the paths.
pub fn Convention.only_on(self, file: FileId) -> Convention {
  Convention { ..self, locks: @locks.filter(lock => lock.file == file), paths: [] }
}

// A process that was seen writing is a writer, and its locks are those that were seen.
pub spec fn Convention.is_true_to(self, history: History, file: FileId) -> Bool {
  @writes == history.saw_writing(file) and are_locks_for(file, @locks, @own_flocks, history)
}
