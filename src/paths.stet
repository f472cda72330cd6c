// The paths by which a process locks its lock files. A disk may give a removed file's inode to a
// new one, so these can be a reason to doubt a pair, but never to clear one or to condemn it.
import ./catalog { Catalog }
import ./locks { FileId }
import ./samples { Sample }

// A path by which a process was seen locking a lock file.
pub data LockPath {
  file: FileId,
  path: Text,
  count: Int,
  is_sure: Bool,  // It's taken for one file, whatever its paths.
}

data Naming {
  counts: Map<Text, Int> = Map(),  // how often it was seen locked by each path
  latest: Text? = none,            // the last path that it was open by
}

// What one process's samples show.
pub type PathLog { by_file: Map<FileId, Naming> = Map() }

pub fn PathLog.new() -> PathLog { PathLog {} }

pub fn PathLog.record(edit self, sample: Sample) {
  for descriptor in sample.descriptors {
    edit naming = @by_file.get_or_insert(descriptor.file, Naming {})

    // A removed file has the path that it had.
    if descriptor.name is not none { naming.latest = descriptor.name }
    if not descriptor.locks.is_empty() and naming.latest is some(path) {
      naming.counts.increment(path)
    }
  }
}

pub fn PathLog.paths_of(self, lock_files: Set<FileId>, catalog: Catalog) -> List<LockPath> {
  lock_files.keys().flat_map(file => {
    naming = @by_file.get(file) else panic("it was sampled")
    is_sure = catalog.is_one_file(file)
    naming.counts.map((path, count) => LockPath { file, path, count, is_sure })
  })
}

// `paths` may be those of several processes.
pub fn most_used(paths: [LockPath]) -> Map<FileId, Text> {
  var totals = Map<(FileId, Text), Int>()
  for each in paths {
    totals.get_or_insert((each.file, each.path), 0) += each.count
  }

  var usual = Map<FileId, Text>()
  for total in totals.entry_list().sorted_by(each => -each.value) {
    _ = usual.get_or_insert(total.key.0, total.key.1)
  }

  usual
}

// Each was seen locking it by a path, but never by the same one.
pub spec fn is_doubtful(file: FileId, a: [LockPath], b: [LockPath]) -> Bool {
  (any x in a { x.file == file and not x.is_sure })
    and (any y in b { y.file == file and not y.is_sure })
    and every x in a {
      every y in b { not (x.file == file and y.file == file and x.path == y.path) }
    }
}

pub fn doubtful_files(a: [LockPath], b: [LockPath]) -> Set<FileId> {
  claim every file: FileId { result.has(file) == is_doubtful(file, a, b) }

  // There may be millions of pairs, and nearly all are settled here.
  if a.is_empty() or (a is [x] and b is [y] and x.path == y.path) { return Set() }

  unsure_files(a).intersection(unsure_files(b)).difference(files_with_common_path(a, b))
}

fn files_with_common_path(a: [LockPath], b: [LockPath]) -> Set<FileId> {
  claim every file: FileId {
    result.has(file) == any x in a {
      any y in b { x.file == file and y.file == file and x.path == y.path }
    }
  }

  theirs = Set.of(b.map(each => (each.file, each.path)))
  Set.of(a.filter(each => theirs.has((each.file, each.path))).map(each => each.file))
}

fn unsure_files(paths: [LockPath]) -> Set<FileId> {
  claim every file: FileId {
    result.has(file) == any each in paths { each.file == file and not each.is_sure }
  }

  Set.of(paths.filter(each => not each.is_sure).map(each => each.file))
}
