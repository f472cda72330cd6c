// A short run shows few locks. So for the three-range and three-file rules, a found process that
// has such a lock is credited with those of all its program's found processes.
import ./conventions { Records }
import ./locks { ByteRange, FileId, Lock }
import ./programs { Program }
import ./survey { Sharer }

// The fcntl locks that one program's found processes took on one file.
data Pool { ranges: Set<ByteRange> = Set(), has_exclusive: Bool = false }

// For each sharer, the files that it's credited with locking a record at a time.
pub fn records_of_each(sharers: [Sharer]) -> List<List<Records>> {
  var pools = Map<(Program, FileId), Pool>()
  for sharer in sharers {
    for lock in poolable(sharer) {
      edit pool = pools.get_or_insert((sharer.program, lock.file), Pool {})
      pool.ranges.add(lock.range)
      if lock.mode is :exclusive { pool.has_exclusive = true }
    }
  }

  sharers.map(sharer => Set.of(poolable(sharer).map(lock => lock.file)).filter_map(file => {
    pool = pools[(sharer.program, file)]
    if pool.ranges.size < 3 { none } else { Records { file, has_exclusive: pool.has_exclusive } }
  }))
}

fn poolable(sharer: Sharer) -> List<Lock> {
  if not sharer.convention.is_found { return [] }
  sharer.convention.locks.filter(lock => lock.kind is :fcntl)
}
