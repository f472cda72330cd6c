// A short run shows few locks. So for the three-range and three-file rules, a found process that
// has such a lock is credited with those of all its program's found processes.
import ./afresh { Series, series_in }
import ./catalog { Catalog }
import ./conventions { Records }
import ./locks { ByteRange, FileId, Kind, Lock }
import ./programs { Program }
import ./sharing { Sharer }

// The fcntl locks that one program's found processes took on one file.
data Pool { ranges: Set<ByteRange> = Set(), has_exclusive: Bool = false }

// For each sharer, the files that it's credited with locking a record at a time.
pub fn records_of_each(sharers: [Sharer]) -> List<List<Records>> {
  var pools = Map<(Program, FileId), Pool>()
  for sharer in sharers {
    for lock in poolable(sharer) {
      edit pool = pools.get_or_insert((sharer.program, lock.file), Pool {})
      pool.ranges.add(lock.range)
      if lock.mode is :exclusive { pool.has_exclusive = true }
    }
  }

  sharers.map(sharer => Set.of(poolable(sharer).map(lock => lock.file)).filter_map(file => {
    pool = pools[(sharer.program, file)]
    if pool.ranges.size < 3 { none } else { Records { file, has_exclusive: pool.has_exclusive } }
  }))
}

fn poolable(sharer: Sharer) -> List<Lock> {
  if not sharer.convention.is_found { return [] }
  sharer.convention.locks.filter(lock => lock.kind is :fcntl)
}

// For each sharer, the lock files that it's taken to make afresh. `held` has the locks that each
// took in order to use `file`.
pub fn series_of_each(
  sharers: [Sharer],
  held: [List<Lock>],
  file: FileId,
  catalog: Catalog,
) -> List<List<Series>> {
  require held.size == sharers.size

  var pools = Map<Program, List<Lock>>()
  for at, sharer in sharers {
    if sharer.convention.is_found { pools.get_or_insert(sharer.program, []).extend(held[at]) }
  }

  var pooled = Map<(Program, Text?, Kind), Series>()
  for program, pool in pools {
    for series in series_in(pool, file, catalog) {
      pooled[(copy program, series.path, series.kind)] = series
    }
  }

  List.filled_by(sharers.size, at => {
    if not sharers[at].convention.is_found { return series_in(held[at], file, catalog) }
    on_lock_files = held[at].filter(lock => lock.file != file)
    Set.of(on_lock_files.map(lock => (catalog.path(lock.file), lock.kind)))
      .filter_map(((path, kind)) => pooled.get((sharers[at].program, path, kind)))
  })
}
