// A short run shows few locks. So for the three-range and three-file rules, a found process that
// has such a lock is credited with those of all its program's found processes.
import ./afresh { Series, habitual_locks, series_in }
import ./catalog { Catalog }
import ./conventions { Records }
import ./locks { ByteRange, FileId, Kind, Lock }
import ./openers { Opener }
import ./programs { Program }

// One or two ranges may be fixed ones, such as a header. This is the three-range rule, which
// `verdicts.has_three_ranges` applies to one process's own locks.
const min_record_ranges = 3

// The fcntl locks that one program's found processes took on one file.
data Pool { ranges: Set<ByteRange> = Set(), has_exclusive: Bool = false }

// For each opener, the files that it's credited with locking a record at a time.
pub fn records_of_each(openers: [Opener]) -> List<List<Records>> {
  var pools = Map<(Program, FileId), Pool>()
  for opener in openers {
    for lock in poolable(opener) {
      edit pool = pools.get_or_insert((opener.subject.program, lock.file), Pool {})
      pool.ranges.add(lock.range)
      if lock.mode is :exclusive { pool.has_exclusive = true }
    }
  }

  openers.map(opener => Set.of(poolable(opener).map(lock => lock.file)).filter_map(file => {
    pool = pools[(opener.subject.program, file)]
    if pool.ranges.size < min_record_ranges { return none }
    Records { file, has_exclusive: pool.has_exclusive }
  }))
}

fn poolable(opener: Opener) -> List<Lock> {
  if not opener.subject.is_found { return [] }
  opener.use.locks.filter(lock => lock.kind is :fcntl)
}

// For each opener, the lock files that it's taken to make afresh.
//
// No one of those is held often enough to count beside a lock on `file`. So if some process relies
// on those at one path, they're taken together for the others.
pub fn series_of_each(openers: [Opener], file: FileId, catalog: Catalog) -> List<List<Series>> {
  var held: List<List<Lock>> = openers.map(opener => opener.use.locks)
  series = pooled_series(openers, held, file, catalog)

  var relied_on = Set<Text>()
  for at, opener in openers {
    if opener.use.locks_directly(file) { continue }
    relied_on.extend(series[at].map(each => each.path))
  }

  if relied_on.is_empty() { return series }
  for at, opener in openers {
    if not opener.use.locks_directly(file) { continue }
    held[at] += habitual_locks(relied_on, file, opener.subject.history, catalog)
  }

  pooled_series(openers, held, file, catalog)
}

// `held` has the locks that each opener took in order to use `file`.
fn pooled_series(
  openers: [Opener],
  held: [List<Lock>],
  file: FileId,
  catalog: Catalog,
) -> List<List<Series>> {
  require held.size == openers.size

  var pools = Map<Program, List<Lock>>()
  for at, opener in openers {
    if opener.subject.is_found {
      pools.get_or_insert(opener.subject.program, []).extend(held[at])
    }
  }

  var pooled = Map<(Program, Text?, Kind), Series>()
  for program, pool in pools {
    for series in series_in(pool, file, catalog) {
      pooled[(copy program, series.path, series.kind)] = series
    }
  }

  List.filled_by(openers.size, at => {
    if not openers[at].subject.is_found { return series_in(held[at], file, catalog) }
    on_lock_files = held[at].filter(lock => lock.file != file)
    Set.of(on_lock_files.map(lock => (catalog.path(lock.file), lock.kind)))
      .filter_map(((path, kind)) => pooled.get((openers[at].subject.program, path, kind)))
  })
}
