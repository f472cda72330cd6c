// Notices lock files that are removed and made again for each use. This goes by their names, so it
// can be a reason to doubt a pair, but never to clear one.
import ./catalog { Catalog }
import ./locks { FileId, Kind, Lock }

// Two files with one name may be a stale lock file and its successor.
pub const min_series_size = 3

// Several lock files that a process locked in one way, and that all had one path.
pub data Series { path: Text, kind: Kind, has_exclusive: Bool }

// `held` are the locks that a process took in order to use `file`.
pub fn series_in(held: [Lock], file: FileId, catalog: Catalog) -> List<Series> {
  on_lock_files = held.filter(lock => lock.file != file)
  var found = List<Series>()
  for (path, kind), alike in on_lock_files.group_by(lock => (catalog.path(lock.file), lock.kind)) {
    if Set.of(alike.map(lock => lock.file)).size < min_series_size { continue }
    has_exclusive = alike.any(lock => lock.mode is :exclusive)
    found.push(Series { path: path else continue, kind, has_exclusive })
  }

  found
}
