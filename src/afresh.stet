// Notices lock files that are removed and made again for each use. This goes by their names, so it
// can be a reason to doubt a pair, but never to clear one.
import ./catalog { Catalog }
import ./locks { FileId, Kind, Lock }
import ./samples { History, is_nearly_all }

// Two files with one name may be a stale lock file and its successor.
pub const min_series_size = 3

// Several lock files that a process locked in one way, and that all had one path.
pub data Series { path: Text, kind: Kind, has_exclusive: Bool }

// `held` are the locks that a process took in order to use `file`.
pub fn series_in(held: [Lock], file: FileId, catalog: Catalog) -> List<Series> {
  on_lock_files = held.filter(lock => lock.file != file)
  var found = List<Series>()
  for (path, kind), alike in on_lock_files.group_by(lock => (catalog.path(lock.file), lock.kind)) {
    if Set.of(alike.map(lock => lock.file)).size < min_series_size { continue }
    has_exclusive = alike.any(lock => lock.mode is :exclusive)
    found.push(Series { path: path else continue, kind, has_exclusive })
  }

  found
}

// A process's locks at those of `paths` where it nearly always held a lock file when it locked
// `file` itself, though no one of them need be held that often.
pub fn habitual_locks(
  paths: Set<Text>,
  file: FileId,
  history: History,
  catalog: Catalog,
) -> List<Lock> {
  var held = List<Lock>(), locked = 0, together = Map<Text, Int>()
  for files, sightings in history.sightings {
    open = files.first_where(each => each.file == file) else continue
    on_paths = sightings.locks.keys().filter(lock => {
      lock.file != file
        and not history.closer_looks.rule_out(lock, file)
        and catalog.path(lock.file) is some(path)
        and paths.has(path)
        and catalog.role(lock.file) is not :holds_data
    })

    held.extend(on_paths)
    if not open.is_locked { continue }
    locked += sightings.count
    for path in Set.of(on_paths.filter_map(lock => catalog.path(lock.file))) {
      together.get_or_insert(path, 0) += sightings.count
    }
  }

  held.filter(lock => {
    catalog.path(lock.file) is some(path) and is_nearly_all(together.get(path) else 0, locked)
  })
}
