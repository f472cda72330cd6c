import ./fixtures { lock_a, opened }
import ./samples { Descriptor }

fn kinds_after(sightings: [Descriptor]) -> List<Kind> {
  var catalog = Catalog()
  for descriptor in sightings { catalog.record(Sample { descriptors: [descriptor] }) }
  Kind.all.filter(kind => catalog.can_start_locking(lock_a, kind))
}

test "a file can't be taken up once it's deleted, until its inode has a name again" {
  named = opened(lock_a)
  deleted = Descriptor { ..named, name: none }
  expect kinds_after([named, named, deleted]) == []
  expect kinds_after([deleted, deleted, named]) == [:fcntl, :flock]
}

test "a folder can only be taken up with flock" {
  expect kinds_after([Descriptor { ..opened(lock_a), is_folder: true }]) == [:flock]
}
