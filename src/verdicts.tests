import ./fixtures { fcntl, flock, lock_a, lock_b, reader, register, writer }

test "each way of failing to exclude has its cause" {
  expect judge(register, writer([flock()]), writer([fcntl(0, 9)]))
    == :incompatible(:different_kinds)
  expect judge(register, writer([fcntl(0, 9)]), writer([fcntl(10, 19)]))
    == :incompatible(:different_ranges)
  expect judge(register, writer([flock()]), writer([flock(lock_a)]))
    == :incompatible(:different_files)
  expect judge(register, writer([fcntl(0, 9, :shared)]), reader([fcntl(0, 9, :shared)]))
    == :incompatible(:none_exclusive)
}

test "one conflicting pair of locks is enough" {
  expect judge(register, writer([flock(), fcntl(0, 9)]), reader([fcntl(9, 9, :shared)]))
    == :compatible
}

test "the lock that shares a byte has to be the exclusive one" {
  expect judge(
    register,
    writer([fcntl(0, 9, :shared), fcntl(10, 19)]),
    reader([fcntl(0, 9, :shared)]),
  ) == :incompatible(:none_exclusive)
}

test "two readers needn't exclude each other" {
  expect judge(register, reader([flock()]), reader([fcntl(0, 9)])) == :both_read
}

test "nothing is concluded about a process that was never seen locking" {
  expect judge(register, writer([]), writer([flock()])) == :unobserved
  expect judge(register, writer([]), writer([])) == :unobserved
}

test "the order of a pair doesn't matter" (a: Convention, b: Convention) {
  expect judge(register, a, b) == judge(register, b, a)
}

test "a common lock file is uncertain beside one that isn't common" {
  one = writer([flock(lock_a)])
  two = writer([flock(lock_a), flock(lock_b)])
  expect judge(register, one, one) == :compatible
  expect judge(register, two, two) == :compatible
  expect judge(register, one, two) == :uncertain(:stray_lock_file)
  expect judge(register, writer([flock()]), writer([flock(), flock(lock_b)])) == :compatible
}

fn records(
  bytes: [locks.Offset],
  mode: locks.Mode = :exclusive,
  file: FileId = register,
) -> List<Lock> {
  bytes.map(byte => fcntl(byte, byte, mode, file))
}

test "one exclusive record lock makes a pair uncertain, on the file or on a lock file" {
  file = each(register, lock_a)
  updater = writer(records([0, 1], :shared, file) + records([2], :exclusive, file))
  expect judge(register, updater, reader(records([3, 4, 5], :shared, file)))
    == :uncertain(:record_locks)
  expect judge(register, updater, reader(records([2, 4, 5], :shared, file))) == :compatible
}

test "the three ranges have to be different, and all be fcntl locks on the one file" {
  third = each(fcntl(4, 4, :shared), flock(), fcntl(5, 5, file: lock_a))
  expect judge(register, writer(records([0, 1, 2])), writer(records([3, 4]) + [third]))
    == :incompatible(:different_ranges)
  expect judge(register, writer(records([0, 1, 2])), writer(records([3, 4, 5], file: lock_a)))
    == :incompatible(:different_files)
}

test "the exclusive lock has to be one of the record locks" {
  other = each(flock(), fcntl(0, 0, file: lock_a))
  expect judge(
    register,
    writer(records([0, 1, 2], :shared) + [other]),
    writer(records([3, 4, 5], :shared)),
  ) == :incompatible(:different_ranges)
}
