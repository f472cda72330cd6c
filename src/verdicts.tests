import ./fixtures { fcntl, flock, lock_a, reader, writer }

test "each way of failing to exclude has its cause" {
  expect judge(writer([flock()]), writer([fcntl(0, 9)])) == :incompatible(:different_kinds)
  expect judge(writer([fcntl(0, 9)]), writer([fcntl(10, 19)])) == :incompatible(:different_ranges)
  expect judge(writer([flock()]), writer([flock(lock_a)])) == :incompatible(:different_files)
  expect judge(writer([fcntl(0, 9, :shared)]), reader([fcntl(0, 9, :shared)]))
    == :incompatible(:none_exclusive)
}

test "one conflicting pair of locks is enough" {
  expect judge(writer([flock(), fcntl(0, 9)]), reader([fcntl(9, 9, :shared)])) == :compatible
}

test "the lock that shares a byte has to be the exclusive one" {
  expect judge(writer([fcntl(0, 9, :shared), fcntl(10, 19)]), reader([fcntl(0, 9, :shared)]))
    == :incompatible(:none_exclusive)
}

test "two readers needn't exclude each other" {
  expect judge(reader([flock()]), reader([fcntl(0, 9)])) == :both_read
}

test "nothing is concluded about a process that was never seen locking" {
  expect judge(writer([]), writer([flock()])) == :unobserved
  expect judge(writer([]), writer([])) == :unobserved
}

test "the order of a pair doesn't matter" (a: Convention, b: Convention) {
  expect judge(a, b) == judge(b, a)
}
