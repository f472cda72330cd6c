import ./fixtures { fcntl, flock, lock_a, register }

test "ranges conflict if they share one byte, but not if they only touch" {
  expect fcntl(0, 9).conflicts_with(fcntl(9, 20))
  expect not fcntl(0, 9).conflicts_with(fcntl(10, 20))
  expect fcntl(5, end_of_file).conflicts_with(fcntl(end_of_file, end_of_file))
}

test "one of the locks has to be exclusive" {
  expect fcntl(0, 9, :shared).conflicts_with(fcntl(0, 9))
  expect not fcntl(0, 9, :shared).conflicts_with(fcntl(0, 9, :shared))
}

test "flock and fcntl ignore each other" {
  expect flock().conflicts_with(flock())
  expect not flock().conflicts_with(fcntl(0, end_of_file))
}

test "both the device and the inode have to match" {
  expect not flock().conflicts_with(flock(lock_a))
  expect not flock().conflicts_with(flock(FileId { ..register, device: 2 }))
}
