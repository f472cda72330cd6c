import ./fixtures { fcntl, flock }

const on_disk = FileId { device: 65024, inode: 99 }

test "fdinfo gives each kind of lock, and leaves out leases" {
  info = parse_fdinfo("""
    pos:\t0
    flags:\t02100002
    mnt_id:\t32
    ino:\t99
    lock:\t1: FLOCK  ADVISORY  WRITE 71 fe:00:99 0 EOF
    lock:\t2: POSIX  ADVISORY  WRITE 71 fe:00:99 5 14
    lock:\t3: OFDLCK ADVISORY  READ -1 fe:00:99 100 EOF
    lock:\t4: LEASE  ACTIVE    READ 71 fe:00:99 0 EOF
    """)

  expect info.access == :writes and info.inode == 99
  expect info.locks.map(line => line.pid) == [71, 71, none]
  expect info.locks.map(line => line.lock)
    == [flock(on_disk), fcntl(5, 14, file: on_disk), fcntl(100, end_of_file, :shared, on_disk)]
}

test "the flags say whether a descriptor can write" {
  expect parse_fdinfo("flags:\t0100000\n").access == :reads
  expect parse_fdinfo("flags:\t0102001\n").access == :writes
  expect parse_fdinfo("flags:\t012000000\n").access == :path_only
}

test "only the blocked requests are taken from /proc/locks, however deeply they're nested" {
  waiting = parse_waiting("""
    1: POSIX  ADVISORY  WRITE 71 fe:00:99 0 9
    1: -> POSIX  ADVISORY  WRITE 72 fe:00:99 5 14
    1:  -> POSIX  ADVISORY  READ 73 fe:00:99 6 6
    2: LEASE  BREAKING  UNLCK 74 fe:00:98 0 EOF
    2: -> LEASE  BREAKER   WRITE 75 <none>:0 0 EOF

    """)

  expect waiting.map(line => line.pid) == [72, 73]
  expect waiting[0].lock == fcntl(5, 14, file: on_disk)
}

test "large device and inode numbers match those from stat" {
  expect parse_file_id("103:1a2:18446744073709551615") == FileId { device: 0x1103a2, inode: -1 }
}

test "a process can't confuse stat's fields with its name" {
  fields = "2903 6576 1 0 4 0 2 2 20 0 1 0 7245 17027072"
  expect parse_stat("71 (a) Z (b\n) S 1 1 1 0 -1 4194304 {fields}")
    == Stat { parent: 1, start_time: 7245, is_exiting: false }
  expect parse_stat("71 (a) Z 1 1 1 0 -1 4194308 {fields}").is_exiting
}

expect parse_thread_group("Name:\tTgid: 5\nTgid:\t71\nPid:\t72\n") == 71

test "text that isn't understood is refused" {
  expect parse_fdinfo("pos:\t0\n") fails Malformed {}
  expect parse_waiting("1: POSIX ADVISORY WRITE 71 fe:00:99 9 5") fails Malformed {}
  expect parse_stat("71 (a) S 1") fails Malformed {}
}
