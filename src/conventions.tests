import ./fixtures { fcntl, flock, history_of, lock_a, lock_b, opened, register }
import ./samples { Descriptor }

fn for_register(samples: [List<Descriptor>]) -> Convention {
  infer(history_of(samples), file => if file == lock_a { :lock_file } else { :holds_data })
      .get(register)
    else panic("the register was open")
}

test "a convention has each lock that any sample saw, once" {
  convention = for_register([
    [opened(register, [fcntl(10, 19)])],
    [],
    [opened(register, writes: false)],
    [opened(register, [fcntl(0, 9), fcntl(10, 19)])],
  ])

  expect convention == Convention {
    writes: true,
    locks: [fcntl(0, 9), fcntl(10, 19)],
    open_samples: 3,
    locked_samples: 2,
  }
}

test "a process may lock through one descriptor and write through another" {
  expect for_register([[opened(register, [flock()], writes: false), opened(register)]])
    == Convention { writes: true, locks: [flock()], open_samples: 1, locked_samples: 1 }
}

test "a process that was never seen locking has no locks" {
  expect for_register([[opened(register)], [opened(register)]])
    == Convention { writes: true, open_samples: 2 }
}

test "a lock file counts if it's held while the file is open" {
  expect for_register([[opened(register), opened(lock_a, [flock(lock_a)])], [opened(register)]])
    == Convention { writes: true, locks: [flock(lock_a)], open_samples: 2, locked_samples: 1 }
  expect for_register([[opened(register)], [opened(lock_a, [flock(lock_a)])]]).locks.is_empty()
}

test "a lock on something that isn't a lock file protects only that" {
  expect for_register([[opened(register), opened(lock_b, [flock(lock_b)])]]).locks.is_empty()
}

test "beside a lock on the file itself, a lock file has to be a habit" {
  times = each(8, 9)
  var samples = List<List<Descriptor>>()
  for at in 0..10 {
    samples.push([opened(register, [flock()])])
    if at < times { samples[at].push(opened(lock_a, [flock(lock_a)])) }
  }

  expect for_register(samples).locks.has(flock(lock_a)) == (times == 9)
}
