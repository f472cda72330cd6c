import ./fixtures { fcntl, flock, history_of, opened, register }
import ./samples { Descriptor }

fn for_register(samples: [List<Descriptor>]) -> Convention {
  infer(history_of(samples)).get(register) else panic("the register was open")
}

test "a convention has each lock that any sample saw, once" {
  convention = for_register([
    [opened(register, [fcntl(10, 19)])],
    [],
    [opened(register, writes: false)],
    [opened(register, [fcntl(0, 9), fcntl(10, 19)])],
  ])

  expect convention == Convention {
    writes: true,
    locks: [fcntl(0, 9), fcntl(10, 19)],
    open_samples: 3,
    locked_samples: 2,
  }
}

test "a process may lock through one descriptor and write through another" {
  expect for_register([[opened(register, [flock()], writes: false), opened(register)]])
    == Convention { writes: true, locks: [flock()], open_samples: 1, locked_samples: 1 }
}

test "a process that was never seen locking has no locks" {
  expect for_register([[opened(register)], [opened(register)]])
    == Convention { writes: true, open_samples: 2 }
}
