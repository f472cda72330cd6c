import random
import ./fixtures {
  fcntl, files, flock, history_of, lock_a, lock_b, opened, random_samples, register,
}
import ./samples { Descriptor }

fn for_register(samples: [List<Descriptor>]) -> FileUse {
  infer(history_of(samples), [], Reliance {}, file => if file == lock_a {
    :lock_file
  } else {
    :holds_data
  }).get(register) else panic("the register was open")
}

test "a convention has each lock that any sample saw, once" {
  use = for_register([
    [opened(register, [fcntl(10, 19)])],
    [],
    [opened(register, writes: false)],
    [opened(register, [fcntl(0, 9), fcntl(10, 19)])],
  ])

  expect use == FileUse {
    writes: true,
    locks: [fcntl(0, 9), fcntl(10, 19)],
    open_samples: 3,
    locked_samples: 2,
  }
}

test "a process may lock through one descriptor and write through another" {
  expect for_register([[opened(register, [flock()], writes: false), opened(register)]])
    == FileUse { writes: true, locks: [flock()], open_samples: 1, locked_samples: 1 }
}

test "a process that was never seen locking has no locks" {
  expect for_register([[opened(register)], [opened(register)]])
    == FileUse { writes: true, open_samples: 2 }
}

test "a lock file counts if it's held while the file is open" {
  expect for_register([[opened(register), opened(lock_a, [flock(lock_a)])], [opened(register)]])
    == FileUse { writes: true, locks: [flock(lock_a)], open_samples: 2, locked_samples: 1 }
  expect for_register([[opened(register)], [opened(lock_a, [flock(lock_a)])]]).locks.is_empty()
}

test "a lock on something that isn't a lock file protects only that" {
  expect for_register([[opened(register), opened(lock_b, [flock(lock_b)])]]).locks.is_empty()
}

test "beside a lock on the file itself, a lock file has to be a habit" {
  times = each(8, 9)
  var samples = List<List<Descriptor>>()
  for at in 0..10 {
    samples.push([opened(register, [flock()])])
    if at < times { samples[at].push(opened(lock_a, [flock(lock_a)])) }
  }

  expect for_register(samples).locks.has(flock(lock_a)) == (times == 9)
}

fn locks_on(file: FileId, sample: [Descriptor]) -> List<Lock> {
  sample.filter(open => open.file == file).flat_map(open => open.locks)
}

fn relies_on(lock_file: FileId, file: FileId, samples: [List<Descriptor>]) -> Bool {
  samples.all(sample => locks_on(file, sample).is_empty()) and samples.any(sample => {
    sample.any(open => open.file == file) and not locks_on(lock_file, sample).is_empty()
  })
}

// The rules in NOTES.md, applied to the samples themselves. It shares no code with the program.
fn model(
  file: FileId,
  samples: [List<Descriptor>],
  others: [List<List<Descriptor>>],
  role: fn(FileId) -> Role,
) -> FileUse? {
  while_open = samples.filter(sample => sample.any(open => open.file == file))
  if while_open.is_empty() { return none }

  while_locked = while_open.filter(sample => not locks_on(file, sample).is_empty())
  lock_files = files.filter(other => {
    if other == file or role(other) is :holds_data { return false }
    if while_locked.is_empty() { return true }
    together = while_locked.count(sample => not locks_on(other, sample).is_empty())
    counts = role(other) is :lock_file or others.any(theirs => relies_on(other, file, theirs))
    counts and 10 * together >= 9 * while_locked.size
  })

  weak_guesses = lock_files.filter(other => {
    held = while_open.count(sample => not locks_on(other, sample).is_empty())
    role(other) is :either and held > 0 and 10 * held < 9 * while_open.size
  })

  FileUse {
    weak_guesses,
    writes: samples.any(sample => sample.any(open => open.file == file and open.writes)),
    locks: while_open.flat_map(sample => {
      locks_on(file, sample) + lock_files.flat_map(other => locks_on(other, sample))
    }),
    open_samples: while_open.size,
    locked_samples: if while_locked.is_empty() {
      while_open.count(sample => lock_files.any(other => not locks_on(other, sample).is_empty()))
    } else {
      while_locked.size
    },
  }
}

test "inference agrees with a model that reads every sample" {
  for seed in 0..2000 {
    var rng = random.new(seed)
    roles = Map.of(files, file => (file, Role.all[rng.below(3)]))
    samples = random_samples(edit rng)
    others = List.filled_by(rng.below(4), _ => random_samples(edit rng))
    var reliance = Reliance {}
    for each in others + [samples] { reliance.add(history_of(each), file => roles[file]) }
    inferred = infer(history_of(samples), [], reliance, file => roles[file])

    for file in files {
      expected = model(file, samples, others, other => roles[other])
      expect inferred.has(file) == (expected is not none)
      if inferred.get(file) is some(got) and expected is some(wanted) {
        expect FileUse { ..got, locks: wanted.locks, weak_guesses: wanted.weak_guesses } == wanted
        expect Set.of(got.weak_guesses) == Set.of(wanted.weak_guesses)
        expect Set.of(got.locks) == Set.of(wanted.locks)
        expect got.locks.size == Set.of(wanted.locks).size
      }
    }
  }
}
