import ./fixtures { fcntl, flock, lock_a, lock_b, opened, register, survey_of }
import ./samples { Descriptor, Sample }

fn outcome_of(seen: Survey) -> Outcome { outcome(seen, find(seen)) }

test "one file under two names is shared" {
  alias = Descriptor { ..opened(register, [fcntl(0, 9)]), name: "/elsewhere/alias" }
  seen = survey_of([[opened(register, [flock()])], [alias]])
  expect find(seen).map(finding => finding.pairs)
    == [[Pair { first: 0, second: 1, verdict: :incompatible(:different_kinds) }]]
  expect outcome_of(seen) == :incompatible
}

test "two files with one name and inode, on different devices, aren't shared" {
  namesake = FileId { ..register, device: 2 }
  expect find(survey_of([[opened(register)], [opened(namesake)]])).is_empty()
}

test "a file that's only read, or that one process opens twice, isn't reported" {
  reading = opened(register, writes: false)
  expect find(survey_of([[reading], [reading]])).is_empty()
  expect find(survey_of([[opened(register), opened(register)]])).is_empty()
}

test "a writer with no locks is unobserved, and a reader with none isn't" {
  seen = survey_of([
    [opened(register, [flock()])],
    [opened(register)],
    [opened(register, writes: false)],
  ])
  [finding] = find(seen) else panic("there's one file")
  expect finding.pairs.is_empty()
  expect finding.unobserved.map(sharer => (sharer.process.pid, sharer.samples_taken)) == [(2, 1)]
  expect outcome_of(seen) == :inconclusive
}

test "an incomplete sample spoils a clear result" {
  var seen = survey_of([[opened(register, [flock()])], [opened(register, [flock()])]])
  expect outcome_of(seen) == :clear
  seen.record(0, Sample { problem: "denied" })
  expect outcome_of(seen) == :inconclusive
}

test "different lock files are incompatible" {
  seen = survey_of([
    [opened(register), opened(lock_a, [flock(lock_a)])],
    [opened(register), opened(lock_b, [flock(lock_b)])],
  ])

  expect find(seen)[0].pairs[0].verdict == :incompatible(:different_files)
}

test "a lock file is reported only if the register's finding doesn't show its problem" {
  by_flock = Descriptor { ..opened(lock_a, [flock(lock_a)]), name: "/office/a.lock" }
  by_fcntl = Descriptor { ..by_flock, locks: [fcntl(0, 9, file: lock_a)] }

  repeated = survey_of([[opened(register), by_flock], [opened(register), by_fcntl]])
  expect find(repeated).map(finding => finding.file) == [register]

  locked = opened(register, [flock()])
  separate = survey_of([[locked, by_flock], [locked, by_fcntl]])
  expect find(separate).map(finding => (finding.file, finding.pairs.size))
    == [(register, 0), (lock_a, 1)]
}

test "an inherited flock keeps out others, but not those who inherited it" {
  by_taker = [1, 1, 3].map(taken_by => {
    Descriptor { ..opened(register, [flock()]), flock: locks.FlockId { file: register, taken_by } }
  })

  expect find(survey_of([[by_taker[0]], [by_taker[1]], [by_taker[2]]]))[0].pairs
    == [Pair { first: 0, second: 1, verdict: :incompatible(:joint_flock) }]
}

test "agreeing on an empty register doesn't hide a disagreement on another" {
  empty = opened(lock_a, [flock(lock_a)])
  seen = survey_of([[opened(register, [flock()]), empty], [opened(register, [fcntl(0, 9)]), empty]])
  expect outcome_of(seen) == :incompatible
}

test "the register's readers may share a lock file, even if they open that for writing" {
  by_writer = Descriptor { ..opened(lock_a, [flock(lock_a)]), name: "/office/a.lock" }
  by_reader = Descriptor { ..by_writer, locks: [flock(lock_a, :shared)] }
  reading = opened(register, writes: false)
  expect outcome_of(survey_of([
    [opened(register), by_writer],
    [reading, by_reader],
    [reading, by_reader],
  ])) == :clear

  // The third process wasn't seen to be one of the register's readers.
  expect outcome_of(survey_of([[opened(register), by_writer], [reading, by_reader], [by_reader]]))
    == :incompatible
}

fn pairs_by_file(processes: [List<Descriptor>]) -> List<(FileId, List<(Int, Int)>)> {
  find(survey_of(processes)).map(finding => {
    (finding.file, finding.pairs.map(pair => (Int(pair.first), Int(pair.second))))
  })
}

test "a lock file's own problem doesn't drag in the readers who share it" {
  by_writer = Descriptor { ..opened(lock_a, [flock(lock_a)]), name: "/office/a.lock" }
  reading = [
    opened(register, writes: false),
    Descriptor { ..by_writer, locks: [flock(lock_a, :shared)] },
  ]
  processes: List<List<Descriptor>> = [
    [opened(register), by_writer],
    reading,
    reading,
    [Descriptor { ..by_writer, locks: [fcntl(0, 9, file: lock_a)] }],
  ]

  expect pairs_by_file(processes) == [(register, []), (lock_a, [(0, 3), (1, 3), (2, 3)])]
  seen = survey_of(processes)
  advice =
    find(seen)[1].with_advice(seen.catalog, Set()).advice else panic("there's an incompatible pair")
  expect advice.to_change.map(program => program.name) == ["p4"]
}

test "an empty file is a new register if the other file's writer doesn't lock it" {
  sharing = [opened(register, writes: false), opened(lock_a, [flock(lock_a, :shared)])]
  expect pairs_by_file([sharing, sharing, [opened(register)]])
    == [(register, []), (lock_a, [(0, 1)])]
  expect pairs_by_file([sharing, sharing]) == [(lock_a, [(0, 1)])]
}

test "readers are let off only for sharing the same lock" {
  reading = opened(register, writes: false)
  expect pairs_by_file([
    [reading, opened(lock_a, [flock(lock_a, :shared)])],
    [reading, opened(lock_a, [fcntl(0, 9, :shared, lock_a)])],
    [opened(register), opened(lock_a, [flock(lock_a), fcntl(0, 9, file: lock_a)])],
  ]) == [(register, []), (lock_a, [(0, 1)])]
}

test "a process isn't taken for an earlier one that had its pid" {
  var seen = survey_of([[opened(register, [flock()])], [opened(register, [flock()])], []])
  seen.subjects[2].process = Process { pid: 1, start_time: 5 }
  expect outcome_of(seen) == :inconclusive
}
