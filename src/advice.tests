import random
import ./fixtures { fcntl, flock, lock_a, reader, register, writer }
import ./locks { FlockId, end_of_file }

fn advice_for(processes: [(Text, Convention)]) -> Advice {
  var sharers = List<Sharer>()
  for at, (name, convention) in processes {
    sharers.push(Sharer { pid: at + 1, program: Program { name }, samples_taken: 1, convention })
  }

  advise(register, sharers) else panic("someone locks")
}

fn Advice.changes(self) -> List<Text> { @to_change.map(program => program.name) }

test "the majority's range is kept" {
  header = writer([fcntl(0, 99)])
  advice = advice_for([("a", writer([fcntl(100, 199)])), ("b", header), ("c", header)])
  expect advice.lock == fcntl(0, 99) and advice.changes() == ["a"]
}

test "programs are counted, and not processes" {
  worker: (Text, Convention) = ("a", writer([fcntl(0, 9)]))
  advice = advice_for([worker, worker, worker, ("b", writer([flock()])), ("c", reader([flock()]))])
  expect advice.lock == flock() and advice.changes() == ["a"]
}

test "programs that lock a record at a time are kept, though no record is common to all" {
  advice = advice_for([
    ("a", writer([fcntl(1, 1), fcntl(2, 2)])),
    ("b", writer([fcntl(2, 2), fcntl(3, 3)])),
    ("c", writer([fcntl(1, 1), fcntl(3, 3)])),
    ("d", writer([flock()])),
  ])

  expect advice.lock == fcntl(0, end_of_file) and advice.changes() == ["d"]
}

test "a tie goes to fcntl on the file itself, and an unobserved writer isn't counted" {
  advice = advice_for([
    ("a", writer([fcntl(0, 9, file: lock_a)])),
    ("b", writer([flock()])),
    ("c", writer([fcntl(0, 9)])),
    ("d", writer([])),
  ])

  expect advice.lock == fcntl(0, 9) and advice.changes() == ["a", "b"]
}

const byte_count = 12

// A few records of one byte each, which may repeat.
fn random_records(edit rng: random.Rng) -> List<Lock> {
  file = if rng.below(4) == 0 { lock_a } else { register }
  List.filled_by(2 + rng.below(3), _ => {
    byte = rng.below(byte_count)
    fcntl(byte, byte, if rng.below(3) == 0 { :exclusive } else { :shared }, file)
  })
}

// Processes of up to four programs, named 0 to 3, whose ranges lie in the first `byte_count` bytes.
fn random_office(seed: Int, has_records: Bool) -> List<(Text, Convention)> {
  var rng = random.new(seed), office = List<(Text, Convention)>()
  for _ in 0..2 + rng.below(5) {
    var convention = Convention { writes: rng.below(4) > 0 }
    if rng.below(4) == 0 {
      convention.joint_flocks = [FlockId { file: register, taken_by: 1 }]
    }

    for _ in 0..=rng.below(3) {
      file = if rng.below(4) == 0 { lock_a } else { register }
      mode: locks.Mode = if rng.below(3) == 0 { :shared } else { :exclusive }
      first = rng.below(4)
      last = first + rng.below(4 - first)
      convention.locks.push(
        if rng.below(3) == 0 { flock(file, mode) } else { fcntl(first, last, mode, file) }
      )
    }

    if has_records and rng.below(4) > 0 {
      convention.locks.truncate(rng.below(2))
      convention.locks += random_records(edit rng)
    }

    office.push(("{rng.below(4)}", convention))
  }

  office
}

// A model that looks at one byte at a time, and shares no code with the program.
fn all_agree(office: [Convention], file: FileId, kind: Kind) -> Bool {
  // For each process and byte: 0 if free, 1 if shared, 2 if exclusive.
  var held = List<List<Int>>(), range_counts = List<Int>()
  for convention in office {
    var bytes = List.filled(byte_count, 0)
    for lock in convention.locks {
      for byte in 0..byte_count {
        if lock.file == file and lock.kind == kind and lock.range.first <= byte <= lock.range.last {
          bytes[byte] = max(bytes[byte], if lock.mode is :exclusive { 2 } else { 1 })
        }
      }
    }

    held.push(bytes)
    in_scheme = convention.locks.filter(lock => lock.file == file and lock.kind == kind)
    range_counts.push(Set.of(in_scheme.map(lock => lock.range)).size)
  }

  for i, a in office {
    if held[i].sum() == 0 { return false }
    for j, b in office[..i] {
      is_joint =
        kind is :flock and file == register and a.joint_flocks.size + b.joint_flocks.size == 2
      sums = List.filled_by(byte_count, byte => held[i][byte] + held[j][byte])
      excludes = not is_joint and sums.any(sum => sum >= 3)
      by_record = min(range_counts[i], range_counts[j]) >= 3 and (held[i].has(2) or held[j].has(2))
      if (a.writes or b.writes) and not excludes and not by_record { return false }
    }
  }

  true
}

test "the advice works, and no way of changing fewer programs does" {
  has_records = each(false, true)
  for seed in 0..2000 {
    office = random_office(seed, has_records)
    advice = advice_for(office)
    changed = office.map(((name, convention)) => {
      if advice.changes().has(name) {
        Convention { writes: convention.writes, locks: [advice.lock] }
      } else {
        convention
      }
    })

    expect all_agree(changed, advice.lock.file, advice.lock.kind)

    for subset in 0..16 {
      dropped = [0, 1, 2, 3].filter(number => (subset >> number) % 2 == 1).map(number => "{number}")
      if dropped.size >= advice.to_change.size { continue }
      kept = office.filter(process => not dropped.has(process.0)).map(process => process.1)
      expect not [register, lock_a].any(file => Kind.all.any(kind => all_agree(kept, file, kind)))
    }
  }
}
