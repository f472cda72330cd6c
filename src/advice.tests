import ./fixtures {
  byte_count, fcntl, flock, lock_a, numbered, random_office, reader, register, writer,
}
import ./locks { Kind, end_of_file }

fn advice_keeping(names: [Text], processes: [(Text, Convention)]) -> Advice? {
  var sharers = List<Sharer>()
  for at, (name, convention) in processes {
    sharers.push(Sharer {
      process: numbered(at + 1),
      program: Program { name },
      samples_taken: 1,
      convention,
    })
  }

  advise(register, sharers, Catalog(), Set.of(names.map(name => Program { name })))
}

fn advice_for(processes: [(Text, Convention)]) -> Advice {
  advice_keeping([], processes) else panic("someone locks")
}

fn Advice.changes(self) -> List<Text> { @to_change.map(program => program.name) }

test "the majority's range is kept" {
  header = writer([fcntl(0, 99)])
  advice = advice_for([("a", writer([fcntl(100, 199)])), ("b", header), ("c", header)])
  expect advice.lock == fcntl(0, 99) and advice.changes() == ["a"]
}

test "programs are counted, and not processes" {
  worker: (Text, Convention) = ("a", writer([fcntl(0, 9)]))
  advice = advice_for([worker, worker, worker, ("b", writer([flock()])), ("c", reader([flock()]))])
  expect advice.lock == flock() and advice.changes() == ["a"]
}

test "programs that lock a record at a time are kept, though no record is common to all" {
  advice = advice_for([
    ("a", writer([fcntl(1, 1), fcntl(2, 2)])),
    ("b", writer([fcntl(2, 2), fcntl(3, 3)])),
    ("c", writer([fcntl(1, 1), fcntl(3, 3)])),
    ("d", writer([flock()])),
  ])

  expect advice.lock == fcntl(0, end_of_file) and advice.changes() == ["d"]
}

test "a tie goes to fcntl on the file itself, and an unobserved writer isn't counted" {
  advice = advice_for([
    ("a", writer([fcntl(0, 9, file: lock_a)])),
    ("b", writer([flock()])),
    ("c", writer([fcntl(0, 9)])),
    ("d", writer([])),
  ])

  expect advice.lock == fcntl(0, 9) and advice.changes() == ["a", "b"]
}

// A model that looks at one byte at a time, and shares no code with the program.
fn all_agree(office: [Convention], file: FileId, kind: Kind) -> Bool {
  // For each process and byte: 0 if free, 1 if shared, 2 if exclusive.
  var held = List<List<Int>>(), range_counts = List<Int>()
  for convention in office {
    var bytes = List.filled(byte_count, 0)
    for lock in convention.locks {
      for byte in 0..byte_count {
        if lock.file == file and lock.kind == kind and lock.range.first <= byte <= lock.range.last {
          bytes[byte] = max(bytes[byte], if lock.mode is :exclusive { 2 } else { 1 })
        }
      }
    }

    held.push(bytes)
    in_scheme = convention.locks.filter(lock => lock.file == file and lock.kind == kind)
    range_counts.push(Set.of(in_scheme.map(lock => lock.range)).size)
  }

  for i, a in office {
    if held[i].sum() == 0 { return false }
    for j, b in office[..i] {
      is_joint =
        kind is :flock and file == register and a.joint_flocks.size + b.joint_flocks.size == 2
      sums = List.filled_by(byte_count, byte => held[i][byte] + held[j][byte])
      excludes = not is_joint and sums.any(sum => sum >= 3)
      by_record = min(range_counts[i], range_counts[j]) >= 3 and (held[i].has(2) or held[j].has(2))
      if (a.writes or b.writes) and not excludes and not by_record { return false }
    }
  }

  true
}

fn after_following(advice: Advice, office: [(Text, Convention)]) -> List<Convention> {
  office.map(((name, convention)) => {
    if advice.changes().has(name) {
      Convention { writes: convention.writes, locks: [advice.lock] }
    } else {
      convention
    }
  })
}

fn names_in(subset: Int) -> List<Text> {
  [0, 1, 2, 3].filter(number => (subset >> number) % 2 == 1).map(number => "{number}")
}

test "the advice works, and no way of changing fewer programs does" {
  has_records = each(false, true)
  for seed in 0..2000 {
    office = random_office(seed, has_records)
    advice = advice_for(office)
    expect all_agree(after_following(advice, office), advice.lock.file, advice.lock.kind)

    for subset in 0..16 {
      dropped = names_in(subset)
      if dropped.size >= advice.to_change.size { continue }
      kept = office.filter(process => not dropped.has(process.0)).map(process => process.1)
      expect not [register, lock_a].any(file => Kind.all.any(kind => all_agree(kept, file, kind)))
    }
  }
}

test "a program that can't be changed is kept in place of the two that it clashes with" {
  header = writer([fcntl(0, 99)])
  office: List<(Text, Convention)> = [
    ("a", writer([fcntl(100, 199)])),
    ("b", header),
    ("c", header),
  ]
  advice = advice_keeping(["a"], office) else panic("the others can follow a")
  expect advice.lock == fcntl(100, 199) and advice.changes() == ["b", "c"]
  expect advice_keeping(["a", "b"], office) is none
}

// Each lock by which all but those programs agree, with its place in a tie.
fn ranks_without(dropped: [Text], office: [(Text, Convention)]) -> List<(Int, Int)> {
  kept = office.filter(process => not dropped.has(process.0)).map(process => process.1)
  [0, 1, 2, 3]
    .filter(rank => all_agree(kept, [register, lock_a][rank / 2], Kind.all[rank % 2]))
    .map(rank => (Int(dropped.size), rank))
}

test "the advice is the best that spares the fixed programs, and is missing only if none does" {
  has_records = each(false, true)
  var moved = 0, refused = 0
  for seed in 0..1000 {
    office = random_office(seed, has_records)
    usual = advice_for(office)
    ranks = List.filled_by(16, subset => ranks_without(names_in(subset), office))
    for fixed in 1..16 {
      names = names_in(fixed)
      if not office.any(process => names.has(process.0)) {
        expect advice_keeping(names, office) == usual
        continue
      }

      sparing = List.filled_by(16, subset => subset).filter(subset => (subset & fixed) == 0)
      best = sparing.flat_map(subset => ranks[subset]).min()
      some(advice) = advice_keeping(names, office) else {
        expect best is none
        refused += 1
        continue
      }

      rank = 2 * Int(advice.lock.file != register) + Int(advice.lock.kind is :flock)
      expect best == (Int(advice.to_change.size), rank)
      expect not advice.changes().any(name => names.has(name))
      expect all_agree(after_following(advice, office), advice.lock.file, advice.lock.kind)

      // Advice that already spared them isn't disturbed, even in a tie.
      if usual.changes().any(name => names.has(name)) {
        moved += 1
      } else {
        expect advice.lock == usual.lock and advice.to_change == usual.to_change
      }
    }
  }

  expect moved >= 500 and refused >= 500
}
