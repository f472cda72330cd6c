// Lock files that are removed and made afresh for each use.
import random
import ./fixtures { fcntl, flock, lock_a, opened, register }
import ./locks { FileId, Kind, Lock }
import ./routines { Rounds, Routine, random_routine, round_count }
import ./samples { Descriptor }
import ./watches {
  Looks, afresh, clerk_names, holding, looks, on_register, result_of, rule_out, watch,
}

// It makes its lock file afresh, and is seen with `count` different ones, numbered from `first`.
fn remaking(first: Int, count: Int, name: Str = "reg.lock", kind: Kind = :flock) -> Looks {
  looks(round => {
    file = FileId { device: 1, inode: first + round % count }
    [opened(register), holding(Lock { ..flock(file), kind }, name)]
  })
}

test "programs that make their lock file afresh are uncertain, and have one line each" {
  result = result_of(watch([remaking(20, 3), remaking(30, 3)]))
  expect result.exit_code == 3
  expect result.section() == """
    intake[1]: writer, open in 100 of 100 samples, locking in 100
      exclusive flock on lock file /office/reg.lock (3 different files)
    archive[2]: writer, open in 100 of 100 samples, locking in 100
      exclusive flock on lock file /office/reg.lock (3 different files)
    UNCERTAIN intake[1] and archive[2]: {afresh}
    """
}

test "two files don't show that a program makes its lock file afresh" {
  result = result_of(watch([remaking(20, 3), remaking(30, 2)]))
  expect result.exit_code == 1
  expect result.section().contains("""
    archive[2]: writer, open in 100 of 100 samples, locking in 100
      exclusive flock on lock file /office/reg.lock (device 1, inode 30)
      exclusive flock on lock file /office/reg.lock (device 1, inode 31)
    INCOMPATIBLE intake[1] and archive[2]: they lock different files
    """)
}

test "both have to use the same path, and the same kind of lock" {
  archive = each(remaking(30, 3, kind: :fcntl), remaking(30, 3, "other.lock"))
  result = result_of(watch([remaking(20, 3), archive]))
  expect result.exit_code == 1
    and result.section().contains("INCOMPATIBLE intake[1] and archive[2]")
}

test "a lock file that was removed before the watch is still another file" {
  stale = Descriptor { ..opened(lock_a, [flock(lock_a)]), name: none }
  result = result_of(watch([looks(_ => [opened(register), stale]), remaking(30, 1)]))
  expect result.exit_code == 1
  expect result.section().ends_with("""
    INCOMPATIBLE intake[1] and archive[2]: they lock different files
    ADVICE exclusive flock on lock file /office/reg.lock (device 1, inode 30)
      change 1 program: intake[1]
      keep 1 program: archive[2]
    """)
}

// Each of these lock files keeps one name, or has none.
fn random_paths(edit rng: random.Rng) -> Map<FileId, Text?> {
  choices: List<Text?> = ["/office/reg.lock", "/office/reg.sem", none]
  usual = rng.below(choices.size)
  Map.of(List.filled_by(24, at => FileId { device: 1, inode: 20 + at }), file => {
    (file, choices[if rng.below(4) == 0 { rng.below(choices.size) } else { usual }])
  })
}

// Whole-file locks on a few of those files, mostly of one kind and mode.
fn random_locks(edit rng: random.Rng, files: [FileId]) -> List<Lock> {
  shared_odds = [0, 2, 8][rng.below(3)]
  List.filled_by(1 + rng.below(7), _ => Lock {
    ..flock(files[rng.below(files.size)]),
    kind: if rng.below(6) == 0 { :fcntl } else { :flock },
    mode: if rng.below(8) < shared_odds { :shared } else { :exclusive },
  })
}

// It writes the register under each of these locks in turn.
fn in_turn(held: [Lock], paths: Map<FileId, Text?>) -> Looks {
  held.map(lock => [
    opened(register),
    Descriptor { ..opened(lock.file, [lock]), name: paths[lock.file] },
  ])
}

fn file_count(held: [Lock]) -> Int { Set.of(held.map(lock => lock.file)).size }

test "a shared name makes a pair uncertain just when both remake that file, and never clears it" {
  var afresh_count = 0
  for seed in 0..3000 {
    var rng = random.new(seed)
    paths = random_paths(edit rng)
    ours = random_locks(edit rng, paths.keys())
    theirs = random_locks(edit rng, paths.keys())
    result = result_of(watch([in_turn(ours, paths), in_turn(theirs, paths)]))

    if ours.any(x => theirs.any(y => x.conflicts_with(y))) {
      expect result.exit_code != 1 and not result.section().contains(afresh)
      continue
    }

    both_remake = (ours + theirs).any(lock => {
      alike = [ours, theirs].map(held => {
        held.filter(each => paths[each.file] == paths[lock.file] and each.kind == lock.kind)
      })

      lock.mode is :exclusive
        and paths[lock.file] is not none
        and alike.all(each => file_count(each) >= 3)
    })

    expect result.exit_code == if both_remake { 3 } else { 1 }
    expect result.section().contains(afresh) == both_remake
    expect result.section().contains("ADVICE") == not both_remake
    if both_remake { afresh_count += 1 }
  }

  expect afresh_count >= 100
}

test "each lock has its own line, unless three or more differ only in device and inode" {
  for seed in 0..1000 {
    var rng = random.new(seed)
    paths = random_paths(edit rng)
    held = random_locks(edit rng, paths.keys())
    expected = Set.of(held.map(lock => {
      path = paths[lock.file]
      count = file_count(held.filter(each => {
        paths[each.file] == path and each.kind == lock.kind and each.mode == lock.mode
      }))

      which = if count >= 3 and path is not none {
        "{count} different files"
      } else {
        "device 1, inode {lock.file.inode}"
      }

      "  {lock.mode} {lock.kind} on lock file {path else "(deleted)"} ({which})"
    }))

    lines = result_of(watch([in_turn(held, paths)])).section().lines()[1..].map(line => "{line}")
    expect lines.sorted() == expected.keys().sorted()
  }
}

test "lines with different ranges aren't merged, and a merged one stands where the first would" {
  held = List.filled_by(5, at => {
    fcntl(0, if at == 1 { 19 } else { 9 }, file: FileId { device: 1, inode: 20 + at })
  })

  samples: Looks = held.map(lock => [opened(register), holding(lock, "reg.lock")])
  expect result_of(watch([samples])).section() == """
    intake[1]: writer, open in 5 of 5 samples, locking in 5
      exclusive fcntl on bytes 0-9 of lock file /office/reg.lock (4 different files)
      exclusive fcntl on bytes 0-19 of lock file /office/reg.lock (device 1, inode 21)
    """
}

// It locks the register, and in its first few samples also a lock file that it makes afresh.
fn remaking_beside(own: Lock, times: Int) -> Looks {
  on_lock_files = remaking(40, 20)
  looks(round => {
    if round >= times { return [opened(register, [own])] }
    [opened(register, [own]), on_lock_files[round][1]]
  })
}

test "a program can be moved onto a lock file that's made afresh, and keep its old lock" {
  others = [remaking(20, 5), remaking(20, 5)]
  before = result_of(watch(others + [remaking_beside(flock(), 0)]))
  expect before.section().contains("ADVICE exclusive flock on lock file /office/reg.lock (")
  expect before.section().contains("change 1 program: fees[3]")

  after = result_of(watch(others + [remaking_beside(flock(), 90)]))
  expect after.exit_code == 3 and after.section().count(afresh) == 2
  expect result_of(watch(others + [remaking_beside(flock(), 89)])) == before
}

test "lock files that are made afresh don't count if everyone locks the register too" {
  both = [remaking_beside(flock(), 100), remaking_beside(fcntl(0, 9), 100)]
  expect result_of(watch(both)).exit_code == 1
}

test "lock files that are made afresh don't count if they failed their closer looks" {
  var seen = watch([remaking(20, 5), remaking_beside(flock(), 100)])
  expect result_of(seen).exit_code == 3
  rule_out(edit seen, 1, List.filled_by(20, at => flock(FileId { device: 1, inode: 40 + at })))
  expect result_of(seen).exit_code == 1
}

// Its lock files are new in each round. They keep their inode numbers, and are told apart by
// device.
fn Routine.looks_afresh(self, first_device: Int) -> Looks {
  var samples = @looks()
  for round, edit sample in samples {
    for edit open in sample {
      if open.file == register { continue }
      open.file.device = first_device + round
      for edit lock in open.locks { lock.file = open.file }
    }
  }

  samples
}

test "following the advice leaves no incompatible pair if the lock files are made afresh" {
  var onto_a_lock_file = 0
  for seed in 0..2000 {
    var rng = random.new(seed)

    // Each has to be seen with at least three files, as README.md says.
    routines = List.filled_by(3, _ => Routine {
      ..random_routine(edit rng),
      open: Rounds { first: 0, end: round_count },
    })

    if routines.any(each => each.holds.any(((_, rounds)) => rounds.end - rounds.first < 3)) {
      continue
    }

    var advice =
      on_register(watch(routines.map(each => each.looks_afresh(100)))).advice else continue
    if advice.lock.file != register { onto_a_lock_file += 1 }
    advice.lock.file.device = 1

    // This time, no two are seen with the same file.
    later = List.filled_by(3, at => {
      routines[at].following(advice, clerk_names[at], rng.below(2) == 0, 3)
        .looks_afresh(100 * (at + 1))
    })

    expect on_register(watch(later)).incompatible_count() == 0
  }

  expect onto_a_lock_file >= 100
}
