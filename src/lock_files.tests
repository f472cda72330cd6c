// Whole watches of offices that use lock files, from the samples to the report and the exit code.
import random
import ./advice { Advice }
import ./findings
import ./fixtures { advised_lock, fcntl, flock, lock_a, lock_b, opened, register, spool }
import ./locks { FileId, Kind, Lock, Mode, end_of_file }
import ./programs { Program }
import ./samples { Descriptor }
import ./survey { Survey }
import ./watches {
  Looks, afresh, clerk_names, holding, keeps_apart, locks_while_open, looks, on_register, result_of,
  rule_out, watch,
}

// It has the register open throughout, and flocks an empty file in its first few samples.
fn spooling(times: Int, name: Str = "spool") -> Looks {
  looks(round => {
    if round >= times { return [opened(register)] }
    [opened(register), holding(flock(lock_a), name)]
  })
}

test "a guessed lock file that's seldom held doesn't clear a pair" {
  result = result_of(watch([spooling(10), spooling(10)]))
  expect result.exit_code == 3
  expect result.section() == """
    intake[1]: writer, open in 100 of 100 samples, locking in 10
      exclusive flock on lock file /office/spool (device 1, inode 11)
    archive[2]: writer, open in 100 of 100 samples, locking in 10
      exclusive flock on lock file /office/spool (device 1, inode 11)
    UNCERTAIN intake[1] and archive[2]: only a guessed lock file keeps them apart, and it isn't always held; if it's the right one, name it with --lock-file
    """
}

test "a lock file that's declared, or named like one, clears a pair however seldom it's held" {
  var declared = watch([spooling(10), spooling(10)])
  declared.catalog.declare(lock_a, "/office/spool", :lock_file)
  named = watch([spooling(10, "spool.lock"), spooling(10, "spool.lock")])
  result = result_of(each(declared, named))
  expect result.exit_code == 0 and not result.section().contains("UNCERTAIN")
}

test "both have to hold a guessed lock file in nine samples of ten" {
  expect result_of(watch([spooling(90), spooling(90)])).exit_code == 0
  result = result_of(watch([spooling(100), spooling(89)]))
  expect result.exit_code == 3
  expect result.section().contains("UNCERTAIN intake[1] and archive[2]: only a guessed lock file")
}

// Only the first is named like a lock file. All are empty.
const lock_file_names =
  Map.of_pairs<FileId, Text>([(lock_a, "a.lock"), (lock_b, "reg.sem"), (spool, "spool")])

const round_count = 30

// The rounds from `first` up to `end`.
data Rounds { first: Int, end: Int }

fn Rounds.has(self, round: Int) -> Bool { @first <= round < @end }

// Most are near enough to the whole watch that nine in ten could go either way.
fn random_rounds(edit rng: random.Rng) -> Rounds {
  most_missed = [0, 3, round_count / 2][rng.below(3)]
  Rounds { first: rng.below(most_missed + 1), end: round_count - rng.below(most_missed + 1) }
}

// When a process has the register open, and when it holds each of its locks.
data Routine { writes: Bool, open: Rounds, holds: List<(Lock, Rounds)> }

fn random_routine(edit rng: random.Rng) -> Routine {
  var routine = Routine { writes: rng.below(4) > 0, open: random_rounds(edit rng), holds: [] }
  for (file, odds) in [(register, 3), (lock_a, 5), (lock_b, 8), (spool, 5)] {
    if rng.below(12) >= odds { continue }
    mode: Mode = if rng.below(4) == 0 { :shared } else { :exclusive }
    lock = if rng.below(4) == 0 { fcntl(0, 9, mode, file) } else { flock(file, mode) }
    routine.holds.push((lock, random_rounds(edit rng)))
  }

  routine
}

fn Routine.looks(self) -> Looks {
  List.filled_by(round_count, round => {
    held = @holds.filter(((_, rounds)) => rounds.has(round)).map(hold => hold.0)
    on_lock_files = held.filter_map(lock => holding(lock, try lock_file_names.get(lock.file)))
    if not @open.has(round) { return on_lock_files }
    on_lock_files + [opened(register, held.filter(lock => lock.file == register), @writes)]
  })
}

fn is_nearly_always_held(samples: Looks, file: FileId) -> Bool {
  held = locks_while_open(samples, file)
  10 * held.count(locks => locks.is_empty()) <= held.size
}

test "a pair passes on a guessed lock file just when both nearly always hold it" {
  var passed_on_a_guess = 0, doubted = 0
  for seed in 0..5000 {
    var rng = random.new(seed)
    routines = List.filled_by(2, _ => Routine { ..random_routine(edit rng), writes: true })
    [a, b] = routines.map(routine => routine.looks()) else panic("there are two")
    result = result_of(watch([a, b]))

    is_sure = [register, lock_a].any(file => keeps_apart(file, a, b))
    guesses = [lock_b, spool].filter(file => keeps_apart(file, a, b))
    is_steady = guesses.any(file => [a, b].all(each => is_nearly_always_held(each, file)))
    expect result.exit_code != 0 or is_sure or is_steady

    // Beside a lock on the register, a lock file may not count at all.
    if routines.any(routine => routine.holds.any(hold => hold.0.file == register)) { continue }
    if result.section().contains("they agree on one lock file, but not on another") { continue }
    is_doubted = not is_sure and not is_steady and not guesses.is_empty()
    expect result.section().contains("only a guessed lock file keeps them apart") == is_doubted
    expect (result.exit_code == 0) == (is_sure or is_steady)
    if is_doubted { doubted += 1 }
    if is_steady and not is_sure { passed_on_a_guess += 1 }
  }

  expect passed_on_a_guess >= 30 and doubted >= 30
}

const semaphore = holding(flock(lock_b), "reg.sem")

// intake and archive flock reg.sem. fees locks the register, and reg.sem in its first few samples.
fn office_with_semaphore(times: Int) -> Survey {
  only_semaphore = looks(_ => [opened(register), semaphore])
  locked = opened(register, [fcntl(0, end_of_file)])
  fees = looks(round => if round < times { [locked, semaphore] } else { [locked] })
  watch([only_semaphore, only_semaphore, fees])
}

test "a guessed lock file that others rely on counts beside a lock on the register" {
  result = result_of(office_with_semaphore(100))
  expect result.exit_code == 0
  expect result.section() == """
    intake[1]: writer, open in 100 of 100 samples, locking in 100
      exclusive flock on lock file /office/reg.sem (device 1, inode 12)
    archive[2]: writer, open in 100 of 100 samples, locking in 100
      exclusive flock on lock file /office/reg.sem (device 1, inode 12)
    fees[3]: writer, open in 100 of 100 samples, locking in 100
      exclusive fcntl on the file
      exclusive flock on lock file /office/reg.sem (device 1, inode 12)
    """
}

test "it has to be a habit there, as a named one does" {
  result = result_of(office_with_semaphore(50))
  expect result.exit_code == 1
  expect result.section().ends_with("""
    fees[3]: writer, open in 100 of 100 samples, locking in 100
      exclusive fcntl on the file
    INCOMPATIBLE intake[1] and fees[3]: they lock different files
    INCOMPATIBLE archive[2] and fees[3]: they lock different files
    ADVICE exclusive flock on lock file /office/reg.sem (device 1, inode 12)
      change 1 program: fees[3]
      keep 2 programs: intake[1], archive[2]
    """)
}

test "an empty file doesn't count if everyone who holds it locks the register too" {
  result = result_of(watch([
    looks(_ => [opened(register, [flock()]), semaphore]),
    looks(_ => [opened(register, [fcntl(0, end_of_file)]), semaphore]),
  ]))

  expect result.exit_code == 1 and not result.section().contains("reg.sem")
  expect result.section().contains("INCOMPATIBLE intake[1] and archive[2]: flock and fcntl locks")
}

// A program to change takes the advised lock whenever it used to lock the register, and for the
// first `times` rounds after opening it.
fn Routine.following(self, advice: Advice, name: Str, keeps_old: Bool, times: Int) -> Routine {
  program = Program { name }
  if not advice.to_change.has(program) { return self }

  lock = advised_lock(program, advice)
  var next = self
  if not keeps_old { next.holds.clear() }
  next.holds.push((lock, Rounds { first: @open.first, end: @open.first + times }))
  for (own, rounds) in @holds {
    if own.file == register { next.holds.push((lock, rounds)) }
  }

  next
}

fn finding_for(processes: [Looks]) -> findings.Finding { on_register(watch(processes)) }

test "following the advice leaves no incompatible pair, whoever keeps an old lock beside the new" {
  var onto_a_guess = 0
  for seed in 0..2000 {
    var rng = random.new(seed)
    routines = List.filled_by(3, _ => random_routine(edit rng))
    advice = finding_for(routines.map(each => each.looks())).advice else continue
    if [lock_b, spool].has(advice.lock.file) { onto_a_guess += 1 }

    later = List.filled_by(3, at => {
      routines[at].following(advice, clerk_names[at], rng.below(2) == 0, 1 + rng.below(round_count))
        .looks()
    })

    expect finding_for(later).incompatible_count() == 0
  }

  expect onto_a_guess >= 100
}

// It makes its lock file afresh, and is seen with `count` different ones, numbered from `first`.
fn remaking(first: Int, count: Int, name: Str = "reg.lock", kind: Kind = :flock) -> Looks {
  looks(round => {
    file = FileId { device: 1, inode: first + round % count }
    [opened(register), holding(Lock { ..flock(file), kind }, name)]
  })
}

test "programs that make their lock file afresh are uncertain, and have one line each" {
  result = result_of(watch([remaking(20, 3), remaking(30, 3)]))
  expect result.exit_code == 3
  expect result.section() == """
    intake[1]: writer, open in 100 of 100 samples, locking in 100
      exclusive flock on lock file /office/reg.lock (3 different files)
    archive[2]: writer, open in 100 of 100 samples, locking in 100
      exclusive flock on lock file /office/reg.lock (3 different files)
    UNCERTAIN intake[1] and archive[2]: {afresh}
    """
}

test "two files don't show that a program makes its lock file afresh" {
  result = result_of(watch([remaking(20, 3), remaking(30, 2)]))
  expect result.exit_code == 1
  expect result.section().contains("""
    archive[2]: writer, open in 100 of 100 samples, locking in 100
      exclusive flock on lock file /office/reg.lock (device 1, inode 30)
      exclusive flock on lock file /office/reg.lock (device 1, inode 31)
    INCOMPATIBLE intake[1] and archive[2]: they lock different files
    """)
}

test "both have to use the same path, and the same kind of lock" {
  archive = each(remaking(30, 3, kind: :fcntl), remaking(30, 3, "other.lock"))
  result = result_of(watch([remaking(20, 3), archive]))
  expect result.exit_code == 1
    and result.section().contains("INCOMPATIBLE intake[1] and archive[2]")
}

test "a lock file that was removed before the watch is still another file" {
  stale = Descriptor { ..opened(lock_a, [flock(lock_a)]), name: none }
  result = result_of(watch([looks(_ => [opened(register), stale]), remaking(30, 1)]))
  expect result.exit_code == 1
  expect result.section().ends_with("""
    INCOMPATIBLE intake[1] and archive[2]: they lock different files
    ADVICE exclusive flock on lock file /office/reg.lock (device 1, inode 30)
      change 1 program: intake[1]
      keep 1 program: archive[2]
    """)
}

// Each of these lock files keeps one name, or has none.
fn random_paths(edit rng: random.Rng) -> Map<FileId, Text?> {
  choices: List<Text?> = ["/office/reg.lock", "/office/reg.sem", none]
  usual = rng.below(choices.size)
  Map.of(List.filled_by(24, at => FileId { device: 1, inode: 20 + at }), file => {
    (file, choices[if rng.below(4) == 0 { rng.below(choices.size) } else { usual }])
  })
}

// Whole-file locks on a few of those files, mostly of one kind and mode.
fn random_locks(edit rng: random.Rng, files: [FileId]) -> List<Lock> {
  shared_odds = [0, 2, 8][rng.below(3)]
  List.filled_by(1 + rng.below(7), _ => Lock {
    ..flock(files[rng.below(files.size)]),
    kind: if rng.below(6) == 0 { :fcntl } else { :flock },
    mode: if rng.below(8) < shared_odds { :shared } else { :exclusive },
  })
}

// It writes the register under each of these locks in turn.
fn in_turn(held: [Lock], paths: Map<FileId, Text?>) -> Looks {
  held.map(lock => [
    opened(register),
    Descriptor { ..opened(lock.file, [lock]), name: paths[lock.file] },
  ])
}

fn file_count(held: [Lock]) -> Int { Set.of(held.map(lock => lock.file)).size }

test "a shared name makes a pair uncertain just when both remake that file, and never clears it" {
  var afresh_count = 0
  for seed in 0..3000 {
    var rng = random.new(seed)
    paths = random_paths(edit rng)
    ours = random_locks(edit rng, paths.keys())
    theirs = random_locks(edit rng, paths.keys())
    result = result_of(watch([in_turn(ours, paths), in_turn(theirs, paths)]))

    if ours.any(x => theirs.any(y => x.conflicts_with(y))) {
      expect result.exit_code != 1 and not result.section().contains(afresh)
      continue
    }

    both_remake = (ours + theirs).any(lock => {
      alike = [ours, theirs].map(held => {
        held.filter(each => paths[each.file] == paths[lock.file] and each.kind == lock.kind)
      })

      lock.mode is :exclusive
        and paths[lock.file] is not none
        and alike.all(each => file_count(each) >= 3)
    })

    expect result.exit_code == if both_remake { 3 } else { 1 }
    expect result.section().contains(afresh) == both_remake
    expect result.section().contains("ADVICE") == not both_remake
    if both_remake { afresh_count += 1 }
  }

  expect afresh_count >= 100
}

test "each lock has its own line, unless three or more differ only in device and inode" {
  for seed in 0..1000 {
    var rng = random.new(seed)
    paths = random_paths(edit rng)
    held = random_locks(edit rng, paths.keys())
    expected = Set.of(held.map(lock => {
      path = paths[lock.file]
      count = file_count(held.filter(each => {
        paths[each.file] == path and each.kind == lock.kind and each.mode == lock.mode
      }))

      which = if count >= 3 and path is not none {
        "{count} different files"
      } else {
        "device 1, inode {lock.file.inode}"
      }

      "  {lock.mode} {lock.kind} on lock file {path else "(deleted)"} ({which})"
    }))

    lines = result_of(watch([in_turn(held, paths)])).section().lines()[1..].map(line => "{line}")
    expect lines.sorted() == expected.keys().sorted()
  }
}

test "lines with different ranges aren't merged, and a merged one stands where the first would" {
  held = List.filled_by(5, at => {
    fcntl(0, if at == 1 { 19 } else { 9 }, file: FileId { device: 1, inode: 20 + at })
  })

  samples: Looks = held.map(lock => [opened(register), holding(lock, "reg.lock")])
  expect result_of(watch([samples])).section() == """
    intake[1]: writer, open in 5 of 5 samples, locking in 5
      exclusive fcntl on bytes 0-9 of lock file /office/reg.lock (4 different files)
      exclusive fcntl on bytes 0-19 of lock file /office/reg.lock (device 1, inode 21)
    """
}

// It locks the register, and in its first few samples also a lock file that it makes afresh.
fn remaking_beside(own: Lock, times: Int) -> Looks {
  on_lock_files = remaking(40, 20)
  looks(round => {
    if round >= times { return [opened(register, [own])] }
    [opened(register, [own]), on_lock_files[round][1]]
  })
}

test "a program can be moved onto a lock file that's made afresh, and keep its old lock" {
  others = [remaking(20, 5), remaking(20, 5)]
  before = result_of(watch(others + [remaking_beside(flock(), 0)]))
  expect before.section().contains("ADVICE exclusive flock on lock file /office/reg.lock (")
  expect before.section().contains("change 1 program: fees[3]")

  after = result_of(watch(others + [remaking_beside(flock(), 90)]))
  expect after.exit_code == 3 and after.section().count(afresh) == 2
  expect result_of(watch(others + [remaking_beside(flock(), 89)])) == before
}

test "lock files that are made afresh don't count if everyone locks the register too" {
  both = [remaking_beside(flock(), 100), remaking_beside(fcntl(0, 9), 100)]
  expect result_of(watch(both)).exit_code == 1
}

test "nobody relies on a guessed lock file that failed its closer look" {
  var seen = office_with_semaphore(100)
  for subject in [0, 1] { rule_out(edit seen, subject, [flock(lock_b)]) }
  expect not result_of(seen).section().contains("reg.sem")
}

test "lock files that are made afresh don't count if they failed their closer looks" {
  var seen = watch([remaking(20, 5), remaking_beside(flock(), 100)])
  expect result_of(seen).exit_code == 3
  rule_out(edit seen, 1, List.filled_by(20, at => flock(FileId { device: 1, inode: 40 + at })))
  expect result_of(seen).exit_code == 1
}

// Its lock files are new in each round. They keep their inode numbers, and are told apart by
// device.
fn Routine.looks_afresh(self, first_device: Int) -> Looks {
  var samples = @looks()
  for round, edit sample in samples {
    for edit open in sample {
      if open.file == register { continue }
      open.file.device = first_device + round
      for edit lock in open.locks { lock.file = open.file }
    }
  }

  samples
}

test "following the advice leaves no incompatible pair if the lock files are made afresh" {
  var onto_a_lock_file = 0
  for seed in 0..2000 {
    var rng = random.new(seed)

    // Each has to be seen with at least three files, as README.md says.
    routines = List.filled_by(3, _ => Routine {
      ..random_routine(edit rng),
      open: Rounds { first: 0, end: round_count },
    })

    if routines.any(each => each.holds.any(((_, rounds)) => rounds.end - rounds.first < 3)) {
      continue
    }

    var advice = finding_for(routines.map(each => each.looks_afresh(100))).advice else continue
    if advice.lock.file != register { onto_a_lock_file += 1 }
    advice.lock.file.device = 1

    // This time, no two are seen with the same file.
    later = List.filled_by(3, at => {
      routines[at].following(advice, clerk_names[at], rng.below(2) == 0, 3)
        .looks_afresh(100 * (at + 1))
    })

    expect finding_for(later).incompatible_count() == 0
  }

  expect onto_a_lock_file >= 100
}
