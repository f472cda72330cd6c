// Lock files that are guessed, because they're empty or are folders.
import random
import server/scenarios
import ./fake_proc { create }
import ./fixtures { fcntl, flock, lock_a, lock_b, opened, register, spool }
import ./locks { FileId, end_of_file }
import ./office { idle_clerks, in_office, watch_while, write_under }
import ./routines { Routine, random_routine, round_count }
import ./survey { Survey }
import ./watches {
  Looks, clerk_names, holding, keeps_apart, locks_while_open, looks, on_register, result_of,
  rule_out, watch,
}

// It has the register open throughout, and flocks an empty file in its first few samples.
fn spooling(times: Int, name: Str = "spool") -> Looks {
  looks(round => {
    if round >= times { return [opened(register)] }
    [opened(register), holding(flock(lock_a), name)]
  })
}

test "a guessed lock file that's seldom held doesn't clear a pair" {
  result = result_of(watch([spooling(10), spooling(10)]))
  expect result.exit_code == 3
  expect result.section() == """
    intake[1]: writer, open in 100 of 100 samples, locking in 10
      exclusive flock on lock file /office/spool (device 1, inode 11)
    archive[2]: writer, open in 100 of 100 samples, locking in 10
      exclusive flock on lock file /office/spool (device 1, inode 11)
    UNCERTAIN intake[1] and archive[2]: only a guessed lock file keeps them apart, and it isn't always held; if it's the right one, name it with --lock-file
    """
}

test "a lock file that's declared, or named like one, clears a pair however seldom it's held" {
  var declared = watch([spooling(10), spooling(10)])
  declared.catalog.declare(lock_a, "/office/spool", :lock_file)
  named = watch([spooling(10, "spool.lock"), spooling(10, "spool.lock")])
  result = result_of(each(declared, named))
  expect result.exit_code == 0 and not result.section().contains("UNCERTAIN")
}

test "both have to hold a guessed lock file in nine samples of ten" {
  expect result_of(watch([spooling(90), spooling(90)])).exit_code == 0
  result = result_of(watch([spooling(100), spooling(89)]))
  expect result.exit_code == 3
  expect result.section().contains("UNCERTAIN intake[1] and archive[2]: only a guessed lock file")
}

test "an empty pid file isn't guessed, but may be named as a lock file" with scenarios {
  is_named = each(false, true)
  in_office(idle_clerks, () => {
    create("office.pid", "")
    options = if is_named { "--lock-file /office/office.pid" } else { "" }
    result = watch_while("-n 30 -i 1s --file /office/reg {options} 7 8", () => {
      for pid in [7, 8] { write_under(pid, "office.pid") }
    })

    if is_named {
      expect result.exit_code == 0
      expect result.stdout.count("\n    exclusive flock on lock file /office/office.pid (") == 2
    } else {
      expect result.exit_code == 3
      expect result.stdout.count("locking in 0\n") == 2 and result.stdout.count("UNOBSERVED") == 2
    }
  })
}

fn is_nearly_always_held(samples: Looks, file: FileId) -> Bool {
  held = locks_while_open(samples, file)
  10 * held.count(locks => locks.is_empty()) <= held.size
}

test "a pair passes on a guessed lock file just when both nearly always hold it" {
  var passed_on_a_guess = 0, doubted = 0
  for seed in 0..5000 {
    var rng = random.new(seed)
    routines = List.filled_by(2, _ => Routine { ..random_routine(edit rng), writes: true })
    [a, b] = routines.map(routine => routine.looks()) else panic("there are two")
    result = result_of(watch([a, b]))

    is_sure = [register, lock_a].any(file => keeps_apart(file, a, b))
    guesses = [lock_b, spool].filter(file => keeps_apart(file, a, b))
    is_steady = guesses.any(file => [a, b].all(each => is_nearly_always_held(each, file)))
    expect result.exit_code != 0 or is_sure or is_steady

    // Beside a lock on the register, a lock file may not count at all.
    if routines.any(routine => routine.holds.any(hold => hold.0.file == register)) { continue }
    if result.section().contains("they agree on one lock file, but not on another") { continue }
    is_doubted = not is_sure and not is_steady and not guesses.is_empty()
    expect result.section().contains("only a guessed lock file keeps them apart") == is_doubted
    expect (result.exit_code == 0) == (is_sure or is_steady)
    if is_doubted { doubted += 1 }
    if is_steady and not is_sure { passed_on_a_guess += 1 }
  }

  expect passed_on_a_guess >= 30 and doubted >= 30
}

const semaphore = holding(flock(lock_b), "reg.sem")

// intake and archive flock reg.sem. fees locks the register, and reg.sem in its first few samples.
fn office_with_semaphore(times: Int) -> Survey {
  only_semaphore = looks(_ => [opened(register), semaphore])
  locked = opened(register, [fcntl(0, end_of_file)])
  fees = looks(round => if round < times { [locked, semaphore] } else { [locked] })
  watch([only_semaphore, only_semaphore, fees])
}

test "a guessed lock file that others rely on counts beside a lock on the register" {
  result = result_of(office_with_semaphore(100))
  expect result.exit_code == 0
  expect result.section() == """
    intake[1]: writer, open in 100 of 100 samples, locking in 100
      exclusive flock on lock file /office/reg.sem (device 1, inode 12)
    archive[2]: writer, open in 100 of 100 samples, locking in 100
      exclusive flock on lock file /office/reg.sem (device 1, inode 12)
    fees[3]: writer, open in 100 of 100 samples, locking in 100
      exclusive fcntl on the file
      exclusive flock on lock file /office/reg.sem (device 1, inode 12)
    """
}

test "it has to be a habit there, as a named one does" {
  result = result_of(office_with_semaphore(50))
  expect result.exit_code == 1
  expect result.section().ends_with("""
    fees[3]: writer, open in 100 of 100 samples, locking in 100
      exclusive fcntl on the file
    INCOMPATIBLE intake[1] and fees[3]: they lock different files
    INCOMPATIBLE archive[2] and fees[3]: they lock different files
    ADVICE exclusive flock on lock file /office/reg.sem (device 1, inode 12)
      change 1 program: fees[3]
      keep 2 programs: intake[1], archive[2]
    """)
}

test "an empty file doesn't count if everyone who holds it locks the register too" {
  result = result_of(watch([
    looks(_ => [opened(register, [flock()]), semaphore]),
    looks(_ => [opened(register, [fcntl(0, end_of_file)]), semaphore]),
  ]))

  expect result.exit_code == 1 and not result.section().contains("reg.sem")
  expect result.section().contains("INCOMPATIBLE intake[1] and archive[2]: flock and fcntl locks")
}

test "following the advice leaves no incompatible pair, whoever keeps an old lock beside the new" {
  var onto_a_guess = 0
  for seed in 0..2000 {
    var rng = random.new(seed)
    routines = List.filled_by(3, _ => random_routine(edit rng))
    advice = on_register(watch(routines.map(each => each.looks()))).advice else continue
    if [lock_b, spool].has(advice.lock.file) { onto_a_guess += 1 }

    later = List.filled_by(3, at => {
      routines[at].following(advice, clerk_names[at], rng.below(2) == 0, 1 + rng.below(round_count))
        .looks()
    })

    expect on_register(watch(later)).incompatible_count() == 0
  }

  expect onto_a_guess >= 100
}

test "nobody relies on a guessed lock file that failed its closer look" {
  var seen = office_with_semaphore(100)
  for subject in [0, 1] { rule_out(edit seen, subject, [flock(lock_b)]) }
  expect not result_of(seen).section().contains("reg.sem")
}
