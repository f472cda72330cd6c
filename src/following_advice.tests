// Offices that follow their advice, and are then watched again.
import random
import ./advice { Advice }
import ./conclusion { conclude }
import ./conventions { Convention }
import ./findings { Finding }
import ./fixtures {
  Habits, advised_lock, fcntl, flock, lock_a, opened, random_office, register, survey_of,
  survey_of_office,
}
import ./keep
import ./locks { FileId, Lock, end_of_file, lock_files_in }
import ./programs { Program }
import ./report { render }
import ./samples { Descriptor }
import ./watches { on_every_file, on_register, report_of, without_advice }

fn advice_on(file: FileId, found: [Finding]) -> Advice? {
  try found.first_where(finding => finding.file == file)?.advice
}

// Takes the advised lock beside the old ones. Only an flock on the same file has to go.
fn Convention.add_advised(edit self, lock: Lock) {
  if lock.kind is :flock {
    @locks.retain(each => each.file != lock.file or each.kind is :fcntl)
    @joint_flocks.retain(joint => joint.id.file != lock.file)
  }

  @locks.push(lock)
}

fn follow_all_beside(found: [Finding], program: Program, convention: Convention) -> Convention {
  var next = convention
  for advice in [register, lock_a].filter_map(file => advice_on(file, found)) {
    if advice.to_change.has(program) { next.add_advised(advised_lock(program, advice)) }
  }

  next
}

// A program to change gives up its locks for that section's file, though on the lock file it keeps
// those that the register's advice calls for.
fn follow_all(found: [Finding], program: Program, convention: Convention) -> Convention {
  var next = convention
  for_register = advice_on(register, found)
  if for_register is some(advice) and advice.to_change.has(program) {
    next = Convention { writes: convention.writes, locks: [advised_lock(program, advice)] }
  }

  if advice_on(lock_a, found) is some(advice) and advice.to_change.has(program) {
    called_for = for_register.map(other => (other.lock.file, other.lock.kind))
    next.locks.retain(lock => lock.file != lock_a or called_for == (lock.file, lock.kind))
    next.locks.push(advised_lock(program, advice))
  }

  next
}

test "following the advice leaves no incompatible pair, even on the lock file" {
  has_records = each(false, true)
  habits = Habits {
    lock_file_name: each("/office/a.lock", "/office/reg.sem"),
    opens_read_only: each(false, true),
  }

  var advised_twice = 0
  for seed in 0..2000 {
    office = random_office(seed, has_records)
    found = on_every_file(survey_of_office(office, habits))
    if found.count(finding => finding.advice is not none) == 2 { advised_twice += 1 }

    later =
      office.map(((name, convention)) => (name, follow_all(found, Program { name }, convention)))
    expect findings.find(survey_of_office(later, habits))
      .all(each => each.incompatible_count() == 0)
  }

  expect advised_twice >= 20
}

test "no file that had advice is left with an incompatible pair, if some keep their old locks" {
  has_records = each(false, true)
  habits = Habits {
    lock_file_name: each("/office/a.lock", "/office/reg.sem"),
    opens_read_only: each(false, true),
  }

  for seed in 0..2000 {
    office = random_office(seed, has_records)
    found = on_every_file(survey_of_office(office, habits))
    var rng = random.new(seed)
    keepers = ["0", "1", "2", "3"].filter(_ => rng.below(3) > 0)
    later = office.map(((name, convention)) => {
      program = Program { name }
      if keepers.has(name) { return (name, follow_all_beside(found, program, convention)) }
      (name, follow_all(found, program, convention))
    })

    var seen = survey_of_office(later, habits)
    after = on_register(seen)
    expect after.incompatible_count() == 0
    if advice_on(lock_a, found) is none { continue }

    // A guessed lock file that no longer counts for any writer has to be named. See the next test.
    writers = after.sharers.map(each => each.convention).filter(each => each.writes)
    if not writers.any(each => lock_files_in(each.locks, register).has(lock_a)) {
      seen.catalog.declare(lock_a, habits.lock_file_name, :lock_file)
    }

    expect findings.find(seen).all(each => each.incompatible_count() == 0)
  }
}

// This is a limit in README.md.
test "readers can't go on sharing an empty file once the advice moves its writer to the register" {
  sharing = opened(lock_a, [flock(lock_a, :shared)])
  reading = [opened(register, [flock(mode: :shared)], writes: false), sharing]
  locking = opened(register, [flock()])
  old_lock = opened(lock_a, [flock(lock_a)])
  before = report_of([reading, reading, [locking], [opened(register), old_lock]])
  expect before.contains("ADVICE exclusive flock on the file\n    change 1 program: p4[4]\n")
  expect not before.contains("INCOMPATIBLE p1[1] and p2[2]")

  moved: List<Descriptor> = if each(false, true) { [locking, old_lock] } else { [locking] }
  expect findings.find(survey_of([reading, reading, [locking], moved]))
      .map(finding => (finding.file, finding.incompatible_count()))
    == [(register, 0), (lock_a, 1)]
}

test "a lock file's advice doesn't offer a shared lock to the register's writers" {
  by_flock = [opened(register), opened(lock_a, [flock(lock_a)], writes: false)]
  by_fcntl = [opened(register), opened(lock_a, [fcntl(0, end_of_file, file: lock_a)])]
  text = report_of([by_flock, by_flock, by_fcntl, by_fcntl, by_fcntl])
  expect not text.contains("shared is enough")
  expect text.contains("""
      ADVICE exclusive fcntl on the file
        change 2 programs: p1[1], p2[2]
        needs write access for 2 programs: p1[1], p2[2]

    """)
}

// This is a limit in README.md.
test "a process that was seen with only the lock file open shows up after the advice is followed" {
  writing = [opened(register), opened(lock_a, [flock(lock_a)])]
  reading = opened(register, writes: false)
  sharing = opened(lock_a, [flock(lock_a, :shared)])
  expect report_of([writing, writing, [Descriptor { ..reading, locks: [flock()] }], [sharing]])
    .contains("shared is enough for 1 program: p3[3]\n")
  expect report_of([writing, writing, [reading, sharing], [sharing]])
    .contains("INCOMPATIBLE p3[3] and p4[4]: both take shared locks where they overlap\n")
}

test "--keep changes only the advice, which spares those programs in each section and still works" {
  has_records = each(false, true)
  habits = Habits { lock_file_name: each("/office/a.lock", "/office/reg.sem") }
  var moved = 0, refused = 0
  for seed in 0..2000 {
    office = random_office(seed, has_records)
    seen = survey_of_office(office, habits)
    names: List<Text> = ["{seed % 4}", "{seed % 7}"]
    usual = conclude(seen, Set())
    concluded = conclude(seen, Set(), keep.programs_named(names, seen.subjects))
    found = concluded.findings
    text = render(seen, found)
    expect concluded.outcome == usual.outcome
    expect without_advice(text) == without_advice(render(seen, usual.findings))
    for line in text.lines().filter(line => line.starts_with("    change ")) {
      expect not names.any(name => line.contains(" {name}["))
    }

    stuck = found.count(each => each.incompatible_count() > 0 and each.advice is none)
    expect text.count("No advice") == stuck
    if stuck > 0 { refused += 1 } else if found != usual.findings { moved += 1 }

    later =
      office.map(((name, convention)) => (name, follow_all(found, Program { name }, convention)))
    for after in findings.find(survey_of_office(later, habits)) {
      expect after.incompatible_count() == 0 or (stuck > 0 and advice_on(after.file, found) is none)
    }
  }

  expect moved >= 100 and refused >= 100
}
