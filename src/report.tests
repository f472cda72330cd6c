import random
import ./conclusion { conclude }
import ./conventions { Convention }
import ./fixtures {
  advised_lock, fcntl, flock, lock_a, lock_b, opened, random_office, random_samples, register,
  survey_of,
}
import ./keep
import ./samples { Descriptor }
import ./watches { on_register, without_advice }

fn on_every_file(seen: Survey) -> List<Finding> { conclude(seen, Set()).findings }

fn report_of(processes: [List<Descriptor>]) -> Text {
  seen = survey_of(processes)
  render(seen, on_every_file(seen))
}

test "a report has each convention, pair and unobserved writer" {
  expect report_of([
    [opened(register, [flock()])],
    [opened(register, [fcntl(5, end_of_file, :shared)], writes: false)],
    [opened(register)],
  ]) == """
    /office/10 (device 1, inode 10)
      p1[1]: writer, open in 1 of 1 sample, locking in 1
        exclusive flock on the file
      p2[2]: reader, open in 1 of 1 sample, locking in 1
        shared fcntl on bytes 5-EOF of the file
      p3[3]: writer, open in 1 of 1 sample, locking in 0
      INCOMPATIBLE p1[1] and p2[2]: flock and fcntl locks ignore each other
      UNOBSERVED p3[3]: never seen locking in 1 sample
      ADVICE exclusive fcntl on bytes 5-EOF of the file
        change 1 program: p1[1]
        keep 1 program: p2[2]

    3 processes, 1 file, 1 incompatible pair, 1 unobserved writer.

    """
}

test "a long list of ranges is cut short" {
  records = List.filled_by(7, at => fcntl(at, at))
  expect report_of([[opened(register, records)], [opened(register)]])
    .contains("on bytes 0-0, 1-1, 2-2, 3-3, 4-4 and 2 more ranges of the file\n")
}

test "a file's name can't forge a line" {
  forged = Descriptor { ..opened(register), name: "a\nb" }
  expect report_of([[forged], [forged]]).starts_with("a\u{fffd}b (device")
}

// What a process may have open.
fn uses_of_files() -> List<List<Descriptor>> {
  lock_file = Descriptor { ..opened(lock_a, [flock(lock_a)]), name: "/office/a.lock" }
  [
    [],
    [opened(register, [flock()])],
    [opened(register, writes: false)],
    [opened(register), lock_file],
    [lock_file],
    [opened(lock_b, [flock(lock_b)])],
  ]
}

test "just the processes with no reported file open get a note, and it's never all clear then" {
  processes = List.filled_by(3, _ => each(uses_of_files()))
  var seen = survey_of(processes)
  found: List<Finding> = if each(false, true) {
    seen.catalog.declare(register, "/office/register", :holds_data)
    [on_register(seen)]
  } else {
    on_every_file(seen)
  }

  text = render(seen, found)
  for at, descriptors in processes {
    was_seen = descriptors.any(open => found.any(finding => finding.file == open.file))
    expect text.contains("[{at + 1}] was never seen using a reported file") == not was_seen
    expect was_seen or findings.outcome(seen, found).exit_code != 0
  }
}

// The files have hard links, since a lock file's paths can otherwise make it doubtful.
fn survey_with_names(processes: [List<List<Descriptor>>], name: fn(FileId) -> Text?) -> Survey {
  fixtures.survey_over_time(processes.map(samples => {
    samples.map(sample => sample.map(open => Descriptor {
      ..open,
      name: name(open.file),
      has_links: true,
    }))
  }))
}

fn without_paths(finding: Finding) -> List<Sharer> {
  finding.sharers.map(each => Sharer {
    ..each,
    convention: Convention { ..each.convention, paths: [] },
  })
}

test "findings don't depend on names that say nothing about lock files" {
  names: List<Text?> = ["/office/register", "/elsewhere/alias", none]
  for seed in 0..300 {
    var rng = random.new(seed)
    processes = List.filled_by(3, _ => random_samples(edit rng))
    distinct = on_every_file(survey_with_names(processes, file => "/{file.device}/{file.inode}"))
    seen = survey_with_names(processes, _ => names[rng.below(names.size)])
    muddled = on_every_file(seen)
    expect muddled.size == distinct.size
    for wanted in distinct {
      got = muddled.first_where(each => each.file == wanted.file) else panic("it has a finding")
      expect without_paths(got) == without_paths(wanted) and got.pairs == wanted.pairs
      expect got.unobserved == wanted.unobserved

      // A lock file that was last seen with no name has been deleted, and so can't be advised.
      is_gone = wanted.advice?.lock is some(lock)
        and lock.file != wanted.file
        and not seen.catalog.can_start_locking(lock.file, lock.kind)
      expect got.advice == wanted.advice or is_gone
    }
  }
}

test "each unobserved writer's line has the number of samples taken of that process" {
  var line_count = 0
  for seed in 0..300 {
    var rng = random.new(seed)
    processes = List.filled_by(3, _ => random_samples(edit rng))
    var seen = survey_with_names(processes, _ => "/office/register")
    for file in fixtures.files { seen.catalog.declare(file, "/office/register", :holds_data) }

    var expected = List<Text>()
    for at, samples in processes {
      uses = samples.flat_map(descriptors => descriptors.filter(open => open.file == register))
      if uses.any(open => open.writes) and uses.all(open => open.locks.is_empty()) {
        taken = if samples.size == 1 { "1 sample" } else { "{samples.size} samples" }
        expected.push("  UNOBSERVED p{at + 1}[{at + 1}]: never seen locking in {taken}")
      }
    }

    text = render(seen, [on_register(seen)])
    expect text.lines().filter(line => line.contains("UNOBSERVED")).join("\n")
      == expected.join("\n")
    line_count += expected.size
  }

  expect line_count >= 20
}

data Habits {
  lock_file_name: Text = "/office/a.lock",
  opens_read_only: Bool = false,  // The lock file is opened for writing only if the kernel insists.
}

fn survey_of_office(office: [(Text, Convention)], habits: Habits = Habits {}) -> Survey {
  var seen = survey_of(office.map(((_, convention)) => {
    var descriptors: List<Descriptor> = [
      opened(register, convention.only_on(register).locks, convention.writes),
    ]
    held = convention.only_on(lock_a).locks
    if not held.is_empty() {
      writes = not habits.opens_read_only
        or held.any(lock => lock.kind is :fcntl and lock.mode is :exclusive)
      descriptors.push(Descriptor { ..opened(lock_a, held, writes), name: habits.lock_file_name })
    }

    descriptors
  }))

  for at, (name, convention) in office {
    seen.subjects[at].program = Program { name }
    seen.subjects[at].joint_flocks = Set.of(convention.joint_flocks)
  }

  seen
}

// The programs to change take the advised lock and no other. Those in `sharing` take it shared.
fn follow(advice: Advice, office: [(Text, Convention)], sharing: [Program]) -> Survey {
  survey_of_office(office.map(((name, convention)) => {
    program = Program { name }
    if not advice.to_change.has(program) { return (name, convention) }
    lock = if sharing.has(program) { Lock { ..advice.lock, mode: :shared } } else { advice.lock }
    (name, Convention { writes: convention.writes, locks: [lock] })
  }))
}

test "readers are told to share just when that works, and otherwise what the kernel will want" {
  has_records = each(false, true)
  for seed in 0..500 {
    var office = random_office(seed, has_records)
    if seed % 3 == 0 { office.push(("0", Convention { writes: true })) }
    seen = survey_of_office(office)
    finding = on_register(seen)
    advice = finding.advice else continue

    readers = advice.to_change.filter(program => {
      not office.any(((name, convention)) => name == program.name and convention.writes)
    })

    entries = entries_of(finding.sharers)
    sharing_works = on_register(follow(advice, office, readers)).incompatible_count() == 0
    var expected: List<Text> = ["    change {program_list(advice.to_change, entries)}"]
    if not readers.is_empty() and (sharing_works or advice.lock.kind is :fcntl) {
      words = if sharing_works { "shared is enough" } else { "needs write access" }
      expected.push("    {words} for {program_list(readers, entries)}")
    }

    expected.push(if advice.to_keep.is_empty() { "\n" } else { "    keep " })
    expect render(seen, [finding]).contains(expected.join("\n"))
  }
}

fn advice_on(file: FileId, found: [Finding]) -> Advice? {
  try found.first_where(finding => finding.file == file)?.advice
}

// Takes the advised lock beside the old ones. Only an flock on the same file has to go.
fn Convention.add_advised(edit self, lock: Lock) {
  if lock.kind is :flock {
    @locks.retain(each => each.file != lock.file or each.kind is :fcntl)
    @joint_flocks.retain(joint => joint.id.file != lock.file)
  }

  @locks.push(lock)
}

fn follow_all_beside(found: [Finding], program: Program, convention: Convention) -> Convention {
  var next = convention
  for advice in [register, lock_a].filter_map(file => advice_on(file, found)) {
    if advice.to_change.has(program) { next.add_advised(advised_lock(program, advice)) }
  }

  next
}

// A program to change gives up its locks for that section's file, though on the lock file it keeps
// those that the register's advice calls for.
fn follow_all(found: [Finding], program: Program, convention: Convention) -> Convention {
  var next = convention
  for_register = advice_on(register, found)
  if for_register is some(advice) and advice.to_change.has(program) {
    next = Convention { writes: convention.writes, locks: [advised_lock(program, advice)] }
  }

  if advice_on(lock_a, found) is some(advice) and advice.to_change.has(program) {
    called_for = for_register.map(other => (other.lock.file, other.lock.kind))
    next.locks.retain(lock => lock.file != lock_a or called_for == (lock.file, lock.kind))
    next.locks.push(advised_lock(program, advice))
  }

  next
}

test "following the advice leaves no incompatible pair, even on the lock file" {
  has_records = each(false, true)
  habits = Habits {
    lock_file_name: each("/office/a.lock", "/office/reg.sem"),
    opens_read_only: each(false, true),
  }

  var advised_twice = 0
  for seed in 0..2000 {
    office = random_office(seed, has_records)
    found = on_every_file(survey_of_office(office, habits))
    if found.count(finding => finding.advice is not none) == 2 { advised_twice += 1 }

    later =
      office.map(((name, convention)) => (name, follow_all(found, Program { name }, convention)))
    expect findings.find(survey_of_office(later, habits))
      .all(each => each.incompatible_count() == 0)
  }

  expect advised_twice >= 20
}

test "no file that had advice is left with an incompatible pair, if some keep their old locks" {
  has_records = each(false, true)
  habits = Habits {
    lock_file_name: each("/office/a.lock", "/office/reg.sem"),
    opens_read_only: each(false, true),
  }

  for seed in 0..2000 {
    office = random_office(seed, has_records)
    found = on_every_file(survey_of_office(office, habits))
    var rng = random.new(seed)
    keepers = ["0", "1", "2", "3"].filter(_ => rng.below(3) > 0)
    later = office.map(((name, convention)) => {
      program = Program { name }
      if keepers.has(name) { return (name, follow_all_beside(found, program, convention)) }
      (name, follow_all(found, program, convention))
    })

    var seen = survey_of_office(later, habits)
    after = on_register(seen)
    expect after.incompatible_count() == 0
    if advice_on(lock_a, found) is none { continue }

    // A guessed lock file that no longer counts for any writer has to be named. See the next test.
    writers = after.sharers.map(each => each.convention).filter(each => each.writes)
    if not writers.any(each => each.lock_files(register).has(lock_a)) {
      seen.catalog.declare(lock_a, habits.lock_file_name, :lock_file)
    }

    expect findings.find(seen).all(each => each.incompatible_count() == 0)
  }
}

// This is a limit in README.md.
test "readers can't go on sharing an empty file once the advice moves its writer to the register" {
  sharing = opened(lock_a, [flock(lock_a, :shared)])
  reading = [opened(register, [flock(mode: :shared)], writes: false), sharing]
  locking = opened(register, [flock()])
  old_lock = opened(lock_a, [flock(lock_a)])
  before = report_of([reading, reading, [locking], [opened(register), old_lock]])
  expect before.contains("ADVICE exclusive flock on the file\n    change 1 program: p4[4]\n")
  expect not before.contains("INCOMPATIBLE p1[1] and p2[2]")

  moved: List<Descriptor> = if each(false, true) { [locking, old_lock] } else { [locking] }
  expect findings.find(survey_of([reading, reading, [locking], moved]))
      .map(finding => (finding.file, finding.incompatible_count()))
    == [(register, 0), (lock_a, 1)]
}

test "a lock file's advice doesn't offer a shared lock to the register's writers" {
  by_flock = [opened(register), opened(lock_a, [flock(lock_a)], writes: false)]
  by_fcntl = [opened(register), opened(lock_a, [fcntl(0, end_of_file, file: lock_a)])]
  text = report_of([by_flock, by_flock, by_fcntl, by_fcntl, by_fcntl])
  expect not text.contains("shared is enough")
  expect text.contains("""
      ADVICE exclusive fcntl on the file
        change 2 programs: p1[1], p2[2]
        needs write access for 2 programs: p1[1], p2[2]

    """)
}

// This is a limit in README.md.
test "a process that was seen with only the lock file open shows up after the advice is followed" {
  writing = [opened(register), opened(lock_a, [flock(lock_a)])]
  reading = opened(register, writes: false)
  sharing = opened(lock_a, [flock(lock_a, :shared)])
  expect report_of([writing, writing, [Descriptor { ..reading, locks: [flock()] }], [sharing]])
    .contains("shared is enough for 1 program: p3[3]\n")
  expect report_of([writing, writing, [reading, sharing], [sharing]])
    .contains("INCOMPATIBLE p3[3] and p4[4]: both take shared locks where they overlap\n")
}

test "--keep changes only the advice, which spares those programs in each section and still works" {
  has_records = each(false, true)
  habits = Habits { lock_file_name: each("/office/a.lock", "/office/reg.sem") }
  var moved = 0, refused = 0
  for seed in 0..2000 {
    office = random_office(seed, has_records)
    seen = survey_of_office(office, habits)
    names: List<Text> = ["{seed % 4}", "{seed % 7}"]
    usual = conclude(seen, Set())
    concluded = conclude(seen, Set(), keep.programs_named(names, seen.subjects))
    found = concluded.findings
    text = render(seen, found)
    expect concluded.outcome == usual.outcome
    expect without_advice(text) == without_advice(render(seen, usual.findings))
    for line in text.lines().filter(line => line.starts_with("    change ")) {
      expect not names.any(name => line.contains(" {name}["))
    }

    stuck = found.count(each => each.incompatible_count() > 0 and each.advice is none)
    expect text.count("No advice") == stuck
    if stuck > 0 { refused += 1 } else if found != usual.findings { moved += 1 }

    later =
      office.map(((name, convention)) => (name, follow_all(found, Program { name }, convention)))
    for after in findings.find(survey_of_office(later, habits)) {
      expect after.incompatible_count() == 0 or (stuck > 0 and advice_on(after.file, found) is none)
    }
  }

  expect moved >= 100 and refused >= 100
}
