import random
import ./conventions { Convention }
import ./fixtures {
  fcntl, flock, lock_a, lock_b, opened, random_office, random_samples, register, survey_of,
  survey_of_office,
}
import ./samples { Descriptor }
import ./sharing { Sharer }
import ./watches { on_every_file, on_register, report_of }

test "a report has each convention, pair and unobserved writer" {
  expect report_of([
    [opened(register, [flock()])],
    [opened(register, [fcntl(5, end_of_file, :shared)], writes: false)],
    [opened(register)],
  ]) == """
    /office/10 (device 1, inode 10)
      p1[1]: writer, open in 1 of 1 sample, locking in 1
        exclusive flock on the file
      p2[2]: reader, open in 1 of 1 sample, locking in 1
        shared fcntl on bytes 5-EOF of the file
      p3[3]: writer, open in 1 of 1 sample, locking in 0
      INCOMPATIBLE p1[1] and p2[2]: flock and fcntl locks ignore each other
      UNOBSERVED p3[3]: never seen locking in 1 sample
      ADVICE exclusive fcntl on bytes 5-EOF of the file
        change 1 program: p1[1]
        keep 1 program: p2[2]

    3 processes, 1 file, 1 incompatible pair, 1 unobserved writer.

    """
}

test "a long list of ranges is cut short" {
  records = List.filled_by(7, at => fcntl(at, at))
  expect report_of([[opened(register, records)], [opened(register)]])
    .contains("on bytes 0-0, 1-1, 2-2, 3-3, 4-4 and 2 more ranges of the file\n")
}

test "a file's name can't forge a line" {
  forged = Descriptor { ..opened(register), name: "a\nb" }
  expect report_of([[forged], [forged]]).starts_with("a\u{fffd}b (device")
}

// What a process may have open.
fn uses_of_files() -> List<List<Descriptor>> {
  lock_file = Descriptor { ..opened(lock_a, [flock(lock_a)]), name: "/office/a.lock" }
  [
    [],
    [opened(register, [flock()])],
    [opened(register, writes: false)],
    [opened(register), lock_file],
    [lock_file],
    [opened(lock_b, [flock(lock_b)])],
  ]
}

test "just the processes with no reported file open get a note, and it's never all clear then" {
  processes = List.filled_by(3, _ => each(uses_of_files()))
  var seen = survey_of(processes)
  found: List<Finding> = if each(false, true) {
    seen.catalog.declare(register, "/office/register", :holds_data)
    [on_register(seen)]
  } else {
    on_every_file(seen)
  }

  text = render(seen, found)
  for at, descriptors in processes {
    was_seen = descriptors.any(open => found.any(finding => finding.file == open.file))
    expect text.contains("[{at + 1}] was never seen using a reported file") == not was_seen
    expect was_seen or findings.outcome(seen, found).exit_code != 0
  }
}

// The files have hard links, since a lock file's paths can otherwise make it doubtful.
fn survey_with_names(processes: [List<List<Descriptor>>], name: fn(FileId) -> Text?) -> Survey {
  fixtures.survey_over_time(processes.map(samples => {
    samples.map(sample => sample.map(open => Descriptor {
      ..open,
      name: name(open.file),
      has_links: true,
    }))
  }))
}

fn without_paths(finding: Finding) -> List<Sharer> {
  finding.sharers.map(each => Sharer {
    ..each,
    convention: Convention { ..each.convention, paths: [] },
  })
}

test "findings don't depend on names that say nothing about lock files" {
  names: List<Text?> = ["/office/register", "/elsewhere/alias", none]
  for seed in 0..300 {
    var rng = random.new(seed)
    processes = List.filled_by(3, _ => random_samples(edit rng))
    distinct = on_every_file(survey_with_names(processes, file => "/{file.device}/{file.inode}"))
    seen = survey_with_names(processes, _ => names[rng.below(names.size)])
    muddled = on_every_file(seen)
    expect muddled.size == distinct.size
    for wanted in distinct {
      got = muddled.first_where(each => each.file == wanted.file) else panic("it has a finding")
      expect without_paths(got) == without_paths(wanted) and got.pairs == wanted.pairs
      expect got.unobserved == wanted.unobserved

      // A lock file that was last seen with no name has been deleted, and so can't be advised.
      is_gone = wanted.advice?.lock is some(lock)
        and lock.file != wanted.file
        and not seen.catalog.can_start_locking(lock.file, lock.kind)
      expect got.advice == wanted.advice or is_gone
    }
  }
}

test "each unobserved writer's line has the number of samples taken of that process" {
  var line_count = 0
  for seed in 0..300 {
    var rng = random.new(seed)
    processes = List.filled_by(3, _ => random_samples(edit rng))
    var seen = survey_with_names(processes, _ => "/office/register")
    for file in fixtures.files { seen.catalog.declare(file, "/office/register", :holds_data) }

    var expected = List<Text>()
    for at, samples in processes {
      uses = samples.flat_map(descriptors => descriptors.filter(open => open.file == register))
      if uses.any(open => open.writes) and uses.all(open => open.locks.is_empty()) {
        taken = if samples.size == 1 { "1 sample" } else { "{samples.size} samples" }
        expected.push("  UNOBSERVED p{at + 1}[{at + 1}]: never seen locking in {taken}")
      }
    }

    text = render(seen, [on_register(seen)])
    expect text.lines().filter(line => line.contains("UNOBSERVED")).join("\n")
      == expected.join("\n")
    line_count += expected.size
  }

  expect line_count >= 20
}

// The programs to change take the advised lock and no other. Those in `sharing` take it shared.
fn follow(advice: Advice, office: [(Text, Convention)], sharing: [Program]) -> Survey {
  survey_of_office(office.map(((name, convention)) => {
    program = Program { name }
    if not advice.to_change.has(program) { return (name, convention) }
    lock = if sharing.has(program) { Lock { ..advice.lock, mode: :shared } } else { advice.lock }
    (name, Convention { writes: convention.writes, locks: [lock] })
  }))
}

test "readers are told to share just when that works, and otherwise what the kernel will want" {
  has_records = each(false, true)
  for seed in 0..500 {
    var office = random_office(seed, has_records)
    if seed % 3 == 0 { office.push(("0", Convention { writes: true })) }
    seen = survey_of_office(office)
    finding = on_register(seen)
    advice = finding.advice else continue

    readers = advice.to_change.filter(program => {
      not office.any(((name, convention)) => name == program.name and convention.writes)
    })

    entries = entries_of(finding.sharers)
    sharing_works = on_register(follow(advice, office, readers)).incompatible_count() == 0
    var expected: List<Text> = ["    change {program_list(advice.to_change, entries)}"]
    if not readers.is_empty() and (sharing_works or advice.lock.kind is :fcntl) {
      words = if sharing_works { "shared is enough" } else { "needs write access" }
      expected.push("    {words} for {program_list(readers, entries)}")
    }

    expected.push(if advice.to_keep.is_empty() { "\n" } else { "    keep " })
    expect render(seen, [finding]).contains(expected.join("\n"))
  }
}
