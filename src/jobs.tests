// Whole watches of jobs that a search finds, from the samples to the report and the exit code.
import random
import ./advice { Advice }
import ./conclusion { conclude }
import ./findings { Finding }
import ./fixtures { advised_lock, fcntl, flock, lock_a, lock_b, numbered, opened, register }
import ./locks { FileId, FlockId, Lock, Mode, Pid, end_of_file }
import ./programs { Program }
import ./samples { Descriptor, Sample }
import ./survey { Subject, Survey }
import ./watches { Result, afresh, on_register, result_of }

// A process that has the same files open in each of its samples.
data Run {
  program: Program,
  descriptors: List<Descriptor>,
  samples: Int = 3,
  is_found: Bool = true,
}

// It writes the register under these locks.
fn run(name: Str, held: [Lock] = []) -> Run {
  on_lock_files = held.filter(lock => lock.file != register).map(lock => {
    name_of_file = if lock.file == lock_b { "b.lock" } else { "a.lock" }
    Descriptor { ..opened(lock.file, [lock]), name: "/office/{name_of_file}" }
  })

  own = opened(register, held.filter(lock => lock.file == register))
  Run { program: Program { name }, descriptors: [own] + on_lock_files }
}

fn Run.by_pid(self) -> Run { Run { ..self, is_found: false } }

// Its flocks were taken by that wrapper.
fn Run.under_wrapper(self, taken_by: Pid) -> Run {
  descriptors = @descriptors.map(open => {
    if not open.locks.any(lock => lock.kind is :flock) { return open }
    Descriptor { ..open, flock: FlockId { file: open.file, taken_by } }
  })

  Run { ..self, descriptors }
}

// They're numbered from 1, and each `at_once` of them end before the next begin.
fn in_turn(runs: [Run], at_once: Int = 1) -> Survey {
  var seen = Survey { subjects: [] }
  seen.catalog.declare(register, "/office/reg", :holds_data)
  for at, each in runs {
    Run { program, is_found, .. } = each
    seen.subjects.push(Subject { process: numbered(at + 1), program, is_found })
    for _ in 0..each.samples { seen.record(at, Sample { descriptors: each.descriptors }) }
    if (at + 1) % at_once != 0 { continue }
    for edit ended in seen.subjects[at + 1 - at_once..] { ended.has_exited = ended.is_found }
  }

  seen
}

test "each program's runs are one entry, and their pairs are one line" {
  intake = List.filled(3, run("intake", [flock(lock_a)]))
  expect result_of(in_turn(intake + List.filled(2, run("archive", [flock(lock_b)])))) == Result {
    exit_code: 1,
    text: """
        intake[3 processes]: writer, open in 9 of 9 samples, locking in 9
          exclusive flock on lock file /office/a.lock (device 1, inode 11)
        archive[2 processes]: writer, open in 6 of 6 samples, locking in 6
          exclusive flock on lock file /office/b.lock (device 1, inode 12)
        INCOMPATIBLE intake[3 processes] and archive[2 processes]: they lock different files
        ADVICE exclusive flock on lock file /office/a.lock (device 1, inode 11)
          change 1 program: archive[2 processes]
          keep 1 program: intake[3 processes]

      5 processes, 1 file, 1 incompatible pair, 0 unobserved writers.
      """,
  }

  agreed = result_of(in_turn(intake + List.filled(2, run("archive", [flock(lock_a)]))))
  expect agreed.exit_code == 0 and agreed.pair_lines() == []
}

test "an entry's unobserved writers share a line, which counts just their samples" {
  locking = List.filled(3, run("intake", [flock()]))
  careless = Run { ..run("intake"), samples: 7 }
  expect result_of(in_turn(locking + [careless])) == Result {
    exit_code: 3,
    text: """
        intake[4 processes]: writer, open in 16 of 16 samples, locking in 9
          exclusive flock on the file
        UNOBSERVED intake[1 of 4 processes]: never seen locking in 7 samples

      4 processes, 1 file, 0 incompatible pairs, 1 unobserved writer.
      """,
  }

  reading = Run { ..careless, descriptors: [opened(register, writes: false)] }
  expect result_of(in_turn([reading, careless, run("intake")])).text == """
      intake[3 processes]: writer, open in 17 of 17 samples, locking in 0
      UNOBSERVED intake[2 of 3 processes]: never seen locking in 10 samples

    3 processes, 1 file, 0 incompatible pairs, 1 unobserved writer.
    """
}

test "runs of one program can be incompatible among themselves" {
  by_flock = run("intake", [flock()])
  expect result_of(in_turn([by_flock, by_flock, run("intake", [fcntl(0, end_of_file)])]))
    == Result {
      exit_code: 1,
      text: """
          intake[3 processes]: writer, open in 9 of 9 samples, locking in 9
            exclusive fcntl on the file
            exclusive flock on the file
          INCOMPATIBLE intake[3 processes] among themselves: flock and fcntl locks ignore each other
          ADVICE exclusive fcntl on the file
            change 1 program: intake[3 processes]

        3 processes, 1 file, 1 incompatible pair, 0 unobserved writers.
        """,
    }
}

test "pair lines and advice follow the entries' order, whichever of their runs they're about" {
  result = result_of(in_turn([
    run("fees", [flock(lock_a)]).by_pid(),
    run("intake"),
    run("archive", [flock(lock_b)]),
    run("fees", [flock(lock_a)]),
    run("intake", [flock(lock_a)]),
    run("intake", [flock()]),
    run("fees", [flock(lock_a)]),
  ]))

  expect result.pair_lines().map(line => line.replace(": they lock different files", "")) == [
    "INCOMPATIBLE fees[1] and intake[3 processes]",
    "INCOMPATIBLE fees[1] and archive[3]",
    "INCOMPATIBLE intake[3 processes] among themselves",
    "INCOMPATIBLE intake[3 processes] and archive[3]",
    "INCOMPATIBLE intake[3 processes] and fees[2 processes]",
    "INCOMPATIBLE archive[3] and fees[2 processes]",
  ]

  expect result.text.ends_with("""
        change 2 programs: intake[3 processes], archive[3]
        keep 1 program: fees[1], fees[2 processes]

    7 processes, 1 file, 6 incompatible pairs, 1 unobserved writer.
    """)
}

test "a program's pids share a name in the advice, where the first that locks would be" {
  others = List.filled(3, run("fees", [fcntl(0, 9)]).by_pid())
  given = [run("intake"), run("archive", [flock(lock_a)]), run("intake", [flock()])]
  runs = given.map(each => each.by_pid()) + others + [run("intake", [flock()])]
  expect result_of(in_turn(runs)).text.contains("change 2 programs: archive[2], intake[1,3,7]\n")
}

test "programs with the same name are two entries, but don't repeat a line" {
  job = run("job", [flock()])
  namesake = Run { ..job, program: Program { name: "job", script: ["/other/job"] } }
  result = result_of(in_turn([run("fees", [fcntl(0, 9)]), job, job, namesake, namesake]))
  expect result.text.count("job[2 processes]: writer") == 2
  expect result.pair_lines()
    == ["INCOMPATIBLE fees[1] and job[2 processes]: flock and fcntl locks ignore each other"]
  expect result.text.ends_with("1 incompatible pair, 0 unobserved writers.")
}

const take_turns = "they share one inherited flock, which is safe only if they take turns"

test "a script and its helper are uncertain under one wrapper's flock, if both were found" {
  script = run("intake", [flock(lock_a)]).under_wrapper(100)
  found = result_of(in_turn([script, script], at_once: 2))
  expect found.exit_code == 3 and not found.text.contains("ADVICE")
  expect found.pair_lines() == ["UNCERTAIN intake[2 processes] among themselves: {take_turns}"]

  given = result_of(in_turn([script.by_pid(), each(script, script.by_pid())], at_once: 2))
  expect given.exit_code == 1
  expect given.pair_lines() == [
    "INCOMPATIBLE intake[1] and intake[2]: they flock one inherited descriptor, so both hold the lock at once",
  ]
}

test "an inherited flock that's shared is still incompatible" {
  script = run("intake", [flock(lock_a, :shared)]).under_wrapper(100)
  expect result_of(in_turn([script, script], at_once: 2)).pair_lines() == [
    "INCOMPATIBLE intake[2 processes] among themselves: both take shared locks where they overlap",
  ]
}

test "advice for a wrapper's flock keeps the programs that inherit it" {
  family = ["intake", "helper"].map(name => run(name, [flock(lock_a)]).under_wrapper(100))
  expect result_of(in_turn(family + [run("fees", [fcntl(0, 9)])], at_once: 2)).text.contains("""
      ADVICE exclusive flock on lock file /office/a.lock (device 1, inode 11)
        change 1 program: fees[3]
        keep 2 programs: intake[1], helper[2]

    """)
}

test "an entry's lock file is shown by the path that its runs used most often" {
  usual = run("intake", [flock(lock_a)])
  var renamed = Run { ..usual, samples: 4 }
  renamed.descriptors[1].name = "/office/b.lock"
  result = result_of(in_turn([
    renamed,
    usual,
    usual,
    Run { ..renamed, program: Program { name: "fees" } },
  ]))
  expect result.text.lines()[1].contains("/a.lock (")
    and result.text.lines()[3].contains("/b.lock (")
  expect result.exit_code == 3 and result.pair_lines().size == 2
}

const by_record = "both lock a record at a time, and no two of their locks were seen to conflict"

fn on_record(name: Str, first: Size, mode: Mode = :exclusive, file: FileId = register) -> Run {
  run(name, [fcntl(first, first + 9, mode, file)])
}

test "three runs that each lock one record are uncertain, but two are incompatible" {
  file = each(register, lock_a)
  runs = [0, 20, 40].map(first => on_record("intake", first, file: file))
  three = result_of(in_turn(runs))
  expect three.exit_code == 3 and not three.text.contains("ADVICE")
  expect three.pair_lines() == ["UNCERTAIN intake[3 processes] among themselves: {by_record}"]

  two = result_of(in_turn(runs[..2]))
  expect two.exit_code == 1
  expect two.pair_lines()
    == ["INCOMPATIBLE intake[2 processes] among themselves: their byte ranges never overlap"]
}

test "only found processes of one program pool their ranges, and only on one file" {
  runs = [0, 20].map(first => on_record("intake", first))
  first = each(
    on_record("intake", 40).by_pid(),
    on_record("fees", 40),
    on_record("intake", 40, file: lock_a),
  )

  expect result_of(in_turn([first] + runs)).pair_lines().all(line => line.starts_with("INCOMP"))
}

test "a run with no fcntl lock gets no credit for the others' ranges" {
  runs = [0, 20, 40].map(first => on_record("intake", first))
  expect result_of(in_turn(runs + [run("intake", [flock()])])).pair_lines() == [
    "UNCERTAIN intake[4 processes] among themselves: {by_record}",
    "INCOMPATIBLE intake[4 processes] among themselves: flock and fcntl locks ignore each other",
  ]
}

test "one run's exclusive record lock counts for the others" {
  sharing = [0, 20].map(first => on_record("intake", first, :shared))
  expect result_of(in_turn(sharing + [on_record("intake", 40)])).exit_code == 3
  expect result_of(in_turn(sharing + [on_record("intake", 40, :shared)])).exit_code == 1
}

test "advice for fcntl keeps a job whose runs each lock a record" {
  runs = [0, 20, 40].map(first => on_record("intake", first))
  expect result_of(in_turn(runs + [run("fees", [flock()])])).text.contains("""
      ADVICE exclusive fcntl on the file
        change 1 program: fees[4]
        keep 1 program: intake[3 processes]

    """)
}

fn new_lock_file(number: Int) -> FileId { FileId { device: 2, inode: number } }

fn remaking(name: Str, numbers: [Int]) -> List<Run> {
  numbers.map(number => run(name, [flock(new_lock_file(number))]))
}

test "three runs that each make their lock file are uncertain, but two are incompatible" {
  expect result_of(in_turn(remaking("intake", [1, 2, 3]))) == Result {
    exit_code: 3,
    text: """
        intake[3 processes]: writer, open in 9 of 9 samples, locking in 9
          exclusive flock on lock file /office/a.lock (3 different files)
        UNCERTAIN intake[3 processes] among themselves: {afresh}

      3 processes, 1 file, 0 incompatible pairs, 0 unobserved writers.
      """,
  }

  expect result_of(in_turn(remaking("intake", [1, 2]))).exit_code == 1
  expect result_of(in_turn(remaking("intake", [1, 2]) + remaking("fees", [3, 4]))).exit_code == 1
}

test "a run gets no credit for lock files unless it was found with one of that path and kind" {
  other = each(
    run("intake", [flock(lock_b)]),
    run("intake", [fcntl(0, 9, file: new_lock_file(4))]),
    run("intake", [flock(new_lock_file(4))]).by_pid(),
  )

  lines = result_of(in_turn([other] + remaking("intake", [1, 2, 3]))).pair_lines()
  expect lines.count(line => line.ends_with("they lock different files")) == 1
  expect lines.count(line => line.ends_with(afresh)) == 1
}

// Its lock files are empty, and aren't named like one.
fn Run.with_semaphores(self) -> Run {
  descriptors = @descriptors.map(open => {
    if open.file == register { open } else { Descriptor { ..open, name: "/office/reg.sem" } }
  })

  Run { ..self, descriptors }
}

test "a job can be moved onto a guessed lock file that's made afresh, and keep its old lock" {
  moved = [4, 5, 6].map(number => run("fees", [flock(), flock(new_lock_file(number))]))
  runs = (remaking("intake", [1, 2, 3]) + moved).map(each => each.with_semaphores())
  expect result_of(in_turn(runs)).pair_lines() == [
    "UNCERTAIN intake[3 processes] among themselves: {afresh}",
    "UNCERTAIN intake[3 processes] and fees[3 processes]: {afresh}",
  ]
}

// The ways in which a job's runs differ from each other.
type Habit = one_lock_file | own_record | own_lock_file | with_helper | either_kind

fn Habit.run_number(self, number: Size) -> Run {
  match self {
    :one_lock_file => run("intake", [flock(lock_a)]).under_wrapper(10_000 + number)
    :own_record => on_record("intake", 10 * number)
    :own_lock_file => run("intake", [flock(new_lock_file(number))])
    :with_helper => run("intake", [flock(lock_a)]).under_wrapper(10_000 + number / 2)
    :either_kind => if number % 2 == 0 { run("intake", [flock()]) } else { on_record("intake", 0) }
  }
}

// fees locks another file, so that there's advice to work out too.
test "a job that runs 2,000 times is judged promptly, and has a short report" {
  set_time_limit(120s)
  habit = each(Habit.all)
  runs = List.filled_by(2000, number => habit.run_number(number))
  result = result_of(in_turn(runs + [run("fees", [flock(lock_b)])], at_once: 2))
  expect result.text.starts_with("  intake[2,000 processes]: writer, open in 6000 of 6,000 samples")
  expect result.pair_lines().size == if habit is :one_lock_file { 1 } else { 2 }
  expect result.exit_code == 1 and result.text.lines().size <= 12
}

fn random_lock(edit rng: random.Rng, habit: Int) -> Lock {
  mode: Mode = if rng.below(5) == 0 { :shared } else { :exclusive }
  record = rng.below(6)
  match if rng.below(6) == 0 { rng.below(5) } else { habit } {
    0 => flock(register, mode)
    1 => flock(lock_a, mode)
    2 => flock(new_lock_file(rng.below(9)), mode)
    3 => fcntl(record, record, mode)
    else => fcntl(record, record, mode, lock_b)
  }
}

// Runs of up to three programs, which mostly keep to a habit. They go two at a time, and those two
// may have one wrapper.
fn random_runs(edit rng: random.Rng) -> List<Run> {
  habits = List.filled_by(1 + rng.below(3), _ => rng.below(5))
  given_count = rng.below(3)
  List.filled_by(2 + rng.below(8), at => {
    program = rng.below(habits.size)
    lock_count = [0, 1, 1, 1, 1, 1, 1, 1, 2, 2, 3][rng.below(11)]
    var each =
      run("p{program}", List.filled_by(lock_count, _ => random_lock(edit rng, habits[program])))
    each.descriptors[0].writes = rng.below(5) > 0
    each.is_found = at >= given_count
    if rng.below(2) == 0 { each.under_wrapper(100 + at / 2) } else { each }
  })
}

fn Run.locks(self) -> List<Lock> { @descriptors.flat_map(open => open.locks) }

fn finding_for(runs: [Run]) -> Finding { on_register(in_turn(runs, at_once: 2)) }

// This model follows the rules for found processes in README.md and NOTES.md, and shares only
// `conflicts_with` with the program.
fn Run.credit(self, runs: [Run], is_such: fn(Lock) -> Bool) -> List<Lock> {
  own = @locks().filter(is_such)
  if own.is_empty() or not @is_found { return own }
  fellows = runs.filter(each => each.is_found and each.program == @program)
  fellows.flat_map(each => each.locks().filter(is_such))
}

fn show_three<K: Key + Copy>(credits: [List<Lock>], key: fn(Lock) -> K) -> Bool {
  credits.all(held => Set.of(held.map(key)).size >= 3)
    and credits.any(held => held.any(lock => lock.mode is :exclusive))
}

type Expected = no_line | by_record | afresh | take_turns | incompatible

fn expected_of(a: Run, b: Run, runs: [Run]) -> Expected {
  if [a, b].all(each => not each.descriptors[0].writes) { return :no_line }
  if [a, b].any(each => each.locks().is_empty()) { return :no_line }

  conflicts = a.locks().filter(x => b.locks().any(y => x.conflicts_with(y)))
  inherited =
    a.descriptors.filter(x => x.flock is not none and b.descriptors.any(y => y.flock == x.flock))
  if conflicts.any(
    lock => lock.kind is :fcntl or not inherited.any(open => open.file == lock.file)
  ) {
    return :no_line
  }

  for file in [register, lock_b] {
    on_file =
      [a, b].map(each => each.credit(runs, lock => lock.kind is :fcntl and lock.file == file))
    if show_three(on_file, lock => lock.range) { return :by_record }
  }

  // All but these two are called a.lock, and are only flocked.
  on_path = [a, b].map(each => each.credit(runs, lock => not [register, lock_b].has(lock.file)))
  if show_three(on_path, lock => lock.file) { return :afresh }
  if a.is_found and b.is_found and not conflicts.is_empty() { :take_turns } else { :incompatible }
}

test "each pair of runs is judged as a plain model judges it" {
  var counts = Map<Expected, Int>()
  for seed in 0..3000 {
    var rng = random.new(seed)
    runs = random_runs(edit rng)
    pairs = finding_for(runs).pairs
    for second, b in runs {
      for first, a in runs[..second] {
        verdict = pairs.first_where(each => each.first == first and each.second == second)?.verdict
        judged: Expected = match verdict {
          some(:incompatible(_)) => :incompatible
          some(:uncertain(:record_locks)) => :by_record
          some(:uncertain(:made_afresh)) => :afresh
          some(:uncertain(:handed_down)) => :take_turns
          else => :no_line
        }

        expect judged == expected_of(a, b, runs)
        counts.increment(judged)
      }
    }
  }

  expect Expected.all.all(each => counts[each] >= 100)
}

fn with_guesses(runs: [Run], has_guesses: Bool) -> List<Run> {
  runs.map(each => if has_guesses { each.with_semaphores() } else { each })
}

test "grouping hides nothing" {
  has_guesses = each(false, true)
  var softened = 0
  for seed in 0..3000 {
    var rng = random.new(seed)
    runs = with_guesses(random_runs(edit rng), has_guesses)
    found = result_of(in_turn(runs, at_once: 2))
    given = result_of(in_turn(runs.map(each => each.by_pid()), at_once: 2))
    expect (found.exit_code == 0) == (given.exit_code == 0)
    expect found.text.contains("UNOBSERVED") == given.text.contains("UNOBSERVED")
    expect found.pair_lines().is_empty() == given.pair_lines().is_empty()
    if found.exit_code != given.exit_code { softened += 1 }

    lines = found.pair_lines()
    incompatible = lines.count(line => line.starts_with("INCOMPATIBLE"))
    expect Set.of(lines).size == lines.size and found.text.contains(" {incompatible} incompatible")
  }

  expect softened >= 50
}

// It takes the advised lock on a descriptor of its own, or else through a wrapper.
fn Run.following(self, advice: Advice, keeps_old: Bool, wrapper: Pid?) -> Run {
  if not advice.to_change.has(@program) { return self }

  lock = advised_lock(@program, advice)
  kept = @locks().filter(each => {
    keeps_old and not (lock.kind is :flock and each.kind is :flock and each.file == lock.file)
  })

  var next = Run { ..run(@program.name, kept + [lock]), is_found: @is_found }
  next.descriptors[0].writes = @descriptors[0].writes
  if wrapper is some(taker) and @is_found { next.under_wrapper(taker) } else { next }
}

test "following the advice leaves no incompatible pair, even within one entry" {
  has_guesses = each(false, true)
  var advised = 0
  for seed in 0..3000 {
    var rng = random.new(seed)
    runs = random_runs(edit rng)
    advice = finding_for(with_guesses(runs, has_guesses)).advice else continue
    advised += 1
    later = List.filled_by(runs.size, at => {
      wrapper: Pid? = if rng.below(2) == 0 { 200 + at / 2 } else { none }
      runs[at].following(advice, rng.below(2) == 0, wrapper)
    })

    expect finding_for(with_guesses(later, has_guesses)).incompatible_count() == 0
  }

  expect advised >= 1000
}

// Whether they'd all get along if they had just their locks of that kind on that file.
fn agree_by(scheme: Lock, runs: [Run]) -> Bool {
  var reduced = runs.filter(each => not each.locks().is_empty())
  for edit each in reduced {
    for edit open in each.descriptors {
      open.locks.retain(lock => lock.file == scheme.file and lock.kind == scheme.kind)
    }
  }

  for at, b in reduced {
    if b.locks().is_empty() { return false }
    if reduced[..at].any(a => expected_of(a, b, reduced) is :incompatible) { return false }
  }

  true
}

test "no way of changing fewer programs would have done" {
  for seed in 0..1000 {
    var rng = random.new(seed)
    runs = random_runs(edit rng)
    advice = finding_for(runs).advice else continue
    for subset in 0..8 {
      dropped = [0, 1, 2].filter(number => (subset >> number) % 2 == 1).map(number => "p{number}")
      if dropped.size >= advice.to_change.size { continue }
      kept = runs.filter(each => not dropped.has(each.program.name))
      expect not runs.flat_map(each => each.locks()).any(scheme => agree_by(scheme, kept))
    }
  }
}

test "a kept job's advice works and changes the fewest others, and is missing only if none would do" {
  fixed = Program { name: "p0" }
  var advised = 0, refused = 0
  for seed in 0..2000 {
    var rng = random.new(seed)
    runs = random_runs(edit rng)
    finding = conclude(in_turn(runs, at_once: 2), Set.of([register]), Set.of([fixed])).findings[0]
    if finding.incompatible_count() == 0 { continue }

    choices: List<List<Text>> = [[], ["p1"], ["p2"], ["p1", "p2"]]
    fewest = choices.first_where(dropped => {
      kept = runs.filter(each => not dropped.has(each.program.name))
      runs.flat_map(each => each.locks()).any(scheme => agree_by(scheme, kept))
    })

    expect finding.advice?.to_change.size == fewest?.size
    some(advice) = finding.advice else {
      refused += 1
      continue
    }

    advised += 1
    later = runs.map(each => each.following(advice, rng.below(2) == 0, none))
    expect not advice.to_change.has(fixed) and finding_for(later).incompatible_count() == 0
  }

  expect advised >= 200 and refused >= 200
}

test "a kept program that only locks a deleted lock file leaves no advice" {
  var vendor = run("vendor", [flock(lock_a)]).by_pid()
  vendor.descriptors[1].name = none
  seen = in_turn([vendor, run("intake", [flock()])])
  concluded = conclude(seen, Set.of([register]), Set.of([vendor.program]))
  expect concluded.outcome == :incompatible and concluded.findings[0].advice is none
}
