import ./fixtures { fcntl, flock, lock_a, opened, register, watching }
import ./samples { Descriptor, Sample }
import ./verdicts

// Going through every pair of two processes' locks would take these tests past their time limit.
const long_watch = 30_000

// `descriptors` is given a process's position and the number of the round.
fn after_long_watch(process_count: Size, descriptors: fn(Int, Int) -> List<Descriptor>) -> Survey {
  var seen = watching(process_count)
  for round in 0..long_watch {
    for at in 0..process_count {
      seen.record(at, Sample { descriptors: descriptors(at, round) })
    }
  }

  seen
}

test "programs that append a record at a time are judged promptly" {
  seen =
    after_long_watch(4, (at, round) => [opened(register, [fcntl(4 * round + at, 4 * round + at)])])
  expect conclude(seen, Set()).findings[0].pairs.map(pair => pair.verdict)
    == List.filled(6, verdicts.Verdict.uncertain(:record_locks))
}

// The ways in which a process comes to be seen with ever more locks.
type Habit =
  | own_records
  | shared_records
  | records_of_lock_file
  | new_lock_files     // It makes the lock file afresh each time.
  | common_lock_files  // There's one for each record.

fn under_lock_file(lock: Lock) -> List<Descriptor> {
  [opened(register), Descriptor { ..opened(lock.file, [lock]), name: "/office/a.lock" }]
}

fn Habit.descriptors(self, at: Int, round: Int) -> List<Descriptor> {
  own = 2 * round + at
  match self {
    :own_records => [opened(register, [fcntl(own, own)])]
    :shared_records => [opened(register, [fcntl(own, own, :shared)])]
    :records_of_lock_file => under_lock_file(fcntl(own, own, file: lock_a))
    :new_lock_files => under_lock_file(flock(FileId { device: 2, inode: own }))
    :common_lock_files => under_lock_file(flock(FileId { device: 3, inode: round }))
  }
}

// The third process flocks the register, so that there's advice to work out too.
test "every two habits are judged promptly" {
  first = each(Habit.all)
  second = each(Habit.all)
  if Int(first) > Int(second) { return }

  seen = after_long_watch(3, (at, round) => {
    if at == 2 { [opened(register, [flock()])] } else { [first, second][at].descriptors(at, round) }
  })

  [finding] =
    conclude(seen, Set()).findings else panic("the lock files have no problem of their own")
  get_along = first == second and first is :own_records | :records_of_lock_file | :common_lock_files
    or first is :own_records and second is :shared_records
  both_make_afresh = [first, second].all(habit => habit is :new_lock_files | :common_lock_files)
  expect finding.incompatible_count() == if get_along or both_make_afresh { 2 } else { 3 }
  expect finding.advice?.to_change.size == if get_along { 1 } else { 2 }
}

test "guessed lock files that are made afresh are judged promptly" {
  seen = after_long_watch(3, (at, round) => {
    if at == 2 { return [opened(register, [flock()])] }
    lock_file = FileId { device: 2, inode: round }
    [opened(register), opened(lock_file, [flock(lock_file)])]
  })

  [finding] = conclude(seen, Set.of([register])).findings else panic("one file was chosen")
  expect finding.pairs[0].verdict == :uncertain(:weak_guess)
  expect finding.advice?.to_change.size == 1
}

test "a lock file for each record, made afresh, is judged promptly beside a lock on the register" {
  seen = after_long_watch(2, (at, round) => {
    lock_file = FileId { device: 2, inode: 2 * round + at }
    [
      opened(register, if at == 0 { [] } else { [flock()] }),
      Descriptor { ..opened(lock_file, [flock(lock_file)]), name: "/office/{round / 3}.lock" },
    ]
  })

  expect conclude(seen, Set()).outcome == :incompatible
}
