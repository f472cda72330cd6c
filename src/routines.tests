// Helpers that make random processes, which hold each of their locks for part of a watch.
import random
import ./advice { Advice }
import ./fixtures { advised_lock, fcntl, flock, lock_a, lock_b, opened, register, spool }
import ./locks { FileId, Lock, Mode }
import ./programs { Program }
import ./watches { Looks, holding }

// Only the first is named like a lock file. All are empty.
const lock_file_names =
  Map.of_pairs<FileId, Text>([(lock_a, "a.lock"), (lock_b, "reg.sem"), (spool, "spool")])

pub const round_count = 30

// The rounds from `first` up to `end`.
pub data Rounds { first: Int, end: Int }

fn Rounds.has(self, round: Int) -> Bool { @first <= round < @end }

// Most are near enough to the whole watch that nine in ten could go either way.
fn random_rounds(edit rng: random.Rng) -> Rounds {
  most_missed = [0, 3, round_count / 2][rng.below(3)]
  Rounds { first: rng.below(most_missed + 1), end: round_count - rng.below(most_missed + 1) }
}

// When a process has the register open, and when it holds each of its locks.
pub data Routine { writes: Bool, open: Rounds, holds: List<(Lock, Rounds)> }

pub fn random_routine(edit rng: random.Rng) -> Routine {
  var routine = Routine { writes: rng.below(4) > 0, open: random_rounds(edit rng), holds: [] }
  for (file, odds) in [(register, 3), (lock_a, 5), (lock_b, 8), (spool, 5)] {
    if rng.below(12) >= odds { continue }
    mode: Mode = if rng.below(4) == 0 { :shared } else { :exclusive }
    lock = if rng.below(4) == 0 { fcntl(0, 9, mode, file) } else { flock(file, mode) }
    routine.holds.push((lock, random_rounds(edit rng)))
  }

  routine
}

pub fn Routine.looks(self) -> Looks {
  List.filled_by(round_count, round => {
    held = @holds.filter(((_, rounds)) => rounds.has(round)).map(hold => hold.0)
    on_lock_files = held.filter_map(lock => holding(lock, try lock_file_names.get(lock.file)))
    if not @open.has(round) { return on_lock_files }
    on_lock_files + [opened(register, held.filter(lock => lock.file == register), @writes)]
  })
}

// A program to change takes the advised lock whenever it used to lock the register, and for the
// first `times` rounds after opening it.
pub fn Routine.following(self, advice: Advice, name: Str, keeps_old: Bool, times: Int) -> Routine {
  program = Program { name }
  if not advice.to_change.has(program) { return self }

  lock = advised_lock(program, advice)
  var next = self
  if not keeps_old { next.holds.clear() }
  next.holds.push((lock, Rounds { first: @open.first, end: @open.first + times }))
  for (own, rounds) in @holds {
    if own.file == register { next.holds.push((lock, rounds)) }
  }

  next
}
