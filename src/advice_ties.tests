// Which lock is advised when several would change equally few programs.
import random
import ./conclusion { conclude }
import ./fixtures { flock, lock_a, lock_b, opened, register, spool }
import ./locks { FileId, Kind, Lock }
import ./programs { Program }
import ./watches { Looks, clerk_names, holding, watch }

// A process takes `held` for each write, and keeps those in `for_life` between its writes too.
data Desk { held: List<Lock>, for_life: List<Lock> }

fn random_desk(edit rng: random.Rng) -> Desk {
  var desk = Desk { held: [], for_life: [] }
  for file in [register, lock_a, lock_b, spool] {
    if rng.below(if file == register { 4 } else { 2 }) > 0 { continue }
    lock = Lock { ..flock(file), kind: Kind.all[rng.below(2)] }
    desk.held.push(lock)
    if rng.below(2) == 0 { desk.for_life.push(lock) }
  }

  desk
}

fn Desk.looks(self) -> Looks {
  samples =
    [@held, @for_life].map(locks => locks.map(lock => holding(lock, "{lock.file.inode}.lock")))
  List.filled(20, samples[0] + [opened(register)]) + [samples[1]]
}

// Advice for this lock keeps just those that take it. The lowest rank is the best.
fn rank_of(lock: Lock, desks: [Desk], declared: [FileId]) -> (Int, Int, Bool) {
  kept = desks.filter(desk => desk.held.has(lock))
  is_never_free = kept.any(desk => desk.for_life.any(each => each.file == lock.file))
  place = if lock.file == register {
    0
  } else {
    (if declared.has(lock.file) { 1 } else { 3 }) + Int(is_never_free)
  }

  (desks.count(desk => not desk.held.is_empty()) - kept.size, place, lock.kind is :flock)
}

test "a tie goes to the file, then a --lock-file, then one that's let go of, and then fcntl" {
  var places = Map<Int, Int>()
  for seed in 0..3000 {
    var rng = random.new(seed)
    desks = List.filled_by(3, _ => random_desk(edit rng))
    declared = [lock_a, lock_b, spool].filter(_ => rng.below(4) == 0)
    var seen = watch(desks.map(desk => desk.looks()))
    for file in declared {
      seen.catalog.declare(file, "/office/{file.inode}.lock", :lock_file)
    }

    keeps_first = rng.below(2) == 0 and not desks[0].held.is_empty()
    fixed = Set.of(clerk_names[..Int(keeps_first)].map(name => Program { name }))
    advice = conclude(seen, Set.of([register]), fixed).findings[0].advice else continue
    choices = if keeps_first { copy desks[0].held } else { desks.flat_map(desk => desk.held) }
    rank = rank_of(advice.lock, desks, declared)
    expect rank == choices.map(lock => rank_of(lock, desks, declared)).min()
    expect advice.to_change.size == rank.0
    places.increment(rank.1)
  }

  expect places.size == 5 and places.all((_, count) => count >= 50)
}
