import random
import ./findings
import ./fixtures { flock, opened, register, watching }
import ./locks { Mode }
import ./samples { Descriptor }
import ./survey { Survey }
import ./verdicts { Verdict }

// The process has the register open, and its descriptor holds an flock if there's a taker.
fn Survey.look(edit self, pid: Pid, taker: Pid?) {
  descriptor = Descriptor {
    ..opened(register, if taker is none { [] } else { [flock()] }),
    flock: taker.map(taken_by => FlockId { file: register, taken_by }),
  }

  @record(pid - 1, Sample { descriptors: [descriptor] })
}

// Each round gives the taker that was seen in process 1, and then in process 2.
fn problems_after(rounds: [(Pid?, Pid?)]) -> List<Verdict> {
  var seen = watching(2)
  for (first, second) in rounds {
    seen.look(1, first)
    seen.look(2, second)
  }

  findings.find(seen)[0].pairs.map(pair => pair.verdict)
}

test "an inherited flock is noticed, though it's never held for two samples running" {
  expect problems_after([(none, none), (1, none), (none, none), (none, none), (none, 1)])
    == [:incompatible(:joint_flock)]
}

test "a parent that left its flock to a child, and then takes its own, isn't incompatible" {
  expect problems_after([(none, 1), (none, 1), (1, none), (1, none)]) == []
}

// One time that the flock was taken. The first, number 0, was before the watch.
data Taking { number: Int, descriptor: Int, taker: Pid }

// What the kernel shows of three processes, some of which inherited the same descriptor.
data Family {
  descriptors: List<Int>,
  looks: List<List<Taking?>>,  // each process's samples
}

// The lock may change hands between any two samples. A process takes it by itself, or through a
// helper such as flock(1). At the start it may have been left by a parent that closed its own copy.
fn random_family(edit rng: random.Rng) -> Family {
  descriptors = List.filled_by(3, _ => rng.below(3))
  var family = Family { descriptors, looks: [[], [], []] }, held: Taking? = none, number = 0
  if rng.below(2) == 0 {
    held = Taking { number, descriptor: descriptors[rng.below(3)], taker: 1 + rng.below(3) }
  }

  calm = 1 + rng.below(6)
  for _ in 0..=rng.below(8) {
    for at, descriptor in descriptors {
      if rng.below(calm) == 0 {
        number += 1
        who = rng.below(3)
        taker = if rng.below(3) == 0 { 100 + number } else { who + 1 }
        held = Taking { number, descriptor: descriptors[who], taker }
        if rng.below(2) == 0 { held = none }
      }

      family.looks[at].push(if held?.descriptor == descriptor { held } else { none })
    }
  }

  family
}

// Whether the holder's descriptor was seen to gain a lock that the other process took.
fn Family.gained_from(self, holder: Int, other: Int) -> Bool {
  takers = @looks[holder].map(look => look?.taker)
  takers.find_last_where(taker => taker == other + 1) is some(last)
    and takers[..last].any(taker => taker != other + 1)
}

// Whether both were seen with one taking, and one of them both before and after the other.
fn Family.held_together(self, a: Int, b: Int) -> Bool {
  both = @looks[a] + @looks[b]
  both.any(look => look is not none and both.count(each => each == look) >= 3)
}

test "a pair is said to share a descriptor when the samples show that, and only if it's true" {
  var shown_count = 0
  for seed in 0..3000 {
    var rng = random.new(seed), seen = watching(3)
    family = random_family(edit rng)
    for round in 0..family.looks[0].size {
      for at, looks in family.looks { seen.look(at + 1, looks[round]?.taker) }
    }

    pairs = findings.find(seen)[0].pairs
    for (a, b) in [(0, 1), (0, 2), (1, 2)] {
      if not [a, b].all(at => family.looks[at].any(look => look is not none)) { continue }
      is_flagged =
        pairs.has(findings.Pair { first: a, second: b, verdict: :incompatible(:joint_flock) })
      if family.descriptors[a] == family.descriptors[b] {
        if family.gained_from(a, b) or family.gained_from(b, a) or family.held_together(a, b) {
          shown_count += 1
          expect is_flagged
        }
      } else if is_flagged {
        // One round can't tell a lock that's handed back just then from one that both hold.
        expect family.looks[a][0] is some(first) and family.looks[b][0]?.taker == first.taker
      }
    }
  }

  expect shown_count >= 500
}

// A descriptor of the register, which shows an flock if there's a taker.
fn showing(number: Int, taker: Pid?, mode: Mode = :exclusive) -> Descriptor {
  Descriptor {
    ..opened(register, if taker is none { [] } else { [flock(mode: mode)] }),
    number,
    flock: taker.map(taken_by => FlockId { file: register, taken_by }),
  }
}

test "a worker that flocks its own descriptor may leave the inherited one open" {
  var seen = watching(2)
  for (on_inherited, on_own) in [(some(1), none), (none, some(2)), (some(1), none)] {
    seen.record(0, Sample { descriptors: [showing(3, on_inherited)] })
    seen.record(1, Sample { descriptors: [showing(3, on_inherited), showing(4, on_own)] })
  }

  expect findings.find(seen)[0].pairs == []
}

test "so may one that's only seen waiting, but not one that's never seen to lock" {
  is_waiting = each(false, true)
  awaited: List<Lock> = if is_waiting { [flock()] } else { [] }
  var seen = watching(2)
  seen.record(0, Sample { descriptors: [showing(3, 1)] })
  seen.record(1, Sample { descriptors: [showing(3, 1), showing(4, none)], awaited })
  expect findings.find(seen)[0].pairs.is_empty() == is_waiting
}

// A process with its descriptors of the register. Each number maps to the process that opened it.
data Member { openers: Map<Int, Pid>, flocked: List<Int>, mode: Mode }

// Process 1 is the parent. Each may have the descriptor that it first opened, and one of its own.
fn random_member(edit rng: random.Rng, pid: Pid) -> Member {
  var numbers: List<Int> = [3, 4]
  rng.shuffle(edit numbers)
  both = [(numbers[0], Pid(1)), (numbers[1], Pid(10 + pid))]
  openers = Map.of_pairs(both.filter(_ => rng.below(5) > 0))
  Member {
    openers,
    flocked: openers.keys().filter(_ => rng.below(3) > 0),
    mode: if rng.below(3) == 0 { :shared } else { :exclusive },
  }
}

fn Member.keeps_out(self, other: Member) -> Bool {
  (@mode is :exclusive or other.mode is :exclusive)
    and @flocked.all(ours => other.flocked.all(theirs => @openers[ours] != other.openers[theirs]))
}

test "two that take flocks pass just when the kernel keeps them apart, whatever else they inherited" {
  var passed_with_a_spare = 0, flagged = 0
  for seed in 0..3000 {
    var rng = random.new(seed), seen = watching(3)
    members = List.filled_by(3, at => random_member(edit rng, at + 1))
    if members.any(member => member.flocked.is_empty()) { continue }

    // Each takes its turns, and the lock shows in all that have that descriptor.
    var turns: List<(Int, Int)> =
      [0, 1, 2, 0, 1, 2].flat_map(at => members[at].flocked.map(number => (at, number)))
    rng.shuffle(edit turns)
    for (holder, flocked) in turns {
      for at, member in members {
        descriptors = member.openers.map((number, opener) => {
          is_held = opener == members[holder].openers[flocked]
          showing(number, if is_held { holder + 1 } else { none }, members[holder].mode)
        })

        seen.record(at, Sample { descriptors })
      }
    }

    pairs = findings.find(seen)[0].pairs
    for (a, b) in [(0, 1), (0, 2), (1, 2)] {
      is_listed = pairs.any(pair => pair.first == a and pair.second == b)
      both_inherit = [a, b].all(at => members[at].openers.values().has(1))
      if members[a].keeps_out(members[b]) {
        expect not is_listed
        if both_inherit { passed_with_a_spare += 1 }
      } else {
        expect is_listed
        flagged += 1
      }
    }
  }

  expect passed_with_a_spare >= 300 and flagged >= 300
}
