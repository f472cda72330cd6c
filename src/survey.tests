import ./findings
import ./fixtures { flock, opened, register }
import ./samples { Descriptor }
import ./verdicts { Verdict }

// The processes are numbered from 1.
fn watching(process_count: Size) -> Survey {
  Survey {
    subjects: List.filled_by(process_count, at => Subject {
      pid: at + 1,
      program: Program { name: "p{at + 1}" },
    }),
  }
}

// The process has the register open, and its descriptor holds an flock if there's a taker.
fn Survey.look(edit self, pid: Pid, taker: Pid?) {
  descriptor = Descriptor {
    ..opened(register, if taker is none { [] } else { [flock()] }),
    flock: taker.map(taken_by => FlockId { file: register, taken_by }),
  }

  @record(pid - 1, Sample { descriptors: [descriptor] })
}

// Each round gives the taker that was seen in process 1, and then in process 2.
fn problems_after(rounds: [(Pid?, Pid?)]) -> List<Verdict> {
  var seen = watching(2)
  for (first, second) in rounds {
    seen.look(1, first)
    seen.look(2, second)
  }

  findings.find(seen)[0].pairs.map(pair => pair.verdict)
}

test "an inherited flock is noticed, though it's never held for two samples running" {
  expect problems_after([(none, none), (1, none), (none, none), (none, none), (none, 1)])
    == [:incompatible(:joint_flock)]
}

test "a parent that left its flock to a child, and then takes its own, isn't incompatible" {
  expect problems_after([(none, 1), (none, 1), (1, none), (1, none)]) == []
}
