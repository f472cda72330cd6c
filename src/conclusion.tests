import ./fixtures { fcntl, opened, register }
import ./programs { Program }
import ./samples { Descriptor, Sample }
import ./verdicts

// Going through every pair of two processes' locks would take these tests past their time limit.
const long_watch = 30_000

// `descriptors` is given a process's position and the number of the round.
fn after_long_watch(process_count: Size, descriptors: fn(Int, Int) -> List<Descriptor>) -> Survey {
  var seen = Survey {
    subjects: List.filled_by(process_count, at => Subject {
      pid: at + 1,
      program: Program { name: "p{at + 1}" },
    }),
  }

  for round in 0..long_watch {
    for at in 0..process_count {
      seen.record(at, Sample { descriptors: descriptors(at, round) })
    }
  }

  seen
}

test "programs that append a record at a time are judged promptly" {
  seen =
    after_long_watch(4, (at, round) => [opened(register, [fcntl(4 * round + at, 4 * round + at)])])
  expect conclude(seen, Set()).findings[0].pairs.map(pair => pair.verdict)
    == List.filled(6, verdicts.Verdict.uncertain(:record_locks))
}
