// Samples the chosen processes over a period of time.
import sockets
import ./catalog { Catalog }
import ./locks { Pid }
import ./procfs
import ./programs { Program }
import ./survey { Subject, Survey }

pub data Target { pid: Pid, program_name: Text? }

pub data CannotWatch { pid: Pid, why: Text }

fn attach(target: Target) -> Subject {
  process = procfs.find_process(target.pid)

  // This also fails early if we aren't allowed to look at the process.
  launch = process.launch()
  program = if target.program_name is some(name) {
    Program { name }
  } else {
    programs.identify(launch)
  }

  Subject { process, program }
}

// Stops early if every process exits, or at a signal such as Ctrl-C.
pub fn run(
  targets: [Target],
  take declared: Catalog,
  sample_count: Int,
  interval: Duration,
) -> Survey {
  var seen = Survey { subjects: [], catalog: declared }
  for target in targets {
    subject = attach(target) catch e { fail CannotWatch { pid: target.pid, why: "{e}" } }
    seen.subjects.push(subject)
  }

  sockets.receive_signals([:int, :term], signals => {
    for round in 1..=sample_count {
      sample_each(edit seen)
      if round == sample_count or seen.subjects.all(subject => subject.has_exited) { break }
      if signals.next(wait: jittered(interval)) is not none { break }
    }
  })

  seen
}

fn sample_each(edit seen: Survey) {
  // A round adds one to the count of each process that's still running, and none to the others'.
  claim seen.subjects.size == (old seen).subjects.size
  claim if succeeds {
    every at, subject in seen.subjects {
      subject.history.samples_taken
        == (old seen).subjects[at].history.samples_taken + Int(not subject.has_exited)
    }
  }

  waiting = procfs.read_waiting()
  for index in 0..seen.subjects.size {
    invariant every at, subject in seen.subjects {
      subject.history.samples_taken
        == (old seen).subjects[at].history.samples_taken
          + Int(at < index and not subject.has_exited)
    }

    if seen.subjects[index].has_exited { continue }
    match seen.subjects[index].process.sample(waiting) {
      some(sample) => seen.record(index, sample)
      none => seen.subjects[index].has_exited = true
    }
  }
}

// At a fixed rate, we could miss every lock of a program that also runs on a timer.
fn jittered(interval: Duration) -> Duration { interval * (500 + Random.below(1001)) / 1000 }
