// Samples processes over a period of time.
import sockets
import ./catalog { Catalog }
import ./closer_look { Focus }
import ./lineage { Root }
import ./locks { FileId, Pid }
import ./proc_text { LockLine }
import ./procfs
import ./search { Search }
import ./survey { Subject, Survey }

pub data Target { pid: Pid, program_name: Text? }

// A name as it was given with an option, and the file that had it at the start.
pub data NamedFile { name: Text, path: Path, file: FileId }

pub data Plan {
  targets: List<Target>,
  search: Search?,
  chosen: Set<FileId>,            // the files that were given with --file
  chosen_names: List<NamedFile>,  // Several of these may lead to one file.
  sample_count: Int,
  interval: Duration,
}

pub data CannotWatch { pid: Pid, why: Text }

fn attach(target: Target) -> Subject {
  process = procfs.find_process(target.pid)

  // This fails early if we aren't allowed to look at the process.
  _ = process.launch()
  Subject { process, program: process.program(target.program_name) }
}

// Returns none if there's nothing to search under.
pub fn plan_search(targets: [Target], chosen: Set<FileId>) -> Search? {
  if targets.is_empty() { return none }
  roots = targets.map(target => Root {
    process: procfs.find_process(target.pid) catch e {
      fail CannotWatch { pid: target.pid, why: "{e}" }
    },
    program_name: target.program_name,
  })

  Search { roots, chosen, own_pid: procfs.own_pid() }
}

// Stops early if every process exits, or at a signal such as Ctrl-C.
pub fn run(plan: Plan, take declared: Catalog) -> Survey {
  Plan { targets, search, chosen, chosen_names, sample_count, interval } = plan
  var seen = Survey { subjects: [], catalog: declared }
  if search is some(each) { seen.roots = each.roots.map(root => root.process.pid) }
  for target in targets {
    subject = attach(target) catch e { fail CannotWatch { pid: target.pid, why: "{e}" } }
    seen.subjects.push(subject)
  }

  sockets.receive_signals([:int, :term], signals => {
    for round in 1..=sample_count {
      take_round(search, chosen, edit seen)
      seen.replaced.extend(replaced_names(chosen_names))
      if round == sample_count or is_everyone_gone(search, seen) { break }
      if signals.next(wait: jittered(interval)) is not none { break }
    }
  })

  seen
}

fn replaced_names(chosen_names: [NamedFile]) -> List<Text> {
  var names = List<Text>()
  for each in chosen_names {
    if procfs.file_at(each.path) is some(now) and now != each.file { names.push(each.name) }
  }

  names
}

fn is_everyone_gone(search: Search?, seen: Survey) -> Bool {
  seen.subjects.all(subject => subject.has_exited) and (search?.is_over() else true)
}

fn take_round(search: Search?, chosen: Set<FileId>, edit seen: Survey) {
  some(under) = search else return sample_each(procfs.read_waiting(), chosen, edit seen)

  // In this order, a run that ended before the next began is known to have exited by the time that
  // the next is found. Otherwise they could seem to hold one flock together.
  listing = procfs.list_processes()
  waiting = procfs.read_waiting()
  sample_each(waiting, chosen, edit seen)
  under.look(listing, waiting, edit seen)
}

fn sample_each(waiting: [LockLine], chosen: Set<FileId>, edit seen: Survey) {
  // A round adds one to the count of each process that's still running, and none to the others'.
  claim seen.subjects.size == (old seen).subjects.size
  claim if succeeds {
    every at, subject in seen.subjects {
      subject.history.samples_taken
        == (old seen).subjects[at].history.samples_taken + Int(not subject.has_exited)
    }
  }

  for index in 0..seen.subjects.size {
    invariant every at, subject in seen.subjects {
      subject.history.samples_taken
        == (old seen).subjects[at].history.samples_taken
          + Int(at < index and not subject.has_exited)
    }

    if seen.subjects[index].has_exited { continue }
    focus = Focus {
      catalog: seen.catalog,
      chosen,
      earlier: seen.subjects[index].history.closer_looks,
    }

    match seen.subjects[index].process.sample(waiting, focus) {
      some(sample) => seen.record(index, sample)
      none => seen.subjects[index].has_exited = true
    }
  }
}

// At a fixed rate, we could miss every lock of a program that also runs on a timer.
fn jittered(interval: Duration) -> Duration { interval * (500 + Random.below(1001)) / 1000 }
