// Everything that a watch has seen.
import ./catalog { Catalog }
import ./locks { Pid }
import ./paths { PathLog }
import ./procfs { Process }
import ./programs { Program }
import ./samples { History, Sample }
import ./flocks as takers { FlockLog }

// A process that's being watched.
pub data Subject {
  process: Process,
  program: Program,
  is_found: Bool = false,   // A search found it, and it wasn't given by pid.
  roots: Set<Pid> = Set(),  // the --under processes that it was seen to be under
  history: History = History(),
  path_log: PathLog = PathLog(),
  flock_log: FlockLog = FlockLog(),
  has_exited: Bool = false,
}

pub data Survey {
  subjects: List<Subject>,  // Those that were given by pid come first.
  catalog: Catalog = Catalog(),
  roots: List<Pid> = [],         // the processes that were given with --under
  hidden: Set<Process> = Set(),  // those under them that we couldn't look at before they were found
  unplaced: Set<Pid> = Set(),    // those whose parents we couldn't read, so they may be under one
  replaced: Set<Text> = Set(),   // the --file names that were seen to lead to another file
}

pub fn Survey.record(edit self, subject: Size, sample: Sample) {
  require subject < @subjects.size

  // The sample counts once, and for that process alone.
  claim @subjects.size == (old @subjects).size
  claim @subjects[subject].history.is_after((old @subjects)[subject].history, sample)
  claim every at, before in old @subjects {
    @subjects[at].process == before.process
      and @subjects[at].has_exited == before.has_exited
      and (at == subject or identical(@subjects[at].history, before.history))
  }

  @subjects[subject].history.record(sample)
  @subjects[subject].path_log.record(sample)
  @subjects[subject].flock_log.record(@subjects[subject].process.pid, sample)
  @catalog.record(sample)

  @subjects[subject].note_joint_flocks(edit @subjects[..subject])
  @subjects[subject].note_joint_flocks(edit @subjects[subject + 1..])
}

fn Subject.note_joint_flocks(edit self, edit others: [Subject]) {
  for edit other in others {
    if not other.has_exited {
      @flock_log.note_joint(edit other.flock_log, other.process.pid)
    }
  }
}

// How many processes the search couldn't look at, whether or not it found them at another time.
pub fn Survey.hidden_count(self) -> Int {
  claim result >= @hidden.size
  claim if @unplaced.size > 0 { result > 0 }

  with_gaps = @subjects.filter(each => each.is_found and each.history.has_gaps())
  known = @hidden.keys() + with_gaps.map(each => each.process).filter(each => not @hidden.has(each))
  known.size + @unplaced.count(pid => not known.any(each => each.pid == pid))
}
