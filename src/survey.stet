// Everything that a watch has seen.
import ./catalog { Catalog }
import ./conventions { Convention, Protected }
import ./locks { FileId, FlockId, Pid }
import ./programs { Program }
import ./samples { History, Sample }

// A process that's being watched.
pub data Subject {
  pid: Pid,
  program: Program,
  history: History = History(),
  has_exited: Bool = false,
  latest_flocks: Set<FlockId> = Set(),
  joint_flocks: Set<FlockId> = Set(),  // those that another subject held along with it
}

pub data Survey { subjects: List<Subject>, catalog: Catalog = Catalog() }

// A process that had a certain file open.
pub data Sharer { pid: Pid, program: Program, samples_taken: Int, convention: Convention }

pub fn Survey.record(edit self, subject: Size, sample: Sample) {
  require subject < @subjects.size

  @subjects[subject].history.record(sample)
  @catalog.record(sample)

  // Only the latest samples are compared, since in time another process gets the taker's pid.
  flocks = Set.of(sample.descriptors.filter_map(descriptor => descriptor.flock))
  for other in 0..@subjects.size {
    if other == subject or @subjects[other].has_exited { continue }
    joint = flocks.intersection(@subjects[other].latest_flocks)
    @subjects[subject].joint_flocks.add_all(joint)
    @subjects[other].joint_flocks.add_all(joint)
  }

  @subjects[subject].latest_flocks = flocks
}

pub fn is_shared(sharers: [Sharer]) -> Bool {
  sharers.size >= 2 and sharers.any(sharer => sharer.convention.writes)
}

// The processes needn't have had a file open at the same time.
pub fn Survey.sharers_by_file(self) -> Map<FileId, List<Sharer>> {
  var by_file = Map<FileId, List<Sharer>>()
  for subject in @subjects {
    Subject { pid, program, history, .. } = subject
    for file, inferred in conventions.infer(history, each => @catalog.role(each)) {
      convention = Convention { ..inferred, joint_flocks: subject.joint_flocks.keys() }
      sharer = Sharer { pid, program, samples_taken: history.samples_taken, convention }
      by_file.get_or_insert(file, []).push(sharer)
    }
  }

  protected = protected_files(by_file, @catalog)
  for file, edit sharers in by_file {
    for edit sharer in sharers {
      sharer.convention.protects = protected.get((file, sharer.pid)) else []
    }
  }

  by_file
}

// Says what each lock file is for, in each process that takes it.
fn protected_files(
  by_file: Map<FileId, List<Sharer>>,
  catalog: Catalog,
) -> Map<(FileId, Pid), List<Protected>> {
  var protected = Map<(FileId, Pid), List<Protected>>()
  for file, sharers in by_file {
    if not is_shared(sharers) or catalog.role(file) is :lock_file { continue }

    var taken_by_writers = Set<FileId>()
    for sharer in sharers {
      if sharer.convention.writes { taken_by_writers.add_all(sharer.convention.lock_files(file)) }
    }

    for sharer in sharers {
      for lock_file in sharer.convention.lock_files(file) {
        // An empty file that only the readers lock is more likely to be a new register.
        if taken_by_writers.has(lock_file) or catalog.role(lock_file) is :lock_file {
          use = Protected { file, writes: sharer.convention.writes }
          protected.get_or_insert((lock_file, sharer.pid), []).push(use)
        }
      }
    }
  }

  protected
}
