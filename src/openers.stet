// Sorts what's inferred of each process by file.
import ./catalog { Catalog }
import ./inference { FileUse, Reliance, infer }
import ./locks { FileId }
import ./survey { Subject, Survey }

// A process that had a certain file open, before it's been compared with the others that did.
pub data Opener {
  subject: read Subject,
  use: FileUse,
  never_released: List<FileId>,  // the lock files that it held in all of its samples
}

pub spec fn Opener.stands_for(self, subject: Subject, file: FileId) -> Bool {
  identical(@subject, subject)
    and subject.history.saw_open(file)
    and @use.is_true_to(subject.history, file)
}

pub spec fn are_openers(openers: [Opener], subjects: [Subject], file: FileId) -> Bool {
  openers.size == subjects.count(subject => subject.history.saw_open(file))
    and (every opener in openers {
      any subject in subjects { opener.stands_for(subject, file) }
    })
    and every subject in subjects {
      if subject.history.saw_open(file) {
        any opener in openers { opener.stands_for(subject, file) }
      }
    }
}

pub fn openers_by_file(seen: Survey) -> Map<FileId, List<Opener>> {
  claim every file: FileId { are_openers(result.get(file) else [], seen.subjects, file) }

  var reliance = Reliance {}
  for subject in seen.subjects {
    reliance.add(subject.history, file => seen.catalog.role(file))
  }

  var by_file = Map<FileId, List<Opener>>()
  for at, subject in seen.subjects {
    // Each file has just the openers from among the subjects so far.
    invariant every file: FileId {
      are_openers(by_file.get(file) else [], seen.subjects[..at], file)
    }

    spec before = by_file
    add_opener(edit by_file, subject, reliance, seen.catalog)
    prove every file: FileId {
      are_openers(by_file.get(file) else [], seen.subjects[..at + 1], file)
    } by {
      one_more_subject(before.get(file) else [], by_file.get(file) else [], seen.subjects, at, file)
    }
  }

  by_file
}

spec fn gains(after: [Opener], before: [Opener], subject: Subject, file: FileId) -> Bool {
  if subject.history.saw_open(file) {
    after.size == before.size + 1
      and identical(after[..before.size], before)
      and after[before.size].stands_for(subject, file)
  } else {
    identical(after, before)
  }
}

proof fn one_more_subject(
  before: [Opener],
  after: [Opener],
  subjects: [Subject],
  at: Int,
  file: FileId,
) {
  require 0 <= at < subjects.size,
    are_openers(before, subjects[..at], file),
    gains(after, before, subjects[at], file)
  claim are_openers(after, subjects[..at + 1], file)
}

fn add_opener(
  edit by_file: Map<FileId, List<Opener>>,
  subject: Subject,
  reliance: Reliance,
  catalog: Catalog,
) {
  from subject

  claim every file: FileId {
    gains(by_file.get(file) else [], (old by_file).get(file) else [], subject, file)
  }

  Subject { process, history, .. } = subject
  never_released = history.always_locked().filter(each => catalog.role(each) is not :holds_data)
  own_flocks = subject.flock_log.own_flocks(process.pid)
  uses_by_file = infer(history, own_flocks, reliance, each => catalog.role(each))
  for file, use in uses_by_file {
    invariant every other: FileId {
      if _rest.has(other) {
        identical(by_file.get(other), (old by_file).get(other))
      } else {
        gains(by_file.get(other) else [], (old by_file).get(other) else [], subject, other)
      }
    }

    opener = Opener { subject, use, never_released }
    prove opener.stands_for(subject, file)
    by_file.get_or_insert(file, []).push(opener)
  }
}
