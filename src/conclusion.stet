// Goes from the samples to the exit code, and says what that code promises about the samples.
import ./catalog { Catalog }
import ./conventions { Protected }
import ./findings { Finding, Outcome, examine_shared, find, find_chosen, outcome, was_shared }
import ./locks { FileId, Lock }
import ./programs { Program }
import ./samples { History }
import ./sharing { saw_use }
import ./survey { Subject, Survey }
import ./verdicts { are_fellow_readers, are_incompatible, has_conflict, rest_on_doubtful_files }

pub data Conclusion { findings: List<Finding>, outcome: Outcome }

// The lock is on the file, or was held while the file was open.
spec fn saw_for(history: History, lock: Lock, file: FileId) -> Bool {
  history.saw_lock(lock) and (lock.file == file or history.saw_lock_while_open(lock, file))
}

spec fn saw_conflict(a: History, b: History, file: FileId) -> Bool {
  any x: Lock {
    any y: Lock {
      saw_for(a, x, file) and saw_for(b, y, file) and x.conflicts_with(y)
    }
  }
}

// Both took it as a lock file for one that they only read.
spec fn only_read_under(seen: Survey, a: Subject, b: Subject, lock_file: FileId) -> Bool {
  any use: Protected {
    not use.writes
      and saw_use(seen, a.process, use, lock_file)
      and saw_use(seen, b.process, use, lock_file)
  }
}

// The writer was seen locking. If the other writes or locks the file too, they keep each other out.
spec fn is_cleared(seen: Survey, writer: Subject, other: Subject, file: FileId) -> Bool {
  (any lock: Lock { saw_for(writer.history, lock, file) })
    and if other.history.saw_writing(file)
        or any lock: Lock { lock.file == file and other.history.saw_lock(lock) } {
          saw_conflict(writer.history, other.history, file)
            or only_read_under(seen, writer, other, file)
        }
}

spec fn is_safe(seen: Survey, file: FileId) -> Bool {
  opaque
  every writer in seen.subjects {
    every other in seen.subjects {
      if writer.process != other.process
          and writer.history.saw_writing(file)
          and other.history.saw_open(file) {
        is_cleared(seen, writer, other, file)
      }
    }
  }
}

// Reports on the chosen files, or on all the shared ones if none is chosen. The `fixed` programs
// can't be changed.
pub fn conclude(seen: Survey, chosen: Set<FileId>, fixed: Set<Program> = Set()) -> Conclusion {
  claim every finding in result.findings {
    finding.is_true_to(seen) and finding.advice_suits(seen.catalog, fixed)
  }

  claim (result.outcome.exit_code == 1) == any finding in result.findings {
    any i, a in finding.sharers {
      any j, b in finding.sharers { i < j and are_incompatible(a.convention, b.convention) }
    }
  }

  // Exit 0 speaks for every file, even one that has no section in the report.
  claim if result.outcome.exit_code == 0 {
    every file: FileId {
      if chosen.size == 0 or chosen.has(file) { is_safe(seen, file) }
    }
  }

  // No pair passes on lock files that may be different files.
  claim if result.outcome.exit_code == 0 {
    every finding in result.findings {
      every i, a in finding.sharers {
        every j, b in finding.sharers {
          if i < j { not rest_on_doubtful_files(a.convention, b.convention) }
        }
      }
    }
  }

  // It also needs each process to have been seen with a reported file open.
  claim if result.outcome.exit_code == 0 {
    every named in seen.subjects {
      any finding in result.findings {
        any subject in seen.subjects {
          subject.process == named.process and subject.history.saw_open(finding.file)
        }
      }
    }
  }

  // And it needs one of those under each --under, and none there that couldn't be looked at.
  claim if result.outcome.exit_code == 0 {
    (every root in seen.roots {
      any subject in seen.subjects { subject.roots.has(root) }
    })
      and seen.hidden.size == 0
      and seen.unplaced.size == 0
      and every subject in seen.subjects { subject.history.incomplete_samples <= 0 }
  }

  // It never speaks for a --file that was seen to be replaced.
  claim if result.outcome.exit_code == 0 { seen.replaced.size == 0 }

  // Only the advice depends on which programs are fixed.
  spec unadvised = if chosen.is_empty() { find(seen) } else { find_chosen(seen, chosen) }
  claim result.outcome == outcome(seen, unadvised) and have_same_facts(result.findings, unadvised)

  found = if chosen.is_empty() { find(seen) } else { find_chosen(seen, chosen) }
  ending = outcome(seen, found)
  spec examined = if chosen.is_empty() { examine_shared(seen) } else { found }
  prove every own in examined { own.is_true_to(seen) }
  prove every own in examined {
    any finding in found { finding.has_problems_of(own) }
  }

  proof all_are_safe(seen, examined, found)
  prove every file: FileId { was_shared(seen, file) or is_safe(seen, file) } by {
    unshared_is_safe(seen, file)
  }

  prove every file: FileId {
    if chosen.has(file) or (chosen.size == 0 and was_shared(seen, file)) {
      any own in examined { own.file == file }
    }
  }

  // The advice comes last, so that nothing else can depend on it.
  advised = advise_each(found, seen.catalog, fixed)
  Conclusion { findings: advised, outcome: ending }
}

fn advise_each(take found: List<Finding>, catalog: Catalog, fixed: Set<Program>) -> List<Finding> {
  claim have_same_facts(result, old found)
  claim every finding in result { finding.advice_suits(catalog, fixed) }

  var advised = List<Finding>()
  for finding in take found { advised.push(finding.with_advice(catalog, fixed)) }

  advised
}

spec fn have_same_facts(ours: [Finding], theirs: [Finding]) -> Bool {
  ours.size == theirs.size and every at, finding in ours { finding.has_facts_of(theirs[at]) }
}

// The exit code is the same with or without --keep, and so is each finding, apart from its
// advice.
pub fn keeping_hides_nothing(
  seen: Survey,
  chosen: Set<FileId>,
  fixed: Set<Program>,
) -> ProofOnly<Bool> {
  claim result

  kept = conclude(seen, chosen, fixed)
  usual = conclude(seen, chosen)
  proof_only(kept.outcome == usual.outcome and have_same_facts(kept.findings, usual.findings))
}

proof fn unshared_is_safe(seen: Survey, file: FileId) {
  claim was_shared(seen, file) or is_safe(seen, file)
}

proof fn all_are_safe(seen: Survey, examined: [Finding], found: [Finding]) {
  require every own in examined { own.is_true_to(seen) }
  require every own in examined {
    any finding in found { finding.has_problems_of(own) }
  }

  claim if every finding in found { finding.pairs.size == 0 and finding.unobserved.size == 0 } {
    every own in examined { is_safe(seen, own.file) }
  }

  if every finding in found { finding.pairs.size == 0 and finding.unobserved.size == 0 } {
    prove every own in examined { is_safe(seen, own.file) } by { no_problem_is_safe(seen, own) }
  }
}

proof fn no_problem_is_safe(seen: Survey, finding: Finding) {
  require finding.is_true_to(seen), finding.pairs.size == 0, finding.unobserved.size == 0
  claim is_safe(seen, finding.file)

  prove every writer in seen.subjects {
    every other in seen.subjects {
      if writer.process != other.process
          and writer.history.saw_writing(finding.file)
          and other.history.saw_open(finding.file) {
        is_cleared(seen, writer, other, finding.file)
      }
    }
  } by {
    pair_is_cleared(seen, finding, writer, other)
  }
}

proof fn pair_is_cleared(seen: Survey, finding: Finding, writer: Subject, other: Subject) {
  require finding.is_true_to(seen), finding.pairs.size == 0, finding.unobserved.size == 0
  require any each in seen.subjects { identical(each, writer) }
  require any each in seen.subjects { identical(each, other) }
  require writer.process != other.process
  require writer.history.saw_writing(finding.file), other.history.saw_open(finding.file)
  claim is_cleared(seen, writer, other, finding.file)

  prove every i, a in finding.sharers {
    every j, b in finding.sharers {
      if a.stands_for(writer, finding.file) and b.stands_for(other, finding.file) {
        is_cleared(seen, writer, other, finding.file)
      }
    }
  } by {
    ours = a.convention
    theirs = b.convention
    prove i != j and ours.writes
    prove not finding.unobserved.has(a) and not finding.unobserved.has(b)
    prove saw_for(writer.history, ours.locks[0], finding.file)
    prove if theirs.locks.size > 0 {
      has_conflict(ours, theirs)
        or has_conflict(theirs, ours)
        or are_fellow_readers(ours, theirs)
        or are_fellow_readers(theirs, ours)
    }

    prove if has_conflict(ours, theirs) or has_conflict(theirs, ours) {
      saw_conflict(writer.history, other.history, finding.file)
    }
  }
}
