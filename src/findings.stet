// Works out what there is to report about each shared file.
import ./advice { Advice, advise, changes_fewest }
import ./catalog { Catalog }
import ./locks { FileId, Pid }
import ./procfs { Process }
import ./programs { Program }
import ./schemes { spares }
import ./sharing { Sharer, are_sharers, is_shared, saw_use, sharers_by_file }
import ./survey { Survey }
import ./verdicts {
  Verdict, are_at_odds, are_incompatible, fail_to_exclude, judge, may_meet, rest_on_doubtful_files,
  rest_on_weak_guesses,
}

// Two of a file's sharers, by their positions.
pub data Pair { first: Size, second: Size, verdict: Verdict }

pub type Finding {
  pub readonly file: FileId,
  pub readonly sharers: List<Sharer>,
  pub readonly pairs: List<Pair>,
  pub readonly unobserved: List<Sharer>,
  pub readonly advice: Advice? = none,  // This is none until `with_advice` adds it.
}
  claim are_suspects(@pairs, @sharers)

  // Its unobserved writers are just the writers with no lock.
  claim every sharer: Sharer {
    @unobserved.has(sharer)
      == (@sharers.has(sharer) and sharer.convention.writes and sharer.convention.locks.size == 0)
  }

  // Its advice, which is what's printed, works.
  claim if @advice is some(advice) { advice.works_for(@sharers) }

// Each pair is called incompatible just if it is, and none that should be listed is left out.
spec fn are_suspects(pairs: [Pair], sharers: [Sharer]) -> Bool {
  (every pair in pairs {
    pair.first < pair.second < sharers.size
      and (pair.verdict is :incompatible(_))
        == are_incompatible(sharers[pair.first].convention, sharers[pair.second].convention)
  })
    and every i, a in sharers {
      every j, b in sharers {
        if i < j
            and (are_at_odds(a.convention, b.convention)
              or rest_on_doubtful_files(a.convention, b.convention)
              or rest_on_weak_guesses(a.convention, b.convention)
              or (fail_to_exclude(a.convention, b.convention)
                and may_meet(a.convention, b.convention))) {
          any pair in pairs { pair.first == i and pair.second == j }
        }
      }
    }
}

pub table Outcome | exit_code: u8 {
  clear           | 0
  incompatible    | 1
  inconclusive    | 3
}

// Whether it has just the processes that had its file open, each as it was seen.
pub spec fn Finding.is_true_to(self, seen: Survey) -> Bool {
  are_sharers(@sharers, seen.subjects, @file) and every sharer in @sharers {
    every use in sharer.convention.protects { saw_use(seen, sharer.process, use, @file) }
  }
}

// It has advice just if it has an incompatible pair, and some lock that can be taken changes no
// `fixed` program. Of those locks, it advises one that changes the fewest programs.
pub spec fn Finding.advice_suits(self, catalog: Catalog, fixed: Set<Program>) -> Bool {
  opaque
  if any pair in @pairs { pair.verdict is :incompatible(_) } {
    changes_fewest(@advice, @file, @sharers, catalog, fixed)
      and (@advice is not none or fixed.size > 0)
      and if @advice is some(advice) {
        advice.can_be_followed(@file, catalog) and spares(advice.to_change, fixed)
      }
  } else {
    @advice is none
  }
}

// Whether they're the same, apart from their advice.
pub spec fn Finding.has_facts_of(self, other: Finding) -> Bool {
  @file == other.file
    and @sharers == other.sharers
    and @pairs == other.pairs
    and @unobserved == other.unobserved
}

pub spec fn was_shared(seen: Survey, file: FileId) -> Bool {
  seen.subjects.count(subject => subject.history.saw_open(file)) >= 2
    and any subject in seen.subjects { subject.history.saw_writing(file) }
}

// Whether it gives the same processes the same verdicts, though it may have more.
pub spec fn Finding.has_problems_of(self, other: Finding) -> Bool {
  (every theirs in other.pairs {
    any ours in @pairs {
      ours.verdict == theirs.verdict
        and @sharers[ours.first].process == other.sharers[theirs.first].process
        and @sharers[ours.second].process == other.sharers[theirs.second].process
    }
  })
    and every theirs in other.unobserved {
      any ours in @unobserved { ours.process == theirs.process }
    }
}

pub fn find(seen: Survey) -> List<Finding> {
  claim every finding in result { finding.is_true_to(seen) and was_shared(seen, finding.file) }

  // Every shared file has a finding, unless it's a lock file.
  claim every file: FileId {
    if was_shared(seen, file) and seen.catalog.role(file) is not :lock_file {
      any finding in result { finding.file == file }
    }
  }

  // Even then, one finding has every problem that its own would have had.
  claim every own in examine_shared(seen) {
    any finding in result { finding.has_problems_of(own) }
  }

  all = examine_shared(seen)
  prove every own in all { own.has_problems_of(own) }
  kept = without_repeats(all, seen.catalog)

  kept.sorted_by(finding => seen.catalog.name(finding.file))
}

pub fn examine_shared(seen: Survey) -> List<Finding> {
  claim every finding in result { finding.is_true_to(seen) and was_shared(seen, finding.file) }
  claim every file: FileId {
    if was_shared(seen, file) {
      any finding in result { finding.file == file }
    }
  }

  var findings = List<Finding>()
  by_file = sharers_by_file(seen)
  for file, sharers in by_file {
    invariant every finding in findings {
      finding.is_true_to(seen) and was_shared(seen, finding.file)
    }

    invariant every done, _ in by_file {
      if not _rest.has(done) and was_shared(seen, done) {
        any finding in findings { finding.file == done }
      }
    }

    prove are_sharers(sharers, seen.subjects, file)
    prove is_shared(sharers, each => each.convention.writes) == was_shared(seen, file)
    if is_shared(sharers, each => each.convention.writes) { findings.push(examine(file, sharers)) }
  }

  findings
}

// A lock file is shared too, but is only worth a finding of its own if that says something new.
fn without_repeats(take findings: List<Finding>, catalog: Catalog) -> List<Finding> {
  claim every finding in result { (old findings).has(finding) }
  claim every finding in old findings {
    result.has(finding)
      or (catalog.role(finding.file) is :lock_file
        and any other in result { other.has_problems_of(finding) })
  }

  on_data = findings
    .filter(finding => catalog.role(finding.file) is not :lock_file)
    .map(finding => (finding, finding.locked_files()))
  findings.retain(finding => {
    catalog.role(finding.file) is not :lock_file
      or not on_data.any(((other, locked)) => locked.has(finding.file) and other.covers(finding))
  })

  findings
}

fn Finding.locked_files(self) -> Set<FileId> {
  Set.of(@sharers.flat_map(sharer => sharer.convention.locks.map(lock => lock.file)))
}

// Whether this finding already has all of the lock file's problems.
fn Finding.covers(self, lock_file: Finding) -> Bool {
  claim if result { @has_problems_of(lock_file) }

  @verdicts().has_all(lock_file.verdicts())
    and lock_file.unobserved.all(theirs => @unobserved.any(ours => ours.process == theirs.process))
}

fn Finding.verdicts(self) -> Set<(Process, Process, Verdict)> {
  Set.of(
    @pairs.map(pair => (@sharers[pair.first].process, @sharers[pair.second].process, pair.verdict))
  )
}

// Has a finding for each of the chosen files, even if it wasn't seen to be shared.
pub fn find_chosen(seen: Survey, chosen: Set<FileId>) -> List<Finding> {
  claim every finding in result { finding.is_true_to(seen) and chosen.has(finding.file) }
  claim every file in chosen {
    any finding in result { finding.file == file }
  }

  by_file = sharers_by_file(seen)
  chosen.map(file => examine(file, by_file.get(file) else []))
}

fn examine(file: FileId, sharers: [Sharer]) -> Finding {
  claim result.file == file and result.sharers == sharers

  Finding {
    file,
    sharers,
    pairs: suspect_pairs(file, sharers),
    unobserved: sharers.filter(sharer => sharer.convention.is_unobserved_writer()),
  }
}

pub fn Finding.with_advice(take self, catalog: Catalog, fixed: Set<Program>) -> Finding {
  claim result.has_facts_of(old self) and result.advice_suits(catalog, fixed)

  @advice = if @incompatible_count() > 0 { advise(@file, @sharers, catalog, fixed) } else { none }
  self
}

fn suspect_pairs(file: FileId, sharers: [Sharer]) -> List<Pair> {
  claim are_suspects(result, sharers)

  // No incompatible or uncertain pair is left out.
  claim every i in 0..sharers.size {
    every j in i + 1..sharers.size {
      if judge(file, sharers[i].convention, sharers[j].convention) is :incompatible(_)
          | :uncertain(_) {
        any pair in result { pair.first == i and pair.second == j }
      }
    }
  }

  // Each pair has its own verdict.
  claim every pair in result {
    pair.first < pair.second < sharers.size
      and pair.verdict
        == judge(file, sharers[pair.first].convention, sharers[pair.second].convention)
  }

  var pairs = List<Pair>()
  for first in 0..sharers.size {
    for second in first + 1..sharers.size {
      verdict = judge(file, sharers[first].convention, sharers[second].convention)
      if verdict is :incompatible(_) | :uncertain(_) { pairs.push(Pair { first, second, verdict }) }
    }
  }

  pairs
}

pub fn Finding.incompatible_count(self) -> Int {
  @pairs.count(pair => pair.verdict is :incompatible(_))
}

fn Finding.is_clear(self) -> Bool {
  not @sharers.is_empty() and @pairs.is_empty() and @unobserved.is_empty()
}

// Whether the process was seen to have any of these files open.
pub fn is_reported(process: Process, findings: [Finding]) -> Bool {
  findings.any(finding => finding.sharers.any(sharer => sharer.process == process))
}

// Whether some process under this --under one was seen to have any of these files open.
pub fn is_reported_under(root: Pid, seen: Survey, findings: [Finding]) -> Bool {
  seen.subjects.any(subject => subject.roots.has(root) and is_reported(subject.process, findings))
}

pub fn outcome(seen: Survey, findings: [Finding]) -> Outcome {
  claim (result.exit_code == 1) == any finding in findings {
    any pair in finding.pairs { pair.verdict is :incompatible(_) }
  }

  // What wasn't seen is never taken to be safe.
  claim if result.exit_code == 0 {
    (every finding in findings { finding.pairs.size == 0 and finding.unobserved.size == 0 })
      and every subject in seen.subjects { subject.history.incomplete_samples <= 0 }
  }

  claim if result.exit_code == 0 {
    every subject in seen.subjects {
      any finding in findings {
        any sharer in finding.sharers { sharer.process == subject.process }
      }
    }
  }

  claim if result.exit_code == 0 {
    seen.hidden.size == 0 and seen.unplaced.size == 0 and every root in seen.roots {
      any subject in seen.subjects { subject.roots.has(root) }
    }
  }

  claim if result.exit_code == 0 { seen.replaced.size == 0 }

  if findings.any(finding => finding.incompatible_count() > 0) { return :incompatible }
  if not seen.replaced.is_empty() { return :inconclusive }
  if seen.hidden_count() > 0 { return :inconclusive }
  if seen.roots.any(root => not is_reported_under(root, seen, findings)) { return :inconclusive }
  if seen.subjects.any(subject => subject.history.has_gaps()) { return :inconclusive }
  if seen.subjects.any(subject => not is_reported(subject.process, findings)) {
    return :inconclusive
  }

  if findings.all(finding => finding.is_clear()) { :clear } else { :inconclusive }
}
