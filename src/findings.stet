// Works out what there is to report about each shared file.
import ./advice { Advice, advise }
import ./locks { FileId, Pid }
import ./survey { Sharer, Survey, is_shared }
import ./verdicts { Verdict, judge }

// Two of a file's sharers, by their positions.
pub data Pair { first: Size, second: Size, verdict: Verdict }

pub data Finding {
  file: FileId,
  sharers: List<Sharer>,
  pairs: List<Pair>,
  unobserved: List<Sharer>,
  advice: Advice? = none,  // There's advice only if some pair is incompatible.
}

pub table Outcome | exit_code: u8 {
  clear           | 0
  incompatible    | 1
  inconclusive    | 3
}

pub fn find(seen: Survey) -> List<Finding> {
  var findings = List<Finding>()
  for file, sharers in seen.sharers_by_file() {
    if is_shared(sharers) { findings.push(examine(file, sharers)) }
  }

  // A lock file is shared too, but is only worth a finding of its own if that says something new.
  on_data = findings.filter(finding => seen.catalog.role(finding.file) is not :lock_file)
  findings.retain(finding => {
    seen.catalog.role(finding.file) is not :lock_file
      or not on_data.any(other => other.covers(finding))
  })

  findings.sorted_by(finding => seen.catalog.name(finding.file))
}

// Whether this finding involves the lock file, and already has all of that file's problems.
fn Finding.covers(self, lock_file: Finding) -> Bool {
  @sharers.any(sharer => sharer.convention.locks.any(lock => lock.file == lock_file.file))
    and @problems().has_all(lock_file.problems())
}

fn Finding.problems(self) -> Set<(List<Pid>, Verdict)> {
  var problems = Set<(List<Pid>, Verdict)>()
  for pair in @pairs {
    problems.add(([@sharers[pair.first].pid, @sharers[pair.second].pid], pair.verdict))
  }

  for sharer in @unobserved { problems.add(([sharer.pid], :unobserved)) }
  problems
}

// Has a finding for each of the chosen files, even if it wasn't seen to be shared.
pub fn find_chosen(seen: Survey, chosen: Set<FileId>) -> List<Finding> {
  by_file = seen.sharers_by_file()
  chosen.map(file => examine(file, by_file.get(file) else []))
}

fn examine(file: FileId, sharers: [Sharer]) -> Finding {
  claim every sharer in sharers {
    result.unobserved.has(sharer)
      == (sharer.convention.writes and sharer.convention.locks.size == 0)
  }

  unobserved = sharers.filter(sharer => sharer.convention.is_unobserved_writer())
  var finding = Finding { file, sharers, pairs: suspect_pairs(file, sharers), unobserved }
  if finding.incompatible_count() > 0 { finding.advice = advise(file, sharers) }
  finding
}

fn suspect_pairs(file: FileId, sharers: [Sharer]) -> List<Pair> {
  // No incompatible or uncertain pair is left out.
  claim every i in 0..sharers.size {
    every j in i + 1..sharers.size {
      if judge(file, sharers[i].convention, sharers[j].convention) is :incompatible(_)
          | :uncertain(_) {
        any pair in result { pair.first == i and pair.second == j }
      }
    }
  }

  // Each pair has its own verdict.
  claim every pair in result {
    pair.first < pair.second < sharers.size
      and pair.verdict
        == judge(file, sharers[pair.first].convention, sharers[pair.second].convention)
  }

  var pairs = List<Pair>()
  for first in 0..sharers.size {
    for second in first + 1..sharers.size {
      verdict = judge(file, sharers[first].convention, sharers[second].convention)
      if verdict is :incompatible(_) | :uncertain(_) { pairs.push(Pair { first, second, verdict }) }
    }
  }

  pairs
}

pub fn Finding.incompatible_count(self) -> Int {
  @pairs.count(pair => pair.verdict is :incompatible(_))
}

fn Finding.is_clear(self) -> Bool {
  not @sharers.is_empty() and @pairs.is_empty() and @unobserved.is_empty()
}

// Whether the process was seen to have any of these files open.
pub fn is_reported(pid: Pid, findings: [Finding]) -> Bool {
  findings.any(finding => finding.sharers.any(sharer => sharer.pid == pid))
}

pub fn outcome(seen: Survey, findings: [Finding]) -> Outcome {
  claim (result.exit_code == 1) == any finding in findings {
    any pair in finding.pairs { pair.verdict is :incompatible(_) }
  }

  // What wasn't seen is never taken to be safe.
  claim if result.exit_code == 0 {
    (every finding in findings { finding.pairs.size == 0 and finding.unobserved.size == 0 })
      and every subject in seen.subjects { subject.history.incomplete_samples <= 0 }
  }

  claim if result.exit_code == 0 {
    every subject in seen.subjects {
      any finding in findings {
        any sharer in finding.sharers { sharer.pid == subject.pid }
      }
    }
  }

  if findings.any(finding => finding.incompatible_count() > 0) { return :incompatible }
  if seen.subjects.any(subject => subject.history.has_gaps()) { return :inconclusive }
  if seen.subjects.any(subject => not is_reported(subject.pid, findings)) { return :inconclusive }
  if findings.all(finding => finding.is_clear()) { :clear } else { :inconclusive }
}
