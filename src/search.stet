// Finds the processes under the roots that have a chosen file open.
import ./closer_look { CloserLooks, Focus }
import ./lineage { Descendant, Root, descendants }
import ./locks { FileId, Pid }
import ./proc_text { LockLine }
import ./procfs { Listing, Refusal }
import ./survey { Subject, Survey }

pub data Search { roots: List<Root>, chosen: Set<FileId>, own_pid: Pid }

pub fn Search.is_over(self) -> Bool { @roots.all(root => root.process.has_exited()) }

// Adds each process that's newly found, with its first sample.
pub fn Search.look(self, listing: Listing, waiting: [LockLine], edit seen: Survey) {
  seen.unplaced.extend(listing.unplaced)
  watched = Map.of_pairs(List.filled_by(seen.subjects.size, at => (seen.subjects[at].process, at)))
  for each in descendants(listing.processes, @roots) {
    if watched.get(each.process) is some(at) {
      seen.subjects[at].roots.extend(each.roots)
    } else if each.process.pid != @own_pid and each.process.may_have_open(@chosen) {
      @consider(each, waiting, edit seen)
    }
  }
}

// Adds the process if a full sample shows it with a chosen file open.
fn Search.consider(self, candidate: Descendant, waiting: [LockLine], edit seen: Survey) {
  process = candidate.process

  // This comes first, since a process that exits after its sample has no program left to read.
  program = process.program(candidate.program_name) catch e {
    if e is not Refusal.not_running { seen.hidden.add(process) }
    return
  }

  focus = Focus { catalog: seen.catalog, chosen: @chosen, earlier: CloserLooks {} }
  sample = process.sample(waiting, focus) else return

  // A run that closed the file before its lock could be checked would wrongly be unobserved.
  was_too_late =
    sample.closer_looks.passed != sample.closer_looks.made and not process.may_have_open(@chosen)
  if not was_too_late and sample.descriptors.any(descriptor => @chosen.has(descriptor.file)) {
    seen.subjects.push(Subject { process, program, is_found: true, roots: Set.of(candidate.roots) })
    seen.record(seen.subjects.size - 1, sample)
  } else if sample.problem is not none {
    seen.hidden.add(process)
  }
}
