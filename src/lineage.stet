// Works out which processes are under those that were given with --under.
import ./locks { Pid }
import ./procfs { Listed, Process }

// A process that was given with --under.
pub data Root { process: Process, program_name: Text? }

// A process that's a root, or is below one.
pub data Descendant {
  process: Process,
  roots: List<Pid>,     // all that it's under, nearest first
  program_name: Text?,  // that of the nearest one that has a name
}

const init: Pid = 1

// Returns them in the order in which they started.
pub fn descendants(listed: [Listed], roots: [Root]) -> List<Descendant> {
  by_pid = Map.of(listed, each => (each.process.pid, each))
  var found = List<Descendant>()
  for each in listed {
    above = roots_above(each, by_pid, roots)
    if above.is_empty() { continue }
    found.push(Descendant {
      process: each.process,
      roots: above.map(root => root.process.pid),
      program_name: above.filter_map(root => root.program_name).first(),
    })
  }

  found.sorted_by(each => (each.process.start_time, each.process.pid))
}

fn roots_above(start: Listed, by_pid: Map<Pid, Listed>, roots: [Root]) -> List<Root> {
  var above = List<Root>(), current = start

  // The listing isn't instantaneous, so a reused pid could make a cycle of parents.
  for _ in 0..by_pid.size {
    if roots.first_where(root => root.process == current.process) is some(root) {
      above.push_unique(root)
    }

    parent = by_pid.get(current.parent else break) else break
    if parent.process.start_time > current.process.start_time { break }
    current = parent
  }

  // Init stands for every process, even one with no parent, as when it has entered a container.
  if roots.first_where(root => root.process.pid == init) is some(root) { above.push_unique(root) }
  above
}
