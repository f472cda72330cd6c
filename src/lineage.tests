import ./fixtures { numbered }

fn child(pid: Pid, parent: Pid?, start_time: Int = 0) -> Listed {
  Listed { process: Process { pid, start_time }, parent }
}

fn root(pid: Pid, program_name: Text? = none) -> Root {
  Root { process: numbered(pid), program_name }
}

fn pids_under(listed: [Listed], roots: [Root]) -> List<Pid> {
  descendants(listed, roots).map(each => each.process.pid)
}

test "a root and all its descendants are under it, oldest first" {
  listed = [child(1, none), child(3, 8, 9), child(7, 1), child(8, 7, 5), child(9, 1)]
  expect pids_under(listed, [root(7)]) == [7, 8, 3]
}

test "a process is under every root above it, and takes the nearest name" {
  listed = [child(1, none), child(5, 1), child(6, 5), child(7, 6), child(8, 7)]
  expect descendants(listed, [root(1, "system"), root(7), root(6, "intake")])
      .map(each => (each.roots, each.program_name else "none"))
    == [
      ([1], "system"),
      ([1], "system"),
      ([6, 1], "intake"),
      ([7, 6, 1], "intake"),
      ([7, 6, 1], "intake"),
    ]
}

test "every process is under 1, even if it has no parent" {
  expect pids_under([child(1, none), child(2, none), child(9, 4)], [root(1)]) == [1, 2, 9]
}

test "a later owner of a root's pid, or of a parent's, is another process" {
  expect pids_under([child(7, 1, 5), child(8, 7, 6)], [root(7)]) == []
  expect pids_under([child(7, 1), child(8, 7, 6), child(9, 8, 5)], [root(7)]) == [7, 8]
}

test "a cycle of parents doesn't hang the search" {
  expect descendants([child(7, 8), child(8, 7), child(9, 9)], [root(7)]).map(each => each.roots)
    == [[7], [7]]
}
