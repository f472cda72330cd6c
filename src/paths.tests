// These tests run the real main on a fake /proc, with a lock file that has more than one path.
import file_details
import io
import server/scenarios { CommandResult, start_command, wait }
import ./fake_proc { close, create, open, start_process, write_flock }
import ./main

fn in_office(scene: fn()) {
  scenarios.run(main.main, autostart: false, () => scenarios.main_host().run_function(() => {
    create("reg")
    create("a.lock", "")
    start_process(7, "intake")
    start_process(8, "archive")
    scene()
  }))
}

fn write_under(pid: Int, lock_file: Str) {
  open(pid, 3, lock_file, [write_flock])
  open(pid, 4, "reg")
  wait(5s)
  for number in [4, 3] { close(pid, number) }
}

// intake writes the register under a.lock, and then archive does under b.lock.
fn watch_turns(options: Str, between: fn() fails io.Error) -> CommandResult {
  tool = start_command("-n 30 -i 1s --file /office/reg {options} 7 8")
  write_under(7, "a.lock")
  between()
  write_under(8, "b.lock")
  exit_code = tool.wait_for_exit(1m) else panic("the watch is short")
  CommandResult { exit_code, stdout: tool.stdout() }
}

fn rename() { io.rename("/office/a.lock", "/office/b.lock") }

test "lock files with one inode and different paths don't clear a pair" with scenarios {
  in_office(() => {
    result = watch_turns("", rename)
    lines = result.stdout.lines()
    expect result.exit_code == 3 and not result.stdout.contains("ADVICE")
    expect lines[2].starts_with("    exclusive flock on lock file /office/a.lock (")
    expect lines[4].starts_with("    exclusive flock on lock file /office/b.lock (")
    expect lines[5]
      == "  UNCERTAIN intake[7] and archive[8]: their lock files have one inode but different paths, so they may be different files"
  })
}

test "a link to a lock file, or a --lock-file that's renamed, still does" with scenarios {
  in_office(() => {
    result = match each(0..3) {
      0 => watch_turns("", () => file_details.make_hard_link("/office/a.lock", "/office/b.lock"))
      1 => watch_turns("", () => file_details.make_symlink("/office/a.lock", "/office/b.lock"))
      else => watch_turns("--lock-file /office/a.lock", rename)
    }

    expect result.exit_code == 0
  })
}
