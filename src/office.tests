// Helpers for the tests that run the real main, on a simulated machine with a fake /proc.
import io
import server/scenarios { CommandResult, run_command, start_command, wait }
import ./fake_proc { close, create, open, start_process, write_flock }
import ./main

// The machine starts with the register, /office/reg, and whatever `set_up` adds.
pub fn in_office(set_up: fn() fails io.Error, scene: fn()) {
  scenarios.run(main.main, autostart: false, () => scenarios.main_host().run_function(() => {
    create("reg")
    set_up()
    scene()
  }))
}

// Starts intake[7] and archive[8], with nothing open.
pub fn idle_clerks() {
  start_process(7, "intake")
  start_process(8, "archive")
}

// Starts intake[7] and archive[8], which both flock the register.
pub fn flocking_clerks() {
  idle_clerks()
  for pid in [7, 8] { open(pid, 3, "reg", [write_flock]) }
}

// A short watch of the register, during which nothing changes.
pub fn check(arguments: Str) -> CommandResult { run_command("-n 3 --file /office/reg {arguments}") }

// `meanwhile` happens as the tool runs, and the tool has to exit within `limit` after that.
pub fn watch_while(
  arguments: Str,
  meanwhile: fn() fails io.Error,
  limit: Duration = 1m,
) -> CommandResult {
  tool = start_command(arguments)
  meanwhile()
  exit_code = tool.wait_for_exit(limit) else panic("the watch should have ended")
  CommandResult { exit_code, stdout: tool.stdout() }
}

// What's printed below the register's heading.
pub fn body(report: Str) -> Str { report.cut('\n').1 else panic("it has a heading") }

// For a few seconds, the process has the register open under an flock on that file.
pub fn write_under(pid: Int, lock_file: Str) {
  open(pid, 3, lock_file, [write_flock])
  open(pid, 4, "reg")
  wait(5s)
  for number in [4, 3] { close(pid, number) }
}
