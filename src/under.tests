// These tests run the real main with --under, on a simulated machine with a fake /proc.
import file_details
import io
import system
import server/scenarios { CommandResult, run_command, start_command, wait }
import ./fake_proc {
  create, end, open, set_own_pid, set_stat, start_process, write_flock, write_range,
}
import ./office { body, check, in_office }

// Starts two shells, 5 and 6, which never open the register. lockcheck is a child of 5.
fn two_shells() {
  start_process(1, "init", parent: 0)
  for pid in [5, 6] { start_process(pid, "sh") }
  start_process(99, "lockcheck", parent: 5)
  set_own_pid(99)
}

fn start_run(pid: Int, parent: Int, locks: [(Str, Str)] = [write_flock], program: Str = "job") {
  start_process(pid, program, parent)
  open(pid, 3, "reg", locks)
}

// Its descriptors can no longer be listed.
fn hide(pid: Int) {
  folder = system.any_path("/proc/{pid}/fd")
  io.remove_tree(folder)
  io.save(folder, "")
}

test "a descendant is found by the file that it has open, and not by its name" with scenarios {
  in_office(two_shells, () => {
    io.make_folders("/office/other")
    create("other/reg")
    file_details.make_hard_link("/office/reg", "/office/link")
    start_run(10, parent: 5)
    start_process(11, "sh", parent: 5)
    start_process(12, "python3", parent: 11)
    io.save("/proc/12/cmdline", "python3\0archive.py\0")
    open(12, 3, "link", [write_range("0 EOF")])
    start_process(13, "job", parent: 5)
    open(13, 3, "other/reg", [write_flock])
    start_run(14, parent: 6)
    open(99, 3, "reg")

    result = check("--under 5 intake=10")
    expect result.exit_code == 1
    expect body(result.stdout) == """
        intake[10]: writer, open in 3 of 3 samples, locking in 3
          exclusive flock on the file
        archive.py[12]: writer, open in 3 of 3 samples, locking in 3
          exclusive fcntl on the file
        INCOMPATIBLE intake[10] and archive.py[12]: flock and fcntl locks ignore each other
        ADVICE exclusive fcntl on the file
          change 1 program: intake[10]
          keep 1 program: archive.py[12]

      2 processes, 1 file, 1 incompatible pair, 0 unobserved writers.

      """
  })
}

test "a found process is watched until it exits, wherever it goes, and so is its pid's next owner"
    with scenarios {
  in_office(two_shells, () => {
    tool = start_command("-n 1000 -i 1s --file /office/reg --under intake=5 --under archive=6")
    wait(5s)
    start_run(10, parent: 5)
    wait(5s)
    end(5)
    set_stat(10, parent: 1)
    open(10, 3, "reg", [write_range("0 9")])
    wait(5s)
    set_stat(10, start_time: 200, parent: 6)
    open(10, 3, "reg", [write_range("20 29")])
    wait(5s)
    end(6)
    wait(5s)
    expect tool.stdout() == ""
    end(10)

    expect tool.wait_for_exit(2s) == 1
    expect tool.stdout().contains("INCOMPATIBLE intake[10] and archive[10]: their byte ranges")
    expect tool.stdout()
      .ends_with("\n\n2 processes, 1 file, 1 incompatible pair, 0 unobserved writers.\n")
  })
}

test "it's not all clear if nothing under one of them used the file" with scenarios {
  in_office(two_shells, () => {
    start_run(10, parent: 5)
    result = check("--under 5 --under 6 --under 6")
    expect result.exit_code == 3
    expect result.stdout.ends_with("""
      the file

      Nothing under process 6 was seen using a reported file.
      1 process, 1 file, 0 incompatible pairs, 0 unobserved writers.

      """)

    for arguments in ["--under 1 --under 5 --under 10", "--under 5 10"] {
      expect check(arguments).exit_code == 0
    }
  })
}

test "each process that couldn't be looked at counts once, even if it exits later" with scenarios {
  in_office(two_shells, () => {
    for pid in 10..=16 {
      start_run(pid, parent: if pid == 16 { 6 } else { 5 })
    }

    for pid in [11, 12, 13, 16] { hide(pid) }
    set_stat(13, is_exiting: true, parent: 5)
    tool = start_command("-n 9 -i 1s --file /office/reg --under {each("5", "intake=5")}")

    wait(2s)
    end(12)
    hide(14)
    hide(15)
    wait(2s)
    io.save("/proc/15/stat", "nonsense")

    expect tool.wait_for_exit(1m) == 3
    expect tool.stdout().contains("\n\n4 processes couldn't be looked at.\n3 processes, 1 file")
  })
}

test "an --under process needn't be one that can be looked at" with scenarios {
  in_office(two_shells, () => {
    start_run(10, parent: 5)
    hide(5)
    result = check("--under 5")
    expect result.exit_code == 3
    expect result.stdout.contains("\n1 process couldn't be looked at.\n1 process, 1 file")
  })
}

test "a process whose parent can't be read may be under any of them" with scenarios {
  in_office(two_shells, () => {
    start_run(10, parent: 5)
    io.save("/proc/6/stat", "nonsense")
    expect check("--under 5").exit_code == 3
  })
}

test "it's not all clear if /proc hides other users' processes" with scenarios {
  in_office(two_shells, () => {
    start_run(10, parent: 5)
    end(1)
    expect check("--under 5").exit_code == 3
  })
}

test "--under needs a --file and a running process" with scenarios {
  in_office(two_shells, () => {
    (arguments, message) = each(
      ("--under 5", "--under needs a --file (see --help)"),
      ("--file /office/reg --under 7", "can't watch process 7: it isn't running"),
      ("--file /office/reg --under =5", "expected PID or NAME=PID, but got \"=5\""),
      ("--file /office/reg", "too few arguments for PID...: expected at least 1 (see --help)"),
    )

    expect run_command(arguments)
      == CommandResult { exit_code: 2, stderr: "lockcheck: {message}\n" }
  })
}
