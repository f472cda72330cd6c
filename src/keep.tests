// These tests run the real main with --keep, on a simulated machine with a fake /proc.
import io
import system
import server/scenarios { CommandResult, run_command, start_command, wait }
import ./fake_proc {
  close, create, end, open, read_range, set_own_pid, start_process, write_flock, write_range,
}
import ./office { check, in_office }
import ./watches { is_advice, without_advice }

fn init_and_lock_file() {
  create("a.lock", "")
  start_process(1, "init", parent: 0)
  set_own_pid(99)
}

const write_fcntl = ("POSIX ADVISORY WRITE", "0 EOF")

fn start_writer(pid: Int, locks: [(Str, Str)], program: Str = "job") {
  start_process(pid, program)
  open(pid, 3, "reg", locks)
}

const trio = "vendor=7 intake=8 archive=9"

fn start_trio(vendors_lock: (Str, Str) = write_flock, others_lock: (Str, Str) = write_fcntl) {
  start_writer(7, [vendors_lock])
  for pid in [8, 9] { start_writer(pid, [others_lock]) }
}

fn advice_in(report: Str) -> Text { report.lines().filter(is_advice).join("\n") }

// Also checks that nothing but the advice depends on `keeps`.
fn advice_with(keeps: Str, arguments: Str) -> Text {
  results = [check("{keeps} {arguments}"), check(arguments)]
  rest = results.map(each => without_advice(each.stdout))
  expect rest[0] == rest[1] and results.all(each => each.exit_code == 1)
  advice_in(results[0].stdout)
}

test "the others change to the kept program's kind of lock" with scenarios {
  in_office(init_and_lock_file, () => {
    start_trio()
    expect check("--keep vendor {trio}").stdout.count("INCOMPATIBLE") == 2
    expect advice_with(each("--keep vendor", "--keep vendor --keep vendor"), trio) == """
        ADVICE exclusive flock on the file
          change 2 programs: intake[8], archive[9]
          keep 1 program: vendor[7]
      """

    expect check("--keep intake --keep archive {trio}") == check(trio)
    expect check(trio).stdout.contains("fcntl on the file\n    change 1 program: vendor[7]\n")
  })
}

test "of the kept program's locks, the one that changes the fewest others is advised"
    with scenarios {
  in_office(init_and_lock_file, () => {
    start_writer(7, [write_flock])
    start_writer(8, [])
    for pid in [7, 8] { open(pid, 4, "a.lock", [write_flock]) }
    for pid in 9..=11 { start_writer(pid, [write_fcntl]) }

    all = "{trio} fees=10 post=11"
    expect check(all).stdout.contains("file\n    change 2 programs: vendor[7], intake[8]\n")
    advice = advice_with("--keep vendor", all)
    expect advice.starts_with("  ADVICE exclusive flock on lock file /office/a.lock (")
    expect advice.ends_with("""
      )
          change 3 programs: archive[9], fees[10], post[11]
          keep 2 programs: vendor[7], intake[8]
      """)
  })
}

test "the others move to the kept program's range" with scenarios {
  in_office(init_and_lock_file, () => {
    start_trio(write_range("0 9"), write_range("20 29"))
    expect advice_with("--keep vendor", trio) == """
        ADVICE exclusive fcntl on bytes 0-9 of the file
          change 2 programs: intake[8], archive[9]
          keep 1 program: vendor[7]
      """
  })
}

test "a reader that has to change is still told that shared is enough" with scenarios {
  in_office(init_and_lock_file, () => {
    start_trio()
    open(9, 3, "reg", [read_range("0 EOF")], flags: "00")
    expect advice_with("--keep vendor", "vendor=7 intake=8 viewer=9") == """
        ADVICE exclusive flock on the file
          change 2 programs: intake[8], viewer[9]
          shared is enough for 1 program: viewer[9]
          keep 1 program: vendor[7]
      """
  })
}

test "a found script is kept by the name that was worked out" with scenarios {
  in_office(init_and_lock_file, () => {
    start_process(5, "sh")
    start_writer(8, [write_fcntl])
    tool = start_command("-n 40 -i 1s --file /office/reg --under 5 --keep vendor.py intake=8")
    wait(1ms)
    for pid in 10..=12 {
      start_process(pid, "python3", parent: 5)
      io.save(system.any_path("/proc/{pid}/cmdline"), "python3\0vendor.py\0")
      open(pid, 3, "reg", [write_flock])
      wait(5s)
      end(pid)
    }

    expect tool.wait_for_exit(2m) == 1
    expect advice_in(tool.stdout()) == """
        ADVICE exclusive flock on the file
          change 1 program: intake[8]
          keep 1 program: vendor.py[3 processes]
      """
  })
}

test "keeping a program that was never seen locking makes no difference" with scenarios {
  in_office(init_and_lock_file, () => {
    start_trio()
    open(7, 3, "reg")
    open(8, 3, "reg", [write_flock])
    result = check("--keep vendor {trio}")
    expect result == check(trio) and result.exit_code == 1
    expect result.stdout.contains("""
        UNOBSERVED vendor[7]: never seen locking in 3 samples
        ADVICE exclusive fcntl on the file
          change 1 program: intake[8]
          keep 1 program: archive[9]

      """)
  })
}

test "a name that matches no program gets one line, and changes nothing else" with scenarios {
  in_office(init_and_lock_file, () => {
    (vendors_lock, exit_code) = each((write_flock, u8(1)), (write_fcntl, u8(0)))
    start_trio(vendors_lock)
    stdout = check(trio).stdout.replace("\n3 proc", "\n--keep Vendor matched no program.\n3 proc")
    expect check("--keep Vendor --keep Vendor {trio}") == CommandResult { exit_code, stdout }
  })
}

test "those lines come in the order given, after the other notes" with scenarios {
  in_office(init_and_lock_file, () => {
    start_trio()
    start_process(5, "sh")
    start_process(10, "idle")
    keeps = ["vend", "idle", "post", "vendor[7]", "vend", "job"].map(name => "--keep {name}")
    expect check("{keeps.join(" ")} --under post=5 {trio} 10").stdout.ends_with("""
      idle[10] was never seen using a reported file in 3 samples.
      Nothing under process 5 was seen using a reported file.
      --keep vend matched no program.
      --keep post matched no program.
      --keep vendor[7] matched no program.
      --keep job matched no program.
      4 processes, 1 file, 2 incompatible pairs, 0 unobserved writers.

      """)
  })
}

test "an empty name is an error" with scenarios {
  in_office(init_and_lock_file, () => {
    start_trio()
    expect check("{each("--keep ''", "--keep=", "--keep vendor --keep ''")} {trio}")
      == CommandResult { exit_code: 2, stderr: "lockcheck: --keep: can't be empty (see --help)\n" }
  })
}

test "a name covers every program that has it, whether given or found" with scenarios {
  in_office(init_and_lock_file, () => {
    start_trio()
    start_writer(10, [write_fcntl])
    start_writer(11, [write_flock], "vendor")
    expect advice_with("--keep vendor", "{trio} fees=10 --under 11") == """
        ADVICE exclusive flock on the file
          change 3 programs: intake[8], archive[9], fees[10]
          keep 2 programs: vendor[7], vendor[11]
      """
  })
}

test "a name with a control character matches as it's shown, or as it was given" with scenarios {
  in_office(init_and_lock_file, () => {
    start_trio()
    keeps = "--keep '{each("a\tb", "a\u{fffd}b")}'"
    expect advice_with(keeps, "'a\tb=7' intake=8 archive=9")
      .ends_with("keep 1 program: a\u{fffd}b[7]")
  })
}

const no_advice = "  No advice: no one lock would work without changing a --keep program."

test "there's no advice if the kept programs can't keep each other out" with scenarios {
  in_office(init_and_lock_file, () => {
    start_trio()
    expect advice_with("--keep vendor --keep intake", trio) == no_advice
    expect advice_with("--keep vendor", "vendor=7 vendor=8 archive=9") == no_advice
  })
}

test "a lock file's own section spares the kept program too" with scenarios {
  in_office(init_and_lock_file, () => {
    start_trio(write_fcntl)
    for pid in 7..=9 {
      open(pid, 4, "a.lock", [if pid == 7 { write_flock } else { write_fcntl }])
    }

    result = run_command("-n 3 --keep vendor {trio}")
    expect result.exit_code == 1 and result.stdout.starts_with("/office/a.lock (")
    expect advice_in(result.stdout) == """
        ADVICE exclusive flock on the file
          change 2 programs: intake[8], archive[9]
          keep 1 program: vendor[7]
      """
  })
}

test "of the kept program's lock files, one that it lets go of is advised" with scenarios {
  (for_life, per_write, options, advised) = each<((Str, Str), List<(Str, Str)>, Str, Str)>(
    (write_flock, [write_flock], "", "reg.lock"),
    (write_fcntl, [write_flock], "", "reg.lock"),
    (write_flock, [write_flock], "--lock-file /office/reg.lock", "reg.lock"),
    (write_flock, [write_flock], "--lock-file /office/vendor.lock", "vendor.lock"),
    (write_flock, [], "", "vendor.lock"),
  )

  in_office(init_and_lock_file, () => {
    for name in ["vendor.lock", "reg.lock"] { create(name, "") }
    start_writer(7, [])
    open(7, 4, "vendor.lock", [for_life])
    open(7, 5, "reg.lock", per_write)
    start_writer(8, [write_fcntl])
    tool = start_command("-n 10 -i 1s --file /office/reg --keep vendor {options} vendor=7 intake=8")
    wait(4s)
    for number in [3, 5] { close(7, number) }

    expect tool.wait_for_exit(1m) == 1
    advice = advice_in(tool.stdout())
    expect advice.starts_with("  ADVICE exclusive flock on lock file /office/{advised} (")
    expect advice.contains("change 1 program: intake[8]\n")
  })
}
