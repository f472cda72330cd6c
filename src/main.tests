// These tests run the real main on a simulated machine, with a fake /proc.
import server/scenarios { CommandResult, run_command, start_command, wait }
import ./fake_proc {
  close, create, end, open, read_flock, read_range, set_stat, start_process, write_flock,
  write_range,
}
import ./office { body, check, flocking_clerks, idle_clerks, in_office }

fn refusal(message: Str) -> CommandResult {
  CommandResult { exit_code: 2, stderr: "lockcheck: {message}\n" }
}

test "programs that agree exit with 0" with scenarios {
  in_office(flocking_clerks, () => {
    result = run_command("-n 3 7 8")
    expect result.exit_code == 0
    expect result.stdout.contains("  archive[8]: writer, open in 3 of 3 samples, locking in 3\n")
  })
}

test "an incompatible pair exits with 1" with scenarios {
  in_office(flocking_clerks, () => {
    open(8, 3, "reg", [write_range("0 EOF")])
    result = run_command("-n 3 7 fees=8")
    expect result.exit_code == 1
    expect result.stdout.contains("INCOMPATIBLE intake[7] and fees[8]: flock and fcntl")
  })
}

test "an unobserved writer exits with 3" with scenarios {
  in_office(flocking_clerks, () => {
    open(8, 3, "reg")
    result = run_command("-n 5 7 8")
    expect result.exit_code == 3
    expect result.stdout.contains("UNOBSERVED archive[8]: never seen locking in 5 samples\n")
  })
}

test "a process that's given twice isn't compared with itself" with scenarios {
  in_office(flocking_clerks, () => {
    expect run_command("-n 1 7 7").stdout == """
      intake[7] was never seen using a reported file in 1 sample.
      1 process, 0 files, 0 incompatible pairs, 0 unobserved writers.

      """
  })
}

test "a process that's given twice has the last NAME that it was given" with scenarios {
  in_office(flocking_clerks, () => {
    (arguments, name) = each(("intake=8 fees=8", "fees"), ("intake=8 8", "intake"))
    result = check(arguments)
    expect result.exit_code == 0
    expect body(result.stdout) == """
        {name}[8]: writer, open in 3 of 3 samples, locking in 3
          exclusive flock on the file

      1 process, 1 file, 0 incompatible pairs, 0 unobserved writers.

      """
  })
}

fn samples_in(note: Str, name: Str) -> Int {
  count = note.strip_prefix("{name} exited after ")?.strip_suffix(" samples.")
  count?.to_int() else panic("the note should say when that process exited")
}

test "the watch ends as the last process exits, and their notes are in the order given"
    with scenarios {
  in_office(idle_clerks, () => {
    tool = start_command("-n 1000000 --file /office/reg 7 8")
    for pid in [8, 7] {
      open(pid, 3, "reg", [write_flock])
      wait(500ms)
      end(pid)
    }

    expect tool.wait_for_exit(1s) == 0
    printed = tool.stdout()
    notes = printed.lines().filter(line => line.contains("exited after"))
    expect notes.size == 2
    expect samples_in(notes[0], "intake[7]") > samples_in(notes[1], "archive[8]")
  })
}

test "a process's samples end when it does, even if its pid is reused" with scenarios {
  in_office(flocking_clerks, () => {
    open(8, 3, "reg")
    tool = start_command("-n 3 -i 10s 7 8")
    wait(1s)
    set_stat(8, start_time: 200)
    open(8, 3, "reg", [write_flock])

    expect tool.wait_for_exit(1m) == 3
    expect tool.stdout().contains("UNOBSERVED archive[8]: never seen locking in 1 sample\n")
    expect tool.stdout().contains("archive[8] exited after 1 sample.\n")
    expect tool.stdout().contains("intake[7]: writer, open in 3 of 3 samples")
  })
}

test "Ctrl-C reports what has been seen so far" with scenarios {
  in_office(flocking_clerks, () => {
    tool = start_command("-i 10s 7 8")
    wait(1s)
    tool.signal(:int)
    expect tool.wait_for_exit(1s) == 0
    expect tool.stdout().contains("open in 1 of 1 sample,")
  })
}

test "a bad command line exits with 2" with scenarios {
  in_office(flocking_clerks, () => {
    expect run_command("7 9") == refusal("can't watch process 9: it isn't running")
    expect run_command("7 fees") == refusal("expected PID or NAME=PID, but got \"fees\"")
    for arguments in ["", "0", "=7", "-n 0 7 8", "--interval=-1s 7 8"] {
      expect run_command(arguments).exit_code == 2
    }
  })
}

test "an uncertain pair exits with 3" with scenarios {
  in_office(flocking_clerks, () => {
    for name in ["a.lock", "b.lock"] { create(name) }
    for pid in [7, 8] {
      open(pid, 3, "reg")
      open(pid, 4, "a.lock", [write_flock])
    }

    open(8, 5, "b.lock", [write_flock])
    result = run_command("-n 1 7 8")
    expect result.exit_code == 3
    expect result.stdout.contains("UNCERTAIN intake[7] and archive[8]")
  })
}

test "--file limits the report, and a file that nobody opened isn't cleared" with scenarios {
  in_office(flocking_clerks, () => {
    create("index")
    result = run_command("-n 1 --file /office/index 7 8")
    expect result.exit_code == 3
    expect result.stdout.contains("No process was seen to have it open.")
    expect not result.stdout.contains("reg")
    expect run_command("--file /none 7") == refusal("\"/none\": no such file or folder")
  })
}

test "--lock-file names a lock file that doesn't look like one" with scenarios {
  in_office(flocking_clerks, () => {
    create("index")
    for pid in [7, 8] { open(pid, 4, "index") }
    expect run_command("-n 1 7 8").exit_code == 3
    expect run_command("-n 1 --lock-file /office/reg 7 8").exit_code == 0
  })
}

const intake_records: List<Text> = ["0 9", "20 29", "40 49"]
const archive_records: List<Text> = ["60 69", "80 89", "100 109"]

fn lock_records(pid: Int, records: [Text]) {
  open(pid, 3, "reg", records.map(record => write_range(record)))
}

test "programs that lock a record at a time are uncertain" with scenarios {
  in_office(flocking_clerks, () => {
    lock_records(7, intake_records)
    lock_records(8, archive_records)
    result = run_command("-n 3 7 8")
    expect result.exit_code == 3
    expect result.stdout.ends_with("""
        UNCERTAIN intake[7] and archive[8]: both lock a record at a time, and no two of their locks were seen to conflict

      2 processes, 1 file, 0 incompatible pairs, 0 unobserved writers.

      """)
  })
}

test "two ranges don't show that a program locks a record at a time" with scenarios {
  in_office(flocking_clerks, () => {
    lock_records(7, intake_records)
    lock_records(8, archive_records[..2])
    result = run_command("-n 3 7 8")
    expect result.exit_code == 1
    expect result.stdout.contains(
      "INCOMPATIBLE intake[7] and archive[8]: their byte ranges never overlap\n"
    )
  })
}

test "record locks that are all shared are incompatible" with scenarios {
  in_office(flocking_clerks, () => {
    open(7, 3, "reg", intake_records.map(record => read_range(record)))
    open(8, 3, "reg", archive_records.map(record => read_range(record)))
    result = run_command("-n 3 7 8")
    expect result.exit_code == 1
    expect result.stdout.contains("INCOMPATIBLE intake[7] and archive[8]")
  })
}

test "the advice keeps both programs that lock a record at a time" with scenarios {
  in_office(flocking_clerks, () => {
    lock_records(7, intake_records)
    lock_records(8, archive_records)
    start_process(9, "fees")
    open(9, 3, "reg", [write_flock])
    result = run_command("-n 3 7 8 9")
    expect result.exit_code == 1
    expect result.stdout.ends_with("""
        UNCERTAIN intake[7] and archive[8]: both lock a record at a time, and no two of their locks were seen to conflict
        INCOMPATIBLE intake[7] and fees[9]: flock and fcntl locks ignore each other
        INCOMPATIBLE archive[8] and fees[9]: flock and fcntl locks ignore each other
        ADVICE exclusive fcntl on the file
          change 1 program: fees[9]
          keep 2 programs: intake[7], archive[8]

      3 processes, 1 file, 2 incompatible pairs, 0 unobserved writers.

      """)
  })
}

test "seeing no file open isn't all clear" with scenarios {
  in_office(flocking_clerks, () => {
    for pid in [7, 8] { close(pid, 3) }
    expect run_command("-n 3 7 8") == CommandResult {
      exit_code: 3,
      stdout: """
        intake[7] was never seen using a reported file in 3 samples.
        archive[8] was never seen using a reported file in 3 samples.
        2 processes, 0 files, 0 incompatible pairs, 0 unobserved writers.

        """,
    }
  })
}

test "a process that wasn't seen with the --file open isn't cleared" with scenarios {
  in_office(flocking_clerks, () => {
    close(8, 3)
    result = run_command("-n 3 --file /office/reg 7 8")
    expect result.exit_code == 3
    expect result.stdout.ends_with("""
          exclusive flock on the file

      archive[8] was never seen using a reported file in 3 samples.
      2 processes, 1 file, 0 incompatible pairs, 0 unobserved writers.

      """)
  })
}

test "an unseen process's line follows its other notes, and an incompatible pair still gives 1"
    with scenarios {
  in_office(flocking_clerks, () => {
    open(8, 3, "reg", [write_range("0 EOF")])
    start_process(9, "fees")
    tool = start_command("-n 3 -i 10s 7 8 9")
    wait(1s)
    set_stat(9, start_time: 200)

    expect tool.wait_for_exit(1m) == 1
    expect tool.stdout().ends_with("""
      fees[9] exited after 1 sample.
      fees[9] was never seen using a reported file in 1 sample.
      3 processes, 1 file, 1 incompatible pair, 0 unobserved writers.

      """)
  })
}

// Starts report[9], which has the register open read-only under a shared flock.
fn start_reader() {
  start_process(9, "report")
  open(9, 3, "reg", [read_flock], flags: "00")
}

test "a reader is told when a shared lock is enough" with scenarios {
  in_office(flocking_clerks, () => {
    open(7, 3, "reg", [write_range("0 EOF")])
    start_reader()
    result = run_command("-n 3 7 9")
    expect result.exit_code == 1
    expect result.stdout.contains("""
        ADVICE exclusive fcntl on the file
          change 1 program: report[9]
          shared is enough for 1 program: report[9]
          keep 1 program: intake[7]

      """)
  })
}

test "a reader is told when it needs write access" with scenarios {
  in_office(flocking_clerks, () => {
    open(7, 3, "reg", [read_range("0 EOF")])
    start_reader()
    result = run_command("-n 3 7 9")
    expect result.exit_code == 1
    expect result.stdout.contains("""
        ADVICE exclusive fcntl on the file
          change 1 program: report[9]
          needs write access for 1 program: report[9]
          keep 1 program: intake[7]

      """)
  })
}

// intake[7], archive[8] and fees[9] write the register under an flock on reg.sem, which is empty.
// report[10] and audit[11] read it under a shared flock on the register itself.
fn clerks_with_semaphore() {
  idle_clerks()
  create("reg.sem", "")
  start_process(9, "fees")
  for pid in [7, 8, 9] {
    open(pid, 3, "reg")
    open(pid, 4, "reg.sem", [write_flock])
  }

  start_process(10, "report")
  start_process(11, "audit")
  for pid in [10, 11] { open(pid, 3, "reg", [read_flock], flags: "00") }
}

test "readers may share an empty lock file as advised, though they open it for writing"
    with scenarios {
  in_office(clerks_with_semaphore, () => {
    advised = run_command("-n 3 7 8 9 10 11").stdout
    expect advised.contains("ADVICE exclusive flock on lock file /office/reg.sem")
    expect advised.contains("shared is enough for 2 programs: report[10], audit[11]\n")

    for pid in [10, 11] {
      open(pid, 3, "reg", flags: "00")
      open(pid, 4, "reg.sem", [read_flock])
    }

    result = run_command("-n 3 7 8 9 10 11")
    expect result.exit_code == 0
    expect result.stdout.ends_with("2 files, 0 incompatible pairs, 0 unobserved writers.\n")

    // If it's said to hold data, then they're its writers.
    expect run_command("-n 3 --file /office/reg.sem 7 8 9 10 11").exit_code == 1
  })
}
