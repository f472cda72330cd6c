// These tests run the real main on a fake /proc, whose process moves on in the middle of a sample.
import io
import random
import server/scenarios { wait }
import ./fake_proc {
  close, create, lock_line, open, set_own_pid, start_process, write_flock, write_range,
}
import ./office { idle_clerks, in_office, watch_while }

// intake[7] keeps a log open as this descriptor, where the tool can be held up.
const pause = 5

fn hold_up(path: Text?) {
  scenarios.main_host().edit_disk(disk => { _ = disk.stall(path) })
}

// archive[8] writes the register under office.lock. The tool's first sample will stop at `pause`.
fn clerks_with_pause() {
  for name in ["fees", "log", "office.lock", "fees.lock"] { create(name) }
  idle_clerks()
  open(7, pause, "log")
  open(8, 3, "office.lock", [write_flock])
  open(8, 4, "reg")
  hold_up("/proc/7/fdinfo/{pause}")
}

// `move_on` happens when the first sample has read just intake's descriptors below `pause`.
fn at_pause(move_on: fn()) {
  wait(1s)
  move_on()
  hold_up(none)
}

test "a lock file that's let go before the register is opened doesn't count" with scenarios {
  in_office(clerks_with_pause, () => {
    open(7, 3, "office.lock", [write_flock])
    open(7, 6, "fees")
    result = watch_while("-n 3 --file /office/reg 7 8", () => at_pause(() => {
      close(7, 3)
      open(7, 6, "reg")
    }))

    expect result.stdout.contains("intake[7]: writer, open in 3 of 3 samples, locking in 0\n")
    expect result.stdout.contains("UNOBSERVED intake[7]") and result.exit_code == 3
  })
}

test "another file's lock file doesn't spoil a correct program" with scenarios {
  in_office(clerks_with_pause, () => {
    open(7, 3, "fees.lock", [write_flock])
    open(7, 6, "fees")
    result = watch_while("-n 3 --file /office/reg 7 8", () => at_pause(() => {
      open(7, 3, "office.lock", [write_flock])
      open(7, 6, "reg")
    }))

    expect not result.stdout.contains("fees.lock") and result.exit_code == 0
  })
}

test "a run that closes the register as it's found isn't taken for one that never locks"
    with scenarios {
  in_office(clerks_with_pause, () => {
    start_process(1, "init", parent: 0)
    set_own_pid(99)
    open(7, 3, "reg")
    open(7, 6, "office.lock", [write_flock])
    result = watch_while("-n 3 --file /office/reg --under 1", () => at_pause(() => close(7, 3)))
    expect result.exit_code == 0 and not result.stdout.contains("intake")
  })
}

// A lock that intake may take, and how the report would list it.
data Wanted { file: Text, lock: (Text, Text), line: Text }

const possible_locks: List<Wanted> = [
  Wanted { file: "office.lock", lock: write_flock, line: "flock on lock file /office/office.lock" },
  Wanted {
    file: "fees.lock",
    lock: write_range("0 0"),
    line: "0-0 of lock file /office/fees.lock",
  },
  Wanted {
    file: "fees.lock",
    lock: write_range("1 1"),
    line: "1-1 of lock file /office/fees.lock",
  },
  Wanted { file: "spool", lock: write_flock, line: "flock on lock file /office/spool" },
]

// All that intake has at one moment. Its descriptors are on either side of `pause`.
data Step { has_register: Bool, wanted: Wanted?, is_waiting: Bool, is_register_first: Bool }

fn random_step(edit rng: random.Rng) -> Step {
  Step {
    has_register: rng.below(2) == 0,
    wanted: possible_locks.get(rng.below(possible_locks.size + 1)),
    is_waiting: rng.below(3) == 0,
    is_register_first: rng.below(2) == 0,
  }
}

fn Step.begin(self) {
  (data_at, lock_at) = if @is_register_first { (3, 6) } else { (6, 3) }
  open(7, data_at, if @has_register { "reg" } else { "fees" })
  open(7, lock_at, "office.lock")
  io.save("/proc/locks", "")

  wanted = @wanted else return
  lock: (Str, Str) = (wanted.lock.0, wanted.lock.1)
  if @is_waiting {
    open(7, lock_at, wanted.file)
    io.save("/proc/locks", "1: -> {lock_line(lock, 7, wanted.file)}")
  } else {
    open(7, lock_at, wanted.file, [lock])
  }
}

test "a lock is listed only if some step had it with the register open, and is if the last did"
    with scenarios {
  var rng = random.new(each(0..200))
  steps = List.filled_by(2, _ => random_step(edit rng))
  options = if rng.below(2) == 0 { "--file /office/reg" } else { "" }
  in_office(clerks_with_pause, () => {
    create("spool", "")
    steps[0].begin()
    report = watch_while("-n 3 {options} 7 8", () => at_pause(() => steps[1].begin())).stdout
    section = report.cut_text("/office/reg (").1 else ""
    of_intake = section.cut_text("  archive[8]").0
    for wanted in possible_locks {
      covers = steps.map(step => step.has_register and step.wanted == wanted)
      expect if of_intake.contains(wanted.line) { covers.has(true) } else { not covers[1] }
    }
  })
}
