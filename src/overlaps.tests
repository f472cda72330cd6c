// These tests run the real main on a fake /proc, whose process moves on in the middle of a sample.
import server/scenarios { CommandResult, start_command, wait }
import ./fake_proc { close, create, open, start_process, write_flock }
import ./main

// intake[7] keeps a log open as this descriptor, where the tool can be held up.
const pause = 5

// archive[8] writes the register under office.lock.
fn in_office(scene: fn()) {
  scenarios.run(main.main, autostart: false, () => scenarios.main_host().run_function(() => {
    for name in ["reg", "fees", "log", "office.lock", "fees.lock"] { create(name) }
    start_process(7, "intake")
    open(7, pause, "log")
    start_process(8, "archive")
    open(8, 3, "office.lock", [write_flock])
    open(8, 4, "reg")
    scene()
  }))
}

fn hold_up(path: Text?) {
  scenarios.main_host().edit_disk(disk => { _ = disk.stall(path) })
}

// `move_on` happens when the first sample has read just intake's descriptors below `pause`.
fn watch_across(arguments: Str, move_on: fn()) -> CommandResult {
  hold_up("/proc/7/fdinfo/{pause}")
  tool = start_command(arguments)
  wait(1s)
  move_on()
  hold_up(none)
  exit_code = tool.wait_for_exit(1m) else panic("the watch is short")
  CommandResult { exit_code, stdout: tool.stdout() }
}

test "a lock file that's let go before the register is opened doesn't count" with scenarios {
  in_office(() => {
    open(7, 3, "office.lock", [write_flock])
    open(7, 6, "fees")
    result = watch_across("-n 3 --file /office/reg 7 8", () => {
      close(7, 3)
      open(7, 6, "reg")
    })

    expect result.stdout.contains("intake[7]: writer, open in 3 of 3 samples, locking in 0\n")
    expect result.stdout.contains("UNOBSERVED intake[7]") and result.exit_code == 3
  })
}

test "another file's lock file doesn't spoil a correct program" with scenarios {
  in_office(() => {
    open(7, 3, "fees.lock", [write_flock])
    open(7, 6, "fees")
    result = watch_across("-n 3 --file /office/reg 7 8", () => {
      open(7, 3, "office.lock", [write_flock])
      open(7, 6, "reg")
    })

    expect not result.stdout.contains("fees.lock") and result.exit_code == 0
  })
}
