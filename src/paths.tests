// These tests run the real main on a fake /proc, with a lock file that has more than one path.
import file_details
import io
import server/scenarios { wait }
import ./fake_proc { close, create, open, write_flock }
import ./office { idle_clerks, in_office, watch_while }

fn clerks_and_lock_file() {
  create("a.lock", "")
  idle_clerks()
}

const both_clerks = "-n 30 -i 1s --file /office/reg 7 8"

fn write_under(pid: Int, lock_file: Str) {
  open(pid, 3, lock_file, [write_flock])
  open(pid, 4, "reg")
  wait(5s)
  for number in [4, 3] { close(pid, number) }
}

// intake writes the register under a.lock, and then archive does under b.lock.
fn take_turns(between: fn() fails io.Error) {
  write_under(7, "a.lock")
  between()
  write_under(8, "b.lock")
}

fn rename() { io.rename("/office/a.lock", "/office/b.lock") }

fn hard_link() {
  file_details.make_hard_link("/office/a.lock", "/office/b.lock")
}

fn symlink() {
  file_details.make_symlink("/office/a.lock", "/office/b.lock")
}

test "lock files with one inode and different paths don't clear a pair" with scenarios {
  in_office(clerks_and_lock_file, () => {
    result = watch_while(both_clerks, () => take_turns(rename))
    lines = result.stdout.lines()
    expect result.exit_code == 3 and not result.stdout.contains("ADVICE")
    expect lines[2].starts_with("    exclusive flock on lock file /office/a.lock (")
    expect lines[4].starts_with("    exclusive flock on lock file /office/b.lock (")
    expect lines[5]
      == "  UNCERTAIN intake[7] and archive[8]: their lock files have one inode but different paths, so they may be different files"
  })
}

test "a link to a lock file, or a --lock-file that's renamed, still does" with scenarios {
  in_office(clerks_and_lock_file, () => {
    result = match each(0..3) {
      0 => watch_while(both_clerks, () => take_turns(hard_link))
      1 => watch_while(both_clerks, () => take_turns(symlink))
      else => watch_while("--lock-file /office/a.lock {both_clerks}", () => take_turns(rename))
    }

    expect result.exit_code == 0
  })
}
