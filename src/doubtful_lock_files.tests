// Lock files that are seen with one inode but different paths, and so may be different files.
import file_details
import io
import random
import server/scenarios
import ./fake_proc { create }
import ./fixtures { fcntl, flock, lock_a, lock_b, opened, register }
import ./locks { FileId, Lock }
import ./office { idle_clerks, in_office, watch_while, write_under }
import ./samples { Descriptor, Sample }
import ./watches { Looks, keeps_apart, result_of, watch }

const two_paths =
  "their lock files have one inode but different paths, so they may be different files"

fn clerks_and_lock_file() {
  create("a.lock", "")
  idle_clerks()
}

const both_clerks = "-n 30 -i 1s --file /office/reg 7 8"

// intake writes the register under a.lock, and then archive does under b.lock.
fn take_turns(between: fn() fails io.Error) {
  write_under(7, "a.lock")
  between()
  write_under(8, "b.lock")
}

fn rename() { io.rename("/office/a.lock", "/office/b.lock") }

fn hard_link() {
  file_details.make_hard_link("/office/a.lock", "/office/b.lock")
}

fn symlink() {
  file_details.make_symlink("/office/a.lock", "/office/b.lock")
}

test "lock files with one inode and different paths don't clear a pair" with scenarios {
  in_office(clerks_and_lock_file, () => {
    result = watch_while(both_clerks, () => take_turns(rename))
    lines = result.stdout.lines()
    expect result.exit_code == 3 and not result.stdout.contains("ADVICE")
    expect lines[2].starts_with("    exclusive flock on lock file /office/a.lock (")
    expect lines[4].starts_with("    exclusive flock on lock file /office/b.lock (")
    expect lines[5] == "  UNCERTAIN intake[7] and archive[8]: {two_paths}"
  })
}

test "a link to a lock file, or a --lock-file that's renamed, still does" with scenarios {
  in_office(clerks_and_lock_file, () => {
    result = match each(0..3) {
      0 => watch_while(both_clerks, () => take_turns(hard_link))
      1 => watch_while(both_clerks, () => take_turns(symlink))
      else => watch_while("--lock-file /office/a.lock {both_clerks}", () => take_turns(rename))
    }

    expect result.exit_code == 0
  })
}

// It writes the register, mostly under lock files that it mostly has by one path, and seldom locks
// the register too. A lock file may have been removed, or be open but not locked.
fn random_turns(edit rng: random.Rng) -> Looks {
  paths: List<Text?> = ["/office/a.lock", "/office/b.lock", "/office/reg.sem", none]
  usual = rng.below(paths.size)
  own: List<Lock> = if rng.below(5) == 0 { [flock()] } else { [] }
  List.filled_by(1 + rng.below(4), _ => {
    used = [lock_a, lock_b].filter(_ => rng.below(3) > 0)
    [opened(register, own)] + used.map(file => {
      held: List<Lock> = match rng.below(8) {
        0 => []
        1 => [flock(file, :shared)]
        2 => [fcntl(0, 9, file: file)]
        else => [flock(file)]
      }

      name = paths[if rng.below(4) == 0 { rng.below(paths.size) } else { usual }]
      Descriptor { ..opened(file, held), name }
    })
  })
}

// The path of each sample that shows it locked. A removed file has the path that it had.
fn paths_locked_by(samples: Looks, file: FileId) -> List<Text> {
  uses = samples.flat_map(sample => sample.filter(each => each.file == file))
  List
    .filled_by(uses.size, at => at)
    .filter(at => not uses[at].locks.is_empty())
    .filter_map(at => uses[..at + 1].filter_map(each => each.name).last())
}

test "a pair is doubted just when it rests on lock files that the two never locked by one path" {
  var doubted = 0, passed = 0
  for seed in 0..5000 {
    var rng = random.new(seed)
    [a, b] = List.filled_by(2, _ => random_turns(edit rng)) else panic("there are two")
    var seen = watch([a, b])
    is_linked = rng.below(4) == 0
    seen.catalog.record(Sample {
      descriptors: [Descriptor { ..opened(lock_b), has_links: is_linked }],
    })

    is_declared = rng.below(4) == 0
    if is_declared { seen.catalog.declare(lock_a, "/office/a.lock", :lock_file) }
    result = result_of(seen)

    apart_by = [register, lock_a, lock_b].filter(file => keeps_apart(file, a, b))
    is_doubted = not apart_by.is_empty() and apart_by.all(file => {
      ours = paths_locked_by(a, file)
      theirs = paths_locked_by(b, file)
      file != register
        and not (is_declared and file == lock_a)
        and not (is_linked and file == lock_b)
        and not ours.is_empty()
        and not theirs.is_empty()
        and not ours.any(path => theirs.has(path))
    })

    expect not is_doubted or result.exit_code != 0
    if result.exit_code == 0 { passed += 1 }

    // Beside a lock on the register, a lock file may not count at all.
    if a[0][0].locks.size != b[0][0].locks.size { continue }
    expect result.section().contains(two_paths) == is_doubted
    expect apart_by.is_empty() or result.exit_code != 1
    if is_doubted { doubted += 1 }
  }

  expect doubted >= 300 and passed >= 300
}

test "each process's lock files are shown by the path that it locked them by most often" {
  for seed in 0..1000 {
    var rng = random.new(seed)
    processes = List.filled_by(2, _ => random_turns(edit rng))
    (first, second) = result_of(watch(processes)).section().cut_text("\narchive[2]")
    for at, text in [first, (second else "").cut_text("ADVICE").0] {
      for file in [lock_a, lock_b] {
        paths = paths_locked_by(processes[at], file)
        most = paths.map(path => paths.count(each => each == path)).max() else continue
        for line in text.lines().filter(line => line.ends_with("inode {file.inode})")) {
          expect paths.any(
            path => line.contains(path) and paths.count(each => each == path) == most
          )
        }
      }
    }
  }
}
