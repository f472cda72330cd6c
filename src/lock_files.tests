// Whole watches of offices that use lock files, from the samples to the report and the exit code.
import ./conclusion { conclude }
import ./fixtures { flock, lock_a, opened, register, survey_over_time }
import ./locks { Lock }
import ./programs { Program }
import ./report
import ./samples { Descriptor }
import ./survey { Survey }

// One process's samples.
type Looks = List<List<Descriptor>>

fn looks(descriptors: fn(Int) -> List<Descriptor>) -> Looks { List.filled_by(100, descriptors) }

// An empty file with that lock on it.
fn holding(lock: Lock, name: Str) -> Descriptor {
  Descriptor { ..opened(lock.file, [lock]), name: "/office/{name}" }
}

const names: List<Text> = ["intake", "archive", "fees"]

// As with `--file reg`.
fn watch(processes: [Looks]) -> Survey {
  var seen = survey_over_time(processes)
  seen.catalog.declare(register, "/office/reg", :holds_data)
  for at, edit subject in seen.subjects { subject.program = Program { name: names[at] } }
  seen
}

// `section` is what's printed below the register's heading.
data Result { exit_code: u8, section: Text }

fn result_of(seen: Survey) -> Result {
  concluded = conclude(seen, Set.of([register]))
  lines = report.render(seen, concluded.findings).lines().filter(line => line.starts_with("  "))
  Result {
    exit_code: concluded.outcome.exit_code,
    section: lines.map(line => "{line[2..]}").join("\n"),
  }
}

// It has the register open throughout, and flocks an empty file in its first few samples.
fn spooling(times: Int, name: Str = "spool") -> Looks {
  looks(round => {
    if round >= times { return [opened(register)] }
    [opened(register), holding(flock(lock_a), name)]
  })
}

test "a guessed lock file that's seldom held doesn't clear a pair" {
  expect result_of(watch([spooling(10), spooling(10)])) == Result {
    exit_code: 3,
    section: """
      intake[1]: writer, open in 100 of 100 samples, locking in 10
        exclusive flock on lock file /office/spool (device 1, inode 11)
      archive[2]: writer, open in 100 of 100 samples, locking in 10
        exclusive flock on lock file /office/spool (device 1, inode 11)
      UNCERTAIN intake[1] and archive[2]: only a guessed lock file keeps them apart, and it isn't always held; if it's the right one, name it with --lock-file
      """,
  }
}

test "a lock file that's declared, or named like one, clears a pair however seldom it's held" {
  var declared = watch([spooling(10), spooling(10)])
  declared.catalog.declare(lock_a, "/office/spool", :lock_file)
  named = watch([spooling(10, "spool.lock"), spooling(10, "spool.lock")])
  result = result_of(each(declared, named))
  expect result.exit_code == 0 and not result.section.contains("UNCERTAIN")
}

test "both have to hold a guessed lock file in nine samples of ten" {
  expect result_of(watch([spooling(90), spooling(90)])).exit_code == 0
  result = result_of(watch([spooling(100), spooling(89)]))
  expect result.exit_code == 3
  expect result.section.contains("UNCERTAIN intake[1] and archive[2]: only a guessed lock file")
}
