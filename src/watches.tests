// Helpers for the tests of whole watches, from the samples to the report and the exit code.
import ./closer_look { CloserLooks, HeldWhileOpen }
import ./conclusion { conclude }
import ./findings { Finding }
import ./fixtures { opened, register, survey_of, survey_over_time }
import ./locks { FileId, Lock }
import ./programs { Program }
import ./report
import ./samples { Descriptor, Sample }
import ./survey { Survey }

// One process's samples.
pub type Looks = List<List<Descriptor>>

pub fn looks(descriptors: fn(Int) -> List<Descriptor>) -> Looks { List.filled_by(100, descriptors) }

// An empty file with that lock on it.
pub fn holding(lock: Lock, name: Str) -> Descriptor {
  Descriptor { ..opened(lock.file, [lock]), name: "/office/{name}" }
}

pub const clerk_names: List<Text> = ["intake", "archive", "fees"]

// As with `--file reg`.
pub fn watch(processes: [Looks]) -> Survey {
  var seen = survey_over_time(processes)
  seen.catalog.declare(register, "/office/reg", :holds_data)
  for at, edit subject in seen.subjects { subject.program = Program { name: clerk_names[at] } }
  seen
}

// A closer look at that process found none of these locks with the register open.
pub fn rule_out(edit seen: Survey, subject: Size, held: [Lock]) {
  made = Set.of(held.map(lock => HeldWhileOpen { lock, file: register }))
  seen.record(subject, Sample { closer_looks: CloserLooks { made } })
}

pub fn on_register(seen: Survey) -> Finding { conclude(seen, Set.of([register])).findings[0] }

pub fn on_every_file(seen: Survey) -> List<Finding> { conclude(seen, Set()).findings }

pub fn report_of(processes: [List<Descriptor>]) -> Text {
  seen = survey_of(processes)
  report.render(seen, on_every_file(seen))
}

// `text` is what's printed below the register's heading.
pub data Result { exit_code: u8, text: Text }

pub fn result_of(seen: Survey) -> Result {
  concluded = conclude(seen, Set.of([register]))
  lines = report.render(seen, concluded.findings).lines()
  Result { exit_code: concluded.outcome.exit_code, text: lines[1..].join("\n") }
}

// Just the register's section, without its indent.
pub fn Result.section(self) -> Text {
  @text.lines().filter_map(line => line.strip_prefix("  ")).join("\n")
}

pub fn Result.pair_lines(self) -> List<Text> {
  @text.lines()
    .filter(line => line.starts_with("  INCOMPATIBLE") or line.starts_with("  UNCERTAIN"))
    .map(line => "{line.trim()}")
}

pub fn is_advice(line: Str) -> Bool {
  starts = ["  ADVICE ", "    change ", "    shared is ", "    needs ", "    keep ", "  No advice"]
  starts.any(start => line.starts_with(start))
}

pub fn without_advice(text: Str) -> Text {
  text.lines().filter(line => not is_advice(line)).join("\n")
}

pub const afresh =
  "both make their lock file afresh, and no two of their locks were seen to conflict"

// The locks on `file` in each of the samples that have the register open.
pub fn locks_while_open(samples: Looks, file: FileId) -> List<List<Lock>> {
  samples
    .filter(sample => sample.any(open => open.file == register))
    .map(sample => sample.flat_map(open => open.locks).filter(lock => lock.file == file))
}

pub fn keeps_apart(file: FileId, a: Looks, b: Looks) -> Bool {
  theirs = locks_while_open(b, file).flat_map(locks => locks)
  locks_while_open(a, file).any(ours => ours.any(x => theirs.any(y => x.conflicts_with(y))))
}
