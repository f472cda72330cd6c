// Helpers for the tests of whole watches, from the samples to the report and the exit code.
import ./conclusion { conclude }
import ./findings { Finding }
import ./fixtures { register }
import ./report
import ./survey { Survey }

pub fn on_register(seen: Survey) -> Finding { conclude(seen, Set.of([register])).findings[0] }

// `text` is what's printed below the register's heading.
pub data Result { exit_code: u8, text: Text }

pub fn result_of(seen: Survey) -> Result {
  concluded = conclude(seen, Set.of([register]))
  lines = report.render(seen, concluded.findings).lines()
  Result { exit_code: concluded.outcome.exit_code, text: lines[1..].join("\n") }
}

// Just the register's section, without its indent.
pub fn Result.section(self) -> Text {
  @text.lines().filter_map(line => line.strip_prefix("  ")).join("\n")
}

pub fn Result.pair_lines(self) -> List<Text> {
  @text.lines()
    .filter(line => line.starts_with("  INCOMPATIBLE") or line.starts_with("  UNCERTAIN"))
    .map(line => "{line.trim()}")
}

pub fn is_advice(line: Str) -> Bool {
  starts = ["  ADVICE ", "    change ", "    shared is ", "    needs ", "    keep ", "  No advice"]
  starts.any(start => line.starts_with(start))
}

pub fn without_advice(text: Str) -> Text {
  text.lines().filter(line => not is_advice(line)).join("\n")
}

pub const afresh =
  "both make their lock file afresh, and no two of their locks were seen to conflict"
