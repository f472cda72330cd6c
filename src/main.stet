// lockcheck finds programs that share a file, but whose locks can't exclude each other.
import cli
import io
import system
import ./catalog { Catalog, Role }
import ./conclusion { conclude }
import ./findings
import ./keep
import ./locks { Pid }
import ./procfs
import ./report
import ./watch { NamedFile, Plan, Target }

// Watches running processes, and reports those that share a file but whose locks can't exclude
// each other. Write a process as NAME=PID to say which program it runs.
//
// Exits with 0 if nothing is wrong, 1 for an incompatible pair, 2 for an error, and 3 if it
// couldn't tell.
data Options {
  processes: List<Text>,
  under: List<Text>,           // watch whatever opens a --file under this process
  samples: SampleCount = 200,  // how many times to look at each process
  interval: Interval = 25ms,   // the average pause between samples
  files: List<cli.File>,       // report on just this file
  lock_files: List<cli.File>,  // treat this as a lock file
  keep: List<ProgramName>,     // never advise changing the program with this name
}
  where processes.size > 0 or under.size > 0, "too few arguments for PID...: expected at least 1",
    under.size == 0 or files.size > 0, "--under needs a --file"

type ProgramName = Text where it.size > 0, "can't be empty"
type SampleCount = Int where it >= 1
type Interval = Duration where it >= 0s, "can't be negative"

Options is cli.Cli {
  processes as "PID",
  under as "--under PID",
  samples as "-n --samples",
  interval as "-i --interval",
  files as "-f --file FILE",
  lock_files as "-l --lock-file FILE",
  keep as "--keep NAME"
}

const error_code: u8 = 2

data NotAProcess { word: Text }

fn parse_target(word: Str) -> Target? {
  (before, after) = word.cut_last('=')
  pid = try Pid.of(try (after else word).parse_digits(10))
  if after is none { return Target { pid, program_name: none } }
  if before.is_empty() { none } else { Target { pid, program_name: before } }
}

// A process that's given twice is watched once, or it would be compared with itself.
fn parse_targets(words: [Text]) -> List<Target> {
  var targets = Map<Pid, Target>()
  for word in words {
    target = parse_target(word) else fail NotAProcess { word }
    if target.program_name is not none or not targets.has(target.pid) {
      targets[target.pid] = target
    }
  }

  targets.values()
}

fn declare(edit declared: Catalog, paths: [cli.File], role: Role) -> List<NamedFile> {
  var files = List<NamedFile>()
  for path in paths {
    (file, name) = procfs.locate(path.path())
    declared.declare(file, name, role)
    files.push(NamedFile { name: path.text(), path: path.path(), file })
  }

  files
}

fn run(options: Options) -> findings.Outcome {
  var declared = Catalog()
  chosen_names = declare(edit declared, options.files, :holds_data)
  chosen = Set.of(chosen_names.map(each => each.file))
  _ = declare(edit declared, options.lock_files, :lock_file)

  targets = parse_targets(options.processes)
  search = watch.plan_search(parse_targets(options.under), chosen)
  plan = Plan {
    targets,
    search,
    chosen,
    chosen_names,
    sample_count: options.samples,
    interval: options.interval,
  }

  seen = watch.run(plan, declared)
  concluded = conclude(seen, chosen, keep.programs_named(options.keep, seen.subjects))
  unmatched = keep.unmatched(options.keep, seen.subjects)
  io.write_stdout(report.render(seen, concluded.findings, unmatched))
  concluded.outcome
}

fn main() -> u8 {
  // It only reads files, and never starts or signals a process.
  claim never uses files except [files.read]
  claim never uses programs

  options = cli.read<Options>("lockcheck") catch e { return cli.report(e) }
  outcome = run(options) catch e {
    message = match e {
      NotAProcess(bad) => "expected PID or NAME=PID, but got \"{bad.word}\""
      watch.CannotWatch(refused) => "can't watch process {refused.pid}: {refused.why}"
      else => "{e}"
    }

    return io.report(error_code, "lockcheck: {system.unquoted_line(message)}")
  }

  outcome.exit_code
}
