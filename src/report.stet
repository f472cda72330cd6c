// Words the findings.
import printf
import ./advice { Advice }
import ./afresh { min_series_size }
import ./catalog { Catalog }
import ./entries { Entry, between_entries, entries_of, entry_positions }
import ./findings { Finding, Pair }
import ./locks { ByteRange, FileId, Lock, Pid, end_of_file, whole_file }
import ./paths { most_used }
import ./programs { Program }
import ./survey { Subject, Survey }
import ./verdicts { Cause, Doubt, Verdict }

// A program that locks a record at a time may be seen with thousands of ranges.
const max_ranges_shown = 5

// `unmatched` has the names from --keep that no watched program has.
pub fn render(seen: Survey, found: [Finding], unmatched: [Text] = []) -> Text {
  // Other users choose the names of files and programs, which could forge a line of the report.
  report_lines(seen, found, unmatched)
    .map(line => printf.replace_control_chars(line) + "\n")
    .join("")
}

// What's printed for one file, and what it adds to the last line.
data Section { lines: List<Text>, incompatible_pairs: Int, unobserved_writers: Int }

fn report_lines(seen: Survey, found: [Finding], unmatched: [Text]) -> List<Text> {
  claim every finding in found {
    every line in section_for(finding, seen.catalog).lines { result.has(line) }
  }

  var lines = List<Text>(), pairs = 0, writers = 0
  for at, finding in found {
    invariant every done in found[..at] {
      every line in section_for(done, seen.catalog).lines { lines.has(line) }
    }

    section = section_for(finding, seen.catalog)
    pairs += section.incompatible_pairs
    writers += section.unobserved_writers
    lines += section.lines
    lines.push("")
  }

  lines += seen.subjects.flat_map(subject => subject_notes(subject, found))
  lines += search_notes(seen, found)
  lines += seen.replaced.map(
    name => "{name} was replaced during the watch, and the new file wasn't checked."
  )
  lines += unmatched.map(name => "--keep {name} matched no program.")
  lines.push(summary(seen.subjects.size, found.size, pairs, writers))
  lines
}

fn label(program: Program, pid: Pid) -> Text { "{program.name}[{pid}]" }

fn entry_name(entry: Entry) -> Text {
  if not entry.is_group() { return label(entry.program, entry.members[0].process.pid) }
  "{entry.program.name}[{process_count(entry.members.size)}]"
}

// `paths` has an entry's own paths for its lock files.
fn shown_path(file: FileId, catalog: Catalog, paths: Map<FileId, Text>) -> Text? {
  if paths.get(file) is some(path) { path } else { catalog.path(file) }
}

// A name isn't enough, since a lock file that's been replaced has the same one as its successor.
fn file_label(file: FileId, catalog: Catalog, paths: Map<FileId, Text> = Map()) -> Text {
  path = shown_path(file, catalog, paths) else "(deleted)"
  "{path} (device {file.device}, inode {u64.wrap(file.inode)})"
}

fn sample_count(count: Int) -> Text { count.with_noun("sample", "samples") }

fn process_count(count: Int) -> Text { count.with_noun("process", "processes") }

fn section_for(finding: Finding, catalog: Catalog) -> Section {
  spec shown = entries_of(finding.sharers)
  claim every pair in finding.pairs {
    result.lines.has(pair_line(between_entries(pair, entry_positions(finding.sharers)), shown))
  }

  claim every sharer in finding.unobserved {
    any entry in shown {
      entry.members.has(sharer) and result.lines.has(unobserved_line(entry))
    }
  }

  claim if finding.advice is some(advice) {
    every line in advice_lines(advice, finding.file, shown, catalog) { result.lines.has(line) }
  }

  file = finding.file
  entries = entries_of(finding.sharers)
  pairs = pair_lines(finding, entries)
  unobserved = entries.filter(entry => not entry.unobserved().is_empty())

  var lines: List<Text> = [file_label(file, catalog)]
  if entries.is_empty() { lines.push("  No process was seen to have it open.") }
  for entry in entries { lines += entry_lines(entry, file, catalog) }
  lines += pairs.keys()
  lines += unobserved.map(unobserved_line)
  if finding.advice is some(advice) {
    lines += advice_lines(advice, file, entries, catalog)
  } else if finding.incompatible_count() > 0 {
    lines.push("  No advice: no one lock would work without changing a --keep program.")
  }

  Section {
    lines,
    incompatible_pairs: pairs.count((_, verdict) => verdict is :incompatible(_)),
    unobserved_writers: unobserved.size,
  }
}

// There may be millions of pairs, so most of the repeats are dropped before they're worded.
fn pair_lines(finding: Finding, entries: [Entry]) -> Map<Text, Verdict> {
  claim every pair in finding.pairs {
    result.has(pair_line(between_entries(pair, entry_positions(finding.sharers)), entries))
  }

  positions = entry_positions(finding.sharers)
  var distinct = Set<Pair>()
  for pair in finding.pairs { distinct.add(between_entries(pair, positions)) }

  in_order = distinct.keys().sorted_by(pair => (pair.first, pair.second))
  Map.of(in_order, pair => (pair_line(pair, entries), pair.verdict))
}

fn unobserved_line(entry: Entry) -> Text {
  spec total = entry.unobserved().sum(sharer => sharer.samples_taken)
  spec noun = if total == 1 { " sample" } else { " samples" }
  claim if total >= 0 {
    result.bytes
      == "  UNOBSERVED {unobserved_name(entry)}: never seen locking in ".bytes
        + decimal_with_commas(total)
        + noun.bytes
  }

  taken = sample_count(entry.unobserved().sum(sharer => sharer.samples_taken))
  "  UNOBSERVED {unobserved_name(entry)}: never seen locking in {taken}"
}

fn unobserved_name(entry: Entry) -> Text {
  claim if entry.members is [only] { result == "{entry.program.name}[{only.process.pid}]" }

  if not entry.is_group() { return entry_name(entry) }
  some_of = entry.unobserved().size.with_commas()
  "{entry.program.name}[{some_of} of {process_count(entry.members.size)}]"
}

fn advice_lines(advice: Advice, file: FileId, entries: [Entry], catalog: Catalog) -> List<Text> {
  claim result.has("  ADVICE {describe_locks([advice.lock], file, catalog)}")
  claim result.has("    change {program_list(advice.to_change, entries)}")
  claim every line in result {
    if line.starts_with("    shared") {
      advice.is_shared_enough
        and line == "    shared is enough for {program_list(advice.readers, entries)}"
    }
  }

  var lines: List<Text> = ["  ADVICE {describe_locks([advice.lock], file, catalog)}"]
  lines.push("    change {program_list(advice.to_change, entries)}")
  if not advice.readers.is_empty() {
    readers = program_list(advice.readers, entries)
    if advice.is_shared_enough {
      lines.push("    shared is enough for {readers}")
    } else if advice.lock.kind is :fcntl {
      // The kernel grants an exclusive flock on a read-only descriptor, but not an fcntl lock.
      lines.push("    needs write access for {readers}")
    }
  }

  if not advice.to_keep.is_empty() {
    lines.push("    keep {program_list(advice.to_keep, entries)}")
  }

  lines
}

// The pids tell apart programs that have the same name.
fn program_list(chosen: [Program], entries: [Entry]) -> Text {
  by_name = List
    .filled_by(entries.size, at => at)
    .filter(at => chosen.has(entries[at].program))
    .group_by(at => (entries[at].program, entries[at].is_group()))

  // A name for several pids goes where the first that was seen locking would.
  in_order = by_name.values().sorted_by(alike => {
    alike.first_where(at => entries[at].was_seen_locking()) else alike[0]
  })

  names = in_order.map(alike => {
    if alike is [only] { return entry_name(entries[only]) }
    pids = alike.map(at => "{entries[at].members[0].process.pid}")
    "{entries[alike[0]].program.name}[{pids.join(",")}]"
  })

  "{chosen.size.with_noun("program")}: {names.join(", ")}"
}

fn entry_lines(entry: Entry, file: FileId, catalog: Catalog) -> List<Text> {
  convention = entry.combined()
  role = if convention.writes { "writer" } else { "reader" }
  taken = sample_count(entry.members.sum(member => member.samples_taken))
  counts = "open in {convention.open_samples} of {taken}, locking in {convention.locked_samples}"
  var lines: List<Text> = ["  {entry_name(entry)}: {role}, {counts}"]
  for line in lock_lines(convention.locks, file, catalog, most_used(convention.paths)) {
    lines.push("    {line}")
  }

  lines
}

// Lines that differ only in device and inode become one, if there are enough and they show a path.
fn lock_lines(held: [Lock], file: FileId, catalog: Catalog, paths: Map<FileId, Text>) -> Set<Text> {
  chunks = held.chunks_by(lock => (lock.file, lock.kind, lock.mode))
  by_path = chunks.map(alike => {
    if alike[0].file == file { return none }
    "{manner(alike)} lock file {try shown_path(alike[0].file, catalog, paths)}"
  })

  var counts = Map<Text, Int>()
  for line in by_path { counts.increment(line else continue) }

  var lines = Set<Text>()
  for at, alike in chunks {
    if by_path[at] is some(line) and counts[line] >= min_series_size {
      lines.add("{line} ({counts[line]} different files)")
    } else {
      lines.add(describe_locks(alike, file, catalog, paths))
    }
  }

  lines
}

// Describes locks that are taken to protect `file`, and differ only in their ranges.
fn describe_locks(
  alike: [Lock],
  file: FileId,
  catalog: Catalog,
  paths: Map<FileId, Text> = Map(),
) -> Text {
  require alike.size > 0

  lock = alike[0]
  target = if lock.file == file {
    "the file"
  } else {
    "lock file {file_label(lock.file, catalog, paths)}"
  }

  "{manner(alike)} {target}"
}

// The words that come before the file, such as "shared fcntl on bytes 0-9 of".
fn manner(alike: [Lock]) -> Text {
  require alike.size > 0

  lock = alike[0]
  if alike.size == 1 and lock.range == whole_file { return "{lock.mode} {lock.kind} on" }

  var ranges = alike.first_items(max_ranges_shown).map(each => range_text(each.range)).join(", ")
  if alike.size > max_ranges_shown {
    ranges.add(" and {(alike.size - max_ranges_shown).with_noun("more range", "more ranges")}")
  }

  "{lock.mode} {lock.kind} on bytes {ranges} of"
}

fn range_text(range: ByteRange) -> Text {
  if range.last == end_of_file { "{range.first}-EOF" } else { "{range.first}-{range.last}" }
}

table explain(cause: Cause) -> Str {
  :joint_flock      => "they flock one inherited descriptor, so both hold the lock at once"
  :none_exclusive   => "both take shared locks where they overlap"
  :different_ranges => "their byte ranges never overlap"
  :different_kinds  => "flock and fcntl locks ignore each other"
  :different_files  => "they lock different files"
}

table explain_doubt(doubt: Doubt) -> Str {
  :different_paths => "their lock files have one inode but different paths, so they may be different files"
  :stray_lock_file => "they agree on one lock file, but not on another"
  :weak_guess      => "only a guessed lock file keeps them apart, and it isn't always held; if it's the right one, name it with --lock-file"
  :record_locks    => "both lock a record at a time, and no two of their locks were seen to conflict"
  :made_afresh     => "both make their lock file afresh, and no two of their locks were seen to conflict"
  :handed_down     => "they share one inherited flock, which is safe only if they take turns"
}

fn pair_line(pair: Pair, entries: [Entry]) -> Text {
  others = if pair.first == pair.second {
    "among themselves"
  } else {
    "and {entry_name(entries[pair.second])}"
  }

  names = "{entry_name(entries[pair.first])} {others}"
  match pair.verdict {
    :incompatible(cause) => "  INCOMPATIBLE {names}: {explain(cause)}"
    :uncertain(doubt) => "  UNCERTAIN {names}: {explain_doubt(doubt)}"
    :both_read | :readers_share | :unobserved | :compatible =>
      panic("only suspect pairs are listed")
  }
}

fn subject_notes(subject: Subject, found: [Finding]) -> List<Text> {
  if subject.is_found { return [] }  // There may be thousands.

  name = label(subject.program, subject.process.pid)
  history = subject.history
  taken = sample_count(history.samples_taken)

  var notes = List<Text>()
  if subject.has_exited { notes.push("{name} exited after {taken}.") }
  if history.last_problem is some(problem) {
    notes.push(
      "{name} couldn't be read in full in {history.incomplete_samples} of {taken}: {problem}"
    )
  }

  if not findings.is_reported(subject.process, found) {
    notes.push("{name} was never seen using a reported file in {taken}.")
  }

  notes
}

fn search_notes(seen: Survey, found: [Finding]) -> List<Text> {
  var notes = seen.roots
    .filter(root => not findings.is_reported_under(root, seen, found))
    .map(root => "Nothing under process {root} was seen using a reported file.")

  hidden = seen.hidden_count()
  if hidden > 0 { notes.push("{process_count(hidden)} couldn't be looked at.") }
  notes
}

fn summary(processes: Int, files: Int, pairs: Int, writers: Int) -> Text {
  counts = [
    process_count(processes),
    files.with_noun("file", "files"),
    pairs.with_noun("incompatible pair", "incompatible pairs"),
    writers.with_noun("unobserved writer", "unobserved writers"),
  ]

  "{counts.join(", ")}."
}
