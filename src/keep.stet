// Matches the names that were given with --keep to the watched programs.
import printf
import ./programs { Program }
import ./survey { Subject }

// A name that's copied from the report has already had its control characters replaced.
fn as_shown(name: Str) -> Text { printf.replace_control_chars(name) }

pub fn programs_named(names: [Text], subjects: [Subject]) -> Set<Program> {
  claim every subject in subjects {
    if names.has(subject.program.name) { result.has(subject.program) }
  }

  shown = Set.of(names.map(name => as_shown(name)))
  Set.of(subjects.map(subject => subject.program).filter(each => shown.has(as_shown(each.name))))
}

// They're in the order given, without repeats.
pub fn unmatched(names: [Text], subjects: [Subject]) -> List<Text> {
  watched = Set.of(subjects.map(subject => as_shown(subject.program.name)))
  Set.of(names.map(name => as_shown(name))).difference(watched).keys()
}
