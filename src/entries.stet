// Groups a file's sharers for the report. They've already been judged, each by itself.
import ./conventions { Convention }
import ./findings { Pair }
import ./locks { tidy }
import ./procfs { Process }
import ./programs { Program }
import ./sharing { Sharer }

// One process that was given by pid, or all of one program's that were found.
pub data Entry { program: Program, members: List<Sharer> } where members.size > 0

pub type EntryKey = given(Process) | found(Program)

pub fn entry_key(sharer: Sharer) -> EntryKey {
  if sharer.convention.is_found { :found(sharer.program) } else { :given(sharer.process) }
}

// They're in the order of their first members.
pub fn entries_of(sharers: [Sharer]) -> List<Entry> {
  claim every sharer in sharers {
    any entry in result { entry.members.has(sharer) }
  }

  claim every entry in result {
    every member in entry.members {
      sharers.has(member) and entry_key(member) == entry_key(entry.members[0])
    }
  }

  sharers.group_by(entry_key).map((_, members) => Entry { program: members[0].program, members })
}

// The position of each sharer's entry.
pub fn entry_positions(sharers: [Sharer]) -> List<Size> {
  var positions = Map<EntryKey, Size>()
  sharers.map(sharer => {
    next = positions.size
    positions.get_or_insert(entry_key(sharer), next)
  })
}

// The same pair, by the positions of its entries. Those are equal if it's within one.
pub fn between_entries(pair: Pair, positions: [Size]) -> Pair {
  a = positions[pair.first]
  b = positions[pair.second]
  Pair { first: min(a, b), second: max(a, b), verdict: pair.verdict }
}

pub fn Entry.is_group(self) -> Bool { @members.size > 1 }

pub fn Entry.was_seen_locking(self) -> Bool {
  @members.any(member => not member.convention.locks.is_empty())
}

pub fn Entry.unobserved(self) -> List<Sharer> {
  @members.filter(member => member.convention.is_unobserved_writer())
}

// How one process would be shown, if it had done all that the members did.
pub fn Entry.combined(self) -> Convention {
  var held = @members.flat_map(member => member.convention.locks)
  if @is_group() { tidy(edit held) }
  Convention {
    writes: @members.any(member => member.convention.writes),
    locks: held,
    paths: @members.flat_map(member => member.convention.paths),
    open_samples: @members.sum(member => member.convention.open_samples),
    locked_samples: @members.sum(member => member.convention.locked_samples),
  }
}
