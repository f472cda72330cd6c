// What's known about each file that any process had open.
import ./locks { FileId }
import ./samples { Sample }

type Entry { name_counts: Map<Text, Int> = Map() }

pub type Catalog { entries: Map<FileId, Entry> = Map() }

pub fn Catalog.new() -> Catalog { Catalog {} }

pub fn Catalog.record(edit self, sample: Sample) {
  for descriptor in sample.descriptors {
    edit entry = @entries.get_or_insert(descriptor.file, Entry {})
    if descriptor.name is some(name) { entry.name_counts.increment(name) }
  }
}

fn Catalog.entry(self, file: FileId) -> read Entry {
  @entries.get(file) else panic("every file comes from a recorded sample")
}

// The name that was seen most often. A rare one may be another file's, read in a race.
pub fn Catalog.name(self, file: FileId) -> Text {
  names = @entry(file).name_counts.entry_list()
  names.max_by(name => name.value)?.key else "(deleted)"
}
