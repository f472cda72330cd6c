// What's known about each file that any process had open.
import ./locks { FileId, Kind }
import ./samples { Descriptor, Sample }

type Entry {
  name_counts: Map<Text, Int> = Map(),
  has_had_data: Bool = false,
  has_had_links: Bool = false,
  is_folder: Bool = false,
  is_deleted: Bool = false,  // It had no name when it was last seen.
  declared_role: Role? = none,
}

pub type Catalog { entries: Map<FileId, Entry> = Map() }

pub fn Catalog.new() -> Catalog { Catalog {} }

// Records what the user says a file is for, which overrides our guess.
pub fn Catalog.declare(edit self, file: FileId, name: Str, role: Role) {
  edit entry = @entries.get_or_insert(file, Entry {})
  entry.name_counts.increment(name)
  entry.declared_role = role
}

pub fn Catalog.record(edit self, sample: Sample) {
  for descriptor in sample.descriptors {
    edit entry = @entries.get_or_insert(descriptor.file, Entry {})
    if descriptor.name is some(name) { entry.name_counts.increment(name) }
    if descriptor.has_data { entry.has_had_data = true }
    if descriptor.has_links { entry.has_had_links = true }
    entry.is_folder = descriptor.is_folder
    entry.is_deleted = descriptor.name is none
  }
}

fn Catalog.entry(self, file: FileId) -> read Entry {
  @entries.get(file) else panic("every file was declared or sampled")
}

// The name that was seen most often. A rare one may be another file's, read in a race.
pub fn Catalog.path(self, file: FileId) -> Text? {
  names = @entry(file).name_counts.entry_list()
  names.max_by(name => name.value)?.key
}

pub fn Catalog.name(self, file: FileId) -> Text { @path(file) else "(deleted)" }

// Whether a lock file is taken for one file even if it's seen by different paths.
pub fn Catalog.is_one_file(self, file: FileId) -> Bool {
  @entry(file).has_had_links or @is_declared_lock_file(file)
}

pub fn Catalog.is_declared_lock_file(self, file: FileId) -> Bool {
  @entries.get(file)?.declared_role == :lock_file
}

// Whether a program that doesn't have the file open could start to lock it exclusively. For fcntl
// it has to be opened for writing, which a folder can't be.
pub fn Catalog.can_start_locking(self, file: FileId, kind: Kind) -> Bool {
  entry = @entries.get(file) else return true
  not entry.is_deleted and not (entry.is_folder and kind is :fcntl)
}

// What a file is for. One that's empty could be either a lock file or a new register, so if it's
// taken for a lock file, it's a guessed one.
pub type Role = holds_data | lock_file | either

const lock_suffixes: List<Text> = [".lock", ".lck", "-lock", "_lock", "/lock", "lockfile"]

fn guess_role(path: Str, has_had_data: Bool) -> Role {
  name = path.lower_ascii()

  // A daemon locks its pid file for life, which would make every file that it opens look locked.
  if name.ends_with(".pid") { return :holds_data }
  if name.starts_with("/run/lock/") or lock_suffixes.any(suffix => name.ends_with(suffix)) {
    return :lock_file
  }

  if has_had_data { :holds_data } else { :either }
}

test guess_role {
  "/office/register", true     => :holds_data
  "/office/timeclock", true    => :holds_data
  "/office/mutex", false       => :either
  "/office/REGISTER.LCK", true => :lock_file
  "/run/lock/register", true   => :lock_file
  "/run/intake.pid", false     => :holds_data
}

pub fn Catalog.role(self, file: FileId) -> Role {
  @entry(file).declared_role else guess_role(@name(file), @entry(file).has_had_data)
}

// The descriptor needn't have been recorded yet.
pub fn Catalog.may_be_lock_file(self, descriptor: Descriptor) -> Bool {
  if @entries.get(descriptor.file) is some(entry) {
    if @role(descriptor.file) is not :holds_data { return true }
    if entry.declared_role is not none { return false }
  }

  guess_role(descriptor.name else "", descriptor.has_data) is not :holds_data
}
