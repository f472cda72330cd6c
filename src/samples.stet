// What was seen of a process.
import ./locks { FileId, Lock }

// An open descriptor of a regular file or a folder.
pub data Descriptor {
  file: FileId,
  name: Text,
  writes: Bool,       // It's open for writing.
  locks: List<Lock>,  // These are held through it, or being waited for.
}

// One look at a process.
pub data Sample {
  descriptors: List<Descriptor> = [],
  problem: Text? = none,  // why some descriptors may be missing
}
