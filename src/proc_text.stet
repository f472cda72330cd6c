// Parses the text that Linux serves in /proc. proc(5) describes each format.
import ./locks { ByteRange, FileId, Kind, Lock, Mode, Offset, Pid, end_of_file }

pub data Malformed {}

pub Malformed is Shown {
  fn text(self) -> LogLine { "/proc has text in an unknown format" }
}

// A line of /proc/locks, or a `lock:` line of a descriptor's fdinfo.
pub data LockLine {
  lock: Lock,
  pid: Pid?,  // The kernel names no process for an OFD lock.
  is_waiting: Bool,
}

// A descriptor that's opened with O_PATH is `path_only`, and can't read, write or lock.
pub type Access = reads | writes | path_only

pub data FdInfo {
  access: Access,
  inode: Int?,  // Linux gives this from 5.14 on.
  locks: List<LockLine>,
}

pub data Stat {
  parent: Pid?,
  start_time: Int,  // This tells a process from a later one with the same pid.
  is_exiting: Bool,
}

const o_accmode = 0o3
const o_path = 0o10000000
const pf_exiting = 0x4

fn unsigned(digits: [u8], radix: Int = 10) -> Int {
  require 2 <= radix <= 16

  digits.parse_digits(radix) else fail Malformed {}
}

// Inode numbers use all 64 bits, and `stat` gives them to us as signed numbers.
fn parse_inode(digits: [u8]) -> Int { Int.wrap(digits.to_u64() else fail Malformed {}) }

// Reads MAJOR:MINOR:INODE, and packs the device's numbers as `stat` does.
fn parse_file_id(word: [u8]) -> FileId {
  [major_digits, minor_digits, inode] = word.split(':').list() else fail Malformed {}
  major = unsigned(major_digits, 16)
  minor = unsigned(minor_digits, 16)
  if major > 0xfff or minor > 0xf_ffff { fail Malformed {} }

  device = (minor & 0xff) | (major << 8) | ((minor >> 8) << 20)
  FileId { device, inode: parse_inode(inode) }
}

fn parse_offset(word: [u8]) -> Offset {
  if word == "EOF".bytes { return end_of_file }
  Offset.of(unsigned(word)) else fail Malformed {}
}

// Reads a line such as "2: -> POSIX ADVISORY WRITE 71 fe:00:99 5 14", where the arrow marks a
// request that's waiting. Returns none for a lease or a delegation, which share these lists.
fn parse_lock_line(line: [u8]) -> LockLine? {
  (_, some(entry)) = line.cut(':') else fail Malformed {}
  request = entry.trim().strip_prefix("->")
  words = (request else entry).words().list()
  [class, _, access, pid, file, from, to] = words else fail Malformed {}

  kind: Kind = match class {
    "FLOCK" => :flock
    "POSIX" | "OFDLCK" => :fcntl
    else => return none
  }

  mode: Mode = match access {
    "READ" => :shared
    "WRITE" => :exclusive
    else => fail Malformed {}
  }

  first = parse_offset(from)
  last = parse_offset(to)
  if first > last { fail Malformed {} }

  LockLine {
    lock: Lock { file: parse_file_id(file), kind, mode, range: ByteRange { first, last } },
    pid: Pid.of(pid.to_int() else fail Malformed {}),
    is_waiting: request is not none,
  }
}

// Reads /proc/locks, and returns the requests that are blocked.
pub fn parse_waiting(text: [u8]) -> List<LockLine> {
  var waiting = List<LockLine>()
  for line in text.split('\n') {
    if line.is_empty() { continue }
    if parse_lock_line(line) is some(entry) and entry.is_waiting { waiting.push(entry) }
  }

  waiting
}

fn access_of(flags: Int) -> Access {
  if (flags & o_path) != 0 { return :path_only }
  if (flags & o_accmode) is 1 | 2 { :writes } else { :reads }
}

// Reads /proc/PID/fdinfo/FD.
pub fn parse_fdinfo(text: [u8]) -> FdInfo {
  var access: Access? = none, inode: Int? = none, held = List<LockLine>()
  for line in text.split('\n') {
    (key, some(value)) = line.cut(':') else continue
    match key {
      "flags" => access = access_of(unsigned(value.trim(), 8))
      "ino" => inode = parse_inode(value.trim())
      "lock" => if parse_lock_line(value) is some(entry) { held.push(entry) }
      else => {}
    }
  }

  FdInfo { access: access else fail Malformed {}, inode, locks: held }
}

// Reads /proc/PID/stat. The process's name comes first, and may hold spaces and parentheses.
pub fn parse_stat(text: [u8]) -> Stat {
  (_, some(after_name)) = text.cut_last(')') else fail Malformed {}
  fields = after_name.words().list()
  parent = Pid.of(unsigned(fields.get(1) else fail Malformed {}))
  flags = unsigned(fields.get(6) else fail Malformed {})
  start_time = fields.get(19)?.to_int() else fail Malformed {}
  Stat { parent, start_time, is_exiting: (flags & pf_exiting) != 0 }
}

// Reads /proc/ID/status, and returns the process that the thread ID belongs to.
pub fn parse_thread_group(text: [u8]) -> Pid {
  for line in text.split('\n') {
    digits = line.strip_prefix("Tgid:") else continue
    return Pid.of(unsigned(digits.trim())) else fail Malformed {}
  }

  fail Malformed {}
}
