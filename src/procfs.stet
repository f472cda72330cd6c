// Looks at running processes through /proc. Their files' contents are never read, only their
// names and metadata.
import file_details
import io
import system
import unix { Metadata }
import ./closer_look { CloserLooks, Focus, HeldWhileOpen, Matcher }
import ./locks { FileId, FlockId, Lock, Pid }
import ./proc_text { FdInfo, LockLine, Stat }
import ./programs { Launch, Program }
import ./samples { Descriptor, Sample }

// One process, as opposed to any later one that's given the same pid.
pub data Process { pid: Pid, start_time: Int }

pub type Refusal = not_running | no_executable | thread_of(Pid)

pub Refusal is Shown {
  fn text(self) -> LogLine {
    match self {
      :not_running => "it isn't running"
      :no_executable => "it has no executable, so it may be part of the kernel"
      :thread_of(pid) => "it's a thread of process {pid}"
    }
  }
}

data ThreadsKeepEnding {}

ThreadsKeepEnding is Shown {
  fn text(self) -> LogLine { "its threads end before they can be read" }
}

// Without a limit, a process that keeps replacing all its threads could stall the watch.
const max_lost_threads = 100

data InodeMismatch {}

// One mismatch is a race, but this many in a row mean that the file system numbers its inodes in
// two ways.
const max_inode_mismatches = 20

// A process that never has a lock and a file together would have to change over between every two
// of these looks to fool us. More of them would miss more brief locks.
const register_looks = 3

pub fn find_process(pid: Pid) -> Process {
  stat = read_stat(pid) else fail Refusal.not_running
  group = proc_text.parse_thread_group(io.read("/proc/{pid}/status"))
  if group != pid { fail Refusal.thread_of(group) }

  process = Process { pid, start_time: stat.start_time }
  if process.live_thread() is none { fail Refusal.not_running }
  process
}

pub data Listed { process: Process, parent: Pid? }

// The machine's processes, which may include some that have just exited.
pub data Listing {
  processes: List<Listed> = [],
  unplaced: List<Pid> = [],  // those whose parents we can't read
}

pub fn list_processes() -> Listing {
  var listing = Listing {}
  names = io.list_names("/proc")

  // Init always runs. So if it isn't shown, /proc is hiding processes from us, by hidepid.
  if not names.has("1") { listing.unplaced.push(1) }
  for name in names {
    pid = Pid.of(name.to_int() else continue) else continue
    answer = read_stat(pid) catch _ {
      listing.unplaced.push(pid)
      continue
    }

    stat = answer else continue
    process = Process { pid, start_time: stat.start_time }
    listing.processes.push(Listed { process, parent: stat.parent })
  }

  listing
}

pub fn own_pid() -> Pid { proc_text.parse_thread_group(io.read("/proc/self/status")) }

// An exit in the middle of a call gives ESRCH, which has no reason of its own.
fn is_gone(id: Pid, error: io.Error) -> Bool {
  error.reason is :missing or not io.exists("/proc/{id}")
}

// Returns none if there's no such process or thread.
fn read_stat(id: Pid) -> Stat? {
  text = io.read("/proc/{id}/stat") catch e {
    if is_gone(id, e) { return none }
    fail e
  }

  proc_text.parse_stat(text)
}

// Returns a thread whose folder shows the process's descriptors, or none once it has exited. The
// main thread's folder is empty if that thread ends before the others.
fn Process.live_thread(self) -> Pid? {
  main_thread = try read_stat(@pid)
  if main_thread.start_time != @start_time { return none }
  if not main_thread.is_exiting { return @pid }

  names = io.list_names("/proc/{@pid}/task") catch e {
    if is_gone(@pid, e) { return none }
    fail e
  }

  for name in names {
    thread = Pid.of(name.to_int() else continue) else continue
    if is_live(thread) { return thread }
  }

  none
}

fn is_live(thread: Pid) -> Bool { read_stat(thread) is some(stat) and not stat.is_exiting }

// Reads a live thread's folder, and returns none if the process has exited. A thread that ends
// meanwhile leaves errors and gaps, so then we start again with another.
fn Process.read_live<T, E>(self, reading: fn(Pid) -> T fails E) -> T? {
  for _ in 0..max_lost_threads {
    thread = try @live_thread()
    answer = reading(thread) catch e {
      if is_live(thread) { fail e }
      continue
    }

    // The pid may have passed to another process while we were reading.
    if (try @live_thread()) == thread or is_live(thread) { return answer }
  }

  fail ThreadsKeepEnding {}
}

// One that we can't look at isn't known to have exited.
pub fn Process.has_exited(self) -> Bool {
  (@live_thread() catch _ { return false }) is none
}

// `name` is what the user calls its program, if anything.
pub fn Process.program(self, name: Text?) -> Program {
  if name is some(given) { Program { name: given } } else { programs.identify(@launch()) }
}

pub fn Process.launch(self) -> Launch { @read_live(read_launch) else fail Refusal.not_running }

fn read_launch(thread: Pid) -> Launch {
  link = magic_link("/proc/{thread}/exe")
  executable = file_details.metadata(link, follow: true) else fail Refusal.no_executable
  command_line = system.decode_file_name(io.read("/proc/{thread}/cmdline"))
  words = command_line.trim_suffix("\0").split('\0').map(word => "{word}")
  Launch {
    executable: file_id(executable),
    executable_path: target_name(link) else words[0],  // An upgrade may have replaced it.
    working_folder: target_name(magic_link("/proc/{thread}/cwd")) else "(deleted)",
    arguments: words[1..],
  }
}

// A link in /proc/PID leads to the file that's in use, wherever that is, even if it's deleted.
fn magic_link(path: Path) -> Path { path.any_links() }

// Returns none if the name has been deleted. `file_details.link_target` doesn't work in /proc.
fn target_name(link: Path) -> Text? {
  io.real_path(link) catch io.Error { reason: :missing, .. } { return none }
}

// Returns the identity and the full name of the file that's at `path` now.
pub fn locate(path: Path) -> (FileId, Text) {
  metadata = file_details.metadata(path, follow: true) else fail io.error(path, :missing)
  (file_id(metadata), io.real_path(path))
}

// Returns none if the name leads nowhere that we can reach.
pub fn file_at(path: Path) -> FileId? {
  file_id(try (file_details.metadata(path, follow: true) catch _ { return none }))
}

// Returns every blocked lock request on the machine. A process's own fdinfo doesn't list these.
pub fn read_waiting() -> List<LockLine> { proc_text.parse_waiting(io.read("/proc/locks")) }

// This is much quicker than a sample. It's also true if we can't tell.
pub fn Process.may_have_open(self, chosen: Set<FileId>) -> Bool {
  {
    thread = @live_thread() else return false
    io.list_names("/proc/{thread}/fd").any(number => {
      link = magic_link("/proc/{thread}/fd/{number}")
      file_details.metadata(link, follow: true) is some(open) and chosen.has(file_id(open))
    })
  } catch _ {
    true
  }
}

// Returns none if the process has exited.
pub fn Process.sample(self, waiting: [LockLine], focus: Focus) -> Sample? {
  requests = @requests_in(waiting)
  @read_live(thread => @read_sample(thread, requests, focus)) catch e { Sample { problem: "{e}" } }
}

fn Process.requests_in(self, waiting: [LockLine]) -> List<Lock> {
  waiting.filter_map(line => if line.pid == @pid { line.lock } else { none })
}

fn Process.read_sample(self, thread: Pid, requests: [Lock], focus: Focus) -> Sample {
  numbers = io.list_names("/proc/{thread}/fd") catch e { return Sample { problem: "{e}" } }

  var sample = Sample {}, matcher = Matcher(focus)
  for number in numbers {
    found = read_descriptor(thread, number.to_int() else continue) catch e {
      // A missing descriptor was closed after we listed it.
      if e is not io.Error { reason: :missing, .. } { sample.problem = "descriptor {number}: {e}" }
      continue
    }

    descriptor = found else continue
    matcher.add(descriptor, (lock_file, register) => {
      look_closer(edit sample.closer_looks, thread, lock_file, register, focus, () => {
        read_locks(thread, lock_file)
      })
    })

    sample.descriptors.push(descriptor)
  }

  for request in requests {
    awaited = add_request(edit sample.descriptors, request) else continue
    sample.awaited.extend(awaited.locks)
    matcher.add_awaited(awaited, (lock_file, register) => {
      // The request may be granted as we look.
      look_closer(edit sample.closer_looks, thread, lock_file, register, focus, () => {
        @requests_in(read_waiting()) + read_locks(thread, lock_file)
      })
    })
  }

  sample
}

// On btrfs and overlayfs, the request's device may not be the one that identifies the file. But the
// process has to have the file open to wait for it, so the inode is enough if only one file has it.
//
// Returns the descriptor that it's added to, with just that lock.
fn add_request(edit descriptors: [Descriptor], request: Lock) -> Descriptor? {
  files = Set.of(descriptors.map(each => each.file)).keys()
  matches = files.filter(each => each.inode == request.file.inode)
  file = if matches is [only] { only } else { request.file }
  edit descriptor = descriptors.first_where(each => each.file == file) else return none
  descriptor.locks.push(Lock { ..request, file })
  Descriptor { ..descriptor, locks: [Lock { ..request, file }] }
}

// Looks at the locks and the register by turns, and passes the locks that are there before and
// after each look at it. A look that fails passes nothing.
fn look_closer<E>(
  edit looks: CloserLooks,
  thread: Pid,
  lock_file: Descriptor,
  register: Descriptor,
  focus: Focus,
  locks_now: fn() -> List<Lock> fails E,
) {
  file = register.file
  var lasting = focus.unchecked(lock_file.locks, file)
  for lock in lasting { looks.made.add(HeldWhileOpen { lock, file }) }

  for look in 0..=register_looks {
    if lasting.is_empty() { return }
    if look > 0 and not (is_still_open(thread, register) catch _ { return }) { return }
    now = Set.of((locks_now() catch _ { return }).map(without_device))
    lasting.retain(lock => now.has(without_device(lock)))
  }

  for lock in lasting { looks.passed.add(HeldWhileOpen { lock, file }) }
}

// A descriptor's locks have the device that identifies their file, but on btrfs and overlayfs a
// lock that's fresh from /proc may have another. So they're compared without it.
fn without_device(lock: Lock) -> Lock { Lock { ..lock, file: FileId { ..lock.file, device: 0 } } }

fn read_locks(thread: Pid, descriptor: Descriptor) -> List<Lock> {
  read_fdinfo(thread, descriptor.number).locks.map(line => line.lock)
}

fn is_still_open(thread: Pid, descriptor: Descriptor) -> Bool {
  link = magic_link("/proc/{thread}/fd/{descriptor.number}")
  file_details.metadata(link, follow: true) is some(open) and file_id(open) == descriptor.file
}

fn read_fdinfo(thread: Pid, number: Int) -> FdInfo {
  proc_text.parse_fdinfo(io.read("/proc/{thread}/fdinfo/{number}"))
}

InodeMismatch is Shown {
  fn text(self) -> LogLine { "its file system gives two different inode numbers for it" }
}

fn file_id(metadata: Metadata) -> FileId {
  FileId { device: metadata.device, inode: metadata.inode }
}

// Returns none for a pipe, a socket or a device, and for a descriptor that's closed meanwhile.
//
// The process keeps running, and may reuse the number between any two of our calls. To keep one
// file's locks from being credited to another, all the readings have to name the same file.
fn read_descriptor(thread: Pid, number: Int) -> Descriptor? {
  // It's known by the device and inode that the kernel gave, and so is each of its locks.
  claim if succeeds and result is some(descriptor) {
    (any file_details.metadata(_, _) returned answer {
      answer is some(seen)
        and seen.device == descriptor.file.device
        and seen.inode == descriptor.file.inode
    }) and every lock in descriptor.locks { lock.file == descriptor.file }
  }

  link = magic_link("/proc/{thread}/fd/{number}")
  for _ in 0..max_inode_mismatches {
    before = try file_details.metadata(link, follow: true)
    if before.kind is not :file | :folder { return none }

    info = read_fdinfo(thread, number)
    name = target_name(link)
    after = try file_details.metadata(link, follow: true)
    if info.access is :path_only or not before.is_same_file(after) { return none }

    if info.inode is some(inode) and inode != before.inode { continue }
    if info.locks.any(line => line.lock.file.inode != before.inode) { continue }

    // On btrfs and overlayfs, the device in a lock's line isn't the one that identifies the file.
    file = file_id(before)
    flock_taker = info.locks.first_where(line => line.lock.kind is :flock)?.pid
    return Descriptor {
      number,
      file,
      name,
      has_data: after.kind is :file and after.size > 0,
      writes: info.access is :writes,
      locks: info.locks.map(line => Lock { ..line.lock, file }),
      flock: flock_taker.map(taken_by => FlockId { file, taken_by }),
      is_folder: after.kind is :folder,
      has_links: after.kind is :file and after.links >= 2,
    }
  }

  fail InodeMismatch {}
}
