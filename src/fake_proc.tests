// Builds a /proc on a fake disk, so that tests run the real code that reads it.
import file_details
import io
import system
import unix

fn put(path: Str, text: Str) { io.save(system.any_path(path), text) }

pub fn set_stat(pid: Int, start_time: Int = 100, is_exiting: Bool = false, parent: Int = 1) {
  flags = if is_exiting { 4 } else { 0 }
  put(
    "/proc/{pid}/stat",
    "{pid} (x) S {parent} 1 1 0 -1 {flags} 0 0 0 0 0 0 0 0 20 0 1 0 {start_time} 0\n",
  )
}

pub fn start_process(pid: Int, program: Str = "intake", parent: Int = 1) {
  io.make_folders("/proc/{pid}/fd")
  io.make_folders("/proc/{pid}/fdinfo")
  io.make_folders("/proc/{pid}/task/{pid}")
  put("/proc/{pid}/status", "Name:\tx\nTgid:\t{pid}\n")
  put("/proc/locks", "")
  set_stat(pid, parent: parent)

  io.make_folders("/bin")
  if not io.exists("/bin/{program}") { put("/bin/{program}", "") }
  file_details.make_symlink(system.any_path("/bin/{program}"), system.any_path("/proc/{pid}/exe"))
  file_details.make_symlink("/office", system.any_path("/proc/{pid}/cwd"))
  put("/proc/{pid}/cmdline", "{program}\0--desk\0{pid}\0")
}

pub fn end(pid: Int) { io.remove_tree(system.any_path("/proc/{pid}")) }

// Makes this the pid of the program that's being tested.
pub fn set_own_pid(pid: Int) {
  io.make_folders("/proc/self")
  put("/proc/self/status", "Tgid:\t{pid}\n")
}

// Creates /office/NAME.
pub fn create(name: Str, contents: Str = "entry\n") {
  io.make_folders("/office")
  put("/office/{name}", contents)
}

fn metadata(name: Str) -> unix.Metadata {
  path = system.any_path("/office/{name}")
  file_details.metadata(path, follow: true) else panic("the test has to create it")
}

// Completes a lock such as ("POSIX ADVISORY WRITE", "0 9") with a process and a file.
pub fn lock_line(lock: (Str, Str), pid: Int, name: Str) -> Text {
  file = metadata(name)
  "{lock.0} {pid} {(file.device >> 8).hex(2)}:{(file.device & 0xff).hex(2)}:{file.inode} {lock.1}\n"
}

pub const write_flock = ("FLOCK ADVISORY WRITE", "0 EOF")
pub const read_flock = ("FLOCK ADVISORY READ", "0 EOF")

pub fn write_range(bytes: Str) -> (Str, Str) { ("POSIX ADVISORY WRITE", bytes) }
pub fn read_range(bytes: Str) -> (Str, Str) { ("POSIX ADVISORY READ", bytes) }

// Has the process open /office/NAME as descriptor `number`, in place of any file that it had there.
pub fn open(pid: Int, number: Int, name: Str, locks: [(Str, Str)] = [], flags: Str = "02") {
  link = system.any_path("/proc/{pid}/fd/{number}")
  io.remove(link)
  file_details.make_symlink(system.any_path("/office/{name}"), link)

  var info = "pos:\t0\nflags:\t{flags}\nino:\t{metadata(name).inode}\n"
  for lock in locks { info.add("lock:\t1: {lock_line(lock, pid, name)}") }
  put("/proc/{pid}/fdinfo/{number}", info)
}

pub fn close(pid: Int, number: Int) {
  for folder in ["fd", "fdinfo"] { io.remove(system.any_path("/proc/{pid}/{folder}/{number}")) }
}
