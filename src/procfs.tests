import system { FakeDisk }
import ./catalog { Catalog }
import ./fake_proc {
  create, lock_line, open, set_own_pid, set_stat, start_process, write_flock, write_range,
}
import ./fixtures { fcntl, flock }

with Fs, Disk, FileInfo, FileControl = FakeDisk.new()

// Starts process 7, which has the register open as descriptor 3.
fn start_writer(locks: [(Str, Str)] = []) -> Process {
  create("register")
  start_process(7)
  open(7, 3, "register", locks)
  find_process(7)
}

fn first_sample(process: Process) -> Sample? {
  process.sample(read_waiting(), Focus {
    catalog: Catalog(),
    chosen: Set(),
    earlier: CloserLooks {},
  })
}

fn look_at(process: Process) -> Sample {
  first_sample(process) else panic("it should still be running")
}

test "a sample has each descriptor's file, name, access and locks" {
  process = start_writer([write_range("0 9")])
  file_details.make_hard_link("/office/register", "/office/alias")
  open(7, 4, "alias", flags: "00")
  open(7, 5, "register", flags: "010000000")

  sample = look_at(process)
  file = sample.descriptors[0].file
  expect sample == Sample {
    descriptors: [
      Descriptor {
        number: 3,
        file,
        name: "/office/register",
        has_data: true,
        writes: true,
        locks: [fcntl(0, 9, file: file)],
        has_links: true,
      },
      Descriptor {
        number: 4,
        file,
        name: "/office/alias",
        has_data: true,
        writes: false,
        locks: [],
        has_links: true,
      },
    ],
  }
}

test "a blocked request counts for the process that made it" {
  process = start_writer()
  ours = lock_line(write_flock, 7, "register")
  theirs = lock_line(write_range("0 9"), 8, "register")
  io.save("/proc/locks", "1: -> {ours}2: -> {theirs}")

  sample = look_at(process)
  descriptor = sample.descriptors[0]
  expect descriptor.locks == [flock(descriptor.file)] and sample.awaited == descriptor.locks
}

test "one file's locks aren't credited to another" {
  process = start_writer()
  create("other")
  io.save("/proc/7/fdinfo/3", "flags:\t02\nlock:\t1: {lock_line(write_flock, 7, "other")}")

  expect look_at(process)
    == Sample { problem: "descriptor 3: its file system gives two different inode numbers for it" }
}

test "a descriptor that closes meanwhile is no problem, but one that can't be read is" {
  process = start_writer()
  open(7, 4, "register")
  io.remove("/proc/7/fdinfo/3")
  expect look_at(process).problem is none

  io.save("/proc/7/fdinfo/3", "nonsense")
  expect look_at(process).problem == "descriptor 3: /proc has text in an unknown format"
  expect look_at(process).descriptors.size == 1
}

test "a process that's gone, is a zombie or has passed on its pid has exited" {
  process = start_writer()
  match each(0..3) {
    0 => io.remove_tree("/proc/7")
    1 => set_stat(7, is_exiting: true)
    else => set_stat(7, start_time: 101)
  }

  expect first_sample(process) is none
}

test "a process outlives its main thread" {
  process = start_writer()
  set_stat(7, is_exiting: true)
  start_process(8)
  io.make_folders("/proc/7/task/8")
  open(8, 3, "register", [write_flock])

  expect look_at(process).descriptors[0].locks.size == 1
}

test "only a running process can be watched" {
  expect find_process(8) fails Refusal.not_running

  start_process(8)
  io.save("/proc/8/status", "Tgid:\t7\n")
  expect find_process(8) fails Refusal.thread_of(7)
}

test "a launch has the executable, the working folder and the arguments" {
  launch = start_writer().launch()
  expect launch.executable_path == "/bin/intake" and launch.working_folder == "/office"
  expect launch.arguments == ["--desk", "7"]
}

test "a blocked request finds its file where the kernel lists another device for it" {
  process = start_writer()
  file = look_at(process).descriptors[0].file
  io.save("/proc/locks", "1: -> FLOCK ADVISORY WRITE 7 abc:de:{file.inode} 0 EOF\n")
  expect look_at(process).descriptors[0].locks == [flock(file)]
}

test "a listing has each process's parent, and says whose can't be read" {
  start_process(1, parent: 0)
  for pid in [8, 9] { start_process(pid, parent: 1) }
  io.save("/proc/9/stat", "nonsense")
  io.make_folders("/proc/10")  // This one exits as we look.
  set_own_pid(8)

  expect own_pid() == 8
  expect list_processes() == Listing {
    processes: [
      Listed { process: find_process(1), parent: none },
      Listed { process: find_process(8), parent: 1 },
    ],
    unplaced: [9],
  }
}

test "a reading starts again if its thread ends meanwhile, and is dropped if that was the last" {
  process = start_writer()
  has_another = each(false, true)
  if has_another {
    start_process(8)
    io.make_folders("/proc/7/task/8")
  }

  does_fail = each(false, true)
  read_from = process.read_live(thread => {
    set_stat(7, is_exiting: true)
    if thread == 7 and does_fail { fail Refusal.no_executable }
    thread
  })

  expect read_from == if has_another { 8 } else { none }
}
