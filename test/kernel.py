#!/usr/bin/env python3
"""Has the built program, $PROGRAM, watch real processes that take real locks."""
import itertools
import os
import re
import subprocess
import sys
import time
import unittest
from pathlib import Path

from office import Office, give_up_tracing

# A clerk evaluates each line that it's sent, and exits when its input ends.
CLERK = """
import ctypes, fcntl, itertools, os, struct, sys, threading, time

def opened(name):
    return os.open(name, os.O_RDWR | os.O_CREAT)

def lock(fd, kind, exclusive=True, start=0, size=0, wait=False):
    try:
        if kind == "flock":
            mode = fcntl.LOCK_EX if exclusive else fcntl.LOCK_SH
            fcntl.flock(fd, mode if wait else mode | fcntl.LOCK_NB)
        else:
            mode = fcntl.F_WRLCK if exclusive else fcntl.F_RDLCK
            posix = fcntl.F_SETLKW if wait else fcntl.F_SETLK
            ofd = fcntl.F_OFD_SETLKW if wait else fcntl.F_OFD_SETLK
            command = ofd if kind == "ofd" else posix
            fcntl.fcntl(fd, command, struct.pack("hhqqi", mode, 0, start, size, 0))
        return True
    except BlockingIOError:
        return False

def alternate(*uses):
    while True:
        for name, kind in uses:
            fd = opened(name)
            lock(fd, kind)
            sum(range(2000))
            os.close(fd)

def update_records(records):
    for record in itertools.cycle(records):
        fd = opened("register")
        lock(fd, "posix", True, 100 * record, 100)
        time.sleep(0.005)
        os.close(fd)

def use_new_lock_file(spare_name):
    fd = opened("reg.lock")
    lock(fd, "flock")
    os.link("reg.lock", spare_name)  # This stops the disk from reusing the inode.
    time.sleep(0.02)
    os.remove("reg.lock")
    os.close(fd)

def hide():
    PR_SET_DUMPABLE = 4
    return ctypes.CDLL(None).prctl(PR_SET_DUMPABLE, 0, 0, 0, 0)

def in_background(work):
    threading.Thread(target=work, daemon=True).start()

for line in sys.stdin:
    print(eval(line), flush=True)
"""

JUST_THE_REGISTER = ["--file", "register"]


def wait_for_samples(tool):
    def reads():
        return int(Path(f"/proc/{tool.pid}/io").read_text().split("syscr:")[1].split()[0])

    # A round of samples takes far fewer reads than this.
    enough = reads() + 500
    while reads() < enough and tool.poll() is None:
        time.sleep(0.01)


class Clerk(subprocess.Popen):
    def do(self, code):
        print(code, file=self.stdin, flush=True)
        return eval(self.stdout.readline())


class Kernel(Office):
    data_files = ["register"]

    def clerk(self, name, code="None", **options):
        Path(name).write_text(CLERK)
        pipes = dict(stdin=subprocess.PIPE, stdout=subprocess.PIPE, stderr=subprocess.STDOUT)
        clerk = Clerk([sys.executable, name], text=True, **pipes, **options)
        self.addCleanup(clerk.communicate)
        self.addCleanup(clerk.kill)
        clerk.do(code)
        return clerk

    def start_watching(self, clerks, samples, arguments=(), **options):
        pids = [str(clerk.pid) for clerk in clerks]
        with open("report", "w") as report:
            command = [os.environ["PROGRAM"], "-n", str(samples), "-i", "2ms", *arguments, *pids]
            return subprocess.Popen(command, stdout=report, **options)

    def expect(self, clerks, exit_code, *texts, samples=3, arguments=()):
        code = self.start_watching(clerks, samples, arguments).wait()
        report = Path("report").read_text()
        self.assertEqual(code, exit_code, report)
        for text in texts:
            self.assertIn(text, report)
        return report

    def test_verdicts_match_the_kernel(self):
        ranges = [(0, 10), (9, 1), (10, 0)]
        shapes = [("flock", 0, 0)] + [(kind, *each) for kind in ("posix", "ofd") for each in ranges]
        locks = [(kind, exclusive, *rest) for kind, *rest in shapes for exclusive in (True, False)]
        pairs = list(itertools.product(locks, locks))
        for number in range(len(pairs)):
            Path(str(number)).write_text("entry\n")
        clerks = [self.clerk("intake"), self.clerk("archive")]

        def lock_all(side):
            clerks[side].do(f"(fds := [opened(str(n)) for n in range({len(pairs)})])")
            wanted = [pair[side] for pair in pairs]
            return clerks[side].do(f"[lock(fd, *each) for fd, each in zip(fds, {wanted})]")

        def close_all(side):
            clerks[side].do("[os.close(fd) for fd in fds]")

        lock_all(0)
        granted_to_both = dict(enumerate(lock_all(1)))
        close_all(0)
        close_all(1)

        # They take turns, so that each of their locks can be seen.
        tool = self.start_watching(clerks, samples=300)
        while tool.poll() is None:
            for side in (0, 1):
                lock_all(side)
                time.sleep(0.05)
                close_all(side)

        sections = Path("report").read_text().split("\n\n")[:-1]
        flagged = {int(Path(each.split(" (")[0]).name): "INCOMPATIBLE" in each for each in sections}
        self.assertEqual(flagged, granted_to_both)

    def test_links_and_deletion_dont_hide_a_file(self):
        os.link("register", "hard")
        os.symlink("register", "soft")
        intake = self.clerk("intake", "lock(opened('hard'), 'flock')")
        archive = self.clerk("archive", "lock(opened('soft'), 'posix')")
        self.expect([intake, archive], 1, f"change 1 program: intake[{intake.pid}]")
        os.remove("register")
        os.remove("hard")
        self.expect([intake, archive], 1, "(deleted)", "ignore each other")

    def test_a_replaced_lock_file_is_another_file(self):
        code = "opened('register'), lock(opened('a.lock'), 'flock')"
        intake = self.clerk("intake", code)
        os.remove("a.lock")
        self.expect([intake, self.clerk("archive", code)], 1, "they lock different files")

    def test_programs_that_make_their_lock_file_afresh_arent_told_to_change(self):
        clerks = [self.clerk(name, "opened('register')") for name in ("intake", "archive")]
        tool = self.start_watching(clerks, samples=500)
        for turn, clerk in enumerate(itertools.cycle(clerks)):
            if tool.poll() is not None:
                break
            clerk.do(f"use_new_lock_file('spare{turn}')")

        report = Path("report").read_text()
        self.assertEqual(tool.returncode, 3, report)
        self.assertIn("both make their lock file afresh", report)
        self.assertEqual(report.count("/reg.lock ("), 2, report)
        self.assertNotIn("ADVICE", report)

    def test_nobody_is_told_to_take_a_deleted_lock_file(self):
        code = "opened('register'), lock(opened('a.lock'), 'flock')"
        intake = self.clerk("intake", code)
        os.remove("a.lock")
        advice = f"ADVICE exclusive flock on lock file {os.path.realpath('a.lock')} "
        change = f"change 1 program: intake[{intake.pid}]"
        self.expect([intake, self.clerk("archive", code)], 1, advice, change)

    def test_nobody_is_told_to_take_an_exclusive_fcntl_lock_on_a_folder(self):
        code = "opened('register'), lock(os.open('.', os.O_RDONLY), 'posix', False)"
        clerks = [self.clerk(name, code) for name in ("intake", "archive")]
        self.expect(clerks, 1, "ADVICE exclusive fcntl on the file", "change 2 programs")

    def test_a_blocked_request_shows_the_convention(self):
        for kind in ("flock", "posix"):
            code = f"lock(opened('register'), '{kind}', wait=True)"
            holder = self.clerk("intake", code)
            waiter = self.clerk("archive", f"in_background(lambda: {code})")
            while f" {waiter.pid} " not in Path("/proc/locks").read_text():
                time.sleep(0.01)
            self.expect([holder, waiter], 0, "1 file, 0 incompatible pairs", samples=20)

    def clerks_behind_an_ofd_lock(self, kind):
        """intake holds an OFD lock, and archive waits for a lock of that kind."""
        holder = self.clerk("intake", "lock(opened('register'), 'ofd')")
        code = f"in_background(lambda: lock(opened('register'), '{kind}', wait=True))"
        waiter = self.clerk("archive", code)
        request = rf"-> .*:{os.stat('register').st_ino} "
        while not re.search(request, Path("/proc/locks").read_text()):
            time.sleep(0.01)
        return holder, waiter

    def test_a_wait_for_a_posix_lock_meets_an_ofd_lock(self):
        clerks = self.clerks_behind_an_ofd_lock("posix")
        report = self.expect(clerks, 0, samples=20, arguments=JUST_THE_REGISTER)
        self.assertEqual(report.count("\n    exclusive fcntl on the file\n"), 2, report)

    def test_a_wait_for_an_ofd_lock_is_unobserved(self):
        _, archive = clerks = self.clerks_behind_an_ofd_lock("ofd")
        unobserved = f"locking in 0\n  UNOBSERVED archive[{archive.pid}]"
        self.expect(clerks, 3, unobserved, samples=20, arguments=JUST_THE_REGISTER)

    def watch_turns_under_folder(self, archives_name):
        """intake flocks the folder as spool, and then archive does by its own name for it."""
        os.makedirs("spool/inner")  # This gives it another link, which isn't a hard link.
        clerks = [self.clerk("intake"), self.clerk("archive")]
        tool = self.start_watching(clerks, 100_000, JUST_THE_REGISTER)
        self.addCleanup(tool.kill)
        for clerk, name in zip(clerks, ("spool", archives_name)):
            os.rename("spool", name)
            clerk.do(f"lock(folder := os.open('{name}', os.O_RDONLY), 'flock')")
            clerk.do("(register := opened('register'))")
            wait_for_samples(tool)
            clerk.do("os.close(register), os.close(folder)")
            wait_for_samples(tool)

        tool.terminate()
        code = tool.wait()
        report = Path("report").read_text()
        listed = re.findall(r"(\w+)\[.*\n    exclusive flock on lock file .*/(\w+) \(", report)
        self.assertEqual(listed, [("intake", "spool"), ("archive", archives_name)], report)
        return code, report

    def test_a_folder_can_be_a_lock_file(self):
        code, report = self.watch_turns_under_folder("spool")
        self.assertEqual(code, 0, report)

    def test_a_folder_thats_renamed_is_doubtful(self):
        code, report = self.watch_turns_under_folder("queue")
        self.assertEqual(code, 3, report)
        self.assertRegex(report, "UNCERTAIN .*: their lock files have one inode but different paths")

    def test_an_inherited_flock_excludes_nobody(self):
        with open("register", "a") as register:
            fd = register.fileno()
            clerks = [self.clerk("intake", f"lock({fd}, 'flock')", pass_fds=[fd]) for _ in range(2)]
        self.expect(clerks, 1, "one inherited descriptor", "change 1 program")

    def test_a_reused_descriptor_doesnt_lend_its_locks(self):
        Path("index").write_text("entry\n")
        uses = "('register', 'flock'), ('index', 'posix')"
        intake = self.clerk("intake", f"in_background(lambda: alternate({uses}))")
        archive = self.clerk("archive", "lock(opened('register'), 'posix')")
        report = self.expect([intake, archive], 1, "ignore each other", samples=2000)
        self.assertNotIn("couldn't be read", report)

    def test_copies_that_lock_a_record_at_a_time_arent_told_to_change(self):
        code = "in_background(lambda: update_records(range({}, 100_000, 2)))"
        clerks = [self.clerk("intake", code.format(first)) for first in (0, 1)]
        report = self.expect(clerks, 3, "both lock a record at a time", samples=500)
        self.assertNotIn("ADVICE", report)

    def test_a_reader_can_follow_its_advice(self):
        intake = self.clerk("intake", "lock(opened('register'), 'posix')")
        reader = self.clerk("reader", "lock(fd := os.open('register', os.O_RDONLY), 'flock', False)")
        shared = f"shared is enough for 1 program: reader[{reader.pid}]"
        self.expect([intake, reader], 1, "ADVICE exclusive fcntl on the file", shared)

        # The kernel accepts the request, and intake's lock keeps the reader out.
        self.assertIs(reader.do("lock(fd, 'posix', False)"), False)

    def agreeing_clerks(self):
        """Both flock the register, and have no more rights than a tool that gave up tracing."""
        code = "lock(opened('register'), 'flock', wait=True)"
        holder = self.clerk("intake", code, preexec_fn=give_up_tracing)
        waiter = self.clerk("archive", f"in_background(lambda: {code})", preexec_fn=give_up_tracing)
        while f" {waiter.pid} " not in Path("/proc/locks").read_text():
            time.sleep(0.01)
        return holder, waiter

    def test_a_process_that_cant_be_looked_at_is_an_error(self):
        intake, archive = clerks = self.agreeing_clerks()
        options = dict(preexec_fn=give_up_tracing, stderr=subprocess.PIPE, text=True)

        def watch():
            tool = self.start_watching(clerks, 20, **options)
            return tool.communicate()[1], tool.returncode

        self.assertEqual(watch(), ("", 0))
        self.assertEqual(archive.do("hide()"), 0)
        message, code = watch()
        self.assertEqual((code, Path("report").read_text()), (2, ""), message)
        self.assertRegex(message, f"^lockcheck: can't watch process {archive.pid}: .*denied\\n$")

    def test_a_process_that_hides_partway_isnt_cleared(self):
        intake, archive = clerks = self.agreeing_clerks()
        tool = self.start_watching(clerks, 100_000, preexec_fn=give_up_tracing)
        self.addCleanup(tool.kill)

        wait_for_samples(tool)
        self.assertEqual(archive.do("hide()"), 0)
        wait_for_samples(tool)
        tool.terminate()
        code = tool.wait()
        report = Path("report").read_text()
        self.assertEqual(code, 3, report)
        self.assertRegex(report, rf"archive\[{archive.pid}\] couldn't be read in full in .*denied")
        self.assertNotIn(f"intake[{intake.pid}] couldn't", report)
        self.assertNotIn("exited", report)
        self.assertIn("1 file, 0 incompatible pairs, 0 unobserved writers", report)

    def test_a_large_office(self):
        for number in range(500):
            Path(str(number)).write_text("entry\n")
        code = "[lock(opened(str(n)), 'posix', True, {}, 1) for n in range(500)]"
        clerks = [self.clerk(f"desk{desk}", code.format(desk)) for desk in range(20)]
        self.expect(clerks, 1, "20 processes, 500 files, 95,000 incompatible pairs")


unittest.main()
