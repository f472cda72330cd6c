#!/usr/bin/env python3
"""Has the built program, $PROGRAM, watch real processes that keep changing their files and locks."""
import itertools
import os
import re
import signal
import subprocess
import sys
import unittest

from office import Office

# Each process repeats a routine, which is a line of Python, until it's killed or 5 minutes pass.
DESK = """
import fcntl, os, random, sys, time
from fcntl import LOCK_EX, LOCK_UN

def opened(name):
    return os.open(name, os.O_RDWR | os.O_CREAT)

def busy(seconds):
    until = time.monotonic() + seconds
    while time.monotonic() < until:
        pass

def step(outer, inner, also_fcntl=False):
    first = opened(outer)
    if outer.endswith(".lock"):
        fcntl.flock(first, LOCK_EX)
    second = opened(inner)
    if also_fcntl:
        fcntl.lockf(second, LOCK_EX)
    busy(0.002)
    os.close(second)
    os.close(first)

def under(lock_file, name, number):
    "Has the file open as that descriptor, under an flock. A fixed time could match a sample's pace."
    fcntl.flock(lock_file, LOCK_EX)
    first = opened(name)
    moved = fcntl.fcntl(first, fcntl.F_DUPFD, number)
    os.close(first)
    busy(random.uniform(0.0003, 0.001))
    os.close(moved)
    fcntl.flock(lock_file, LOCK_UN)

def under_new(name):
    lock_file = opened(name)
    fcntl.flock(lock_file, LOCK_EX)
    register = opened("reg")
    time.sleep(0.05)
    os.close(register)
    os.remove(name)
    os.close(lock_file)
    time.sleep(random.random() / 5)

def take_turn(descriptor):
    fcntl.flock(descriptor, LOCK_EX)
    time.sleep(0.005)
    fcntl.flock(descriptor, LOCK_UN)
    time.sleep(random.random() / 50)

def fork_workers(count):
    "Returns the descriptor that this process opened itself, and a worker's inherited one."
    first = opened("reg")
    for _ in range(count):
        if not os.fork():
            return opened("reg"), first
    return first, first

exec(sys.argv[2])
routine = compile(sys.argv[1], "routine", "exec")
os.write(1, b"%d\\n" % os.getpid())
end = time.monotonic() + 300
while time.monotonic() < end:
    exec(routine)
"""


def entry(report, name):
    """The lines about one process."""
    return re.search(rf"^  {name}\[.*\n(    .*\n)*", report, re.M)[0]


class Routines(Office):
    data_files = ["reg", "fees", "log"]

    def start(self, *command):
        process = subprocess.Popen(command, text=True, stdout=subprocess.PIPE)
        self.addCleanup(process.stdout.close)
        self.addCleanup(process.wait)
        self.addCleanup(process.kill)
        return process

    def desk(self, name, routine, setup=""):
        process = self.start(sys.executable, "-c", DESK, routine, setup)
        process.stdout.readline()
        return f"{name}={process.pid}"

    def family(self, routine, worker_count):
        """Returns the parent's pid, and all of the pids."""
        setup = f"own, inherited = fork_workers({worker_count})"
        parent = self.start(sys.executable, "-c", DESK, routine, setup)
        pids = [parent.stdout.readline().strip() for _ in range(1 + worker_count)]
        for pid in pids:
            self.addCleanup(os.kill, int(pid), signal.SIGKILL)
        return str(parent.pid), pids

    def stop(self, desk):
        os.kill(int(desk.split("=")[1]), signal.SIGKILL)

    def watch(self, *arguments, samples=20_000, interval="0s"):
        """By default it doesn't pause, and so has as many chances to go wrong as 100 usual watches."""
        options = ["-n", str(samples), "-i", interval, "--file", "reg"]
        tool = self.start(os.environ["PROGRAM"], *options, *arguments)
        report = tool.stdout.read()
        return tool.wait(), report

    def test_a_lock_file_thats_let_go_before_the_register_is_opened_doesnt_count(self):
        intake = self.desk("intake", "step('office.lock', 'fees'); step('log', 'reg')")
        archive = self.desk("archive", "step('office.lock', 'reg'); step('log', 'log')")
        code, report = self.watch(intake, archive)
        self.assertEqual(code, 3, report)
        self.assertTrue(entry(report, "intake").endswith("locking in 0\n"), report)
        self.assertIn("UNOBSERVED intake", report)
        self.assertIn("/office.lock ", entry(report, "archive"))

    def expect_no_stray_lock_file(self, also_fcntl):
        routine = f"step('reg.lock', 'reg', {also_fcntl}); step('fees.lock', 'fees')"
        intake = self.desk("intake", routine)
        archive = self.desk("archive", "step('reg.lock', 'reg'); step('log', 'log')")
        code, report = self.watch(intake, archive)
        self.assertEqual(code, 0, report)
        self.assertNotIn("fees.lock", report)

    def test_another_files_lock_file_doesnt_spoil_a_correct_program(self):
        self.expect_no_stray_lock_file(also_fcntl=False)

    def test_nor_does_it_if_the_program_locks_the_register_too(self):
        self.expect_no_stray_lock_file(also_fcntl=True)

    def test_just_the_lock_file_that_covers_the_register_counts_however_its_descriptors_lie(self):
        # The register comes before or after the lock files, and may have many others on each side.
        for number, others in itertools.product((100, 900), (0, 30)):
            setup = (
                "ours = os.dup2(opened('a.lock'), 500); stray = os.dup2(opened('b.lock'), 501); "
                "log = opened('log'); "
                f"[fcntl.fcntl(log, fcntl.F_DUPFD, start) for start in {others} * (200, 600, 910)]"
            )
            routine = f"under(ours, 'reg', {number}); under(stray, 'fees', {number})"
            intake = self.desk("intake", routine, setup)
            report = self.watch(intake, samples=500)[1]
            self.stop(intake)
            self.assertEqual(re.findall(r"/(\w+\.lock) ", report), ["a.lock"], report)

    def test_programs_that_each_remove_their_own_lock_file_never_pass(self):
        desks = [self.desk("intake", "under_new('a.lock')"), self.desk("archive", "under_new('b.lock')")]
        for _ in range(5):
            code, report = self.watch(*desks, samples=100, interval="10ms")

            # It's 3 if the disk gave one inode to both lock files, and otherwise 1.
            self.assertIn(code, (1, 3), report)
            self.assertNotIn("b.lock", entry(report, "intake"))
            self.assertNotIn("a.lock", entry(report, "archive"))

    def expect_of_family(self, routine, worker_count, by_pid, found):
        parent, pids = self.family(routine, worker_count)
        for arguments, (exit_code, lines) in ((pids, by_pid), (["--under", parent], found)):
            code, report = self.watch(*arguments, samples=300, interval="3ms")
            self.assertEqual(code, exit_code, report)
            self.assertEqual(re.findall(r"(INCOMPATIBLE|UNCERTAIN) .*?: ([^,]*)", report), lines, report)

    def test_a_worker_that_flocks_only_its_own_descriptor_passes(self):
        self.expect_of_family("take_turn(own)", 1, (0, []), (0, []))

    def test_so_do_two(self):
        self.expect_of_family("take_turn(own)", 2, (0, []), (0, []))

    def expect_inherited(self, routine):
        by_pid = (1, [("INCOMPATIBLE", "they flock one inherited descriptor")])
        self.expect_of_family(routine, 1, by_pid, (3, [("UNCERTAIN", "they share one inherited flock")]))

    def test_a_worker_that_flocks_the_inherited_descriptor_doesnt(self):
        self.expect_inherited("take_turn(inherited)")

    def test_nor_does_one_that_flocks_either(self):
        self.expect_inherited("take_turn(random.choice((own, inherited)))")


unittest.main()
