#!/usr/bin/env python3
"""Has the built program, $PROGRAM, find real jobs that real shells start."""
import os
import re
import subprocess
import sys
import unittest
from pathlib import Path

from office import Office, give_up_tracing

# A job opens its file, takes its lock, and stays until the tool has had several rounds.
JOB = """
import ctypes, fcntl, os, sys, time

def reads():
    with open(f"/proc/{open('tool').read()}/io") as counts:
        return int(counts.read().split("syscr:")[1].split()[0])

def stay(reads_per_process=20):
    enough = reads() + reads_per_process * (len(os.listdir("/proc")) + 50)
    while reads() < enough:
        time.sleep(0.005)

name, how, *rest = sys.argv[1:]
if how == "records":
    # This starts 2,000 runs, 100 at a time, which each lock a record of their own.
    for first in range(0, 2000, 100):
        ready, is_ready = os.pipe()
        done, is_done = os.pipe()
        for record in range(first, first + 100):
            if not os.fork():
                os.close(is_done)
                fcntl.lockf(os.open(name, os.O_RDWR), fcntl.LOCK_EX, 10, 10 * record)
                os.close(is_ready)
                os.read(done, 1)
                os._exit(0)
        os.close(is_ready)
        os.read(ready, 1)
        stay(reads_per_process=40)
        for fd in (ready, done, is_done):
            os.close(fd)
        for _ in range(100):
            os.wait()
elif how == "hide":
    PR_SET_DUMPABLE = 4
    ctypes.CDLL(None).prctl(PR_SET_DUMPABLE, 0, 0, 0, 0)
else:
    fd = os.open(name, os.O_RDWR)

if how == "flock":
    fcntl.flock(fd, fcntl.LOCK_EX)
elif how == "fcntl":
    fcntl.lockf(fd, fcntl.LOCK_EX, *map(int, rest))
elif how == "helper" and os.fork():
    os.wait()
stay()
"""


def job(arguments, wrapper=""):
    return f"{wrapper} {sys.executable} job.py {arguments}\n"


def under(lock_file):
    return job("reg none", f"flock {lock_file}")


class Jobs(Office):
    def setUp(self):
        super().setUp()
        Path("job.py").write_text(JOB)

    def start(self, command, **options):
        process = subprocess.Popen(command, text=True, preexec_fn=give_up_tracing, **options)
        self.addCleanup(process.wait)
        self.addCleanup(process.kill)
        return process

    def watch(self, *options, **scripts):
        """Has a shell for each name run its script in turn. The watch ends as the last exits."""
        self.shells = {name: self.start(["sh"], stdin=subprocess.PIPE) for name in scripts}
        roots = [f"--under={name}={shell.pid}" for name, shell in self.shells.items()]
        command = [os.environ["PROGRAM"], "-n", "100000", "-i", "1ms", "--file", "reg", *roots, *options]
        tool = self.start(command, stdout=subprocess.PIPE)
        Path("tool").write_text(str(tool.pid))
        for name, script in scripts.items():
            self.shells[name].communicate(script)
        self.report = tool.communicate(timeout=30)[0]
        return tool.returncode

    def expect(self, code, exit_code, problems, *texts):
        self.assertEqual(code, exit_code, self.report)
        lines = re.findall(r"^  ((?:INCOMPATIBLE|UNCERTAIN) .*)", self.report, re.M)
        self.assertEqual(lines, problems, self.report)
        for text in texts:
            self.assertIn(text, self.report)

    def test_wrappers_that_lock_different_files(self):
        code = self.watch(intake=3 * under("a.lock"), archive=2 * under("b.lock"))
        pair = "INCOMPATIBLE intake[3 processes] and archive[2 processes]: they lock different files"
        last = "\n\n5 processes, 1 file, 1 incompatible pair, 0 unobserved writers.\n"
        self.expect(code, 1, [pair], "change 1 program: archive[2 processes]\n", last)
        self.assertEqual(self.report.count("\n    exclusive flock on lock file "), 2)

    def test_wrappers_that_agree(self):
        self.expect(self.watch(intake=3 * under("a.lock"), archive=2 * under("a.lock")), 0, [])

    def test_a_run_that_never_locks(self):
        code = self.watch(intake=3 * job("reg flock") + job("reg none"))
        unobserved = "UNOBSERVED intake[1 of 4 processes]: never seen locking in "
        self.expect(code, 3, [], "intake[4 processes]: writer", unobserved)

    def test_a_run_that_takes_the_other_kind_of_lock(self):
        code = self.watch(intake=2 * job("reg flock") + job("reg fcntl"))
        pair = "INCOMPATIBLE intake[3 processes] among themselves: flock and fcntl locks ignore each other"
        advice = "ADVICE exclusive fcntl on the file\n    change 1 program: intake[3 processes]\n"
        self.expect(code, 1, [pair], advice)

    def test_a_job_that_cant_be_changed(self):
        scripts = dict(vendor=3 * job("reg flock"), intake=2 * job("reg fcntl"))
        code = self.watch("--keep", "vendor", "--keep", "Vendor", **scripts)
        pair = "INCOMPATIBLE vendor[3 processes] and intake[2 processes]: flock and fcntl locks ignore each other"
        ending = (
            "  ADVICE exclusive flock on the file\n"
            "    change 1 program: intake[2 processes]\n"
            "    keep 1 program: vendor[3 processes]\n\n"
            "--keep Vendor matched no program.\n5 processes, 1 file"
        )
        self.expect(code, 1, [pair], ending)

    def test_runs_that_each_lock_a_record(self):
        code = self.watch(intake="".join(job(f"reg fcntl 10 {first}") for first in (0, 20, 40)))
        doubt = "both lock a record at a time, and no two of their locks were seen to conflict"
        self.expect(code, 3, [f"UNCERTAIN intake[3 processes] among themselves: {doubt}"])

    def test_a_helper_inherits_its_wrappers_flock(self):
        code = self.watch(intake=job("reg helper", "flock a.lock"))
        doubt = "they share one inherited flock, which is safe only if they take turns"
        self.expect(code, 3, [f"UNCERTAIN intake[2 processes] among themselves: {doubt}"])

    def test_a_wrapper_that_keeps_its_lock_to_itself_is_missed(self):
        self.expect(self.watch(intake=under("--close a.lock")), 3, [], "UNOBSERVED intake[")

    def test_a_shell_that_starts_nothing(self):
        code = self.watch(intake=3 * under("a.lock"), archive="")
        pid = self.shells["archive"].pid
        self.expect(code, 3, [], f"\nNothing under process {pid} was seen using a reported file.\n")

    def test_a_child_that_cant_be_looked_at(self):
        code = self.watch(intake=under("a.lock") + job("reg hide"), archive=under("a.lock"))
        self.expect(code, 3, [], "\n\n1 process couldn't be looked at.\n2 processes, 1 file")

    def test_processes_that_exit_as_theyre_looked_at_dont_count(self):
        churn = "for n in $(seq 1500); do flock a.lock dd if=reg of=/dev/null status=none; done\n"
        self.expect(self.watch(intake=under("a.lock") + churn), 0, [])

    def test_threads_that_end_as_theyre_looked_at_dont_count(self):
        code = "import os, threading, time; f = open('reg'); time.sleep(0.002)"
        threads = "[threading.Thread(target=time.sleep, args=[9]).start() for _ in range(20)]"
        run = f'{sys.executable} -S -c "{code}; {threads}; os._exit(0)"\n'
        self.expect(self.watch(intake=under("a.lock") + 100 * run), 0, [])

    def test_a_job_that_runs_2000_times(self):
        code = self.watch(intake=job("reg records"), fees=job("reg flock"))
        doubt = "both lock a record at a time, and no two of their locks were seen to conflict"
        fees = re.search(r"fees\[\d+\]", self.report)[0]
        problems = [
            f"UNCERTAIN intake[2,000 processes] among themselves: {doubt}",
            f"INCOMPATIBLE intake[2,000 processes] and {fees}: flock and fcntl locks ignore each other",
        ]
        self.expect(code, 1, problems, "\n2,001 processes, 1 file, 1 incompatible pair, 0 unobserved")
        self.assertEqual(self.report.count("\n"), 12, self.report)

    def test_lockcheck_doesnt_find_itself(self):
        with open("reg", "a") as register:
            command = f"exec {os.environ['PROGRAM']} -n 3 --file reg --under $$"
            tool = self.start(["sh", "-c", command], stdout=subprocess.PIPE, pass_fds=[register.fileno()])
            self.report = tool.communicate()[0]
        self.expect(tool.returncode, 3, [], "\n0 processes, 1 file")


unittest.main()
