"""What the scripts in this folder share. It has no #! line, so it isn't run as one of them."""
import ctypes
import os
import tempfile
import unittest
from pathlib import Path


def give_up_tracing():
    """Lets a hidden process stay hidden from this child, even if the tests run as root."""
    PR_CAPBSET_DROP, CAP_SYS_PTRACE = 24, 19
    ctypes.CDLL(None).prctl(PR_CAPBSET_DROP, CAP_SYS_PTRACE, 0, 0, 0)


class Office(unittest.TestCase):
    """Each test runs in a new folder, where each of `data_files` holds an entry."""

    data_files = ["reg"]

    def setUp(self):
        folder = tempfile.TemporaryDirectory()
        self.addCleanup(folder.cleanup)
        os.chdir(folder.name)
        for name in self.data_files:
            Path(name).write_text("entry\n")
