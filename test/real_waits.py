#!/usr/bin/env python3
"""Checks waiting on a real disk and a real clock. This process is the other one."""
import fcntl
import tempfile
import time

from programs import Program


def check_served_after_release():
    fcntl.lockf(inbox, fcntl.LOCK_EX)
    with program.start("one", "write", "5000") as waiter:
        assert waiter.answer() == "asking"
        time.sleep(2)
        released = time.monotonic()
        fcntl.lockf(inbox, fcntl.LOCK_UN)
        assert waiter.answer() == "served"
        delay = time.monotonic() - released
        assert delay < 0.1, f"it was served after {delay:.3f} s"
        assert waiter.last_answers() == []
        seconds = waiter.cpu_time().with_kernel
        assert seconds < 0.2, f"it used {seconds:.3f} s of processor time"


def check_refused(access, limit_ms, answer, least, most):
    fcntl.lockf(inbox, fcntl.LOCK_EX)
    began = time.monotonic()
    with program.start("one", access, str(limit_ms)) as waiter:
        assert waiter.answer() == "asking"
        asked = time.monotonic()
        assert waiter.answer() == f"inbox: {answer}"
        ended = time.monotonic()
        assert ended - began >= least and ended - asked < most, f"it took {ended - asked:.3f} s"
    fcntl.lockf(inbox, fcntl.LOCK_UN)


def check_upgrade_by_passing():
    with program.start("upgrade") as waiter:
        assert waiter.last_answers() == [
            "bytes 0..10 exclusive, held by descriptor 3 (inbox)",
            "bytes 0..10 exclusive, wanted by descriptor 2 (inbox)",
            "served",
        ]


with tempfile.TemporaryDirectory() as folder:
    program = Program("waiter", folder)
    inbox = open(program.data() / "inbox", "w+")
    check_served_after_release()
    check_refused("write", 1000, "timed out waiting for a lock", 1, 1.5)
    check_refused("write", 0, "timed out waiting for a lock", 0, 0.5)
    check_refused("read", 5000, "it's only open for reading", 0, 0.5)
    check_upgrade_by_passing()
