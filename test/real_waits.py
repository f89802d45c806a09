#!/usr/bin/env python3
"""Checks waiting on a real disk and a real clock. This process is the other one."""
import fcntl
import os
import subprocess
import tempfile
import time

CROWD = 1000


def start(*args):
    return subprocess.Popen([program, *args], cwd=folder, text=True, stdout=subprocess.PIPE)


def finish(waiter):
    """Returns the processor time that it used."""
    _, status, usage = os.wait4(waiter.pid, 0)
    waiter.returncode = os.waitstatus_to_exitcode(status)
    assert waiter.returncode == 0
    return usage.ru_utime + usage.ru_stime


def ask(access, limit_ms):
    waiter = start("one", access, str(limit_ms))
    assert waiter.stdout.readline() == "asking\n"
    return waiter


def check_served_after_release():
    fcntl.lockf(inbox, fcntl.LOCK_EX)
    waiter = ask("write", 5000)
    time.sleep(2)
    released = time.monotonic()
    fcntl.lockf(inbox, fcntl.LOCK_UN)
    assert waiter.stdout.readline() == "served\n"
    delay = time.monotonic() - released
    assert delay < 0.1, f"it was served after {delay:.3f} s"
    seconds = finish(waiter)
    assert seconds < 0.2, f"it used {seconds:.3f} s of processor time"


def check_refused(access, limit_ms, answer, least, most):
    fcntl.lockf(inbox, fcntl.LOCK_EX)
    began = time.monotonic()
    waiter = ask(access, limit_ms)
    asked = time.monotonic()
    assert waiter.stdout.readline() == f"inbox: {answer}\n"
    ended = time.monotonic()
    assert ended - began >= least and ended - asked < most, f"it took {ended - asked:.3f} s"
    finish(waiter)
    fcntl.lockf(inbox, fcntl.LOCK_UN)


def check_upgrade_by_passing():
    waiter = start("upgrade")
    assert waiter.stdout.read().splitlines() == [
        "bytes 0..10 exclusive, held by descriptor 3 (inbox)",
        "bytes 0..10 exclusive, wanted by descriptor 2 (inbox)",
        "served",
    ]
    finish(waiter)


def check_crowd(crowd):
    inbox.truncate(0)
    began = time.monotonic()
    seconds = finish(start(crowd, str(CROWD)))
    # The heavier crowds go by processor time, which a busy machine doesn't add to.
    if crowd in ["writers", "readers"]:
        seconds = time.monotonic() - began
    assert seconds < 10, f"{crowd} took {seconds:.2f} s"
    inbox.seek(0)
    numbers = [int(line) for line in inbox]

    # Readers don't wait behind each other, so they have no order to keep.
    assert (sorted(numbers) if crowd == "readers" else numbers) == list(range(1, CROWD + 1))


with tempfile.TemporaryDirectory() as folder:
    program = f"{folder}/waiter"
    subprocess.run(["stet", "build", "testdata/waiter.stet", "-o", program], check=True)
    os.mkdir(f"{folder}/data")
    inbox = open(f"{folder}/data/inbox", "w+")
    check_served_after_release()
    check_refused("write", 1000, "timed out waiting for a lock", 1, 1.5)
    check_refused("write", 0, "timed out waiting for a lock", 0, 0.5)
    check_refused("read", 5000, "it's only open for reading", 0, 0.5)
    check_upgrade_by_passing()
    for crowd in ["writers", "readers", "passing", "chain", "among_ranges"]:
        check_crowd(crowd)
