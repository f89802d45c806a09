#!/usr/bin/env python3
"""Has 1,000 tasks wait with no limit on a real disk, and checks that they're served in order."""
import tempfile

from lines import CROWD, WHOLE_FILE, byte, row, serve
from programs import Program

TASKS = list(range(1, CROWD + 1))
OTHER = CROWD + 1


def serve_behind_byte_0(rows):
    return serve(program, [row("hold", 0, byte(0)), *rows], "forever")


def all_want_byte_0(mode="exclusive"):
    return [row("wait", task, byte(0), mode) for task in TASKS]


def check_writers():
    served = serve_behind_byte_0(all_want_byte_0())
    assert served.order == TASKS and served.seconds < 10, served


# Readers don't wait behind each other, so they have no order to keep.
def check_readers():
    served = serve_behind_byte_0(all_want_byte_0("shared"))
    assert sorted(served.order) == TASKS and served.seconds < 10, served


# The rest are heavier, so they go by processor time. Here each holds a byte, and so goes ahead of
# one that wants the whole file.
def check_going_ahead():
    holds = [row("hold", task, byte(task)) for task in TASKS]
    served = serve_behind_byte_0([*holds, row("wait", OTHER, WHOLE_FILE), *all_want_byte_0()])
    assert served.order == [*TASKS, OTHER] and served.cpu < 10, served


# Each takes a byte as it arrives, and wants the one that the task before it holds.
def check_chain():
    rows = []
    for task in TASKS:
        rows += [row("hold", task, byte(task)), row("wait", task, byte(task - 1))]
    served = serve_behind_byte_0(rows)
    assert served.order == TASKS and served.cpu < 10, served


def check_among_many_ranges():
    ranges = [row("hold", OTHER, byte(2 * at)) for at in range(1, 10_001)]
    served = serve_behind_byte_0(ranges + all_want_byte_0())
    assert served.order == TASKS and served.cpu < 10, served


with tempfile.TemporaryDirectory() as folder:
    program = Program("line", folder)
    check_writers()
    check_readers()
    check_going_ahead()
    check_chain()
    check_among_many_ranges()
