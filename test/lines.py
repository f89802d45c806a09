"""Describes a line for testdata/line.stet, and has it served, for the scripts beside this file."""
import collections
import time

CROWD = 1000
WHOLE_FILE = (0, 1 << 61)

# The descriptors in the order in which they were served, and how many seconds that took: by the
# clock, in processor time, and in processor time from the first wait on.
Served = collections.namedtuple("Served", ["order", "seconds", "cpu", "cpu_in_line"])


def byte(at):
    return at, at + 1


def row(verb, descriptor, span, mode="exclusive"):
    return f"{verb} {descriptor} {span[0]} {span[1]} {mode}"


def serve(program, rows, wait_limit):
    """Every wait has to be served. Their limit is a number of seconds, or "forever"."""
    db = program.data() / "db"
    db.write_text("")
    began = time.monotonic()
    with program.start(str(wait_limit)) as line:
        line.send(*rows)
        line.stdin.close()
        assert line.answer() == "asking"
        before = line.cpu_time().with_kernel
        failures = line.last_answers()
        cpu = line.cpu_time().with_kernel

    seconds = time.monotonic() - began
    assert not failures, f"{len(failures)} waits failed, as in {failures[0]}"
    return Served([int(number) for number in db.read_text().split()], seconds, cpu, cpu - before)
