#!/usr/bin/env python3
"""Serves lines of 1,000 on a real disk, where the tasks hold locks while they wait."""
import os
import subprocess
import tempfile

CROWD = 1000
WHOLE_FILE = (0, 1 << 61)


def byte(at):
    return at, at + 1


def row(verb, descriptor, span, mode="exclusive"):
    return f"{verb} {descriptor} {span[0]} {span[1]} {mode}\n"


def serve(name, rows):
    """Returns the descriptors in the order in which they were served. It goes by processor time,
    which a busy machine doesn't add to, and starts at the first wait."""
    pipes = {"stdin": subprocess.PIPE, "stdout": subprocess.PIPE}
    with subprocess.Popen([program], cwd=folder, text=True, **pipes) as line:
        line.stdin.writelines(rows)
        line.stdin.close()
        assert line.stdout.readline() == "asking\n"
        with open(f"/proc/{line.pid}/stat") as stat:
            ticks = sum(map(int, stat.read().rpartition(")")[2].split()[11:13]))
        endings = [ending.split(maxsplit=1) for ending in line.stdout]
        _, status, usage = os.wait4(line.pid, 0)
        line.returncode = os.waitstatus_to_exitcode(status)

    seconds = usage.ru_utime + usage.ru_stime - ticks / os.sysconf("SC_CLK_TCK")
    served = [int(descriptor) for descriptor, outcome in endings if outcome == "served\n"]
    report = f"{name}: {len(served)} were served, in {seconds:.2f} s"
    print(report, flush=True)
    assert line.returncode == 0 and len(served) == CROWD and seconds < 10, report
    return served


def check_chain_behind(name, others):
    """Those that hold a row each want the next one, and ask after the others."""
    length = CROWD - len(others)
    chain, rest = range(1, length + 1), range(length + 1, CROWD + 1)
    rows = [row("hold", 0, byte(length))]
    rows += [row("hold", link, byte(link - 1)) for link in chain]
    rows += [row("wait", other, span) for other, span in zip(rest, others)]
    rows += [row("wait", link, byte(link)) for link in chain]
    assert serve(name, rows) == [*reversed(chain), *rest]


def check_rows_that_nobody_wants():
    rows = [row("hold", 0, byte(0))]
    rows += [row("hold", 1 + at % CROWD, byte(1 + at)) for at in range(40 * CROWD)]
    rows += [row("wait", 1 + at, byte(0)) for at in range(CROWD)]
    assert serve("40 rows each", rows) == list(range(1, CROWD + 1))


with tempfile.TemporaryDirectory() as folder:
    program = f"{folder}/line"
    subprocess.run(["stet", "build", "testdata/line.stet", "-o", program], check=True)
    os.mkdir(f"{folder}/data")
    check_chain_behind("500 backups", [WHOLE_FILE] * 500)
    check_chain_behind("1 backup and 499 behind it", [WHOLE_FILE] + [byte(5000)] * 499)
    check_chain_behind("10 backups", [WHOLE_FILE] * 10)
    check_rows_that_nobody_wants()
