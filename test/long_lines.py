#!/usr/bin/env python3
"""Serves lines of 1,000 on a real disk, where the tasks hold locks while they wait.

With `tangled`, it draws only lines in which the tasks want wide ranges that overlap.
"""
import random
import sys
import tempfile

from lines import CROWD, WHOLE_FILE, byte, row, serve
from programs import Program


def serve_in_time(name, rows, limit=10):
    """Returns the descriptors in the order in which they were served."""
    served = serve(program, rows, wait_limit=30)
    report = f"{name}: {len(served.order)} were served, in {served.cpu_in_line:.2f} s"
    print(report, flush=True)
    assert len(served.order) == CROWD and served.cpu_in_line < limit, report
    return served.order


def check_chain_behind(name, others):
    """Those that hold a row each want the next one, and ask after the others."""
    length = CROWD - len(others)
    chain, rest = range(1, length + 1), range(length + 1, CROWD + 1)
    rows = [row("hold", 0, byte(length))]
    rows += [row("hold", link, byte(link - 1)) for link in chain]
    rows += [row("wait", other, span) for other, span in zip(rest, others)]
    rows += [row("wait", link, byte(link)) for link in chain]
    assert serve_in_time(name, rows) == [*reversed(chain), *rest]


def check_rows_that_nobody_wants():
    rows = [row("hold", 0, byte(0))]
    rows += [row("hold", 1 + at % CROWD, byte(1 + at)) for at in range(40 * CROWD)]
    rows += [row("wait", 1 + at, byte(0)) for at in range(CROWD)]
    assert serve_in_time("40 rows each", rows) == list(range(1, CROWD + 1))


def check_drawn_line(seed, is_tangled):
    """Each task that has rows holds one below byte `top`, and only wants bytes above that one and up
    to `top`, so there's no deadlock. The rest of its rows are further on."""
    rng = random.Random(seed)
    top, row_count = rng.choice([100, 500, 900, 990]), rng.choice([1, 1, 5, 20])
    end = top + 1 + top * row_count

    def draw_modes():
        share = rng.choice([0, 0, 0.5, 0.99])
        return lambda: "shared" if rng.random() < share else "exclusive"

    def draw_wants(plain, wide):
        chosen = rng.sample(plain, rng.randint(1, 2)) + ([rng.choice(wide)] if is_tangled else [])
        return lambda *args: rng.choice(chosen)(*args)

    held_mode, wanted_mode = draw_modes(), draw_modes()
    holder_wants = draw_wants(
        plain=[
            lambda own: byte(own + 1),
            lambda own: byte(top),
            lambda own: byte(rng.randint(own + 1, min(own + 20, top))),
        ],
        wide=[lambda own: (own + 1, top + 1), lambda own: (rng.randint(own + 1, top), top + 1)],
    )
    other_wants = draw_wants(
        plain=[lambda: WHOLE_FILE, lambda: byte(rng.randrange(end))],
        wide=[lambda: (rng.randint(0, top), rng.randint(top + 1, end))],
    )

    rows = [row("hold", 0, byte(top))]
    rows += [row("hold", 1 + at, byte(at), held_mode()) for at in range(top)]
    rows += [
        row("hold", 1 + at % top, byte(top + 1 + at), held_mode())
        for at in range(top * (row_count - 1))
    ]
    waits = [row("wait", 1 + at, holder_wants(at), wanted_mode()) for at in range(top)]
    others = [row("wait", 1 + at, other_wants(), wanted_mode()) for at in range(top, CROWD)]
    waits = rng.choice([waits, waits[::-1]])
    mixed = rng.sample(waits + others, CROWD)
    rows += rng.choice([others + waits, waits + others, mixed])
    serve_in_time(f"seed {seed}", rows, limit=20)  # README.md gives the worst about 10 s.


with tempfile.TemporaryDirectory() as folder:
    program = Program("line", folder)
    if sys.argv[1:] == ["tangled"]:
        for seed in range(30):
            check_drawn_line(seed, is_tangled=True)
    else:
        check_chain_behind("500 backups", [WHOLE_FILE] * 500)
        check_chain_behind("1 backup and 499 behind it", [WHOLE_FILE] + [byte(5000)] * 499)
        check_chain_behind("10 backups", [WHOLE_FILE] * 10)
        check_rows_that_nobody_wants()
        for seed in range(10):
            check_drawn_line(seed, is_tangled=False)
