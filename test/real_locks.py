#!/usr/bin/env python3
"""Checks the package on a real disk, against this process's own POSIX record locks."""
import fcntl
import os
import resource
import select
import tempfile
import time

from programs import Program

MAX_OFFSET = 1 << 61
MANY = 10_000
JOBS = 100_000
PASSES = 100_000


def expect(line, wanted="ok"):
    answer = driver.ask(line)
    assert answer == wanted, f"{line}: {answer}"


def can_lock(byte, mode):
    try:
        fcntl.lockf(inbox, mode | fcntl.LOCK_NB, 1, byte)
    except (BlockingIOError, PermissionError):
        return False
    fcntl.lockf(inbox, fcntl.LOCK_UN, 1, byte)
    return True


def expect_locks(wanted, offsets=range(10)):
    """Compares the driver's locks with a picture: x is exclusive, s is shared and . is free."""
    found = "".join(
        "." if can_lock(byte, fcntl.LOCK_EX) else "s" if can_lock(byte, fcntl.LOCK_SH) else "x"
        for byte in offsets
    )
    assert found == wanted, f"{found} isn't {wanted}"


def check_closing():
    expect("open alias read")
    expect("open inbox write")
    expect("lock alias 0 3 shared")
    expect("lock inbox 2 4 shared")
    expect("lock inbox 5 9 exclusive")
    expect("unlock inbox 6 7")
    expect_locks("ssss.x.xx.")

    expect("unlock alias 0 10")
    expect(
        "close alias",
        "alias: closing it would drop locks: bytes 2..4 shared, held by descriptor 2 (inbox); "
        "bytes 5..6 exclusive, held by descriptor 2 (inbox); "
        "bytes 7..9 exclusive, held by descriptor 2 (inbox)",
    )
    expect("peek alias")
    expect("close_in_second_table alias", "alias: the descriptor is closed")
    expect_locks("..ss.x.xx.")

    expect("force alias")
    expect_locks("..........")


def check_other_process():
    fcntl.lockf(inbox, fcntl.LOCK_SH, 1, 4)
    expect(f"lock inbox 0 {MAX_OFFSET} exclusive", "inbox: locked by another process")
    fcntl.lockf(inbox, fcntl.LOCK_UN)
    expect(f"lock inbox 0 {MAX_OFFSET} exclusive")
    expect_locks("xx", [0, MAX_OFFSET - 1])
    expect(f"unlock inbox 0 {MAX_OFFSET}")


def check_contents():
    expect("lock inbox 1 8 exclusive")
    for line, answer in [
        ("write inbox 0 hello", "ok"),
        ("sync inbox", "ok"),
        ("resize inbox 2", "ok"),
        ("size inbox", "2"),
        ("read inbox", "he"),
    ]:
        expect(line, answer)
        expect_locks(".xxxxxxx..")
    expect("unlock inbox 0 10")


def open_count():
    """How many descriptors the driver has for the file."""
    file = os.fstat(inbox.fileno())
    return sum(os.path.samestat(stat, file) for stat in driver.open_files())


def check_handing_back_the_first_to_lock():
    expect("open alias read")
    expect("open inbox write")
    expect("lock alias 0 10 shared")
    expect("lock inbox 5 20 shared")
    expect(f"unlock alias 0 {MAX_OFFSET}")
    expect("hand_back alias")
    expect_locks("." * 5 + "s" * 15 + ".", range(21))
    expect("lock inbox 5 20 exclusive")
    expect_locks("." * 5 + "x" * 15 + ".", range(21))
    expect("unlock inbox 5 20")
    assert open_count() == 1
    expect("hand_back inbox")


def check_many_jobs(access):
    resource.prlimit(driver.pid, resource.RLIMIT_NOFILE, (1024, 1024))
    expect(f"open alias {access}")
    expect("lock alias 0 1 shared")
    job = ["open inbox write", "lock inbox 10 20 exclusive", "unlock inbox 10 20", "hand_back inbox"]
    batch = job * 100
    for _ in range(JOBS // 100):
        driver.send(*batch)
        for line in batch:
            answer = driver.answer()
            assert answer == "ok", f"{line}: {answer}"
        assert open_count() <= 2

    expect_locks("s.", [0, 10])
    expect("unlock alias 0 1")
    expect("close alias")
    assert open_count() == 0


def check_passing_back_and_forth():
    expect("open inbox write")
    expect("open alias write")
    expect("lock inbox 0 10 exclusive")
    began, tries = time.monotonic(), 0

    # On a busy machine, this process may get no turn during one batch of passes.
    while tries < 100:
        assert time.monotonic() - began < 60, f"it only tried {tries} times"
        asked = time.monotonic()
        driver.send(f"pass_back_and_forth inbox alias {PASSES}")
        while not select.select([driver.stdout], [], [], 0)[0]:
            assert not can_lock(0, fcntl.LOCK_SH)
            tries += 1
        assert driver.answer() == "ok"
        seconds = time.monotonic() - asked
        assert seconds < 5, f"the passes took {seconds:.2f} s"

    expect("hand_back alias")
    expect("unlock inbox 0 10")
    expect("close inbox")
    assert open_count() == 0


def expect_quickly(line, wanted="ok"):
    """A call takes about 0.01 s, or 0.5 s if it goes through the ranges once for each of them."""
    before = driver.cpu_time().own
    answer = driver.ask(line)
    seconds = driver.cpu_time().own - before
    assert answer.startswith(wanted), f"{line}: {answer[:200]}"
    assert seconds < 0.2, f"{line} took {seconds:.2f} s"


def check_many_ranges(access, mode, picture):
    expect(f"open inbox {access}")
    expect("open alias write")
    for row in range(MANY):
        expect(f"lock inbox {2 * row} {2 * row + 1} {mode}")
    expect("count inbox", str(MANY))
    expect_locks(picture, range(2 * MANY - 4, 2 * MANY + 1))

    expect_quickly("count alias", str(MANY))
    expect_quickly("close alias", "alias: closing it would drop locks")
    expect("open alias read as passer")
    expect_quickly("hand_back passer")
    expect_quickly("hand_back inbox", "inbox: closing it would drop locks")
    expect_quickly(f"lock alias 0 {MAX_OFFSET} exclusive", "alias: locked by this program")
    expect_quickly(f"pass inbox alias 0 {MAX_OFFSET}")
    expect_quickly("hand_back alias", "alias: closing it would drop locks")
    expect_quickly(f"pass alias inbox 0 {MAX_OFFSET}")
    expect_quickly(f"unlock alias 0 {MAX_OFFSET}")
    expect_quickly(f"unlock inbox {MANY // 2} {MAX_OFFSET}")
    expect_quickly("lock alias 1 2 exclusive")
    expect_locks(picture[0] + "x" + picture[0], range(3))
    expect_quickly(f"unlock inbox 0 {MAX_OFFSET}")
    expect_quickly("unlock alias 1 2")
    expect_locks("...", [0, 1, 2 * MANY - 2])
    expect("close inbox")
    expect("close alias")


with tempfile.TemporaryDirectory() as folder:
    program = Program("driver", folder)
    inbox = open(program.data() / "inbox", "w+")
    os.link(program.data() / "inbox", program.data() / "alias")
    with program.start() as driver:
        check_closing()
        check_other_process()
        check_contents()
        expect("close inbox")
        check_handing_back_the_first_to_lock()
        check_many_jobs("read")
        check_many_jobs("write")
        check_passing_back_and_forth()
        check_many_ranges("write", "exclusive", "x.x..")
        check_many_ranges("read", "shared", "s.s..")
