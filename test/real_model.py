#!/usr/bin/env python3
"""Makes random calls on a real disk, and compares the kernel's locks with a model after each.

This process is the other one. It takes POSIX locks of its own, and removes and replaces names.
"""
import collections
import fcntl
import os
import random
import struct
import tempfile

from programs import Program

SIZE = 6
NAMES = ["inbox", "alias", "other"]
FLOCK = struct.Struct("hhqqi4x")
MODES = {fcntl.F_UNLCK: None, fcntl.F_RDLCK: "shared", fcntl.F_WRLCK: "exclusive"}

# A step that's added crowds out the others, so the earlier walks go without it. Each row has the
# seeds, and the weights of handing back and of passing.
WALKS = [
    (range(0, 100), 0, 0),  # Descriptors live long, since none is handed back.
    (range(100, 300), 3, 0),  # Each lock stays with the descriptor that took it.
    (range(300, 400), 3, 8),  # These take every kind of step.
]


class File:
    def __init__(self, path):
        self.fd = os.open(path, os.O_RDWR | os.O_CREAT)
        self.inode = os.fstat(self.fd).st_ino
        self.locks = {}  # A mode for each (holder, byte). The holder None is this process.

    def in_the_way(self, holder, span, mode):
        return {
            other
            for (other, byte), held in self.locks.items()
            if other != holder and byte in span and "exclusive" in (held, mode)
        }

    def set(self, holder, span, mode):
        for byte in span:
            self.locks.pop((holder, byte), None)
            if mode:
                self.locks[holder, byte] = mode

    def drivers_locks(self):
        return {byte: mode for (holder, byte), mode in self.locks.items() if holder}

    def kernels_lock(self, byte):
        """F_GETLK leaves out this process's own locks."""
        wanted = FLOCK.pack(fcntl.F_WRLCK, os.SEEK_SET, byte, 1, 0)
        return MODES[FLOCK.unpack(fcntl.fcntl(self.fd, fcntl.F_GETLK, wanted))[0]]


class Descriptor:
    def __init__(self, file, can_write):
        self.file, self.can_write, self.has_failed_sync = file, can_write, False


class Walk:
    def __init__(self, seed, hand_back_weight, pass_weight, driver, folder):
        self.rng, self.driver, self.folder = random.Random(seed), driver, folder
        self.files, self.names, self.descriptors = [], {}, {}
        self.history = [f"seed {seed}"]
        self.hand_back_weight, self.pass_weight = hand_back_weight, pass_weight
        for name in ["inbox", "other"]:
            self.replace(name)
        self.link("inbox", "alias")

    def expect(self, line, wanted):
        answer = self.driver.ask(line)
        self.history.append(f"{line} => {answer}")
        assert answer == wanted if wanted == "ok" else wanted in answer, "\n".join(self.history)
        answers_seen[line.split()[0], wanted] += 1

    def remove(self, name):
        self.history.append(f"$ rm -f {name}")
        if self.names.pop(name, None):
            os.remove(f"{self.folder}/{name}")

    def replace(self, name):
        self.remove(name)
        self.history.append(f"$ touch {name}")
        self.names[name] = File(f"{self.folder}/{name}")
        self.files.append(self.names[name])

    def link(self, existing, name):
        if existing in self.names and existing != name:
            self.remove(name)
            self.history.append(f"$ ln {existing} {name}")
            os.link(f"{self.folder}/{existing}", f"{self.folder}/{name}")
            self.names[name] = self.names[existing]

    def lock_elsewhere(self, file, span, mode):
        self.history.append(f"the other process asks for {span} {mode}")
        how = {None: fcntl.LOCK_UN, "shared": fcntl.LOCK_SH, "exclusive": fcntl.LOCK_EX}[mode]
        is_free = not mode or not file.in_the_way(None, span, mode)
        try:
            fcntl.lockf(file.fd, how | fcntl.LOCK_NB if mode else how, len(span), span.start)
        except (BlockingIOError, PermissionError):
            assert not is_free, "\n".join(self.history)
        else:
            assert is_free, "\n".join(self.history)
            file.set(None, span, mode)

    def open(self, label, name, access):
        file = self.names.get(name)
        self.expect(f"open {name} {access} as {label}", "ok" if file else "system: missing")
        if file:
            self.descriptors[label] = Descriptor(file, access == "write")

    def lock(self, label, span, mode):
        descriptor = self.descriptors[label]
        others = descriptor.file.in_the_way(label, span, mode)
        if mode == "exclusive" and not descriptor.can_write:
            wanted = "only open for reading"
        elif others:
            wanted = "locked by this program" if any(others) else "locked by another process"
        else:
            wanted = "ok"
            descriptor.file.set(label, span, mode)
        self.expect(f"lock {label} {span.start} {span.stop} {mode}", wanted)

    def unlock(self, label, span):
        self.descriptors[label].file.set(label, span, None)
        self.expect(f"unlock {label} {span.start} {span.stop}", "ok")

    def pass_locks(self, label, to, span):
        file, receiver = self.descriptors[label].file, self.descriptors[to]
        moving = {byte: file.locks[label, byte] for byte in span if (label, byte) in file.locks}
        if receiver.file is not file:
            wanted = "it isn't the file"
        elif "exclusive" in moving.values() and not receiver.can_write:
            wanted = "only open for reading"
        else:
            wanted = "ok"
            file.set(label, span, None)
            file.locks.update({(to, byte): mode for byte, mode in moving.items()})
        self.expect(f"pass {label} {to} {span.start} {span.stop}", wanted)

    def close(self, label, call):
        descriptor = self.descriptors[label]
        file = descriptor.file
        holds_a_lock = any(holder == label for holder, _ in file.locks)
        if call == "close" and file.drivers_locks() or call == "hand_back" and holds_a_lock:
            return self.expect(f"{call} {label}", "closing it would drop locks")
        self.expect(f"{call} {label}", "system: missing" if descriptor.has_failed_sync else "ok")
        if call == "force":
            file.locks = {key: mode for key, mode in file.locks.items() if key[0] is None}
        del self.descriptors[label]

    def finish(self, label):
        self.unlock(label, range(SIZE))
        self.close(label, "hand_back")

    def change(self, label, call):
        descriptor = self.descriptors[label]
        if call == "sync" and descriptor.can_write and descriptor.file not in self.names.values():
            descriptor.has_failed_sync = True
        if call != "sync" and not descriptor.can_write:
            wanted = "only open for reading"
        else:
            wanted = "system: missing" if descriptor.has_failed_sync else "ok"
        arguments = {"write": "1 text", "resize": "2", "sync": ""}[call]
        self.expect(f"{call} {label} {arguments}", wanted)

    def step(self):
        choice = self.rng.choice
        label, name, start = choice("abcd"), choice(NAMES), self.rng.randrange(SIZE)
        span = range(start, choice([start + 1, self.rng.randint(start + 1, SIZE)]))
        if label not in self.descriptors:
            return self.open(label, name, choice(["read", "write"]))
        file = self.descriptors[label].file
        steps = [
            (6, lambda: self.lock(label, span, "shared")),
            (6, lambda: self.lock(label, span, "exclusive")),
            (5, lambda: self.unlock(label, choice([span, range(SIZE)]))),
            (4, lambda: self.close(label, choice(["close", "force"]))),
            (self.hand_back_weight, lambda: self.close(label, "hand_back")),
            (self.hand_back_weight, lambda: self.finish(label)),
            (
                self.pass_weight,
                lambda: self.pass_locks(label, choice([*self.descriptors]), choice([span, range(SIZE)])),
            ),
            (3, lambda: self.change(label, choice(["write", "resize", "sync"]))),
            (1, lambda: self.lock_elsewhere(file, span, choice(["shared", "exclusive"]))),
            (1, lambda: self.lock_elsewhere(file, range(SIZE), None)),
            (1, lambda: self.link(choice(NAMES), name)),
            (1, lambda: choice([self.remove, self.replace])(name)),
        ]
        weights, actions = zip(*steps)
        self.rng.choices(actions, weights)[0]()

    def compare(self):
        stats = self.driver.open_files()
        device = os.stat(self.folder).st_dev
        open_counts = collections.Counter(stat.st_ino for stat in stats if stat.st_dev == device)
        for file in self.files:
            found = {byte: mode for byte in range(SIZE) if (mode := file.kernels_lock(byte))}
            assert found == file.drivers_locks(), "\n".join([*self.history, f"locked: {found}"])

            # A locked file may have a reader and a writer whose closes have been put off.
            in_use = sum(descriptor.file is file for descriptor in self.descriptors.values())
            left_over = open_counts[file.inode] - in_use
            assert 0 <= left_over <= (2 if found else 0), "\n".join(self.history)
            left_overs_seen.add(left_over)


def take_walk(seed, *weights):
    with program.start(place=str(seed)) as driver:
        walk = Walk(seed, *weights, driver, program.data(str(seed)))
        for _ in range(200):
            walk.step()
            walk.compare()
    for file in walk.files:
        os.close(file.fd)


answers_seen = collections.Counter()
left_overs_seen = set()
with tempfile.TemporaryDirectory() as top:
    program = Program("driver", top)
    for seeds, *weights in WALKS:
        for seed in seeds:
            take_walk(seed, *weights)

# The walks have to reach the rarer answers too.
for answer in [
    ("lock", "locked by another process"),
    ("lock", "locked by this program"),
    ("close", "closing it would drop locks"),
    ("close", "system: missing"),
    ("hand_back", "closing it would drop locks"),
    ("hand_back", "system: missing"),
    ("pass", "it isn't the file"),
    ("pass", "only open for reading"),
    ("write", "system: missing"),
]:
    assert answers_seen[answer], f"no walk reached {answer}"
assert left_overs_seen == {0, 1, 2}, f"the walks only left {left_overs_seen} open"
