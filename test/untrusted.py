#!/usr/bin/env python3
"""Checks that untrusted code has just the access of the descriptors that it's given."""
import re
import tempfile

from importer import Importer

# W holds the file and has written to it, another writer is waiting, and R only reads.
PROGRAM = """\
import acme/recordlocks { DiskFiles, Files, LockTable, Locks, whole_file }
import grants
import guest
import io
import tasks

fn main() {
  io.make_folders("mail")
  with Files = DiskFiles.new(grants.writable("mail")), Locks = LockTable.new() {
    w = Locks.open("inbox", :create)
    Locks.lock(w, whole_file, :exclusive)
    Locks.resize(w, 0)
    Locks.write(w, 0, "Hello")
    (waiter, r) = (Locks.open("inbox", :write), Locks.open("inbox", :read))
    _ = tasks.all(
      () => {
        recordlocks.wait_for_lock(waiter, whole_file, :exclusive, 30s)
        Console.print("served")
      },
      () => {
        while Locks.line(r).is_empty() and tasks.sleep(1ms) is :woke {}
        Console.print(guest.visit(GIVEN) catch error { "{error}" })
        Locks.unlock(Locks.held(r)[0].holders[0], whole_file)
      },
    )
  }
}
"""

GUEST = """\
pub module

import acme/recordlocks {{ Descriptor, Error, Locks, whole_file }}

pub fn visit(given: Descriptor) -> Text fails Error uses {uses} {{
  {body}
}}
"""

# Each way to get at the file's other descriptors, and what it has to be granted.
OVERRIDE = "recordlocks.close_dropping_locks"
LISTS = {
    "Locks.descriptors": ("Locks.descriptors(given)", []),
    "Locks.held": ("Locks.held(given).flat_map(held => held.holders)", []),
    "Locks.line": ("Locks.line(given).map(request => request.descriptor)", []),
    OVERRIDE: (f"{OVERRIDE}(given).flat_map(held => held.holders)", [OVERRIDE]),
}

# Each way to gain a lock, with its arguments and what the compiler says to untrusted code.
LOCKING = {
    "Locks.lock": ("given, whole_file, :shared", "package-not-granted.*Locks.lock"),
    "Locks.pass": ("given, given, whole_file", "package-not-granted.*Locks.pass"),
    "recordlocks.wait_for_lock": (
        "given, whole_file, :shared, 1s",
        "wait_for_lock, and no `may` line can grant it",
    ),
}


def invite(body, given="r", uses=(), grants=(), is_trusted=False):
    """The guest always uses `Locks` and is granted it, besides what's listed."""
    granted = ", ".join(["recordlocks.Locks", *grants])
    app.configure("folder guest " + ("trusted" if is_trusted else f"restricted\n  may use {granted}"))
    app.write("src/main.stet", PROGRAM.replace("GIVEN", given))
    app.write("guest/guest.stet", GUEST.format(uses=", ".join(["Locks", *uses]), body=body))


def inbox():
    return (app.folder / "mail/inbox").read_text()


def check_lists():
    for name, (listed, more) in LISTS.items():
        body = f'Locks.resize({listed}[0], 0)\n  "emptied"'
        invite(body, uses=more, grants=more)
        log = app.stet("check").stdout
        assert f"{name}, and no `may` line can grant it" in log, f"{name}: {log}"

        # Trusted code can use what's listed. The override leaves the program no lock to release.
        invite(body, uses=more, is_trusted=True)
        if name == OVERRIDE:
            app.passes("check")
        else:
            assert app.run() == "emptied\nserved\n" and inbox() == ""


# The same code may wait for a lock, or pass one, as may take a plain one.
def check_locking():
    for name, (arguments, refusal) in LOCKING.items():
        body = f'{name}({arguments})\n  "locked"'
        invite(body, uses=[name, "tasks"], is_trusted=True)
        app.build()
        invite(body, uses=[name, "tasks"], grants=["files", "tasks"])
        app.expect_refusal(refusal)


def check_what_it_is_given():
    invite('"{Locks.read(given, whole_file).utf8_lossy()} {Locks.size(given)}"')
    assert app.run() == "Hello 5\nserved\n"

    for change in ['Locks.write(given, 0, "J")', "Locks.resize(given, 0)"]:
        invite(f'{change}\n  "changed"')
        assert app.run() == "inbox: it's only open for reading\nserved\n" and inbox() == "Hello"

    invite('Locks.write(given, 0, "J")\n  Locks.resize(given, 4)\n  Locks.sync(given)\n  "ok"', "w")
    assert app.run() == "ok\nserved\n" and inbox() == "Jell"


def public_calls():
    """The package's operations and functions, each with its parameters and what follows them."""
    owner = "recordlocks"
    for line in doc.splitlines():
        if port := re.match(r"\| pub port (\w+)", line):
            owner = port[1]
        elif line == "| }":
            owner = "recordlocks"
        elif call := re.match(r"\| pub [a-z_ ]*fn ([\w.]+)\((.*?)\)(.*)", line):
            yield f"recordlocks.{call[1]}", call[2], call[3]
        elif owner != "recordlocks" and (call := re.match(r"\|   (\w+)\((.*?)\)(.*)", line)):
            yield f"{owner}.{call[1]}", call[2], call[3]


def can_call(name, parameters, entry):
    types = ", ".join(re.findall(r"^\| pub (?:type|data|port) (\w+)", doc, re.MULTILINE))
    arguments = ", ".join(re.findall(r"(\w+):", parameters))
    app.configure(f"folder guest {entry}")
    app.write(
        "guest/guest.stet",
        f"pub module\n\nimport acme/recordlocks {{ {types} }}\n\n"
        f"pub fn visit({parameters}) fails Error uses Locks, {name}, tasks {{\n"
        f"  _ = {name}({arguments})\n}}\n",
    )
    return app.stet("check").returncode == 0


# This goes through all that the package offers, so it covers a call that's added later too.
def check_every_call():
    app.write("src/main.stet", "import guest\n\nfn main() {}\n")
    open_to_guests = {}
    for name, parameters, rest in public_calls():
        if re.search(r"\b(Descriptor|HeldRange|LockRequest|Error|Reason)\b", parameters + rest):
            assert can_call(name, parameters, "trusted"), name
            grant = name if name.startswith("recordlocks.") else f"recordlocks.{name}"
            if can_call(name, parameters, f"restricted\n  may use recordlocks.Locks, {grant}, tasks"):
                answer = re.search(r"-> (\S+)", rest)
                open_to_guests[name] = answer and answer[1]

    # No answer has a descriptor in it. src/operations.stet claims that no failure of these has, either.
    assert open_to_guests == {
        "Locks.size": "Int",
        "Locks.read": "List<u8>",
        "Locks.write": None,
        "Locks.resize": None,
        "Locks.sync": None,
    }, open_to_guests


with tempfile.TemporaryDirectory() as folder:
    app = Importer(folder, "may use files, tasks")
    doc = app.passes("doc", "deps/acme.recordlocks/recordlocks.stet")
    check_what_it_is_given()
    check_every_call()
    check_lists()
    check_locking()
