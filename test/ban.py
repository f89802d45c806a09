#!/usr/bin/env python3
"""Checks that an importer can ban the override, and that there's no other way to reach it."""
import tempfile

from importer import Importer

PROGRAM = """\
import acme/recordlocks { DiskFiles, Files, LockTable, Locks }
import grants

fn main() {
  with Files = DiskFiles.new(grants.writable("mail")), Locks = LockTable.new() {
    inbox = Locks.open("inbox", :create)
    STATEMENT
  }
}
"""

LIMITS = "limits\n  may edit mail"
BAN = "\n  nobody may use acme/recordlocks.close_dropping_locks"

# Each way around the table, and what the compiler says to it.
WAYS_AROUND = {
    "_ = Locks.force_close(inbox)": "force_close.*internal",
    "_ = Files.close(inbox)": "close.*internal",
    "var locks = LockTable.new(); _ = locks.force_close(inbox)": "not-public.*force_close",
    "locks = LockTable.new(); with Locks = copy locks { Locks.close(inbox) }": (
        "LockTable.*can't be copied"
    ),
    "_ = Files.hand_back(inbox)": "hand_back.*internal",
    "Files.close_handed_back(inbox.file)": "close_handed_back.*internal",
    "_ = Locks.take_turn(inbox)": "take_turn.*internal",
}

STILL_ALLOWED = [
    'Locks.hand_back(Locks.open("inbox", :read)); Locks.close(inbox)',
    "recordlocks.wait_for_lock(inbox, recordlocks.whole_file, :exclusive, 1s)",
    'Locks.pass(inbox, Locks.open("inbox", :write), recordlocks.whole_file)',
]


def end_program_with(statement):
    app.write("src/main.stet", PROGRAM.replace("STATEMENT", statement))


with tempfile.TemporaryDirectory() as folder:
    app = Importer(folder, "may use files, tasks")
    end_program_with("_ = recordlocks.close_dropping_locks(inbox)")
    app.configure(LIMITS)
    app.build()
    app.configure(LIMITS + BAN)
    app.expect_refusal("over-limits.*close_dropping_locks")

    for statement, refusal in WAYS_AROUND.items():
        end_program_with(statement)
        app.expect_refusal(refusal)

    (app.folder / "mail").mkdir()
    for statement in STILL_ALLOWED:
        end_program_with(statement)
        app.run()
        assert (app.folder / "mail/inbox").is_file()
