#!/usr/bin/env python3
"""Tries README.md's samples in a new program that grants just what README.md says to."""
import re
import tempfile
import textwrap

from importer import PACKAGE, Importer

readme = (PACKAGE / "README.md").read_text()
grants = re.search(r"put `(may use .*?)`", readme)[1]
samples = re.findall(r"```stet\n(.*?)```", readme, re.DOTALL)
program = samples[0]
tests = [sample for sample in samples if '\ntest "' in sample]


# The other samples are functions, or statements that go where the package is set up.
SETTING = """\
import acme/recordlocks { Descriptor, DiskFiles, Error, Files, LockTable, Locks, Range, whole_file }
import grants

fn main() {
  with Files = DiskFiles.new(grants.writable("mail")), Locks = LockTable.new() {
    inbox = Locks.open("inbox", :create)
    (giver, receiver) = (Locks.open("db", :create), Locks.open("db", :write))
STATEMENTS
  }
}
"""


# `stet add` works this out from all of the package, including what no sample calls.
def check_grants():
    assert re.findall(r"will need `(.*?)`", app.report) == [grants], app.report


def check_program_and_tests():
    app.write("src/main.stet", program)
    assert app.run() == re.search(r"It prints:\n\n    (.*\n)", readme)[1]
    for at, sample in enumerate(tests):
        app.write(f"tests/sample{at}.tests", sample)
    assert tests and re.search(rf"Tested +{len(tests)} tests? passed", app.passes("test"))


def check_other_samples():
    for sample in samples:
        if sample == program or sample in tests:
            continue
        function = re.match(r"fn (\w+)", sample)
        statements = f"_ = {function[1]}(inbox)" if function else sample
        source = SETTING.replace("STATEMENTS", textwrap.indent(statements, "    "))
        app.write("src/main.stet", source + (sample if function else ""))
        app.run()


with tempfile.TemporaryDirectory() as folder:
    app = Importer(folder, grants)
    check_grants()
    for limits in ["", re.search(r"^    limits\n(      .*\n)+", readme, re.MULTILINE)[0]]:
        app.configure(textwrap.dedent(limits))
        check_program_and_tests()
        check_other_samples()
