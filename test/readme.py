#!/usr/bin/env python3
"""Tries README.md's samples in a new program that grants just what README.md says to."""
import re
import tempfile

from importer import PACKAGE, Importer

readme = (PACKAGE / "README.md").read_text()
grants = re.search(r"put `(may use .*?)`", readme)[1]
samples = re.findall(r"```stet\n(.*?)```", readme, re.DOTALL)
program = samples[0]
tests = [sample for sample in samples if '\ntest "' in sample]


def check_program_and_tests():
    app.write("src/main.stet", program)
    assert app.run() == re.search(r"It prints:\n\n    (.*\n)", readme)[1]
    for at, sample in enumerate(tests):
        app.write(f"tests/sample{at}.tests", sample)
    assert tests and re.search(rf"Tested +{len(tests)} tests? passed", app.passes("test"))


with tempfile.TemporaryDirectory() as folder:
    app = Importer(folder, grants)
    check_program_and_tests()
