#!/usr/bin/env python3
"""Replays testdata/transcripts/ on a real disk, as testdata/driver.tests does on the fakes."""
import pathlib
import subprocess
import tempfile

from programs import Program


def replay(transcript, driver, data):
    for line in transcript.read_text().splitlines():
        if line.startswith("$"):
            subprocess.run(line.split()[1:], cwd=data, check=True)
        elif line and not line.startswith("#"):
            call, wanted = line.split(" => ")
            answer = driver.ask(call)
            assert answer == wanted, f"{transcript.name}: {call} => {answer}"


with tempfile.TemporaryDirectory() as folder:
    program = Program("driver", folder)
    for transcript in sorted(pathlib.Path("testdata/transcripts").iterdir()):
        with program.start(place=transcript.stem) as driver:
            replay(transcript, driver, program.data(transcript.stem))
