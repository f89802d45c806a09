#!/usr/bin/env python3
"""Replays testdata/transcripts/ on a real disk, as testdata/driver.tests does on the fakes."""
import pathlib
import subprocess
import tempfile


def replay(transcript, driver, data):
    for line in transcript.read_text().splitlines():
        if line.startswith("$"):
            subprocess.run(line.split()[1:], cwd=data, check=True)
        elif line and not line.startswith("#"):
            call, wanted = line.split(" => ")
            print(call, file=driver.stdin, flush=True)
            answer = driver.stdout.readline().rstrip("\n")
            assert answer == wanted, f"{transcript.name}: {call} => {answer}"


with tempfile.TemporaryDirectory() as folder:
    program = f"{folder}/driver"
    subprocess.run(["stet", "build", "testdata/driver.stet", "-o", program], check=True)
    for transcript in sorted(pathlib.Path("testdata/transcripts").iterdir()):
        data = pathlib.Path(folder, transcript.stem, "data")
        data.mkdir(parents=True)
        pipes = {"stdin": subprocess.PIPE, "stdout": subprocess.PIPE}
        with subprocess.Popen([program], cwd=data.parent, text=True, **pipes) as driver:
            replay(transcript, driver, data)
        assert driver.returncode == 0
