"""Builds and runs the programs in testdata/, for the scripts beside this file."""
import collections
import os
import pathlib
import subprocess

CpuTime = collections.namedtuple("CpuTime", ["own", "with_kernel"])


class Program:
    """testdata/NAME.stet, built in `folder`."""

    def __init__(self, name, folder):
        self.folder, self.path = pathlib.Path(folder), pathlib.Path(folder, name)
        subprocess.run(["stet", "build", f"testdata/{name}.stet", "-o", self.path], check=True)

    def data(self, place="."):
        """Makes the folder that it keeps its files in, when it's started in that place."""
        data = self.folder / place / "data"
        data.mkdir(parents=True, exist_ok=True)
        return data

    def start(self, *args, place="."):
        pipes = {"stdin": subprocess.PIPE, "stdout": subprocess.PIPE}
        return Process([self.path, *args], cwd=self.data(place).parent, text=True, **pipes)


class Process(subprocess.Popen):
    """By the end of its `with`, it has to have exited with 0."""

    def __exit__(self, failure, *details):
        if failure:
            self.kill()
        super().__exit__(failure, *details)
        assert failure or self.returncode == 0, f"it exited with {self.returncode}"

    def send(self, *lines):
        print(*lines, sep="\n", file=self.stdin, flush=True)

    def answer(self):
        return self.stdout.readline().rstrip("\n")

    def ask(self, line):
        self.send(line)
        return self.answer()

    def last_answers(self):
        """Reads the rest, and waits for the exit. It isn't reaped, so `cpu_time` still works."""
        answers = self.stdout.read().splitlines()
        os.waitid(os.P_PID, self.pid, os.WEXITED | os.WNOWAIT)
        return answers

    def cpu_time(self):
        """The seconds of processor time so far, which a busy machine doesn't add to."""
        with open(f"/proc/{self.pid}/stat") as stat:
            ticks = stat.read().rpartition(")")[2].split()[11:13]
        own, kernel = (int(count) / os.sysconf("SC_CLK_TCK") for count in ticks)
        return CpuTime(own, own + kernel)

    def open_files(self):
        """The status of the file behind each of its descriptors."""
        return [fd.stat() for fd in os.scandir(f"/proc/{self.pid}/fd")]
