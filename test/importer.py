"""A new program that has added this package as an untrusted one, for the scripts beside this file."""
import pathlib
import re
import subprocess

PACKAGE = pathlib.Path.cwd()
BUILD = ["build", "--dev", "-o", "app"]


class Importer:
    def __init__(self, folder, grants):
        self.folder = pathlib.Path(folder)
        self.write("package.stet", (PACKAGE / "package.stet").read_text())
        self.report = self.passes("add", PACKAGE, "acme/recordlocks")
        self.entries = (self.folder / "package.stet").read_text() + f"  {grants}\n"
        self.configure("")

    def write(self, name, text):
        (self.folder / name).parent.mkdir(exist_ok=True)
        (self.folder / name).write_text(text)

    def configure(self, lines):
        """Puts these lines in package.stet, after the package's entry."""
        self.write("package.stet", f"{self.entries}\n{lines}\n")

    def stet(self, *args):
        output = {"stdout": subprocess.PIPE, "stderr": subprocess.STDOUT}
        return subprocess.run(["stet", *args], cwd=self.folder, text=True, **output)

    def passes(self, *args):
        outcome = self.stet(*args)
        assert outcome.returncode == 0, outcome.stdout
        return outcome.stdout

    def build(self):
        self.passes(*BUILD)

    def expect_refusal(self, pattern):
        """The program mustn't build, and the compiler has to give this reason."""
        outcome = self.stet(*BUILD)
        assert outcome.returncode != 0, f"it built, without: {pattern}"
        assert re.search(pattern, outcome.stdout), outcome.stdout

    def run(self):
        """Builds the program and runs it, and returns what it printed."""
        self.build()
        return subprocess.check_output(["./app"], cwd=self.folder, text=True)
