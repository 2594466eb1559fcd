#!/usr/bin/env python3
"""Runs README.md's examples as a newcomer would, in a new project that has added the package."""
import pathlib
import re
import subprocess
import tempfile

EXPECTED = [
    ["2 triangles", "[1, 2, 3, 4]", "1 and 4 score 1.82"],
    ["1 community", "[1, 2, 3]", "[3, 4, 5]", "3 is in 2 circles", "3 and 5 share [3, 4, 5]"],
    ["1 and 4 score 1.82"],
]


def stet(folder, *arguments):
    done = subprocess.run(["stet", *arguments], cwd=folder, capture_output=True, text=True)
    assert done.returncode == 0, done.stdout + done.stderr
    return done.stdout.splitlines()


package = pathlib.Path.cwd()
readme = (package / "README.md").read_text(encoding="utf-8")
with tempfile.TemporaryDirectory() as work:
    stet(work, "new", "groups", "tool", "empty")
    project = pathlib.Path(work, "groups")
    stet(project, "add", package, "graphs/triangles")
    printed = []
    for example in re.findall(r"```stet\n(.*?)```", readme, re.DOTALL):
        (project / "src/main.stet").write_text(example, encoding="utf-8")
        printed.append(stet(project, "run", "src/main.stet"))

assert printed == EXPECTED, printed
