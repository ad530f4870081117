#!/usr/bin/env python3
"""Runs the examples in README.md in order, and checks that each prints just what's shown."""
import os
import re
import subprocess
import textwrap
from pathlib import Path

from program import TIME_LIMIT_SECONDS

readme = (Path(__file__).parent.parent / "README.md").read_text()
examples = re.findall(r"^    \$ (.*)\n((?:    (?!\$ ).*\n)*)", readme, re.MULTILINE)
assert examples

os.mkdir("commands")
os.symlink(os.path.abspath(os.environ["PROGRAM"]), "commands/plate")
os.environ["PATH"] = os.path.abspath("commands") + os.pathsep + os.environ["PATH"]
for command, shown in examples:
    done = subprocess.run(command, shell=True, capture_output=True, text=True, timeout=TIME_LIMIT_SECONDS)
    assert done.stdout + done.stderr == textwrap.dedent(shown), done
