#!/usr/bin/env python3
"""Runs the example in README.md, to see that it prints what's shown there."""
import os
import pathlib
import re
import shutil
import subprocess
import textwrap

project = pathlib.Path(__file__).resolve().parent.parent
shutil.copytree(project / "example", "example")
os.mkdir("out")
os.symlink(os.environ["PROGRAM"], "out/upnext")

# A command begins with "$ ", and its output runs to the next command or the end of the block.
shown = re.findall(r"^    \$ (.*)\n((?:(?:    [^$].*)?\n)*)", (project / "README.md").read_text(), re.MULTILINE)
assert len(shown) == 2, shown
for command, expected in shown:
    printed = subprocess.run(command, shell=True, stdout=subprocess.PIPE, text=True).stdout
    assert printed.strip() == textwrap.dedent(expected).strip(), f"{command} printed:\n{printed}"
