#!/usr/bin/env python3
"""Runs each command that README.md shows, and compares what it prints."""

import os
import pathlib
import re
import shlex
import subprocess

project = pathlib.Path(__file__).resolve().parent.parent
readme = (project / "README.md").read_text(encoding="utf-8")
examples = re.findall(r"```console\n\$ tmp/heating (.*?)\n(.*?)```", readme, re.DOTALL)
assert len(examples) == readme.count("```console") > 0

for arguments, shown in examples:
    command = [os.environ["PROGRAM"], *shlex.split(arguments)]
    printed = subprocess.check_output(command, cwd=project, encoding="utf-8")
    assert printed == shown, f"{arguments} now prints:\n{printed}"
