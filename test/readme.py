#!/usr/bin/env python3
"""Runs README.md's example with the built program, $PROGRAM, which has to print just what's shown.
It starts in an empty folder."""
import os
import re
import subprocess
from pathlib import Path

from helpers import PROGRAM

readme = (Path(__file__).parent.parent / "README.md").read_text()
[example] = re.findall(r"```console\n(.*?)```", readme, re.DOTALL)

Path("nogaps").symlink_to(PROGRAM)
os.environ["PATH"] = f"{Path.cwd()}:{os.environ['PATH']}"

seen = ""
for command in re.findall(r"^\$ (.*)", example, re.MULTILINE):
    result = subprocess.run(
        command, shell=True, stdout=subprocess.PIPE, stderr=subprocess.STDOUT, text=True, timeout=60)
    assert result.returncode == 0, result
    seen += f"$ {command}\n{result.stdout}"

assert seen == example, seen
