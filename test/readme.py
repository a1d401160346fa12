#!/usr/bin/env python3
"""Runs README.md's example with the built program, $PROGRAM, which has to print just what's shown."""
import os
import pathlib
import re
import subprocess

readme = (pathlib.Path(__file__).parent.parent / "README.md").read_text(encoding="utf-8")
build, *commands = re.findall(r"```sh\n(.*?)```", readme, re.DOTALL)
shown = re.findall(r"```text\n(.*?)```", readme, re.DOTALL)

# The program is already built, so a link stands in for that step.
assert build == "stet build -o tmp/alarms\n", build
os.mkdir("tmp")
os.symlink(os.environ["PROGRAM"], "tmp/alarms")

run = subprocess.run(["sh", "-c", "".join(commands)], capture_output=True, encoding="utf-8")
assert shown and (run.stdout, run.stderr) == ("".join(shown), ""), run.stdout + run.stderr
