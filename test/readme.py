#!/usr/bin/env python3
# Runs each command in README.md's console blocks with the built program, $PROGRAM. It has to print
# just what's shown there.
import os
import re
import shutil
import subprocess

project = os.path.join(os.path.dirname(__file__), "..")
shutil.copytree(os.path.join(project, "example"), "example")
os.makedirs("tmp", exist_ok=True)
os.symlink(os.environ["PROGRAM"], "tmp/main")

readme = open(os.path.join(project, "README.md"), encoding="utf-8").read()
blocks = re.findall(r"^```console\n(.*?)^```$", readme, re.M | re.S)
assert blocks
for block in blocks:
    for step in re.split(r"^\$ ", block, flags=re.M)[1:]:
        command, shown = step.split("\n", 1)
        ran = subprocess.run(command, shell=True, capture_output=True, encoding="utf-8")
        assert (ran.stdout, ran.stderr) == (shown, ""), (command, ran.stdout, ran.stderr)
