#!/usr/bin/env python3
# Checks that README.md shows its example's file, and just what the built program prints for it.
import re
import subprocess
from pathlib import Path

project = Path(__file__).resolve().parent.parent
blocks = dict(re.findall(r"```(\w+)\n(.*?)```", (project / "README.md").read_text(), re.DOTALL))
assert blocks["json"] == (project / "examples/aal-berg.json").read_text()

build, command = blocks["sh"].splitlines()
assert build == "stet build"
command = command.replace("tmp/main", '"$PROGRAM"')
run = subprocess.run(command, shell=True, cwd=project, capture_output=True, text=True)
assert (run.stdout, run.stderr) == (blocks["text"], ""), run
