#!/usr/bin/env python3
# Runs README.md's example, and compares what each command prints. PROGRAM stands in for the build.
import os
import pathlib
import subprocess

project = pathlib.Path(__file__).resolve().parent.parent
os.symlink(project / "example", "example")
os.makedirs("tmp", exist_ok=True)
os.symlink(os.environ["PROGRAM"], "tmp/release")

session = (project / "README.md").read_text().split("```console")[1].split("\n```")[0]
steps = session.split("\n$ ")[1:]
assert steps
for step in steps:
    command, *lines = step.split("\n")
    ran = subprocess.run(command.split(), capture_output=True, text=True, timeout=60)
    assert (ran.returncode, ran.stdout.splitlines()) == (0, lines), ran
