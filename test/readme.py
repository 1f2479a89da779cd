#!/usr/bin/env python3
# Runs the export that README.md shows, just as it's written, over a steps file that's in use.
import os
import subprocess
from pathlib import Path

project = Path(__file__).resolve().parent.parent
paragraphs = (project / "README.md").read_text().split("\n\n")
exports = [text for text in paragraphs if text.startswith("    ") and "--export" in text]
assert exports

os.mkdir("tmp")
os.symlink(project / "examples", "examples")
os.symlink(os.environ["PROGRAM"], "tmp/main")

in_use = "pad_to\n120\n250\n"


def run_export(commands, limits):
    """Returns the exit code, and what the steps file then holds."""
    steps = Path("tmp/steps.csv")
    steps.write_text(in_use)
    run = subprocess.run(["sh", "-c", commands], env={**os.environ, "limits": limits}, capture_output=True)
    return run.returncode, steps.read_text()


for commands in exports:
    accepted = "--ceiling 20% --min-group 3 --header 4 --max-steps 3"
    assert run_export(commands, accepted) == (0, "pad_to\n100\n130\n250\n")
    assert run_export(commands, "--ceiling 1B --min-group 3") == (1, in_use)
