#!/usr/bin/env python3
# Runs each export that README.md shows, just as it's written, over a steps file that's in use. The
# file may only change if the export succeeds.
import os
import subprocess
from pathlib import Path

project = Path(__file__).resolve().parent.parent
paragraphs = (project / "README.md").read_text().split("\n\n")
exports = [text for text in paragraphs if text.startswith("    ") and "--export" in text]
assert exports

os.mkdir("tmp")
os.symlink(project / "examples", "examples")

in_use = "pad_to\n120\n250\n"


def run_export(commands, limits, program='exec "$PROGRAM" "$@"'):
    """Returns the exit code, and what the steps file then holds. `program` stands for tmp/main."""
    main = Path("tmp/main")
    main.write_text(f"#!/bin/sh\n{program}\n")
    main.chmod(0o755)
    steps = Path("tmp/steps.csv")
    steps.write_text(in_use)
    run = subprocess.run(["sh", "-c", commands], env={**os.environ, "limits": limits}, capture_output=True)
    return run.returncode, steps.read_text()


for commands in exports:
    accepted = "--ceiling 20% --min-group 3 --header 4 --max-steps 3"
    assert run_export(commands, accepted) == (0, "pad_to\n100\n130\n250\n")

    # However the program fails, and however much it has printed by then.
    for printed in ["", "pad_to\n100\n13", "pad_to\n100\n130\n250\n"]:
        for ending in ["exit 1", "exit 2", "exit 3", "exit 101", "kill -9 $$"]:
            code, steps = run_export(commands, accepted, f"printf '{printed}'; {ending}")
            assert code != 0 and steps == in_use, (printed, ending, steps)

    assert run_export(commands, "--ceiling 20 --min-group 3") == (2, in_use)
    assert run_export(commands, "--ceiling 1B --min-group 3") == (1, in_use)
