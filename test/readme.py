#!/usr/bin/env python3
# Runs README.md's first example and each of its exports, just as they're written. An export is run
# over a steps file that's in use, which may only change if the export succeeds.
import os
import subprocess
import textwrap
from pathlib import Path

project = Path(__file__).resolve().parent.parent
readme = (project / "README.md").read_text()
paragraphs = readme.split("\n\n")
exports = [text for text in paragraphs if text.startswith("    ") and "--export" in text]
assert exports

os.mkdir("tmp")
os.symlink(project / "examples", "examples")

real_program = 'exec "$PROGRAM" "$@"'
in_use = "pad_to\n120\n250\n"


def run_shown(commands, limits="", program=real_program):
    """`program` stands for tmp/main."""
    main = Path("tmp/main")
    main.write_text(f"#!/bin/sh\n{program}\n")
    main.chmod(0o755)
    env = {**os.environ, "limits": limits}
    return subprocess.run(["sh", "-c", commands], env=env, capture_output=True, text=True)


def is_shown(text):
    return f"\n\n{textwrap.indent(text, '    ')}\n" in readme


def run_export(commands, limits, program=real_program):
    """Returns the exit code, and what the steps file then holds."""
    steps = Path("tmp/steps.csv")
    steps.write_text(in_use)
    run = run_shown(commands, limits, program)
    return run.returncode, steps.read_text()


example = run_shown(next(text for text in paragraphs if text.startswith("    tmp/main ")))
assert example.returncode == 0 and is_shown(example.stdout)
assert is_shown(Path("examples/sizes.csv").read_text())

for commands in exports:
    accepted = "--ceiling 20% --min-group 3 --header 4 --max-steps 3"
    assert run_export(commands, accepted) == (0, "pad_to\n100\n130\n250\n")

    # However the program fails, and however much it has printed by then.
    for printed in ["", "pad_to\n100\n13", "pad_to\n100\n130\n250\n"]:
        for ending in ["exit 1", "exit 2", "exit 3", "exit 101", "kill -9 $$"]:
            code, steps = run_export(commands, accepted, f"printf '{printed}'; {ending}")
            assert code != 0 and steps == in_use, (printed, ending, steps)

    assert run_export(commands, "--ceiling 20 --min-group 3") == (2, in_use)
    assert run_export(commands, "--ceiling 1B --min-group 3") == (1, in_use)
