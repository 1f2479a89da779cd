#!/usr/bin/env python3
# Runs the built program on a million rows, on the largest numbers and on many small tallies, and
# then recounts each report from the printed boundaries alone.
import bisect
import os
import random
import re
import subprocess
import time
from dataclasses import dataclass, replace


@dataclass(frozen=True, kw_only=True)
class Limits:
    percent: int
    min_group: int
    header: int
    cap: int | None = None
    upload_limit: int | None = None

    @property
    def highest_step(self):
        return None if self.upload_limit is None else self.upload_limit - self.header

    def is_over_ceiling(self, overhead, original):
        return overhead * 100 > original * self.percent

    def is_over_cap(self, steps):
        return self.cap is not None and steps > self.cap


def run_on(tally, limits, *, given=None, export=None):
    options = [f"--ceiling={limits.percent}%", f"--min-group={limits.min_group}", f"--header={limits.header}"]
    if limits.cap is not None:
        options.append(f"--max-steps={limits.cap}")
    if limits.upload_limit is not None:
        options.append(f"--upload-limit={limits.upload_limit}")
    if export:
        options.append(f"--export={export}")
    if given:
        with open("given.csv", "w") as file:
            file.write("pad_to\n" + "".join(f"{step}\n" for step in given))
        options.append("--steps=given.csv")

    text = "size,count\n" + "".join(f"{size},{count}\n" for size, count in tally)
    return subprocess.run([os.environ["PROGRAM"], "-", *options], input=text, capture_output=True, text=True)


def numbers(cells):
    return [int(cell.replace(",", "")) for cell in cells]


def check_ranges(name, starts, ends, given, highest):
    """Each row has to run from just above the step below it, which may have no files."""
    assert highest is None or max(ends) <= highest, name
    if name.startswith("digits-"):
        digits = int(name.removeprefix("digits-"))

        def round_down(size):
            dropped = max(size.bit_length() - digits, 0)
            return size >> dropped << dropped

        assert all(round_down(end) == end or end == highest for end in ends), name
        steps_below = [round_down(end - 1) for end in ends]
    elif name == "given":
        steps = [-1, *sorted({*given, *(2**n for n in range(63) if 2**n > max(given))})]
        assert set(ends) <= {*steps, highest}, name
        steps_below = [steps[bisect.bisect_left(steps, end) - 1] for end in ends]
    else:
        steps_below = [-1, *ends[:-1]]

    assert list(starts) == [step + 1 for step in steps_below], name


def check_rows(name, lines, tally, limits, given):
    """Returns the files in each step, and the padding of them all."""
    starts, ends, printed_files, printed_padding = zip(*(numbers(line.split()[:4]) for line in lines))
    check_ranges(name, starts, ends, given, limits.highest_step)
    files, padding = [0] * len(lines), [0] * len(lines)
    for size, count in tally:
        step = bisect.bisect_left(ends, size)
        assert starts[step] <= size <= ends[step]
        files[step] += count
        padding[step] += count * (ends[step] - size)

    assert files == list(printed_files) and padding == list(printed_padding)
    assert [line.endswith("thin") for line in lines] == [n < limits.min_group for n in files]
    return files, sum(padding)


def check_table(table, plans, tally, original, limits, given):
    """Recounts a boundary table, and checks its title and its plan's line in the comparison."""
    title, _columns, *lines, rule = table.splitlines()
    if limits.upload_limit is None:
        assert "not past" not in rule
    else:
        assert rule.endswith(f", but not past {limits.highest_step:,}.")

    name = title.split()[0]
    files, padding = check_rows(name, lines, tally, limits, given)
    overhead = padding + limits.header * sum(files)
    thin = [n for n in files if n < limits.min_group]

    *totals, _share, verdict = plans[name]
    assert numbers(totals) == [len(files), min(files), len(thin), overhead], title
    faults = ["over ceiling"] * limits.is_over_ceiling(overhead, original) + ["thin"] * bool(thin)
    faults += ["too many steps"] * limits.is_over_cap(len(files))
    assert verdict == (", ".join(faults) or "accepted"), title

    heading, figures = title.split(": ")
    assert heading == f"{name} ({verdict})"
    printed = numbers(figure.split()[0] for figure in figures.split(", "))
    assert printed == ([padding, sum(thin)] if thin else [padding]), title


def check_outcome(conclusion, exit_code, plans, given):
    """The conclusion's first line and the exit code have to follow from the plans' verdicts."""
    accepted = [name for name, cells in plans.items() if cells[-1] == "accepted"]
    first_line = f"Accepted: {', '.join(accepted)}" if accepted else "No plan is accepted."
    assert conclusion.splitlines()[0] == first_line
    passes = "given" in accepted if given else accepted
    assert exit_code == (0 if passes else 1)


def check_advice_for_given(conclusion, cells, original, limits):
    steps, smallest, _thin, overhead = numbers(cells[:4])
    options = [f"--ceiling {overhead}B"] * limits.is_over_ceiling(overhead, original)
    options += [f"--min-group {smallest}"] * (smallest < limits.min_group)
    options += [f"--max-steps {steps}"] * limits.is_over_cap(steps)
    assert conclusion.endswith(f"\nThe given steps need other limits ({' '.join(options)}).\n")


def check_report(run, tally, limits, given):
    assert run.stderr == "", (run.returncode, run.stderr)
    *tables, _inputs, summary, conclusion = run.stdout.split("\n\n")
    plans = {line.split()[0]: re.split(" {2,}", line)[1:] for line in summary.splitlines()}
    original = sum(size * count for size, count in tally)
    headers = limits.header * sum(count for _, count in tally)

    assert len(tables) == (2 if limits.is_over_ceiling(headers, original) else 3) + bool(given)
    for table in tables:
        check_table(table, plans, tally, original, limits, given)

    check_outcome(conclusion, run.returncode, plans, given)
    if given and run.returncode == 1:
        check_advice_for_given(conclusion, plans["given"], original, limits)
    else:
        assert "given steps" not in conclusion


def run_and_check(tally, limits, *, given=None):
    """Expects a refusal if a file is too large to send, and otherwise a report. Returns the exit code."""
    run = run_on(tally, limits, given=given)
    highest = limits.highest_step
    if highest is not None and any(size > highest for size, _ in tally):
        assert (run.returncode, run.stdout) == (2, "") and "--upload-limit" in run.stderr
    else:
        check_report(run, tally, limits, given)

    return run.returncode


rng = random.Random(1)
million = [(int(rng.lognormvariate(16, 2)), rng.randint(1, 20)) for _ in range(1_000_000)]
usual = Limits(percent=5, min_group=500, header=64)
assert run_and_check(million, usual) == 0
assert run_and_check(million[:10_000], Limits(percent=1, min_group=5_000, header=64)) == 1

# The same rows as a server with an upload limit would see them, so that many are near it.
sendable = [(size % (100_000_000 - 63), count) for size, count in million]
limited = replace(usual, upload_limit=100_000_000)
assert run_and_check(sendable, limited, given=[1_000_000]) == 1
assert run_and_check(million, limited) == 2

# A million given steps, and then the whole round on a million rows.
assert run_and_check(million[:10_000], usual, given=[size for size, _ in million]) == 1
capped = replace(usual, percent=6, cap=1_000)
exported = run_on(million, capped, export="least-waste").stdout.split()[1:]
assert len(exported) == 1_000
assert run_and_check(million, capped, given=numbers(exported)) == 0

# 20,000 sizes with a cap of 100. The widest numbers and a tight ceiling need the most searches, and
# evenly spaced sizes have the most ties. Each takes under a second, so this allows a slow machine.
widest = [(rng.getrandbits(62), 1 + rng.getrandbits(48)) for _ in range(20_000)]
even = [(size << 47, 1 << 48) for size in range(20_000)]
for tally in [million[:20_000], widest, even]:
    for percent, exit_code in [(20, 0), (0, 1)]:
        start = time.monotonic()
        assert run_and_check(tally, Limits(percent=percent, min_group=1, header=0, cap=100)) == exit_code
        assert time.monotonic() - start < 10

extremes = [(0, 2**62), (2**61 + 1, 2**62 - 2), (2**62, 1)]
loose = Limits(percent=500, min_group=2, header=2**62)
assert run_and_check(extremes, loose) == 0
assert run_and_check(extremes, replace(loose, min_group=1, cap=2), given=[0]) == 0
assert run_and_check(extremes, replace(loose, header=0, upload_limit=2**62)) == 0
assert run_and_check(extremes[:2], replace(loose, header=1, upload_limit=2**62), given=[0]) == 0
assert run_and_check(extremes, replace(loose, upload_limit=2**62)) == 2

too_long = run_on([(1, 1), (1, "9" * 10_000_000)], Limits(percent=5, min_group=1, header=0))
assert too_long.returncode == 2 and too_long.stderr.endswith(f" 0 to {2**63 - 1}, on line 3\n")

for _ in range(300):
    small = [(rng.getrandbits(rng.randint(1, 12)), rng.randint(1, 5)) for _ in range(rng.randint(1, 12))]
    drawn = Limits(percent=rng.randint(0, 60), min_group=rng.randint(1, 10), header=rng.randint(0, 8))
    run_and_check(small, drawn)
    given = [rng.getrandbits(rng.randint(1, 12)) for _ in range(rng.randint(1, 6))]
    run_and_check(small, replace(drawn, cap=rng.randint(1, 6)), given=given)

    # The largest file just misses the upload limit, just fits or has room to spare.
    highest = max(max(small)[0] + rng.choice([-1, 0, 1, rng.getrandbits(rng.randint(1, 12))]), 0)
    limited = replace(drawn, cap=rng.randint(1, 6), upload_limit=highest + drawn.header)
    run_and_check(small, limited, given=given)
