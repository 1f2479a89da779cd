#!/usr/bin/env python3
# Runs the built program on a million rows, on the largest numbers and on many small tallies, and
# then recounts each report from the printed boundaries alone.
import bisect
import os
import random
import re
import subprocess
import time


def numbers(cells):
    return [int(cell.replace(",", "")) for cell in cells]


def check_ranges(name, starts, ends, given, highest):
    """Each row has to run from just above the step below it, which may have no files."""
    assert highest is None or max(ends) <= highest, name
    if name.startswith("digits-"):
        digits = int(name.removeprefix("digits-"))

        def round_down(size):
            dropped = max(size.bit_length() - digits, 0)
            return size >> dropped << dropped

        assert all(round_down(end) == end or end == highest for end in ends), name
        steps_below = [round_down(end - 1) for end in ends]
    elif name == "given":
        steps = [-1, *sorted({*given, *(2**n for n in range(63) if 2**n > max(given))})]
        assert set(ends) <= {*steps, highest}, name
        steps_below = [steps[bisect.bisect_left(steps, end) - 1] for end in ends]
    else:
        steps_below = [-1, *ends[:-1]]

    assert list(starts) == [step + 1 for step in steps_below], name


def check_table(name, lines, tally, min_group, given, highest):
    """Returns the files in each step, and the padding of them all."""
    starts, ends, printed_files, printed_padding = zip(*(numbers(line.split()[:4]) for line in lines))
    check_ranges(name, starts, ends, given, highest)
    files, padding = [0] * len(lines), [0] * len(lines)
    for size, count in tally:
        step = bisect.bisect_left(ends, size)
        assert starts[step] <= size <= ends[step]
        files[step] += count
        padding[step] += count * (ends[step] - size)

    assert files == list(printed_files) and padding == list(printed_padding)
    assert [line.endswith("thin") for line in lines] == [n < min_group for n in files]
    return files, sum(padding)


def run_on(tally, percent, min_group, header, cap, *more_options):
    options = [f"--ceiling={percent}%", f"--min-group={min_group}", f"--header={header}"]
    options += [f"--max-steps={cap}"] if cap else []
    text = "size,count\n" + "".join(f"{size},{count}\n" for size, count in tally)
    command = [os.environ["PROGRAM"], "-", *options, *more_options]
    return subprocess.run(command, input=text, capture_output=True, text=True)


def check_report(tally, percent, min_group, header, cap=None, given=None, limit=None):
    """Returns the exit code."""
    if given:
        with open("given.csv", "w") as file:
            file.write("pad_to\n" + "".join(f"{step}\n" for step in given))

    more_options = ["--steps=given.csv"] * bool(given) + [f"--upload-limit={limit}"] * (limit is not None)
    run = run_on(tally, percent, min_group, header, cap, *more_options)
    highest = None if limit is None else limit - header
    if highest is not None and any(size > highest for size, _ in tally):
        assert (run.returncode, run.stdout) == (2, "") and "--upload-limit" in run.stderr
        return run.returncode

    assert run.stderr == "", (run.returncode, run.stderr)

    *tables, _inputs, summary, conclusion = run.stdout.split("\n\n")
    plans = {line.split()[0]: re.split(" {2,}", line)[1:] for line in summary.splitlines()}
    original = sum(size * count for size, count in tally)
    are_headers_affordable = header * sum(count for _, count in tally) * 100 <= original * percent
    assert len(tables) == (3 if are_headers_affordable else 2) + bool(given)
    for table in tables:
        title, _columns, *lines, rule = table.splitlines()
        assert "not past" not in rule if limit is None else rule.endswith(f", but not past {highest:,}.")
        name = title.split()[0]
        files, padding = check_table(name, lines, tally, min_group, given, highest)
        overhead = padding + header * sum(files)
        thin = sum(n < min_group for n in files)

        *totals, _share, verdict = plans[name]
        assert numbers(totals) == [len(files), min(files), thin, overhead], title
        faults = ["over ceiling"] * (overhead * 100 > original * percent) + ["thin"] * (thin > 0)
        faults += ["too many steps"] * (cap is not None and len(files) > cap)
        assert verdict == (", ".join(faults) or "accepted"), title

        heading, figures = title.split(": ")
        exposed = sum(n for n in files if n < min_group)
        assert heading == f"{name} ({verdict})"
        printed = numbers(figure.split()[0] for figure in figures.split(", "))
        assert printed == ([padding, exposed] if exposed else [padding]), title

    accepted = [name for name, cells in plans.items() if cells[-1] == "accepted"]
    first_line = f"Accepted: {', '.join(accepted)}" if accepted else "No plan is accepted."
    assert conclusion.splitlines()[0] == first_line
    passes = "given" in accepted if given else accepted
    assert run.returncode == (0 if passes else 1)
    if given and not passes:
        steps, smallest, _thin, overhead = numbers(plans["given"][:4])
        options = [f"--ceiling {overhead}B"] * (overhead * 100 > original * percent)
        options += [f"--min-group {smallest}"] * (smallest < min_group)
        options += [f"--max-steps {steps}"] * (cap is not None and steps > cap)
        assert conclusion.endswith(f"\nThe given steps need other limits ({' '.join(options)}).\n")
    else:
        assert "given steps" not in conclusion

    return run.returncode


rng = random.Random(1)
million = [(int(rng.lognormvariate(16, 2)), rng.randint(1, 20)) for _ in range(1_000_000)]
assert check_report(million, percent=5, min_group=500, header=64) == 0
assert check_report(million[:10_000], percent=1, min_group=5_000, header=64) == 1

# The same rows as a server with an upload limit would see them, so that many are near it.
sendable = [(size % (100_000_000 - 63), count) for size, count in million]
assert check_report(sendable, 5, 500, 64, given=[1_000_000], limit=100_000_000) == 1
assert check_report(million, 5, 500, 64, limit=100_000_000) == 2

# A million given steps, and then the whole round on a million rows.
assert check_report(million[:10_000], 5, 500, 64, given=[size for size, _ in million]) == 1
exported = run_on(million, 6, 500, 64, 1_000, "--export=least-waste").stdout.split()[1:]
assert len(exported) == 1_000
assert check_report(million, 6, 500, 64, cap=1_000, given=numbers(exported)) == 0

# 20,000 sizes with a cap of 100. The widest numbers and a tight ceiling need the most searches, and
# evenly spaced sizes have the most ties. Each takes under a second, so this allows a slow machine.
widest = [(rng.getrandbits(62), 1 + rng.getrandbits(48)) for _ in range(20_000)]
even = [(size << 47, 1 << 48) for size in range(20_000)]
for tally in [million[:20_000], widest, even]:
    for percent, exit_code in [(20, 0), (0, 1)]:
        start = time.monotonic()
        assert check_report(tally, percent, min_group=1, header=0, cap=100) == exit_code
        assert time.monotonic() - start < 10

extremes = [(0, 2**62), (2**61 + 1, 2**62 - 2), (2**62, 1)]
assert check_report(extremes, percent=500, min_group=2, header=2**62) == 0
assert check_report(extremes, percent=500, min_group=1, header=2**62, cap=2, given=[0]) == 0
assert check_report(extremes, percent=500, min_group=2, header=0, limit=2**62) == 0
assert check_report(extremes[:2], percent=500, min_group=2, header=1, given=[0], limit=2**62) == 0
assert check_report(extremes, percent=500, min_group=2, header=2**62, limit=2**62) == 2

too_long = run_on([(1, 1), (1, "9" * 10_000_000)], percent=5, min_group=1, header=0, cap=None)
assert too_long.returncode == 2 and too_long.stderr.endswith(f" 0 to {2**63 - 1}, on line 3\n")

for _ in range(300):
    small = [(rng.getrandbits(rng.randint(1, 12)), rng.randint(1, 5)) for _ in range(rng.randint(1, 12))]
    limits = rng.randint(0, 60), rng.randint(1, 10), rng.randint(0, 8)
    check_report(small, *limits)
    given = [rng.getrandbits(rng.randint(1, 12)) for _ in range(rng.randint(1, 6))]
    check_report(small, *limits, cap=rng.randint(1, 6), given=given)

    # The largest file just misses the upload limit, just fits or has room to spare.
    highest = max(max(small)[0] + rng.choice([-1, 0, 1, rng.getrandbits(rng.randint(1, 12))]), 0)
    check_report(small, *limits, cap=rng.randint(1, 6), given=given, limit=highest + limits[2])
