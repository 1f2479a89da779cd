#!/usr/bin/env python3
# Runs the built program on a million rows and on the largest numbers, and then recounts its report
# from the printed boundaries alone.
import bisect
import os
import random
import re
import subprocess


def numbers(cells):
    return [int(cell.replace(",", "")) for cell in cells]


def check_table(lines, tally, min_group):
    """Returns the files in each step, and the padding of them all."""
    starts, ends, printed_files, printed_padding = zip(*(numbers(line.split()[:4]) for line in lines))
    files, padding = [0] * len(lines), [0] * len(lines)
    for size, count in tally:
        step = bisect.bisect_left(ends, size)
        assert starts[step] <= size <= ends[step]
        files[step] += count
        padding[step] += count * (ends[step] - size)

    assert files == list(printed_files) and padding == list(printed_padding)
    assert [line.endswith("thin") for line in lines] == [n < min_group for n in files]
    return files, sum(padding)


def check_report(tally, percent, min_group, header, exit_code):
    options = [f"--ceiling={percent}%", f"--min-group={min_group}", f"--header={header}"]
    text = "size,count\n" + "".join(f"{size},{count}\n" for size, count in tally)
    run = subprocess.run(
        [os.environ["PROGRAM"], "-", *options], input=text, capture_output=True, text=True
    )
    assert run.returncode == exit_code, (run.returncode, run.stderr)

    *tables, _inputs, summary, _conclusion = run.stdout.split("\n\n")
    assert len(tables) == 3
    plans = {line.split()[0]: re.split(" {2,}", line)[1:] for line in summary.splitlines()}
    original = sum(size * count for size, count in tally)
    for table in tables:
        title, _columns, *lines, _rule = table.splitlines()
        files, padding = check_table(lines, tally, min_group)
        overhead = padding + header * sum(files)
        thin = sum(n < min_group for n in files)

        *totals, _share, verdict = plans[title.split()[0]]
        assert numbers(totals) == [len(files), min(files), thin, overhead], title
        assert (verdict == "accepted") == (thin == 0 and overhead * 100 <= original * percent), title


rng = random.Random(1)
million = [(int(rng.lognormvariate(16, 2)), rng.randint(1, 20)) for _ in range(1_000_000)]
check_report(million, percent=5, min_group=500, header=64, exit_code=0)
check_report(million[:10_000], percent=1, min_group=5_000, header=64, exit_code=1)

extremes = [(0, 2**62), (2**61 + 1, 2**62 - 2), (2**62, 1)]
check_report(extremes, percent=500, min_group=2, header=2**62, exit_code=0)
