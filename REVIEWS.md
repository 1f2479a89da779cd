# Reviews

## 2027-01-08, at b74a68c (after `--upload-limit`)
No bug found.

### What was tried
- 40,000 drawn runs of the built program against a separate model, comparing every word and figure
  of the report or export, and the exit code. They had many ties, sizes from 0 to 2^62, counts up to
  2^57, ceilings at and one byte below the cheapest plan, caps, given steps, and a highest step just
  below, at and above the largest file. All agreed.
- Odd tallies and steps files: byte-order marks, CRLF, blank and short rows, an unclosed quote, CSV
  inside a quoted cell, the same file twice, repeated or look-alike columns, numbers with commas or
  points, 200,000 columns and a 300 MB cell. Also the options at and past their limits. Each was read
  rightly or refused.
- An export piped back into `--steps`, even one of a million steps; a link; a pipe that stalls for 35
  seconds; and a full or closed output, which exits with 3.
- Speed. The slowest of 150 runs on 20,000 sizes with a cap of 100 took 1.3 s. A million sizes took
  4 s with no cap, 18 s with a cap of 100, and 46 s when it also had to advise a cap.

### For the owner to decide
These follow the notes and the tickets, but could hurt a user. In the first two, the steps file has
the one step 70000000, the tally has the rows `70000000,3` and `80000000,3`, and the options are
`--ceiling 50% --min-group 3 --steps FILE`.

1. **An export doesn't carry the upload limit.** That step can be exported under
   `--upload-limit 100000000`. If the check leaves the option out, `given` pads the larger files to
   134,217,728, is accepted and exits with 0. Both the app and any script that watches the steps have
   to be told the limit separately.
2. **One file over the upload limit stops the whole report** (the open question in NOTES.md). Add the
   row `100000001,1` and `--upload-limit 100000000`, and the program names that size and exits with
   2. A script gets no verdict on the other files until the row is removed.
3. **With `--steps`, the advice isn't about the given steps.** With examples/sizes.csv, the one step
   250 and `--ceiling 1B --min-group 3`, it advises `--ceiling 100B`. That gets both custom plans
   accepted, but `given` needs 1,520 bytes, so the exit code is still 1.

## 2027-01-08, at bd32aed (a second look at the same code)
No bug found. Point 4 below is the nearest to one.

### What was tried
- The tie rule on longer tallies: 31,000 drawn ones of 15 to 70 sizes in repeating patterns, with a
  cap, and some with an upload limit. Every export matched a plain search, step for step.
- The printed share, typed back as the ceiling, on 1,000 tallies. It always got `least-waste`
  accepted, and 0.0001% less never did.
- Empty and missing option values, as from an unset shell variable, odd spellings of numbers, and odd
  file names. Also what spreadsheets write: semicolons, lone CRs, `1.2E+07`, a total row and an empty
  row. Each was read rightly or refused.
- A tally that's renamed over while in use, cut at every byte, or typed at a terminal. Also standard
  input named twice, non-blocking pipes, a reader that stalls for 40 seconds, a closed or full
  standard error, and an export that hits a file size limit, which exits with 3.
- Speed on lopsided tallies of 20,000 sizes (geometric, clustered, one outlier), with caps of 100 to
  19,999. The slowest of 240 runs took 3.2 s. A million sizes with a cap of 500,000 took 26 s.
- Size. 50 million rows of one file each took 14 s and 1.9 GB, and a 4.5 GB tally took 15 s and
  8.6 GB. Both had the right totals.

### For the owner to decide
Points 1 to 3 above are still open. These use examples/sizes.csv and `--ceiling 20% --min-group 3`.

4. **The sentence under `given` misleads when its top step has no files.** With the steps 120, 250
   and 1000, the table ends at 250, and is followed by `Larger sizes round up to a power of two.` So
   a reader expects 300 bytes to go to 512, but they go to 1,000, as adding the row `300,3` shows.
   Anyone who copies the plan from the report gets a different one. The figures and the verdict are
   right, and the tickets ask both for that sentence and for empty steps to be left out.
5. **A file that's cut short can pass.** Cut the last two bytes from the export `pad_to`, 100, 130,
   250, and its last step is read as 25. `given` then pads the largest files to 256, is accepted, and
   exits with 0 without a warning. A tally is read in the same way. CSV needs no final newline, so
   refusing such a file would also refuse some whole ones.
6. **A plan that isn't accepted empties the file that it's exported to.** With `--ceiling 1B`
   instead, `--export least-waste > steps.csv` exits with 1 and leaves steps.csv empty, since the
   shell has already cleared it. README.md exports with `>`, and doesn't warn against doing that to
   the steps in use.
