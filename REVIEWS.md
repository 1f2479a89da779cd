# Reviews

## 2027-01-08, at b74a68c (after `--upload-limit`)
No bug found.

### What was tried
- 40,000 drawn runs of the built program against a separate model, comparing every word and figure
  of the report or export, and the exit code. They had many ties, sizes from 0 to 2^62, counts up to
  2^57, ceilings at and one byte below the cheapest plan, caps, given steps, and a highest step just
  below, at and above the largest file. All agreed.
- Odd tallies and steps files: byte-order marks, CRLF, blank and short rows, an unclosed quote, CSV
  inside a quoted cell, the same file twice, repeated or look-alike columns, numbers with commas or
  points, 200,000 columns and a 300 MB cell. Also the options at and past their limits. Each was read
  rightly or refused.
- An export piped back into `--steps`, even one of a million steps; a link; a pipe that stalls for 35
  seconds; and a full or closed output, which exits with 3.
- Speed. The slowest of 150 runs on 20,000 sizes with a cap of 100 took 1.3 s. A million sizes took
  4 s with no cap, 18 s with a cap of 100, and 46 s when it also had to advise a cap.

### For the owner to decide
These follow the notes and the tickets, but could hurt a user. In the first two, the steps file has
the one step 70000000, the tally has the rows `70000000,3` and `80000000,3`, and the options are
`--ceiling 50% --min-group 3 --steps FILE`.

1. **An export doesn't carry the upload limit.** That step can be exported under
   `--upload-limit 100000000`. If the check leaves the option out, `given` pads the larger files to
   134,217,728, is accepted and exits with 0. Both the app and any script that watches the steps have
   to be told the limit separately.
2. **One file over the upload limit stops the whole report** (the open question in NOTES.md). Add the
   row `100000001,1` and `--upload-limit 100000000`, and the program names that size and exits with
   2. A script gets no verdict on the other files until the row is removed.
3. **With `--steps`, the advice isn't about the given steps.** With examples/sizes.csv, the one step
   250 and `--ceiling 1B --min-group 3`, it advises `--ceiling 100B`. That gets both custom plans
   accepted, but `given` needs 1,520 bytes, so the exit code is still 1.
