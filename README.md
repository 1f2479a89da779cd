# padplan

Designs the steps to which a messenger rounds attachment sizes upward, trading wasted bytes against
how many files look alike in size.

## Running it

    stet build
    tmp/main examples/sizes.csv --ceiling 20% --min-group 3 --header 4

The tally is a CSV file with the columns `size` (in bytes) and `count`, or `-` for standard input.

| Option | Meaning |
|-|-|
| `--ceiling` | The most overhead, which is padding plus headers, on the whole tally: a percentage of its original bytes (`12.5%`), or bytes (`4096B`) |
| `--min-group` | The fewest files that give each other cover. A step that has some files, but fewer than this, is *thin* |
| `--header` | The bytes that are sent with each file after it's padded. The default is 0 |
| `--show` | A plan whose boundary table to print, in place of the usual three. It can be repeated |

| Plan | Its steps |
|-|-|
| `digits-N` | The numbers whose binary digits are all 0 after the first N. `digits-1` is the powers of two |
| `least-waste` | The custom steps that give the minimum group for the least padding |
| `most-cover` | The custom steps whose smallest group is as large as the ceiling allows |

A plan is *accepted* if it's within the ceiling and has no thin step. That's a statement about the
tally, and real traffic may fill the steps differently. The command above prints:

    digits-2 (thin): 298 bytes of padding, 1 file without cover
    From  Pad to  Files  Padding
      65      96      3       18
      97     128      6       88
     129     192      1       62  thin
     193     256      5      130
    Other sizes also round up to 2 leading binary digits.

    least-waste (accepted): 100 bytes of padding
    From  Pad to  Files  Padding
       0     100      5       30
     101     120      4        0
     121     200      3       70
     201     250      3        0
    Larger sizes round up to a power of two.

    most-cover (accepted): 350 bytes of padding
    From  Pad to  Files  Padding
       0     120      9      130
     121     250      6      220
    Larger sizes round up to a power of two.

    Tally:          15 files, 2,230 bytes
    Headers:        4 bytes each, 60 in all
    Ceiling:        446 bytes (20%) of padding and headers
    Minimum group:  3 files

    Plan         Steps  Smallest  Thin  Overhead     Share  Verdict
    digits-1         2         6     0       518  23.2287%  over ceiling
    digits-2         4         1     1       358  16.0539%  thin
    least-waste      4         3     0       160   7.1749%  accepted
    most-cover       2         6     0       410  18.3857%  accepted

    Accepted: least-waste, most-cover

The exit code is 0 if a plan is accepted, 1 if none is, 2 for a bad option or tally, and 3 if the
report couldn't be written. If none is accepted, the report says what would have to change, with an
option that can be copied, such as `--ceiling 230B`.

## What's proved
These hold for every tally and all limits, in any run that doesn't crash or run out of memory.

- **Padding.** A padded size is never smaller than the original, and padding it again changes
  nothing. A file goes to the lowest step that can hold it.
- **The tally.** All the text that's read goes to the CSV library, and the plans are made for just
  the files in the rows that it returns. Those rows are only refused if they have no files, or 2^63
  or more.
- **Acceptance.** A plan is accepted exactly when it meets both the ceiling and the minimum group on
  the tally. The `Accepted:` line names just the compared plans that do, and no two share a name.
- **The plans are what their names say.** `digits-N` rounds to N leading digits. `least-waste` gives
  the minimum group if the tally has that many files, and no steps give it for less padding. No
  steps within the ceiling have a larger smallest group than `most-cover`, or the same one for less
  padding.
- **No solution is missed.** If any steps at all could meet both limits, both custom plans are
  accepted. The search always ends.
- **The figures are exact.** For a plan, those are its padding and overhead in bytes, its number of
  steps, its smallest group, its thin steps and its files without cover. For a step, they're its
  files and its padding, and the sizes from `From` to `Pad to` are just those that are padded to it.
- **The advice is exact.** The ceiling that it names is the lowest that gives an accepted plan, and
  the minimum group is the largest, with the other options left as they are. The report spells out
  each as an option, and `--ceiling` reads any such ceiling back as the same number.
- **The exit code.** Once the options and the tally are read, it's 0 if any steps could meet both
  limits and 1 if none could, or 3 if the report couldn't be written. A refused tally gives 2.
- **Nothing overflows.** In padplan's own code, every total fits and every index is in range.

The proofs start from the rows and options as they were parsed. Apart from the `Accepted:` line and
the advised options, they end at the numbers that the report is given, and not at its text.
`stet prove --list-claims` lists the claims, and most of their lemmas are in src/proofs/.

## What's only tested
- Parsing the CSV and the options, which of them are refused as malformed, and the exit code for a
  bad option.
- That each figure and plan name is printed in its place, and the figures that aren't listed above,
  such as the share. test/large.py recounts printed reports on a million rows, on the largest
  numbers and on 300 small tallies. Another test follows the printed advice on drawn tallies, and
  tries one byte less and one file more.
- Which `digits-N` plans are compared, and which tables are shown.
- That the bit formula by which the claims define "N leading digits" agrees with written binary.
- That the command doesn't crash inside a library, or on its two explicit checks: that a million
  isn't 0, and that a plan has a step. Either would stop it, and not give a wrong plan.

As a check on the claims themselves, the custom plans are compared with an exhaustive search at
sizes up to 2^62 and counts up to 2^60, with both kinds of ceiling, and with a plain quadratic
search on longer tallies.
