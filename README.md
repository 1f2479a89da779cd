# padplan

Encryption hides what's in an attachment, but not how long it is. Someone who watches a private
messenger's traffic can often recognize a known file by its exact size. So the messenger *pads* each
attachment: it adds filler bytes until the file reaches the next of a few fixed sizes. Each of those
sizes is a *step*, and a choice of steps is a *plan*. The files that are padded to the same step form
a *group*, and give each other cover, since their sizes no longer tell them apart.

Fewer steps make larger groups, but waste more bandwidth. padplan helps the volunteers who run a
messenger to choose. You tell it what sizes of file you expect, how much waste you can afford and how
small a group may be, and it tells you which plans would do. It doesn't pad any files itself.

## An example
You start with a *tally*, which is a CSV file that says how many files there are of each size in
bytes. This one is examples/sizes.csv, and it has three files of 90 bytes, two of 100, and so on:

    size,count
    90,3
    100,2
    120,4
    130,1
    200,2
    250,3

From the top of this project, build padplan, which writes the program tmp/main:

    stet build

Now ask for groups of at least 3 files, where each file is sent with a header of 4 bytes. Padding and
headers together are the *overhead*, and the *ceiling* on that here is 20% of the files' own bytes:

    tmp/main examples/sizes.csv --ceiling 20% --min-group 3 --header 4

It prints this report:

    digits-2 (thin): 298 bytes of padding, 1 file without cover
    From  Pad to  Files  Padding
      65      96      3       18
      97     128      6       88
     129     192      1       62  thin
     193     256      5      130
    Other sizes also round up to 2 leading binary digits.

    least-waste (accepted): 100 bytes of padding
    From  Pad to  Files  Padding
       0     100      5       30
     101     120      4        0
     121     200      3       70
     201     250      3        0
    Larger sizes round up to a power of two.

    most-cover (accepted): 350 bytes of padding
    From  Pad to  Files  Padding
       0     120      9      130
     121     250      6      220
    Larger sizes round up to a power of two.

    Tally:          15 files, 2,230 bytes
    Headers:        4 bytes each, 60 in all
    Ceiling:        446 bytes (20%) of padding and headers
    Minimum group:  3 files

    Plan         Steps  Smallest  Thin  Overhead     Share  Verdict
    digits-1         2         6     0       518  23.2287%  over ceiling
    digits-2         4         1     1       358  16.0539%  thin
    least-waste      4         3     0       160   7.1749%  accepted
    most-cover       2         6     0       410  18.3857%  accepted

    Accepted: least-waste, most-cover

### Reading the report
Start with the last line, which names the plans that you could use. A plan is *accepted* if it's
within the ceiling and any cap that you put on its steps, and has no thin step. A step is *thin* if
it has some files, but fewer than the minimum group. That's a statement about the tally, and real
traffic may fill the steps differently.

The table above that line compares the plans. For each, it gives the number of steps that have files,
the smallest group, the number of thin steps, and the overhead, in bytes and as a share of the files'
own bytes. Here you could choose `least-waste`, which costs only 160 bytes, or `most-cover`, which
costs 410 but puts every file in a group of at least 6. These are the kinds of plan:

| Plan | Its steps |
|-|-|
| `digits-N` | The numbers whose binary digits are all 0 after the first N. `digits-1` is the powers of two |
| `least-waste` | The custom steps that give the minimum group for the least padding |
| `most-cover` | The custom steps whose smallest group is as large as the ceiling allows |
| `given` | Your own, if you supply them with `--steps` |

`least-waste` and `most-cover` are the *custom* plans, whose steps padplan fits to your tally, within
any cap. A size that's above the last custom or given step goes to the next power of two.

The report opens with a *boundary table* for each of the main plans, which has a row for each step
that has files. The first row under `least-waste` says that sizes from 0 to 100 bytes are padded to
100, that 5 of your files are among them, and that padding those adds 30 bytes in all. The sentence
under each table says how larger sizes are padded.

If no plan is accepted, the report says what would have to change, with an option that can be copied,
such as `--ceiling 230B` or `--max-steps 3`.

## Options and exit codes
Name the tally first, or give `-` to read it from standard input. You always need `--ceiling` and
`--min-group`.

| Option | Meaning |
|-|-|
| `--ceiling` | The most overhead, which is padding plus headers, on the whole tally: a percentage of its original bytes (`12.5%`), or bytes (`4096B`) |
| `--min-group` | The fewest files that give each other cover |
| `--max-steps` | The *cap*, which is the most steps that a plan may have, counting those that have files. The default is no cap |
| `--header` | The bytes that are sent with each file after it's padded. The default is 0 |
| `--upload-limit` | The most bytes that a padded file and its header may come to. The default is no limit |
| `--show` | A plan whose boundary table to print, in place of the usual ones. It can be repeated |
| `--export` | `least-waste` or `most-cover`, whose steps to print as CSV in place of the report |
| `--steps` | A CSV file with the column `pad_to`, or `-` for standard input, whose steps to judge as the plan `given` |

The exit code is 0 if a plan is accepted, 1 if none is, 2 for a bad option or file, and 3 if the
output couldn't be written.

**padplan can't tell that a file was cut short inside its last number.** A last line with no newline
is read as whole, in a tally and in a steps file. So if a copy stops partway through a final `250`,
padplan reads `25`, and gives no warning.

## Cap, export, check
Many steps fit one tally so closely that the next leaves some of them thin. So first cap them.
These commands are for sh or bash:

    limits="--ceiling 20% --min-group 3 --header 4 --max-steps 3"
    tmp/main examples/sizes.csv $limits

The report ends with:

    Plan         Steps  Smallest  Thin  Overhead     Share  Verdict
    digits-1         2         6     0       518  23.2287%  over ceiling
    digits-2         4         1     1       358  16.0539%  thin, too many steps
    least-waste      3         5     0       230  10.3140%  accepted
    most-cover       2         6     0       410  18.3857%  accepted

    Accepted: least-waste, most-cover

Then export the plan that you choose. If it isn't accepted, this prints no steps, gives the verdict
on standard error and exits with 1. Don't send it straight to the steps in use, because the shell's
`>` empties a file before padplan starts, so an export that fails would wipe them. Write a new file
beside them, and let `&&` move it into place only if the export succeeds:

    tmp/main examples/sizes.csv $limits --export least-waste > tmp/steps.csv.new &&
      mv tmp/steps.csv.new tmp/steps.csv

Now tmp/steps.csv holds:

    pad_to
    100
    130
    250

Later, check the steps in use on another tally:

    tmp/main examples/next-month.csv $limits --steps tmp/steps.csv --show given

Here one file has outgrown the last step, so the report begins with:

    given (thin, too many steps): 362 bytes of padding, 1 file without cover
    From  Pad to  Files  Padding
       0     100      3       15
     101     130      7       95
     131     250      4       40
     257     512      1      212  thin
    Larger sizes round up to a power of two.

With `--steps`, the exit code is 0 if `given` is accepted and 1 if it isn't, whatever the other
plans' verdicts, so a script can watch it. If it isn't accepted, the report's last line names each
limit that it fails, with the tightest value that it would meet, in the order `--ceiling` (in
bytes), `--min-group`, `--max-steps`. Here that's:

    The given steps need other limits (--min-group 1 --max-steps 4).

Steps without files aren't listed or counted. If the largest given step is above the table's last
row, and larger files can be sent, the sentence under the table names it:

    Larger sizes round up to the next given step, or above 1,000 to a power of two.

With a cap of 100, 20,000 different sizes take up to about a second, and a million rows take about
half a minute.

## An upload limit
If the server refuses large uploads, give its limit. The *highest step* is that less the header, and
in every plan, a size that would round past the highest step goes to it instead:

    tmp/main examples/sizes.csv --ceiling 22% --min-group 3 --header 4 --upload-limit 254

Now the files that `digits-1` would have padded to 256 stop at 250:

    digits-1 (accepted): 422 bytes of padding
    From  Pad to  Files  Padding
      65     128      9      202
     129     250      6      220
    Other sizes also round up to 1 leading binary digit, but not past 250.

The highest step is listed and judged like any other if it has files, but `--export` doesn't add it.
A limit that's less than the header is refused with exit code 2. So is a tally with a file that's
above the highest step before it's padded, since no plan could get that file sent.

**An export doesn't carry the upload limit.** Give the limit to the messenger separately, and pass
`--upload-limit` again to any later check with `--steps`. A check that isn't told the limit can
accept steps that pad files past it.

## What's proved and what's only tested
Something that's *proved* has been checked by Stet's prover for every possible input. Something
that's *tested* has been tried on many inputs, and could still be wrong on another.

It's proved that padding never shrinks a file or takes it past your upload limit, and that padding it
again changes nothing. It's proved that a plan is accepted exactly when it meets your limits on your
tally, and that if any steps could meet them, padplan finds some. The overhead, the groups and the
advised limits that it works out are proved to be exact.

Reading your files and options, printing most of the report, writing an export and padplan's speed
are only tested. Nothing here can show that your real traffic will be like your tally.

### What's proved
These hold for every tally and all limits, in any run that doesn't crash or run out of memory. The
proofs start once the CSV and the options are parsed. They end at the numbers behind the report, and
of its text, they cover only the `Accepted:` line, the options that are advised if no plan is
accepted, and whether there's a line of advice for the given steps.

- **Padding.** A padded size is never smaller than the original, and padding it again changes
  nothing. A file goes to the lowest step that can hold it.
- **Larger sizes.** Under a custom or given plan, the powers of two take over above the step that's
  chosen for the sentence below its table, or above the last row if none is, up to any highest step.
  Finding the last row and wording the sentence are only tested.
- **The upload limit.** In every plan, padding never takes an upload, with its header, past the
  limit. A file goes to the plan's own step or to the highest step, whichever is lower, and the
  figures, verdicts and advice are for those sizes. The limit refuses a tally exactly when one of its
  files, with its header, is over the limit before it's padded.
- **The tally.** All of its text is parsed, and no file is lost or added afterward. Once parsed, it's
  only refused if it has no files, 2^63 or more, or one that's over the upload limit.
- **The steps file.** All of its text is parsed too, and `given` has just those steps. Once parsed,
  it's only refused if it has no rows.
- **Acceptance.** A plan is accepted exactly when it meets the ceiling, the minimum group and the cap
  on the tally. So no accepted plan has files in more steps than the cap. The `Accepted:` line names
  just the accepted plans of those compared, and no two plans share a name.
- **The plans are what their names say.** Both custom plans are within the cap, and "no steps" here
  means none within the cap.
  - `digits-N` rounds to N leading digits, up to any highest step.
  - `least-waste` gives the minimum group if the tally has that many files, and no steps give it for
    less padding.
  - No steps within the ceiling have a larger smallest group than `most-cover`, or the same one for
    less padding. If `most-cover` is over the ceiling, no steps add less padding.
- **No solution is missed.** If any steps at all could meet the ceiling, the minimum group and the
  cap, `least-waste` and `most-cover` are both accepted. The search for them always ends.
- **Export.** The named plan is exported exactly when it's accepted. If its steps are given back with
  the same tally and limits, including any upload limit, `given` pads every size in the same way, and
  has the same figures and verdict.
- **The figures are exact.** For a plan, those are its padding and overhead in bytes, its number of
  steps, its smallest group, its thin steps and its files without cover. For a step, they're its
  files and its padding, and the sizes from `From` to `Pad to` are just those that are padded to it.
- **The advice is exact.** The ceiling and the cap that it names are the lowest that get a plan
  accepted, and the minimum group is the largest, each with the other options left as they are. That
  plan needn't be `given`. The report spells out each as an option, and `--ceiling` reads any such
  ceiling back as the same number.
- **The advice for the given steps is exact.** The report ends with it exactly when `given` isn't
  accepted. The limits behind it get `given` accepted, and differ from yours in just those that it
  fails. Each of those is its overhead, its smallest group or its number of steps, so none could be
  tighter. Spelling them out as options is only tested.
- **The exit code.** Once the options and the files are read, it's 0 if any steps could meet the
  limits and 1 if none could. With `--steps` or `--export`, it's 0 or 1 by that plan's verdict
  alone. It's 2 for a refused tally or steps file. It's 3 whenever the output couldn't be written,
  even if that's the help.
- **Nothing overflows.** In padplan's own code, every total fits and every index is in range.

`stet prove --list-claims` lists the claims, and most of their lemmas are in src/proofs/.

### What's only tested
- Parsing the CSV and the options, which of them are refused as malformed or as clashing, and the
  exit code for a bad option.
- That each figure, verdict and plan name is printed in its place, and the figures that aren't listed
  above, such as the share. test/large.py recounts printed reports on a million rows, on the largest
  numbers and on 300 small tallies, with and without a cap, given steps and an upload limit. Other
  tests follow the printed advice on drawn tallies, and try one byte less, one file more and one step
  fewer.
- That the sentence under a table is true. A test pads larger sizes as its reader would, and compares
  them with the plan, on drawn tallies, steps and upload limits.
- That the upload limit and the highest step are printed right.
- The text of an export, and that it's read back as the same rows. test/readme.py runs the export
  that's shown above, and checks that the steps in use survive one that fails.
- That the first example above prints what's shown, which test/readme.py also checks.
- That a custom plan has no step without files. An export relies on this to have no more rows than
  the cap, and none above the highest step.
- Which of several equally cheap plans is chosen, and that an upload limit doesn't change the choice.
- How long the search takes.
- Which `digits-N` plans are compared, and which tables are shown.
- That the bit formula by which the claims define "N leading digits" agrees with written binary.
- That the command doesn't crash inside a library, or on two explicit checks: that a million isn't 0,
  and that a plan has a step. Either would stop it, and not give a wrong plan. Its other two checks,
  that `given` has steps and that an exported plan is custom, are proved to pass.

As a check on the claims themselves, the custom plans are compared with an exhaustive search at
sizes up to 2^62 and counts up to 2^60, with both kinds of ceiling, with and without a cap. On
longer tallies they're compared with plain searches, at every cap.

Each module's tests are beside it in src/. Those that run the whole command are in src/main.tests and
src/command/, which has a file for each subject.
