# Notes

## Rules that must always hold
1. A padded size is never smaller than the original.
2. Padding a padded size changes nothing.
3. Padding never takes an upload, with its header, past my upload limit.
4. An accepted plan wastes no more than the ceiling on my tally, to the byte, puts every file in a
   group of at least the minimum size, and has no more steps than my cap.
5. The figures, verdicts and advice that I'm shown are exact for the sizes that will really be sent,
   and count each of my files once.
6. If any steps at all could meet my ceiling, my minimum group and my cap, both custom plans are
   accepted, and no steps within the cap give the minimum group for less waste than least-waste.
7. Exported steps, given back with the same tally and limits, pad every size just as that plan did,
   and are accepted with the same figures.
8. The sentence under a boundary table is true of every size above its last row that can be sent.
9. With the options that the report's last line says the given steps need, `given` is accepted. With
   one byte less, one file more or one step fewer in any of them, it isn't.

## Other rules
A number that's outside its range below is refused.

### Files
- A tally is UTF-8, and has exactly one `size` and one `count` column. Other columns are ignored,
  even if they share a name.
- A tally's rows may be in any order, repeat a size or have a count of 0. Its sizes are 0 to 2^62
  bytes, and it has 1 to 2^63 - 1 files.
- A steps file is read as a tally is, with exactly one `pad_to` column. Its steps are 0 to 2^62, in
  any order, and may repeat. A complaint about it says `steps`.
- A size, a count or a step that's too large, however long, is refused with its column, its range
  without commas and its line. Text such as `1k` or `1.5` gets the same words.

### Options
- A header or an upload limit is 0 to 2^62 bytes, and a cap is 1 to 2^63 - 1.
- A ceiling in bytes is 0 to 2^127 - 1, so any that the advice names can be given. A percentage has
  at most four decimals, is at most 922337203685477.5807%, and rounds down to whole bytes.
- For a messenger that rounds a file and its header together, add the header to each size in the
  tally, and leave out `--header`.
- If an option other than `--show` is repeated, the last one counts.
- These are refused: `--export` with `--show` or `--steps`, `--show given` without `--steps`, and `-`
  for both the tally and the steps.

### Plans
- A power of two that takes files above the last given step counts like any other step.
- Among equally cheap custom steps, the last starts as early as it can, then the one before it, and
  so on.
- If the tally has fewer files than the minimum group, `least-waste` is one thin step. If no plan
  within the cap is within the ceiling, `most-cover` is the cheapest within the cap.
- A row with a count of 0, or a given step, may be above the highest step, but a file there is
  refused even with `--export` or `--steps`. The sentence under every table names the highest step.
  It still names a largest given step that's above it, unless the last row is the highest step.

### The report
- Numbers are printed with commas, but are given without them, in the options and in the tally.
- A printed share rounds up. If every file is empty, it's printed as `-`.
- A verdict lists its faults as `over ceiling, thin, too many steps`.
- The comparison lists `digits-1` upward, and stops at the first that's within the ceiling but not
  accepted, or that adds no padding. `--show` also takes the later ones, up to `digits-63`.
- The usual boundary tables are those of the fewest digits within the ceiling, if there are any, and
  of both custom plans. `given` comes last there, in the comparison and in the `Accepted:` line.
- Advice on getting some plan accepted is only given if none is. A cap is advised only if raising it
  alone would give an accepted plan.
