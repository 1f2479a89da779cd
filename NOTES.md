# Notes

## Rules that must always hold
1. A padded size is never smaller than the original.
2. Padding a padded size changes nothing.
3. An accepted plan wastes no more than the ceiling on my tally, to the byte.
4. In an accepted plan, every file of my tally is in a group of at least the minimum size.
5. The overhead and the groups that I'm shown are exact, and count each of my files once.
6. If any steps at all could meet my ceiling, my minimum group and my cap, both custom plans are
   accepted, and no steps within the cap give the minimum group for less waste than least-waste.
7. No accepted plan has more steps than my cap.
8. Exported steps, given back with the same tally and limits, pad every size just as that plan did,
   and are accepted with the same figures.
9. Padding never takes an upload, with its header, past my upload limit.
10. The figures, verdicts and advice are exact for the sizes that will really be sent.
11. The sentence under a boundary table is true of every size above its last row that can be sent.
12. With the options that the report's last line says the given steps need, `given` is accepted. With
    one byte less, one file more or one step fewer in any of them, it isn't.

## Other rules
- Headers count against the ceiling, and a percentage is of the original bytes alone.
- A header is added after rounding. For a messenger that rounds the two together, add the header to
  each size in the tally, and leave out `--header`.
- Sizes above the last custom or given step go to the next power of two, or to the highest step if
  that's lower.
- No file skips a step that could hold it, even where that would be cheaper.
- A size, a header or an upload limit is 0 to 2^62 bytes, and a tally has 1 to 2^63 - 1 files. Others
  are refused.
- An upload limit that's less than the header is refused. So is a tally with a file above the highest
  step, even with `--export` or `--steps`. A row with a count of 0, or a given step, may be above it.
- The highest step is listed, counted and judged like any other, if it has files. An export doesn't
  add it. Under an upload limit, the sentence below each boundary table names it.
- A tally's rows may be in any order, repeat a size or have a count of 0.
- A tally is UTF-8, and has exactly one `size` and one `count` column. Other columns are ignored,
  even if they share a name.
- A steps file is read as a tally is, with exactly one `pad_to` column and at least one row. Its
  steps are 0 to 2^62, in any order, and may repeat. A complaint about it says `steps`.
- A size, a count or a step that's too large, however long, is refused with its column, its range
  without commas and its line. Text such as `1k` or `1.5` gets the same words.
- A step with no files isn't thin, and isn't listed or counted, even against the cap. A power of two
  that takes files above the last given step counts like any other.
- If the largest given step is above the table's last row, the sentence names it, even if it's above
  the highest step too. It isn't named if the last row is the highest step.
- A cap is 1 to 2^63 - 1. A verdict lists its faults as `over ceiling, thin, too many steps`.
- Among equally cheap custom steps, the last starts as early as it can, then the one before it, and
  so on.
- A ceiling in bytes is 0 to 2^127 - 1, so any that the advice names can be given.
- A percentage has at most four decimals, and is at most 922337203685477.5807%. A ceiling rounds down
  to whole bytes, and a printed share rounds up. If every file is empty, the share is printed as `-`.
- Numbers are printed with commas, but are given without them, in the options and in the tally.
- If an option other than `--show` is repeated, the last one counts.
- These are refused: `--export` of any plan but the two custom ones, `--export` with `--show` or
  `--steps`, `--show given` without `--steps`, and `-` for both the tally and the steps.
- The comparison lists `digits-1` upward, and stops at the first that's within the ceiling but not
  accepted, or that adds no padding. `--show` also takes the later ones, up to `digits-63`.
- The usual boundary tables are those of the fewest digits within the ceiling, if there are any, and
  of both custom plans. `given` comes last there, in the comparison and in the `Accepted:` line.
- If the tally has fewer files than the minimum group, `least-waste` is one thin step. If no plan
  within the cap is within the ceiling, `most-cover` is the cheapest within the cap.
- Advice on getting some plan accepted is only given if none is. Its ceiling and group are for the cap
  that was given, and a cap is advised only if raising it alone would give an accepted plan.
- 20,000 different sizes with a cap of 100 take a few seconds at most.
