# Notes

## Open questions
- **Do headers count against the ceiling?** Here they do: overhead is padding plus headers, and a
  percentage is of the original bytes alone. That's the strictest reading. The report shows the two
  apart. If only padding counted, README.md's example would also be accepted with a ceiling of 5%.
- **Is a header padded with its file?** Here it isn't. It's one cost per file, added after rounding.
  A messenger that rounds the two together gets other groups and padding from a `digits-N` plan. To
  plan for that, add the header to each size in the tally, and leave out `--header`.
- **What happens above the last custom step?** The tally says nothing about such sizes, so they go
  up to the next power of two. No cover is promised for them.
- **May a file skip a step that could hold it?** Here it may not, since that wouldn't be rounding, so
  "least waste" is among plans that keep sizes in order. Skipping can be far cheaper. With one file
  of 1 byte, 100 of 2 bytes and one of 1,000, groups of 2 cost 100,799 bytes here, and 999 if the
  smallest file could join the largest.

## Rules that must always hold
1. A padded size is never smaller than the original.
2. Padding a padded size changes nothing.
3. An accepted plan wastes no more than the ceiling on my tally, to the byte.
4. In an accepted plan, every file of my tally is in a group of at least the minimum size.
5. The overhead and the groups that I'm shown are exact, and count each of my files once.
6. If any steps at all could meet both of my limits, I'm given a plan that does, and no steps give
   the minimum group for less waste than the least-waste plan.

## Other rules
- A size or a header is 0 to 2^62 bytes, and a tally has 1 to 2^63 - 1 files. Others are refused.
- A tally's rows may be in any order, repeat a size or have a count of 0.
- A tally is UTF-8, and has exactly one `size` and one `count` column. Other columns are ignored,
  even if they share a name.
- A step with no files isn't thin, and isn't listed or counted.
- A ceiling in bytes is 0 to 2^127 - 1, so any that the advice names can be given.
- A percentage has at most four decimals, and is at most 922337203685477.5807%. A ceiling rounds down
  to whole bytes, and a printed share rounds up. If every file is empty, the share is printed as `-`.
- Numbers are printed with commas, but are given without them, in the options and in the tally.
- If an option other than `--show` is repeated, the last one counts.
- The comparison lists `digits-1` upward, and stops at the first that's within the ceiling but thin,
  or that adds no padding. `--show` also takes the later ones, up to `digits-63`.
- The usual boundary tables are those of the fewest digits within the ceiling, if there are any, and
  of both custom plans.
- If the tally has fewer files than the minimum group, `least-waste` is one thin step. If the headers
  alone are over the ceiling, `most-cover` adds no padding.
