# Notes

## Open questions
- **Do headers count against the ceiling?** Here they do: overhead is padding plus headers, and a
  percentage is of the original bytes alone. That's the strictest reading. The report shows the two
  apart.
- **Is a header padded with its file?** Here it isn't. It's one cost per file, added after rounding.
- **What happens above the last custom step?** The tally says nothing about such sizes, so they go
  up to the next power of two. No cover is promised for them.

## Rules that must always hold
1. A padded size is never smaller than the original.
2. Padding a padded size changes nothing.
3. An accepted plan wastes no more than the ceiling on my tally, to the byte.
4. In an accepted plan, every file of my tally is in a group of at least the minimum size.
5. The overhead and the groups that I'm shown are exact, and count each of my files once.
6. If any steps at all could meet both of my limits, I'm given a plan that does, and no steps give
   the minimum group for less waste than the least-waste plan.
