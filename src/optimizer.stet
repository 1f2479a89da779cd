// Finds custom steps by dynamic programming.
//
// A step takes a run of the tally's entries, and is cheapest when it ends at the largest of them.
// With files[i] files in the first i entries, the fewest bytes in which they can be sent are
//
//   sent[end] = the least of sent[start] + (files[end] - files[start]) * entries[end - 1].size
//
// over the starts that leave enough files on both sides. For each start that's a straight line in
// the step's size, and a later start's line rises more slowly. So a start that has been overtaken
// never wins again, and a queue of those that remain makes the search linear (the convex hull
// trick).
part proofs/optimizer

import ./limits { GroupSize }
import ./plan { files_padded_to, gives_cover, group_of }
import ./rounding { Boundaries, Rounding }
import ./tally { Entry, FileSize, Tally }

// The cheapest way to send the tally's first `end` entries.
data Prefix { end: ProofOnly<Size>, sent: i128, files: Int, last_step: LastStep? }

// `previous` is the position of the prefix that this step extends.
data LastStep { size: FileSize, previous: Size }

// The largest size of a next step for which `earlier` is as good a start as `later`.
fn break_even(earlier: Prefix, later: Prefix) -> i128 {
  (later.sent - earlier.sent).floor_div(later.files - earlier.files)
}

// The positions of the prefixes that could still be the best start for a step. Each overtakes the
// one before it, and does so at a larger size than that one did.
type Starts { queue: Deque<Size> = Deque() }

fn Starts.add(edit self, prefixes: [Prefix], start: Size) {
  proved require @are_among(start)
  claim @are_among(start + 1)

  while @queue.size >= 2 {
    before = prefixes[@queue[@queue.size - 2]]
    last = prefixes[@queue[@queue.size - 1]]
    if break_even(before, last) < break_even(last, prefixes[start]) { break }
    _ = @queue.pop_back()
  }

  @queue.push_back(start)
}

// This forgets the starts that have been overtaken, so `size` must not fall from call to call.
fn Starts.best_for(edit self, prefixes: [Prefix], size: FileSize) -> Size? {
  claim every added: Int {
    if (old self).are_among(added) { @are_among(added) }
  }

  claim result == @queue.first()

  while @queue.size >= 2 and break_even(prefixes[@queue[0]], prefixes[@queue[1]]) < size {
    _ = @queue.pop_front()
  }

  @queue.first()
}

// Returns the empty prefix, and then each one that has at least `min_group` files.
fn cheapest_prefixes(tally: Tally, min_group: GroupSize) -> List<Prefix> {
  claim are_linked(tally, min_group, result)
  claim result.size > 0
  claim if min_group <= tally.files { result[result.size - 1].end == tally.entries.size }

  var prefixes: List<Prefix> = [Prefix { end: proof_only(0), sent: 0, files: 0, last_step: none }]
  var starts = Starts {}, next_start = 0, files = 0
  for at, entry in tally.entries {
    invariant files == files_before(tally, at)
    invariant are_linked(tally, min_group, prefixes)
    invariant prefixes.size > 0 and prefixes[0].files == 0 and 0 <= next_start <= prefixes.size
    invariant every prefix in prefixes { prefix.end <= at }
    invariant every start in 0..next_start { files - prefixes[start].files >= min_group }
    invariant starts.are_among(next_start)
    invariant if files >= min_group { prefixes[prefixes.size - 1].end == at }

    files += entry.count
    while next_start < prefixes.size and files - prefixes[next_start].files >= min_group {
      invariant 0 <= next_start <= prefixes.size
      invariant every start in 0..next_start { files - prefixes[start].files >= min_group }
      invariant starts.are_among(next_start)

      starts.add(prefixes, next_start)
      next_start += 1
    }

    previous = starts.best_for(prefixes, entry.size) else continue
    start = prefixes[previous]
    sent = start.sent + i128(files - start.files) * entry.size
    last_step = LastStep { size: entry.size, previous }
    prefixes.push(Prefix { end: proof_only(at + 1), sent, files, last_step })
  }

  prefixes
}

// The steps that add the least padding, of all that put at least `min_group` files in each.
pub fn cheapest_boundaries(tally: Tally, min_group: GroupSize) -> Boundaries {
  require min_group <= tally.files
  claim gives_cover(tally.entries, :custom(result), min_group)

  prefixes = cheapest_prefixes(tally, min_group)
  var boundaries = List<FileSize>(), at = prefixes.size - 1
  while prefixes[at].last_step is some(step) {
    invariant 0 <= at < prefixes.size
    invariant steps_to(prefixes, at) + boundaries.reversed()
      == steps_to(prefixes, prefixes.size - 1)

    boundaries.push(step.size)
    at = step.previous
  }

  rising: Boundaries = boundaries.reversed()
  proof steps_give_cover(tally, min_group, prefixes, prefixes.size - 1, rising)
  rising
}
