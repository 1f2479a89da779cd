// Finds custom steps by dynamic programming.
//
// A step takes a run of the tally's entries, and is cheapest when it ends at the largest of them.
// With files[i] files in the first i entries, the fewest bytes in which they can be sent are
//
//   sent[end] = the least of sent[start] + (files[end] - files[start]) * entries[end - 1].size
//
// over the starts that leave enough files on both sides. For each start that's a straight line in
// the step's size, and a later start's line rises more slowly. So a start that has been overtaken
// never wins again, and a queue of those that remain makes the search linear (the convex hull
// trick).
part proofs/optimizer, proofs/starts

import ./limits { GroupSize }
import ./plan { files_padded_to, gives_cover, group_of, is_cheapest_cover, padding_on }
import ./rounding { Boundaries, Rounding }
import ./tally { Entry, FileSize, Tally, max_size }

// The cheapest way to send the tally's first `end` entries.
data Prefix { end: ProofOnly<Size>, sent: i128, files: Int, last_step: LastStep? } where sent >= 0

// `previous` is the position of the prefix that this step extends.
data LastStep { size: FileSize, previous: Size }

// The largest size of a next step for which `earlier` is as good a start as `later`.
fn break_even(earlier: Prefix, later: Prefix) -> i128 {
  proved require earlier.files < later.files
  claim result == crossing(earlier, later)

  (later.sent - earlier.sent).floor_div(later.files - earlier.files)
}

// The positions of the prefixes that could still be the best start for a step. Each overtakes the
// one before it, and does so at a larger size than that one did.
type Starts {
  queue: Deque<Size> = Deque(),
  asked: ProofOnly<FileSize> = proof_only(0),  // The last size that a start was chosen for.
}

fn Starts.add(edit self, prefixes: [Prefix], start: Size) {
  proved require start < prefixes.size and files_rise(prefixes) and @are_hull_of(prefixes[..start])
  claim @are_hull_of(prefixes[..start + 1]) and @asked == old @asked

  while @queue.size >= 2 {
    invariant @are_in_order(prefixes[..start])

    // With the new start, those that are left are as good as any that has been dropped.
    invariant has_the_best(@queue.items() + [start], prefixes[..start + 1], @asked)

    before = prefixes[@queue[@queue.size - 2]]
    last = prefixes[@queue[@queue.size - 1]]
    if break_even(before, last) < break_even(last, prefixes[start]) { break }
    proof the_last_is_needless(self, prefixes, start)
    _ = @queue.pop_back()
  }

  @queue.push_back(start)
}

// This forgets the starts that have been overtaken, so `size` must not fall from call to call.
fn Starts.best_for(edit self, prefixes: [Prefix], size: FileSize) -> Size? {
  proved require files_rise(prefixes) and @are_hull_of(prefixes) and @asked <= size
  claim @are_hull_of(prefixes) and @asked == size
  claim (result is none) == prefixes.is_empty()
  claim if result is some(best) {
    best < prefixes.size and every other in prefixes { is_as_good(prefixes[best], other, size) }
  }

  @asked = proof_only(size)
  while @queue.size >= 2 and break_even(prefixes[@queue[0]], prefixes[@queue[1]]) < size {
    proof the_first_is_needless(self, prefixes)
    _ = @queue.pop_front()
  }

  proof the_first_is_best(self, prefixes)
  @queue.first()
}

// Returns the empty prefix, and then each one that has at least `min_group` files.
fn cheapest_prefixes(tally: Tally, min_group: GroupSize) -> List<Prefix> {
  claim are_linked(tally, min_group, result)
    and files_rise(result)
    and have_best_starts(min_group, result)
  claim result.size > 0 and are_complete(tally, min_group, result, tally.entries.size)
  claim if min_group <= tally.files { result[result.size - 1].end == tally.entries.size }

  var prefixes: List<Prefix> = [Prefix { end: proof_only(0), sent: 0, files: 0, last_step: none }]
  var starts = Starts {}, next_start = 0, files = 0
  for at, entry in tally.entries {
    invariant files == files_before(tally, at)
    invariant are_linked(tally, min_group, prefixes)
    invariant prefixes.size > 0 and prefixes[0].files == 0 and 0 <= next_start <= prefixes.size
    invariant every prefix in prefixes { prefix.end <= at }
    invariant every start in 0..next_start { files - prefixes[start].files >= min_group }
    invariant files_rise(prefixes) and every prefix in prefixes { prefix.files <= files }
    invariant every prefix in prefixes { prefix.sent <= max_size * prefix.files }
    invariant starts.are_hull_of(prefixes[..next_start])
    invariant starts.asked == if at == 0 { 0 } else { tally.entries[at - 1].size }
    invariant have_best_starts(min_group, prefixes), are_complete(tally, min_group, prefixes, at)
    invariant if files >= min_group { prefixes[prefixes.size - 1].end == at }

    files += entry.count
    while next_start < prefixes.size and files - prefixes[next_start].files >= min_group {
      invariant 0 <= next_start <= prefixes.size
      invariant every start in 0..next_start { files - prefixes[start].files >= min_group }
      invariant starts.are_hull_of(prefixes[..next_start]) and starts.asked <= entry.size

      starts.add(prefixes, next_start)
      next_start += 1
    }

    previous = starts.best_for(prefixes[..next_start], entry.size) else continue
    start = prefixes[previous]
    sent = start.sent + i128(files - start.files) * entry.size
    last_step = LastStep { size: entry.size, previous }
    prefixes.push(Prefix { end: proof_only(at + 1), sent, files, last_step })
  }

  prefixes
}

// The steps that add the least padding, of all that put at least `min_group` files in each.
pub fn cheapest_boundaries(tally: Tally, min_group: GroupSize) -> Boundaries {
  require min_group <= tally.files
  claim is_cheapest_cover(tally.entries, :custom(result), min_group)

  prefixes = cheapest_prefixes(tally, min_group)
  var boundaries = List<FileSize>(), at = prefixes.size - 1
  while prefixes[at].last_step is some(step) {
    invariant steps_to(prefixes, at) + boundaries.reversed()
      == steps_to(prefixes, prefixes.size - 1)

    boundaries.push(step.size)
    at = step.previous
  }

  proof steps_rise(tally, min_group, prefixes, prefixes.size - 1)
  rising: Boundaries = boundaries.reversed()
  proof steps_are_cheapest(tally, min_group, prefixes, rising)
  rising
}
