// Finds custom steps by dynamic programming.
//
// A step takes a run of the tally's entries, and is cheapest when it ends at the largest of them.
// With files[i] files in the first i entries, the fewest bytes in which they can be sent are
//
//   sent[end] = the least of sent[start] + (files[end] - files[start]) * entries[end - 1].size
//
// over the starts that leave enough files on both sides. For each start that's a straight line in
// the step's size, and a later start's line rises more slowly. So a start that has been overtaken
// never wins again, and a queue of those that remain makes the search linear (the convex hull
// trick).
//
// To meet a cap on the steps, the search charges a price in bytes for each step (Lagrangian
// relaxation). The steps that it then finds are the cheapest of their number, and a higher price
// gives fewer. Finding the price takes a few searches, however high the cap is.
part proofs/optimizer, proofs/prices, proofs/starts

import ./limits { GroupSize, StepCap }
import ./plan { files_padded_to, gives_cover, group_of, is_cheapest_cover, padding_on, steps_used }
import ./rounding { Boundaries, Rounding }
import ./tally { Entry, FileSize, Tally, max_size }

// This is more than any tally's padded files add up to, so a second step is never worth it.
const top_price: i128 = 1 << 125

type Price = i128 where 0 <= it <= top_price

// The cheapest way to send the tally's first `end` entries. Its cost is the bytes that are sent,
// plus the price of its steps.
data Prefix { end: ProofOnly<Size>, cost: i128, files: Int, steps: Size, last_step: LastStep? }
  where cost >= 0

// `previous` is the position of the prefix that this step extends.
data LastStep { size: FileSize, previous: Size }

// The largest size of a next step for which `earlier` is as good a start as `later`.
fn break_even(earlier: Prefix, later: Prefix) -> i128 {
  proved require earlier.files < later.files
  claim result == crossing(earlier, later)

  (later.cost - earlier.cost).floor_div(later.files - earlier.files)
}

// The positions of the prefixes that could still be the best start for a step. Each overtakes the
// one before it, and does so at a larger size than that one did.
type Starts {
  queue: Deque<Size> = Deque(),
  asked: ProofOnly<FileSize> = proof_only(0),  // The last size that a start was chosen for.
}

fn Starts.add(edit self, prefixes: [Prefix], start: Size) {
  proved require start < prefixes.size and files_rise(prefixes) and @are_hull_of(prefixes[..start])
  claim @are_hull_of(prefixes[..start + 1]) and @asked == old @asked

  while @queue.size >= 2 {
    invariant @are_in_order(prefixes[..start])

    // With the new start, those that are left are as good as any that has been dropped.
    invariant has_the_best(@queue.items() + [start], prefixes[..start + 1], @asked)

    before = prefixes[@queue[@queue.size - 2]]
    last = prefixes[@queue[@queue.size - 1]]
    if break_even(before, last) < break_even(last, prefixes[start]) { break }
    proof the_last_is_needless(self, prefixes, start)
    _ = @queue.pop_back()
  }

  @queue.push_back(start)
}

// This forgets the starts that have been overtaken, so `size` must not fall from call to call.
fn Starts.best_for(edit self, prefixes: [Prefix], size: FileSize) -> Size? {
  proved require files_rise(prefixes) and @are_hull_of(prefixes) and @asked <= size
  claim @are_hull_of(prefixes) and @asked == size
  claim (result is none) == prefixes.is_empty()
  claim if result is some(best) {
    best < prefixes.size and every other in prefixes { is_as_good(prefixes[best], other, size) }
  }

  @asked = proof_only(size)
  while @queue.size >= 2 and break_even(prefixes[@queue[0]], prefixes[@queue[1]]) < size {
    proof the_first_is_needless(self, prefixes)
    _ = @queue.pop_front()
  }

  proof the_first_is_best(self, prefixes)
  @queue.first()
}

// Returns the empty prefix, and then each one that has at least `min_group` files.
fn cheapest_prefixes(tally: Tally, min_group: GroupSize, price: Price) -> List<Prefix> {
  require min_group <= tally.files
  claim are_cheapest(tally, min_group, price, result)

  var prefixes: List<Prefix> = [
    Prefix { end: proof_only(0), cost: 0, files: 0, steps: 0, last_step: none },
  ]
  var starts = Starts {}, next_start = 0, files = 0
  for at, entry in tally.entries {
    invariant files == files_before(tally, at)
    invariant are_linked(tally, min_group, price, prefixes), are_consecutive(prefixes, at)
    invariant prefixes.size > 0
      and prefixes[0].files == 0
      and prefixes[0].cost == 0
      and 0 <= next_start <= prefixes.size
    invariant every prefix in prefixes { prefix.end <= at }
    invariant every start in 0..next_start { files - prefixes[start].files >= min_group }
    invariant files_rise(prefixes) and every prefix in prefixes { prefix.files <= files }
    invariant every prefix in prefixes { prefix.cost <= max_size * prefix.files + price }
    invariant starts.are_hull_of(prefixes[..next_start])
    invariant starts.asked == if at == 0 { 0 } else { tally.entries[at - 1].size }
    invariant have_best_starts(min_group, price, prefixes),
      are_complete(tally, min_group, prefixes, at)
    invariant if files >= min_group {
      prefixes[prefixes.size - 1].end == at
    } else {
      prefixes.size == 1
    }

    invariant every prefix in prefixes { prefix.steps <= prefix.end }

    files += entry.count
    while next_start < prefixes.size and files - prefixes[next_start].files >= min_group {
      invariant 0 <= next_start <= prefixes.size
      invariant every start in 0..next_start { files - prefixes[start].files >= min_group }
      invariant starts.are_hull_of(prefixes[..next_start]) and starts.asked <= entry.size

      starts.add(prefixes, next_start)
      next_start += 1
    }

    previous = starts.best_for(prefixes[..next_start], entry.size) else continue
    start = prefixes[previous]
    proof the_best_start_costs_least(prefixes, next_start, previous, files, entry.size, price)
    cost = start.cost + i128(files - start.files) * entry.size + price
    last_step = LastStep { size: entry.size, previous }
    prefixes.push(Prefix {
      end: proof_only(at + 1),
      cost,
      files,
      steps: start.steps + 1,
      last_step,
    })
  }

  prefixes
}

// What the search finds at one price for a step.
type Search { tally: read Tally, min_group: GroupSize, price: Price, prefixes: List<Prefix> }
  claim are_cheapest(@tally, @min_group, @price, @prefixes)

fn Search.new(tally: Tally, min_group: GroupSize, price: Price) -> Search {
  require min_group <= tally.files
  claim result.is_for(tally, min_group) and result.price == price

  Search { tally, min_group, price, prefixes: cheapest_prefixes(tally, min_group, price) }
}

fn Search.steps(self) -> Size { @prefixes[@prefixes.size - 1].steps }

fn Search.sent(self) -> i128 {
  claim result >= 0

  proof cost_covers_the_price(self, @prefixes.size - 1)
  @prefixes[@prefixes.size - 1].cost - @price * @steps()
}

// The price at which both searches' steps would cost the same, or the nearest that's still to be
// tried. Any price between theirs would be right, but bisecting could take 125 searches.
fn price_between(cheap: Search, dear: Search) -> Price {
  proved require cheap.price + 1 < dear.price and cheap.steps() > dear.steps()
  claim cheap.price < result < dear.price

  break_even_price = (dear.sent() - cheap.sent()).floor_div(cheap.steps() - dear.steps())
  break_even_price.clamp(cheap.price + 1, dear.price - 1)
}

// Reads back exactly `count` steps, which is between the numbers that the two searches found. If
// their prices are one byte apart, the cheaper one's steps are also as good as any at the dearer
// price. So this follows `dear`, whose steps start earliest, until `cheap` has just enough left.
fn read_back(cheap: Search, dear: Search, count: Size) -> Boundaries {
  proved require can_be_joined(cheap, dear) and dear.steps() <= count <= cheap.steps()
  claim is_cheapest_at_price(dear.tally, dear.min_group, dear.price, result, count)
  claim result.has(dear.tally.largest_size())

  proof searches_agree(cheap, dear)
  spec last = dear.prefixes.size - 1
  var boundaries = List<FileSize>(), at = dear.prefixes.size - 1
  loop {
    decreases at

    // The steps that are still wanted can be read back from here.
    invariant can_reach(cheap, dear, at, count - boundaries.size)
    invariant steps_to(cheap, dear, at, count - boundaries.size) + boundaries.reversed()
      == steps_to(cheap, dear, last, count)

    proof the_chosen_step_is_cheapest(cheap, dear, at, count - boundaries.size)
    has_too_many = cheap.prefixes[at].steps > count - boundaries.size
    prefix = if has_too_many { dear.prefixes[at] } else { cheap.prefixes[at] }
    step = prefix.last_step else break
    boundaries.push(step.size)
    at = step.previous
  }

  proof steps_rise(cheap, dear, last, count)
  rising: Boundaries = boundaries.reversed()
  proof steps_are_cheapest(cheap, dear, count, rising)
  rising
}

// The steps that add the least padding, of all that put at least `min_group` files in each and are
// within the cap. Among equally cheap steps the last starts as early as it can, and so on backward.
pub fn cheapest_boundaries(
  tally: Tally,
  min_group: GroupSize,
  max_steps: StepCap? = none,
) -> Boundaries {
  require min_group <= tally.files
  claim is_cheapest_cover(tally.entries, rounding_to(result), min_group, max_steps)
  claim result.has(tally.largest_size())

  var cheap = Search(tally, min_group, 0)
  cap = max_steps else cheap.steps()
  if cheap.steps() <= cap { return read_back(cheap, cheap, cheap.steps()) }

  var dear = Search(tally, min_group, top_price)
  proof the_top_price_buys_one_step(dear)
  while dear.steps() < cap {
    decreases dear.price - cheap.price
    invariant cheap.is_for(tally, min_group) and dear.is_for(tally, min_group)

    // The price that meets the cap stays between the two searches.
    invariant cheap.price < dear.price and dear.steps() <= cap < cheap.steps()

    if dear.price == cheap.price + 1 { return read_back(cheap, dear, cap) }

    search = Search(tally, min_group, price_between(cheap, dear))
    if search.steps() > cap { cheap = search } else { dear = search }
  }

  read_back(dear, dear, cap)
}
