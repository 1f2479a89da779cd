// Why the queue of starts never drops one that could still be the best.
part of optimizer

// The part of `cost_from` that depends on the start.
spec fn line_at(start: Prefix, size: Int) -> Int {
  opaque

  start.cost - start.files * size
}

// Whether a step of this size is as cheap from one start as from the other, wherever it ends. The
// earlier start wins a tie.
spec fn is_as_good(start: Prefix, other: Prefix, size: Int) -> Bool {
  line_at(start, size) < line_at(other, size)
    or (line_at(start, size) == line_at(other, size) and start.files <= other.files)
}

spec fn crossing(earlier: Prefix, later: Prefix) -> Int {
  opaque

  if earlier.files >= later.files { return 0 }
  extra_bytes: Int = later.cost - earlier.cost
  extra_bytes.floor_div(later.files - earlier.files)
}

spec fn files_rise(prefixes: [Prefix]) -> Bool {
  every later in 0..prefixes.size {
    every earlier in 0..later { prefixes[earlier].files < prefixes[later].files }
  }
}

// Each start in the queue overtakes the one before it, at a larger size than that one did.
spec fn Starts.are_in_order(self, prefixes: [Prefix]) -> Bool {
  queue = @queue.items()
  (queue.size == 0) == (prefixes.size == 0)
    and (every start in queue { start < prefixes.size })
    and (every i in 1..queue.size { queue[i - 1] < queue[i] })
    and every i in 2..queue.size {
      crossing(prefixes[queue[i - 2]], prefixes[queue[i - 1]])
        < crossing(prefixes[queue[i - 1]], prefixes[queue[i]])
    }
}

spec fn can_match(queue: [Size], prefixes: [Prefix], other: Prefix, size: Int) -> Bool {
  any start in queue {
    start < prefixes.size and is_as_good(prefixes[start], other, size)
  }
}

// For each size from `smallest` upward, the queue has a start that no prefix beats.
spec fn has_the_best(queue: [Size], prefixes: [Prefix], smallest: Int) -> Bool {
  every other in prefixes {
    every size: FileSize {
      if size >= smallest { can_match(queue, prefixes, other, size) }
    }
  }
}

spec fn Starts.are_hull_of(self, prefixes: [Prefix]) -> Bool {
  @are_in_order(prefixes) and has_the_best(@queue.items(), prefixes, @asked)
}

proof fn the_later_wins_past_the_crossing(earlier: Prefix, later: Prefix, size: Int) {
  require earlier.files < later.files
  claim is_as_good(earlier, later, size) == (size <= crossing(earlier, later))
}

// The last start never wins if it's overtaken by the time that it passes the one before it.
proof fn the_last_is_needless(starts: Starts, prefixes: [Prefix], new: Size) {
  spec queue = starts.queue.items()

  require new < prefixes.size, files_rise(prefixes), starts.are_in_order(prefixes[..new])
  require queue.size >= 2, has_the_best(queue + [new], prefixes[..new + 1], starts.asked)

  spec before = prefixes[queue[queue.size - 2]]
  spec last = prefixes[queue[queue.size - 1]]

  require crossing(before, last) >= crossing(last, prefixes[new])

  claim has_the_best(queue[..queue.size - 1] + [new], prefixes[..new + 1], starts.asked)

  prove every size: FileSize {
    is_as_good(before, last, size) or is_as_good(prefixes[new], last, size)
  } by {
    // Up to one crossing `before` is as good.
    the_later_wins_past_the_crossing(before, last, size)

    // Past the other, the new start is.
    the_later_wins_past_the_crossing(last, prefixes[new], size)
  }
}

// A start that has been overtaken never wins again.
proof fn the_first_is_needless(starts: Starts, prefixes: [Prefix]) {
  spec queue = starts.queue.items()

  require files_rise(prefixes), starts.are_hull_of(prefixes), queue.size >= 2
  require crossing(prefixes[queue[0]], prefixes[queue[1]]) < starts.asked

  claim has_the_best(queue[1..], prefixes, starts.asked)

  prove every size: FileSize {
    if size >= starts.asked { is_as_good(prefixes[queue[1]], prefixes[queue[0]], size) }
  } by {
    // Every size that's still to come is past their crossing.
    the_later_wins_past_the_crossing(prefixes[queue[0]], prefixes[queue[1]], size)
  }
}

// If the second start hasn't overtaken the first, no start has overtaken the one before it.
proof fn the_first_is_best(starts: Starts, prefixes: [Prefix]) {
  spec queue = starts.queue.items()

  require files_rise(prefixes), starts.are_hull_of(prefixes)
  require queue.size < 2 or crossing(prefixes[queue[0]], prefixes[queue[1]]) >= starts.asked

  claim every other in prefixes { is_as_good(prefixes[queue[0]], other, starts.asked) }

  prove every i in 1..queue.size {
    is_as_good(prefixes[queue[i - 1]], prefixes[queue[i]], starts.asked)
  } by {
    the_later_wins_past_the_crossing(prefixes[queue[i - 1]], prefixes[queue[i]], starts.asked)
  }
}

// The best of the first `count` starts makes the cheapest step, which costs no more than one step
// for all.
proof fn the_best_start_costs_least(
  prefixes: [Prefix],
  count: Int,
  best: Int,
  files: Int,
  size: FileSize,
  price: Price,
) {
  require 0 <= best < count <= prefixes.size, files_rise(prefixes), files >= 0
  require prefixes[0].files == 0, prefixes[0].cost == 0
  require every other in prefixes[..count] { is_as_good(prefixes[best], other, size) }

  spec cost = cost_from(prefixes[best], files, size, price)
  claim every at in 0..count {
    cost + (if at < best { 1 } else { 0 }) <= cost_from(prefixes[at], files, size, price)
  }

  claim cost <= max_size * files + price
}
