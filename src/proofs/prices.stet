// Why searches at prices one byte apart can be joined, to give any number of steps between theirs.
part of optimizer

proof fn cost_covers_the_price(search: Search, at: Int) {
  require 0 <= at < search.prefixes.size
  decreases at
  claim search.price * search.prefixes[at].steps <= search.prefixes[at].cost

  if search.prefixes[at].last_step is some(step) { cost_covers_the_price(search, step.previous) }
}

proof fn the_top_price_buys_one_step(search: Search) {
  spec last = search.prefixes.size - 1

  require search.price == top_price

  claim search.steps() <= 1

  prove is_linked(search.tally, search.min_group, search.price, search.prefixes, 0)
  prove is_linked(search.tally, search.min_group, search.price, search.prefixes, last)
}

spec fn Search.can_end_with(self, at: Int, step: LastStep) -> Bool {
  is_step_to(@tally, @min_group, @price, @prefixes, at, step)
}

// If a longer prefix's last step started earlier, swapping the two starts would save bytes.
proof fn starts_never_fall(search: Search, shorter: Int, step: LastStep, longer: Int) {
  spec prefixes = search.prefixes

  require shorter < longer < prefixes.size, search.can_end_with(shorter, step)

  claim prefixes[longer].last_step is some(later) and step.previous <= later.previous

  prove is_linked(search.tally, search.min_group, search.price, prefixes, shorter)
  prove is_linked(search.tally, search.min_group, search.price, prefixes, longer)
  if prefixes[longer].last_step is some(later) and later.previous < step.previous {
    first = prefixes[later.previous]
    second = prefixes[step.previous]
    prove first.files < second.files and step.size < later.size
    prove prefixes[shorter].files < prefixes[longer].files
    prove prefixes[shorter].cost
      <= cost_from(first, prefixes[shorter].files, step.size, search.price)
    prove prefixes[longer].cost
      <= cost_from(second, prefixes[longer].files, later.size, search.price)
    prove (second.files - first.files) * (later.size - step.size) > 0
  }
}

proof fn steps_never_fall(search: Search, shorter: Int, longer: Int) {
  spec prefixes = search.prefixes

  require 0 <= shorter <= longer < prefixes.size
  decreases longer

  claim prefixes[shorter].steps <= prefixes[longer].steps

  if shorter < longer
      and prefixes[shorter].last_step is some(step)
      and prefixes[longer].last_step is some(later) {
    starts_never_fall(search, shorter, step, longer)
    steps_never_fall(search, step.previous, later.previous)
  }
}

spec fn can_be_joined(cheap: Search, dear: Search) -> Bool {
  identical(cheap, dear)
    or (cheap.is_for(dear.tally, dear.min_group) and dear.price == cheap.price + 1)
}

proof fn no_search_has_more_prefixes(one: Search, other: Search) {
  require one.is_for(other.tally, other.min_group)
  claim one.prefixes.size <= other.prefixes.size

  prove is_linked(one.tally, one.min_group, one.price, one.prefixes, 1)
}

// Both searches have the same prefixes in the same positions.
proof fn searches_agree(cheap: Search, dear: Search) {
  require can_be_joined(cheap, dear)
  claim cheap.prefixes.size == dear.prefixes.size
  claim every at in 0..dear.prefixes.size {
    cheap.prefixes[at].end == dear.prefixes[at].end
      and cheap.prefixes[at].files == dear.prefixes[at].files
  }

  no_search_has_more_prefixes(dear, cheap)
}

// What each search could have paid for the other's last step.
proof fn compare_last_steps(cheap: Search, dear: Search, at: Int, many: LastStep, few: LastStep) {
  require cheap.is_for(dear.tally, dear.min_group), dear.price == cheap.price + 1
  require 0 <= at < dear.prefixes.size, cheap.prefixes.size == dear.prefixes.size
  require cheap.prefixes[at].last_step == many, dear.prefixes[at].last_step == few

  claim many.previous < at and few.previous < at
  claim rise(cheap, dear, at) <= rise(cheap, dear, many.previous) + 1
  claim if rise(cheap, dear, at) == rise(cheap, dear, many.previous) + 1 {
    dear.can_end_with(at, many)
  }

  claim rise(cheap, dear, at)
    >= rise(cheap, dear, few.previous) + if few.previous < many.previous { 2 } else { 1 }

  searches_agree(cheap, dear)
}

// How much more a prefix costs at the dearer price.
spec fn rise(cheap: Search, dear: Search, at: Int) -> Int {
  require 0 <= at < dear.prefixes.size, at < cheap.prefixes.size

  dear.prefixes[at].cost - cheap.prefixes[at].cost
}

// When the price rises by one byte, a prefix's cost rises by one for each step that it had. So
// those steps are still as cheap as any, and the new last step goes back by at most two of them.
proof fn cheap_steps_stay_cheapest(cheap: Search, dear: Search, at: Int) {
  require cheap.is_for(dear.tally, dear.min_group), dear.price == cheap.price + 1
  require 0 <= at < dear.prefixes.size, cheap.prefixes.size == dear.prefixes.size
  decreases at

  claim rise(cheap, dear, at) == cheap.prefixes[at].steps
  claim if cheap.prefixes[at].last_step is some(many) { dear.can_end_with(at, many) }
  claim if dear.prefixes[at].last_step is some(few) {
    few.previous < at and cheap.prefixes[at].steps <= cheap.prefixes[few.previous].steps + 2
  }

  if cheap.prefixes[at].last_step is some(many) and dear.prefixes[at].last_step is some(few) {
    compare_last_steps(cheap, dear, at, many, few)
    cheap_steps_stay_cheapest(cheap, dear, many.previous)
    cheap_steps_stay_cheapest(cheap, dear, few.previous)
    prove is_linked(cheap.tally, cheap.min_group, cheap.price, cheap.prefixes, many.previous)
    if many.previous <= few.previous {
      steps_never_fall(cheap, many.previous, few.previous)
    } else if cheap.prefixes[many.previous].last_step is some(earlier) {
      starts_never_fall(dear, many.previous, earlier, at)
      steps_never_fall(cheap, earlier.previous, few.previous)
    }
  }
}

// Just `left` steps can be read back from this position.
spec fn can_reach(cheap: Search, dear: Search, at: Int, left: Int) -> Bool {
  0 <= at < dear.prefixes.size
    and cheap.prefixes.size == dear.prefixes.size
    and (left == cheap.prefixes[at].steps
      or dear.prefixes[at].steps <= left < cheap.prefixes[at].steps)
}

spec fn chosen_step(cheap: Search, dear: Search, at: Int, left: Int) -> LastStep? {
  if not can_reach(cheap, dear, at, left) { return none }
  if cheap.prefixes[at].steps > left {
    dear.prefixes[at].last_step
  } else {
    cheap.prefixes[at].last_step
  }
}

proof fn the_chosen_step_is_cheapest(cheap: Search, dear: Search, at: Int, left: Int) {
  require can_be_joined(cheap, dear), can_reach(cheap, dear, at, left)
  claim if chosen_step(cheap, dear, at, left) is some(step) {
    dear.can_end_with(at, step) and can_reach(cheap, dear, step.previous, left - 1)
  } else {
    left == 0 and dear.prefixes[at].end == 0 and dear.prefixes[at].cost == 0
  }

  if dear.price != cheap.price { cheap_steps_stay_cheapest(cheap, dear, at) }
}
