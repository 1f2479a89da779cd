import ./comparison { Design }
import ./printed { number_after }
import ./rounding { Boundaries }
import ./samples { GivenSteps, SmallCount, SmallRows, SmallSize, limit_above, tally_of }

fn boundaries_of(steps: GivenSteps) -> Boundaries {
  Set.of(steps).keys().sorted().map(step => step)
}

fn next_with_digits(size: Int, digits: Int) -> Int {
  var unit = 1
  while size > unit << digits { unit *= 2 }
  size.round_up(unit)
}

// What a reader pads a size to, going by the sentence under a table and their own steps file.
fn padded_as_told(sentence: Str, given: Boundaries, size: Int) -> Int {
  step = if number_after("Other sizes also round up to ", sentence) is some(digits) {
    next_with_digits(size, Int(digits))
  } else if number_after("up to the next given step, or above ", sentence) is some(largest) {
    if size > largest {
      next_with_digits(size, 1)
    } else {
      Int(given.first_where(step => step >= size) else panic("there's no next given step"))
    }
  } else {
    expect sentence.starts_with("Larger sizes round up to a power of two")
    next_with_digits(size, 1)
  }

  min(step, Int(number_after(", but not past ", sentence) else step))
}

test "the sentence under a table is true of every larger size that can be sent" (
  rows: SmallRows,
  steps: GivenSteps,
  header: SmallSize,
  min_group: SmallCount,
  room: SmallSize?,
) {
  tally = tally_of(rows)
  given = boundaries_of(steps)
  upload_limit = limit_above(rows, header, room)
  limits = Limits { header, ceiling: :percent(20), min_group, upload_limit }
  designs: List<Design> = [:digits(1), :digits(3), :least_waste, :most_cover, :given]
  for design in designs {
    candidate = Candidate(design, tally, limits, given)
    [.., last_row, sentence] = boundary_table(tally, limits, candidate).lines()
      else panic("a table has a row and a sentence")
    last_step = last_row.words().get(1)?.to_int() else panic("a row has a step")

    // Without a limit, this goes past the first power of two above any drawn size or step.
    for size in last_step + 1..=(limits.highest_step() else 130) {
      expect candidate.plan.rounding.pad(size) == padded_as_told(sentence, given, size)
    }
  }
}
