// A slow model, which tries every way to divide files among steps. It shares no code with the
// program.

// Each row is a size and a count.
pub type Rows = List<(Int, Int)>

// `steps` are those that have files, smallest first.
pub data Outcome { steps: List<Int>, padding: i128, smallest_group: Int }

pub fn outcome_of(rows: Rows, steps: [Int]) -> Outcome {
  var groups = Map<Int, Int>(), padding: i128 = 0
  for (size, count) in rows {
    padded = steps.filter(step => step >= size).min() else panic("no step fits")
    groups.get_or_insert(padded, 0) += count
    padding += i128(padded - size) * count
  }

  Outcome {
    steps: groups.keys().sorted(),
    padding,
    smallest_group: groups.values().min() else panic("no files"),
  }
}

// A step that isn't a file's size could be lowered to one, so only those are tried.
pub fn all_outcomes(rows: Rows) -> List<Outcome> {
  sizes = Set.of(rows.map(row => row.0)).keys().sorted()
  var choices: List<List<Int>> = [[sizes[sizes.size - 1]]]
  for size in sizes[..sizes.size - 1] { choices += choices.map(steps => steps + [size]) }
  choices.map(steps => outcome_of(rows, steps))
}
