// A slow model, which tries every way to divide files among steps. It shares no code with the
// program.
import ./samples { SmallRows, files_in }

pub data Outcome { padding: Int, smallest_group: Int }

pub fn outcome_of(rows: SmallRows, steps: [Int]) -> Outcome {
  files = files_in(rows)
  padded = files.map(size => steps.filter(step => step >= size).min() else panic("no step fits"))
  groups = Set.of(padded).map(size => padded.count(other => other == size))
  Outcome {
    padding: padded.sum() - files.sum(),
    smallest_group: groups.min() else panic("no files"),
  }
}

// A step that isn't a file's size could be lowered to one, so only those are tried.
pub fn all_outcomes(rows: SmallRows) -> List<Outcome> {
  sizes = Set.of(rows.map(row => Int(row.0))).keys().sorted()
  var choices: List<List<Int>> = [[sizes[sizes.size - 1]]]
  for size in sizes[..sizes.size - 1] { choices += choices.map(steps => steps + [size]) }
  choices.map(steps => outcome_of(rows, steps))
}
