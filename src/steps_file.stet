// The CSV file in which a plan's steps are kept.
import csv
import ./records
import ./rounding { Boundaries }
import ./tally { FileSize }

data Row { pad_to: FileSize }

Row is csv.Csv

pub type NoSteps {}

pub NoSteps is Shown {
  fn text(self) -> Text { "it has no rows" }
}

pub fn render(boundaries: Boundaries) -> Text {
  "pad_to\n" + boundaries.map(step => "{step}\n").join("")
}

fn boundaries_of(rows: [Row]) -> Boundaries {
  var steps = rows.map(row => row.pad_to)
  steps.sort()
  steps.dedup()
  steps
}

// The rows may be in any order, and repeat a step.
pub fn parse(text: Str) -> Boundaries {
  rows = records.parse<Row>(text)
  if rows.is_empty() { fail NoSteps {} }
  boundaries_of(rows)
}
