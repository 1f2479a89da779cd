// The CSV file in which a plan's steps are kept.
import csv
import ./records
import ./rounding { Boundaries }
import ./tally { FileSize, max_size }

data Row { pad_to: FileSize }

Row is csv.Csv

pub type NoSteps {}

pub NoSteps is Shown {
  fn text(self) -> Text { "it has no rows" }
}

pub fn render(boundaries: Boundaries) -> Text {
  "pad_to\n" + boundaries.map(step => "{step}\n").join("")
}

fn boundaries_of(rows: [Row]) -> Boundaries {
  claim every step: FileSize {
    result.has(step) == any row in rows { row.pad_to == step }
  }

  var steps = rows.map(row => row.pad_to)
  steps.sort()
  steps.dedup()
  steps
}

// So the rows of an export give back the steps that it was made from.
pub proof fn rising_rows_are_kept(boundaries: Boundaries) {
  claim boundaries_of(boundaries.map(pad_to => Row { pad_to })) == boundaries
}

// The rows may be in any order, and repeat a step.
pub fn parse(text: Str) -> Boundaries {
  claim if succeeds {
    any csv.decode_with<Row>(source, _, _, _) returned rows {
      source == text and result == boundaries_of(rows)
    }
  }

  claim every csv.decode_with<Row>(_, _, _, _) returned rows { succeeds == (rows.size > 0) }

  rows = records.parse<Row>(text, _ => max_size)
  if rows.is_empty() { fail NoSteps {} }
  boundaries_of(rows)
}
