// The CSV file in which a plan's steps are kept.
import ./rounding { Boundaries }

pub fn render(boundaries: Boundaries) -> Text {
  "pad_to\n" + boundaries.map(step => "{step}\n").join("")
}
