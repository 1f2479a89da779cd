// How all of padplan's CSV files are read.
import csv

// With two columns of a name that's needed, there's no telling which one is meant.
fn refuse_repeated_columns(text: Str, names: [Text]) {
  var header = csv.reader(text, ',')
  if not header.next() { return }
  for name in names {
    if header.row.count(cell => cell == name) > 1 {
      fail csv.ParseError { line: header.line, kind: :duplicate_column }
    }
  }
}

// The library only says that a number is out of range if it fits in an Int. Of a larger one it says
// just what it says of text that's no number at all, so this gives both the range.
fn with_range(failure: csv.RecordError, largest: Int) -> csv.RecordError {
  if failure.message != "must be a whole number" { return failure }
  csv.RecordError { ..failure, message: "must be a whole number from 0 to {largest}" }
}

// Reads CSV that has a column for each of T's fields, which are whole numbers from 0 to
// `largest_in` that column. Any others may share a name, and be of any length.
pub fn parse<T: csv.Csv + Owned>(text: Str, largest_in: fn(Str) -> Int) -> List<T> {
  refuse_repeated_columns(text, csv.column_names<T>())
  options = csv.Options {
    header_rules: csv.HeaderRules { duplicate_names: :first },
    max_row_bytes: text.size,
  }

  csv.decode_with<T>(text, options) catch csv.RecordError(failure) {
    fail with_range(failure, largest_in(failure.column))
  }
}
