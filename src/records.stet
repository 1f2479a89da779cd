// How all of padplan's CSV files are read.
import csv

// With two columns of a name that's needed, there's no telling which one is meant.
fn refuse_repeated_columns(text: Str, names: [Text]) {
  var header = csv.reader(text, ',')
  if not header.next() { return }
  for name in names {
    if header.row.count(cell => cell == name) > 1 {
      fail csv.ParseError { line: header.line, kind: :duplicate_column }
    }
  }
}

// Reads CSV that has a column for each of T's fields. Any others may share a name, and be of any
// length.
pub fn parse<T: csv.Csv + Owned>(text: Str) -> List<T> {
  refuse_repeated_columns(text, csv.column_names<T>())
  options = csv.Options {
    header_rules: csv.HeaderRules { duplicate_names: :first },
    max_row_bytes: text.size,
  }

  csv.decode_with<T>(text, options)
}
