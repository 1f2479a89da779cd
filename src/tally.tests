import ./samples { WideRows, tally_of }

test "rows are sorted and merged, and those with no files are dropped" {
  tally = Tally.parse("size,count\n30,1\n0,2\n20,0\n30,4\n")
  expect tally.entries == [Entry { size: 0, count: 2 }, Entry { size: 30, count: 5 }]
  expect tally.files == 7
  expect tally.bytes() == 150
}

test "columns are found by name" {
  expect Tally.parse("\u{feff}kind,count,size\r\nphoto,2,900\r\n\r\n") == tally_of([(900, 2)])
}

test "other columns may share a name" {
  expect Tally.parse("size,unit,count,unit\n900,bytes,2,files\n") == tally_of([(900, 2)])
}

test "another column may be longer than the CSV library's usual limit of 1 MiB" {
  expect Tally.parse("size,count,note\n900,2,{"x".repeat(1 << 20)}") == tally_of([(900, 2)])
}

const column_names: List<Text> = ["unit", "note", "", "Size", "size", "count"]

data ExtraColumn { name_choice: u8, position: u8, cell: Text }
type ExtraColumns = List<ExtraColumn> where it.size <= 4

fn ExtraColumn.name(self) -> Text { column_names[@name_choice % column_names.size] }

fn csv_of(rows: WideRows, extras: [ExtraColumn], line_ending: csv.LineEnding) -> Text {
  var lines: List<List<Text>> = [["size", "count"]]
  for (size, count) in rows { lines.push(["{size}", "{count}"]) }
  for extra in extras {
    at = extra.position % (lines[0].size + 1)
    lines[0].insert(at, extra.name())
    for edit line in lines[1..] { line.insert(at, extra.cell) }
  }

  var writer = csv.Writer.for_programs(',', line_ending)
  for line in lines { writer.write_row(line) }
  writer.take_text()
}

test "more columns change nothing, unless one is a second size or count" (
  rows: WideRows,
  extras: ExtraColumns,
  line_ending: csv.LineEnding,
) {
  text = csv_of(rows, extras, line_ending)
  if extras.any(extra => extra.name() is "size" | "count") {
    expect Tally.parse(text) fails csv.ParseError { line: 1, kind: :duplicate_column }
  } else {
    expect Tally.parse(text) == tally_of(rows)
  }
}

test "a tally needs a file" {
  expect Tally.parse(each("size,count\n", "size,count\n5,0\n")) fails Problem.no_files
}

test "a number that isn't a size or a count is refused with its line" {
  row = each("-1,1", "1,-1", "1.5,1", "1k,1", "1,", "4611686018427387905,1")
  expect Tally.parse("size,count\n1,1\n{row}\n") fails csv.RecordError { line: 3, .. }
}

test "a thousands separator isn't taken for the end of the size" {
  expect Tally.parse("size,count\n1,024,7\n") fails csv.ParseError { line: 2, .. }
}

test "the largest totals are exact, and one more file is refused" {
  most = Int.max_value()
  expect tally_of([(max_size, most)]).bytes() == i128(max_size) * most
  expect tally_of([(max_size, most), (1, 1)]) fails Problem.too_many_files
}
