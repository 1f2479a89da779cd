test "steps may be in any order, and repeat" {
  expect parse("pad_to\n250\n0\n4611686018427387904\n250\n") == [0, 250, max_size]
}

test "the file is read as a tally is" {
  expect parse("\u{feff}note,pad_to,note\r\nphoto,120,\r\n\r\nvoice,\"60\",x") == [60, 120]
  expect parse("pad_to\r\n\r\n120\r\n\r\n60\r\n\r\n") == [60, 120]

  // This is how a spreadsheet saves a blank row.
  expect parse("pad_to\n120\n\"\"\n60\n") == [60, 120]
}

test "it needs exactly one pad_to column, and a row" {
  expect parse("pad_to,pad_to\n1,1\n") fails csv.ParseError { line: 1, kind: :duplicate_column }
  expect parse("size\n1\n") fails csv.RecordError { column: "pad_to", .. }
  expect parse(each("pad_to", "pad_to\n", "pad_to\n\n")) fails NoSteps { .. }
}

test "a number that isn't a size is refused with its line" {
  row = each("-1", "1.5", "1k", "4611686018427387905")
  expect parse("pad_to\n1\n{row}\n") fails csv.RecordError { line: 3, .. }
  expect parse("note,pad_to\na,1\nb,\n") fails csv.RecordError { line: 3, .. }
  expect parse("pad_to\n1,024\n") fails csv.ParseError { line: 2, .. }
}

test "steps are read back as they were written" (first: FileSize, others: List<FileSize>) {
  boundaries: Boundaries = Set.of([first] + others).keys().sorted()
  expect parse(render(boundaries)) == boundaries
}
