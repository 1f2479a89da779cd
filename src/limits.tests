test "a ceiling prints as it was written" {
  text = each("0%", "10%", "12.5%", "0.0001%", "300%", "0B", "4096B")
  expect Ceiling.read(text)?.text() == text
}

test "any overhead can be given as a ceiling in bytes" {
  expect Ceiling.read("{i128.max_value()}B") == :bytes(i128.max_value())
  expect Ceiling.read("{i128.max_value()}0B") is none
}

test "a ceiling needs a unit, and is never negative or rounded" {
  text = each("", "10", "%", "B", "-1%", " -1%", "-1B", "1.5B", "4KB", "0.00005%", "10%%")
  expect Ceiling.read(text) is none
}

test "overhead may reach the ceiling, and not pass it by a byte" {
  expect Ceiling.bytes(50).allows(50, 7) and not Ceiling.bytes(50).allows(51, 7)
  expect Ceiling.percent(12.5).allows(125, 1000) and not Ceiling.percent(12.5).allows(126, 1000)
  expect not Ceiling.percent(12.5).allows(125, 999)
}

test "a percentage of nothing allows nothing" {
  expect Ceiling.percent(900).allows(0, 0) and not Ceiling.percent(900).allows(1, 0)
}

test "huge totals are compared exactly" {
  most = i128.max_value()
  expect Ceiling.percent(100).allows(most, most) and not Ceiling.percent(100).allows(most, most - 1)
  expect Ceiling.percent(1_000_000).allows(most, most)
}

test "percentages are rounded up" {
  expect percent_text(0, 7) == "0.0000%"
  expect percent_text(1, 3) == "33.3334%"
  expect percent_text(1, i128.max_value()) == "0.0001%"
  expect percent_text(i128.max_value(), 1) == "{i128.max_value()}00.0000%"
  expect percent_text(5, 0) is none
}

test "a printed percentage is the lowest ceiling that allows its overhead" (
  overhead: u32,
  bytes: u32,
) {
  original = i128(bytes) + 1
  text = percent_text(overhead, original) else panic("the original isn't 0")
  some(:percent(percent)) = Ceiling.read(text) else panic("it should read as a percentage")
  expect Ceiling.percent(percent).allows(overhead, original)
  expect not Ceiling.percent(percent - 0.0001).allows(overhead, original)
}
