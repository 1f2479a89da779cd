// Reads figures back from a printed report, for the tests of the other modules.

// The number that follows these words, if they're there. It may end a sentence.
pub fn number_after(words: Str, text: Str) -> i128? {
  rest = try text.cut_text(words).1
  digits = rest.cut(' ').0.trim_suffix(".").replace(",", "")
  i128.parse(digits) catch _ { panic("a number should follow") }
}

// The cells after a plan's name in the comparison.
pub fn figures_of(plan: Str, text: Str) -> Text? {
  line = try text.lines().first_where(line => line.starts_with("{plan}  "))
  line[plan.size..].words().list().join(" ")
}
