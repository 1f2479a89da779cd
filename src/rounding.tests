import ./tally { max_size }

test "three leading digits" {
  rounding = Rounding { scale: :leading_digits(3) }
  sizes: List<FileSize> = [0, 1, 7, 8, 9, 15, 896, 897, 1025]
  expect sizes.map(size => rounding.pad(size)) == [0, 1, 7, 8, 10, 16, 896, 1024, 1280]
}

test "leading digits agree with counting upward in written binary" {
  digits = each(1..=10)
  for size in 0..=600 {
    var expected = size
    while (expected.to_radix(2).find_last('1') else 0) >= digits { expected += 1 }
    expect keep_leading_digits(size, digits) == expected
  }
}

test "the claims count leading digits as written binary does, at every length" {
  highest = each(0..62)
  for lowest in 0..=highest {
    for size in [(1 << highest) | (1 << lowest), (2 << highest) - (1 << lowest)] {
      last_one = size.to_radix(2).find_last('1') else panic("the size isn't 0")
      for digits in 1..=63 { expect has_digits(size, digits) == (last_one < digits) }
    }
  }
}

test "the largest sizes stay in range" {
  expect keep_leading_digits(max_size, each(1, 62, 63)) == max_size
  expect keep_leading_digits(max_size / 2 + 1, 1) == max_size
  expect keep_leading_digits(max_size - 1, 61) == max_size
  expect keep_leading_digits(max_size - 1, 62) == max_size - 1
}

test "listed steps, and powers of two above them" {
  rounding = Rounding { scale: :listed([100, 130, 250]) }
  sizes: List<FileSize> = [0, 100, 101, 130, 131, 250, 251, 257]
  expect sizes.map(size => rounding.pad(size)) == [100, 100, 130, 130, 250, 250, 256, 512]
}

fn padded(scale: Scale, highest_step: FileSize, sizes: [FileSize]) -> List<FileSize> {
  sizes.map(size => Rounding { scale, highest_step }.pad(size))
}

test "a size that would round past the highest step goes to that step" {
  expect padded(:leading_digits(1), 250, [0, 128, 129, 250]) == [0, 128, 250, 250]
  expect padded(:listed([120, 1000]), 260, [120, 121, 260]) == [120, 260, 260]
  expect padded(:listed([250]), 400, [250, 251, 257, 400]) == [250, 256, 400, 400]
  expect padded(:listed([250]), 0, [0]) == [0]
}

test "a size that's already above the highest step is neither padded nor shrunk" {
  scale = each(Scale.leading_digits(1), :listed([120]), :listed([1000]))
  expect padded(scale, 250, [251, 300, max_size]) == [251, 300, max_size]
}

test "a step starts just after the one below it" (
  size: FileSize,
  digits: Digits,
  highest: FileSize,
) {
  scale = each(Scale.leading_digits(digits), :listed([0, 5, 6, 100]))
  rounding = Rounding { scale, highest_step: each(none, size, highest) }
  step = rounding.pad(size)
  start = rounding.start_of(step)
  expect rounding.pad(start) == step
  expect start == 0 or rounding.pad(start - 1) == start - 1
}
