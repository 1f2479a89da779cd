// The ways to round a file's size upward.
import ./tally { FileSize }

// No size has more than 63 binary digits.
pub type Digits = Int where 1 <= it <= 63

pub type Boundaries = List<FileSize> where every i in 1..it.size { it[i - 1] < it[i] }

// A plan's own steps, before an upload limit cuts them short. Custom and given steps are listed.
pub type Scale = leading_digits(Digits) | listed(Boundaries)

pub data Rounding { scale: Scale, highest_step: FileSize? = none }

// Whether a number's binary digits are all 0 after the first `digits`.
fn has_digits(size: FileSize, digits: Digits) -> Bool {
  lowest_one = size & -size
  size == 0 or (size >> digits) < lowest_one
}

fn keep_leading_digits(size: FileSize, digits: Digits) -> FileSize {
  claim result >= size by bits
  claim has_digits(result, digits) by bits

  dropped = (1 << (size >> digits).bit_width()) - 1
  (size + dropped) & ~dropped
}

pub proof fn leading_digits_add_the_least(size: FileSize, other: FileSize, digits: Digits) {
  require size <= other, has_digits(other, digits)
  claim keep_leading_digits(size, digits) <= other by bits
}

// Whether `step` is the first number from `size` upward that has only this many leading digits.
spec fn is_next_with_digits(step: FileSize, size: FileSize, digits: Digits) -> Bool {
  size <= step and has_digits(step, digits) and every other: FileSize {
    if size <= other and has_digits(other, digits) { step <= other }
  }
}

// The lowest step that can hold this size. Above the last listed step, that's the next power of
// two.
fn Scale.round_up(self, size: FileSize) -> FileSize {
  claim never panics
  claim result >= size
  claim if self is :listed(boundaries) {
    every step in boundaries {
      if step >= size { boundaries.has(result) and result <= step }
    }
  }

  claim match self {
    :leading_digits(digits) => is_next_with_digits(result, size, digits)
    :listed(boundaries) =>
      boundaries.any(step => step >= size) or is_next_with_digits(result, size, 1)
  } by {
    digits = if self is :leading_digits(kept) { kept } else { 1 }
    prove every other: FileSize {
      if size <= other and has_digits(other, digits) { keep_leading_digits(size, digits) <= other }
    } by {
      leading_digits_add_the_least(size, other, digits)
    }
  }

  match self {
    :leading_digits(digits) => keep_leading_digits(size, digits)
    :listed(boundaries) => {
      boundaries.get(boundaries.partition_point(step => step < size))
        else keep_leading_digits(size, 1)
    }
  }
}

// The size to which a file is padded. One that's already above the highest step is left as it is,
// since padding never shrinks a file.
pub fn Rounding.pad(self, size: FileSize) -> FileSize {
  claim never panics
  claim result >= size
  claim if @highest_step is some(highest) and size <= highest { result <= highest }
  claim if @highest_step is some(highest) and @scale.round_up(size) > highest {
    result == highest or result == size > highest
  } else {
    result == @scale.round_up(size)
  }

  step = @scale.round_up(size)
  highest = @highest_step else return step
  if size > highest { size } else { min(step, highest) }
}

// The smallest size that's padded to this step.
pub fn Rounding.start_of(self, step: FileSize) -> FileSize {
  proved require @pad(step) == step
  claim every size: FileSize { (@pad(size) == step) == (result <= size <= step) }

  step.partition_point(size => @pad(size) < step)
}

// The largest listed step, if it's above the step `last`. It's none if `last` is the highest step,
// since nothing larger can be sent.
pub fn Rounding.largest_step_above(self, last: FileSize) -> FileSize? {
  spec powers_of_two = Rounding { scale: :leading_digits(1), highest_step: @highest_step }

  claim if result is some(largest) {
    @scale is :listed(boundaries) and boundaries.has(largest) and largest > last
  }

  // The powers of two take over above that step, or above `last` if there's none.
  claim if @scale is :listed(_) {
    every size: FileSize {
      if (result else last) < size <= (@highest_step else size) {
        @pad(size) == powers_of_two.pad(size)
      }
    }
  }

  :listed(boundaries) = @scale else return none
  largest = try boundaries.last()
  if largest > last and @highest_step != last { largest } else { none }
}

pub proof fn padding_again_changes_nothing(rounding: Rounding, size: FileSize) {
  claim rounding.pad(rounding.pad(size)) == rounding.pad(size)
}

pub proof fn padding_keeps_order(rounding: Rounding, small: FileSize, large: FileSize) {
  require small <= large
  claim rounding.pad(small) <= rounding.pad(large)
}
