// What the volunteers ask of a plan.
import big { Integer }
import ./tally { Entry, FileSize }

pub type GroupSize = Int where 1 <= it
pub type StepCap = Int where 1 <= it

pub data Limits {
  header: FileSize,
  ceiling: Ceiling,
  min_group: GroupSize,
  max_steps: StepCap? = none,
  upload_limit: FileSize? = none,
} where header <= (upload_limit else header)

// The upload limit counts the header, so this is the most that a file can be padded to.
pub fn Limits.highest_step(self) -> FileSize? {
  claim if result is some(step) { @upload_limit == step + @header } else { @upload_limit is none }

  (try @upload_limit) - @header
}

pub spec fn Limits.can_upload(self, size: Int) -> Bool {
  if @upload_limit is some(limit) { size + @header <= limit } else { true }
}

// The server would take each of these files if it weren't padded.
pub spec fn Limits.can_send(self, entries: [Entry]) -> Bool {
  every entry in entries { @can_upload(entry.size) }
}

pub type Percent = Decimal(4)

// The most overhead that's allowed on the whole tally.
pub type Ceiling = bytes(i128) | percent(Percent)

// The unit is required, so that 10 can't be meant as one and read as the other.
pub Ceiling is Shown, FromText {
  misfit = "must be a percentage with up to 4 decimals, such as 12.5%, or bytes, such as 4096B"

  fn text(self) -> Text {
    match self {
      :bytes(bytes) => "{bytes}B"
      :percent(percent) => "{percent.text().without_trailing_zeros()}%"
    }
  }

  fn read(text: Str) -> Ceiling? {
    if text.starts_with("-") { return none }
    if text.strip_suffix("%") is some(number) { return :percent(try Percent.read(number)) }
    :bytes(i128.parse(try text.strip_suffix("B")) catch _ { return none })
  }
}

pub proof fn any_ceiling_in_bytes_can_be_given(bytes: i128) {
  claim if bytes >= 0 { Ceiling.read("{bytes.text()}B") == :bytes(bytes) }
}

// The most whole bytes of overhead that are allowed on files that add up to `original` bytes.
pub fn Ceiling.allowance(self, original: i128) -> Integer {
  match self {
    :bytes(bytes) => Integer.from_i128(bytes)
    :percent(percent) => {
      millionths = Integer.from_i128(original).mul_int(percent.units)
      millionths.div_rounded(Integer.from_int(1_000_000), :floor) else panic("a million isn't 0")
    }
  }
}

pub spec fn Ceiling.is_met(self, overhead: Int, original: Int) -> Bool {
  match self {
    :bytes(bytes) => overhead <= bytes
    :percent(percent) => overhead * 100 * 10_000 <= original * percent.units
  }
}

pub fn Ceiling.allows(self, overhead: i128, original: i128) -> Bool {
  claim result == @is_met(overhead, original)

  Integer.from_i128(overhead).compare(@allowance(original)) <= 0
}

// Overhead as a percentage of `original`, or none if that's 0. It's rounded up to a ceiling's four
// decimals, so a plan that's over the ceiling never looks as if it's within it.
pub fn percent_text(overhead: i128, original: i128) -> Text? {
  scaled = Integer.from_i128(overhead).mul_int(1_000_000)
  millionths = try scaled.div_rounded(Integer.from_i128(original), :ceiling)
  digits = millionths.decimal().pad_start(5, '0')
  "{digits[..digits.size - 4]}.{digits[digits.size - 4..]}%"
}
