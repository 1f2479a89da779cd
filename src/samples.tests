// Tallies for the tests of the other modules.
import ./tally { Entry, FileCount, FileSize, Tally }

// A list's items aren't converted from one range to another, so this lets a helper take the rows of
// any of the types below.
pub trait Whole { value(self) -> Int }

pub Int is Whole {
  fn value(self) -> Int { self }
}

// Each row is a size and a count.
pub fn tally_of<S: Whole, C: Whole>(rows: [(S, C)]) -> Tally {
  Tally(rows.map(((size, count)) => Entry { size: size.value(), count: count.value() }))
}

pub fn tally_csv<S: Shown, C: Shown>(rows: [(S, C)]) -> Text {
  "size,count\n" + rows.map(((size, count)) => "{size},{count}\n").join("")
}

// This has 15 files, which add up to 2,230 bytes.
pub fn small_tally() -> Tally {
  tally_of([(90, 3), (100, 2), (120, 4), (130, 1), (200, 2), (250, 3)])
}

// The numbers are small so that generated sizes repeat, share steps and tie.
pub type SmallSize = Int where 0 <= it <= 70
pub type SmallCount = Int where 1 <= it <= 12
pub type SmallCap = Int where 1 <= it <= 6
pub type SmallRows = List<(SmallSize, SmallCount)> where 1 <= it.size <= 9
pub type GivenSteps = List<SmallSize> where 1 <= it.size <= 5

pub fn plain_rows(rows: SmallRows) -> List<(Int, Int)> {
  rows.map(((size, count)) => (Int(size), Int(count)))
}

// Returns one size for each file.
pub fn files_in(rows: SmallRows) -> List<SmallSize> {
  rows.flat_map(((size, count)) => List.filled(count, size))
}

// An upload limit that leaves `room` bytes above the largest file and its header.
pub fn limit_above(rows: SmallRows, header: SmallSize, room: SmallSize?) -> FileSize? {
  (try files_in(rows).max()) + header + try room
}

// These reach the largest size, and eight of the largest counts nearly fill a tally.
pub type WideCount = Int where 1 <= it < 1 << 60
pub type WideRows = List<(FileSize, WideCount)> where 1 <= it.size <= 8
