// The volunteers' count of how many files there are of each size.
import csv

// This is the largest power of two in an Int, so no rounding takes a size past it.
pub const max_size = 1 << 62

pub type FileSize = Int where 0 <= it <= max_size
pub type FileCount = Int where 0 <= it

pub data Entry { size: FileSize, count: FileCount }

Entry is csv.Csv

// The entries have distinct sizes, smallest first, and each has at least one file.
pub type Tally { pub readonly entries: List<Entry>, pub readonly files: Int }

pub table Problem | message: Str {
  no_files        | "the tally has no files"
  too_many_files  | "the counts add up to 2^63 or more"
}

// The rows may be in any order, repeat a size, or count no files.
pub fn Tally.new(take rows: List<Entry>) -> Tally {
  rows.sort_by_int(row => row.size)

  var entries = List<Entry>(), files = 0
  for row in rows {
    if row.count == 0 { continue }
    files = files.checked_add(row.count) else fail Problem.too_many_files
    if entries.last()?.size == row.size {
      entries[entries.size - 1].count += row.count
    } else {
      entries.push(row)
    }
  }

  if entries.is_empty() { fail Problem.no_files }
  Tally { entries, files }
}

// Reads CSV that has the columns size and count.
pub fn Tally.parse(text: Str) -> Tally { Tally(csv.decode<Entry>(text, ',')) }

// The size of all the files together, without padding or headers.
pub fn Tally.bytes(self) -> i128 { @entries.sum(entry => i128(entry.size) * entry.count) }
