// The volunteers' count of how many files there are of each size.
import csv
import ./records

// This is the largest power of two in an Int, so no rounding takes a size past it.
pub const max_size = 1 << 62
const max_count = Int.max_value()

pub type FileSize = Int where 0 <= it <= max_size
pub type FileCount = Int where 0 <= it

pub data Entry { size: FileSize, count: FileCount }

Entry is csv.Csv

// The entries have distinct sizes, smallest first, and each has at least one file.
pub type Tally { pub readonly entries: List<Entry>, pub readonly files: Int }
  claim every i in 1..@entries.size { @entries[i - 1].size < @entries[i].size }
  claim @entries.size > 0 and every entry in @entries { entry.count > 0 }
  claim @files == @entries.sum(entry => entry.count)

pub spec fn files_of_size(entries: [Entry], size: Int) -> Int {
  entries.sum(entry => if entry.size == size { entry.count } else { 0 })
}

pub table Problem | message: Str {
  no_files        | "the tally has no files"
  too_many_files  | "the counts add up to 2^63 or more"
}

pub Problem is Shown {
  fn text(self) -> Text { @message }
}

// The rows may be in any order, repeat a size, or count no files.
pub fn Tally.new(take rows: List<Entry>) -> Tally {
  claim if succeeds {
    every size: FileSize {
      files_of_size(result.entries, size) == files_of_size(old rows, size)
    }
  }

  claim succeeds == (1 <= (old rows).sum(row => row.count) <= Int.max_value())

  rows.sort_by_int(row => row.size)

  var entries = List<Entry>(), files = 0
  for at, row in rows {
    invariant every size: FileSize {
      files_of_size(entries, size) == files_of_size(rows[..at], size)
    }

    invariant files == rows[..at].sum(done => done.count),
      files == entries.sum(entry => entry.count)
    invariant every entry in entries { entry.count > 0 }
    invariant if entries.size > 0 {
      at > 0 and entries[entries.size - 1].size <= rows[at - 1].size
    }

    if row.count == 0 { continue }
    files = files.checked_add(row.count) else fail Problem.too_many_files
    if entries.last()?.size == row.size {
      entries[entries.size - 1].count += row.count
    } else {
      entries.push(row)
    }
  }

  if entries.is_empty() { fail Problem.no_files }
  Tally { entries, files }
}

// Reads CSV that has the columns size and count.
pub fn Tally.parse(text: Str) -> Tally {
  claim if succeeds {
    any csv.decode_with<Entry>(source, _, _, _) returned rows {
      source == text and every size: FileSize {
        files_of_size(result.entries, size) == files_of_size(rows, size)
      }
    }
  }

  claim every csv.decode_with<Entry>(_, _, _, _) returned rows {
    succeeds == (1 <= rows.sum(row => row.count) <= Int.max_value())
  }

  Tally(records.parse<Entry>(text, column => if column == "size" { max_size } else { max_count }))
}

pub fn Tally.largest_size(self) -> FileSize {
  claim every entry in @entries { entry.size <= result }
  claim any entry in @entries { entry.size == result }

  @entries[@entries.size - 1].size
}

// The size of all the files together, without padding or headers.
pub fn Tally.bytes(self) -> i128 {
  claim result == @entries.sum(entry => entry.size * entry.count)

  proof bytes_are_bounded(@entries)
  @entries.sum(entry => i128(entry.size) * entry.count)
}

proof fn bytes_are_bounded(entries: [Entry]) {
  claim 0
    <= entries.sum(entry => entry.size * entry.count)
    <= max_size * entries.sum(entry => entry.count)

  if entries.size > 0 { bytes_are_bounded(entries[..entries.size - 1]) }
}
