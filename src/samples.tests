// Tallies for the tests of the other modules.
import ./tally { Entry, FileCount, FileSize, Tally }

// Each pair is a size and a count.
pub fn tally_of(pairs: [(FileSize, FileCount)]) -> Tally {
  Tally(pairs.map(((size, count)) => Entry { size, count }))
}
