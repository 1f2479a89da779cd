// Measures a rounding on a tally, and judges it. Every design is judged by this same code.
import ./limits { Limits }
import ./rounding { Rounding }
import ./tally { FileSize, Tally }

// The files that are padded to one size, and the bytes that are added to them in all.
pub data Step { size: FileSize, files: Int, padding: i128 }

// A plan keeps only the totals of its steps, since a comparison holds dozens of plans at once.
pub type Plan {
  pub readonly rounding: Rounding,
  pub readonly used_steps: Int,
  pub readonly smallest_group: Int,
  pub readonly thin_steps: Int,
  pub readonly exposed_files: Int,  // The files in thin steps.
  pub readonly padding: i128,
  pub readonly overhead: i128,  // The padding and the headers.
  pub readonly verdict: Verdict,
}

// Returns the steps that have files, smallest first.
pub fn fill_steps(tally: Tally, rounding: Rounding) -> List<Step> {
  var steps = List<Step>()
  for entry in tally.entries {
    size = rounding.pad(entry.size)
    if steps.last()?.size != size { steps.push(Step { size, files: 0, padding: 0 }) }

    edit step = steps[steps.size - 1]
    step.files += entry.count
    step.padding += i128(size - entry.size) * entry.count
  }

  steps
}

pub fn header_bytes(tally: Tally, header: FileSize) -> i128 { i128(header) * tally.files }

pub fn Plan.new(tally: Tally, take rounding: Rounding, limits: Limits) -> Plan {
  steps = fill_steps(tally, rounding)
  padding = steps.sum(step => step.padding)
  overhead = padding + header_bytes(tally, limits.header)
  is_within_ceiling = limits.ceiling.allows(overhead, tally.bytes())
  thin = steps.filter(step => step.is_thin(limits))
  smallest = steps.min_by(step => step.files) else panic("a tally has at least one file")
  Plan {
    rounding,
    used_steps: steps.size,
    smallest_group: smallest.files,
    thin_steps: thin.size,
    exposed_files: thin.sum(step => step.files),
    padding,
    overhead,
    verdict: verdict_for(is_within_ceiling, not thin.is_empty()),
  }
}

// A thin step has too few files to give them cover.
pub fn Step.is_thin(self, limits: Limits) -> Bool { @files < limits.min_group }

pub table Verdict | is_within_ceiling: Bool | label: Str {
  accepted        | true                    | "accepted"
  over_ceiling    | false                   | "over ceiling"
  thin            | true                    | "thin"
  over_and_thin   | false                   | "over ceiling, thin"
}

table verdict_for(is_within_ceiling: Bool, has_thin_step: Bool) -> Verdict {
  true  | false => :accepted
  false | false => :over_ceiling
  true  | true  => :thin
  false | true  => :over_and_thin
}
