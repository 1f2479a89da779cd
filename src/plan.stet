// Measures a rounding on a tally, and judges it. Every design is judged by this same code.
import ./limits { Limits }
import ./rounding { Rounding }
import ./tally { FileSize, Tally }

// The files that are padded to one size, and the bytes that are added to them in all.
pub data Step { size: FileSize, files: Int, padding: i128 }

pub type Plan {
  pub readonly rounding: Rounding,
  pub readonly steps: List<Step>,  // Only those that have files, smallest first.
  pub readonly padding: i128,
  pub readonly overhead: i128,  // The padding and the headers.
  pub readonly verdict: Verdict,
}

fn fill_steps(tally: Tally, rounding: Rounding) -> List<Step> {
  var steps = List<Step>()
  for entry in tally.entries {
    size = rounding.pad(entry.size)
    if steps.last()?.size != size { steps.push(Step { size, files: 0, padding: 0 }) }

    edit step = steps[steps.size - 1]
    step.files += entry.count
    step.padding += i128(size - entry.size) * entry.count
  }

  steps
}

pub fn header_bytes(tally: Tally, header: FileSize) -> i128 { i128(header) * tally.files }

pub fn Plan.new(tally: Tally, take rounding: Rounding, limits: Limits) -> Plan {
  steps = fill_steps(tally, rounding)
  padding = steps.sum(step => step.padding)
  overhead = padding + header_bytes(tally, limits.header)
  is_within_ceiling = limits.ceiling.allows(overhead, tally.bytes())
  verdict = verdict_for(is_within_ceiling, steps.any(step => step.is_thin(limits)))
  Plan { rounding, steps, padding, overhead, verdict }
}

// A thin step has too few files to give them cover.
pub fn Step.is_thin(self, limits: Limits) -> Bool { @files < limits.min_group }

pub fn Plan.smallest_group(self) -> Int {
  @steps.min_by(step => step.files)?.files else panic("a tally has at least one file")
}

pub table Verdict | label: Str {
  accepted        | "accepted"
  over_ceiling    | "over ceiling"
  thin            | "thin"
  over_and_thin   | "over ceiling, thin"
}

table verdict_for(is_within_ceiling: Bool, has_thin_step: Bool) -> Verdict {
  true  | false => :accepted
  false | false => :over_ceiling
  true  | true  => :thin
  false | true  => :over_and_thin
}
