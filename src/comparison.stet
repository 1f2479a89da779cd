// Chooses the designs to compare, and makes a plan for each. The advice is in advice.stet.
part advice, proofs/comparison

import ./limits { GroupSize, Limits, StepCap }
import ./optimizer
import ./plan {
  Plan, can_be_met, fits_cap, gives_cover, header_bytes, is_affordable, is_cheapest_cover,
  is_within_reach, meets_limits, overhead_on, padding_on, padding_alike_measures_alike, steps_used,
}
import ./rounding { Boundaries, Digits, Rounding }
import ./tally { Entry, Tally }

// The custom designs are the two whose steps padplan searches for, within the cap. `given` isn't
// one of them.
pub type Design =
  | digits(Digits)
  | least_waste  // The cheapest custom steps that give the minimum group.
  | most_cover   // The cheapest custom steps that give the largest groups within the ceiling.
  | given        // The steps that the volunteers supplied.

pub Design is Shown, FromText {
  misfit = "must be digits-1 to digits-63, least-waste, most-cover or given"

  fn text(self) -> Text {
    match self {
      :digits(digits) => "digits-{digits}"
      :least_waste => "least-waste"
      :most_cover => "most-cover"
      :given => "given"
    }
  }

  fn read(text: Str) -> Design? {
    match text {
      "least-waste" => :least_waste
      "most-cover" => :most_cover
      "given" => :given
      else => :digits(try Digits.of(try text.strip_prefix("digits-")?.to_int()))
    }
  }
}

pub data CustomDesign { design: Design } where design is :least_waste | :most_cover

pub CustomDesign is Shown, FromText {
  misfit = "must be least-waste or most-cover"

  fn text(self) -> Text { @design.text() }

  fn read(text: Str) -> CustomDesign? {
    design = try Design.read(text)
    if design is :least_waste | :most_cover { CustomDesign { design } } else { none }
  }
}

// So the report can't accept one plan under another's name.
pub proof fn a_name_reads_as_its_design(design: Design) {
  claim Design.read(design.text()) == design
}

pub data Candidate { design: Design, plan: Plan }

// The candidate's figures are exact, and its rounding is the one that its design's name promises.
pub spec fn Candidate.is_right_for(self, tally: Tally, limits: Limits) -> Bool {
  @plan.is_exact_for(tally.entries, limits) and match @design {
    :digits(digits) => @plan.rounding.scale == :leading_digits(digits)
    :least_waste => @plan.rounding.scale is :listed(_)
      and is_cheapest_cover(
        tally.entries,
        @plan.rounding,
        min(limits.min_group, tally.files),
        limits.max_steps,
      )
    :most_cover => @plan.rounding.scale is :listed(_) and has_most_cover(@plan, tally, limits)
    :given => @plan.rounding.scale is :listed(_)
  }
}

// Larger groups are over the ceiling, and these can't be had for less. The plan itself is only over
// the ceiling if it has no padding to save within the cap.
spec fn has_most_cover(plan: Plan, tally: Tally, limits: Limits) -> Bool {
  not is_within_reach(tally.entries, limits, plan.smallest_group + 1)
    and is_cheapest_cover(tally.entries, plan.rounding, plan.smallest_group, limits.max_steps)
    and (plan.verdict.is_within_ceiling
      or is_cheapest_cover(tally.entries, plan.rounding, 1, limits.max_steps))
    and (plan.verdict.is_within_ceiling or limits.max_steps is not none or plan.padding == 0)
}

fn cheapest_plan(tally: Tally, limits: Limits, group: GroupSize) -> Plan {
  require group <= tally.files
  proved require limits.can_send(tally.entries)
  claim result.is_exact_for(tally.entries, limits)
    and result == Plan(tally, result.rounding.scale, limits)
  claim result.rounding.scale is :listed(_)
    and is_cheapest_cover(tally.entries, result.rounding, group, limits.max_steps)
  claim result.verdict.is_within_ceiling == is_within_reach(tally.entries, limits, group)

  boundaries = optimizer.cheapest_boundaries(tally, group, limits.max_steps)
  proof the_upload_limit_keeps_steps_cheapest(tally, limits, group, boundaries)
  Plan(tally, :listed(boundaries), limits)
}

// Larger groups never cost less, so this can bisect. It's none if every plan within the cap is
// over the ceiling.
fn largest_affordable_group(tally: Tally, limits: Limits) -> GroupSize? {
  proved require limits.can_send(tally.entries)
  claim if result is some(group) { is_within_reach(tally.entries, limits, group) }
  claim not is_within_reach(tally.entries, limits, (result else 0) + 1)

  proof no_group_exceeds_the_tally(tally)
  GroupSize.of(tally.files.partition_point(smaller => {
    cheapest_plan(tally, limits, smaller + 1).verdict.is_within_ceiling
  }))
}

// Where a custom design can't reach its aim, its plan is the nearest miss, with a verdict to match.
pub fn Candidate.new(
  design: Design,
  tally: Tally,
  limits: Limits,
  given: Boundaries? = none,
) -> Candidate {
  proved require limits.can_send(tally.entries)
  proved require design is not :given or given is not none
  claim if design is :given and given is some(steps) {
    result.plan.rounding.scale == :listed(steps)
  }

  claim result.is_right_for(tally, limits) and result.design == design
  claim result.plan == Plan(tally, result.plan.rounding.scale, limits)

  proof groups_of_one_are_free(tally)
  plan = match design {
    :digits(digits) => Plan(tally, :leading_digits(digits), limits)
    :least_waste => cheapest_plan(tally, limits, min(limits.min_group, tally.files))
    :most_cover => cheapest_plan(tally, limits, largest_affordable_group(tally, limits) else 1)
    :given => Plan(tally, :listed(given else panic("`given` needs its steps")), limits)
  }

  Candidate { design, plan }
}

// So steps that are exported and given back have the same padding, figures and verdict.
pub proof fn a_custom_plan_can_be_given_back(custom: CustomDesign, tally: Tally, limits: Limits) {
  require limits.can_send(tally.entries)

  spec plan = Candidate(custom.design, tally, limits).plan
  claim plan.rounding.scale is :listed(steps)
    and Candidate(:given, tally, limits, steps).plan == plan
}

spec fn are_by_digits(candidates: [Candidate], tally: Tally, limits: Limits) -> Bool {
  every at, candidate in candidates {
    candidate.design is :digits(digits)
      and digits == at + 1
      and candidate.is_right_for(tally, limits)
  }
}

// Each further digit only splits steps. So this stops at a plan that's cheap enough but isn't
// accepted, or that has no padding left to save.
fn digit_candidates(tally: Tally, limits: Limits) -> List<Candidate> {
  proved require limits.can_send(tally.entries)
  claim are_by_digits(result, tally, limits)

  proof all_digits_are_free(tally, limits)
  var candidates = List<Candidate>()
  loop {
    decreases 63 - candidates.size
    invariant candidates.size < 63

    candidate = Candidate(:digits(candidates.size + 1), tally, limits)
    candidates.push(candidate)
    verdict = candidate.plan.verdict
    if (verdict.is_within_ceiling and not verdict.is_accepted()) or candidate.plan.padding == 0 {
      return candidates
    }
  }
}

// This keeps its tally and limits, so that a report can't pair its plans with any others.
pub type Comparison {
  pub readonly tally: read Tally,
  pub readonly limits: Limits,
  pub readonly by_digits: List<Candidate>,
  pub readonly least_waste: Candidate,
  pub readonly most_cover: Candidate,
  pub readonly given: Candidate?,
}
  claim @limits.can_send(@tally.entries)
  claim are_by_digits(@by_digits, @tally, @limits)
  claim @least_waste.design is :least_waste and @least_waste.is_right_for(@tally, @limits)
  claim @most_cover.design is :most_cover and @most_cover.is_right_for(@tally, @limits)
  claim if @given is some(given) {
    given.design is :given and given.is_right_for(@tally, @limits)
  }

pub fn Comparison.new(tally: Tally, limits: Limits, given: Boundaries? = none) -> Comparison {
  proved require limits.can_send(tally.entries)
  claim terminates
  claim result.tally == tally and result.limits == limits
  claim result.has_given(given)

  Comparison {
    tally,
    limits,
    by_digits: digit_candidates(tally, limits),
    least_waste: Candidate(:least_waste, tally, limits),
    most_cover: Candidate(:most_cover, tally, limits),
    given: if given is none { none } else { Candidate(:given, tally, limits, given) },
  }
}

// The plan called `given` has just these steps, and there's no such plan if there are none.
pub spec fn Comparison.has_given(self, steps: Boundaries?) -> Bool {
  candidate = @given else return steps is none
  steps is some(boundaries) and candidate.plan.rounding.scale == :listed(boundaries)
}

fn Comparison.custom_and_given(self) -> List<Candidate> {
  if @given is some(given) {
    [@least_waste, @most_cover, given]
  } else {
    [@least_waste, @most_cover]
  }
}

pub fn Comparison.all(self) -> List<Candidate> {
  claim every candidate in result { candidate.is_right_for(@tally, @limits) }
  claim result.has(@least_waste) and result.has(@most_cover)
  claim every candidate in @by_digits { result.has(candidate) }
  claim if @given is some(given) { result.has(given) }

  @by_digits + @custom_and_given()
}

// The plans whose tables are usually shown: the one with the fewest digits that's within the
// ceiling, both custom plans, and any given one.
pub fn Comparison.contenders(self) -> List<Candidate> {
  affordable = @by_digits.filter(candidate => candidate.plan.verdict.is_within_ceiling)
  affordable.first_items(1) + @custom_and_given()
}

pub spec fn Comparison.can_meet_limits(self) -> Bool { can_be_met(@tally.entries, @limits) }

pub fn Comparison.accepted(self) -> List<Candidate> {
  claim result
    == @all().filter(candidate => meets_limits(@tally.entries, candidate.plan.rounding, @limits))

  claim if @can_meet_limits() {
    result.has(@least_waste) and result.has(@most_cover)
  } else {
    result.is_empty()
  }

  proof custom_plans_miss_nothing(self)
  @all().filter(candidate => candidate.plan.verdict.is_accepted())
}

// Given steps pass or fail by themselves. Without them, any steps that meet the limits will do.
pub spec fn Comparison.should_pass(self) -> Bool {
  given = @given else return @can_meet_limits()
  meets_limits(@tally.entries, given.plan.rounding, @limits)
}

pub fn Comparison.passes(self) -> Bool {
  claim result == @should_pass()

  if @given is some(given) { given.plan.verdict.is_accepted() } else { not @accepted().is_empty() }
}
