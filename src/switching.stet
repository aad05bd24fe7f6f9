// Switches among light, normal and strict inspection, for one mill and species.
import ./rules { Level, Rules }

// What one delivery means for switching, from best to worst, and whether it takes a place in the
// rejection window.
pub table Outcome           | badness: Int | has_place: Bool {
  accepted                  | 0            | true
  accepted_then_resubmitted | 1            | true
  accepted_resubmission     | 1            | false
  withdrawn                 | 1            | false  // entered by mistake, whatever its boards
  undecided                 | 2            | true   // still being sampled, or too small a sample
  undecided_resubmission    | 2            | false
  rejected                  | 3            | true  // whether or not it's a resubmission
}

// `streak` counts the consecutive accepted deliveries toward the next lighter level.
pub data Standing { level: Level, streak: Int }

const newcomer = Standing { level: :normal, streak: 0 }

// If the outcome is a rejection, `rejections` is how many the window holds, including that one.
fn Standing.after(self, rules: Rules, outcome: Outcome, rejections: Int) -> Standing {
  match outcome {
    :accepted => match @level {
      :light => self
      :normal => @extended(rules.accepted_for_light, :light)
      :strict => @extended(rules.accepted_to_leave_strict, :normal)
    }
    :accepted_then_resubmitted | :accepted_resubmission | :withdrawn => self
    :undecided | :undecided_resubmission => Standing { level: @level, streak: 0 }
    :rejected => {
      is_strict = @level == :strict or rejections >= rules.rejected_for_strict
      Standing { level: if is_strict { :strict } else { :normal }, streak: 0 }
    }
  }
}

fn Standing.extended(self, needed: rules.Positive, lighter: Level) -> Standing {
  if @streak >= needed - 1 { return Standing { level: lighter, streak: 0 } }
  Standing { level: @level, streak: @streak + 1 }
}

// The next lighter level, and how many more accepted deliveries in a row would reach it.
pub data Goal { level: Level, deliveries: Int }

pub fn Standing.goal(self, rules: Rules) -> Goal? {
  match @level {
    :light => none
    :normal => Goal { level: :light, deliveries: rules.accepted_for_light - @streak }
    :strict => Goal { level: :normal, deliveries: rules.accepted_to_leave_strict - @streak }
  }
}

// The standing that a list of outcomes leads to, worked out from the start. It calls the code
// above, so it can't show that the code is right. levels.stet does that.
pub spec fn standing_after(rules: Rules, outcomes: [Outcome]) -> Standing {
  last = outcomes.last() else return newcomer
  rejections = min(rejections_in_last(outcomes, rules.rejection_window), rules.rejected_for_strict)
  standing_after(rules, outcomes[..outcomes.size - 1]).after(rules, last, rejections)
}

pub spec fn rejections_in_last(outcomes: [Outcome], places: Int) -> Int {
  claim 0 <= result <= outcomes.size

  last = outcomes.last() else return 0
  if places <= 0 { return 0 }
  left = if last.has_place { places - 1 } else { places }
  rejections_in_last(outcomes[..outcomes.size - 1], left) + if last == :rejected { 1 } else { 0 }
}

// How many rejections are in the window of this many places that the outcomes end with.
fn count_rejections(outcomes: [Outcome], places: Int) -> Int {
  claim result == rejections_in_last(outcomes, places)

  var rejections = 0, left = places
  for outcome in reverse outcomes {
    if left <= 0 { break }
    if outcome.has_place { left -= 1 }
    if outcome == :rejected { rejections += 1 }
  }

  rejections
}

// The outcomes of deliveries, in the order that their sampling began, and the standing after each.
pub type Track {
  pub readonly rules: Rules,
  pub readonly outcomes: List<Outcome>,
  standings: List<Standing>,
}
  // No standing is stale, whatever has been revised.
  claim @standings.size == @outcomes.size
  claim every at in 0..@standings.size {
    @standings[at] == standing_after(@rules, @outcomes[..at + 1])
  }

pub fn Track.new(rules: Rules) -> Track { Track { rules, outcomes: [], standings: [] } }

pub fn Track.standing(self) -> Standing {
  claim result == standing_after(@rules, @outcomes)

  @standings.last() else newcomer
}

// Changes the outcome of a delivery, or adds one if `at` is just past the last.
pub fn Track.record(edit self, at: Size, outcome: Outcome) {
  require at <= @outcomes.size
  claim @rules == old @rules
  claim @outcomes.size == max(old @outcomes.size, at + 1) and @outcomes[at] == outcome
  claim every other in 0..old @outcomes.size {
    other == at or @outcomes[other] == (old @outcomes)[other]
  }

  if at == @outcomes.size { @outcomes.push(outcome) } else { @outcomes[at] = outcome }

  @standings.truncate(at)
  for next in at..@outcomes.size {
    // The standings are up to date as far as `next`.
    invariant @standings.size == next

    // Counting for every outcome would make a long run of resubmissions quadratic.
    rejections = if @outcomes[next] == :rejected {
      count_rejections(@outcomes[..next + 1], @rules.rejection_window)
    } else {
      0
    }

    before = @standings.last() else newcomer
    @standings.push(before.after(@rules, @outcomes[next], rejections))
  }
}
