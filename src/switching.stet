// Switches among light, normal and strict inspection, for one mill and species.
import ./rules { Level, Rules }

// What one delivery means for switching, from best to worst.
pub table Outcome | badness: Int {
  accepted        | 0
  accepted_sorted | 1  // a resubmitted load that passed
  undecided       | 2  // still being sampled, or too few boards were measured
  rejected        | 3
}

// `streak` counts the consecutive accepted deliveries toward the next lighter level.
pub data Standing { level: Level, streak: Int }

const newcomer = Standing { level: :normal, streak: 0 }

// `rejections` is how many the window holds, including this outcome.
fn Standing.after(self, rules: Rules, outcome: Outcome, rejections: Int) -> Standing {
  match outcome {
    :accepted => match @level {
      :light => self
      :normal => @extended(rules.accepted_for_light, :light)
      :strict => @extended(rules.accepted_to_leave_strict, :normal)
    }
    :accepted_sorted => self
    :undecided => Standing { level: @level, streak: 0 }
    :rejected => {
      is_strict = @level == :strict or rejections >= rules.rejected_for_strict
      Standing { level: if is_strict { :strict } else { :normal }, streak: 0 }
    }
  }
}

fn Standing.extended(self, needed: rules.Positive, lighter: Level) -> Standing {
  if @streak >= needed - 1 { return Standing { level: lighter, streak: 0 } }
  Standing { level: @level, streak: @streak + 1 }
}

// The standing that a list of outcomes leads to, worked out from the start. It calls the code
// above, so it can't show that the code is right. levels.stet does that.
pub spec fn standing_after(rules: Rules, outcomes: [Outcome]) -> Standing {
  last = outcomes.last() else return newcomer
  rejections = min(rejections_in_window(rules, outcomes), rules.rejected_for_strict)
  standing_after(rules, outcomes[..outcomes.size - 1]).after(rules, last, rejections)
}

spec fn rejections_in_window(rules: Rules, outcomes: [Outcome]) -> Int {
  outcomes[max(outcomes.size - rules.rejection_window, 0)..].count(each => each == :rejected)
}

// The outcomes of deliveries, in the order that their sampling began, and the standing after each.
pub type Track {
  pub readonly rules: Rules,
  pub readonly outcomes: List<Outcome>,
  standings: List<Standing>,
}
  // No standing is stale, whatever has been revised.
  claim @standings.size == @outcomes.size
  claim every at in 0..@standings.size {
    @standings[at] == standing_after(@rules, @outcomes[..at + 1])
  }

pub fn Track.new(rules: Rules) -> Track { Track { rules, outcomes: [], standings: [] } }

pub fn Track.standing(self) -> Standing {
  claim result == standing_after(@rules, @outcomes)

  @standings.last() else newcomer
}

// Changes the outcome of a delivery, or adds one if `at` is just past the last.
pub fn Track.record(edit self, at: Size, outcome: Outcome) {
  require at <= @outcomes.size
  claim @rules == old @rules
  claim @outcomes.size == max(old @outcomes.size, at + 1) and @outcomes[at] == outcome
  claim every other in 0..old @outcomes.size {
    other == at or @outcomes[other] == (old @outcomes)[other]
  }

  if at == @outcomes.size { @outcomes.push(outcome) } else { @outcomes[at] = outcome }

  @standings.truncate(at)
  for next in at..@outcomes.size {
    invariant @standings.size == next

    window = @outcomes[..next + 1].last_items(@rules.rejection_window)
    before = @standings.last() else newcomer
    @standings.push(before.after(@rules, @outcomes[next], window.count(each => each == :rejected)))
  }
}
