// The switching table in README.md, stated on the deliveries themselves. It keeps no counter, and
// mustn't share code with switching.stet, or one slip could change both. None of this runs.
import ../rules { Level, Rules }
import ../switching { Goal, Outcome, rejections_in_last, standing_after }
import ./streaks { good_run }

pub spec fn level_after(rules: Rules, outcomes: [Outcome]) -> Level {
  run = good_run(outcomes)
  match level_before_run(rules, outcomes) {
    :light => :light
    :normal => if run >= rules.accepted_for_light { :light } else { :normal }
    :strict if run >= rules.accepted_to_leave_strict + rules.accepted_for_light => :light
    :strict => if run >= rules.accepted_to_leave_strict { :normal } else { :strict }
  }
}

// The level just after the last rejected or undecided delivery.
spec fn level_before_run(rules: Rules, outcomes: [Outcome]) -> Level {
  last = outcomes.last() else return :normal
  earlier = outcomes[..outcomes.size - 1]
  match last {
    :accepted | :accepted_then_resubmitted | :accepted_resubmission | :withdrawn =>
      level_before_run(rules, earlier)
    :undecided | :undecided_resubmission => level_after(rules, earlier)
    :rejected if has_too_many_rejections(rules, outcomes) => :strict
    :rejected => if level_after(rules, earlier) == :strict { :strict } else { :normal }
  }
}

spec fn has_too_many_rejections(rules: Rules, outcomes: [Outcome]) -> Bool {
  window(outcomes, rules.rejection_window).count(each => each == :rejected)
    >= rules.rejected_for_strict
}

// A resubmission that's accepted or undecided takes no place in the window, and nor does a
// withdrawn delivery.
spec fn window(outcomes: [Outcome], places: Int) -> [Outcome] {
  placed = outcomes.filter(
    each => each is not :accepted_resubmission | :undecided_resubmission | :withdrawn
  )
  placed[max(placed.size - max(places, 0), 0)..]
}

proof fn switching_counts_the_window(outcomes: [Outcome], places: Int) {
  claim rejections_in_last(outcomes, places)
    == window(outcomes, places).count(each => each == :rejected)

  if outcomes.size > 0 {
    switching_counts_the_window(outcomes[..outcomes.size - 1], places)
    switching_counts_the_window(outcomes[..outcomes.size - 1], places - 1)
  }
}

pub proof fn switching_follows_the_table(rules: Rules, outcomes: [Outcome]) {
  spec standing = standing_after(rules, outcomes)
  claim standing.level == level_after(rules, outcomes)

  // The counter is exactly the good run, less the part that it took to leave strict inspection.
  claim standing.streak == match (level_before_run(rules, outcomes), standing.level) {
    (_, :light) => 0
    (:strict, :normal) => good_run(outcomes) - rules.accepted_to_leave_strict
    else => good_run(outcomes)
  }

  switching_counts_the_window(outcomes, rules.rejection_window)
  if outcomes.size > 0 {
    switching_follows_the_table(rules, outcomes[..outcomes.size - 1])
  }
}

// No mill is put under strict inspection without cause, and none with too many rejections escapes.
pub proof fn strict_takes_enough_rejections(rules: Rules, outcomes: [Outcome], next: Outcome) {
  require standing_after(rules, outcomes).level != :strict
  claim (standing_after(rules, outcomes + [next]).level == :strict)
    == (next == :rejected and has_too_many_rejections(rules, outcomes + [next]))

  switching_counts_the_window(outcomes + [next], rules.rejection_window)
}

// A resubmitted load has any outcome but :accepted. Adding one never adds to the streak or lightens
// the level there and then.
pub proof fn a_resubmitted_load_adds_no_streak(rules: Rules, outcomes: [Outcome], next: Outcome) {
  require next != :accepted

  spec before = standing_after(rules, outcomes)
  spec after = standing_after(rules, outcomes + [next])
  claim after.streak <= before.streak and after.level.strictness >= before.level.strictness
  claim if next is :accepted_then_resubmitted | :accepted_resubmission { after == before }
}

spec fn with_accepted(outcomes: [Outcome], count: Int) -> [Outcome] {
  if count <= 0 { outcomes } else { with_accepted(outcomes, count - 1) + [Outcome.accepted] }
}

// That many more accepted deliveries reach the next lighter level, and fewer leave the level as it
// is.
pub spec fn is_exact(rules: Rules, outcomes: [Outcome], goal: Goal) -> Bool {
  level = level_after(rules, outcomes)
  goal.level.strictness == level.strictness - 1
    and level_after(rules, with_accepted(outcomes, goal.deliveries)) == goal.level
    and every fewer in 0..goal.deliveries {
      level_after(rules, with_accepted(outcomes, fewer)) == level
    }
}

proof fn counts_toward_goal(rules: Rules, outcomes: [Outcome], goal: Goal, count: Int) {
  spec before = standing_after(rules, outcomes)
  spec after = standing_after(rules, with_accepted(outcomes, count))

  require before.goal(rules) == goal and 0 <= count <= goal.deliveries

  claim if count < goal.deliveries {
    after.level == before.level and after.streak == before.streak + count
  } else {
    after.level == goal.level
  }

  streaks.streak_is_unfinished(rules, outcomes)
  if count > 0 { counts_toward_goal(rules, outcomes, goal, count - 1) }
}

pub proof fn goal_is_exact(rules: Rules, outcomes: [Outcome]) {
  claim if standing_after(rules, outcomes).goal(rules) is some(goal) {
    is_exact(rules, outcomes, goal)
  }

  switching_follows_the_table(rules, outcomes)
  if standing_after(rules, outcomes).goal(rules) is some(goal) {
    prove every count in 0..=goal.deliveries {
      level_after(rules, with_accepted(outcomes, count))
        == if count < goal.deliveries { level_after(rules, outcomes) } else { goal.level }
    } by {
      counts_toward_goal(rules, outcomes, goal, count)
      switching_follows_the_table(rules, with_accepted(outcomes, count))
    }
  }
}
