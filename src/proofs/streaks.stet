// What the buyers can rely on about switching. These claims count the deliveries themselves, and
// don't trust the counter that switching keeps. None of this runs.
import ../rules { Rules }
import ../switching { Outcome, rejections_in_last, standing_after }

// How many consecutive accepted deliveries the outcomes end with. Resubmitted loads and withdrawn
// deliveries are passed over.
pub spec fn good_run(outcomes: [Outcome]) -> Int {
  claim result >= 0

  last = outcomes.last() else return 0
  match last {
    :accepted => good_run(outcomes[..outcomes.size - 1]) + 1
    :accepted_then_resubmitted | :accepted_resubmission | :withdrawn =>
      good_run(outcomes[..outcomes.size - 1])
    :undecided | :undecided_resubmission | :rejected => 0
  }
}

// The longest good run since the last rejection.
pub spec fn best_run_since_rejection(outcomes: [Outcome]) -> Int {
  last = outcomes.last() else return 0
  if last == :rejected { return 0 }
  max(good_run(outcomes), best_run_since_rejection(outcomes[..outcomes.size - 1]))
}

// The counter never includes a resubmitted load, or anything from before a break.
pub proof fn streak_is_real(rules: Rules, outcomes: [Outcome]) {
  claim 0 <= standing_after(rules, outcomes).streak <= good_run(outcomes)
}

pub proof fn light_is_earned(rules: Rules, outcomes: [Outcome]) {
  claim if standing_after(rules, outcomes).level == :light {
    best_run_since_rejection(outcomes) >= rules.accepted_for_light
  }

  if outcomes.size > 0 {
    streak_is_real(rules, outcomes[..outcomes.size - 1])
    light_is_earned(rules, outcomes[..outcomes.size - 1])
  }
}

pub proof fn leaving_strict_is_earned(rules: Rules, outcomes: [Outcome], next: Outcome) {
  require standing_after(rules, outcomes).level == :strict
  claim match standing_after(rules, outcomes + [next]).level {
    :strict => true
    :normal => good_run(outcomes + [next]) >= rules.accepted_to_leave_strict
    :light => false
  }

  streak_is_real(rules, outcomes)
}

// How many more deliveries in a row would have to be accepted for inspection to be light.
spec fn distance_to_light(rules: Rules, outcomes: [Outcome]) -> Int {
  standing = standing_after(rules, outcomes)
  match standing.level {
    :light => 0
    :normal => rules.accepted_for_light - standing.streak
    :strict => rules.accepted_for_light + rules.accepted_to_leave_strict - standing.streak
  }
}

pub proof fn streak_is_unfinished(rules: Rules, outcomes: [Outcome]) {
  spec standing = standing_after(rules, outcomes)
  claim match standing.level {
    :light => standing.streak == 0
    :normal => 0 <= standing.streak < rules.accepted_for_light
    :strict => 0 <= standing.streak < rules.accepted_to_leave_strict
  }

  if outcomes.size > 0 { streak_is_unfinished(rules, outcomes[..outcomes.size - 1]) }
}

// A worse verdict leaves a resubmission a resubmission, so only a rejection gives it a place.
pub spec fn is_as_bad(worse: Outcome, better: Outcome) -> Bool {
  worse.badness >= better.badness
    and (better.has_place or not worse.has_place or worse == :rejected)
}

pub spec fn is_no_better(worse: [Outcome], better: [Outcome]) -> Bool {
  worse.size == better.size and every at in 0..worse.size { is_as_bad(worse[at], better[at]) }
}

// A rejection that takes a place pushes at most one other out of the window.
proof fn a_place_holds_one_rejection(outcomes: [Outcome], places: Int) {
  claim 0 <= rejections_in_last(outcomes, places) - rejections_in_last(outcomes, places - 1) <= 1

  if outcomes.size > 0 {
    a_place_holds_one_rejection(outcomes[..outcomes.size - 1], places)
    a_place_holds_one_rejection(outcomes[..outcomes.size - 1], places - 1)
  }
}

proof fn worse_has_no_fewer_rejections(worse: [Outcome], better: [Outcome], places: Int) {
  require is_no_better(worse, better)
  claim rejections_in_last(worse, places) >= rejections_in_last(better, places)

  if worse.size > 0 {
    last = worse.size - 1
    worse_has_no_fewer_rejections(worse[..last], better[..last], places)
    worse_has_no_fewer_rejections(worse[..last], better[..last], places - 1)
    a_place_holds_one_rejection(better[..last], places)
  }
}

proof fn worse_is_further_from_light(rules: Rules, worse: [Outcome], better: [Outcome]) {
  require is_no_better(worse, better)
  claim distance_to_light(rules, worse) >= distance_to_light(rules, better)

  if worse.size > 0 {
    last = worse.size - 1
    worse_is_further_from_light(rules, worse[..last], better[..last])
    streak_is_unfinished(rules, worse[..last])
    worse_has_no_fewer_rejections(worse, better, rules.rejection_window)
  }
}

// No mill gains by a worse verdict, such as a correction that turns an old load into a rejection.
pub proof fn worse_is_never_lighter(rules: Rules, worse: [Outcome], better: [Outcome]) {
  require is_no_better(worse, better)
  claim standing_after(rules, worse).level.strictness
    >= standing_after(rules, better).level.strictness

  worse_is_further_from_light(rules, worse, better)
}

// `more` has a resubmission at `added`, and its other outcomes are no better than those in `fewer`.
pub spec fn adds_a_resubmission(more: [Outcome], fewer: [Outcome], added: Int) -> Bool {
  more.size == fewer.size + 1
    and 0 <= added < more.size
    and more[added] is :accepted_resubmission | :undecided_resubmission | :rejected | :withdrawn
    and every at in 0..fewer.size {
      is_as_bad(more[if at < added { at } else { at + 1 }], fewer[at])
    }
}

proof fn a_resubmission_hides_no_rejection(
  more: [Outcome],
  fewer: [Outcome],
  added: Int,
  places: Int,
) {
  require adds_a_resubmission(more, fewer, added)
  claim rejections_in_last(more, places) >= rejections_in_last(fewer, places)

  last = more.size - 1
  if added == last {
    worse_has_no_fewer_rejections(more[..last], fewer, places)
    a_place_holds_one_rejection(more[..last], places)
  } else {
    a_resubmission_hides_no_rejection(more[..last], fewer[..last - 1], added, places)
    a_resubmission_hides_no_rejection(more[..last], fewer[..last - 1], added, places - 1)
  }
}

pub proof fn a_resubmission_is_never_lighter(
  rules: Rules,
  more: [Outcome],
  fewer: [Outcome],
  added: Int,
) {
  require adds_a_resubmission(more, fewer, added)
  claim distance_to_light(rules, more) >= distance_to_light(rules, fewer)
  claim standing_after(rules, more).level.strictness
    >= standing_after(rules, fewer).level.strictness

  last = more.size - 1
  streak_is_unfinished(rules, more[..last])
  if added == last {
    worse_is_further_from_light(rules, more[..last], fewer)
  } else {
    a_resubmission_is_never_lighter(rules, more[..last], fewer[..last - 1], added)
    a_resubmission_hides_no_rejection(more, fewer, added, rules.rejection_window)
  }
}

proof fn each_acceptance_counts(rules: Rules, outcomes: [Outcome]) {
  claim distance_to_light(rules, outcomes)
    <= max(rules.accepted_to_leave_strict + rules.accepted_for_light - good_run(outcomes), 0)

  streak_is_unfinished(rules, outcomes)
  if outcomes.size > 0 { each_acceptance_counts(rules, outcomes[..outcomes.size - 1]) }
}

// Nor is a good mill held back, whatever its past.
pub proof fn a_long_run_reaches_light(rules: Rules, outcomes: [Outcome]) {
  require good_run(outcomes) >= rules.accepted_to_leave_strict + rules.accepted_for_light
  claim standing_after(rules, outcomes).level == :light

  each_acceptance_counts(rules, outcomes)
}
