// What the buyers can rely on when a supply is taken over. None of this runs.
import ../rules { Plan, Rules }
import ../supply { Supply }
import ../switching { Outcome }
import ./hindsight { is_resubmission, level_at, outcomes_at, verdict_at, was_resubmitted_by }
import ./levels { level_after }
import ./streaks

// At no point does an early delivery's verdict depend on the supplied rules.
pub proof fn rules_never_change_an_early_verdict(
  rules: Rules,
  others: Rules,
  supply: Supply,
  old_plans: [Plan],
  now: Size,
) {
  claim every number in 0..old_plans.size {
    verdict_at(rules, supply, old_plans, now, number)
      == verdict_at(others, supply, old_plans, now, number)
  }
}

// Wherever the takeover is, and whatever the old plans are, a lighter level takes a full streak.
pub proof fn a_takeover_earns_nothing(rules: Rules, supply: Supply, old_plans: [Plan], now: Size) {
  spec outcomes = outcomes_at(rules, supply, old_plans, now)
  spec level = level_at(rules, supply, old_plans, now)
  claim if level == :light {
    streaks.best_run_since_rejection(outcomes) >= rules.accepted_for_light
  }

  claim every at in 0..outcomes.size { leaves_strict_fairly(rules, outcomes[..at], outcomes[at]) }

  // Streaks are made of accepted loads that weren't resubmitted, on either side of the takeover.
  claim every number, outcome in outcomes {
    if outcome == :accepted {
      verdict_at(rules, supply, old_plans, now, number) == :accepted
        and not is_resubmission(supply, number)
        and not was_resubmitted_by(supply, now, number)
    }
  }

  streaks.light_is_earned(rules, outcomes)
  levels.switching_follows_the_table(rules, outcomes)
}

spec fn leaves_strict_fairly(rules: Rules, outcomes: [Outcome], next: Outcome) -> Bool {
  level_after(rules, outcomes) != :strict
    or level_after(rules, outcomes + [next]) == :strict
    or streaks.good_run(outcomes + [next]) >= rules.accepted_to_leave_strict
}
