// No mill gains by worse boards or by resubmitting a load, over a whole history. Each supply
// comes with the old record's plans for its early deliveries. None of this runs.
import ../ledger { verdict_by }
import ../old_record { Grade }
import ../rules { Plan, Rules }
import ../supply { Event, Supply }
import ../switching { Outcome }
import ./hindsight {
  is_resubmission, latest_grades, level_at, outcome_at, outcomes_at, verdict_at, was_resubmitted_by,
}
import ./levels { level_after }
import ./streaks { is_as_bad }

// Two histories have the same deliveries, and each verdict in one is the same or worse, whether or
// not it's a resubmission's.
pub proof fn worse_verdicts_never_lighten(
  rules: Rules,
  worse: Supply,
  better: Supply,
  worse_plans: [Plan],
  better_plans: [Plan],
  worse_now: Size,
  better_now: Size,
) {
  spec begun = outcomes_at(rules, better, better_plans, better_now).size

  require outcomes_at(rules, worse, worse_plans, worse_now).size == begun
  require every number in 0..begun {
    is_resubmission(worse, number) == is_resubmission(better, number)
      and was_resubmitted_by(worse, worse_now, number)
        == was_resubmitted_by(better, better_now, number)
      and (
        verdict_at(rules, worse, worse_plans, worse_now, number),
        verdict_at(rules, better, better_plans, better_now, number),
      ) is (:rejected, _) | (:undecided, :undecided) | (:withdrawn, :withdrawn) | (_, :accepted)
  }

  claim level_at(rules, worse, worse_plans, worse_now).strictness
    >= level_at(rules, better, better_plans, better_now).strictness

  level_is_no_lighter(
    rules,
    outcomes_at(rules, worse, worse_plans, worse_now),
    outcomes_at(rules, better, better_plans, better_now),
  )
}

// By some point, one history has all the deliveries that another has, with the same verdicts, and
// a resubmission too, whose number is `added`. It may have any verdict, and be anywhere.
pub proof fn resubmitting_never_lightens(
  rules: Rules,
  more: Supply,
  fewer: Supply,
  more_plans: [Plan],
  fewer_plans: [Plan],
  more_now: Size,
  fewer_now: Size,
  added: Size,
) {
  spec begun = outcomes_at(rules, fewer, fewer_plans, fewer_now).size

  require outcomes_at(rules, more, more_plans, more_now).size == begun + 1
  require added <= begun and is_resubmission(more, added)
  require every number in 0..begun {
    moved = if number < added { number } else { number + 1 }
    verdict_at(rules, more, more_plans, more_now, moved)
        == verdict_at(rules, fewer, fewer_plans, fewer_now, number)
      and is_resubmission(more, moved) == is_resubmission(fewer, number)
      and (was_resubmitted_by(more, more_now, moved)
        or not was_resubmitted_by(fewer, fewer_now, number))
  }

  claim level_at(rules, more, more_plans, more_now).strictness
    >= level_at(rules, fewer, fewer_plans, fewer_now).strictness

  longer = outcomes_at(rules, more, more_plans, more_now)
  shorter = outcomes_at(rules, fewer, fewer_plans, fewer_now)
  streaks.a_resubmission_is_never_lighter(rules, longer, shorter, added)
  levels.switching_follows_the_table(rules, longer)
  levels.switching_follows_the_table(rules, shorter)
}

// Under any rules, a correction that finds a defect doesn't lighten the level in force.
pub proof fn a_defect_never_lightens(rules: Rules, supply: Supply, old_plans: [Plan], now: Size) {
  require supply.events.get(now) is some(event) and event.action is :corrected(_, _, :wet | :warped)
  claim level_at(rules, supply, old_plans, now + 1).strictness
    >= level_at(rules, supply, old_plans, now).strictness

  prove every number in 0..outcomes_at(rules, supply, old_plans, now).size {
    is_as_bad(
      outcome_at(rules, supply, old_plans, now + 1, number),
      outcome_at(rules, supply, old_plans, now, number),
    )
  } by {
    if supply.deliveries.get(number) is some(delivery) {
      plan =
        old_plans.get(number) else rules.plan(level_at(rules, supply, old_plans, delivery.began))
      after = latest_grades(supply.events.first_items(now + 1), number)
      before = latest_grades(supply.events.first_items(now), number)
      verdict_is_no_better(plan, after, plan, before)
    }
  }

  level_is_no_lighter(
    rules,
    outcomes_at(rules, supply, old_plans, now + 1),
    outcomes_at(rules, supply, old_plans, now),
  )
}

// Worse boards can put later loads under other plans, and so change their verdicts too. That never
// ends in lighter inspection, unless a stricter plan allows more defects (see README.md), or
// the old record gives the worse timber an easier plan.
pub proof fn worse_boards_never_lighten(
  rules: Rules,
  worse: Supply,
  better: Supply,
  worse_plans: [Plan],
  better_plans: [Plan],
  now: Size,
) {
  require rules.light.defects_allowed
    >= rules.normal.defects_allowed
    >= rules.strict.defects_allowed
  require worse.deliveries == better.deliveries
    and has_no_better_boards(worse.events, better.events)
  require worse_plans.size == better_plans.size and every number, plan in worse_plans {
    plan.sample_size >= better_plans[number].sample_size
      and plan.defects_allowed <= better_plans[number].defects_allowed
  }

  claim level_at(rules, worse, worse_plans, now).strictness
    >= level_at(rules, better, better_plans, now).strictness
  decreases now

  prove every number in 0..outcomes_at(rules, worse, worse_plans, now).size {
    is_as_bad(
      outcome_at(rules, worse, worse_plans, now, number),
      outcome_at(rules, better, better_plans, now, number),
    )
  } by {
    if worse.deliveries.get(number) is some(delivery) and delivery.began < now {
      worse_boards_never_lighten(rules, worse, better, worse_plans, better_plans, delivery.began)
      grades_are_no_better(worse.events.first_items(now), better.events.first_items(now), number)
      verdict_is_no_better(
        worse_plans.get(number)
          else rules.plan(level_at(rules, worse, worse_plans, delivery.began)),
        latest_grades(worse.events.first_items(now), number),
        better_plans.get(number)
          else rules.plan(level_at(rules, better, better_plans, delivery.began)),
        latest_grades(better.events.first_items(now), number),
      )
    }
  }

  level_is_no_lighter(
    rules,
    outcomes_at(rules, worse, worse_plans, now),
    outcomes_at(rules, better, better_plans, now),
  )
}

// The same things happen in the same order, but more of the boards may have defects.
spec fn has_no_better_boards(worse: [Event], better: [Event]) -> Bool {
  worse.size == better.size and every at, event in worse {
    event.delivery == better[at].delivery and match (event.action, better[at].action) {
      (:began, :began) | (:withdrawn, :withdrawn) => true
      (:measured(_, grades), :measured(_, others)) => has_every_defect(grades, others)
      (:corrected(index, _, grade), :corrected(other_index, _, other)) =>
        index == other_index and (grade != :sound or other == :sound)
      else => false
    }
  }
}

spec fn has_every_defect(worse: [Grade], better: [Grade]) -> Bool {
  worse.size == better.size and every at, grade in worse { grade != :sound or better[at] == :sound }
}

proof fn grades_are_no_better(worse: [Event], better: [Event], number: Int) {
  require has_no_better_boards(worse, better)
  claim has_every_defect(latest_grades(worse, number), latest_grades(better, number))

  if worse.size > 0 {
    grades_are_no_better(worse[..worse.size - 1], better[..worse.size - 1], number)
  }
}

proof fn verdict_is_no_better(harder: Plan, worse: [Grade], easier: Plan, better: [Grade]) {
  require harder.sample_size >= easier.sample_size, harder.defects_allowed <= easier.defects_allowed
  require has_every_defect(worse, better)
  claim if verdict_by(harder, worse) == :accepted { verdict_by(easier, better) == :accepted }
  claim if verdict_by(easier, better) == :rejected { verdict_by(harder, worse) == :rejected }
}

proof fn level_is_no_lighter(rules: Rules, worse: [Outcome], better: [Outcome]) {
  require streaks.is_no_better(worse, better)
  claim level_after(rules, worse).strictness >= level_after(rules, better).strictness

  streaks.worse_is_never_lighter(rules, worse, better)
  levels.switching_follows_the_table(rules, worse)
  levels.switching_follows_the_table(rules, better)
}
