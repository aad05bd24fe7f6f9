// What the rules make of a supply at each point of its history, worked out by looking back at the
// events, with no ledger. `now` is how many of the events have happened, and `old_plans` are the
// old record's plans for the early deliveries, which are the first ones. None of this runs.
import ../ledger { Verdict, verdict_by }
import ../old_record { Grade }
import ../rules { Level, Plan, Rules }
import ../supply { Event, Supply }
import ../switching { Outcome }
import ./levels { level_after }

// The level follows from the latest verdicts of the deliveries that have begun.
pub spec fn level_at(rules: Rules, supply: Supply, old_plans: [Plan], now: Size) -> Level {
  decreases (now, 3)

  level_after(rules, outcomes_at(rules, supply, old_plans, now))
}

pub spec fn outcomes_at(rules: Rules, supply: Supply, old_plans: [Plan], now: Size) -> [Outcome] {
  decreases (now, 2)

  begun = supply.events.first_items(now).count(event => event.action is :began)
  range_list(0, begun).map(number => outcome_at(rules, supply, old_plans, now, number))
}

// Only a load that wasn't resubmitted can count toward a good run.
pub spec fn outcome_at(
  rules: Rules,
  supply: Supply,
  old_plans: [Plan],
  now: Size,
  number: Int,
) -> Outcome {
  decreases (now, 1)

  is_again = is_resubmission(supply, number)
  match verdict_at(rules, supply, old_plans, now, number) {
    :accepted if is_again => :accepted_resubmission
    :accepted => if was_resubmitted_by(supply, now, number) {
      :accepted_then_resubmitted
    } else {
      :accepted
    }
    :rejected => :rejected
    :withdrawn => :withdrawn
    :undecided => if is_again { :undecided_resubmission } else { :undecided }
  }
}

pub spec fn is_resubmission(supply: Supply, number: Int) -> Bool {
  supply.deliveries.get(number)?.resubmits is not none
}

pub spec fn is_withdrawn_by(supply: Supply, now: Size, number: Int) -> Bool {
  supply.deliveries.get(number)?.withdrawn is some(position) and position < now
}

// A load's first delivery counts as resubmitted while any resubmission of that load stands.
pub spec fn was_resubmitted_by(supply: Supply, now: Size, number: Int) -> Bool {
  any at, later in supply.deliveries {
    later.first_delivery == number and later.began < now and not is_withdrawn_by(supply, now, at)
  }
}

// A delivery's latest grades are judged by the plan in force when its sampling began.
pub spec fn verdict_at(
  rules: Rules,
  supply: Supply,
  old_plans: [Plan],
  now: Size,
  number: Int,
) -> Verdict {
  decreases (now, 0)

  began = supply.deliveries.get(number)?.began else now
  if began >= now { return :undecided }
  if is_withdrawn_by(supply, now, number) { return :withdrawn }
  plan = old_plans.get(number) else rules.plan(level_at(rules, supply, old_plans, began))
  verdict_by(plan, latest_grades(supply.events.first_items(now), number))
}

pub spec fn latest_grades(events: [Event], number: Int) -> [Grade] {
  last = events.last() else return []
  before = latest_grades(events[..events.size - 1], number)
  if last.delivery != number { return before }
  match last.action {
    :began => []
    :withdrawn => before
    :measured(_, grades) => grades
    :corrected(index, _, grade) => if index < before.size {
      before.with_item_at(index, grade)
    } else {
      before
    }
  }
}
