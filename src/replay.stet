// Replays a supply's events through the supplied rules, or through the old Python record.
import ./ledger { Ledger, Verdict, verdict_by }
import ./old_record { OldRecord, Record }
import ./proofs/hindsight {
  is_resubmission, is_withdrawn_by, latest_grades, level_at, outcome_at, outcomes_at, verdict_at,
  was_resubmitted_by,
}
import ./proofs/levels
import ./rules { Level, Plan, Rules }
import ./supply { Supply }
import ./switching { Goal }

// What one system made of one delivery.
pub data Finding {
  sample_size: Int,                     // what it asked for when sampling began
  first_verdict: Verdict = :undecided,  // before any correction
  verdict: Verdict = :undecided,
  revisions: List<Revision> = [],
}

// The verdict just after a correction or a withdrawal, which is at `position` in the supply's
// events.
pub data Revision { position: Size, verdict: Verdict }

pub data RulesReplay {
  findings: List<Finding>,
  levels: List<Level>,  // the level in force before each event, and then after the last
  next_level: Level,
  next_sample_size: Int,
  goal: Goal?,
}

pub data RecordReplay { findings: List<Finding>, next_sample_size: Int, midway: SizeAt? }

// What the first delivery to begin at that instant would be asked for.
pub data SizeAt { instant: Moment, sample_size: Int }

fn Finding.decide(edit self, verdict: Verdict) {
  @first_verdict = verdict
  @verdict = verdict
}

fn Finding.revise(edit self, position: Size, verdict: Verdict) {
  @revisions.push(Revision { position, verdict })
  @verdict = verdict
}

// For a delivery that had been measured or withdrawn before the event `end`, the verdict that stood
// by then.
pub fn Finding.verdict_before(self, end: Size) -> Verdict {
  @revisions.last_where(revision => revision.position < end)?.verdict else @first_verdict
}

// Judges the early deliveries by `old_plans`.
pub fn by_rules(rules: Rules, supply: Supply, old_plans: [Plan]) -> RulesReplay {
  // Every delivery has a finding, and each finding and the next level are what the rules give.
  claim result.findings.size == supply.deliveries.size
  claim every number, finding in result.findings {
    is_finding_at(rules, supply, old_plans, supply.events.size, number, finding)
  }

  claim result.next_level == level_at(rules, supply, old_plans, supply.events.size)
  claim result.next_sample_size == rules.plan(result.next_level).sample_size

  // Nothing in the rules has any bearing on an early delivery's verdict.
  claim every number, finding in result.findings {
    if old_plans.get(number) is some(plan) {
      finding.verdict
        == if supply.deliveries[number].withdrawn is none {
          verdict_by(plan, latest_grades(supply.events, number))
        } else {
          :withdrawn
        }
    }
  }

  // Just the deliveries that have a withdrawal end as withdrawn.
  claim every number, finding in result.findings {
    (finding.verdict == :withdrawn) == (supply.deliveries[number].withdrawn is not none)
  }

  // Each level comes from the events before it alone.
  claim result.levels.size == supply.events.size + 1
  claim every now, level in result.levels { level == level_at(rules, supply, old_plans, now) }

  claim (result.goal is none) == (result.next_level == :light)
  claim if result.goal is some(next) {
    levels.is_exact(rules, outcomes_at(rules, supply, old_plans, supply.events.size), next)
  }

  // No load is shown as accepted on fewer boards than the sample size that's shown beside it,
  // which for an early delivery is the old size.
  claim every number, finding in result.findings {
    if finding.verdict == :accepted {
      latest_grades(supply.events, number).size
        >= (old_plans.get(number)?.sample_size else finding.sample_size)
    }
  }

  var book = Ledger.new(rules), findings = List<Finding>(), past_levels = List<Level>()
  for now in 0..supply.events.size {
    // The ledger and the findings are up to date.
    invariant is_replayed_to(rules, supply, old_plans, now, book, findings)

    // So are the levels.
    invariant past_levels.size == now
      and every at, level in past_levels { level == level_at(rules, supply, old_plans, at) }

    proof ledger_has_the_level(rules, supply, old_plans, now, book)
    past_levels.push(book.level())
    tell_ledger(edit book, edit findings, supply, old_plans, now)
  }

  proof ledger_has_the_level(rules, supply, old_plans, supply.events.size, book)
  proof levels.goal_is_exact(rules, book.track.outcomes)
  past_levels.push(book.level())
  RulesReplay {
    findings,
    levels: past_levels,
    next_level: book.level(),
    next_sample_size: rules.plan(book.level()).sample_size,
    goal: book.track.standing().goal(rules),
  }
}

// Tells the ledger of the event at `now`, and notes what it makes of that delivery.
fn tell_ledger(
  edit book: Ledger,
  edit findings: List<Finding>,
  supply: Supply,
  old_plans: [Plan],
  now: Size,
) {
  require now < supply.events.size
  proved require is_replayed_to(book.track.rules, supply, old_plans, now, book, findings)
  claim is_replayed_to(old book.track.rules, supply, old_plans, now + 1, book, findings)

  proof ledger_has_the_level(book.track.rules, supply, old_plans, now, book)
  proof when_a_load_counts_as_resubmitted(supply, now)
  delivery = supply.events[now].delivery
  first_delivery = supply.deliveries[delivery].first_delivery
  match supply.events[now].action {
    :began => {
      findings.push(Finding { sample_size: book.track.rules.plan(book.level()).sample_size })
      resubmits = supply.deliveries[delivery].resubmits
      _ = book.begin(is_resubmission: resubmits is not none, old_plan: old_plans.get(delivery))
      if first_delivery is some(first) { book.set_resubmitted(first, true) }
    }
    :measured(_, grades) => {
      book.measure(delivery, grades)
      findings[delivery].decide(book.verdict(delivery))
    }
    :corrected(index, _, grade) => {
      book.correct(delivery, index, grade)
      findings[delivery].revise(now, book.verdict(delivery))
    }
    :withdrawn => {
      book.withdraw(delivery)
      if first_delivery is some(first) {
        book.set_resubmitted(first, supply.was_resubmitted_before(first, now + 1))
      }

      findings[delivery].revise(now, book.verdict(delivery))
    }
  }

  // These two steps make the proof several times as quick.
  prove is_ledger_at(book.track.rules, supply, old_plans, now + 1, book)
  prove findings[delivery].verdict
    == verdict_at(book.track.rules, supply, old_plans, now + 1, delivery)
}

// The ledger and the findings are just what the first `now` events give.
spec fn is_replayed_to(
  rules: Rules,
  supply: Supply,
  old_plans: [Plan],
  now: Size,
  book: Ledger,
  findings: [Finding],
) -> Bool {
  is_ledger_at(rules, supply, old_plans, now, book)
    and findings.size == book.inspections.size
    and every number, finding in findings {
      is_finding_at(rules, supply, old_plans, now, number, finding)
    }
}

// The size is from when sampling began, the first verdict from just after the measurement, and the
// verdict from after the first `now` events.
spec fn is_finding_at(
  rules: Rules,
  supply: Supply,
  old_plans: [Plan],
  now: Size,
  number: Int,
  finding: Finding,
) -> Bool {
  delivery = supply.deliveries.get(number) else return false
  finding.sample_size == rules.plan(level_at(rules, supply, old_plans, delivery.began)).sample_size
    and finding.verdict == verdict_at(rules, supply, old_plans, now, number)
    and finding.first_verdict == match delivery.measured {
      some(measured) if measured < now => verdict_at(rules, supply, old_plans, measured + 1, number)
      else => :undecided
    }
}

// The ledger holds just what the first `now` events have said of each delivery.
spec fn is_ledger_at(
  rules: Rules,
  supply: Supply,
  old_plans: [Plan],
  now: Size,
  book: Ledger,
) -> Bool {
  past = supply.events.first_items(now)
  book.track.rules == rules
    and book.inspections.size == past.count(event => event.action is :began)
    and book.inspections.size <= supply.deliveries.size
    and every number, delivery in supply.deliveries {
      (number < book.inspections.size) == (delivery.began < now)
    }
    and every number, inspection in book.inspections {
      level = level_at(rules, supply, old_plans, supply.deliveries[number].began)
      inspection.plan == (old_plans.get(number) else rules.plan(level))
        and inspection.is_resubmission == is_resubmission(supply, number)
        and inspection.was_resubmitted == was_resubmitted_by(supply, now, number)
        and inspection.is_withdrawn == is_withdrawn_by(supply, now, number)
        and inspection.grades == latest_grades(past, number)
    }
}

proof fn ledger_has_the_level(
  rules: Rules,
  supply: Supply,
  old_plans: [Plan],
  now: Size,
  book: Ledger,
) {
  require is_ledger_at(rules, supply, old_plans, now, book)
  claim book.track.outcomes == outcomes_at(rules, supply, old_plans, now)
  claim book.level() == level_at(rules, supply, old_plans, now)

  prove every number, outcome in book.track.outcomes {
    outcome == outcome_at(rules, supply, old_plans, now, number)
  }

  levels.switching_follows_the_table(rules, book.track.outcomes)
}

// Only a resubmission's beginning or its withdrawal changes whether its load counts as resubmitted.
proof fn when_a_load_counts_as_resubmitted(supply: Supply, now: Size) {
  require now < supply.events.size

  spec event = supply.events[now]
  spec first = supply.deliveries[event.delivery].first_delivery
  claim every number: Int {
    match event.action {
      :began if first == number => was_resubmitted_by(supply, now + 1, number)
      :withdrawn if first == number => true
      else => was_resubmitted_by(supply, now + 1, number) == was_resubmitted_by(supply, now, number)
    }
  }
}

// The old record can't be asked about its past, so this can stop on the way to ask for its size.
pub fn by_old_record(supply: Supply, stop_at: Moment? = none) -> RecordReplay {
  // It's told of one thing for each event but the withdrawals.
  claim Record.open_lot.calls.size + Record.enter_results.calls.size + Record.amend.calls.size
    == supply.events.count(event => event.action is not :withdrawn)
  claim result.midway?.instant == stop_at

  var record = Record.open(), findings = List<Finding>(), midway: SizeAt? = none, told: Size = 0
  if stop_at is some(instant) {
    told = supply.position_of(instant)
    tell_record(edit record, edit findings, supply, 0, told)
    midway = SizeAt { instant, sample_size: record.sample_size(supply.mill, supply.species) }
  }

  tell_record(edit record, edit findings, supply, told, supply.events.size)
  next_sample_size = record.sample_size(supply.mill, supply.species)
  RecordReplay { findings, next_sample_size, midway }
}

// Tells the old record of the events from `start` up to `end`.
fn tell_record(
  edit record: Record,
  edit findings: List<Finding>,
  supply: Supply,
  start: Size,
  end: Size,
) {
  for now in start..end {
    event = supply.events[now]
    lot = event.delivery
    match event.action {
      :began => {
        findings.push(Finding { sample_size: record.sample_size(supply.mill, supply.species) })
        record.open_lot(lot, supply.mill, supply.species)
      }
      :measured(boards, _) => findings[lot].decide(verdict_of(record.enter_results(lot, boards)))
      :corrected(index, board, _) => {
        findings[lot].revise(now, verdict_of(record.amend(lot, index, board)))
      }
      :withdrawn => {}  // The old record can't withdraw a lot.
    }
  }
}

// The plan that the old record had for each early delivery, when its sampling began.
pub fn early_plans(supply: Supply, by_record: RecordReplay) -> List<Plan> {
  claim are_early_plans(supply, by_record, result)

  var plans = List<Plan>()
  for delivery in 0..supply.deliveries.size {
    if not supply.is_early(delivery) { break }
    sample_size = by_record.findings[delivery].sample_size
    plans.push(Plan { sample_size, defects_allowed: OldRecord.defects_allowed(sample_size) })
  }

  plans
}

// Just the deliveries that began before the takeover have a plan, and it's of their old size.
pub spec fn are_early_plans(supply: Supply, by_record: RecordReplay, plans: [Plan]) -> Bool {
  plans.size <= supply.deliveries.size and every number, delivery in supply.deliveries {
    if supply.takeover is some(takeover) and supply.events[delivery.began].at < takeover {
      plans.get(number) is some(plan)
        and by_record.findings.get(number)?.sample_size == plan.sample_size
    } else {
      number >= plans.size
    }
  }
}

fn verdict_of(is_accepted: Bool) -> Verdict {
  if is_accepted { :accepted } else { :rejected }
}
