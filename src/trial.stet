// The trial that an excerpt has to pass, to be shown as the history of a difference.
import ./comparison { Comparison, Sizes }
import ./excerpt { Excerpt }
import ./ledger { Verdict }
import ./replay { Finding }
import ./rules { Rules }
import ./switching { Track }

// The excerpt mustn't mislead about any of its deliveries, and replayed alone, it has to end in the
// difference's two sizes.
pub fn passes(rules: Rules, whole: Comparison, part: Excerpt, sizes: Sizes) -> Bool {
  if lacks_a_withdrawal(whole, part) or counts_a_resubmitted_load(whole, part) { return false }
  if is_hopeless(rules, whole, part, sizes.by_rules) { return false }  // This is only for speed.

  by_record = replay.by_old_record(part.supply)
  if by_record.next_sample_size != sizes.by_record { return false }
  if misjudges_a_load(part, by_record.findings, whole.by_record.findings) { return false }

  by_rules = replay.by_rules(rules, part.supply, replay.early_plans(part.supply, by_record))
  if by_rules.next_sample_size != sizes.by_rules { return false }
  not misjudges_a_load(part, by_rules.findings, whole.by_rules.findings)
}

// A delivery that had been withdrawn can't be shown as if it stood, even if it was never measured.
fn lacks_a_withdrawal(whole: Comparison, part: Excerpt) -> Bool {
  part.numbers.any((original, here) => {
    whole.supply.deliveries[original].was_withdrawn_before(part.end)
      and part.supply.deliveries[here].withdrawn is none
  })
}

// Leaving a resubmission out would let its load's first delivery add to a streak.
fn counts_a_resubmitted_load(whole: Comparison, part: Excerpt) -> Bool {
  part.numbers.any((original, here) => {
    whole.supply.load_was_resubmitted_before(original, part.end)
      and not part.supply.load_was_resubmitted_before(here, part.supply.events.size)
      and real_verdict(whole, original, part.end) == :accepted
  })
}

// Leaving lines out can put a delivery under another plan, or lose a correction to it, and so
// change its verdict. Such a history would blame something that never happened, or had been put
// right.
fn misjudges_a_load(part: Excerpt, alone: [Finding], real: [Finding]) -> Bool {
  part.numbers.any((original, here) => {
    if part.supply.deliveries[here].measured is none { return false }
    alone[here].first_verdict != real[original].first_verdict
      or alone[here].verdict != real[original].verdict_before(part.end)
  })
}

// The new verdict that stood in the whole supply before the event `end`.
fn real_verdict(whole: Comparison, number: Size, end: Size) -> Verdict {
  delivery = whole.supply.deliveries[number]
  is_judged = (delivery.measured else end) < end or delivery.was_withdrawn_before(end)
  if is_judged { whole.by_rules.findings[number].verdict_before(end) } else { :undecided }
}

// The old record is slow, so this foresees most failures under the new rules before that's asked.
// It adds no condition: whatever it rules out would fail the last two in `passes`.
fn is_hopeless(rules: Rules, whole: Comparison, part: Excerpt, new_size: Int) -> Bool {
  // If no load is misjudged, the real verdicts give the size, with no need for plans or boards.
  var track = Track.new(rules)
  for original, here in part.numbers {
    is_resubmission = part.supply.deliveries[here].resubmits is not none
    was_resubmitted = part.supply.was_resubmitted_before(here, part.supply.events.size)
    verdict = real_verdict(whole, original, part.end)
    track.record(here, verdict.outcome(is_resubmission, was_resubmitted))
  }

  if rules.plan(track.standing().level).sample_size != new_size { return true }

  // Unless one is early, the loads can be judged without the old record's plans.
  if not part.supply.deliveries.is_empty() and part.supply.is_early(0) { return false }
  by_rules = replay.by_rules(rules, part.supply, [])
  misjudges_a_load(part, by_rules.findings, whole.by_rules.findings)
}
