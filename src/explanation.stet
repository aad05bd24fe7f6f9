// Explains a difference by the fewest of the recorded lines that produce it.
import ./comparison { Comparison, Difference, Sizes }
import ./ledger { Verdict }
import ./replay { Replay }
import ./rules { Plan, Rules }
import ./shortest
import ./supply { Event, Supply }
import ./switching { Track }

// An entry is a delivery, a correction or a withdrawal, which is to say one line of the history.
pub data Explanation {
  history: Supply,
  original_numbers: List<Size>,  // of its deliveries, in the whole supply
  picks: List<Size>,             // its entries' numbers, in the whole supply
  earlier: Size,                 // how many entries came before the difference
  searched: Size,                // nothing shorter can be made from this many of the latest
}

// `leads` are the picks that explained the supply's last difference, whose cause may still hold.
pub fn explain(
  rules: Rules,
  compared: Comparison,
  difference: Difference,
  tries: Size,
  leads: [Size] = [],
) -> Explanation {
  supply = compared.supply

  // The delivery that's still to come begins after every event.
  end = supply.deliveries.get(difference.first)?.began else supply.events.size
  var entries = List<Size>()
  for position in 0..end {
    if supply.events[position].action is not :measured(_, _) { entries.push(position) }
  }

  found = shortest.find(entries.size, leads, tries, picks => {
    part = Excerpt(supply, picks.map(pick => entries[pick]), end)
    part.explains(rules, compared, difference.sizes)
  })

  best = Excerpt(supply, found.picks.map(pick => entries[pick]), end)
  Explanation {
    history: best.supply,
    original_numbers: best.numbers.keys(),
    picks: found.picks,
    earlier: entries.size,
    searched: found.searched,
  }
}

// Some entries of a supply, as a supply of their own. `numbers` goes from a delivery's number in
// the whole to its number here, and `end` is where in the whole's events it stops.
type Excerpt { supply: Supply, numbers: Map<Size, Size>, end: Size }

// Keeps the entries that start at these positions, as far as they had got before the event `end`.
// A correction, a withdrawal or a resubmission is left out along with the delivery that it refers
// to.
fn Excerpt.new(whole: Supply, entries: [Size], end: Size) -> Excerpt {
  var supply = Supply(whole.mill, whole.species, whole.takeover), numbers = Map<Size, Size>()
  for position in event_positions(whole, entries, end) {
    event = whole.events[position]
    if event.action is :began {
      original = whole.deliveries[event.delivery]
      var resubmits: Size? = none
      if original.resubmits is some(rejected) { resubmits = numbers.get(rejected) else continue }

      numbers[event.delivery] = supply.begin(event.line, event.at, original.id, resubmits)
    } else if numbers.get(event.delivery) is some(delivery) {
      supply.add(Event { ..event, delivery })
    }
  }

  Excerpt { supply, numbers, end }
}

fn event_positions(supply: Supply, entries: [Size], end: Size) -> List<Size> {
  var positions = copy entries
  for position in entries {
    event = supply.events[position]
    measured = supply.deliveries[event.delivery].measured else continue
    if event.action is :began and measured < end { positions.push(measured) }
  }

  positions.sort()
  positions
}

fn Excerpt.explains(self, rules: Rules, whole: Comparison, sizes: Sizes) -> Bool {
  if @lacks_a_withdrawal(whole.supply) { return false }

  // The old record is slow, so most excerpts have to be ruled out before it's asked.
  if @supply.deliveries.is_empty() or not @supply.is_early(0) {
    return @explains_new_size(rules, [], whole, sizes)
      and @reproduces(replay.by_old_record(@supply), whole.by_record, sizes.by_record)
  }

  if @size_by_real_verdicts(rules, whole.by_rules) != sizes.by_rules { return false }
  by_record = replay.by_old_record(@supply)
  @reproduces(by_record, whole.by_record, sizes.by_record)
    and @explains_new_size(rules, replay.early_plans(@supply, by_record), whole, sizes)
}

// A delivery that had been withdrawn can't be shown as if it stood, even if it was never measured.
fn Excerpt.lacks_a_withdrawal(self, whole: Supply) -> Bool {
  @numbers.any((original, here) => {
    whole.deliveries[original].was_withdrawn_before(@end)
      and @supply.deliveries[here].withdrawn is none
  })
}

// The new size that its replay has to end in, if that misjudges no load. This needs no old plans.
fn Excerpt.size_by_real_verdicts(self, rules: Rules, whole: Replay) -> Int {
  var track = Track.new(rules)
  for original, here in @numbers {
    delivery = @supply.deliveries[here]
    verdict: Verdict = if delivery.measured is none and delivery.withdrawn is none {
      :undecided
    } else {
      whole.findings[original].verdict_before(@end)
    }

    came_back = @supply.came_back_before(here, @supply.events.size)
    track.record(here, verdict.outcome(delivery.resubmits is not none, came_back))
  }

  rules.plan(track.standing().level).sample_size
}

fn Excerpt.explains_new_size(
  self,
  rules: Rules,
  old_plans: [Plan],
  whole: Comparison,
  sizes: Sizes,
) -> Bool {
  (by_rules, _) = replay.by_rules(rules, @supply, old_plans)
  @reproduces(by_rules, whole.by_rules, sizes.by_rules)
    and not @counts_a_sorted_load(by_rules, whole.supply)
}

// Leaving entries out can put a delivery under another plan, or lose a correction to it, and so
// change its verdict. Such a history would blame something that never happened, or had been put
// right, so it doesn't count.
fn Excerpt.reproduces(self, alone: Replay, whole: Replay, sample_size: Int) -> Bool {
  alone.next_sample_size == sample_size and @numbers.all((original, here) => {
    if @supply.deliveries[here].measured is none { return true }
    real = whole.findings[original]
    alone.findings[here].first_verdict == real.first_verdict
      and alone.findings[here].verdict == real.verdict_before(@end)
  })
}

// Leaving a resubmission out would let its load's first delivery add to a streak.
fn Excerpt.counts_a_sorted_load(self, alone: Replay, whole: Supply) -> Bool {
  @numbers.any((original, here) => {
    alone.findings[here].verdict == :accepted
      and whole.was_sorted_before(original, @end)
      and not @supply.was_sorted_before(here, @supply.events.size)
  })
}
