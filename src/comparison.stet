// Sets the two replays of a supply side by side.
import ./proofs/hindsight { level_at }
import ./replay { RecordReplay, RulesReplay }
import ./rules { Level, Plan, Rules }
import ./supply { Supply }

pub data Comparison {
  supply: Supply,
  by_record: RecordReplay,
  old_plans: List<Plan>,  // for the early deliveries
  by_rules: RulesReplay,
  takeover: TakeoverResult?,
}

// What the first delivery to begin at the instant of the takeover would get.
pub data TakeoverResult { at: Moment, level: Level, sizes: Sizes }

pub data Sizes { by_record: Int, by_rules: Int }

pub fn Comparison.new(rules: Rules, take supply: Supply) -> Comparison {
  claim identical(result.supply, old supply)
  claim result.by_rules == replay.by_rules(rules, old supply, result.old_plans)
  claim replay.are_early_plans(old supply, result.by_record, result.old_plans)

  // Each takeover has a result, whose level and new size come from the events before it alone.
  claim result.takeover?.at == (old supply).takeover
  claim if result.takeover is some(takeover) {
    position = (old supply).position_of(takeover.at)
    takeover.level == level_at(rules, old supply, result.old_plans, position)
      and takeover.sizes.by_rules == rules.plan(takeover.level).sample_size
  }

  by_record = replay.by_old_record(supply, stop_at: supply.takeover)
  old_plans = replay.early_plans(supply, by_record)
  by_rules = replay.by_rules(rules, supply, old_plans)
  takeover = by_record.midway.map(asked => {
    level = by_rules.levels[supply.position_of(asked.instant)]
    sizes = Sizes { by_record: asked.sample_size, by_rules: rules.plan(level).sample_size }
    TakeoverResult { at: asked.instant, level, sizes }
  })

  Comparison { supply, by_record, old_plans, by_rules, takeover }
}

// How many deliveries are early. They're the first ones.
pub fn Comparison.early_count(self) -> Size { @old_plans.size }

// The old record's next size, if the next delivery may still be early and the new size is too small
// for that.
pub fn Comparison.size_until_takeover(self) -> Int? {
  // Whenever the next delivery begins, enough boards are asked for.
  claim every began: Moment {
    if @supply.has_nothing_after(began) and @supply.takeover is some(at) and began < at {
      @by_record.next_sample_size <= (result else @by_rules.next_sample_size)
    }
  }

  takeover = try @supply.takeover
  if @supply.events.last() is some(last) and takeover <= last.at { return none }
  if @by_record.next_sample_size <= @by_rules.next_sample_size { return none }
  @by_record.next_sample_size
}

// The sample sizes for each delivery, and then for the one that comes next.
pub fn Comparison.sizes(self) -> List<Sizes> {
  spec next = @supply.deliveries.size
  claim result.size == next + 1
  claim every at in 0..next {
    result[at].by_record == @by_record.findings.get(at)?.sample_size
      and result[at].by_rules == @by_rules.findings.get(at)?.sample_size
  }

  claim result[next].by_record == @by_record.next_sample_size
    and result[next].by_rules == @by_rules.next_sample_size

  past = List.filled_by(@supply.deliveries.size, at => Sizes {
    by_record: @by_record.findings[at].sample_size,
    by_rules: @by_rules.findings[at].sample_size,
  })

  past + [Sizes { by_record: @by_record.next_sample_size, by_rules: @by_rules.next_sample_size }]
}

// A run of deliveries whose sample sizes differ in the same way.
pub data Difference { first: Size, last: Size, sizes: Sizes }

pub fn differences(all_sizes: [Sizes]) -> List<Difference> {
  // None is missed.
  claim every at, sizes in all_sizes {
    sizes.by_record == sizes.by_rules or any run in result { run.first <= at <= run.last }
  }

  // None is made up.
  claim every run in result { is_real(run, all_sizes) }

  // None is counted twice, and no run is cut in two.
  claim every later in 1..result.size { is_apart(result[later - 1], result[later]) }

  var runs = List<Difference>()
  for at, sizes in all_sizes {
    if sizes.by_record == sizes.by_rules { continue }
    if runs.last() is some(run) and run.last + 1 == at and run.sizes == sizes {
      runs[runs.size - 1].last = at
    } else {
      runs.push(Difference { first: at, last: at, sizes })
    }
  }

  runs
}

spec fn is_real(run: Difference, all_sizes: [Sizes]) -> Bool {
  run.first <= run.last < all_sizes.size
    and run.sizes.by_record != run.sizes.by_rules
    and every at in run.first..=run.last { all_sizes[at] == run.sizes }
}

spec fn is_apart(run: Difference, next: Difference) -> Bool {
  run.last < next.first and (run.last + 1 < next.first or run.sizes != next.sizes)
}

test "neighbours that differ in the same way make one run" {
  same = Sizes { by_record: 8, by_rules: 8 }
  lighter = Sizes { by_record: 5, by_rules: 8 }
  stricter = Sizes { by_record: 13, by_rules: 8 }
  runs = differences([lighter, lighter, stricter, same, stricter])
  expect runs.map(run => "{run.first}-{run.last}") == ["0-1", "2-2", "4-4"]
}
