// How far the real main searches for shortest histories, and how much work that takes.
import server/scenarios { CommandResult }
import ./command { run_timber }
import ./helpers {
  correction_line, delivery_line, ekhult_pine, example_rules, good_loads, november, plain_loads,
  rules_allowing, takeover_line,
}
import ./old_record { OldRecord }
import ./rules { Plan, Rules }

test "a search that was cut short says so" with scenarios {
  lines =
    plain_loads([1, 1, 1, 2]) + [delivery_line("d4", 8, resubmits: "d3")] + good_loads(4, first: 5)
  expect run_timber(lines).stdout.contains("The shortest history has 6 lines:")
  expect run_timber(lines, tries: 7).stdout.contains(
    "The shortest history found has 6 lines (searched fully: the last 3 of 9 earlier lines):"
  )
}

test "a search that was cut short shows the history that it had found" with scenarios {
  lines = [
    ekhult_pine("G1", november(1, 8), boards: 13),
    ekhult_pine("G2", november(2, 8), boards: 13),
    ekhult_pine("G3", november(3, 8), boards: 13),
    ekhult_pine("A", november(4, 8), wet: 2, boards: 13),
    ekhult_pine("Ab", november(5, 8), boards: 13, resubmits: "A"),
  ] + List.filled_by(4, at => ekhult_pine("H{at + 1}", november(6 + at, 8), boards: 13))
  stdout = """
    Ekhult, pine: 9 deliveries
      Next delivery: normal inspection, 8 boards (old record: 5)
      Every sample size and verdict so far is the same.

      Old size 5, new size 8, for the next delivery.
      The shortest history found has 6 lines (searched fully: the last 3 of 9 earlier lines):
        line 4  2026-11-04 09:00 UTC  A              rejected
        line 5  2026-11-05 09:00 UTC  Ab (A sorted)  accepted
        line 6  2026-11-06 09:00 UTC  H1             accepted
        line 7  2026-11-07 09:00 UTC  H2             accepted
        line 8  2026-11-08 09:00 UTC  H3             accepted
        line 9  2026-11-09 09:00 UTC  H4             accepted

    Sample sizes differ for 0 of 9 deliveries, and for 1 still to come.

    """
  expect run_timber(lines, tries: 7) == CommandResult { exit_code: 1, stdout }
}

fn twelve_for_light() -> Rules {
  light = Plan { sample_size: 4, defects_allowed: 1 }
  Rules { ..example_rules(), light, accepted_for_light: 12 }
}

test "by default, every smaller choice among 12 earlier lines is tried" with scenarios {
  // Only all 12 loads together earn light inspection, so no choice can be skipped.
  supplied = twelve_for_light()
  lines = good_loads(12)
  expect run_timber(lines, supplied).stdout.contains("The shortest history has 12 lines:")

  // There are 4,094 smaller choices, besides the empty one. Leaving out even one has to be said.
  expect run_timber(lines, supplied, tries: 4094).stdout.contains("The shortest history has")
  expect run_timber(lines, supplied, tries: 4093).stdout.contains(
    "The shortest history found has 12 lines (searched fully: the last 11 of 12 earlier lines):"
  )
}

test "under a takeover, the old record isn't asked about choices that the rules exclude"
    with scenarios {
  // None of the 4,094 smaller choices has the 12 good loads that light inspection takes.
  supplied = twelve_for_light()
  lines = good_loads(12) + [takeover_line(99)]
  expect run_timber(lines, supplied).stdout.contains("The shortest history has 12 lines:")
  expect OldRecord.open_lot.calls.size < 500
}

// How many loads the command replays through the old record, if `count` more follow `start`. Each
// has this many boards, and the first ones of every 40 have these numbers of wet boards.
fn loads_replayed(supplied: Rules, start: [Text], count: Size, boards: Size, wet: [Int]) -> Int {
  rest = List.filled_by(
    count,
    at => delivery_line("r{at}", 100 + 2 * at, wet.get(at % 40) else 0, boards),
  )
  before = OldRecord.open_lot.calls.size
  expect run_timber(start + rest, supplied, tries: 0).exit_code == 1
  OldRecord.open_lot.calls.size - before
}

test "a cause from long ago isn't searched for afresh at each difference" with scenarios {
  set_time_limit(120s)

  // A correction leads to strict inspection, which samples of eight boards can never end.
  start = good_loads(1)
    + [correction_line("d0", 2, 2, :wet), delivery_line("d2", 4, wet: 2)]
    + plain_loads([0, 0, 0, 0], boards: 8, first: 3)
  supplied = example_rules()
  expect loads_replayed(supplied, start, 800, 8, [2])
    < 6 * loads_replayed(supplied, start, 200, 8, [2])
}

test "the search grows with the history, whichever level the rules keep a mill at" with scenarios {
  set_time_limit(120s)

  // The start decides the level. No later sample is enough for a verdict, except in the old record.
  start = each(good_loads(5), plain_loads([3, 3]))
  wet: List<Int> = each([2], [2, 2])
  supplied = rules_allowing(2)
  expect loads_replayed(supplied, start, 800, 3, wet)
    < 6 * loads_replayed(supplied, start, 200, 3, wet)
}
