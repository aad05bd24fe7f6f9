import ./helpers {
  correction_line, delivery_line, example_rules, graded_line, only_supply, plain_loads, sample,
  withdrawal_line,
}
import ./old_record { Grade }
import ./rules { Plan }

// The old and the new sample size for the delivery after these lines.
fn next_sizes(lines: [Text]) -> (Int, Int) {
  supply = only_supply(lines)
  (by_old_record(supply).next_sample_size, by_rules(example_rules(), supply, []).next_sample_size)
}

type Few = Int where 0 <= it <= 3

test "under matching rules, the two agree on plain runs and rejections" (runs: List<(Few, Few)>) {
  wet_counts = [0] + runs.flat_map(((a, b)) => List.filled(a * b + a, 1) + [2])
  supply = only_supply(plain_loads(wet_counts))
  (new, by_record) = (by_rules(example_rules(), supply, []), by_old_record(supply))
  expect new.findings == by_record.findings and new.next_sample_size == by_record.next_sample_size
}

test "only the old record counts a resubmitted load" {
  resubmission = delivery_line("again", 20, resubmits: "d0")
  expect next_sizes(plain_loads([2, 0, 0, 0, 0]) + [resubmission]) == (5, 8)
}

test "a rejected load that's resubmitted doesn't count, even if a correction clears it" {
  resubmission = delivery_line("again", 20, resubmits: "d0")
  cleared = correction_line("d0", each(18, 22), 1, :sound)
  lines = plain_loads([2, 0, 0, 0, 0]) + [resubmission, cleared]
  expect next_sizes(lines) == (5, 8)
  expect next_sizes(lines + [delivery_line("fifth", 24)]) == (5, 5)
}

test "nor does a resubmitted load count if only the old record rejected it" {
  supplied = Rules { ..example_rules(), normal: Plan { sample_size: 8, defects_allowed: 2 } }
  lines = plain_loads([2, 0, 0, 0, 0])
  expect by_rules(supplied, only_supply(lines), []).next_level == :light
  expect by_rules(
    supplied,
    only_supply(lines + [delivery_line("again", 20, resubmits: "d0")]),
    [],
  ).next_level == :normal
}

test "only the new rules follow a correction, in both directions" {
  expect next_sizes(plain_loads([0, 0, 1, 0, 0]) + [correction_line("d2", 20, 2, :wet)]) == (5, 8)
  expect next_sizes(plain_loads([2, 2]) + [correction_line("d1", 20, 2, :sound)]) == (13, 8)
}

test "only the old record changes a delivery's plan during its sampling" {
  // Board 1 is wet and board 8 warped, so the load passes a light inspection and fails a normal
  // one.
  slow = graded_line("slow", 11, sample(7, wet: 1) + [Grade.warped], lasts: 5)
  supply = only_supply(plain_loads([0, 0, 0, 0]) + [delivery_line("fifth", 10, lasts: 2), slow])
  expect by_old_record(supply).findings[5].verdict == :accepted
  expect by_rules(example_rules(), supply, []).findings[5].verdict == :rejected
}

test "light inspection outlasts any number of samples that are too small to judge" {
  short = List.filled_by(9, at => delivery_line("s{at}", 20 + 2 * at, wet: 1, boards: 1))
  expect next_sizes(plain_loads([0, 0, 0, 0, 0]) + short) == (5, 5)
}

test "loads accepted while a rejection was pending can spare a mill strict inspection" {
  good = List.filled_by(8, at => delivery_line("g{at}", 4 + 2 * at))
  expect next_sizes(plain_loads([2]) + [delivery_line("slow", 2, wet: 2, lasts: 50)] + good)
    == (8, 5)
}

test "a rejection can end in lighter inspection, if the normal plan allows more defects than light" {
  light = Plan { sample_size: 5, defects_allowed: 0 }
  supplied = Rules { ..example_rules(), light, accepted_for_light: 2 }
  expect by_rules(supplied, only_supply(plain_loads([0, 0, 1, 0])), []).next_level == :normal
  expect by_rules(supplied, only_supply(plain_loads([0, 2, 1, 0])), []).next_level == :light
}

// A rejection, three good loads, these lines and a rejection. That leads to strict inspection
// unless one of the lines takes a place in the window.
fn sizes_around(between: [Text]) -> (Int, Int) {
  next_sizes(plain_loads([2, 0, 0, 0]) + between + [delivery_line("bad", 20, wet: 2)])
}

test "only in the old record can a resubmission push a rejection out of the window" {
  resubmission = delivery_line("x", 10, boards: each(13, 1), resubmits: "d0")
  expect sizes_around([]) == (13, 13)
  expect sizes_around([resubmission]) == (8, 13)
  expect sizes_around([resubmission, delivery_line("y", 12, resubmits: "x")]) == (8, 13)
}

test "a resubmission that's still being sampled takes no place in the window" {
  slow = delivery_line("x", 10, wet: each(0, 2), lasts: 50, resubmits: "d0")
  lines =
    plain_loads([2, 0, 0, 0]) + [slow, delivery_line("bad", 20, wet: 2), delivery_line("next", 22)]
  expect by_rules(example_rules(), only_supply(lines), []).findings[6].sample_size == 13
}

test "a first delivery keeps its place in the window, even if it's undecided or resubmitted" {
  first = delivery_line("x", 10, boards: each(13, 1))
  expect sizes_around([first]) == (8, 8)
  expect sizes_around([first, delivery_line("y", 12, resubmits: "x")]) == (8, 8)
}

test "a correction that clears a resubmission takes its place in the window away" {
  lines = [
    delivery_line("x", 10, wet: 2, resubmits: "d0"),
    correction_line("x", each(12, 30), 1, :sound),
  ]
  expect sizes_around(lines).1 == 13
}

test "a correction that rejects a resubmission gives it a place in the window" {
  lines = [delivery_line("fourth", 8), delivery_line("x", 10, wet: 1, resubmits: "d0")]
  expect sizes_around(lines).1 == 8
  expect sizes_around(lines + [correction_line("x", each(12, 30), 2, :wet)]).1 == 13
}

test "a load that begins just as another is rejected gets the same plan in any order of lines" {
  lines = [delivery_line("a", 0, wet: 2), delivery_line("b", 2, wet: 2), delivery_line("c", 3)]
  supply = each(only_supply(lines), only_supply(lines.reversed()))
  expect by_rules(example_rules(), supply, []).findings[2].sample_size == 13
  expect by_old_record(supply).findings[2].sample_size == 13
}

test "only the new rules follow a withdrawal, in both directions" {
  expect next_sizes(plain_loads([2, 2]) + [withdrawal_line(each("d0", "d1"), 20)]) == (13, 8)
  expect next_sizes(plain_loads([0, 0, 0, 0, 0]) + [withdrawal_line("d2", 20)]) == (5, 8)
  expect sizes_around([delivery_line("x", 10), withdrawal_line("x", each(10, 12, 30))]) == (8, 13)
}

test "a load begun before a withdrawal keeps its plan, and is judged by it" {
  lines = plain_loads([2, 2]) + [delivery_line("short", 4, boards: 8), withdrawal_line("d1", 6)]
  short = by_rules(example_rules(), only_supply(lines), []).findings[2]
  expect (short.sample_size, short.verdict) == (13, :undecided)
}

// The new size after five loads, of which d0 was cleared and then resubmitted as x, and these
// lines.
fn size_after_resubmitting(more: [Text]) -> Int {
  resubmission = [correction_line("d0", 10, 1, :sound), delivery_line("x", 12, resubmits: "d0")]
  next_sizes(plain_loads([2, 0, 0, 0, 0]) + resubmission + more).1
}

test "a load counts again once all its resubmissions are withdrawn, and no sooner" {
  again = delivery_line("y", each(14, 30), resubmits: each("d0", "x"))
  expect size_after_resubmitting([]) == 8
  expect size_after_resubmitting([withdrawal_line("x", each(12, 20))]) == 5
  expect size_after_resubmitting([again, withdrawal_line("x", 20)]) == 8
  expect size_after_resubmitting([again, withdrawal_line("y", 40)]) == 8
  expect size_after_resubmitting([again, withdrawal_line("x", 20), withdrawal_line("y", 40)]) == 5
}

test "a resubmission doesn't count even if the delivery that it names is withdrawn" {
  expect size_after_resubmitting([withdrawal_line("d0", each(11, 20))]) == 8
  expect size_after_resubmitting([withdrawal_line("d0", 20), delivery_line("fifth", 22)]) == 5
}
