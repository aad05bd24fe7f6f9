import random
import ./drawn
import ./helpers {
  correction_line, delivery_line, example_rules, good_loads, graded_line, only_supply, plain_loads,
  sample, takeover_line, withdrawal_line,
}
import ./history
import ./ledger { Verdict }
import ./model
import ./old_record { Grade }
import ./written

fn line_numbers(found: Explanation) -> List<Int> {
  Set.of(found.history.events.map(event => event.line)).keys()
}

// The lines that explain each difference.
fn explanations(lines: [Text], supplied: Rules) -> List<List<Int>> {
  compared = Comparison(supplied, only_supply(lines))
  comparison.differences(compared.sizes())
    .map(difference => line_numbers(explain(supplied, compared, difference, 5000)))
}

test "a resubmitted load comes with the rejected one, and what went before is dropped" {
  lines =
    plain_loads([1, 1, 1, 2]) + [delivery_line("d4", 8, resubmits: "d3")] + good_loads(4, first: 5)
  expect explanations(lines, example_rules()) == [[4, 5, 6, 7, 8, 9]]
}

test "a correction comes with its delivery, and the good loads between are dropped" {
  lines = plain_loads([2, 1, 1, 1, 2]) + [correction_line("d4", 10, 1, :sound)]
  expect explanations(lines, example_rules()) == [[1, 5, 6]]
}

test "a delivery that was still being sampled stays unfinished" {
  lines = good_loads(4)
    + [delivery_line("slow", 8, lasts: 9), delivery_line("a", 10), delivery_line("b", 12)]
  expect explanations(lines, example_rules()) == [[1, 2, 3, 4, 5, 6]]
}

test "a past difference isn't explained by what was measured or corrected after it" {
  lines = [
    delivery_line("a", 0, wet: 2),
    delivery_line("b", 2, wet: 1),
    delivery_line("slow", 4, wet: 2, lasts: 9),
    correction_line("b", 6, 8, :wet),
    delivery_line("c", 8),
  ]
  expect explanations(lines + [correction_line("b", 9, 8, :sound)], example_rules()) == [[1, 2, 4]]

  // A correction at the instant that c begins is in time for its plan.
  expect explanations(lines + [correction_line("b", 8, 8, :sound)], example_rules()) == []
}

test "a different normal plan needs no history" {
  supplied = Rules { ..example_rules(), normal: rules.Plan { sample_size: 9, defects_allowed: 1 } }
  expect explanations([delivery_line("a", 0)], supplied) == [[]]
}

test "samples that were large enough at the time aren't blamed" {
  // Alone, the five light samples would give the same two sizes, by being too small to judge.
  lines = good_loads(5)
    + plain_loads([1, 1, 1, 1, 1], boards: 5, first: 5)
    + [correction_line("d9", 30, 2, :wet)]
  expect explanations(lines, example_rules()) == [[1, 2, 3, 4, 5, 10, 11]]
}

test "a load that the old record accepted isn't blamed as one that it rejected" {
  strict = rules.Plan { sample_size: 12, defects_allowed: 1 }
  supplied = Rules { ..example_rules(), strict, accepted_for_light: 10, rejected_for_strict: 3 }

  // Board 8 is warped, so the old record only accepts this load after the five good ones. Without
  // them, the last three lines would still give the same two sizes.
  borderline = graded_line("a", 10, sample(7, wet: 1) + [Grade.warped])
  lines =
    good_loads(5) + [borderline, delivery_line("b", 12, wet: 2), delivery_line("c", 14, wet: 2)]
  expect explanations(lines, supplied) == [[1, 2, 3, 4, 5], [1, 2, 3, 4, 5, 6, 7, 8]]
}

// Corrections reject y, and z is rejected outright, so only the new rules go to strict inspection.
fn corrected_into_strict() -> List<Text> {
  [
    delivery_line("y", 20),
    delivery_line("z", 22, wet: 2),
    correction_line("y", 24, 1, :wet),
    correction_line("y", 26, 2, :wet),
  ]
}

test "a correction that rejected nothing isn't blamed" {
  // Board 7 is outside x's light sample. Without the five good loads, it would reject x.
  lines = good_loads(5) + [delivery_line("x", 10, wet: 1), correction_line("x", 12, 7, :wet)]
  expect explanations(lines + corrected_into_strict(), example_rules()) == [[8, 9, 10, 11]]
}

test "a correction that was taken back isn't blamed" {
  lines = good_loads(1) + [correction_line("d0", 2, 2, :wet), correction_line("d0", 4, 2, :sound)]
  expect explanations(lines + corrected_into_strict(), example_rules()) == [[4, 5, 6, 7]]
}

test "a streak in a history doesn't include a load that was resubmitted" {
  lines = [
    delivery_line("slow", 0, lasts: 9),
    delivery_line("a", 2),
    delivery_line("again", 4, resubmits: "a"),
    delivery_line("b", 6),
  ]
  expect explanations(lines, Rules { ..example_rules(), accepted_for_light: 2 }) == [[1, 4]]
}

test "a resubmission is shown even if all that it does is keep its load out of a streak" {
  lines = good_loads(2) + [delivery_line("short", 4, boards: 2)] + good_loads(2, first: 3)
  again = delivery_line("again", 10, lasts: 9, resubmits: "d0")
  supplied = Rules { ..example_rules(), accepted_for_light: 3 }
  compared = Comparison(supplied, only_supply(lines + [again, delivery_line("next", 12)]))
  difference = Difference { first: 6, last: 6, sizes: compared.sizes()[6] }
  expect line_numbers(explain(supplied, compared, difference, 5000)) == [1, 2, 3, 4, 5, 6]
}

test "an earlier cause of the same two sizes is shown, if it takes fewer lines" {
  supplied = Rules { ..example_rules(), rejected_for_strict: 1, accepted_to_leave_strict: 1 }
  lines = [
    delivery_line("a", 0, wet: 1),
    correction_line("a", 2, 2, :wet),
    delivery_line("b", 4, wet: 1),
    delivery_line("c", 6),
    correction_line("c", 8, 1, :wet),
    correction_line("c", 10, 2, :wet),
  ]
  expect explanations(lines, supplied) == [[1, 2], [1, 2]]
}

test "an early delivery's plan comes from the old record's replay of the short history" {
  // By the light plan that x really had, the last three lines would be enough. Alone, x gets the
  // normal plan, and its five boards are too few.
  lines = [takeover_line(99)]
    + good_loads(5)
    + [delivery_line("x", 10, wet: 1, boards: 5), delivery_line("y", 12, wet: 2)]
    + [correction_line("x", 14, 2, :wet)]
  expect explanations(lines, example_rules()) == [[2, 3, 4, 5, 6, 7, 8, 9]]
}

test "a delivery comes with its withdrawal, if that had happened by then" {
  lines = [delivery_line("a", 0, wet: 2), delivery_line("b", 2, wet: 2), delivery_line("c", 6)]
  strict = rules.Plan { sample_size: 12, defects_allowed: 1 }
  supplied = Rules { ..example_rules(), strict }
  expect explanations(lines + [withdrawal_line("b", 6)], supplied) == [[1, 2, 4]]
  expect explanations(lines + [withdrawal_line("b", 7)], supplied) == [[1, 2], [1, 2, 4]]
}

test "a withdrawn load that was still being sampled isn't blamed for breaking a streak" {
  // Without its withdrawal, the slow load would stand in for a and its corrections.
  lines = good_loads(4)
    + [delivery_line("slow", 8, lasts: 99), withdrawal_line("slow", 9), delivery_line("a", 10)]
    + [delivery_line("b", 12), correction_line("a", 14, 1, :wet), correction_line("a", 14, 2, :wet)]
    + [delivery_line("c", 16)]
    + each(List<Text>(), [takeover_line(99)])
  expect explanations(lines, example_rules()) == [[2, 3, 4, 7, 8, 9, 10]]
}

fn verdicts(compared: Comparison, delivery: Size) -> List<(Verdict, Verdict)> {
  [compared.by_record.findings[delivery], compared.by_rules.findings[delivery]].map(
    finding => (finding.first_verdict, finding.verdict)
  )
}

fn adds_to_a_streak(compared: Comparison, delivery: Size) -> Bool {
  compared.by_rules.findings[delivery].verdict == :accepted
    and not compared.supply.load_was_resubmitted_before(delivery, compared.supply.events.size)
}

// Replays lines of the file through the real reader, with none of the code that makes excerpts.
fn reproduces_from_text(lines: [Text], supplied: Rules, whole: Comparison) -> Bool {
  [supply] = (history.parse(lines.join("\n")) catch _ { return false }) else return false
  alone = Comparison(supplied, supply)
  for here, delivery in alone.supply.deliveries {
    there =
      whole.supply.deliveries.find_where(each => each.id == delivery.id) else panic("it's a part")
    if verdicts(alone, here) != verdicts(whole, there) { return false }
    if adds_to_a_streak(alone, here) and not adds_to_a_streak(whole, there) { return false }
  }

  alone.sizes().last() == whole.sizes().last()
}

test "the lines shown produce the difference, and no fewer do" (seed: u64) {
  set_time_limit(120s)
  var rng = random.new(seed)
  supplied = Rules { ..example_rules(), accepted_for_light: 3 }
  lines = drawn.written_lines(drawn.draw_lines(edit rng, 8, [:usual]), []).map(written.line)
  compared = Comparison(supplied, only_supply(lines))
  next = compared.supply.deliveries.size
  sizes = compared.sizes()[next]
  if sizes.by_record == sizes.by_rules { return }

  found = explain(supplied, compared, Difference { first: next, last: next, sizes }, 256)
  shown = line_numbers(found).map(number => lines[number - 1])
  expect found.searched == lines.size and found.picks.size == shown.size
  expect reproduces_from_text(shown, supplied, compared)
  for mask in 0..(1 << lines.size) {
    var chosen = List<Text>()
    for at, line in lines {
      if ((mask >> at) & 1) == 1 { chosen.push(line) }
    }

    expect chosen.size >= shown.size or not reproduces_from_text(chosen, supplied, compared)
  }
}

// Runs the test both ways. Also returns the takeover's hour.
fn with_and_without_takeover(edit rng: random.Rng, lines: [drawn.Line]) -> (Supply, Int?) {
  takeovers = each(List<drawn.Takeover>(), drawn.draw_takeovers(edit rng, lines))
  (only_supply([drawn.history_text(lines, takeovers)]), model.takeover_of(takeovers, :usual))
}

test "no fewer of the searched lines produce any difference, whatever lines follow it" (seed: u64) {
  set_time_limit(120s)
  var rng = random.new(seed)
  supplied = drawn.draw_rules(edit rng, 3)
  lines = drawn.draw_lines(edit rng, 10, [:usual])
  (supply, takeover) = with_and_without_takeover(edit rng, lines)
  steps = model.steps_of(lines)
  whole = model.modeled(supplied, lines, takeover, steps)
  compared = Comparison(supplied, supply)
  for difference in comparison.differences(compared.sizes()) {
    id = whole.deliveries.keys()[difference.first]
    before = model.steps_before(lines, steps, id)
    all_earlier = model.modeled(supplied, lines, takeover, before)

    newest_first = before.filter(step => not step.is_end).map(step => step.index).reversed()
    earlier = newest_first.size
    for tries in [rng.below(20), 1 << earlier] {
      found = explain(supplied, compared, difference, tries)
      shown = before.filter(step => line_numbers(found).has(step.index + 1))
      expect found.history.events.map(event => event.line) == shown.map(step => step.index + 1)
      expect model.produces(supplied, lines, takeover, shown, all_earlier)
      expect found.earlier == earlier and found.picks.size == line_numbers(found).size
      expect tries < (1 << earlier) or found.searched == earlier

      for mask in 0..(1 << found.searched) {
        chosen = before.filter(step => {
          age = newest_first.find(step.index) else panic("a line starts before it ends")
          ((mask >> age) & 1) == 1
        })

        expect chosen.count(step => not step.is_end) >= found.picks.size
          or not model.produces(supplied, lines, takeover, chosen, all_earlier)
      }
    }
  }
}

test "among many corrections, a history misjudges no load and has no line to spare" (seed: u64) {
  set_time_limit(120s)
  var rng = random.new(seed)
  supplied = drawn.draw_rules(edit rng, 4)
  lines = drawn.draw_lines(edit rng, 80, [:usual], chance_of_correction: 0.6)
  (supply, takeover) = with_and_without_takeover(edit rng, lines)
  compared = Comparison(supplied, supply)
  for difference in comparison.differences(compared.sizes()) {
    id = compared.supply.deliveries.get(difference.first)?.id else model.next_id
    before = model.steps_before(lines, model.steps_of(lines), id)
    numbers = line_numbers(explain(supplied, compared, difference, 20))
    shown = before.filter(step => numbers.has(step.index + 1))
    all_earlier = model.modeled(supplied, lines, takeover, before)
    expect model.produces(supplied, lines, takeover, shown, all_earlier)
    for number in numbers {
      fewer = shown.filter(step => step.index + 1 != number)
      expect not model.produces(supplied, lines, takeover, fewer, all_earlier)
    }
  }
}
