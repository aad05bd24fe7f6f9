// These tests take histories from their text to both replays.
import random
import ./drawn { Line, Source, Takeover, draw_lines, draw_rules, draw_takeovers, history_text }
import ./helpers {
  Decisions, comparisons, correction_line, decisions, delivery_line, example_rules, good_loads,
  graded_line, hour, only_supply, sample, takeover_at, takeover_line, withdrawal_line,
}
import ./ledger { Verdict }
import ./model { Judged, first_dangling, modeled, steps_by_source, steps_of }
import ./old_record { Grade }
import ./replay { Finding }
import ./timeline { InvalidLine }

fn compare(supplied: Rules, lines: [Line], takeovers: [Takeover] = []) -> List<Comparison> {
  comparisons(supplied, history_text(lines, takeovers))
}

fn judged(findings: [Finding], next_sample_size: Int) -> List<Judged> {
  findings.map(each => Judged {
    size: each.sample_size,
    first: each.first_verdict,
    last: each.verdict,
  }) + [Judged { size: next_sample_size }]
}

fn RecordReplay.judged(self) -> List<Judged> { judged(@findings, @next_sample_size) }
fn RulesReplay.judged(self) -> List<Judged> { judged(@findings, @next_sample_size) }

test "several mills' lines, some out of order, are replayed or refused as the model says" (
  seed: u64,
) {
  var rng = random.new(seed)
  supplied = draw_rules(edit rng, 12)
  var lines = draw_lines(edit rng, 80, Source.all)
  takeovers = each(List<Takeover>(), draw_takeovers(edit rng, lines))
  for _ in 0..8 { lines.swap(rng.below(lines.size), rng.below(lines.size)) }

  // In a tie, a line may now come before the measurement that it needs.
  if first_dangling(lines, steps_of(lines)) is some(index) {
    expect compare(supplied, lines, takeovers) fails InvalidLine { line, .. } and line == index + 1
    return
  }

  compared = compare(supplied, lines, takeovers)
  expect compared.size == steps_by_source(lines).size
  for at, steps in steps_by_source(lines).values() {
    takeover = model.takeover_of(takeovers, lines[steps[0].index].source)
    expected = modeled(supplied, lines, takeover, steps)
    expect compared[at].supply.deliveries.map(each => copy each.id) + [model.next_id]
      == expected.deliveries.keys()
    expect compared[at].by_rules.judged() == expected.deliveries.map((_, both) => both.by_rules)
    expect compared[at].by_record.judged() == expected.deliveries.map((_, both) => both.by_record)
    expect compared[at].by_rules.next_level.name == expected.next_level
  }
}

fn decisions_by_name(supplied: Rules, lines: [Line]) -> Map<Text, Decisions> {
  Map.of(compare(supplied, lines), each => {
    ("{each.supply.mill}, {each.supply.species}", decisions(each))
  })
}

test "each mill and species gets the same decisions alone as among the others" (seed: u64) {
  var rng = random.new(seed)
  supplied = draw_rules(edit rng, 4)
  lines = draw_lines(edit rng, 40, Source.all)
  alone = Source.all.flat_map(
    source => decisions_by_name(supplied, lines.filter(line => line.source == source)).entry_list()
  )
  together = decisions_by_name(supplied, lines)
  expect together.size == alone.size
  for entry in alone { expect together.get(entry.key) == entry.value }
}

test "the order of lines only matters within one group of an instant, for one mill and species" (
  seed: u64,
) {
  var rng = random.new(seed)
  supplied = draw_rules(edit rng, 4)
  lines = draw_lines(edit rng, 40, Source.all)
  var groups = List.filled(lines.size, Set<(Source, Int, Int)>())
  for step in steps_of(lines) {
    groups[step.index].add((lines[step.index].source, step.hour, step.group(lines)))
  }

  // Each line goes anywhere after the earlier lines that it shares a group with.
  var shuffled = List<Size>()
  for index in 0..lines.size {
    earliest = (shuffled.find_last_where(other => groups[index].has_any(groups[other])) else -1) + 1
    shuffled.insert(rng.between(earliest, shuffled.size), index)
  }

  expect decisions_by_name(supplied, shuffled.map(index => lines[index]))
    == decisions_by_name(supplied, lines)
}

test "a resubmission added anywhere in a file never makes a sample smaller" (seed: u64) {
  set_time_limit(120s)
  var rng = random.new(seed)
  supplied = Rules { ..example_rules(), accepted_for_light: 3, rejection_window: rng.between(2, 5) }

  // The wet boards come first, so every plan gives a load the same verdict.
  lines = List.filled_by(20, at => {
    delivery_line("d{at}", 2 * at, wet: rng.below(3), boards: if rng.chance(0.1) { 2 } else { 13 })
  })

  before = Comparison(supplied, only_supply(lines)).sizes()
  for original in 0..lines.size {
    added = delivery_line(
      "added",
      2 * original + rng.between(1, 9),
      wet: rng.below(3),
      boards: if rng.chance(0.3) { 2 } else { 13 },
      lasts: rng.below(9),
      resubmits: "d{original}",
    )
    var longer = copy lines
    longer.insert(rng.between(0, lines.size), added)
    compared = Comparison(supplied, only_supply(longer))
    var after = compared.sizes()
    number =
      compared.supply.deliveries.find_where(each => each.id == "added") else panic("it's there")
    _ = after.remove(number)
    for at, sizes in before { expect after[at].by_rules >= sizes.by_rules }
  }
}

// The new verdicts, under rules that allow no defect where the old record allows one.
fn harsh_verdicts(lines: [Text]) -> List<Verdict> {
  plan = Plan { sample_size: 10, defects_allowed: 0 }
  supplied = Rules { ..example_rules(), light: plan, normal: plan, strict: plan }
  Comparison(supplied, only_supply(lines)).by_rules.findings.map(each => each.verdict)
}

test "a delivery is early if it began before its takeover, however late it finished" {
  lines = [delivery_line("a", 4, wet: 1, lasts: 9), delivery_line("b", 5, wet: 1)]
  just_after = takeover_at("{hour(5) + 1us}")
  expect harsh_verdicts(lines) == [:rejected, :rejected]
  expect harsh_verdicts(lines + [takeover_line(5)]) == [:accepted, :rejected]
  expect harsh_verdicts(lines + [just_after]) == [:accepted, :accepted]
}

test "a resubmission goes by its own beginning" {
  lines = [delivery_line("a", 0, wet: 2), delivery_line("b", 5, wet: 1, resubmits: "a")]
  expect harsh_verdicts(lines + [takeover_line(5)]) == [:rejected, :rejected]
  expect harsh_verdicts(lines + [takeover_line(6)]) == [:rejected, :accepted]
}

test "an early delivery keeps the old plan, however late it's corrected" {
  lines = [delivery_line("a", 0, boards: 8), takeover_line(5), correction_line("a", 99, 1, :wet)]
  expect harsh_verdicts(lines) == [:accepted]
  expect harsh_verdicts(lines + [correction_line("a", 99, 8, :wet)]) == [:rejected]
}

test "a sample that's short of the old plan is undecided, unless it already rejects" {
  lines = [delivery_line("a", 0, wet: 1, boards: 7), delivery_line("b", 2, wet: 2, boards: 2)]
  expect harsh_verdicts(lines + [takeover_line(5)]) == [:undecided, :rejected]
}

test "the old plan is from when sampling began, even if the old record judged by another" {
  // Board 1 is wet and board 8 warped, and the old record turns to light during the sampling.
  slow = graded_line("slow", 11, sample(7, wet: 1) + [Grade.warped], lasts: 5)
  lines = good_loads(4) + [delivery_line("fifth", 10, lasts: 2), slow, takeover_line(99)]
  expect Comparison(example_rules(), only_supply(lines)).by_record.findings[5].verdict == :accepted
  expect harsh_verdicts(lines)[5] == :rejected
}

test "as many good loads as a goal asks for reach it, and one fewer doesn't" (seed: u64) {
  var rng = random.new(seed)
  supplied = draw_rules(edit rng, 6)
  lines = draw_lines(edit rng, 30, [:usual])

  // The drawn lines are over by hour 200, so the takeover may come before the good loads or not.
  text: List<Text> = [history_text(lines, []), takeover_line(each(50, 203, 999))]
  before = Comparison(supplied, only_supply(text)).by_rules
  expect (before.goal is none) == (before.next_level == :light)
  goal = before.goal else return
  good = List.filled_by(goal.deliveries, at => delivery_line("g{at}", 200 + 2 * at))
  expect Comparison(supplied, only_supply(text + good)).by_rules.next_level == goal.level
  expect Comparison(supplied, only_supply(text + good[1..])).by_rules.next_level
    == before.next_level
}

// The proof of this has to assume that the old record gives worse timber no easier plans.
test "under a takeover, more wet boards never make either system's sample smaller" (seed: u64) {
  var rng = random.new(seed)
  var lines = draw_lines(edit rng, 40, [:usual])
  takeovers = draw_takeovers(edit rng, lines)
  var before = compare(example_rules(), lines, takeovers)[0].sizes()
  for _ in 0..10 {
    at = rng.below(lines.size)
    if edit lines[at].kind is :load(load) and not load.grades.is_empty() {
      for _ in 0..2 { load.grades[rng.below(load.grades.size)] = :wet }
    }

    after = compare(example_rules(), lines, takeovers)[0].sizes()
    for delivery, sizes in before {
      expect after[delivery].by_record >= sizes.by_record
      expect after[delivery].by_rules >= sizes.by_rules
    }

    before = after
  }
}

// Its sizes and verdicts, without the positions of events, which a withdrawal moves.
fn old_findings(compared: Comparison) -> (List<Judged>, List<Verdict>, Int?) {
  replayed = compared.by_record
  revised = replayed.findings.flat_map(each => each.revisions.map(revision => revision.verdict))
  (replayed.judged(), revised, compared.takeover?.sizes.by_record)
}

test "withdrawals change none of the old record's sizes or verdicts" (seed: u64) {
  var rng = random.new(seed)
  supplied = draw_rules(edit rng, 4)
  lines = draw_lines(edit rng, 40, Source.all)
  takeovers = draw_takeovers(edit rng, lines)
  without = lines.filter(line => line.kind is not :withdrawal)
  expect compare(supplied, lines, takeovers).map(old_findings)
    == compare(supplied, without, takeovers).map(old_findings)
}

test "a withdrawal gives the level and the goal of a file that never had the delivery" (seed: u64) {
  set_time_limit(120s)
  var rng = random.new(seed)

  // With one plan for all levels, leaving a delivery out changes no other's verdict.
  drawn_rules = draw_rules(edit rng, 4)
  supplied = Rules { ..drawn_rules, light: drawn_rules.normal, strict: drawn_rules.normal }
  var lines = draw_lines(edit rng, 20, [:usual], chance_of_resubmission: 0.4)

  // A load can only be left out once no other names it, so the latest go first.
  for id in reverse Set.of(lines.map(line => copy line.id)).keys() {
    is_named = lines.any(line => line.kind is :load(load) and load.resubmits == id)
    without = lines.filter(line => line.id != id)
    if is_named or without.is_empty() or rng.chance(0.5) { continue }
    if not lines.any(line => line.id == id and line.kind is :withdrawal) {
      lines.push(Line { source: :usual, id, hour: 200, kind: :withdrawal })
    }

    withdrawn = compare(supplied, lines)[0].by_rules
    never_entered = compare(supplied, without)[0].by_rules
    expect withdrawn.next_level == never_entered.next_level and withdrawn.goal == never_entered.goal
    lines = without
  }
}

test "a load that's moved in changes no size or new verdict of those that had begun" (seed: u64) {
  var rng = random.new(seed)
  supplied = draw_rules(edit rng, 4)
  lines = draw_lines(edit rng, 30, [:usual])
  text = history_text(lines, each(List<Takeover>(), draw_takeovers(edit rng, lines)))
  hour = rng.between(24, 80)
  moved = delivery_line("moved", hour, wet: each(0, 3), lasts: 0)
  before = Comparison(supplied, only_supply([text]))
  after = Comparison(supplied, only_supply([text, moved]))
  begun = lines.count(line => line.kind is :load(_) and line.hour <= hour)
  expect after.sizes()[..begun] == before.sizes()[..begun]
  expect after.by_rules.judged()[..begun] == before.by_rules.judged()[..begun]
}

test "a withdrawn double's correction and resubmission don't reach the delivery that stands" {
  lines = good_loads(5)
    + [delivery_line("double", 10, wet: 1), withdrawal_line("double", 12)]
    + [correction_line("double", 14, 2, :wet), delivery_line("b", 16, resubmits: "double")]
  compared = Comparison(example_rules(), only_supply(lines))
  expect compared.by_rules.findings[..5].all(each => each.verdict == :accepted)
  expect compared.by_rules.next_level == :light
}
