// Checks what the command prints: first some details, and then all of it against the model.
import random
import server/scenarios { CommandResult }
import ./command { run_timber }
import ./drawn { Line, Source, Takeover }
import ./helpers { delivery_line, example_rules, good_loads, november, only_supply, takeover_line }
import ./model { Modeled, Step, next_id }
import ./rules { Plan, Rules }

test "a history shows where samplings overlapped" with scenarios {
  lines = good_loads(4)
    + [delivery_line("slow", 8, lasts: 9), delivery_line("a", 10), delivery_line("b", 12)]
  expect run_timber(lines).stdout.contains("line 5  1970-01-01 08:00 UTC  slow  sampling began\n")
}

test "a sample size is written the same way everywhere, with no comma" with scenarios {
  supplied = Rules {
    ..example_rules(),
    normal: Plan { sample_size: 1200, defects_allowed: 1 },
    strict: Plan { sample_size: 2000, defects_allowed: 1 },
  }

  stdout = """
    Ekhult, pine: 1 delivery
      Next delivery: normal inspection, 1200 boards (old record: 8)

      Delivery  Old size  New size  Old verdict  New verdict
      A                8      1200  rejected     rejected

      Old size 8, new size 1200, from A to the next delivery.
      It takes no history: the normal plans differ.

    Sample sizes differ for 1 of 1 delivery, and for 1 still to come.

    """
  expect run_timber([delivery_line("A", november(1, 8), wet: 2, mill: "Ekhult")], supplied)
    == CommandResult { exit_code: 1, stdout }
}

test "nor do counts of deliveries have commas" with scenarios {
  lines = List.filled_by(1000, at => delivery_line("d{at}", 2 * at, boards: 8))
  stdout = """
    Åsby, pine: 1000 deliveries
      Next delivery: light inspection, 5 boards (old record: 5)
      Takeover at 2026-11-01 00:00 UTC, after 1000 deliveries: light inspection, 5 boards (old record: 5)
      Every sample size and verdict so far is the same.

    Sample sizes differ for 0 of 1000 deliveries, and for 0 still to come.

    """
  expect run_timber(lines + [takeover_line(november(1, 0))]) == CommandResult { stdout }
}

// The report's lines that are yet to be checked, without blank ones or padding. `takeover` is the
// hour for the mill and species that they've got to.
type Printed { rules: Rules, history: List<Line>, rows: Deque<Text>, takeover: Int? = none }

fn Printed.next(edit self) -> Text { @rows.pop_front() else "the end of the report" }

fn Printed.check_summary(edit self, steps: [Step], whole: Modeled) {
  first = @history[steps[0].index]
  :load(first_load) = first.kind else panic("a load comes before its corrections")
  (mill, species) = first_load.names(first.source)
  (old_size, new_size) = whole.deliveries[next_id].sizes()
  count = whole.deliveries.size - 1
  expect @next() == "{mill}, {species}: {count.with_noun("delivery", "deliveries")}"
  expect @next()
    == "Next delivery: {whole.next_level} inspection, {new_size} boards (old record: {old_size})"
  if @takeover is some(hour) { @check_takeover(first.source, hour, steps, whole) }

  var rows = List<Text>()
  for step in steps.filter(step => not step.is_end) {
    line = @history[step.index]
    :load(load) = line.kind else continue
    model.Both { by_record, by_rules } = whole.deliveries[line.id]
    if (by_record.size, by_record.last) == (by_rules.size, by_rules.last) { continue }
    note = if by_rules.last == :undecided { " ({load.grades.size} measured)" } else { "" }
    plan = if model.is_early(line, @takeover) and by_rules.last != :withdrawn {
      " by the old plan"
    } else {
      ""
    }

    verdicts = "{by_record.last.name} {by_rules.last.name}{note}{plan}"
    rows.push("{line.id} {by_record.size} {by_rules.size} {verdicts}")
  }

  expect @next()
    == if rows.is_empty() {
      "Every sample size and verdict so far is the same."
    } else {
      "Delivery Old size New size Old verdict New verdict"
    }

  for row in rows { expect @next() == row }
}

fn Printed.check_takeover(edit self, source: Source, hour: Int, steps: [Step], whole: Modeled) {
  (next_old, next_new) = whole.deliveries[next_id].sizes()
  if steps.all(step => step.hour < hour) and next_old > next_new {
    expect @next() == "Until the takeover, measure {next_old} boards by the old plan"
  }

  if whole.goal is some((level, count)) {
    expect @next() == "To reach {level} inspection: {count} more accepted in a row"
  }

  before = model.at_takeover(@rules, @history, source, hour)
  early = (before.deliveries.size - 1).with_noun("delivery", "deliveries")
  (old_size, new_size) = before.deliveries[next_id].sizes()
  expect @next()
    == "Takeover at {drawn.clock(hour).replace("T", " ")} UTC, after {early}: "
      + "{before.next_level} inspection, {new_size} boards (old record: {old_size})"
}

fn Printed.check_differences(edit self, steps: [Step], whole: Modeled) {
  ids = whole.deliveries.keys()
  for run in ids.chunks_by(id => whole.deliveries[id].sizes()) {
    (old_size, new_size) = whole.deliveries[run[0]].sizes()
    if old_size == new_size { continue }
    span = if run.size == 1 { "for {run[0]}" } else { "from {run[0]} to {run[run.size - 1]}" }
    expect @next() == "Old size {old_size}, new size {new_size}, {span}."
    @check_history(model.steps_before(@history, steps, run[0]), whole)
  }
}

// Several histories may be equally short, so this takes the line numbers from the report.
fn Printed.check_history(edit self, before: [Step], whole: Modeled) {
  title = @next()
  var rows = List<Text>()
  while @rows[0].starts_with("line ") { rows.push(@next()) }
  shown = before.filter(step => rows.any(row => row.starts_with("line {step.index + 1} ")))
  all_earlier = model.modeled(@rules, @history, @takeover, before)
  expect model.produces(@rules, @history, @takeover, shown, all_earlier)

  length = shown.count(step => not step.is_end)
  expect title.contains(if length == 0 { "It takes no history" } else { " has {length} line" })

  var expected = List<Text>()
  for at, step in shown {
    if shown.get(at + 1)?.index == step.index { continue }
    line = @history[step.index]
    expected.push(
      "line {step.index + 1} {drawn.clock(step.hour).replace("T", " ")} UTC "
        + "{@load_name(line.id)} {happened(line, step, whole)}"
    )
  }

  expect rows == expected
}

fn Printed.load_name(self, id: Str) -> Text {
  for line in @history {
    if line.id == id and line.kind is :load(load) and load.resubmits is some(original) {
      return "{id} ({original} sorted)"
    }
  }

  id
}

fn happened(line: Line, step: Step, whole: Modeled) -> Text {
  match line.kind {
    :correction(index, grade) => "board {index + 1} corrected to {grade.name}"
    :withdrawal => "withdrawn"
    :load(load) => {
      (by_record, by_rules) = whole.deliveries[line.id].first_verdicts()
      if not step.is_end { return "sampling began" }
      if by_record == by_rules { return by_rules.name }
      "old: {by_record.name}, new: {by_rules.name}"
    }
  }
}

test "the report shows every difference, with a history that produces it" (seed: u64)
    with scenarios {
  set_time_limit(120s)
  var rng = random.new(seed)
  supplied = drawn.draw_rules(edit rng, 6)
  count = rng.below(30)
  lines = drawn.draw_lines(edit rng, count, Source.all)
  takeovers = each(List<Takeover>(), drawn.draw_takeovers(edit rng, lines))
  ran = run_timber([drawn.history_text(lines, takeovers)], supplied, tries: 20)
  var printed = Printed { rules: supplied, history: lines, rows: Deque() }
  for row in ran.stdout.lines() {
    if not row.is_blank() { printed.rows.push_back(row.words().list().join(" ")) }
  }

  var past = 0, to_come = 0
  for source, steps in model.steps_by_source(lines) {
    printed.takeover = model.takeover_of(takeovers, source)
    whole = model.modeled(supplied, lines, printed.takeover, steps)
    printed.check_summary(steps, whole)
    printed.check_differences(steps, whole)
    past += whole.deliveries.count((id, both) => id != next_id and both.differs())
    if whole.deliveries[next_id].differs() { to_come += 1 }
  }

  loads = lines.count(line => line.kind is :load(_)).with_noun("delivery", "deliveries")
  expect printed.next()
    == "Sample sizes differ for {past} of {loads}, and for {to_come} still to come."
  expect printed.rows.is_empty() and ran.stderr == ""
  expect ran.exit_code == if past + to_come > 0 { 1 } else { 0 }
}

// The largest number of boards that a summary tells the inspectors to measure.
fn boards_asked_for(printed: Str) -> Size {
  sizes = printed.lines().filter_map(row => match row.words().list() {
    ["Next", "delivery:", _, _, size, ..] | ["Until", _, _, "measure", size, ..] => size.to_int()
    else => none
  })

  Size(sizes.max() else panic("there's a next delivery"))
}

test "a next delivery that's measured as the report asks is never undecided" (seed: u64) {
  var rng = random.new(seed)
  supplied = drawn.draw_rules(edit rng, 6)
  count = rng.between(1, 30)
  lines = drawn.draw_lines(edit rng, count, [:usual])
  last = model.steps_of(lines).last()?.hour else panic("there's a line")
  text: List<Text> =
    [drawn.history_text(lines, [])] + each(List<Text>(), [takeover_line(last + each(-1, 0, 1, 2))])
  before = Comparison(supplied, only_supply(text))
  boards = boards_asked_for(summary(before))

  // It may be a resubmission, and may begin on either side of the takeover.
  measured = before.supply.deliveries.last_where(delivery => delivery.measured is not none)
  for resubmits in ["", measured?.id else ""] {
    for began in last..last + 3 {
      next = delivery_line("next", began, boards: boards, resubmits: resubmits)
      after = Comparison(supplied, only_supply(text + [next]))
      expect after.by_rules.findings.last()?.verdict == :accepted
    }
  }
}
