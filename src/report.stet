// Writes a comparison for the buyers to read.
import printf
import time
import unicode
import ./comparison { Comparison, Difference, Sizes, TakeoverResult }
import ./explanation { Explanation }
import ./rules { Level }
import ./supply { Supply }

// The level for the supply's next delivery, and the deliveries that the two systems disagree on.
pub fn summary(compared: Comparison) -> Text {
  supply = compared.supply
  name = printf.replace_control_chars("{supply.mill}, {supply.species}")
  next = Sizes {
    by_record: compared.by_record.next_sample_size,
    by_rules: compared.by_rules.next_sample_size,
  }

  var heading = "{name}: {counted(supply.deliveries.size, "delivery", "deliveries")}\n"
    + "  Next delivery: {inspection(compared.by_rules.next_level, next)}\n"
  if compared.takeover is some(takeover) { heading += takeover_lines(compared, takeover) }

  var rows: List<List<Text>> = [["Delivery", "Old size", "New size", "Old verdict", "New verdict"]]
  for delivery in 0..supply.deliveries.size {
    if disagreement(compared, delivery) is some(row) { rows.push(row) }
  }

  if rows.size == 1 {
    return heading + "  Every sample size and verdict so far is the same.\n"
  }

  heading + "\n" + indented(unicode.format_table(rows, [:left, :right, :right]), "  ")
}

// As in "1 board" and "1200 boards".
pub fn counted(count: Int, singular: Str, plural: Str) -> Text {
  "{count} {if count == 1 { singular } else { plural }}"
}

fn inspection(level: Level, sizes: Sizes) -> Text {
  boards = counted(sizes.by_rules, "board", "boards")
  "{level.name} inspection, {boards} (old record: {sizes.by_record})"
}

fn takeover_lines(compared: Comparison, takeover: TakeoverResult) -> Text {
  var lines = ""
  if compared.size_until_takeover() is some(size) {
    lines += "  Until the takeover, measure {counted(size, "board", "boards")} by the old plan\n"
  }

  if compared.by_rules.goal is some(goal) {
    lines += "  To reach {goal.level.name} inspection: {goal.deliveries} more accepted in a row\n"
  }

  early = counted(compared.early_count(), "delivery", "deliveries")
  first = inspection(takeover.level, takeover.sizes)
  lines + "  Takeover at {utc_minute(takeover.at)}, after {early}: {first}\n"
}

fn disagreement(compared: Comparison, delivery: Size) -> List<Text>? {
  by_record = compared.by_record.findings[delivery]
  by_rules = compared.by_rules.findings[delivery]
  if by_record.sample_size == by_rules.sample_size and by_record.verdict == by_rules.verdict {
    return none
  }

  measured = compared.supply.boards_measured(delivery)
  reason = if by_rules.verdict == :undecided { " ({measured} measured)" } else { "" }
  is_by_old_plan = delivery < compared.early_count() and by_rules.verdict != :withdrawn
  plan = if is_by_old_plan { " by the old plan" } else { "" }
  [
    compared.supply.deliveries[delivery].id,
    "{by_record.sample_size}",
    "{by_rules.sample_size}",
    by_record.verdict.name,
    "{by_rules.verdict.name}{reason}{plan}",
  ]
}

fn indented(text: Str, margin: Str) -> Text {
  text.lines().map(line => "{margin}{line}\n").join("")
}

// A difference, and the history that produces it.
pub fn explained(compared: Comparison, difference: Difference, found: Explanation) -> Text {
  first = delivery_name(compared.supply, difference.first)
  last = delivery_name(compared.supply, difference.last)
  span = if difference.first == difference.last { "for {first}" } else { "from {first} to {last}" }
  heading =
    "  Old size {difference.sizes.by_record}, new size {difference.sizes.by_rules}, {span}.\n"
  if found.picks.is_empty() {
    return heading + "  It takes no history: the normal plans differ.\n"
  }

  length = counted(found.picks.size, "line", "lines")
  title = if found.searched == found.earlier {
    "The shortest history has {length}:"
  } else {
    "The shortest history found has {length} "
      + "(searched fully: the last {found.searched} of {found.earlier} earlier lines):"
  }

  events = unicode.format_table(history_rows(compared, found), [])
  heading + "  {title}\n" + indented(events, "    ")
}

fn delivery_name(supply: Supply, number: Size) -> Text {
  delivery = supply.deliveries.get(number) else return "the next delivery"
  printf.replace_control_chars(delivery.id)
}

fn history_rows(compared: Comparison, found: Explanation) -> List<List<Text>> {
  var rows = List<List<Text>>()
  for position, event in found.history.events {
    delivery = found.history.deliveries[event.delivery]

    // The start of sampling only matters if something else happened before it finished.
    if event.action is :began and delivery.measured == position + 1 { continue }

    var name = copy delivery.id
    if delivery.resubmits is some(original) {
      name.add(" ({found.history.deliveries[original].id} sorted)")
    }

    happened: Text = match event.action {
      :began => "sampling began"
      :measured(_, _) => first_verdicts(compared, found.original_numbers[event.delivery])
      :corrected(index, _, grade) => "board {index + 1} corrected to {grade.name}"
      :withdrawn => "withdrawn"
    }

    rows.push(["line {event.line}", utc_minute(event.at), name, happened])
  }

  rows
}

fn first_verdicts(compared: Comparison, delivery: Size) -> Text {
  by_record = compared.by_record.findings[delivery].first_verdict
  by_rules = compared.by_rules.findings[delivery].first_verdict
  if by_record == by_rules { by_rules.name } else { "old: {by_record.name}, new: {by_rules.name}" }
}

fn utc_minute(moment: Moment) -> Text {
  clock = time.time_of_day(moment)
  "{time.date(moment)} {clock.hour.zero_pad(2)}:{clock.minute.zero_pad(2)} UTC"
}
