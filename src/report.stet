// Writes a comparison for the buyers to read.
import printf
import unicode
import ./comparison { Comparison }

// The level for the supply's next delivery, and the deliveries that the two systems disagree on.
pub fn summary(compared: Comparison) -> Text {
  supply = compared.supply
  name = printf.replace_control_chars("{supply.mill}, {supply.species}")
  next_size = compared.by_rules.next_sample_size.with_noun("board", "boards")
  heading = "{name}: {supply.deliveries.size.with_noun("delivery", "deliveries")}\n"
    + "  Next delivery: {compared.next_level.name} inspection, {next_size} "
    + "(old record: {compared.by_record.next_sample_size})\n"

  var rows: List<List<Text>> = [["Delivery", "Old size", "New size", "Old verdict", "New verdict"]]
  for delivery in 0..supply.deliveries.size {
    if disagreement(compared, delivery) is some(row) { rows.push(row) }
  }

  if rows.size == 1 {
    return heading + "  Every sample size and verdict so far is the same.\n"
  }

  heading + "\n" + indented(unicode.format_table(rows, [:left, :right, :right]), "  ")
}

fn disagreement(compared: Comparison, delivery: Size) -> List<Text>? {
  by_record = compared.by_record.findings[delivery]
  by_rules = compared.by_rules.findings[delivery]
  if by_record.sample_size == by_rules.sample_size and by_record.verdict == by_rules.verdict {
    return none
  }

  measured = compared.supply.boards_measured(delivery)
  reason = if by_rules.verdict == :undecided { " ({measured} measured)" } else { "" }
  [
    compared.supply.deliveries[delivery].id,
    "{by_record.sample_size}",
    "{by_rules.sample_size}",
    by_record.verdict.name,
    "{by_rules.verdict.name}{reason}",
  ]
}

fn indented(text: Str, margin: Str) -> Text {
  text.lines().map(line => "{margin}{line}\n").join("")
}
