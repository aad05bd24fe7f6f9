// Helpers that several modules' tests share.
import ./history { Supply }
import ./rules { Rules }

pub const example_rules_json: Str = embed "../example/rules.json"

// Samples are 5, 8 and 13 boards, with one defect allowed. Five accepted deliveries lead to light,
// two rejected out of five lead to strict, and three accepted lead back.
pub fn example_rules() -> Rules { Rules.parse(example_rules_json) }

fn hour(number: Int) -> Moment { Moment.epoch() + 1h * number }

// A history's line for a delivery whose first boards are wet. Times are in hours.
pub fn delivery_line(
  id: Str,
  began: Int,
  wet: Int = 0,
  boards: Size = 13,
  lasts: Int = 1,
  resubmits: Str = "",
  mill: Str = "Åsby",
  species: Str = "pine",
) -> Text {
  readings =
    List.filled_by(boards, at => "\{\"moisture\":{if at < wet { 15 } else { 9 }},\"warp\":1}")
  sorted = if resubmits.is_empty() { "" } else { ",\"resubmits\":\"{resubmits}\"" }
  "\{\"type\":\"delivery\",\"id\":\"{id}\",\"mill\":\"{mill}\",\"species\":\"{species}\"{sorted},"
    + "\"began\":\"{hour(began)}\",\"finished\":\"{hour(began + lasts)}\","
    + "\"boards\":[{readings.join(",")}]}"
}

pub fn correction_line(id: Str, at: Int, board: Int, is_wet: Bool) -> Text {
  "\{\"type\":\"correction\",\"delivery\":\"{id}\",\"at\":\"{hour(at)}\",\"board\":{board},"
    + "\"moisture\":{if is_wet { 15 } else { 9 }},\"warp\":1}"
}

pub fn only_supply(lines: [Text]) -> Supply {
  [supply] = history.parse(lines.join("\n")) else panic("the lines are about one mill and species")
  supply
}
