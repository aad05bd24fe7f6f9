// Helpers that several modules' tests share.
import time
import ./comparison { Comparison, TakeoverResult }
import ./history
import ./old_record { Grade }
import ./replay { RecordReplay, RulesReplay }
import ./rules { Plan, Rules }
import ./supply { Supply }
import ./written { board_of }

pub const example_rules_json: Str = embed "../example/rules.json"

// Samples are 5, 8 and 13 boards, with one defect allowed. Five accepted deliveries lead to light,
// two rejected out of five lead to strict, and three accepted lead back.
pub fn example_rules() -> Rules { Rules.parse(example_rules_json) }

// The example's rules, with this many defects allowed at every level.
pub fn rules_allowing(defects_allowed: Int) -> Rules {
  example = example_rules()
  Rules {
    ..example,
    light: Plan { ..example.light, defects_allowed },
    normal: Plan { ..example.normal, defects_allowed },
    strict: Plan { ..example.strict, defects_allowed },
  }
}

pub fn hour(number: Int) -> Moment { Moment.epoch() + 1h * number }

// The hour, counted from the epoch, of a time in November 2026.
pub fn november(day: Int, hours: Int) -> Int {
  date = time.Date.of(2026, 11, day) else panic("November has that day")
  date.day_number() * 24 + hours
}

// A sample whose first boards are wet.
pub fn sample(size: Size, wet: Int = 0) -> List<Grade> {
  List.filled_by(size, at => if at < wet { Grade.wet } else { Grade.sound })
}

// These make a history's lines. Times are in hours, and an empty id or name is left out.
pub fn graded_line(
  id: Str,
  began: Int,
  grades: [Grade],
  lasts: Int = 1,
  resubmits: Str = "",
  mill: Str = "Åsby",
  species: Str = "pine",
) -> Text {
  written.line(:delivery(written.Delivery {
    id,
    mill,
    species,
    resubmits: unless_empty(resubmits),
    began: "{hour(began)}",
    finished: "{hour(began + lasts)}",
    boards: grades.map(board_of),
  }))
}

// A delivery whose first boards are wet.
pub fn delivery_line(
  id: Str,
  began: Int,
  wet: Int = 0,
  boards: Size = 13,
  lasts: Int = 1,
  resubmits: Str = "",
  mill: Str = "Åsby",
  species: Str = "pine",
) -> Text {
  graded_line(id, began, sample(boards, wet), lasts, resubmits, mill, species)
}

// The owner's examples are mostly of this supply, with samples of the normal size.
pub fn ekhult_pine(
  id: Str,
  began: Int,
  wet: Int = 0,
  boards: Size = 8,
  lasts: Int = 1,
  resubmits: Str = "",
) -> Text {
  delivery_line(id, began, wet, boards, lasts, resubmits, "Ekhult")
}

// Deliveries with these numbers of wet boards. They're named d0, d1 and so on, counting from
// `first`, and each begins at the hour that's twice its number.
pub fn plain_loads(wet_counts: [Int], boards: Size = 13, first: Int = 0) -> List<Text> {
  List.filled_by(wet_counts.size, at => {
    delivery_line("d{first + at}", 2 * (first + at), wet_counts[at], boards)
  })
}

// Each has the one wet board that the example's rules allow.
pub fn good_loads(count: Size, first: Int = 0) -> List<Text> {
  plain_loads(List.filled(count, 1), first: first)
}

pub fn unfinished_line(id: Str, began: Int, mill: Str = "Åsby") -> Text {
  written.line(:delivery(written.Delivery { id, mill, began: "{hour(began)}" }))
}

pub fn correction_line(id: Str, at: Int, board: Int, grade: Grade) -> Text {
  written.line(:correction(written.Correction(id, "{hour(at)}", board, grade)))
}

pub fn withdrawal_line(id: Str, at: Int) -> Text {
  written.line(:withdrawal(written.Withdrawal { delivery: id, at: "{hour(at)}" }))
}

pub fn takeover_line(at: Int, mill: Str = "", species: Str = "") -> Text {
  written.line(:takeover(written.Takeover {
    mill: unless_empty(mill),
    species: unless_empty(species),
    at: "{hour(at)}",
  }))
}

// A takeover of every mill, at a time that isn't given in hours.
pub fn takeover_at(at: Str) -> Text { written.line(:takeover(written.Takeover { at })) }

fn unless_empty(text: Str) -> Text? {
  if text.is_empty() { none } else { text }
}

pub fn only_supply(lines: [Text]) -> Supply {
  [supply] = history.parse(lines.join("\n")) else panic("the lines are about one mill and species")
  supply
}

pub fn comparisons(supplied: Rules, history_text: Str) -> List<Comparison> {
  history.parse(history_text).map(supply => Comparison(supplied, supply))
}

// All that was decided for one mill and species, whatever its names and its lines' numbers.
pub data Decisions {
  ids: List<Text>,
  by_record: RecordReplay,
  by_rules: RulesReplay,
  takeover: TakeoverResult?,
}

pub fn decisions(compared: Comparison) -> Decisions {
  Decisions {
    ids: compared.supply.deliveries.map(delivery => copy delivery.id),
    by_record: compared.by_record,
    by_rules: compared.by_rules,
    takeover: compared.takeover,
  }
}
