import ./helpers {
  correction_line, delivery_line, hour, only_supply, takeover_line, unfinished_line,
  withdrawal_line,
}
import ./written

fn refusal(lines: [Text]) -> Text {
  _ = parse(lines.join("\n")) catch e { return "{e.line}: {e.reason}" }
  "not refused"
}

const example: Str = embed "../example/history.jsonl"

// This stops short of grading, since the input of a test that can call Python is never damaged.
test "the example has twelve measured deliveries and a correction" {
  expect Timeline.parse(example).events.size == 2 * 12 + 1
}

test "the example has three supplies" {
  expect parse(example).map(each => each.deliveries.size) == [8, 3, 1]
}

test "events go by their times, and tied results by the file's order" {
  supply = only_supply([
    correction_line("a", 9, 1, :wet),
    delivery_line("b", 2, lasts: 3),
    delivery_line("a", 1, lasts: 4),
    delivery_line("c", 5, lasts: 0),
  ])
  expect supply.events.map(event => event.line) == [3, 2, 2, 3, 4, 4, 1]
  expect supply.deliveries.map(delivery => delivery.id) == ["a", "b", "c"]
}

test "at one instant, earlier deliveries' results come first, and then their corrections" {
  supply = only_supply([
    delivery_line("instant", 5, lasts: 0),
    delivery_line("again", 5, resubmits: "a"),
    correction_line("instant", 5, 1, :wet),
    correction_line("a", 5, 1, :wet),
    correction_line("b", 5, 1, :wet),
    delivery_line("b", 4),
    delivery_line("a", 0, lasts: 5),
  ])
  expect supply.events.map(event => event.line) == [7, 6, 6, 7, 4, 5, 1, 1, 2, 3, 2]
}

test "a sampling that takes no time can't be named at that instant by an earlier line" {
  instant = delivery_line("a", 5, lasts: 0)
  naming = each(correction_line("a", 5, 1, :wet), delivery_line("b", 5, resubmits: "a"))
  expect refusal([instant, naming]) == "not refused"
  expect refusal([naming, instant]) == "1: no delivery a had been measured by then"
}

test "a tie doesn't hide an id that's unknown or used twice" {
  correction = correction_line("a", 5, 14, :wet)
  first = delivery_line("a", 4)
  second = delivery_line("a", 5, lasts: each(0, 1))
  both: List<Text> = each([first, second], [second, first])
  expect refusal([correction]) == "1: no delivery a had been measured by then"
  expect refusal([second, first]) == "1: the id a is used twice"
  expect refusal([first, second]) == "2: the id a is used twice"
  expect refusal(both + [correction]) == "3: a has no board 14"
}

test "boards are graded as they're read" {
  supply = only_supply([delivery_line("a", 0, wet: 1, boards: 2), correction_line("a", 2, 2, :wet)])
  expect supply.events[1].action is :measured(_, grades) and grades == [:wet, :sound]
  expect supply.events[2].action is :corrected(1, _, :wet)
}

test "a supply is one mill and species, however they're typed" {
  lines = [
    delivery_line("a", 0),
    delivery_line("b", 2, mill: " a\u{30a}sby", species: "PINE"),
    delivery_line("c", 4, mill: "Asby"),
    delivery_line("d", 6, species: "birch"),
  ]
  expect parse(lines.join("\r\n\r\n"))
      .map(each => "{each.mill} {each.species} {each.deliveries.size}")
    == ["Åsby pine 2", "Asby pine 1", "Åsby birch 1"]
}

test "a delivery may still be being sampled" {
  expect only_supply([unfinished_line("a", 8)]).deliveries[0].measured is none
}

test "a line has to agree with what happened before it" {
  first = delivery_line("a", 0, lasts: 5)
  expect refusal([first, delivery_line("a", 9, mill: "Ekhult")]) == "2: the id a is used twice"
  expect refusal([first, correction_line("a", 9, 14, :wet)]) == "2: a has no board 14"
  expect refusal([first, correction_line("a", 4, 1, :wet)])
    == "2: no delivery a had been measured by then"
  expect refusal([first, delivery_line("b", 4, resubmits: "a")])
    == "2: no delivery a had been measured by then"
  expect refusal([first, delivery_line("b", 9, resubmits: "b")])
    == "2: no delivery b had been measured by then"
  expect refusal([first, delivery_line("b", 9, resubmits: "a", species: "birch")])
    == "2: a is from another mill or species"
}

test "a line has to make sense by itself" {
  line = delivery_line("b", 0, resubmits: "a")
  expect refusal([delivery_line("a", 5, lasts: -1)]) == "1: sampling can't finish before it began"
  expect refusal([delivery_line("a", 0, boards: 0)])
    == "1: give both finished and boards, or neither"
  expect refusal([delivery_line("a", 0, mill: " ")]) == `1: "mill": can't be blank`
  expect refusal([line.replace(`"moisture":12`, each(`"moisture":-9`, `"moisture":"NaN"`))])
    == `1: "boards[0].moisture": must be a number, 0 or more`
  expect refusal([correction_line("a", 4, 0, :wet)]) == `1: "board": must be at least 1`
  expect refusal([line[..30]]) == "1: must be JSON, but ends too soon"
}

test "a misspelled field can't make a resubmission pass for a new load" {
  line = delivery_line("b", 0, resubmits: "a").replace("resubmits", "resubmit")
  expect refusal(["", line]) == "2: resubmit isn't allowed here. Did you mean resubmits?"
}

test "a misspelled reading is reported on its own line" {
  expect refusal(["", delivery_line("a", 0).replace("warp", "varp")])
    == `2: "boards[0]": varp isn't allowed here. Did you mean warp?`
}

test "wherever a line is damaged, the reason names no other line" {
  line = each(
    delivery_line("b", 2, boards: 2, resubmits: "a", mill: "Ek"),
    correction_line("a", 2, 1, :wet),
    takeover_line(2, "Ek", "pine"),
    withdrawal_line("a", 2),
  )
  damage = each("", "x", `"`, `"note":1,`)
  for at in 0..line.size {
    for rest in [line[at..], line[at + 1..]] {
      expect not refusal([delivery_line("a", 0), "{line[..at]}{damage}{rest}"]).contains("line 1")
    }
  }
}

fn three_supplies() -> List<Text> {
  [
    delivery_line("a", 0),
    delivery_line("b", 2, species: "birch"),
    delivery_line("c", 4, mill: "Ek", species: "oak"),
  ]
}

fn takeover_times(lines: [Text]) -> List<Moment?> {
  parse(lines.join("\n")).map(each => each.takeover)
}

test "the most specific takeover applies, whatever its time and its place in the file" {
  (of_species, of_mill, of_all) = each((1, 2, 3), (3, 2, 1), (2, 3, 1))
  lines = [takeover_line(of_all), takeover_line(of_species, "åSBY ", " Pine")]
    + three_supplies()
    + [takeover_line(of_mill, "A\u{30a}sby")]
  expect takeover_times(each(lines, lines.reversed()))
    == [some(hour(of_species)), some(hour(of_mill)), some(hour(of_all))]
}

test "a takeover covers no other mill or species" {
  at: Moment? = hour(9)
  expect takeover_times(three_supplies() + [takeover_line(9, "Åsby")]) == [at, at, none]
  expect takeover_times(three_supplies() + [takeover_line(9, "Åsby", "pine")]) == [at, none, none]
}

test "a takeover's names have to be those of one delivery" {
  lines = three_supplies()
  expect refusal(lines + [takeover_line(9, "Asby")]) == "4: no delivery is from Asby"
  expect refusal([takeover_line(9, "Ek", "pine")] + lines) == "1: no delivery is from Ek, pine"
  expect refusal(lines + [takeover_line(9, species: "pine")])
    == "4: a takeover of a species has to name its mill"
}

test "a takeover needn't be left with anything to cover" {
  overruled = [takeover_line(1), takeover_line(2, "Åsby"), takeover_line(3, "Åsby", "pine")]
  expect refusal(overruled + [delivery_line("a", 0)]) == "not refused"
  expect refusal([takeover_line(1)]) == "not refused"
}

test "of two takeovers with the same names, the later line is refused" {
  at = each(1, 5, 9)
  lines =
    three_supplies() + [takeover_line(5), takeover_line(5, "Ek"), takeover_line(5, "Ek", "oak")]
  expect refusal(lines + [takeover_line(at)]) == "7: every mill is taken over twice"
  expect refusal(lines + [takeover_line(at, "EK ")]) == "7: EK is taken over twice"
  expect refusal(lines + [takeover_line(at, "ek", " Oak")]) == "7: ek, Oak is taken over twice"
}

test "a second takeover and a damaged line are found in the order of the file" {
  twice = [takeover_line(1), takeover_line(2)]
  expect refusal(twice + ["x"]).starts_with("2: every mill")
  expect refusal([twice[0], "x", twice[1]]).starts_with("2: must be JSON")
}

test "a blank or misspelled name can't widen a takeover" {
  expect refusal([takeover_line(1, " ")]) == `1: "mill": can't be blank`
  expect refusal([takeover_line(1, "Ek", " ")]) == `1: "species": can't be blank`
  expect refusal([takeover_line(1, "Ek").replace("mill", "mil")])
    == "1: mil isn't allowed here. Did you mean mill?"
}

test "at one instant, a withdrawal is ordered as a correction is" {
  supply = only_supply([
    delivery_line("new", 5),
    withdrawal_line("new", 5),
    withdrawal_line("a", 5),
    correction_line("a", 5, 1, :wet),
    withdrawal_line("b", 5),
    delivery_line("b", 4),
    delivery_line("a", 0),
  ])
  expect supply.events.map(event => event.line) == [7, 7, 6, 6, 3, 4, 5, 1, 2, 1]
}

test "a withdrawal has to name a delivery that had begun" {
  slow = delivery_line("a", 5, lasts: 9)
  expect refusal([slow, withdrawal_line("a", each(5, 6, 99))]) == "not refused"
  expect refusal([slow, withdrawal_line("a", 4)]) == "2: no delivery a had begun by then"
  expect refusal([withdrawal_line("a", 5), slow]) == "1: no delivery a had begun by then"
  expect refusal([slow, withdrawal_line("A", 6)]) == "2: no delivery A had begun by then"
}

test "of two withdrawals of one delivery, the one that happens later is refused" {
  lines = [delivery_line("a", 0), withdrawal_line("a", 5)]
  expect refusal(lines + [withdrawal_line("a", each(5, 6))]) == "3: a is withdrawn twice"
  expect refusal(lines + [withdrawal_line("a", each(0, 4))]) == "2: a is withdrawn twice"
}

test "other lines can still name a withdrawn delivery, and its id stays taken" {
  lines = [delivery_line("a", 0), withdrawal_line("a", 2)]
  naming = each(
    correction_line("a", 4, 1, :wet),
    delivery_line("b", 4, resubmits: "a"),
    takeover_line(4, "Åsby"),
  )
  expect refusal(lines + [naming]) == "not refused"
  expect refusal(lines + [delivery_line("a", 4, mill: "Ek")]) == "3: the id a is used twice"
}

// A history for each time that a line can have, whose second line has `at` there.
fn histories_with_time(at: Str) -> List<List<Text>> {
  first = written.Delivery {
    id: "a",
    began: "0000-01-01T00:00:00Z",
    finished: "0000-01-01T00:00:00Z",
    boards: [written.board_of(:sound)],
  }

  seconds: List<written.Line> = [
    :delivery(written.Delivery { id: "b", mill: "m", species: "s", began: at }),
    :delivery(written.Delivery { ..first, id: "b", finished: at }),
    :correction(written.Correction("a", at, 1, :wet)),
    :withdrawal(written.Withdrawal { delivery: "a", at }),
    :takeover(written.Takeover { at }),
  ]
  seconds.map(second => [written.line(:delivery(first)), written.line(second)])
}

type Offset = Int where -24 * 60 < it < 24 * 60  // in minutes

test "any time is refused just if its zone takes it outside the years 0000 to 9999" (
  offset: Offset,
) {
  zone = "{if offset < 0 { "-" } else { "+" }}{(offset.abs() / 60).zero_pad(2)}:"
    + (offset.abs() % 60).zero_pad(2)
  (clock, is_outside) =
    each(("0000-01-01T00:00:00", offset > 0), ("9999-12-31T23:59:59.999999", offset < 0))
  for lines in histories_with_time("{clock}{zone}") {
    answer = refusal(lines)
    if is_outside {
      expect answer.starts_with("2: ") and answer.ends_with("in the years 0000 to 9999, in UTC")
    } else {
      expect answer == "not refused"
    }
  }
}
