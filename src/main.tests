// These tests run the real main on a simulated machine.
import server/scenarios { CommandResult }
import ./command { run_timber, run_with_files }
import ./helpers {
  Happening, correction_line, delivery_line, example_rules, example_rules_json, lines_of, november,
  rules_allowing, takeover_line, withdrawal_line,
}
import ./old_record { OldRecord }
import ./rules { Plan }

test "it exits with 0 when the two systems agree" with scenarios {
  stdout = """
    Åsby, pine: 1 delivery
      Next delivery: normal inspection, 8 boards (old record: 8)
      Every sample size and verdict so far is the same.

    Sample sizes differ for 0 of 1 delivery, and for 0 still to come.

    """
  expect run_timber([delivery_line("a", 0)]) == CommandResult { stdout }
  expect run_timber([]).exit_code == 0
}

test "it shows the sample sizes that differ, and exits with 1" with scenarios {
  lines = [
    delivery_line("a", 0, wet: 2),
    delivery_line("b", 2),
    delivery_line("c", 4, wet: 1),
    correction_line("c", 6, 2, true),
    delivery_line("d", 8, boards: 8),
  ]
  stdout = """
    Åsby, pine: 4 deliveries
      Next delivery: strict inspection, 13 boards (old record: 8)

      Delivery  Old size  New size  Old verdict  New verdict
      d                8        13  accepted     undecided (8 measured)

      Old size 8, new size 13, from d to the next delivery.
      The shortest history has 3 lines:
        line 1  1970-01-01 01:00 UTC  a  rejected
        line 3  1970-01-01 05:00 UTC  c  accepted
        line 4  1970-01-01 06:00 UTC  c  board 2 corrected to wet

    Sample sizes differ for 1 of 4 deliveries, and for 1 still to come.

    """
  expect run_timber(lines) == CommandResult { exit_code: 1, stdout }
}

test "a search that was cut short says so" with scenarios {
  lines = lines_of([:good_loads(2), :load(2, :large), :sorted_load(0, 0), :good_loads(3)])
  expect run_timber(lines).stdout.contains("The shortest history has 6 lines:")
  expect run_timber(lines, tries: 7).stdout.contains(
    "The shortest history found has 6 lines (searched fully: the last 3 of 9 earlier lines):"
  )
}

fn twelve_for_light() -> Rules {
  light = Plan { sample_size: 4, defects_allowed: 1 }
  Rules { ..example_rules(), light, accepted_for_light: 12 }
}

test "by default, every smaller choice among 12 earlier lines is tried" with scenarios {
  // Only all 12 loads together earn light inspection, so no choice can be skipped.
  supplied = twelve_for_light()
  lines = lines_of([:good_loads(3), :good_loads(3), :good_loads(3)])
  expect run_timber(lines, supplied).stdout.contains("The shortest history has 12 lines:")

  // There are 4,094 smaller choices, besides the empty one. Leaving out even one has to be said.
  expect run_timber(lines, supplied, tries: 4094).stdout.contains("The shortest history has")
  expect run_timber(lines, supplied, tries: 4093).stdout.contains(
    "The shortest history found has 12 lines (searched fully: the last 11 of 12 earlier lines):"
  )
}

test "a history shows where samplings overlapped" with scenarios {
  lines = lines_of([:good_loads(3)])
    + [delivery_line("slow", 8, lasts: 9), delivery_line("a", 10), delivery_line("b", 12)]
  expect run_timber(lines).stdout.contains("line 5  1970-01-01 08:00 UTC  slow  sampling began\n")
}

test "another mill or species neither completes a streak nor ends it" with scenarios {
  four = List.filled_by(4, at => delivery_line("d{at}", 2 * at))
  wet = each(0, 2)
  others = [delivery_line("x", 8, wet, species: "oak"), delivery_line("y", 8, wet, mill: "Ek")]
  expect run_timber(four + others).stdout.lines()[1].contains("normal inspection")
  expect run_timber(four + others + [delivery_line("z", 10)]).stdout.lines()[1].contains("light")
}

test "input that can't be used is refused before anything is printed" with scenarios {
  expect run_with_files("rules", example_rules_json, "").exit_code == 2
  expect run_with_files("rules x", example_rules_json, "")
    == CommandResult { exit_code: 2, stderr: "timber: x: no such file or folder\n" }
  expect run_timber([delivery_line("a", 0), correction_line("a", 2, 14, true)])
    == CommandResult { exit_code: 2, stderr: "timber: history: line 2: a has no board 14\n" }
  expect run_with_files("rules history", "[]", "")
    == CommandResult { exit_code: 2, stderr: "timber: rules: must be an object\n" }
}

// How many loads the command replays through the old record, if `count` more follow `start`. Each
// has this many boards, and the first ones of every 40 have these numbers of wet boards.
fn loads_replayed(supplied: Rules, start: [Text], count: Size, boards: Size, wet: [Int]) -> Int {
  rest = List.filled_by(
    count,
    at => delivery_line("r{at}", 100 + 2 * at, wet.get(at % 40) else 0, boards),
  )
  before = OldRecord.open_lot.calls.size
  expect run_timber(start + rest, supplied, tries: 0).exit_code == 1
  OldRecord.open_lot.calls.size - before
}

test "a cause from long ago isn't searched for afresh at each difference" with scenarios {
  set_time_limit(120s)

  // A correction leads to strict inspection, which samples of eight boards can never end.
  start = lines_of([
    :good_loads(0),
    :correction(0, 1, true),
    :load(2, :large),
    :load(0, :medium),
    :load(0, :medium),
    :load(0, :medium),
    :load(0, :medium),
  ])
  supplied = example_rules()
  expect loads_replayed(supplied, start, 800, 8, [2])
    < 6 * loads_replayed(supplied, start, 200, 8, [2])
}

test "the search grows with the history, whichever level the rules keep a mill at" with scenarios {
  set_time_limit(120s)

  // The start decides the level. No later sample is enough for a verdict, except in the old record.
  start =
    lines_of(each([Happening.good_loads(3), :good_loads(0)], [:load(3, :large), :load(3, :large)]))
  wet: List<Int> = each([2], [2, 2])
  supplied = rules_allowing(2)
  expect loads_replayed(supplied, start, 800, 3, wet)
    < 6 * loads_replayed(supplied, start, 200, 3, wet)
}

test "resubmitting a load doesn't spare a mill strict inspection" with scenarios {
  lines = [
    delivery_line("A", november(2, 8), wet: 2),
    delivery_line("Ab", november(3, 8), resubmits: "A"),
    delivery_line("B", november(4, 8)),
    delivery_line("C", november(5, 8)),
    delivery_line("D", november(6, 8)),
    delivery_line("E", november(9, 8), wet: 2),
  ]
  stdout = """
    Åsby, pine: 6 deliveries
      Next delivery: strict inspection, 13 boards (old record: 8)
      Every sample size and verdict so far is the same.

      Old size 8, new size 13, for the next delivery.
      The shortest history has 6 lines:
        line 1  2026-11-02 09:00 UTC  A              rejected
        line 2  2026-11-03 09:00 UTC  Ab (A sorted)  accepted
        line 3  2026-11-04 09:00 UTC  B              accepted
        line 4  2026-11-05 09:00 UTC  C              accepted
        line 5  2026-11-06 09:00 UTC  D              accepted
        line 6  2026-11-09 09:00 UTC  E              rejected

    Sample sizes differ for 0 of 6 deliveries, and for 1 still to come.

    """
  expect run_timber(lines) == CommandResult { exit_code: 1, stdout }
}

test "nor does a resubmission whose sample is too small to judge" with scenarios {
  lines = [
    delivery_line("A", november(2, 8), wet: 2),
    delivery_line("Ab", november(3, 8), boards: 5, resubmits: "A"),
    delivery_line("B", november(4, 8)),
    delivery_line("C", november(5, 8)),
    delivery_line("D", november(6, 8)),
    delivery_line("E", november(9, 8), wet: 2),
  ]
  stdout = """
    Åsby, pine: 6 deliveries
      Next delivery: strict inspection, 13 boards (old record: 8)

      Delivery  Old size  New size  Old verdict  New verdict
      Ab               8         8  accepted     undecided (5 measured)

      Old size 8, new size 13, for the next delivery.
      The shortest history has 6 lines:
        line 1  2026-11-02 09:00 UTC  A              rejected
        line 2  2026-11-03 09:00 UTC  Ab (A sorted)  old: accepted, new: undecided
        line 3  2026-11-04 09:00 UTC  B              accepted
        line 4  2026-11-05 09:00 UTC  C              accepted
        line 5  2026-11-06 09:00 UTC  D              accepted
        line 6  2026-11-09 09:00 UTC  E              rejected

    Sample sizes differ for 0 of 6 deliveries, and for 1 still to come.

    """
  expect run_timber(lines) == CommandResult { exit_code: 1, stdout }
}

test "an undecided first delivery still takes a place in the window" with scenarios {
  lines = [
    delivery_line("A", november(2, 8), wet: 2),
    delivery_line("Ab", november(3, 8), resubmits: "A"),
    delivery_line("B", november(4, 8)),
    delivery_line("C", november(5, 8), boards: 5),
    delivery_line("D", november(6, 8)),
    delivery_line("E", november(9, 8)),
    delivery_line("F", november(10, 8), wet: 2),
  ]
  stdout = """
    Åsby, pine: 7 deliveries
      Next delivery: normal inspection, 8 boards (old record: 8)

      Delivery  Old size  New size  Old verdict  New verdict
      C                8         8  accepted     undecided (5 measured)
      F                5         8  rejected     rejected

      Old size 5, new size 8, for F.
      The shortest history has 6 lines:
        line 1  2026-11-02 09:00 UTC  A              rejected
        line 2  2026-11-03 09:00 UTC  Ab (A sorted)  accepted
        line 3  2026-11-04 09:00 UTC  B              accepted
        line 4  2026-11-05 09:00 UTC  C              old: accepted, new: undecided
        line 5  2026-11-06 09:00 UTC  D              accepted
        line 6  2026-11-09 09:00 UTC  E              accepted

    Sample sizes differ for 1 of 7 deliveries, and for 0 still to come.

    """
  expect run_timber(lines) == CommandResult { exit_code: 1, stdout }
}

test "a rejected resubmission counts, even once it's resubmitted in turn" with scenarios {
  lines = [
    delivery_line("A", november(2, 8), wet: 2),
    delivery_line("Ab", november(3, 8), wet: 2, resubmits: "A"),
    delivery_line("Ac", november(4, 8), resubmits: "Ab"),
  ]
  stdout = """
    Åsby, pine: 3 deliveries
      Next delivery: strict inspection, 13 boards (old record: 13)
      Every sample size and verdict so far is the same.

    Sample sizes differ for 0 of 3 deliveries, and for 0 still to come.

    """
  expect run_timber(lines) == CommandResult { stdout }
}

fn strict_at_once() -> Rules { Rules { ..example_rules(), rejected_for_strict: 1 } }

test "a load that begins as another is rejected gets the stricter plan" with scenarios {
  lines = [delivery_line("B", november(2, 9)), delivery_line("A", november(2, 8), wet: 2)]
  stdout = """
    Åsby, pine: 2 deliveries
      Next delivery: strict inspection, 13 boards (old record: 8)

      Delivery  Old size  New size  Old verdict  New verdict
      B                8        13  accepted     accepted

      Old size 8, new size 13, from B to the next delivery.
      The shortest history has 1 line:
        line 2  2026-11-02 09:00 UTC  A  rejected

    Sample sizes differ for 1 of 2 deliveries, and for 1 still to come.

    """
  expect run_timber(lines, strict_at_once()) == CommandResult { exit_code: 1, stdout }
}

test "a load can be resubmitted at the instant of its rejection, on an earlier line"
    with scenarios {
  lines = [
    delivery_line("Ab", november(2, 9), resubmits: "A"),
    delivery_line("A", november(2, 8), wet: 2),
  ]
  stdout = """
    Åsby, pine: 2 deliveries
      Next delivery: normal inspection, 8 boards (old record: 8)
      Every sample size and verdict so far is the same.

    Sample sizes differ for 0 of 2 deliveries, and for 0 still to come.

    """
  expect run_timber(lines) == CommandResult { stdout }
}

test "a history shows a result before a correction of the same instant" with scenarios {
  lines = [
    delivery_line("B", november(2, 9)),
    correction_line("A", november(2, 9), 2, true),
    delivery_line("A", november(2, 8), wet: 1),
  ]
  stdout = """
    Åsby, pine: 2 deliveries
      Next delivery: strict inspection, 13 boards (old record: 8)

      Delivery  Old size  New size  Old verdict  New verdict
      B                8        13  accepted     accepted

      Old size 8, new size 13, from B to the next delivery.
      The shortest history has 2 lines:
        line 3  2026-11-02 09:00 UTC  A  accepted
        line 2  2026-11-02 09:00 UTC  A  board 2 corrected to wet

    Sample sizes differ for 1 of 2 deliveries, and for 1 still to come.

    """
  expect run_timber(lines, strict_at_once()) == CommandResult { exit_code: 1, stdout }
}

test "samplings that begin and finish at one instant go by their lines" with scenarios {
  lines = [
    delivery_line("A", november(2, 8), lasts: 0),
    delivery_line("B", november(2, 8), wet: 2, lasts: 0),
    delivery_line("C", november(2, 8), lasts: 0),
  ]
  stdout = """
    Åsby, pine: 3 deliveries
      Next delivery: strict inspection, 13 boards (old record: 8)

      Delivery  Old size  New size  Old verdict  New verdict
      C                8        13  accepted     accepted

      Old size 8, new size 13, from C to the next delivery.
      The shortest history has 1 line:
        line 2  2026-11-02 08:00 UTC  B  rejected

    Sample sizes differ for 1 of 3 deliveries, and for 1 still to come.

    """
  expect run_timber(lines, strict_at_once()) == CommandResult { exit_code: 1, stdout }
}

test "a takeover counts the early deliveries' news of its instant, and nothing else"
    with scenarios {
  lines = [
    takeover_line(5),
    delivery_line("instant", 5, wet: 2, lasts: 0),
    delivery_line("a", 0, wet: 2),
    delivery_line("b", 4, wet: 1),
  ]
  start = "  Takeover at 1970-01-01 05:00 UTC, after 2 deliveries:"
  expect run_timber(lines + [correction_line("b", 5, 2, true)]).stdout
    .contains("{start} strict inspection, 13 boards (old record: 8)\n")
  expect run_timber(lines + [correction_line("b", 6, 2, true)]).stdout
    .contains("{start} normal inspection, 8 boards (old record: 8)\n")
}

test "a resubmission after a takeover takes back its level, but not its line" with scenarios {
  lines = lines_of([:good_loads(3), :good_loads(0)])
    + [takeover_line(10), delivery_line("again", each(10, 11), resubmits: "d0")]
  stdout = run_timber(lines).stdout
  expect stdout.contains("Next delivery: normal inspection")
  expect stdout.contains("after 5 deliveries: light inspection, 5 boards (old record: 5)\n")
}

test "a takeover is shown however far it is from the deliveries" with scenarios {
  lines = [delivery_line("a", 0), takeover_line(0)]
  one_board = Plan { sample_size: 1, defects_allowed: 0 }
  supplied = Rules { ..example_rules(), light: one_board, normal: one_board }
  expect run_timber([lines[0], lines[1].replace("1970", "1900")], supplied).stdout.contains(
    "Takeover at 1900-01-01 00:00 UTC, after 0 deliveries: normal inspection, 1 board (old"
  )
  expect run_timber([lines[0], lines[1].replace("1970", "9999")], supplied).stdout
    .contains("Takeover at 9999-01-01 00:00 UTC, after 1 delivery: normal inspection, 1 board (old")
}

test "under a takeover, the old record isn't asked about choices that the rules exclude"
    with scenarios {
  // None of the 4,094 smaller choices has the 12 good loads that light inspection takes.
  supplied = twelve_for_light()
  lines = lines_of([:good_loads(3), :good_loads(3), :good_loads(3)]) + [takeover_line(99)]
  expect run_timber(lines, supplied).stdout.contains("The shortest history has 12 lines:")
  expect OldRecord.open_lot.calls.size < 500
}

test "an early delivery that's withdrawn is just that, measured or not" with scenarios {
  lines = [
    delivery_line("a", 0, boards: 2),
    `{"type":"delivery","id":"b","mill":"Åsby","species":"pine","began":"1970-01-01T02:00:00Z"}`,
    withdrawal_line("a", 4),
    withdrawal_line("b", 4),
    takeover_line(9),
  ]
  stdout = """
    Åsby, pine: 2 deliveries
      Next delivery: normal inspection, 8 boards (old record: 8)
      To reach light inspection: 5 more accepted in a row
      Takeover at 1970-01-01 09:00 UTC, after 2 deliveries: normal inspection, 8 boards (old record: 8)

      Delivery  Old size  New size  Old verdict  New verdict
      a                8         8  accepted     withdrawn
      b                8         8  undecided    withdrawn

    Sample sizes differ for 0 of 2 deliveries, and for 0 still to come.

    """
  expect run_timber(lines) == CommandResult { stdout }
}

test "a sample size is written the same way everywhere, with no comma" with scenarios {
  supplied = Rules {
    ..example_rules(),
    normal: Plan { sample_size: 1200, defects_allowed: 1 },
    strict: Plan { sample_size: 2000, defects_allowed: 1 },
  }

  stdout = """
    Ekhult, pine: 1 delivery
      Next delivery: normal inspection, 1200 boards (old record: 8)

      Delivery  Old size  New size  Old verdict  New verdict
      A                8      1200  rejected     rejected

      Old size 8, new size 1200, from A to the next delivery.
      It takes no history: the normal plans differ.

    Sample sizes differ for 1 of 1 delivery, and for 1 still to come.

    """
  expect run_timber([delivery_line("A", november(1, 8), wet: 2, mill: "Ekhult")], supplied)
    == CommandResult { exit_code: 1, stdout }
}

test "nor do counts of deliveries have commas" with scenarios {
  lines = List.filled_by(1000, at => delivery_line("d{at}", 2 * at, boards: 8))
  stdout = """
    Åsby, pine: 1000 deliveries
      Next delivery: light inspection, 5 boards (old record: 5)
      Takeover at 2026-11-01 00:00 UTC, after 1000 deliveries: light inspection, 5 boards (old record: 5)
      Every sample size and verdict so far is the same.

    Sample sizes differ for 0 of 1000 deliveries, and for 0 still to come.

    """
  expect run_timber(lines + [takeover_line(november(1, 0))]) == CommandResult { stdout }
}

test "a takeover that's in the year 10000 in UTC is a bad line" with scenarios {
  lines = [delivery_line("A", 0), `{"type":"takeover","at":"9999-12-31T23:59:59-12:00"}`]
  stderr = "timber: history: line 2: \"at\": must be in the years 0000 to 9999, in UTC\n"
  expect run_timber(lines) == CommandResult { exit_code: 2, stderr }
}
