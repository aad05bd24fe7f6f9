// Takeovers, run through the real main.
import server/scenarios { CommandResult }
import ./command { run_timber }
import ./helpers {
  correction_line, delivery_line, ekhult_pine, example_rules, good_loads, november, rules_allowing,
  takeover_at, takeover_line,
}
import ./rules { Plan, Rules }

test "samples of the old size earn light inspection under rules that ask for more" with scenarios {
  lines = [
    ekhult_pine("A1", november(1, 8)),
    ekhult_pine("A2", november(2, 8)),
    ekhult_pine("A3", november(3, 8)),
    ekhult_pine("A4", november(4, 8)),
    ekhult_pine("A5", november(5, 8)),
    ekhult_pine("A6", november(6, 8), boards: 5),
    ekhult_pine("A7", november(7, 8), boards: 5),
    ekhult_pine("A8", november(8, 8), boards: 5),
    ekhult_pine("A9", november(9, 8), boards: 5),
    ekhult_pine("A10", november(10, 8), boards: 5),
    ekhult_pine("A11", november(11, 8), boards: 5),
    takeover_line(november(12, 0)),
  ]
  stdout = """
    Ekhult, pine: 11 deliveries
      Next delivery: light inspection, 5 boards (old record: 5)
      Takeover at 2026-11-12 00:00 UTC, after 11 deliveries: light inspection, 5 boards (old record: 5)

      Delivery  Old size  New size  Old verdict  New verdict
      A6               5         8  accepted     accepted by the old plan
      A7               5         8  accepted     accepted by the old plan
      A8               5         8  accepted     accepted by the old plan
      A9               5         8  accepted     accepted by the old plan
      A10              5         8  accepted     accepted by the old plan

      Old size 5, new size 8, from A6 to A10.
      The shortest history has 5 lines:
        line 1  2026-11-01 09:00 UTC  A1  accepted
        line 2  2026-11-02 09:00 UTC  A2  accepted
        line 3  2026-11-03 09:00 UTC  A3  accepted
        line 4  2026-11-04 09:00 UTC  A4  accepted
        line 5  2026-11-05 09:00 UTC  A5  accepted

    Sample sizes differ for 5 of 11 deliveries, and for 0 still to come.

    """
  supplied = Rules { ..example_rules(), accepted_for_light: 10 }
  expect run_timber(lines, supplied) == CommandResult { exit_code: 1, stdout }
}

test "a takeover doesn't inherit the old record's streak, with its resubmitted load"
    with scenarios {
  lines = [
    takeover_line(november(7, 0), "Ekhult"),
    ekhult_pine("A", november(1, 8), wet: 2),
    ekhult_pine("A2", november(2, 8), resubmits: "A"),
    ekhult_pine("B", november(3, 8)),
    ekhult_pine("C", november(4, 8)),
    ekhult_pine("D", november(5, 8)),
    ekhult_pine("E", november(6, 8)),
  ]
  stdout = """
    Ekhult, pine: 6 deliveries
      Next delivery: normal inspection, 8 boards (old record: 5)
      To reach light inspection: 1 more accepted in a row
      Takeover at 2026-11-07 00:00 UTC, after 6 deliveries: normal inspection, 8 boards (old record: 5)
      Every sample size and verdict so far is the same.

      Old size 5, new size 8, for the next delivery.
      The shortest history has 6 lines:
        line 2  2026-11-01 09:00 UTC  A              rejected
        line 3  2026-11-02 09:00 UTC  A2 (A sorted)  accepted
        line 4  2026-11-03 09:00 UTC  B              accepted
        line 5  2026-11-04 09:00 UTC  C              accepted
        line 6  2026-11-05 09:00 UTC  D              accepted
        line 7  2026-11-06 09:00 UTC  E              accepted

    Sample sizes differ for 0 of 6 deliveries, and for 1 still to come.

    """
  expect run_timber(lines) == CommandResult { exit_code: 1, stdout }
}

test "a load that begins at the takeover gets the supplied plan, unlike one under way"
    with scenarios {
  lines = [
    ekhult_pine("A", november(1, 8), wet: 1),
    ekhult_pine("B", november(2, 8), wet: 1, lasts: 4),
    ekhult_pine("C", november(2, 10), wet: 1, boards: 10, lasts: 3),
    ekhult_pine("C2", november(3, 8), boards: 10, resubmits: "C"),
    ekhult_pine("D", november(4, 8), boards: 10),
    takeover_line(november(2, 10)),
  ]
  stdout = """
    Ekhult, pine: 5 deliveries
      Next delivery: normal inspection, 10 boards (old record: 5)
      To reach light inspection: 4 more accepted in a row
      Takeover at 2026-11-02 10:00 UTC, after 2 deliveries: normal inspection, 10 boards (old record: 8)

      Delivery  Old size  New size  Old verdict  New verdict
      A                8        10  accepted     accepted by the old plan
      B                8        10  accepted     accepted by the old plan
      C                8        10  accepted     rejected
      C2               8        10  accepted     accepted
      D                8        10  accepted     accepted

      Old size 8, new size 10, from A to D.
      It takes no history: the normal plans differ.

      Old size 5, new size 10, for the next delivery.
      The shortest history has 5 lines:
        line 1  2026-11-01 09:00 UTC  A              accepted
        line 2  2026-11-02 08:00 UTC  B              sampling began
        line 3  2026-11-02 10:00 UTC  C              sampling began
        line 2  2026-11-02 12:00 UTC  B              accepted
        line 3  2026-11-02 13:00 UTC  C              old: accepted, new: rejected
        line 4  2026-11-03 09:00 UTC  C2 (C sorted)  accepted
        line 5  2026-11-04 09:00 UTC  D              accepted

    Sample sizes differ for 5 of 5 deliveries, and for 1 still to come.

    """
  supplied = Rules { ..example_rules(), normal: Plan { sample_size: 10, defects_allowed: 0 } }
  expect run_timber(lines, supplied) == CommandResult { exit_code: 1, stdout }
}

test "a correction after the takeover goes by the old plan, and leaves its line alone"
    with scenarios {
  lines = [
    ekhult_pine("A", november(1, 8), wet: 2),
    ekhult_pine("B", november(2, 8), wet: 2),
    takeover_line(november(3, 0)),
    correction_line("B", november(4, 9), 1, :sound),
  ]
  stdout = """
    Ekhult, pine: 2 deliveries
      Next delivery: normal inspection, 8 boards (old record: 13)
      To reach light inspection: 4 more accepted in a row
      Takeover at 2026-11-03 00:00 UTC, after 2 deliveries: strict inspection, 13 boards (old record: 13)
      Every sample size and verdict so far is the same.

      Old size 13, new size 8, for the next delivery.
      The shortest history has 3 lines:
        line 1  2026-11-01 09:00 UTC  A  rejected
        line 2  2026-11-02 09:00 UTC  B  rejected
        line 4  2026-11-04 09:00 UTC  B  board 1 corrected to sound

    Sample sizes differ for 0 of 2 deliveries, and for 1 still to come.

    """
  expect run_timber(lines, rules_allowing(0)) == CommandResult { exit_code: 1, stdout }
}

test "each mill and species is taken over by the most specific line" with scenarios {
  lines = [
    takeover_line(november(9, 0)),
    takeover_line(november(1, 0), " EKHULT"),
    takeover_line(november(3, 0), "ekhult", "Oak"),
    ekhult_pine("P1", november(2, 8), wet: 1),
    delivery_line("O1", november(2, 9), wet: 1, boards: 8, mill: "Ekhult", species: "oak"),
    delivery_line("S1", november(2, 10), wet: 1, boards: 8, mill: "Åsby"),
    delivery_line("O2", november(4, 8), boards: 8, mill: "Ekhult", species: "oak"),
    delivery_line("S2", november(4, 10), wet: 1, boards: 8, mill: "Åsby"),
  ]
  stdout = """
    Ekhult, pine: 1 delivery
      Next delivery: normal inspection, 8 boards (old record: 8)
      To reach light inspection: 5 more accepted in a row
      Takeover at 2026-11-01 00:00 UTC, after 0 deliveries: normal inspection, 8 boards (old record: 8)

      Delivery  Old size  New size  Old verdict  New verdict
      P1               8         8  accepted     rejected

    Ekhult, oak: 2 deliveries
      Next delivery: normal inspection, 8 boards (old record: 8)
      To reach light inspection: 3 more accepted in a row
      Takeover at 2026-11-03 00:00 UTC, after 1 delivery: normal inspection, 8 boards (old record: 8)
      Every sample size and verdict so far is the same.

    Åsby, pine: 2 deliveries
      Next delivery: normal inspection, 8 boards (old record: 8)
      To reach light inspection: 3 more accepted in a row
      Takeover at 2026-11-09 00:00 UTC, after 2 deliveries: normal inspection, 8 boards (old record: 8)
      Every sample size and verdict so far is the same.

    Sample sizes differ for 0 of 5 deliveries, and for 0 still to come.

    """
  expect run_timber(lines, rules_allowing(0)) == CommandResult { stdout }
}

test "a short early sample is undecided, and a mill with no takeover gets no new lines"
    with scenarios {
  lines = [
    takeover_line(november(3, 9), "Ekhult"),
    ekhult_pine("A", november(1, 8), wet: 2),
    ekhult_pine("B", november(2, 8), boards: 4),
    ekhult_pine("C", november(3, 8), wet: 2),
    ekhult_pine("D", november(4, 8), boards: 13),
    delivery_line("S", november(5, 8), boards: 4, mill: "Åsby"),
  ]
  stdout = """
    Ekhult, pine: 4 deliveries
      Next delivery: strict inspection, 13 boards (old record: 13)
      To reach normal inspection: 2 more accepted in a row
      Takeover at 2026-11-03 09:00 UTC, after 3 deliveries: strict inspection, 13 boards (old record: 13)

      Delivery  Old size  New size  Old verdict  New verdict
      B                8         8  accepted     undecided (4 measured) by the old plan

    Åsby, pine: 1 delivery
      Next delivery: normal inspection, 8 boards (old record: 8)

      Delivery  Old size  New size  Old verdict  New verdict
      S                8         8  accepted     undecided (4 measured)

    Sample sizes differ for 0 of 5 deliveries, and for 0 still to come.

    """
  expect run_timber(lines) == CommandResult { stdout }
}

test "a takeover counts the early deliveries' news of its instant, and nothing else"
    with scenarios {
  lines = [
    takeover_line(5),
    delivery_line("instant", 5, wet: 2, lasts: 0),
    delivery_line("a", 0, wet: 2),
    delivery_line("b", 4, wet: 1),
  ]
  start = "  Takeover at 1970-01-01 05:00 UTC, after 2 deliveries:"
  expect run_timber(lines + [correction_line("b", 5, 2, :wet)]).stdout
    .contains("{start} strict inspection, 13 boards (old record: 8)\n")
  expect run_timber(lines + [correction_line("b", 6, 2, :wet)]).stdout
    .contains("{start} normal inspection, 8 boards (old record: 8)\n")
}

test "a resubmission after a takeover takes back its level, but not its line" with scenarios {
  lines = good_loads(5) + [takeover_line(10), delivery_line("again", each(10, 11), resubmits: "d0")]
  stdout = run_timber(lines).stdout
  expect stdout.contains("Next delivery: normal inspection")
  expect stdout.contains("after 5 deliveries: light inspection, 5 boards (old record: 5)\n")
}

test "a takeover is shown however far it is from the deliveries" with scenarios {
  load = delivery_line("a", 0)
  one_board = Plan { sample_size: 1, defects_allowed: 0 }
  supplied = Rules { ..example_rules(), light: one_board, normal: one_board }
  expect run_timber([load, takeover_at("1900-01-01T00:00:00Z")], supplied).stdout.contains(
    "Takeover at 1900-01-01 00:00 UTC, after 0 deliveries: normal inspection, 1 board (old"
  )
  expect run_timber([load, takeover_at("9999-01-01T00:00:00Z")], supplied).stdout
    .contains("Takeover at 9999-01-01 00:00 UTC, after 1 delivery: normal inspection, 1 board (old")
}

test "the old size is asked for until a takeover that's later than every event" with scenarios {
  lines = [
    ekhult_pine("P1", november(1, 8), wet: 2, boards: 13),
    ekhult_pine("P2", november(2, 8), wet: 2, boards: 13),
    correction_line("P2", november(3, 8), 1, :sound),
    delivery_line("B1", november(1, 8), wet: 2, mill: "Ekhult", species: "birch"),
    delivery_line("B2", november(2, 8), wet: 2, mill: "Ekhult", species: "birch"),
    correction_line("B2", november(3, 8), 1, :sound),
    takeover_line(november(20, 0)),
    takeover_line(november(3, 8), "Ekhult", "birch"),
  ]
  stdout = """
    Ekhult, pine: 2 deliveries
      Next delivery: normal inspection, 8 boards (old record: 13)
      Until the takeover, measure 13 boards by the old plan
      To reach light inspection: 4 more accepted in a row
      Takeover at 2026-11-20 00:00 UTC, after 2 deliveries: normal inspection, 8 boards (old record: 13)
      Every sample size and verdict so far is the same.

      Old size 13, new size 8, for the next delivery.
      The shortest history has 3 lines:
        line 1  2026-11-01 09:00 UTC  P1  rejected
        line 2  2026-11-02 09:00 UTC  P2  rejected
        line 3  2026-11-03 08:00 UTC  P2  board 1 corrected to sound

    Ekhult, birch: 2 deliveries
      Next delivery: normal inspection, 8 boards (old record: 13)
      To reach light inspection: 4 more accepted in a row
      Takeover at 2026-11-03 08:00 UTC, after 2 deliveries: normal inspection, 8 boards (old record: 13)
      Every sample size and verdict so far is the same.

      Old size 13, new size 8, for the next delivery.
      The shortest history has 3 lines:
        line 4  2026-11-01 09:00 UTC  B1  rejected
        line 5  2026-11-02 09:00 UTC  B2  rejected
        line 6  2026-11-03 08:00 UTC  B2  board 1 corrected to sound

    Sample sizes differ for 0 of 4 deliveries, and for 2 still to come.

    """
  expect run_timber(lines) == CommandResult { exit_code: 1, stdout }
}

test "an old size that's smaller than the new one isn't asked for" with scenarios {
  lines = List.filled_by(5, at => ekhult_pine("G{at}", november(at + 1, 8), boards: 13))
    + [takeover_line(november(20, 0))]
  stdout = """
    Ekhult, pine: 5 deliveries
      Next delivery: normal inspection, 8 boards (old record: 5)
      To reach light inspection: 1 more accepted in a row
      Takeover at 2026-11-20 00:00 UTC, after 5 deliveries: normal inspection, 8 boards (old record: 5)
      Every sample size and verdict so far is the same.

      Old size 5, new size 8, for the next delivery.
      The shortest history has 5 lines:
        line 1  2026-11-01 09:00 UTC  G0  accepted
        line 2  2026-11-02 09:00 UTC  G1  accepted
        line 3  2026-11-03 09:00 UTC  G2  accepted
        line 4  2026-11-04 09:00 UTC  G3  accepted
        line 5  2026-11-05 09:00 UTC  G4  accepted

    Sample sizes differ for 0 of 5 deliveries, and for 1 still to come.

    """
  supplied = Rules { ..example_rules(), accepted_for_light: 6 }
  expect run_timber(lines, supplied) == CommandResult { exit_code: 1, stdout }
}

test "a history of just a takeover has nothing to show" with scenarios {
  stdout = "Sample sizes differ for 0 of 0 deliveries, and for 0 still to come.\n"
  expect run_timber([takeover_line(november(1, 0))]) == CommandResult { stdout }
}

test "a takeover can't name one delivery's mill and another's species" with scenarios {
  lines = [
    ekhult_pine("A", november(1, 8)),
    delivery_line("S", november(1, 8), boards: 8, mill: "Åsby", species: "oak"),
    takeover_line(november(2, 0), "Ekhult", "oak"),
  ]
  stderr = "timber: history: line 3: no delivery is from Ekhult, oak\n"
  expect run_timber(lines) == CommandResult { exit_code: 2, stderr }
}

test "a second takeover of a mill is refused, even with an earlier time" with scenarios {
  lines = [
    takeover_line(november(5, 0), "Ekhult"),
    ekhult_pine("A", november(1, 8)),
    takeover_line(november(3, 0)),
    takeover_line(november(2, 0), "EKHULT "),
  ]
  stderr = "timber: history: line 4: EKHULT is taken over twice\n"
  expect run_timber(lines) == CommandResult { exit_code: 2, stderr }
}

test "a takeover that's in the year 10000 in UTC is a bad line" with scenarios {
  lines = [delivery_line("A", 0), takeover_at("9999-12-31T23:59:59-12:00")]
  stderr = "timber: history: line 2: \"at\": must be in the years 0000 to 9999, in UTC\n"
  expect run_timber(lines) == CommandResult { exit_code: 2, stderr }
}
