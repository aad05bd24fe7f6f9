// Withdrawals, run through the real main.
import server/scenarios { CommandResult }
import ./command { run_timber }
import ./helpers {
  correction_line, delivery_line, ekhult_pine, graded_line, november, sample, takeover_line,
  unfinished_line, withdrawal_line,
}

test "a rejected load that was entered twice no longer leads to strict inspection" with scenarios {
  lines = [
    ekhult_pine("D1", november(2, 8), wet: 2),
    ekhult_pine("D1x", november(2, 10), wet: 2),
    withdrawal_line("D1x", november(2, 15)),
  ]
  stdout = """
    Ekhult, pine: 2 deliveries
      Next delivery: normal inspection, 8 boards (old record: 13)

      Delivery  Old size  New size  Old verdict  New verdict
      D1x              8         8  rejected     withdrawn

      Old size 13, new size 8, for the next delivery.
      The shortest history has 3 lines:
        line 1  2026-11-02 09:00 UTC  D1   rejected
        line 2  2026-11-02 11:00 UTC  D1x  rejected
        line 3  2026-11-02 15:00 UTC  D1x  withdrawn

    Sample sizes differ for 0 of 2 deliveries, and for 1 still to come.

    """
  expect run_timber(lines) == CommandResult { exit_code: 1, stdout }
}

test "withdrawing an accepted load takes back light inspection, and the count follows"
    with scenarios {
  lines = [
    takeover_line(november(1, 0)),
    withdrawal_line("D4x", november(6, 9)),
    ekhult_pine("D1", november(2, 8)),
    ekhult_pine("D2", november(3, 8)),
    ekhult_pine("D3", november(4, 8)),
    ekhult_pine("D4", november(5, 8)),
    ekhult_pine("D4x", november(5, 10)),
  ]
  stdout = """
    Ekhult, pine: 5 deliveries
      Next delivery: normal inspection, 8 boards (old record: 5)
      To reach light inspection: 1 more accepted in a row
      Takeover at 2026-11-01 00:00 UTC, after 0 deliveries: normal inspection, 8 boards (old record: 8)

      Delivery  Old size  New size  Old verdict  New verdict
      D4x              8         8  accepted     withdrawn

      Old size 5, new size 8, for the next delivery.
      The shortest history has 6 lines:
        line 3  2026-11-02 09:00 UTC  D1   accepted
        line 4  2026-11-03 09:00 UTC  D2   accepted
        line 5  2026-11-04 09:00 UTC  D3   accepted
        line 6  2026-11-05 09:00 UTC  D4   accepted
        line 7  2026-11-05 11:00 UTC  D4x  accepted
        line 2  2026-11-06 09:00 UTC  D4x  withdrawn

    Sample sizes differ for 0 of 5 deliveries, and for 1 still to come.

    """
  expect run_timber(lines) == CommandResult { exit_code: 1, stdout }
}

test "a streak runs across a load that's withdrawn while it's being sampled" with scenarios {
  lines = [
    ekhult_pine("D1", november(2, 8)),
    ekhult_pine("D2", november(3, 8)),
    unfinished_line("X", november(3, 10), "Ekhult"),
    ekhult_pine("D3", november(4, 8)),
    ekhult_pine("D4", november(5, 8)),
    ekhult_pine("D5", november(6, 8)),
    withdrawal_line("X", november(6, 12)),
    ekhult_pine("D6", november(9, 8), boards: 5),
  ]
  stdout = """
    Ekhult, pine: 7 deliveries
      Next delivery: light inspection, 5 boards (old record: 5)

      Delivery  Old size  New size  Old verdict  New verdict
      X                8         8  undecided    withdrawn

    Sample sizes differ for 0 of 7 deliveries, and for 0 still to come.

    """
  expect run_timber(lines) == CommandResult { stdout }
}

test "withdrawing an accepted load can bring two rejections into one window" with scenarios {
  lines = [
    ekhult_pine("D1", november(2, 8), wet: 2),
    ekhult_pine("D2", november(3, 8)),
    ekhult_pine("D3", november(4, 8)),
    ekhult_pine("D3x", november(4, 10)),
    ekhult_pine("D4", november(5, 8)),
    ekhult_pine("D5", november(6, 8), wet: 2),
    withdrawal_line("D3x", november(9, 8)),
  ]
  stdout = """
    Ekhult, pine: 6 deliveries
      Next delivery: strict inspection, 13 boards (old record: 8)

      Delivery  Old size  New size  Old verdict  New verdict
      D3x              8         8  accepted     withdrawn

      Old size 8, new size 13, for the next delivery.
      The shortest history has 7 lines:
        line 1  2026-11-02 09:00 UTC  D1   rejected
        line 2  2026-11-03 09:00 UTC  D2   accepted
        line 3  2026-11-04 09:00 UTC  D3   accepted
        line 4  2026-11-04 11:00 UTC  D3x  accepted
        line 5  2026-11-05 09:00 UTC  D4   accepted
        line 6  2026-11-06 09:00 UTC  D5   rejected
        line 7  2026-11-09 08:00 UTC  D3x  withdrawn

    Sample sizes differ for 0 of 6 deliveries, and for 1 still to come.

    """
  expect run_timber(lines) == CommandResult { exit_code: 1, stdout }
}

test "a withdrawal at the instant of a takeover is in time for it" with scenarios {
  lines = [
    ekhult_pine("D1", november(2, 8), wet: 2),
    ekhult_pine("D1x", november(2, 10), wet: 2),
    ekhult_pine("D2", november(3, 8)),
    takeover_line(november(3, 8)),
    withdrawal_line("D1x", november(3, 8)),
  ]
  stdout = """
    Ekhult, pine: 3 deliveries
      Next delivery: normal inspection, 8 boards (old record: 13)
      To reach light inspection: 4 more accepted in a row
      Takeover at 2026-11-03 08:00 UTC, after 2 deliveries: normal inspection, 8 boards (old record: 13)

      Delivery  Old size  New size  Old verdict  New verdict
      D1x              8         8  rejected     withdrawn
      D2              13         8  accepted     accepted

      Old size 13, new size 8, from D2 to the next delivery.
      The shortest history has 3 lines:
        line 1  2026-11-02 09:00 UTC  D1   rejected
        line 2  2026-11-02 11:00 UTC  D1x  rejected
        line 5  2026-11-03 08:00 UTC  D1x  withdrawn

    Sample sizes differ for 1 of 3 deliveries, and for 1 still to come.

    """
  expect run_timber(lines) == CommandResult { exit_code: 1, stdout }
}

test "an early delivery that's withdrawn is just that, measured or not" with scenarios {
  lines = [
    delivery_line("a", 0, boards: 2),
    unfinished_line("b", 2),
    withdrawal_line("a", 4),
    withdrawal_line("b", 4),
    takeover_line(9),
  ]
  stdout = """
    Åsby, pine: 2 deliveries
      Next delivery: normal inspection, 8 boards (old record: 8)
      To reach light inspection: 5 more accepted in a row
      Takeover at 1970-01-01 09:00 UTC, after 2 deliveries: normal inspection, 8 boards (old record: 8)

      Delivery  Old size  New size  Old verdict  New verdict
      a                8         8  accepted     withdrawn
      b                8         8  undecided    withdrawn

    Sample sizes differ for 0 of 2 deliveries, and for 0 still to come.

    """
  expect run_timber(lines) == CommandResult { stdout }
}

test "a result and a correction after a withdrawal only reach the old record" with scenarios {
  lines = [
    ekhult_pine("X", november(2, 8), wet: 2, lasts: 4),
    withdrawal_line("X", november(2, 10)),
    ekhult_pine("D1", november(3, 8), wet: 2),
    ekhult_pine("D2", november(4, 8)),
    correction_line("X", november(5, 9), 1, :sound),
    delivery_line("K1", november(4, 8), wet: 2, boards: 8, mill: "Ekhult", species: "oak"),
  ]
  stdout = """
    Ekhult, pine: 3 deliveries
      Next delivery: normal inspection, 8 boards (old record: 13)

      Delivery  Old size  New size  Old verdict  New verdict
      X                8         8  accepted     withdrawn
      D2              13         8  accepted     accepted

      Old size 13, new size 8, from D2 to the next delivery.
      The shortest history has 3 lines:
        line 1  2026-11-02 08:00 UTC  X   sampling began
        line 2  2026-11-02 10:00 UTC  X   withdrawn
        line 1  2026-11-02 12:00 UTC  X   old: rejected, new: withdrawn
        line 3  2026-11-03 09:00 UTC  D1  rejected

    Ekhult, oak: 1 delivery
      Next delivery: normal inspection, 8 boards (old record: 8)
      Every sample size and verdict so far is the same.

    Sample sizes differ for 1 of 4 deliveries, and for 1 still to come.

    """
  expect run_timber(lines) == CommandResult { exit_code: 1, stdout }
}

// A is rejected, resubmitted as Ab, and then cleared by a correction.
fn resubmitted_and_cleared() -> List<Text> {
  [
    ekhult_pine("A", november(1, 8), wet: 2, boards: 13),
    ekhult_pine("Ab", november(2, 8), boards: 13, resubmits: "A"),
    correction_line("A", november(3, 9), 1, :sound),
  ]
}

test "a load counts again once its only resubmission is withdrawn" with scenarios {
  lines = resubmitted_and_cleared()
    + List.filled_by(4, at => ekhult_pine("G{at + 1}", november(4 + at, 8), boards: 13))
    + [withdrawal_line("Ab", november(9, 8))]
  stdout = """
    Ekhult, pine: 6 deliveries
      Next delivery: light inspection, 5 boards (old record: 5)

      Delivery  Old size  New size  Old verdict  New verdict
      Ab               8         8  accepted     withdrawn

    Sample sizes differ for 0 of 6 deliveries, and for 0 still to come.

    """
  expect run_timber(lines) == CommandResult { stdout }
}

test "a resubmission of a withdrawn resubmission still keeps the load out of a streak"
    with scenarios {
  lines = resubmitted_and_cleared() + [
    withdrawal_line("Ab", november(4, 8)),
    ekhult_pine("Ac", november(5, 8), boards: 13, resubmits: "Ab"),
    ekhult_pine("G1", november(6, 8), boards: 13),
    takeover_line(november(1, 0)),
  ]
  stdout = """
    Ekhult, pine: 4 deliveries
      Next delivery: normal inspection, 8 boards (old record: 8)
      To reach light inspection: 4 more accepted in a row
      Takeover at 2026-11-01 00:00 UTC, after 0 deliveries: normal inspection, 8 boards (old record: 8)

      Delivery  Old size  New size  Old verdict  New verdict
      Ab               8         8  accepted     withdrawn

    Sample sizes differ for 0 of 4 deliveries, and for 0 still to come.

    """
  expect run_timber(lines) == CommandResult { stdout }
}

test "a withdrawal can't come before its delivery begins" with scenarios {
  lines = [
    ekhult_pine("D1", november(2, 8)),
    withdrawal_line("D2", november(3, 7)),
    ekhult_pine("D2", november(3, 8)),
  ]
  stderr = "timber: history: line 2: no delivery D2 had begun by then\n"
  expect run_timber(lines) == CommandResult { exit_code: 2, stderr }
}

test "the later of two withdrawals is refused, even on an earlier line" with scenarios {
  lines = [
    ekhult_pine("D1", november(2, 8)),
    ekhult_pine("D2", november(3, 8)),
    withdrawal_line("D1", november(5, 9)),
    withdrawal_line("D1", november(4, 9)),
  ]
  stderr = "timber: history: line 3: D1 is withdrawn twice\n"
  expect run_timber(lines) == CommandResult { exit_code: 2, stderr }
}

// X belongs between G3 and L, but was entered under another mill. Boards 6 to 8 of L are wet.
fn misplaced_load() -> List<Text> {
  List.filled_by(4, at => ekhult_pine("G{at}", november(at + 1, 8), boards: 13)) + [
    delivery_line("X", november(5, 8), mill: "Åsby såg"),
    graded_line("L", november(6, 8), sample(5) + sample(3, wet: 3), mill: "Ekhult"),
    withdrawal_line("X", november(7, 8)),
  ]
}

fn report_after_moving(next_at_ekhult: Str) -> CommandResult {
  stdout = """
    Ekhult, pine: 6 deliveries
      Next delivery: {next_at_ekhult}
      Every sample size and verdict so far is the same.

    Åsby såg, pine: 1 delivery
      Next delivery: normal inspection, 8 boards (old record: 8)

      Delivery  Old size  New size  Old verdict  New verdict
      X                8         8  accepted     withdrawn

    Sample sizes differ for 0 of 7 deliveries, and for 0 still to come.

    """
  CommandResult { stdout }
}

test "a load that's moved at its withdrawal's time leaves a rejection standing" with scenarios {
  lines = misplaced_load() + [ekhult_pine("X2", november(7, 8), boards: 13, lasts: 0)]
  expected = report_after_moving("normal inspection, 8 boards (old record: 8)")
  expect run_timber(lines) == expected
}

test "a load that's entered again with its true times counts from then" with scenarios {
  lines = misplaced_load() + [ekhult_pine("X2", november(5, 8), boards: 13)]
  expected = report_after_moving("light inspection, 5 boards (old record: 5)")
  expect run_timber(lines) == expected
}
