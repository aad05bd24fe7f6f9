// Events at the same instant, run through the real main.
import server/scenarios { CommandResult }
import ./command { run_timber }
import ./helpers { correction_line, delivery_line, example_rules, november }
import ./rules { Rules }

fn strict_at_once() -> Rules { Rules { ..example_rules(), rejected_for_strict: 1 } }

test "a load that begins as another is rejected gets the stricter plan" with scenarios {
  lines = [delivery_line("B", november(2, 9)), delivery_line("A", november(2, 8), wet: 2)]
  stdout = """
    Åsby, pine: 2 deliveries
      Next delivery: strict inspection, 13 boards (old record: 8)

      Delivery  Old size  New size  Old verdict  New verdict
      B                8        13  accepted     accepted

      Old size 8, new size 13, from B to the next delivery.
      The shortest history has 1 line:
        line 2  2026-11-02 09:00 UTC  A  rejected

    Sample sizes differ for 1 of 2 deliveries, and for 1 still to come.

    """
  expect run_timber(lines, strict_at_once()) == CommandResult { exit_code: 1, stdout }
}

test "a load can be resubmitted at the instant of its rejection, on an earlier line"
    with scenarios {
  lines = [
    delivery_line("Ab", november(2, 9), resubmits: "A"),
    delivery_line("A", november(2, 8), wet: 2),
  ]
  stdout = """
    Åsby, pine: 2 deliveries
      Next delivery: normal inspection, 8 boards (old record: 8)
      Every sample size and verdict so far is the same.

    Sample sizes differ for 0 of 2 deliveries, and for 0 still to come.

    """
  expect run_timber(lines) == CommandResult { stdout }
}

test "a history shows a result before a correction of the same instant" with scenarios {
  lines = [
    delivery_line("B", november(2, 9)),
    correction_line("A", november(2, 9), 2, :wet),
    delivery_line("A", november(2, 8), wet: 1),
  ]
  stdout = """
    Åsby, pine: 2 deliveries
      Next delivery: strict inspection, 13 boards (old record: 8)

      Delivery  Old size  New size  Old verdict  New verdict
      B                8        13  accepted     accepted

      Old size 8, new size 13, from B to the next delivery.
      The shortest history has 2 lines:
        line 3  2026-11-02 09:00 UTC  A  accepted
        line 2  2026-11-02 09:00 UTC  A  board 2 corrected to wet

    Sample sizes differ for 1 of 2 deliveries, and for 1 still to come.

    """
  expect run_timber(lines, strict_at_once()) == CommandResult { exit_code: 1, stdout }
}

test "samplings that begin and finish at one instant go by their lines" with scenarios {
  lines = [
    delivery_line("A", november(2, 8), lasts: 0),
    delivery_line("B", november(2, 8), wet: 2, lasts: 0),
    delivery_line("C", november(2, 8), lasts: 0),
  ]
  stdout = """
    Åsby, pine: 3 deliveries
      Next delivery: strict inspection, 13 boards (old record: 8)

      Delivery  Old size  New size  Old verdict  New verdict
      C                8        13  accepted     accepted

      Old size 8, new size 13, from C to the next delivery.
      The shortest history has 1 line:
        line 2  2026-11-02 08:00 UTC  B  rejected

    Sample sizes differ for 1 of 3 deliveries, and for 1 still to come.

    """
  expect run_timber(lines, strict_at_once()) == CommandResult { exit_code: 1, stdout }
}
