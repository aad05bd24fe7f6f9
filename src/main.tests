// The command itself: what it reads, what it prints and its exit codes.
import json
import server/scenarios { CommandResult }
import ./command { run_timber, run_with_files }
import ./helpers {
  correction_line, delivery_line, ekhult_pine, example_rules_json, graded_line, november,
  plain_loads, sample, unfinished_line,
}
import ./old_record { Grade }
import ./written { GivenPlan, GivenRules }

test "it exits with 0 when the two systems agree" with scenarios {
  stdout = """
    Åsby, pine: 1 delivery
      Next delivery: normal inspection, 8 boards (old record: 8)
      Every sample size and verdict so far is the same.

    Sample sizes differ for 0 of 1 delivery, and for 0 still to come.

    """
  expect run_timber([delivery_line("a", 0)]) == CommandResult { stdout }
  expect run_timber([]).exit_code == 0
}

test "it shows the sample sizes that differ, and exits with 1" with scenarios {
  lines = [
    delivery_line("a", 0, wet: 2),
    delivery_line("b", 2),
    delivery_line("c", 4, wet: 1),
    correction_line("c", 6, 2, :wet),
    delivery_line("d", 8, boards: 8),
  ]
  stdout = """
    Åsby, pine: 4 deliveries
      Next delivery: strict inspection, 13 boards (old record: 8)

      Delivery  Old size  New size  Old verdict  New verdict
      d                8        13  accepted     undecided (8 measured)

      Old size 8, new size 13, from d to the next delivery.
      The shortest history has 3 lines:
        line 1  1970-01-01 01:00 UTC  a  rejected
        line 3  1970-01-01 05:00 UTC  c  accepted
        line 4  1970-01-01 06:00 UTC  c  board 2 corrected to wet

    Sample sizes differ for 1 of 4 deliveries, and for 1 still to come.

    """
  expect run_timber(lines) == CommandResult { exit_code: 1, stdout }
}

test "lines may be in any order and any time zone, and a warped board is a defect" with scenarios {
  lines = [
    written.line(:correction(written.Correction("B", "2026-11-05T00:30:00+01:00", 8, :warped))),
    graded_line("B", november(3, 8), [Grade.warped] + sample(7), mill: "Ekhult"),
    graded_line("A", november(2, 8), [Grade.warped] + sample(7, wet: 1), mill: "Ekhult"),
  ]
  stdout = """
    Ekhult, pine: 2 deliveries
      Next delivery: strict inspection, 13 boards (old record: 8)
      Every sample size and verdict so far is the same.

      Old size 8, new size 13, for the next delivery.
      The shortest history has 3 lines:
        line 3  2026-11-02 09:00 UTC  A  rejected
        line 2  2026-11-03 09:00 UTC  B  accepted
        line 1  2026-11-04 23:30 UTC  B  board 8 corrected to warped

    Sample sizes differ for 0 of 2 deliveries, and for 1 still to come.

    """
  expect run_timber(lines) == CommandResult { exit_code: 1, stdout }
}

test "a delivery that's still being sampled has both its sizes, and no verdict" with scenarios {
  lines = [
    ekhult_pine("A", november(1, 8), wet: 2, boards: 13),
    ekhult_pine("B", november(2, 8), wet: 2, boards: 13),
    correction_line("B", november(3, 9), 1, :sound),
    unfinished_line("C", november(4, 8), "Ekhult"),
  ]
  stdout = """
    Ekhult, pine: 3 deliveries
      Next delivery: normal inspection, 8 boards (old record: 13)

      Delivery  Old size  New size  Old verdict  New verdict
      C               13         8  undecided    undecided (0 measured)

      Old size 13, new size 8, from C to the next delivery.
      The shortest history has 3 lines:
        line 1  2026-11-01 09:00 UTC  A  rejected
        line 2  2026-11-02 09:00 UTC  B  rejected
        line 3  2026-11-03 09:00 UTC  B  board 1 corrected to sound

    Sample sizes differ for 1 of 3 deliveries, and for 1 still to come.

    """
  expect run_timber(lines) == CommandResult { exit_code: 1, stdout }
}

test "another mill or species neither completes a streak nor ends it" with scenarios {
  four = plain_loads([0, 0, 0, 0])
  wet = each(0, 2)
  others = [delivery_line("x", 8, wet, species: "oak"), delivery_line("y", 8, wet, mill: "Ek")]
  expect run_timber(four + others).stdout.lines()[1].contains("normal inspection")
  expect run_timber(four + others + [delivery_line("z", 10)]).stdout.lines()[1].contains("light")
}

test "input that can't be used is refused before anything is printed" with scenarios {
  expect run_with_files("rules", example_rules_json, "").exit_code == 2
  expect run_with_files("rules x", example_rules_json, "")
    == CommandResult { exit_code: 2, stderr: "timber: x: no such file or folder\n" }
  expect run_timber([delivery_line("a", 0), correction_line("a", 2, 14, :wet)])
    == CommandResult { exit_code: 2, stderr: "timber: history: line 2: a has no board 14\n" }
  expect run_with_files("rules history", "[]", "")
    == CommandResult { exit_code: 2, stderr: "timber: rules: must be an object\n" }
}

test "rules whose strict sample is smaller than the normal one are refused" with scenarios {
  rules_text = json.encode(GivenRules { strict: GivenPlan { sample_size: 7 } })
  stderr = "timber: rules: a stricter level can't have a smaller sample_size\n"
  expect run_with_files("rules history", rules_text, ekhult_pine("A", november(1, 8), boards: 13))
    == CommandResult { exit_code: 2, stderr }
}

test "a correction can't name a board that only another delivery has" with scenarios {
  lines = [
    ekhult_pine("A", november(1, 8)),
    ekhult_pine("B", november(2, 8), boards: 13),
    correction_line("A", november(3, 9), 9, :wet),
  ]
  stderr = "timber: history: line 3: A has no board 9\n"
  expect run_timber(lines) == CommandResult { exit_code: 2, stderr }
}
