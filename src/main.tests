// The command itself: what it reads, what it prints and its exit codes.
import server/scenarios { CommandResult }
import ./command { run_timber, run_with_files }
import ./helpers { correction_line, delivery_line, example_rules_json, plain_loads }

test "it exits with 0 when the two systems agree" with scenarios {
  stdout = """
    Åsby, pine: 1 delivery
      Next delivery: normal inspection, 8 boards (old record: 8)
      Every sample size and verdict so far is the same.

    Sample sizes differ for 0 of 1 delivery, and for 0 still to come.

    """
  expect run_timber([delivery_line("a", 0)]) == CommandResult { stdout }
  expect run_timber([]).exit_code == 0
}

test "it shows the sample sizes that differ, and exits with 1" with scenarios {
  lines = [
    delivery_line("a", 0, wet: 2),
    delivery_line("b", 2),
    delivery_line("c", 4, wet: 1),
    correction_line("c", 6, 2, :wet),
    delivery_line("d", 8, boards: 8),
  ]
  stdout = """
    Åsby, pine: 4 deliveries
      Next delivery: strict inspection, 13 boards (old record: 8)

      Delivery  Old size  New size  Old verdict  New verdict
      d                8        13  accepted     undecided (8 measured)

      Old size 8, new size 13, from d to the next delivery.
      The shortest history has 3 lines:
        line 1  1970-01-01 01:00 UTC  a  rejected
        line 3  1970-01-01 05:00 UTC  c  accepted
        line 4  1970-01-01 06:00 UTC  c  board 2 corrected to wet

    Sample sizes differ for 1 of 4 deliveries, and for 1 still to come.

    """
  expect run_timber(lines) == CommandResult { exit_code: 1, stdout }
}

test "another mill or species neither completes a streak nor ends it" with scenarios {
  four = plain_loads([0, 0, 0, 0])
  wet = each(0, 2)
  others = [delivery_line("x", 8, wet, species: "oak"), delivery_line("y", 8, wet, mill: "Ek")]
  expect run_timber(four + others).stdout.lines()[1].contains("normal inspection")
  expect run_timber(four + others + [delivery_line("z", 10)]).stdout.lines()[1].contains("light")
}

test "input that can't be used is refused before anything is printed" with scenarios {
  expect run_with_files("rules", example_rules_json, "").exit_code == 2
  expect run_with_files("rules x", example_rules_json, "")
    == CommandResult { exit_code: 2, stderr: "timber: x: no such file or folder\n" }
  expect run_timber([delivery_line("a", 0), correction_line("a", 2, 14, :wet)])
    == CommandResult { exit_code: 2, stderr: "timber: history: line 2: a has no board 14\n" }
  expect run_with_files("rules history", "[]", "")
    == CommandResult { exit_code: 2, stderr: "timber: rules: must be an object\n" }
}
