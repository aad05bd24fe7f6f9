// Resubmissions and the rejection window, run through the real main.
import server/scenarios { CommandResult }
import ./command { run_timber }
import ./helpers { delivery_line, november }

test "resubmitting a load doesn't spare a mill strict inspection" with scenarios {
  lines = [
    delivery_line("A", november(2, 8), wet: 2),
    delivery_line("Ab", november(3, 8), resubmits: "A"),
    delivery_line("B", november(4, 8)),
    delivery_line("C", november(5, 8)),
    delivery_line("D", november(6, 8)),
    delivery_line("E", november(9, 8), wet: 2),
  ]
  stdout = """
    Åsby, pine: 6 deliveries
      Next delivery: strict inspection, 13 boards (old record: 8)
      Every sample size and verdict so far is the same.

      Old size 8, new size 13, for the next delivery.
      The shortest history has 6 lines:
        line 1  2026-11-02 09:00 UTC  A              rejected
        line 2  2026-11-03 09:00 UTC  Ab (A sorted)  accepted
        line 3  2026-11-04 09:00 UTC  B              accepted
        line 4  2026-11-05 09:00 UTC  C              accepted
        line 5  2026-11-06 09:00 UTC  D              accepted
        line 6  2026-11-09 09:00 UTC  E              rejected

    Sample sizes differ for 0 of 6 deliveries, and for 1 still to come.

    """
  expect run_timber(lines) == CommandResult { exit_code: 1, stdout }
}

test "nor does a resubmission whose sample is too small to judge" with scenarios {
  lines = [
    delivery_line("A", november(2, 8), wet: 2),
    delivery_line("Ab", november(3, 8), boards: 5, resubmits: "A"),
    delivery_line("B", november(4, 8)),
    delivery_line("C", november(5, 8)),
    delivery_line("D", november(6, 8)),
    delivery_line("E", november(9, 8), wet: 2),
  ]
  stdout = """
    Åsby, pine: 6 deliveries
      Next delivery: strict inspection, 13 boards (old record: 8)

      Delivery  Old size  New size  Old verdict  New verdict
      Ab               8         8  accepted     undecided (5 measured)

      Old size 8, new size 13, for the next delivery.
      The shortest history has 6 lines:
        line 1  2026-11-02 09:00 UTC  A              rejected
        line 2  2026-11-03 09:00 UTC  Ab (A sorted)  old: accepted, new: undecided
        line 3  2026-11-04 09:00 UTC  B              accepted
        line 4  2026-11-05 09:00 UTC  C              accepted
        line 5  2026-11-06 09:00 UTC  D              accepted
        line 6  2026-11-09 09:00 UTC  E              rejected

    Sample sizes differ for 0 of 6 deliveries, and for 1 still to come.

    """
  expect run_timber(lines) == CommandResult { exit_code: 1, stdout }
}

test "an undecided first delivery still takes a place in the window" with scenarios {
  lines = [
    delivery_line("A", november(2, 8), wet: 2),
    delivery_line("Ab", november(3, 8), resubmits: "A"),
    delivery_line("B", november(4, 8)),
    delivery_line("C", november(5, 8), boards: 5),
    delivery_line("D", november(6, 8)),
    delivery_line("E", november(9, 8)),
    delivery_line("F", november(10, 8), wet: 2),
  ]
  stdout = """
    Åsby, pine: 7 deliveries
      Next delivery: normal inspection, 8 boards (old record: 8)

      Delivery  Old size  New size  Old verdict  New verdict
      C                8         8  accepted     undecided (5 measured)
      F                5         8  rejected     rejected

      Old size 5, new size 8, for F.
      The shortest history has 6 lines:
        line 1  2026-11-02 09:00 UTC  A              rejected
        line 2  2026-11-03 09:00 UTC  Ab (A sorted)  accepted
        line 3  2026-11-04 09:00 UTC  B              accepted
        line 4  2026-11-05 09:00 UTC  C              old: accepted, new: undecided
        line 5  2026-11-06 09:00 UTC  D              accepted
        line 6  2026-11-09 09:00 UTC  E              accepted

    Sample sizes differ for 1 of 7 deliveries, and for 0 still to come.

    """
  expect run_timber(lines) == CommandResult { exit_code: 1, stdout }
}

test "a rejected resubmission counts, even once it's resubmitted in turn" with scenarios {
  lines = [
    delivery_line("A", november(2, 8), wet: 2),
    delivery_line("Ab", november(3, 8), wet: 2, resubmits: "A"),
    delivery_line("Ac", november(4, 8), resubmits: "Ab"),
  ]
  stdout = """
    Åsby, pine: 3 deliveries
      Next delivery: strict inspection, 13 boards (old record: 13)
      Every sample size and verdict so far is the same.

    Sample sizes differ for 0 of 3 deliveries, and for 0 still to come.

    """
  expect run_timber(lines) == CommandResult { stdout }
}
