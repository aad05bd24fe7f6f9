// Names that look alike, run through the real main.
import server/scenarios { CommandResult }
import ./helpers { delivery_line, example_rules, november, takeover_line }
import ./takeovers { ekhult_pine, expect_run }

test "a no-break space doesn't make another mill, but leaving a space out does" with scenarios {
  lines = [
    delivery_line("A", november(1, 8), wet: 2, mill: "Åsby såg"),
    delivery_line("B", november(2, 8), wet: 2, mill: "Åsby\u{a0}såg"),
    delivery_line("C", november(3, 8), wet: 2, mill: "Åsbysåg"),
  ]
  stdout = """
    Åsby såg, pine: 2 deliveries
      Next delivery: strict inspection, 13 boards (old record: 13)
      Every sample size and verdict so far is the same.

    Åsbysåg, pine: 1 delivery
      Next delivery: normal inspection, 8 boards (old record: 8)
      Every sample size and verdict so far is the same.

    Sample sizes differ for 0 of 3 deliveries, and for 0 still to come.

    """
  expect_run(example_rules(), lines, CommandResult { stdout })
}

test "species and takeovers are matched as mills are, and the first spelling is shown"
    with scenarios {
  lines = [
    delivery_line("A", november(1, 8), mill: "Åsby såg", species: "Scots pine"),
    delivery_line("B", november(2, 8), mill: "Åsby \u{200b} såg", species: `Scots\tpine`),
    delivery_line("C", november(3, 8), mill: "\u{feff} Ås\u{ad}by såg", species: "scots  pine"),
    takeover_line(november(10, 0), "ÅSBY\u{a0} SÅG", "Scots\u{2060} pine"),
  ]
  stdout = """
    Åsby såg, Scots pine: 3 deliveries
      Next delivery: normal inspection, 8 boards (old record: 8)
      To reach light inspection: 2 more accepted in a row
      Takeover at 2026-11-10 00:00 UTC, after 3 deliveries: normal inspection, 8 boards (old record: 8)
      Every sample size and verdict so far is the same.

    Sample sizes differ for 0 of 3 deliveries, and for 0 still to come.

    """
  expect_run(example_rules(), lines, CommandResult { stdout })
}

test "a name with nothing visible in it is blank" with scenarios {
  lines = [
    ekhult_pine("A", november(1, 8)),
    delivery_line("B", november(2, 8), mill: "\u{200b} \u{ad}"),
  ]
  stderr = "timber: history: line 2: \"mill\": can't be blank\n"
  expect_run(example_rules(), lines, CommandResult { exit_code: 2, stderr })
}
