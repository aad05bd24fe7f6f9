// timber [--tries N] RULES HISTORY
//
// Replays timber deliveries through the supplied rules and through the old Python record. Exits
// with 0 if every sample size is the same, 1 if any differs, and 2 for bad input or lost output.
import cli
import io
import system
import ./comparison { Comparison }
import ./explanation
import ./history
import ./report
import ./rules { Rules }
import ./supply { Supply }

// Compares the sample sizes that inspection rules give with those of the old supplier record.
data Options {
  rules: cli.File,     // the plans and switching rules, as JSON
  history: cli.File,   // the deliveries, corrections and withdrawals, as JSON lines
  tries: Size = 5000,  // how many shorter histories to try for each difference
}

Options is cli.Cli { rules as "RULES", history as "HISTORY", tries as "--tries N" }

type Failure { message: Text }

fn read_text(file: cli.File) -> Text {
  io.read_text(file.path()) catch e { fail Failure { message: "{e.unquoted()}" } }
}

fn read_rules(file: cli.File) -> Rules {
  text = read_text(file)
  Rules.parse(text) catch e { fail Failure { message: "{file}: {e}" } }
}

fn read_history(file: cli.File) -> List<Supply> {
  text = read_text(file)
  history.parse(text) catch e {
    fail Failure { message: "{file}: line {e.line}: {e.reason}" }
  }
}

// Lost output has to be told from the exit code for a difference.
fn print(text: Str) {
  io.write_stdout("{text}\n") catch e { fail Failure { message: "the report is incomplete: {e}" } }
}

// Returns whether any sample size differs.
fn run(options: Options) -> Bool {
  supplied = read_rules(options.rules)
  var past = 0, differing_past = 0, differing_next = 0
  for supply in take read_history(options.history) {
    compared = Comparison(supplied, supply)
    print(report.summary(compared))

    count = compared.supply.deliveries.size
    past += count
    var leads = List<Size>()
    for difference in comparison.differences(compared.sizes()) {
      found = explanation.explain(supplied, compared, difference, options.tries, leads)
      print(report.explained(compared, difference, found))
      leads = found.picks
      differing_past += min(difference.last + 1, count) - difference.first
      if difference.last == count { differing_next += 1 }
    }
  }

  print(
    "Sample sizes differ for {differing_past} of {report.counted(past, "delivery", "deliveries")}, "
      + "and for {differing_next} still to come."
  )
  differing_past + differing_next > 0
}

fn main() -> u8 {
  options = cli.read<Options>("timber") catch e { return cli.report(e) }
  differs = run(options) catch failure {
    return io.report(2, "timber: {system.unquoted_line(failure.message)}")
  }

  if differs { 1 } else { 0 }
}
