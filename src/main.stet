// timber RULES
//
// Checks a file of inspection rules, and prints the sample size for a new supplier.
import cli
import io
import system
import ./rules { Rules }

// Checks the inspection rules.
data Options { rules: cli.File }

Options is cli.Cli { rules as "RULES" }

type Failure { message: Text }

fn read_rules(file: cli.File) -> Rules {
  source = io.read(file.path()) catch e { fail Failure { message: "{e.unquoted()}" } }
  Rules.parse(source) catch e { fail Failure { message: "{file}: {e}" } }
}

fn main() -> u8 {
  options = cli.read<Options>("timber") catch e { return cli.report(e) }
  supplied = read_rules(options.rules) catch failure {
    return io.report(2, "timber: {system.unquoted_line(failure.message)}")
  }

  Console.print("{supplied.plan(:normal).sample_size}")
  0
}
