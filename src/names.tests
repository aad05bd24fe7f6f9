// Names of mills and species that look alike.
import random { Rng }
import unicode
import server/scenarios { CommandResult }
import ./command { run_timber }
import ./drawn
import ./helpers {
  comparisons, decisions, delivery_line, ekhult_pine, november, only_supply, takeover_line,
}
import ./history
import ./timeline { InvalidLine }
import ./written

test "a no-break space doesn't make another mill, but leaving a space out does" with scenarios {
  lines = [
    delivery_line("A", november(1, 8), wet: 2, mill: "Åsby såg"),
    delivery_line("B", november(2, 8), wet: 2, mill: "Åsby\u{a0}såg"),
    delivery_line("C", november(3, 8), wet: 2, mill: "Åsbysåg"),
  ]
  stdout = """
    Åsby såg, pine: 2 deliveries
      Next delivery: strict inspection, 13 boards (old record: 13)
      Every sample size and verdict so far is the same.

    Åsbysåg, pine: 1 delivery
      Next delivery: normal inspection, 8 boards (old record: 8)
      Every sample size and verdict so far is the same.

    Sample sizes differ for 0 of 3 deliveries, and for 0 still to come.

    """
  expect run_timber(lines) == CommandResult { stdout }
}

test "species and takeovers are matched as mills are, and the first spelling is shown"
    with scenarios {
  lines = [
    delivery_line("A", november(1, 8), mill: "Åsby såg", species: "Scots pine"),
    delivery_line("B", november(2, 8), mill: "Åsby \u{200b} såg", species: "Scots\tpine"),
    delivery_line("C", november(3, 8), mill: "\u{feff} Ås\u{ad}by såg", species: "scots  pine"),
    takeover_line(november(10, 0), "ÅSBY\u{a0} SÅG", "Scots\u{2060} pine"),
  ]
  stdout = """
    Åsby såg, Scots pine: 3 deliveries
      Next delivery: normal inspection, 8 boards (old record: 8)
      To reach light inspection: 2 more accepted in a row
      Takeover at 2026-11-10 00:00 UTC, after 3 deliveries: normal inspection, 8 boards (old record: 8)
      Every sample size and verdict so far is the same.

    Sample sizes differ for 0 of 3 deliveries, and for 0 still to come.

    """
  expect run_timber(lines) == CommandResult { stdout }
}

test "a name with nothing visible in it is blank" with scenarios {
  lines = [
    ekhult_pine("A", november(1, 8)),
    delivery_line("B", november(2, 8), mill: "\u{200b} \u{ad}"),
  ]
  stderr = "timber: history: line 2: \"mill\": can't be blank\n"
  expect run_timber(lines) == CommandResult { exit_code: 2, stderr }
}

const invisibles = "\u{ad}\u{200b}\u{200c}\u{200d}\u{2060}\u{feff}"

// All that Unicode calls white space.
const spaces = "\t\n\u{b}\u{c}\r \u{85}\u{a0}\u{1680}\u{2000}\u{2001}\u{2002}\u{2003}\u{2004}"
  + "\u{2005}\u{2006}\u{2007}\u{2008}\u{2009}\u{200a}\u{2028}\u{2029}\u{202f}\u{205f}\u{3000}"

fn draw_run(edit rng: Rng, chars: Str, count: Size) -> Text {
  choices = chars.char_list()
  List.filled_by(count, _ => "{choices[rng.below(choices.size)]}").join("")
}

// Invisible characters go anywhere, even between a letter and its accent.
fn disguised(edit rng: Rng, name: Str) -> Text {
  var typed = ""
  for char in unicode.nfd(name).chars {
    shown = if char == ' ' { draw_run(edit rng, spaces, 1) } else { "{char}" }
    count = rng.below(3)
    typed += shown
      + draw_run(edit rng, if char == ' ' { spaces + invisibles } else { invisibles }, count)
  }

  typed
}

// Passes the line's mill and species through `rename`.
fn renamed(line: written.Line, rename: fn(Str) -> Text) -> written.Line {
  match line {
    :delivery(given) => :delivery(written.Delivery {
      ..given,
      mill: rename(given.mill),
      species: rename(given.species),
    })
    :takeover(given) => :takeover(written.Takeover {
      ..given,
      mill: given.mill.map(name => rename(name)),
      species: given.species.map(name => rename(name)),
    })
    :correction(_) | :withdrawal(_) => line
  }
}

test "names that differ only in spaces or what can't be seen give the same decisions" (seed: u64) {
  var rng = random.new(seed)
  supplied = drawn.draw_rules(edit rng, 4)
  lines = drawn.draw_lines(edit rng, 30, drawn.Source.all)
  plain = drawn.written_lines(lines, drawn.draw_takeovers(edit rng, lines))

  // Each name gets more words, so that there are spaces inside it.
  longer = plain.map(line => renamed(line, name => " {name.trim()} i norr "))
  typed = longer.map(line => renamed(line, name => disguised(edit rng, name)))
  expect comparisons(supplied, typed.map(written.line).join("\n")).map(decisions)
    == comparisons(supplied, longer.map(written.line).join("\n")).map(decisions)
}

test "no line can name a mill or a species by just spaces and what can't be seen" (seed: u64) {
  var rng = random.new(seed)
  count = rng.between(1, 4)
  blank = draw_run(edit rng, each(invisibles, spaces + invisibles), count)
  line = each(
    delivery_line("a", 0, mill: blank),
    delivery_line("a", 0, species: blank),
    takeover_line(0, blank),
    takeover_line(0, "Åsby", blank),
  )
  expect history.parse(line) fails InvalidLine { line: 1, reason }
    and reason.ends_with("can't be blank")
}

test "ids that look alike are still different ids" {
  ids: List<Text> = ["a b", "a\u{a0}b", "a  b", "a\u{200b} b", "\u{200b}"]
  expect only_supply(ids.map(id => delivery_line(id, 0))).deliveries.map(each => copy each.id)
    == ids
}
