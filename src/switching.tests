import ./helpers { example_rules }

table outcome_of(letter: u8) -> Outcome {
  'A'  => :accepted
  't'  => :accepted_then_resubmitted
  'r'  => :accepted_resubmission
  '?'  => :undecided
  'u'  => :undecided_resubmission
  'w'  => :withdrawn
  else => :rejected
}

// Returns the first letter of the level after each outcome.
fn levels(letters: Str) -> Text { levels_under(example_rules(), letters) }

fn levels_under(supplied: Rules, letters: Str) -> Text {
  var track = Track.new(supplied), initials = ""
  for at, letter in letters.bytes {
    track.record(at, outcome_of(letter))
    initials.add(track.standing().level.name[..1])
  }

  initials
}

test "light takes the whole streak, and one rejection ends it" {
  expect levels("AAAAAAR") == "nnnnlln"
  expect levels("AAAARAAAAA") == "nnnnnnnnnl"
}

test "a resubmitted load neither adds to a streak nor ends it" {
  expect levels("AAAAttA") == "nnnnnnl"
  expect levels("RRtttAAA") == "nssssssn"
  expect levels("AAAArrA") == "nnnnnnl"
  expect levels("RRrrrAAA") == "nssssssn"
}

test "an undecided delivery ends a streak, but leaves the level" {
  expect levels("AAAA?AAAAA?") == "nnnnnnnnnll"
  expect levels("AAAAuAAAAAu") == "nnnnnnnnnll"
}

test "rejections lead to strict only within the window" {
  expect levels("RAAAR") == "nnnns"
  expect levels("RAAAAR") == "nnnnnn"
}

test "the window reaches one further back for each resubmission that isn't rejected" {
  passed_over = each("r", "u", "ru").repeat(each(1, 2, 50))
  expect levels("R{passed_over}AAAR").ends_with("ns")
  expect levels("RAAA{passed_over}R").ends_with("ns")
  expect levels("R{passed_over}AAA{each("A", "t", "?")}R").ends_with("nn")
}

test "a withdrawn delivery adds to no streak, ends none and takes no place in the window" {
  expect levels("AAAAwwA") == "nnnnnnl"
  expect levels("RRAwAwA") == "nsssssn"
  expect levels("RAwAwAR") == "nnnnnns"
}

test "the streak that leaves strict isn't counted again toward light" {
  expect levels("RRAAAAAAAA") == "nsssnnnnnl"
}

test "ten in a row for light takes ten, from the start and after strict" {
  supplied = Rules { ..example_rules(), accepted_for_light: 10, accepted_to_leave_strict: 5 }
  expect levels_under(supplied, "AAAAAAAAAA") == "nnnnnnnnnl"
  expect levels_under(supplied, "RRAAAAAAAAAAAAAAA") == "nsssssnnnnnnnnnnl"
  expect levels_under(supplied, "RRAAAAAtAAAAAAAAAtA") == "nsssssnnnnnnnnnnnnl"
}

test "a wide window holds just as many deliveries as the rules say" {
  window = each(8, 10, 40)
  supplied = Rules { ..example_rules(), rejection_window: window }
  expect levels_under(supplied, "R{"A".repeat(window - 2)}R").ends_with("ls")
  expect levels_under(supplied, "R{"A".repeat(window - 1)}R").ends_with("ln")
}

test "a revised outcome counts as if it had been known all along" (
  outcomes: List<Outcome>,
  position: u8,
  revised: Outcome,
) {
  at = Int(position) % (outcomes.size + 1)
  var late = Track.new(example_rules()), early = Track.new(example_rules())
  for next, outcome in outcomes { late.record(next, outcome) }
  late.record(at, revised)
  for next, outcome in late.outcomes { early.record(next, outcome) }
  expect late.standing() == early.standing()
}
