import ./helpers { example_rules, sample }

// A ledger of deliveries with these numbers of wet boards.
fn ledger_after(wet_counts: [Int]) -> Ledger {
  var ledger = Ledger.new(example_rules())
  for wet in wet_counts {
    delivery = ledger.begin(false)
    ledger.measure(delivery, sample(13, wet))
  }

  ledger
}

test "a short sample can reject a load, but can't accept it" {
  plan = example_rules().normal
  expect judge(plan, sample(8, wet: 1)) == :accepted
  expect judge(plan, sample(7)) == :undecided and judge(plan, []) == :undecided
  expect judge(plan, sample(2, wet: 2)) == :rejected
}

test "boards past the plan's sample don't count" {
  expect judge(example_rules().light, sample(5) + sample(3, wet: 3)) == :accepted
}

test "a delivery keeps its plan when the level changes during its sampling" {
  var ledger = ledger_after([2])
  first = ledger.begin(false)
  second = ledger.begin(false)
  ledger.measure(first, sample(8, wet: 2))
  expect ledger.level() == :strict
  ledger.measure(second, sample(8) + sample(5, wet: 5))
  expect ledger.inspections[second].plan == example_rules().normal
  expect ledger.verdict(second) == :accepted
}

test "a streak isn't complete while a delivery inside it is being sampled" {
  var ledger = ledger_after([0, 0, 0, 0])
  slow = ledger.begin(false)
  quick = ledger.begin(false)
  ledger.measure(quick, sample(8))
  expect ledger.level() == :normal
  ledger.measure(slow, sample(8))
  expect ledger.level() == :light
}

test "a resubmitted load doesn't complete a streak, even by a correction" {
  var ledger = ledger_after([2, 0, 0, 0, 0])
  resubmission = ledger.begin(true)
  ledger.measure(resubmission, sample(8, wet: 2))
  ledger.correct(resubmission, 0, :sound)
  expect ledger.verdict(resubmission) == :accepted and ledger.level() == :normal
}

test "a correction takes a streak away, and another gives it back" {
  var ledger = ledger_after([0, 0, 1, 0, 0, 0])
  ledger.correct(2, 1, :warped)
  expect ledger.verdict(2) == :rejected and ledger.level() == :normal
  expect ledger.inspections[5].plan == example_rules().light
  ledger.correct(2, 0, :sound)
  expect ledger.level() == :light
}

test "a withdrawn delivery stays withdrawn, and later ones keep their plans" {
  var ledger = ledger_after([2, 2, 0])
  ledger.withdraw(1)
  expect ledger.level() == :normal and ledger.inspections[2].plan == example_rules().strict
  ledger.correct(1, 2, :wet)
  expect ledger.verdict(1) == :withdrawn and ledger.level() == :normal
}
