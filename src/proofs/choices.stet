// The order in which the search tries choices of items, for its proof. None of this runs.

// Positions in a list, in order, from `start` up to `end`.
pub spec fn is_choice(picks: [Size], start: Int, end: Int) -> Bool {
  every pick in picks { start <= pick < end }
    and every at in 1..picks.size { picks[at - 1] < picks[at] }
}

pub spec fn ages_of(picks: [Size], size: Size) -> [Size] {
  picks.map(pick => Size(max(size - 1 - pick, 0)))
}

pub spec fn is_oldest_first(ages: [Size]) -> Bool {
  every at in 1..ages.size { ages[at - 1] > ages[at] }
}

// Lists of ages are tried in dictionary order.
pub spec fn comes_before(ages: [Size], others: [Size]) -> Bool {
  at = shared_length(ages, others)
  at < others.size and (at == ages.size or ages[at] < others[at])
}

spec fn shared_length(ages: [Size], others: [Size]) -> Int {
  claim 0 <= result <= min(ages.size, others.size)
  claim every at in 0..result { ages[at] == others[at] }
  claim result == min(ages.size, others.size) or ages[result] != others[result]

  if ages.size == 0 or others.size == 0 or ages[0] != others[0] { return 0 }
  shared_length(ages[1..], others[1..]) + 1
}

// No choice of at most `most` ages lies between the two.
pub spec fn skips_none(from: [Size], to: [Size], most: Int) -> Bool {
  every ages: List<Size> {
    if is_oldest_first(ages) and ages.size <= most and comes_before(from, ages) {
      ages == to or comes_before(to, ages)
    }
  }
}
