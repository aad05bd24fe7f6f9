import random

fn mask_of(picks: [Size]) -> Int { picks.sum(at => 1 << at) }

fn bits_in(mask: Int) -> Int { mask.to_radix(2, 1).count("1") }

test "choices come newest first, and none is too large" {
  var ages = List<Size>()
  for mask in 1..256 {
    if bits_in(mask) > 3 { continue }
    advance(edit ages, 3)
    expect mask_of(ages) == mask
  }
}

test "it finds a choice that dropping stretches can't reach" {
  passing = [0b111111, 0b010010]
  expect find(6, [], 0, picks => passing.has(mask_of(picks))).picks.size == 6
  expect find(6, [], 64, picks => passing.has(mask_of(picks)))
    == Found { picks: [1, 4], searched: 6 }
}

test "leads don't hide a recent cause, and wrong ones don't lose an old one" {
  expect find(300, [7], 0, picks => picks.has(7) or picks.has(260)).picks == [260]

  leads: List<Size> = each([], [7], [3, 290], [3, 7, 100, 290])
  expect find(300, leads, 0, picks => picks.has(7) and picks.has(290)).picks == [7, 290]
}

test "wherever a lead is, each choice that's tried is in order and has no item twice" {
  lead = each(0..130)
  found = find(130, [lead], 0, picks => {
    expect picks.is_sorted() and Set.of(picks).size == picks.size
    picks.has(0)
  })

  expect found.picks == [0]
}

test "nothing is picked if nothing is needed" {
  size = each(0, 9)
  expect find(size, [], 0, _ => true) == Found { picks: [], searched: size }
}

test "whichever choices pass, the answer does, and says truly how short it is" (
  masks: List<u8>,
  tries: u8,
) {
  passing = masks.map(mask => Int(mask)) + [255]
  for limit in [Int(tries), 256] {
    found = find(8, [], limit, picks => passing.has(mask_of(picks)))
    answer = mask_of(found.picks)
    expect passing.has(answer) and found.picks.is_sorted()
    expect found.picks.all(at => not passing.has(answer - (1 << at)))
    expect limit < 256 or found.searched == 8

    unsearched = (1 << (8 - found.searched)) - 1
    expect passing.all(mask => (mask & unsearched) != 0 or bits_in(mask) >= found.picks.size)
  }
}

// The standing before each item of a long list, as one of eight that last a few items each. As in a
// real record, the first is the one that any replay starts from.
fn draw_standings(edit rng: random.Rng, size: Size) -> List<Int> {
  var standings: List<Int> = [0]
  while standings.size <= size {
    (count, standing) = (rng.between(1, 6), rng.below(8))
    standings.grow_by(count, standing)
  }

  standings
}

// Whether each pick meets the standing that it had in the whole list.
fn keeps_standings(picks: [Size], standings: [Int]) -> Bool {
  var standing = 0
  for pick in picks {
    if standings[pick] != standing { return false }
    standing = standings[pick + 1]
  }

  true
}

// Searches a long list for two items, and returns how many items its trials had in all.
fn work_to_find(edit rng: random.Rng, age: Int) -> Int {
  size = 10_000
  standings = draw_standings(edit rng, size)
  needed: List<Size> = [size - age, size - 1]
  var work = 0
  picks = find(size, [], 0, tried => {
    work += tried.size
    keeps_standings(tried, standings) and needed.all(item => tried.has(item))
  }).picks

  expect keeps_standings(picks, standings) and needed.all(item => picks.has(item))
  for at, pick in picks {
    expect needed.has(pick) or not keeps_standings(picks[..at] + picks[at + 1..], standings)
  }

  work
}

test "where few cuts pass, the work goes by the cause's age, and no item is spare" (seed: u64) {
  set_time_limit(120s)
  var rng = random.new(seed)
  age = rng.between(1, each(50, 1000))

  // Any one list can be unlucky, so the limit is on the median.
  work = List.filled_by(9, _ => work_to_find(edit rng, age)).sorted()[4]
  expect work < 1500 * (age + 200)
}
