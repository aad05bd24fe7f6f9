// Finds the fewest items of a list that pass a test. Nothing is assumed about the test, since it
// asks the old record, whose counters are hidden. So only trying every smaller choice can show that
// an answer is the shortest, and a long list has too many. The answer says how far it got.
import ./proofs/choices { ages_of, comes_before, is_choice, is_oldest_first, skips_none }

pub data Found {
  picks: List<Size>,  // positions in the list, in order
  searched: Size,     // no shorter choice from this many of the last items passes
}

// The whole list has to pass. `tries` limits the search that follows a first, quick shortening.
// `leads` are positions, in order, of items that may be needed however old they are.
pub fn find(size: Size, leads: [Size], tries: Size, passes: fn([Size]) -> Bool) -> Found {
  // The answer was tried and passed, and every shorter choice of the searched items was tried and
  // failed.
  claim has_passed(result.picks)
  claim every picks: List<Size> {
    if picks.size < result.picks.size and is_choice(picks, size - result.searched, size) {
      has_failed(picks)
    }
  }

  // However far the search got, no item can be dropped.
  claim has_none_to_spare(result.picks)

  pace = pace_for(size, tries)
  var best = shortened(passing_tail(size, leads, pace, passes), pace, passes)

  // An age is how far an item is from the end of the list.
  var ages = List<Size>(), tried = 0
  while best.size > 1 {
    invariant has_passed(best) and has_none_to_spare(best) and is_oldest_first(ages)
    invariant every picks: List<Size> {
      if picks.size < best.size and is_choice(picks, 0, size) {
        has_failed(picks) or comes_before(ages, ages_of(picks, size))
      }
    }

    advance(edit ages, best.size - 1)
    if ages[0] >= size { break }
    if tried == tries { return Found { picks: best, searched: ages[0] } }

    tried += 1
    picks: List<Size> = ages.map(age => size - 1 - age)
    if attempt(picks, passes) { best = shortened(picks, pace, passes) }
  }

  Found { picks: best, searched: size }
}

// Every use of the test goes through here, so that claims can say what has been tried.
fn attempt(picks: [Size], passes: fn([Size]) -> Bool) -> Bool { passes(picks) }

spec fn has_passed(picks: [Size]) -> Bool {
  any attempt(tried, _) returned passed { tried == picks and passed }
}

spec fn has_failed(picks: [Size]) -> Bool {
  any attempt(tried, _) returned passed { tried == picks and not passed }
}

spec fn has_none_to_spare(picks: [Size]) -> Bool {
  every at in 0..picks.size { has_failed(picks[..at] + picks[at + 1..]) }
}

// How lengths grow and widths shrink in the quick shortening.
//
// A history can only be cut where the loads after the cut keep their verdicts. Doubling and halving
// try so few cuts that bad luck can leave thousands of items in every trial. So it's faster to go
// by an eighth at a time, among more than a few items. But with a try for each item the search may
// be completed, and its answer then shouldn't depend on steps that are only there for speed.
type Pace = by_halves | by_eighths

const few_items = 127

fn pace_for(size: Size, tries: Size) -> Pace {
  if size <= tries { :by_halves } else { :by_eighths }
}

fn Pace.longer(self, length: Size) -> Int {
  if self == :by_halves or length < few_items { 2 * length + 1 } else { length + length / 8 + 1 }
}

// `items` is how many are left to drop stretches from.
fn Pace.narrower(self, width: Int, items: Size) -> Int {
  if self == :by_halves or items <= few_items { width / 2 } else { min(width * 7 / 8, items / 2) }
}

const recent_items = 50  // A cause among this many of the last items is tried before any lead.

// Tries no items, and then ever more of the last ones, so that a recent cause is cheap to find.
// Failing that, it adds the leads, which can save going all the way back to an old cause.
fn passing_tail(size: Size, leads: [Size], pace: Pace, passes: fn([Size]) -> Bool) -> List<Size> {
  claim has_passed(result) and (result.size == 0 or has_failed([]))

  var length: Size = 0
  loop {
    invariant length == 0 or has_failed([])

    picks: List<Size> = List.filled_by(length, at => size - length + at)
    if attempt(picks, passes) { return picks }
    if length == size { panic("the whole list passes") }
    if length > recent_items {
      with_leads = leads.filter(lead => lead < size - length) + picks
      if with_leads.size > length and attempt(with_leads, passes) { return with_leads }
    }

    length = min(pace.longer(length), size)
  }
}

// Drops ever smaller stretches, oldest first, until no single item can be dropped.
fn shortened(take picks: List<Size>, pace: Pace, passes: fn([Size]) -> Bool) -> List<Size> {
  claim result.size <= old picks.size and (result == old picks or has_passed(result))
  claim has_none_to_spare(result)

  var kept = picks, width = max(kept.size / 2, 1)
  loop {
    size_before = kept.size
    var start = 0
    while start < kept.size {
      invariant kept.size <= size_before
      invariant if width == 1 and kept.size == size_before {
        every at in 0..start { has_failed(kept[..at] + kept[at + 1..]) }
      }

      rest = kept[..start] + kept[min(start + width, kept.size)..]
      if attempt(rest, passes) { kept = rest } else { start += width }
    }

    if width == 1 and kept.size == size_before { return kept }
    width = max(pace.narrower(width, kept.size), 1)
  }
}

// Moves on to the next choice of at most `most` ages, which are kept oldest first. This is counting
// in binary with a bit for each age, so all choices among newer items come before an older item.
fn advance(edit ages: List<Size>, most: Int) {
  require most >= 1
  proved require is_oldest_first(ages)
  claim is_oldest_first(ages) and 1 <= ages.size <= most
  claim skips_none(old ages, ages, most)

  loop {
    // Each choice that's passed over is too large.
    invariant is_oldest_first(ages) and skips_none(old ages, ages, most)
    invariant ages == old ages or ages.size > most

    spec from = ages

    // A full choice skips those that would only add to it.
    var carry: Size = if ages.size < most { 0 } else { ages[ages.size - 1] }
    while ages.last() == carry {
      invariant ages.size <= from.size and ages == from[..ages.size]

      _ = ages.pop()
      carry += 1
    }

    ages.push(carry)
    if ages.size <= most { return }
  }
}
