// Explains a difference by the fewest of the recorded lines that produce it.
import ./comparison { Comparison, Difference }
import ./excerpt { Excerpt }
import ./rules { Rules }
import ./shortest
import ./supply { Supply }
import ./trial

// A supply's lines are its deliveries, corrections and withdrawals, in the order that they start.
pub data Explanation {
  history: Supply,
  original_numbers: List<Size>,  // of its deliveries, in the whole supply
  picks: List<Size>,             // its lines' places among the whole supply's
  earlier: Size,                 // how many lines came before the difference
  searched: Size,                // nothing shorter can be made from this many of the latest
}

// `leads` are the picks that explained the supply's last difference, whose cause may still hold.
pub fn explain(
  rules: Rules,
  compared: Comparison,
  difference: Difference,
  tries: Size,
  leads: [Size] = [],
) -> Explanation {
  supply = compared.supply

  // The delivery that's still to come begins after every event.
  end = supply.deliveries.get(difference.first)?.began else supply.events.size
  var starts = List<Size>()  // the position of each earlier line's first event
  for position in 0..end {
    if supply.events[position].action is not :measured(_, _) { starts.push(position) }
  }

  found = shortest.find(starts.size, leads, tries, picks => {
    part = Excerpt(supply, picks.map(pick => starts[pick]), end)
    trial.passes(rules, compared, part, difference.sizes)
  })

  best = Excerpt(supply, found.picks.map(pick => starts[pick]), end)
  Explanation {
    history: best.supply,
    original_numbers: best.numbers.keys(),
    picks: found.picks,
    earlier: starts.size,
    searched: found.searched,
  }
}
