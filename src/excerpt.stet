// Some lines of a supply, as a supply of their own.
import ./supply { Event, Supply }

pub type Excerpt {
  pub readonly supply: Supply,
  // from a delivery's number in the whole to its number here
  pub readonly numbers: Map<Size, Size>,
  pub readonly end: Size,  // where among the whole's events it stops
}

// Keeps the lines whose first events are at `starts`, as far as they had got before the event
// `end`. A correction, a withdrawal or a resubmission is left out along with the delivery that it
// refers to.
pub fn Excerpt.new(whole: Supply, starts: [Size], end: Size) -> Excerpt {
  var supply = Supply(whole.mill, whole.species, whole.takeover), numbers = Map<Size, Size>()
  for position in event_positions(whole, starts, end) {
    event = whole.events[position]
    if event.action is :began {
      original = whole.deliveries[event.delivery]
      var resubmits: Size? = none
      if original.resubmits is some(rejected) { resubmits = numbers.get(rejected) else continue }

      numbers[event.delivery] = supply.begin(event.line, event.at, original.id, resubmits)
    } else if numbers.get(event.delivery) is some(delivery) {
      supply.add(Event { ..event, delivery })
    }
  }

  Excerpt { supply, numbers, end }
}

fn event_positions(supply: Supply, starts: [Size], end: Size) -> List<Size> {
  var positions = copy starts
  for position in starts {
    event = supply.events[position]
    measured = supply.deliveries[event.delivery].measured else continue
    if event.action is :began and measured < end { positions.push(measured) }
  }

  positions.sort()
  positions
}
