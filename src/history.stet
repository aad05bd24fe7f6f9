// Reads a history, and hands its events to their supplies, checking each against what had
// happened before it.
import unicode
import ./names
import ./old_record { Board, OldRecord }
import ./supply { Action, Event, Supply }
import ./takeovers { Takeovers }
import ./timeline { CorrectionLine, DeliveryLine, InvalidLine, RawEvent, Timeline }

data Place { supply: Size, delivery: Size }

type Builder {
  takeovers: Takeovers,
  supplies: List<Supply> = [],
  supply_numbers: Map<(Text, Text), Size> = Map(),
  places: Map<Text, Place> = Map(),
}

fn Builder.find_or_add_supply(edit self, mill: Str, species: Str) -> Size {
  key = (names.key(mill), names.key(species))
  if @supply_numbers.get(key) is some(known) { return known }

  number = @supplies.size
  @supply_numbers[key] = number
  takeover = @takeovers.time_for(mill, species)
  @supplies.push(Supply(unicode.trim(mill), unicode.trim(species), takeover))
  number
}

fn Builder.find_measured(self, line: Int, id: Str) -> Place {
  if @places.get(id) is some(place)
      and @supplies[place.supply].deliveries[place.delivery].measured is not none {
    return place
  }

  fail InvalidLine { line, reason: "no delivery {id} had been measured by then" }
}

fn Builder.begin(edit self, line: Int, at: Moment, new: DeliveryLine) {
  if @places.has(new.id) {
    fail InvalidLine { line, reason: "the id {new.id} is used twice" }
  }

  number = @find_or_add_supply(new.mill, new.species)
  var resubmits: Size? = none
  if new.resubmits is some(id) {
    original = @find_measured(line, id)
    if original.supply != number {
      fail InvalidLine { line, reason: "{id} is from another mill or species" }
    }

    resubmits = original.delivery
  }

  delivery = @supplies[number].begin(line, at, new.id, resubmits)
  @places[new.id] = Place { supply: number, delivery }
}

fn Builder.measure(edit self, line: Int, at: Moment, id: Str, take boards: List<Board>) {
  place = @places.get(id) else panic("a delivery begins before it's measured")
  grades = OldRecord.grade(boards)
  action = Action.measured(boards, grades)
  @supplies[place.supply].add(Event { line, at, delivery: place.delivery, action })
}

fn Builder.correct(edit self, line: Int, at: Moment, correction: CorrectionLine) {
  place = @find_measured(line, correction.delivery)
  edit supply = @supplies[place.supply]
  if correction.board > supply.boards_measured(place.delivery) {
    fail InvalidLine { line, reason: "{correction.delivery} has no board {correction.board}" }
  }

  board = Board { moisture: correction.moisture, warp: correction.warp }
  action = Action.corrected(correction.board - 1, board, OldRecord.grade([board])[0])
  supply.add(Event { line, at, delivery: place.delivery, action })
}

fn Builder.withdraw(edit self, line: Int, at: Moment, id: Str) {
  place = @places.get(id)
    else fail InvalidLine { line, reason: "no delivery {id} had begun by then" }
  edit supply = @supplies[place.supply]
  if supply.deliveries[place.delivery].withdrawn is not none {
    fail InvalidLine { line, reason: "{id} is withdrawn twice" }
  }

  supply.add(Event { line, at, delivery: place.delivery, action: :withdrawn })
}

// Returns the supplies in the order of their first deliveries, with every board graded.
pub fn parse(text: Str) -> List<Supply> {
  Timeline { events, takeovers } = Timeline.parse(text)
  var builder = Builder { takeovers }
  for event in take events {
    RawEvent { line, at, action } = take event
    match take action {
      :began(delivery) => builder.begin(line, at, delivery)
      :measured(id, _, boards) => builder.measure(line, at, id, boards)
      :corrected(correction) => builder.correct(line, at, correction)
      :withdrawn(id) => builder.withdraw(line, at, id)
    }
  }

  if builder.takeovers.first_unmatched(builder.supplies) is some(takeover) {
    fail InvalidLine { line: takeover.line, reason: "no delivery is from {takeover.subject()}" }
  }

  builder.supplies
}
