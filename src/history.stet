// Reads a history, which has a JSON object on each line, and puts the events of each mill and
// species in the order that they happened.
import json { Json }
import time
import unicode
import ./names { Name }
import ./old_record { Board, OldRecord }
import ./rules { Positive }
import ./supply { Action, Event, Supply }
import ./takeovers { Takeover, Takeovers }

pub data InvalidLine { line: Int, reason: Text }

// Unlike names, ids match exactly.
type Id = Text where not unicode.trim(it).is_empty(), "can't be blank"

// A time zone can carry a time beyond the years that the report can print.
type Time = Moment
  where time.min_millis * 1000 <= it.micros() < (time.max_millis + 1) * 1000,
    "must be in the years 0000 to 9999, in UTC"

data DeliveryLine {
  id: Id,
  mill: Name,
  species: Name,
  resubmits: Id?,
  began: Time,
  finished: Time?,
  boards: List<Board> = [],
}
  where (finished else began) >= began, "sampling can't finish before it began",
    (finished is none) == boards.is_empty(), "give both finished and boards, or neither"

data CorrectionLine {
  delivery: Id,
  at: Time,
  board: Positive,
  moisture: old_record.Reading,
  warp: old_record.Reading,
}

data WithdrawalLine { delivery: Id, at: Time }

data TakeoverLine { mill: Name?, species: Name?, at: Time }
  where species is none or mill is not none, "a takeover of a species has to name its mill"

type Line =
  | delivery(DeliveryLine)
  | correction(CorrectionLine)
  | withdrawal(WithdrawalLine)
  | takeover(TakeoverLine)

Line is Json { tag = :member("type") }

// An event as the file gives it, before its ids have been looked up.
type Report =
  | began(DeliveryLine)
  | measured(Text, List<Board>)
  | corrected(CorrectionLine)
  | withdrawn(Text)

data TimedReport { line: Int, at: Moment, turn: Turn = :other, report: Report }

// Events at one instant happen in this order. The first two are only for deliveries that began
// before that instant. A withdrawal has a correction's turn.
type Turn = result | correction | other

fn read_reports(text: Str) -> (List<TimedReport>, Takeovers) {
  var reports = List<TimedReport>(), starts = Map<Text, Moment>(), takeovers = Takeovers()
  for index, source in text.lines() {
    if source.is_blank() { continue }
    line = index + 1
    parsed = json.decode_strict<Line>(source) catch e {
      // The decoder sees one line at a time, so its own line number would mislead.
      fail InvalidLine { line, reason: "{e}".replace("line 1: ", "") }
    }

    match take parsed {
      :delivery(delivery) => {
        start = DeliveryLine { ..delivery, finished: none, boards: [] }
        reports.push(TimedReport { line, at: delivery.began, report: :began(start) })
        if delivery.finished is some(at) {
          turn: Turn = if delivery.began < at { :result } else { :other }
          report = Report.measured(delivery.id, delivery.boards)
          reports.push(TimedReport { line, at, turn, report })
        }

        // If an id is used twice, it's the later delivery that will be refused.
        starts[delivery.id] = min(delivery.began, starts.get(delivery.id) else delivery.began)
      }
      :correction(correction) => {
        reports.push(TimedReport { line, at: correction.at, report: :corrected(correction) })
      }
      :withdrawal(withdrawal) => {
        reports.push(TimedReport {
          line,
          at: withdrawal.at,
          report: :withdrawn(withdrawal.delivery),
        })
      }
      :takeover(given) => {
        takeover = Takeover { line, mill: given.mill, species: given.species, at: given.at }
        if not takeovers.add(takeover) {
          fail InvalidLine { line, reason: "{takeover.subject()} is taken over twice" }
        }
      }
    }
  }

  for edit timed in reports {
    start = match timed.report {
      :corrected(correction) => starts.get(correction.delivery)
      :withdrawn(id) => starts.get(id)
      :began(_) | :measured(_, _) => continue
    }

    if start is some(began) and began < timed.at { timed.turn = :correction }
  }

  // The sort is stable, so events with the same time and turn keep the file's order.
  reports.sort_by(each => (each.at, Int(each.turn)))
  (reports, takeovers)
}

data Place { supply: Size, delivery: Size }

type Builder {
  takeovers: Takeovers,
  supplies: List<Supply> = [],
  supply_numbers: Map<(Text, Text), Size> = Map(),
  places: Map<Text, Place> = Map(),
}

fn Builder.find_or_add_supply(edit self, mill: Str, species: Str) -> Size {
  key = (names.key(mill), names.key(species))
  if @supply_numbers.get(key) is some(known) { return known }

  number = @supplies.size
  @supply_numbers[key] = number
  takeover = @takeovers.time_for(mill, species)
  @supplies.push(Supply(unicode.trim(mill), unicode.trim(species), takeover))
  number
}

fn Builder.find_measured(self, line: Int, id: Str) -> Place {
  if @places.get(id) is some(place)
      and @supplies[place.supply].deliveries[place.delivery].measured is not none {
    return place
  }

  fail InvalidLine { line, reason: "no delivery {id} had been measured by then" }
}

fn Builder.begin(edit self, line: Int, at: Moment, new: DeliveryLine) {
  if @places.has(new.id) {
    fail InvalidLine { line, reason: "the id {new.id} is used twice" }
  }

  number = @find_or_add_supply(new.mill, new.species)
  var resubmits: Size? = none
  if new.resubmits is some(id) {
    original = @find_measured(line, id)
    if original.supply != number {
      fail InvalidLine { line, reason: "{id} is from another mill or species" }
    }

    resubmits = original.delivery
  }

  delivery = @supplies[number].begin(line, at, new.id, resubmits)
  @places[new.id] = Place { supply: number, delivery }
}

fn Builder.measure(edit self, line: Int, at: Moment, id: Str, take boards: List<Board>) {
  place = @places.get(id) else panic("a delivery begins before it's measured")
  grades = OldRecord.grade(boards)
  action = Action.measured(boards, grades)
  @supplies[place.supply].add(Event { line, at, delivery: place.delivery, action })
}

fn Builder.correct(edit self, line: Int, at: Moment, correction: CorrectionLine) {
  place = @find_measured(line, correction.delivery)
  edit supply = @supplies[place.supply]
  if correction.board > supply.boards_measured(place.delivery) {
    fail InvalidLine { line, reason: "{correction.delivery} has no board {correction.board}" }
  }

  board = Board { moisture: correction.moisture, warp: correction.warp }
  action = Action.corrected(correction.board - 1, board, OldRecord.grade([board])[0])
  supply.add(Event { line, at, delivery: place.delivery, action })
}

fn Builder.withdraw(edit self, line: Int, at: Moment, id: Str) {
  place = @places.get(id)
    else fail InvalidLine { line, reason: "no delivery {id} had begun by then" }
  edit supply = @supplies[place.supply]
  if supply.deliveries[place.delivery].withdrawn is not none {
    fail InvalidLine { line, reason: "{id} is withdrawn twice" }
  }

  supply.add(Event { line, at, delivery: place.delivery, action: :withdrawn })
}

// Returns the supplies in the order of their first deliveries, with every board graded.
pub fn parse(text: Str) -> List<Supply> {
  (reports, takeovers) = read_reports(text)
  var builder = Builder { takeovers }
  for timed in take reports {
    TimedReport { line, at, turn: _, report } = take timed
    match take report {
      :began(delivery) => builder.begin(line, at, delivery)
      :measured(id, boards) => builder.measure(line, at, id, boards)
      :corrected(correction) => builder.correct(line, at, correction)
      :withdrawn(id) => builder.withdraw(line, at, id)
    }
  }

  if builder.takeovers.first_unmatched(builder.supplies) is some(takeover) {
    fail InvalidLine { line: takeover.line, reason: "no delivery is from {takeover.subject()}" }
  }

  builder.supplies
}
