// Decodes a history, which has a JSON object on each line, and puts its events in the order that
// they happened.
import json { Json }
import time
import unicode
import ./names { Name }
import ./old_record { Board }
import ./rules { Positive }
import ./takeovers { Takeover, Takeovers }

pub data InvalidLine { line: Int, reason: Text }

// Unlike names, ids match exactly.
type Id = Text where not unicode.trim(it).is_empty(), "can't be blank"

// A time zone can carry a time beyond the years that the report can print.
type Time = Moment
  where time.min_millis * 1000 <= it.micros() < (time.max_millis + 1) * 1000,
    "must be in the years 0000 to 9999, in UTC"

pub data DeliveryLine {
  id: Id,
  mill: Name,
  species: Name,
  resubmits: Id?,
  began: Time,
  finished: Time?,
  boards: List<Board> = [],
}
  where (finished else began) >= began, "sampling can't finish before it began",
    (finished is none) == boards.is_empty(), "give both finished and boards, or neither"

pub data CorrectionLine {
  delivery: Id,
  at: Time,
  board: Positive,
  moisture: old_record.Reading,
  warp: old_record.Reading,
}

data WithdrawalLine { delivery: Id, at: Time }

data TakeoverLine { mill: Name?, species: Name?, at: Time }
  where species is none or mill is not none, "a takeover of a species has to name its mill"

type Line =
  | delivery(DeliveryLine)
  | correction(CorrectionLine)
  | withdrawal(WithdrawalLine)
  | takeover(TakeoverLine)

Line is Json { tag = :member("type") }

// An event as the file gives it, before its ids have been looked up.
pub data RawEvent { line: Int, at: Moment, action: RawAction }

pub type RawAction =
  | began(DeliveryLine)
  | measured(id: Text, began: Moment, boards: List<Board>)
  | corrected(CorrectionLine)
  | withdrawn(id: Text)

pub data Timeline { events: List<RawEvent>, takeovers: Takeovers }

pub fn Timeline.parse(text: Str) -> Timeline {
  var timeline = Timeline { events: [], takeovers: Takeovers() }
  for index, source in text.lines() {
    if not source.is_blank() { timeline.add(index + 1, decode(index + 1, source)) }
  }

  sort_events(edit timeline.events)
  timeline
}

fn decode(line: Int, source: Str) -> Line {
  json.decode_strict<Line>(source) catch e {
    // The decoder sees one line at a time, so its own line number would mislead.
    fail InvalidLine { line, reason: "{e}".replace("line 1: ", "") }
  }
}

fn Timeline.add(edit self, line: Int, take decoded: Line) {
  match take decoded {
    :delivery(delivery) => {
      start = DeliveryLine { ..delivery, finished: none, boards: [] }
      @events.push(RawEvent { line, at: delivery.began, action: :began(start) })
      if delivery.finished is some(at) {
        action = RawAction.measured(delivery.id, delivery.began, delivery.boards)
        @events.push(RawEvent { line, at, action })
      }
    }
    :correction(given) => @events.push(RawEvent { line, at: given.at, action: :corrected(given) })
    :withdrawal(given) => {
      @events.push(RawEvent { line, at: given.at, action: :withdrawn(given.delivery) })
    }
    :takeover(given) => {
      takeover = Takeover { line, mill: given.mill, species: given.species, at: given.at }
      if not @takeovers.add(takeover) {
        fail InvalidLine { line, reason: "{takeover.subject()} is taken over twice" }
      }
    }
  }
}

// The sort is stable, so events with the same time and turn keep the file's order.
fn sort_events(edit events: List<RawEvent>) {
  starts = start_times(events)
  events.sort_by(event => (event.at, Int(event.turn(starts))))
}

// When each id's sampling began. If an id is used twice, it's the later delivery that will be
// refused.
fn start_times(events: [RawEvent]) -> Map<Text, Moment> {
  var starts = Map<Text, Moment>()
  for event in events {
    :began(delivery) = event.action else continue
    starts[delivery.id] = min(event.at, starts.get(delivery.id) else event.at)
  }

  starts
}

// Events at one instant happen in this order. The first two are only for deliveries that began
// before that instant. A revision is a correction or a withdrawal.
type Turn = result | revision | other

// A result goes by its own line and not by `starts`, so that it follows its own beginning even if
// its id is used twice.
fn RawEvent.turn(self, starts: Map<Text, Moment>) -> Turn {
  (turn, began): (Turn, Moment?) = match @action {
    :began(_) => return :other
    :measured(_, began, _) => (:result, began)
    :corrected(correction) => (:revision, starts.get(correction.delivery))
    :withdrawn(id) => (:revision, starts.get(id))
  }

  if began is some(start) and start < @at { turn } else { :other }
}
