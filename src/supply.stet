// All that came from one mill in one species: its deliveries, and what happened to them.
import ./old_record { Board, Grade }

pub type Action =
  | began
  | measured(boards: List<Board>, grades: List<Grade>)
  | corrected(index: Size, board: Board, grade: Grade)
  | withdrawn

// `delivery` is a position in the supply's deliveries.
pub data Event { line: Int, at: Moment, delivery: Size, action: Action }

// `resubmits` is a position in the supply's deliveries, and the others are in its events.
pub data Delivery {
  id: Text,
  resubmits: Size?,
  began: Size,
  measured: Size? = none,
  withdrawn: Size? = none,
  came_back: Size? = none,  // where its first resubmission began
}

pub fn Delivery.was_withdrawn_before(self, end: Size) -> Bool {
  @withdrawn is some(position) and position < end
}

// Whether its load had been sorted before the event `end`.
pub fn Delivery.was_sorted_before(self, end: Size) -> Bool {
  @resubmits is not none or (@came_back is some(position) and position < end)
}

pub type Supply {
  pub readonly mill: Text,
  pub readonly species: Text,
  pub readonly takeover: Moment?,
  pub readonly deliveries: List<Delivery>,
  pub readonly events: List<Event>,
}
  // Events are in the order of their times, and deliveries in the order that sampling began.
  claim every later in 0..@events.size {
    every earlier in 0..later { @events[earlier].at <= @events[later].at }
  }

  claim every later in 0..@deliveries.size {
    every earlier in 0..later { @deliveries[earlier].began < @deliveries[later].began }
  }

  // Each delivery begins exactly once, before anything else happens to it.
  claim every number, delivery in @deliveries {
    @events.get(delivery.began) is some(event)
      and event.delivery == number
      and event.action is :began
  }

  claim every position, event in @events {
    @deliveries.get(event.delivery) is some(delivery)
      and if event.action is :began {
        delivery.began == position
      } else {
        delivery.began < position
      }
  }

  // A delivery begins after all that has happened, by that very instant, to those that began
  // before.
  claim every delivery in @deliveries {
    start = @events[delivery.began].at
    every position, event in @events {
      if event.at <= start and @events[@deliveries[event.delivery].began].at < start {
        position < delivery.began
      }
    }
  }

  // A resubmission names an earlier delivery, whose `came_back` is where the first one began.
  claim every number, delivery in @deliveries {
    if delivery.resubmits is some(original) {
      original < number
        and @deliveries[original].came_back is some(first)
        and first <= delivery.began
    }
  }

  claim every number, delivery in @deliveries {
    if delivery.came_back is some(position) {
      @events.get(position) is some(event)
        and event.action is :began
        and @deliveries.get(event.delivery)?.resubmits == number
    }
  }

  // `measured` is where the delivery's measurement is, if it has one.
  claim every number, delivery in @deliveries {
    if delivery.measured is some(position) {
      @events.get(position) is some(event)
        and event.delivery == number
        and event.action is :measured(_, _)
    }
  }

  claim every position, event in @events {
    if event.action is :measured(_, _) { @deliveries.get(event.delivery)?.measured == position }
  }

  // Likewise for `withdrawn`.
  claim every number, delivery in @deliveries {
    if delivery.withdrawn is some(position) {
      @events.get(position) is some(event)
        and event.delivery == number
        and event.action is :withdrawn
    }
  }

  claim every position, event in @events {
    if event.action is :withdrawn { @deliveries.get(event.delivery)?.withdrawn == position }
  }

pub fn Supply.new(mill: Str, species: Str, takeover: Moment?) -> Supply {
  Supply { mill, species, takeover, deliveries: [], events: [] }
}

// Returns the new delivery's number.
pub fn Supply.begin(edit self, line: Int, at: Moment, id: Str, resubmits: Size?) -> Size {
  require @has_nothing_after(at)
  require if resubmits is some(original) { original < @deliveries.size }

  if resubmits is some(original) and @deliveries[original].came_back is none {
    @deliveries[original].came_back = @events.size
  }

  delivery = @deliveries.size
  @deliveries.push(Delivery { id, resubmits, began: @events.size })
  @events.push(Event { line, at, delivery, action: :began })
  delivery
}

// Adds a delivery's one measurement, a correction to it, or the delivery's one withdrawal.
pub fn Supply.add(edit self, take event: Event) {
  require event.action is not :began,
    event.delivery < @deliveries.size,
    @has_nothing_after(event.at)
  require if event.action is :withdrawn {
    @deliveries[event.delivery].withdrawn is none
  } else {
    (event.action is :measured(_, _)) == (@deliveries[event.delivery].measured is none)
  }

  require if @began_at(event.delivery) < event.at { @began_at(@deliveries.size - 1) < event.at }

  if event.action is :measured(_, _) { @deliveries[event.delivery].measured = @events.size }
  if event.action is :withdrawn { @deliveries[event.delivery].withdrawn = @events.size }
  @events.push(event)
}

pub fn Supply.has_nothing_after(self, at: Moment) -> Bool { (@events.last()?.at else at) <= at }

pub fn Supply.began_at(self, delivery: Size) -> Moment { @events[@deliveries[delivery].began].at }

pub fn Supply.is_early(self, delivery: Size) -> Bool {
  @takeover is some(takeover) and @began_at(delivery) < takeover
}

// Where among the events the first delivery to begin at the instant of the takeover would go.
pub fn Supply.takeover_position(self) -> Size? {
  claim (result is none) == (@takeover is none)

  // Before it comes just what had happened to the early deliveries, up to that very instant.
  claim if result is some(end) and @takeover is some(instant) {
    end <= @events.size and every position, event in @events {
      (position < end) == (event.at <= instant and @began_at(event.delivery) < instant)
    }
  }

  takeover = try @takeover
  @events.find_where(event => event.at > takeover or not @is_early(event.delivery))
    else @events.size
}

pub fn Supply.boards_measured(self, delivery: Size) -> Size {
  position = @deliveries[delivery].measured else return 0
  :measured(boards, _) = @events[position].action else panic("that event is the measurement")
  boards.size
}
