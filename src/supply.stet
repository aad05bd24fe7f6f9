// All that came from one mill in one species: its deliveries, and what happened to them.
import ./old_record { Board, Grade }

pub type Action =
  | began
  | measured(boards: List<Board>, grades: List<Grade>)
  | corrected(index: Size, board: Board, grade: Grade)
  | withdrawn

// `delivery` is a position in the supply's deliveries.
pub data Event { line: Int, at: Moment, delivery: Size, action: Action }

// `began`, `measured` and `withdrawn` are positions in the supply's events, and the others are in
// its deliveries.
pub data Delivery {
  id: Text,
  resubmits: Size?,
  first_delivery: Size?,           // of its load, if it's a resubmission
  resubmissions: List<Size> = [],  // all of its load's, if it's a first delivery
  began: Size,
  measured: Size? = none,
  withdrawn: Size? = none,
}

pub fn Delivery.was_withdrawn_before(self, end: Size) -> Bool {
  @withdrawn is some(position) and position < end
}

pub type Supply {
  pub readonly mill: Text,
  pub readonly species: Text,
  pub readonly takeover: Moment?,
  pub readonly deliveries: List<Delivery>,
  pub readonly events: List<Event>,
}
  // Events are in the order of their times, and deliveries in the order that sampling began.
  claim every later in 0..@events.size {
    every earlier in 0..later { @events[earlier].at <= @events[later].at }
  }

  claim every later in 0..@deliveries.size {
    every earlier in 0..later { @deliveries[earlier].began < @deliveries[later].began }
  }

  // Each delivery begins exactly once, before anything else happens to it.
  claim every number, delivery in @deliveries {
    @events.get(delivery.began) is some(event)
      and event.delivery == number
      and event.action is :began
  }

  claim every position, event in @events {
    @deliveries.get(event.delivery) is some(delivery)
      and if event.action is :began {
        delivery.began == position
      } else {
        delivery.began < position
      }
  }

  // A delivery begins after all that has happened, by that very instant, to those that began
  // before.
  claim every delivery in @deliveries {
    start = @events[delivery.began].at
    every position, event in @events {
      if event.at <= start and @events[@deliveries[event.delivery].began].at < start {
        position < delivery.began
      }
    }
  }

  // A resubmission names an earlier delivery, and is of the same load.
  claim every number, delivery in @deliveries {
    match delivery.resubmits {
      some(original) => original < number
        and delivery.first_delivery == (@deliveries[original].first_delivery else original)
      none => delivery.first_delivery is none
    }
  }

  // A load's first delivery lists all its resubmissions, and nothing else.
  claim every number, delivery in @deliveries {
    if delivery.first_delivery is some(first) {
      first < number
        and @deliveries[first].resubmits is none
        and @deliveries[first].resubmissions.has(number)
    }
  }

  claim every number, delivery in @deliveries {
    every later in delivery.resubmissions { @deliveries.get(later)?.first_delivery == number }
  }

  // `measured` is where the delivery's measurement is, if it has one.
  claim every number, delivery in @deliveries {
    if delivery.measured is some(position) {
      @events.get(position) is some(event)
        and event.delivery == number
        and event.action is :measured(_, _)
    }
  }

  claim every position, event in @events {
    if event.action is :measured(_, _) { @deliveries.get(event.delivery)?.measured == position }
  }

  // Likewise for `withdrawn`.
  claim every number, delivery in @deliveries {
    if delivery.withdrawn is some(position) {
      @events.get(position) is some(event)
        and event.delivery == number
        and event.action is :withdrawn
    }
  }

  claim every position, event in @events {
    if event.action is :withdrawn { @deliveries.get(event.delivery)?.withdrawn == position }
  }

pub fn Supply.new(mill: Str, species: Str, takeover: Moment?) -> Supply {
  Supply { mill, species, takeover, deliveries: [], events: [] }
}

// Returns the new delivery's number.
pub fn Supply.begin(edit self, line: Int, at: Moment, id: Str, resubmits: Size?) -> Size {
  require @has_nothing_after(at)
  require if resubmits is some(original) { original < @deliveries.size }

  delivery = @deliveries.size
  first_delivery = resubmits.map(original => @deliveries[original].first_delivery else original)
  if first_delivery is some(first) { @deliveries[first].resubmissions.push(delivery) }

  @deliveries.push(Delivery { id, resubmits, first_delivery, began: @events.size })
  @events.push(Event { line, at, delivery, action: :began })
  delivery
}

// Adds a delivery's one measurement, a correction to it, or the delivery's one withdrawal.
pub fn Supply.add(edit self, take event: Event) {
  require event.action is not :began,
    event.delivery < @deliveries.size,
    @has_nothing_after(event.at)
  require if event.action is :withdrawn {
    @deliveries[event.delivery].withdrawn is none
  } else {
    (event.action is :measured(_, _)) == (@deliveries[event.delivery].measured is none)
  }

  require if @began_at(event.delivery) < event.at { @began_at(@deliveries.size - 1) < event.at }

  if event.action is :measured(_, _) { @deliveries[event.delivery].measured = @events.size }
  if event.action is :withdrawn { @deliveries[event.delivery].withdrawn = @events.size }
  @events.push(event)
}

pub fn Supply.has_nothing_after(self, at: Moment) -> Bool { (@events.last()?.at else at) <= at }

pub fn Supply.began_at(self, delivery: Size) -> Moment { @events[@deliveries[delivery].began].at }

// Whether it's the first delivery of a load with a resubmission that stood before the event `end`.
pub fn Supply.was_resubmitted_before(self, delivery: Size, end: Size) -> Bool {
  claim result == any later in @deliveries {
    later.first_delivery == delivery and later.began < end and not later.was_withdrawn_before(end)
  }

  @deliveries[delivery].resubmissions.any(later => {
    @deliveries[later].began < end and not @deliveries[later].was_withdrawn_before(end)
  })
}

// Whether it's any delivery of a load that had been resubmitted before the event `end`.
pub fn Supply.load_was_resubmitted_before(self, delivery: Size, end: Size) -> Bool {
  @deliveries[delivery].resubmits is not none or @was_resubmitted_before(delivery, end)
}

pub fn Supply.is_early(self, delivery: Size) -> Bool {
  @takeover is some(takeover) and @began_at(delivery) < takeover
}

// Where among the events the first delivery to begin at this instant would go.
pub fn Supply.position_of(self, instant: Moment) -> Size {
  // Before it comes just what had happened to the earlier deliveries, up to that very instant.
  claim result <= @events.size and every position, event in @events {
    (position < result) == (event.at <= instant and @began_at(event.delivery) < instant)
  }

  @events.find_where(event => event.at > instant or @began_at(event.delivery) >= instant)
    else @events.size
}

pub fn Supply.boards_measured(self, delivery: Size) -> Size {
  position = @deliveries[delivery].measured else return 0
  :measured(boards, _) = @events[position].action else panic("that event is the measurement")
  boards.size
}
