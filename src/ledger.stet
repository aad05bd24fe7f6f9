// The new system's record of one mill and species: each delivery's plan and verdict, and the level
// that they lead to.
import ./old_record { Grade }
import ./rules { Level, Plan, Rules }
import ./switching { Outcome, Track, standing_after }

pub type Verdict = accepted | rejected | undecided | withdrawn

pub spec fn verdict_by(plan: Plan, grades: [Grade]) -> Verdict {
  defects = grades[..min(grades.size, plan.sample_size)].count(grade => grade != :sound)
  if defects > plan.defects_allowed { return :rejected }
  if grades.size >= plan.sample_size { :accepted } else { :undecided }
}

// Judges a load by its first boards, as many as the plan asks for.
pub fn judge(plan: Plan, grades: [Grade]) -> Verdict {
  claim result == verdict_by(plan, grades)

  sample = grades.first_items(plan.sample_size)
  if sample.count(grade => grade != :sound) > plan.defects_allowed { return :rejected }
  if sample.size < plan.sample_size { :undecided } else { :accepted }
}

pub data Inspection {
  plan: Plan,
  is_resubmission: Bool,
  was_resubmitted: Bool = false,  // a first delivery, while a resubmission of its load stands
  grades: List<Grade> = [],       // empty until the boards have been measured
  is_withdrawn: Bool = false,
}

fn Inspection.verdict(self) -> Verdict {
  if @is_withdrawn { :withdrawn } else { judge(@plan, @grades) }
}

fn Inspection.outcome(self) -> Outcome {
  spec verdict = @verdict()
  spec is_of_resubmitted_load = @is_resubmission or @was_resubmitted
  claim (result == :accepted) == (verdict == :accepted and not is_of_resubmitted_load)
  claim (result is :accepted_then_resubmitted | :accepted_resubmission)
    == (verdict == :accepted and is_of_resubmitted_load)
  claim (result == :rejected) == (verdict == :rejected)
  claim (result == :withdrawn) == @is_withdrawn
  claim result.has_place == (not @is_withdrawn and (verdict == :rejected or not @is_resubmission))

  @verdict().outcome(@is_resubmission, @was_resubmitted)
}

pub fn Verdict.outcome(self, is_resubmission: Bool, was_resubmitted: Bool) -> Outcome {
  match self {
    :accepted if is_resubmission => :accepted_resubmission
    :accepted => if was_resubmitted { :accepted_then_resubmitted } else { :accepted }
    :rejected => :rejected
    :undecided => if is_resubmission { :undecided_resubmission } else { :undecided }
    :withdrawn => :withdrawn
  }
}

// Deliveries are numbered from 0, in the order that their sampling began.
pub type Ledger { pub readonly inspections: List<Inspection>, pub readonly track: Track }
  // Switching always sees each delivery's latest measurements, judged by that delivery's own plan.
  claim @track.outcomes.size == @inspections.size
  claim every at, inspection in @inspections { @track.outcomes[at] == inspection.outcome() }

  // Nothing that happens later changes the plan that a delivery began with, or lets a
  // resubmission or a withdrawn delivery count again.
  claim every method {
    @track.rules == old @track.rules
      and @inspections.size >= old @inspections.size
      and every at, before in old @inspections {
        @inspections[at].plan == before.plan
          and @inspections[at].is_resubmission == before.is_resubmission
          and (@inspections[at].is_withdrawn or not before.is_withdrawn)
      }
  }

pub fn Ledger.new(rules: Rules) -> Ledger { Ledger { inspections: [], track: Track.new(rules) } }

// The level for a delivery whose sampling begins now.
pub fn Ledger.level(self) -> Level {
  claim result == standing_after(@track.rules, @track.outcomes).level

  @track.standing().level
}

pub fn Ledger.verdict(self, delivery: Size) -> Verdict {
  require delivery < @inspections.size
  claim result == @inspections[delivery].verdict()

  match @track.outcomes[delivery] {
    :accepted | :accepted_then_resubmitted | :accepted_resubmission => :accepted
    :rejected => :rejected
    :undecided | :undecided_resubmission => :undecided
    :withdrawn => :withdrawn
  }
}

// Returns the new delivery's number. An early one has an `old_plan`, in place of its level's.
pub fn Ledger.begin(edit self, is_resubmission: Bool, old_plan: Plan? = none) -> Size {
  claim result == old @inspections.size
  claim @inspections
    == old @inspections
      + [Inspection { plan: old_plan else @track.rules.plan(old @level()), is_resubmission }]

  delivery = @inspections.size
  plan = old_plan else @track.rules.plan(@level())
  @inspections.push(Inspection { plan, is_resubmission })
  @track.record(delivery, @inspections[delivery].outcome())
  delivery
}

// Says whether a resubmission stands for the load that this was the first delivery of.
pub fn Ledger.set_resubmitted(edit self, delivery: Size, was_resubmitted: Bool) {
  require delivery < @inspections.size
  claim @inspections == (old @inspections).with_item_at(delivery, Inspection {
    ..(old @inspections)[delivery],
    was_resubmitted,
  })

  // Recording it again would make a long chain of resubmissions quadratic.
  if @inspections[delivery].was_resubmitted == was_resubmitted { return }

  @inspections[delivery].was_resubmitted = was_resubmitted
  @track.record(delivery, @inspections[delivery].outcome())
}

pub fn Ledger.withdraw(edit self, delivery: Size) {
  require delivery < @inspections.size
  claim @inspections == (old @inspections).with_item_at(delivery, Inspection {
    ..(old @inspections)[delivery],
    is_withdrawn: true,
  })

  @inspections[delivery].is_withdrawn = true
  @track.record(delivery, @inspections[delivery].outcome())
}

pub fn Ledger.measure(edit self, delivery: Size, grades: [Grade]) {
  require delivery < @inspections.size
  claim @inspections[delivery] == Inspection { ..(old @inspections)[delivery], grades }
  claim every other, before in old @inspections {
    other == delivery or @inspections[other] == before
  }

  @inspections[delivery].grades = grades
  @track.record(delivery, @inspections[delivery].outcome())
}

pub fn Ledger.correct(edit self, delivery: Size, board: Size, grade: Grade) {
  require delivery < @inspections.size, board < @inspections[delivery].grades.size
  claim @inspections[delivery].was_resubmitted == (old @inspections)[delivery].was_resubmitted
  claim @inspections[delivery].is_withdrawn == (old @inspections)[delivery].is_withdrawn
  claim @inspections[delivery].grades[board] == grade
  claim @inspections[delivery].grades.size == (old @inspections)[delivery].grades.size
  claim every other, before in (old @inspections)[delivery].grades {
    other == board or @inspections[delivery].grades[other] == before
  }

  claim every other, before in old @inspections {
    other == delivery or @inspections[other] == before
  }

  var grades = copy @inspections[delivery].grades
  grades[board] = grade
  @measure(delivery, grades)
}
