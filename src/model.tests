// A model of the rules as README.md words them, which starts from the beginning every time. It
// works on drawn lines, so it shares neither the reader nor the replays with the program.
import ./drawn { Line, Source, Takeover }
import ./ledger { Verdict }
import ./old_record { Record }
import ./rules { Plan, Rules }
import ./written { board_of }

data ModelLoad {
  plan: Plan,
  is_resubmission: Bool,
  is_of_resubmitted_load: Bool,
  defects: List<Bool> = [],
  is_withdrawn: Bool = false,
}

fn ModelLoad.verdict(self) -> Verdict {
  if @is_withdrawn { return :withdrawn }
  var found = 0
  for at in 0..@plan.sample_size {
    if at == @defects.size { return :undecided }
    if @defects[at] { found += 1 }
    if found > @plan.defects_allowed { return :rejected }
  }

  :accepted
}

fn model_level(rules: Rules, loads: [ModelLoad]) -> Text {
  var level = "normal", run = 0, places = 0, rejected_at = List<Int>()
  for load in loads {
    if load.is_withdrawn { continue }
    if load.verdict() == :rejected or not load.is_resubmission { places += 1 }
    if load.verdict() != :accepted { run = 0 } else if not load.is_of_resubmitted_load { run += 1 }
    if load.verdict() == :rejected {
      rejected_at.push(places)
      recent = rejected_at.count(earlier => places - earlier < rules.rejection_window)
      if level == "light" { level = "normal" }
      if recent >= rules.rejected_for_strict { level = "strict" }
    }

    if level == "normal" and run == rules.accepted_for_light { level = "light" }
    if level == "strict" and run == rules.accepted_to_leave_strict {
      level = "normal"
      run = 0
    }
  }

  level
}

// Adds good loads until the level changes. Returns the new level, and how many that took.
fn model_goal(rules: Rules, loads: [ModelLoad]) -> (Text, Int)? {
  level = model_level(rules, loads)
  if level == "light" { return none }
  var more = copy loads
  while model_level(rules, more) == level {
    plan = model_plan(rules, more)
    defects = List.filled(plan.sample_size, false)
    more.push(ModelLoad { plan, is_resubmission: false, is_of_resubmitted_load: false, defects })
  }

  (model_level(rules, more), more.size - loads.size)
}

fn model_plan(rules: Rules, loads: [ModelLoad]) -> Plan {
  level = model_level(rules, loads)
  if level == "light" {
    rules.light
  } else if level == "normal" {
    rules.normal
  } else {
    rules.strict
  }
}

// A line's start, or the end of its sampling. `index` is the line's position in the history.
pub data Step { hour: Int, index: Size, is_end: Bool }

pub fn steps_of(lines: [Line]) -> List<Step> {
  var steps = List<Step>()
  for index, line in lines {
    steps.push(Step { hour: line.hour, index, is_end: false })
    if line.kind is :load(load) and load.finished is some(hour) {
      steps.push(Step { hour, index, is_end: true })
    }
  }

  steps.sorted_by(step => (step.hour, step.group(lines), step.index, step.is_end))
}

// Which of README.md's three groups it's in, among the steps of its hour.
pub fn Step.group(self, lines: [Line]) -> Int {
  id = lines[@index].id
  began_before = lines.any(line => line.id == id and line.kind is :load(_) and line.hour < @hour)
  if not began_before { 3 } else if @is_end { 1 } else { 2 }
}

// The sources in the order of their first deliveries, each with its own steps.
pub fn steps_by_source(lines: [Line]) -> Map<Source, List<Step>> {
  steps_of(lines).group_by(step => lines[step.index].source)
}

// The index of the first line to name a delivery that hasn't been measured, or to withdraw one that
// hasn't begun.
pub fn first_dangling(lines: [Line], steps: [Step]) -> Size? {
  var measured = Set<Text>(), begun = Set<Text>()
  for step in steps {
    line = lines[step.index]
    if line.kind is :withdrawal {
      if begun.has(line.id) { continue }
      return step.index
    }

    begun.add(line.id)
    named: Text? = if line.kind is :load(load) { load.resubmits } else { line.id }
    if named is some(id) and not measured.has(id) { return step.index }
    if step.is_end { measured.add(line.id) }
  }

  none
}

// The hour of the takeover with the most names, of those that cover the source.
pub fn takeover_of(takeovers: [Takeover], source: Source) -> Int? {
  names: List<Text> = [source.mill, source.species]
  covering = takeovers.filter(each => each.names == names[..each.names.size])
  covering.max_by(each => each.names.size)?.hour
}

pub fn is_early(line: Line, takeover: Int?) -> Bool { takeover is some(hour) and line.hour < hour }

// What one system made of a delivery.
pub data Judged { size: Int, first: Verdict = :undecided, last: Verdict = :undecided }
pub data Both { by_record: Judged, by_rules: Judged }

// `deliveries` ends with the one that's still to come. `good` has those that can add to a streak.
pub data Modeled {
  deliveries: Map<Text, Both>,
  good: Set<Text>,
  next_level: Text,
  goal: (Text, Int)?,
}

pub const next_id = "the next delivery"

// Replays the steps of one source. The old record is the real one, and always allows one defect.
pub fn modeled(rules: Rules, lines: [Line], takeover: Int?, steps: [Step]) -> Modeled {
  var record = Record.open(), loads = List<ModelLoad>(), deliveries = Map<Text, Both>()
  var originals = Map<Size, Size>()
  for step in steps {
    line = lines[step.index]
    ids = deliveries.keys()
    lot = ids.find(line.id) else loads.size
    edit both = deliveries.get_or_insert_by(line.id, () => asked_for(rules, loads, record))
    is_accepted = match line.kind {
      :load(load) if not step.is_end => {
        record.open_lot(lot, "mill", "species")
        old_plan = Plan { sample_size: both.by_record.size, defects_allowed: 1 }
        loads.push(ModelLoad {
          plan: if is_early(line, takeover) { old_plan } else { model_plan(rules, loads) },
          is_resubmission: load.resubmits is not none,
          is_of_resubmitted_load: load.resubmits is not none,
        })

        if load.resubmits is some(original) {
          originals[lot] = ids.find(original) else panic("it came first")
          mark_resubmitted(edit loads, originals)
        }

        continue
      }
      :withdrawal => {
        loads[lot].is_withdrawn = true
        mark_resubmitted(edit loads, originals)
        both.by_rules.last = :withdrawn
        continue
      }
      :load(load) => {
        loads[lot].defects = load.grades.map(grade => grade != :sound)
        record.enter_results(lot, load.grades.map(board_of))
      }
      :correction(index, grade) => {
        loads[lot].defects[index] = grade != :sound
        record.amend(lot, index, board_of(grade))
      }
    }

    both.by_record.last = if is_accepted { :accepted } else { :rejected }
    both.by_rules.last = loads[lot].verdict()
    if step.is_end {
      both.by_record.first = both.by_record.last
      both.by_rules.first = both.by_rules.last
    }
  }

  var good = Set<Text>()
  for lot, id in deliveries.keys() {
    if loads[lot].verdict() == :accepted and not loads[lot].is_of_resubmitted_load { good.add(id) }
  }

  deliveries[next_id] = asked_for(rules, loads, record)
  Modeled {
    deliveries,
    good,
    next_level: model_level(rules, loads),
    goal: model_goal(rules, loads),
  }
}

// Follows each resubmission that stands back through `originals`, to the load's first delivery.
fn mark_resubmitted(edit loads: List<ModelLoad>, originals: Map<Size, Size>) {
  for edit load in loads { load.is_of_resubmitted_load = load.is_resubmission }
  for resubmission, _ in originals {
    if loads[resubmission].is_withdrawn { continue }
    var lot = resubmission
    while originals.get(lot) is some(original) { lot = original }
    loads[lot].is_of_resubmitted_load = true
  }
}

fn asked_for(rules: Rules, loads: [ModelLoad], record: Record) -> Both {
  Both {
    by_record: Judged { size: record.sample_size("mill", "species") },
    by_rules: Judged { size: model_plan(rules, loads).sample_size },
  }
}

// The steps before a delivery begins, which for the next one is all of them.
pub fn steps_before(lines: [Line], steps: [Step], id: Str) -> List<Step> {
  steps[..steps.find_where(step => lines[step.index].id == id) else steps.size]
}

// What the two systems would have made of a source, by the time that one more load began at the
// takeover's hour, on the file's first line.
pub fn at_takeover(rules: Rules, lines: [Line], source: Source, hour: Int) -> Modeled {
  load = drawn.Load { is_shouted: false, resubmits: none, finished: none, grades: [] }
  more = [Line { source, id: "added", hour, kind: :load(load) }] + lines
  modeled(rules, more, hour, steps_before(more, steps_by_source(more)[source], "added"))
}

// Whether these steps alone end in the same sizes as `all_earlier` does, with each of their loads
// judged as it is there, both before and after its corrections, and none counted that isn't there.
pub fn produces(
  rules: Rules,
  lines: [Line],
  takeover: Int?,
  steps: [Step],
  all_earlier: Modeled,
) -> Bool {
  if first_dangling(lines, steps) is not none { return false }
  alone = modeled(rules, lines, takeover, steps)
  alone.deliveries[next_id].sizes() == all_earlier.deliveries[next_id].sizes()
    and alone.deliveries.all((id, both) => both.verdicts() == all_earlier.deliveries[id].verdicts())
    and all_earlier.good.has_all(alone.good)
}

fn Both.verdicts(self) -> [Verdict; 4] {
  [@by_record.first, @by_record.last, @by_rules.first, @by_rules.last]
}

pub fn Both.sizes(self) -> (Int, Int) { (@by_record.size, @by_rules.size) }
pub fn Both.differs(self) -> Bool { @by_record.size != @by_rules.size }
pub fn Both.first_verdicts(self) -> (Verdict, Verdict) { (@by_record.first, @by_rules.first) }
