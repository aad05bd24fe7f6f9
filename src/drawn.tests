// Draws rules and histories as plain values, and writes them as the command reads them.
import random { Rng }
import time
import ./old_record { Grade }
import ./rules { Plan, Rules }
import ./written

// The hours are counted from the epoch.
pub data Line { source: Source, id: Text, hour: Int, kind: Kind }
pub type Kind = load(Load) | correction(index: Size, grade: Grade) | withdrawal
pub data Load { is_shouted: Bool, resubmits: Text?, finished: Int?, grades: List<Grade> }

// The last two would be taken for the first if accents were dropped, or the names were joined.
pub table Source | mill: Str | species: Str {
  usual          | "Åsby"    | "pine"
  other_species  | "Åsby"    | "birch"
  other_mill     | "Asby"    | "pine"
  same_letters   | "Åsbyp"   | "ine"
}

// No streak or window is longer than `longest`. A stricter plan may allow more defects or fewer.
pub fn draw_rules(edit rng: Rng, longest: Int) -> Rules {
  rejected_for_strict = rng.between(1, min(4, longest))
  Rules {
    light: Plan { sample_size: rng.between(4, 5), defects_allowed: rng.below(3) },
    normal: Plan {
      sample_size: if rng.chance(0.9) { 8 } else { 5 },
      defects_allowed: rng.below(3),
    },
    strict: Plan { sample_size: rng.between(12, 13), defects_allowed: rng.below(3) },
    accepted_for_light: rng.between(1, longest),
    accepted_to_leave_strict: rng.between(1, longest),
    rejected_for_strict,
    rejection_window: rng.between(rejected_for_strict, longest),
  }
}

// Returns a valid history, in which many events tie. Good and bad spells take turns, so that long
// streaks are common, and so is strict inspection.
pub fn draw_lines(
  edit rng: Rng,
  count: Size,
  sources: [Source],
  chance_of_correction: F64 = 0.2,
  chance_of_resubmission: F64 = 0.15,
) -> List<Line> {
  var lines = List<Line>(), hour = 24, is_bad_spell = rng.chance(0.5)
  chance_of_withdrawal = [0.0, 0.1, 0.25][rng.below(3)]
  for number in 1..=count {
    hour += rng.below(4)
    if rng.chance(if is_bad_spell { 0.12 } else { 0.05 }) { is_bad_spell = not is_bad_spell }
    source = sources[if rng.chance(0.6) { 0 } else { rng.below(sources.size) }]
    if rng.chance(chance_of_withdrawal)
        and rng.choice(standing(lines, source).last_items(6)) is some(id) {
      lines.push(Line { source, id, hour, kind: :withdrawal })
      continue
    }

    var resubmits: Text? = none
    if rng.choice(measured_by(lines, source, hour).last_items(6)) is some((id, boards)) {
      if rng.chance(chance_of_correction) {
        kind = Kind.correction(rng.below(boards), draw_grade(edit rng, 0.6))
        lines.push(Line { source, id, hour, kind })
        continue
      }

      if rng.chance(chance_of_resubmission) { resubmits = id }
    }

    load = Load { ..draw_load(edit rng, hour, is_bad_spell), resubmits }
    lines.push(Line { source, id: "d{number}", hour, kind: :load(load) })
  }

  lines
}

// The ids of the loads that haven't been withdrawn.
fn standing(lines: [Line], source: Source) -> List<Text> {
  var ids = List<Text>()
  for line in lines {
    if line.source == source and line.kind is :load(_) { ids.push(line.id) }
    if line.kind is :withdrawal { ids.retain(id => id != line.id) }
  }

  ids
}

// The id and the number of boards of each load that had been measured.
fn measured_by(lines: [Line], source: Source, hour: Int) -> List<(Text, Size)> {
  lines.filter_map(line => {
    :load(load) = line.kind else return none
    if line.source != source or (try load.finished) > hour { return none }
    (copy line.id, Size(load.grades.size))
  })
}

fn draw_load(edit rng: Rng, began: Int, is_bad_spell: Bool) -> Load {
  trouble = if is_bad_spell { 0.2 } else { 0.01 }
  is_shouted = rng.chance(0.2)
  if rng.chance(trouble / 3.0) {
    return Load { is_shouted, resubmits: none, finished: none, grades: [] }
  }

  boards = if rng.chance(trouble) { rng.between(1, 12) } else { rng.between(13, 14) }
  finished = began + rng.below(if rng.chance(0.2) { 9 } else { 2 })
  Load {
    is_shouted,
    resubmits: none,
    finished,
    grades: List.filled_by(boards, _ => draw_grade(edit rng, trouble)),
  }
}

fn draw_grade(edit rng: Rng, chance_of_defect: F64) -> Grade {
  if not rng.chance(chance_of_defect) { return :sound }
  if rng.chance(0.5) { :wet } else { :warped }
}

// The mill and the species as this load's line has them.
pub fn Load.names(self, source: Source) -> (Text, Text) {
  if @is_shouted {
    (source.mill.upper_ascii(), source.species.upper_ascii())
  } else {
    (source.mill, source.species)
  }
}

// As in 1970-01-02T08:00.
pub fn clock(hour: Int) -> Text { time.format(Moment.epoch() + 1h * hour)[..16] }

// Lines are in different time zones, so their times don't sort as text.
fn Line.timestamp(self, hour: Int) -> Text {
  offset = Int(@id[@id.size - 1]) % 3
  "{clock(hour + offset)}:00+0{offset}:00"
}

fn Line.written(self) -> written.Line {
  at = @timestamp(@hour)
  match @kind {
    :correction(index, grade) => :correction(written.Correction(@id, at, index + 1, grade))
    :withdrawal => :withdrawal(written.Withdrawal { delivery: @id, at })
    :load(load) => {
      (mill, species) = load.names(@source)
      :delivery(written.Delivery {
        id: @id,
        mill: " {mill}",
        species: "{species} ",
        resubmits: load.resubmits,
        began: at,
        finished: load.finished.map(hour => @timestamp(hour)),
        boards: load.finished.map(_ => load.grades.map(written.board_of)),
      })
    }
  }
}

// `names` is a mill and a species, just a mill, or empty.
pub data Takeover { names: List<Text>, hour: Int }

// Their hours go from before the first line to after the last.
pub fn draw_takeovers(edit rng: Rng, lines: [Line]) -> List<Takeover> {
  var choices: List<List<Text>> = [[]]
  for line in lines {
    choices.push_unique([line.source.mill])
    choices.push_unique([line.source.mill, line.source.species])
  }

  rng.shuffle(edit choices)
  choices.truncate(rng.between(1, choices.size))
  choices.map(names => Takeover { names, hour: rng.between(23, (lines.last()?.hour else 24) + 9) })
}

fn Takeover.written(self) -> written.Line {
  :takeover(written.Takeover {
    mill: @names.get(0).map(mill => "{mill.upper_ascii()} "),
    species: @names.get(1),
    at: "{clock(@hour + 1)}:00+01:00",
  })
}

// The takeovers go last, so that a line's index still gives its number.
pub fn written_lines(lines: [Line], takeovers: [Takeover]) -> List<written.Line> {
  lines.map(line => line.written()) + takeovers.map(takeover => takeover.written())
}

pub fn history_text(lines: [Line], takeovers: [Takeover]) -> Text {
  written_lines(lines, takeovers).map(written.line).join("\n")
}
