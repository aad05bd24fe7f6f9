// Writes rules and a history's lines as JSON, for all the tests. These types check nothing, and
// their times are text, so they can also make input that the program has to refuse.
import json { Json }
import ./old_record { Board, Grade }

pub type Line =
  | delivery(Delivery)
  | correction(Correction)
  | withdrawal(Withdrawal)
  | takeover(Takeover)

Line is Json { tag = :member("type") }

pub data Delivery {
  id: Text,
  mill: Text = "Åsby",
  species: Text = "pine",
  resubmits: Text? = none,
  began: Text,
  finished: Text? = none,
  boards: List<Board>? = none,
}

pub data Correction { delivery: Text, at: Text, board: Int, moisture: F64, warp: F64 }
pub data Withdrawal { delivery: Text, at: Text }
pub data Takeover { mill: Text? = none, species: Text? = none, at: Text }

pub fn line(given: Line) -> Text { json.encode(given) }

// Each is at one of the old record's limits, or just past it.
pub table board_of(grade: Grade) -> Board {
  :sound  => Board { moisture: 12.0, warp: 4.0 }
  :wet    => Board { moisture: 12.1, warp: 0.0 }
  :warped => Board { moisture: 3.0, warp: 4.1 }
}

pub fn Correction.new(delivery: Str, at: Str, board: Int, grade: Grade) -> Correction {
  Correction { delivery, at, board, moisture: board_of(grade).moisture, warp: board_of(grade).warp }
}

pub data GivenPlan { sample_size: Int, defects_allowed: Int = 1 }

// The defaults are the example's rules.
pub data GivenRules {
  light: GivenPlan = GivenPlan { sample_size: 5 },
  normal: GivenPlan = GivenPlan { sample_size: 8 },
  strict: GivenPlan = GivenPlan { sample_size: 13 },
  accepted_for_light: Int = 5,
  accepted_to_leave_strict: Int = 3,
  rejected_for_strict: Int = 2,
  rejection_window: Int = 5,
  skip_after: Int? = none,  // There's no such rule.
}

pub GivenRules is Json
