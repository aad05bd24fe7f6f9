// Helpers that several modules' tests share.
import ./rules { Rules }

pub const example_rules_json: Str = embed "../example/rules.json"

// Samples are 5, 8 and 13 boards, with one defect allowed. Five accepted deliveries lead to light,
// two rejected out of five lead to strict, and three accepted lead back.
pub fn example_rules() -> Rules { Rules.parse(example_rules_json) }
