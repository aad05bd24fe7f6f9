// The inspection rules that the buyers supply: a plan for each level, and when to switch.
import json { Json }

pub table Level | strictness: Int {
  light         | 0
  normal        | 1
  strict        | 2
}

pub type Positive = Int where it >= 1

pub data Plan { sample_size: Positive, defects_allowed: Int }
  where 0 <= defects_allowed < sample_size, "defects_allowed must be from 0 to below sample_size"

pub data Rules {
  light: Plan,
  normal: Plan,
  strict: Plan,
  accepted_for_light: Positive,        // the streak that leads from normal to light
  accepted_to_leave_strict: Positive,  // the streak that leads from strict to normal
  rejected_for_strict: Positive,       // the rejections within the window that lead to strict
  rejection_window: Positive,          // in deliveries, counting a resubmission only if rejected
}
  where light.sample_size <= normal.sample_size <= strict.sample_size,
    "a stricter level can't have a smaller sample_size",
    rejected_for_strict <= rejection_window, "rejected_for_strict can't be above rejection_window"

pub Rules is Json

pub fn Rules.parse(source: [u8]) -> Rules { json.decode_strict<Rules>(source) }

pub fn Rules.plan(self, level: Level) -> Plan {
  claim result == [@light, @normal, @strict][level.strictness]

  match level {
    :light => @light
    :normal => @normal
    :strict => @strict
  }
}
