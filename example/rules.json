{
  "light": { "sample_size": 5, "defects_allowed": 1 },
  "normal": { "sample_size": 8, "defects_allowed": 1 },
  "strict": { "sample_size": 13, "defects_allowed": 1 },
  "accepted_for_light": 5,
  "accepted_to_leave_strict": 3,
  "rejected_for_strict": 2,
  "rejection_window": 5
}
