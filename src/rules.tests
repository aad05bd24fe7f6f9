const example: Str = embed "../example/rules.json"

// Returns why the example is refused once a part of it has been replaced.
fn refusal(part: Str, replacement: Str) -> Text {
  _ = Rules.parse(example.replace(part, replacement)) catch e { return "{e}" }
  "not refused"
}

test "each level has its own plan" {
  rules = Rules.parse(example)
  expect Level.all.map(level => rules.plan(level).sample_size) == [5, 8, 13]
}

test "rules that make no sense are refused" {
  expect refusal(`"sample_size": 13`, `"sample_size": 7`).contains("smaller sample_size")
  expect refusal(`"sample_size": 5`, `"sample_size": 1`).contains("below sample_size")
  expect refusal(`_allowed": 1`, `_allowed": -1`).contains("from 0")
  expect refusal(`_window": 5`, `_window": 1`).contains("above rejection_window")
  expect refusal(`_for_light": 5`, `_for_light": 0`).contains("accepted_for_light")
}

test "a rule that the command doesn't know is refused" {
  expect refusal(`"light":`, `"skip_after": 9, "light":`)
    == "line 2: the name at column 3 isn't allowed here"
}
