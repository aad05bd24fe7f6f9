import ./written { GivenPlan, GivenRules }

const example: Str = embed "../example/rules.json"

fn refusal(given: GivenRules) -> Text {
  _ = Rules.parse(json.encode(given)) catch e { return "{e}" }
  "not refused"
}

test "each level has its own plan" {
  rules = Rules.parse(example)
  expect Level.all.map(level => rules.plan(level).sample_size) == [5, 8, 13]
}

test "rules that make no sense are refused" {
  expect refusal(GivenRules {}) == "not refused"
  expect refusal(GivenRules { strict: GivenPlan { sample_size: 7 } })
    .contains("smaller sample_size")
  expect refusal(GivenRules { light: GivenPlan { sample_size: 1 } }).contains("below sample_size")
  expect refusal(GivenRules { light: GivenPlan { sample_size: 5, defects_allowed: -1 } })
    .contains("from 0")
  expect refusal(GivenRules { rejection_window: 1 }).contains("above rejection_window")
  expect refusal(GivenRules { accepted_for_light: 0 }).contains("accepted_for_light")
}

test "a rule that the command doesn't know is refused" {
  expect Rules.parse(json.pretty(json.encode(GivenRules { skip_after: 9 }))) fails json.Error(e)
    and "{e}" == "line 18: the name at column 3 isn't allowed here"
}
