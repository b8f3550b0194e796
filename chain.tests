import ./samples { every_case, table_of }

// Snow and rain are alike. Nothing is said of snow at night, or of sun at dusk.
fn outings() -> Table {
  var plans = Table(["sky", "wind", "time"], "plan")
  for values in every_case([
    ["sun", "rain", "snow"],
    ["calm", "gale"],
    ["dawn", "noon", "dusk", "night"],
  ]) {
    if values is ["snow", _, "night"] | ["sun", _, "dusk"] { continue }
    plans.add(values, if values[0] == "sun" and values[2] != "night" { "walk" } else { "read" })
  }

  plans
}

fn weather() -> Table { table_of(["sky weather", "sun dry", "rain wet", "snow wet"]) }

fn plans(dry_noon: Str) -> Table {
  table_of([
    "weather time plan",
    "dry dawn walk",
    "dry noon {dry_noon}",
    "dry night read",
    "wet dawn read",
    "wet noon read",
    "wet dusk read",
    "wet night read",
  ])
}

fn chained_outings() -> Chain {
  Chain.checked(outings(), [weather(), plans("walk")]) else panic("these tables are right")
}

test "an answer says whether the original specified it" {
  chain = chained_outings()
  expect chain.answer(["sun", "calm", "noon"]) == :specified("walk")
  expect chain.answer(["rain", "gale", "night"]) == :specified("read")
  expect chain.answer(["snow", "gale", "night"]) == :inferred("read")
  expect chain.answer(["sun", "calm", "dusk"]) == :unanswered
  expect chain.cells() == 3 * 2 + 7 * 3
}

test "a malformed case is refused, even in a column that no table reads" {
  chain = chained_outings()
  expect chain.answer(["sun", "noon"]) fails :wrong_value_count(3, 2)
  expect chain.answer(["sun", "gael", "noon"]) fails :unknown_value("wind", "gael")
}

test "the check rejects tables that change or lose an outcome" {
  without_snow = table_of(["sky weather", "sun dry", "rain wet"])
  expect Chain.checked(outings(), [weather(), plans("read")]) is none
  expect Chain.checked(outings(), [without_snow, plans("walk")]) is none
  expect Chain.checked(outings(), [plans("walk"), weather()]) is none
  expect Chain.checked(outings(), []) is none
}

test "the check rejects a split that saves nothing" {
  original = table_of(["sky plan", "sun walk", "rain read", "snow read"])
  expect Chain.checked(original, [original]) is not none
  expect Chain.checked(original, [weather(), table_of(["weather plan", "dry walk", "wet read"])])
    is none

  // These have exactly the original's cells.
  empty = table_of(["sky plan"])
  expect Chain.checked(empty, [table_of(["sky weather"]), table_of(["weather plan"])]) is none
}
