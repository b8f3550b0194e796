import ./tests/helpers/outings {
  chained_odd_outings, chained_outings, odd_outings, outings, sky_to_weather, weather_to_plan,
}
import ./tests/helpers/samples { heading, table_of }

test "an answer says whether the original specified it" {
  chain = chained_outings()
  expect chain.answer(["sun", "calm", "noon"]) == :specified("walk")
  expect chain.answer(["rain", "gale", "night"]) == :specified("read")
  expect chain.answer(["snow", "gale", "night"]) == :inferred("read")
  expect chain.answer(["sun", "calm", "dusk"]) == :unanswered
  expect chain.cells() == 3 * 2 + 7 * 3
}

test "a malformed case is refused, even in a column that no table reads" {
  chain = chained_outings()
  expect chain.answer(["sun", "noon"]) fails :wrong_value_count(3, 2)
  expect chain.answer(["sun", "gael", "noon"]) fails :unknown_value("wind", "gael")
  expect "{TableError.unknown_value("wind", "gael")}" == `the column "wind" has no value "gael"`
}

test "the check rejects tables that change or lose an outcome" {
  without_snow = table_of(["sky weather", "sun dry", "rain wet"])
  expect Chain.checked(outings(), [sky_to_weather(), weather_to_plan("read")]) is none
  expect Chain.checked(outings(), [without_snow, weather_to_plan("walk")]) is none
  expect Chain.checked(outings(), [weather_to_plan("walk"), sky_to_weather()]) is none
  expect Chain.checked(outings(), []) is none
}

// These give every outcome in fewer cells, but the marks would count each sky twice.
test "the check rejects tables that read an input twice" {
  var twice = Table(["weather", "sky", "time"], "plan")
  for values, outcome in outings().rows {
    twice.add([sky_to_weather().rows[values[..1]], values[0], values[2]], outcome)
  }

  expect missed_cases([sky_to_weather(), twice], outings()).rows.is_empty()
  expect sky_to_weather().cells() + twice.cells() < 80
  expect Chain.checked(outings(), [sky_to_weather(), twice]) is none
}

test "the check rejects a split that saves nothing" {
  original = table_of(["sky plan", "sun walk", "rain read", "snow read"])
  expect Chain.checked(original, [original]) is not none
  expect Chain.checked(original, [
    sky_to_weather(),
    table_of(["weather plan", "dry walk", "wet read"]),
  ]) is none

  // These have exactly the original's cells.
  empty = table_of(["sky plan"])
  expect Chain.checked(empty, [table_of(["sky weather"]), table_of(["weather plan"])]) is none
}

test "a split is judged by what it saves itself, whatever the total is" {
  // Leaving the wind out saves 50 cells, and the weather only saves 3 more.
  chain = chained_outings()
  expect chain.savings() == [3]
  expect chain.check_savings(3) and not chain.check_savings(4)
}

test "a split that adds cells is found, though it only feeds a category" {
  clouds = table_of(["sky clouds", "sun none", "rain gray", "snow white"])
  by_clouds = table_of(["clouds weather", "none dry", "gray wet", "white wet"])
  chain = Chain.checked(outings(), [clouds, by_clouds, weather_to_plan("walk")])
    else panic("the total is less")
  expect chain.savings() == [-6, 3]
  expect not chain.check_savings(1)
}

test "leaving an input out has to save as many cells as a split" {
  var windless = Table(["sky", "time"], "plan")
  for values, outcome in outings().rows { windless.add([values[0], values[2]], outcome) }

  chain = Chain.checked(outings(), [windless]) else panic("the wind doesn't matter")
  expect chain.check_savings(50) and not chain.check_savings(51)
}

test "the report marks each row that answers an unspecified case" {
  expect chained_outings().report() == """
    sky   ->  weather
    sun   ->  dry
    rain  ->  wet
    snow  ->  wet

    weather  time   ->  plan
    dry      dawn   ->  walk
    dry      noon   ->  walk
    dry      night  ->  read
    wet      dawn   ->  read
    wet      noon   ->  read
    wet      dusk   ->  read
    wet      night  ->  read  (*)

    (*) This row also answers cases that were unspecified. Those answers are inferred.
    Inputs that aren't needed: wind
    Cells: 27, from 80

    """
}

test "a complete table's report has no marks" {
  original = table_of(["sky plan", "sun walk", "rain read"])
  chain = Chain.checked(original, [original]) else panic("a table can stand in for itself")
  expect chain.report() == "sky   ->  plan\nsun   ->  walk\nrain  ->  read\n\nCells: 4, from 4\n"
}

test "the mark can't be mistaken for the tables' own text" {
  var original = Table(["sky", "day"], "plan")
  original.add(["sun", "Friday"], each("walk (*)", "walk (\u{200e}*)"))
  original.add(["rain", "Sunday"], "read (**)")
  original.add(["sun", "Sunday"], original.rows[["sun", "Friday"]])
  var short = Table(["sky"], "plan")
  for values, outcome in original.rows { short.add(values[..1], outcome) }

  chain = Chain.checked(original, [short]) else panic("the day doesn't matter")
  expect chain.report().lines()[..5] == [
    "sky   ->  plan",
    "sun   ->  walk (*)",
    "rain  ->  read (**)  (***)",
    "",
    "(***) This row also answers cases that were unspecified. Those answers are inferred.",
  ]
}

test "a row is marked even if it answers more cases than an Int can count" {
  var original = Table(List.filled_by(70, at => "input {at}"), "plan")
  for value in ["yes", "no"] { original.add(List.filled(70, value), "walk") }
  chain = Chain.checked(original, [table_of(["plan", "walk"])]) else panic("it's always walk")
  expect chain.inferring_rows().size == 1
}

test "the cases that the tables don't get right are the exceptions, if that many are allowed" {
  chain = chained_odd_outings()
  expect heading(chain.exceptions) == "sky, wind, time -> plan"
  expect chain.exceptions.rows.map((values, outcome) => (values + [outcome]).join(" "))
    == ["rain gale noon sail", "sun calm dusk walk", "fog calm dawn sleep"]
  expect chain.cells() == 3 * 4 + 27
  expect Chain.checked(odd_outings(), chain.tables, 2) is none
}

test "the check rejects exceptions that save nothing" {
  original = table_of(["sky plan", "sun walk", "rain read"])
  expect Chain.checked(original, [table_of(["sky plan", "sun walk"])], 1) is none
}

test "an exception is answered as specified, and speaks for no other case" {
  chain = chained_odd_outings()
  expect chain.answer(["rain", "gale", "noon"]) == :specified("sail")
  expect chain.answer(["rain", "calm", "noon"]) == :specified("read")
  expect chain.answer(["sun", "calm", "dusk"]) == :specified("walk")
  expect chain.answer(["sun", "gale", "dusk"]) == :unanswered
  expect chain.answer(["fog", "calm", "dawn"]) == :specified("sleep")
  expect chain.answer(["fog", "gale", "dawn"]) == :unanswered
}

test "an exception doesn't mark the row that it would reach" {
  expect chained_odd_outings().inferring_rows().keys() == [["wet", "night"]]
}

test "an exception adds nothing to what a split saves" {
  expect chained_odd_outings().savings() == [3]
}

test "a program can learn what each exception overrides, and which inputs only they read" {
  chain = chained_odd_outings()
  expect chain.overrides() == [
    Override { values: ["rain", "gale", "noon"], outcome: "sail", tables_give: "read" },
    Override { values: ["sun", "calm", "dusk"], outcome: "walk", tables_give: none },
    Override { values: ["fog", "calm", "dawn"], outcome: "sleep", tables_give: none },
  ]
  expect chain.unused_inputs().is_empty()
  expect chain.exception_only_inputs().map(column => column.name) == ["wind"]
  expect chained_outings().exception_only_inputs().is_empty()
}

test "the report begins with the exceptions" {
  expect chained_odd_outings().report() == """
    Exceptions, which override the tables below:
    sky   wind  time  ->  plan
    rain  gale  noon  ->  sail   (the tables give read)
    sun   calm  dusk  ->  walk   (the tables give no answer)
    fog   calm  dawn  ->  sleep  (the tables give no answer)

    sky   ->  weather
    sun   ->  dry
    rain  ->  wet
    snow  ->  wet

    weather  time   ->  plan
    dry      dawn   ->  walk
    dry      noon   ->  walk
    dry      night  ->  read
    wet      dawn   ->  read
    wet      noon   ->  read
    wet      dusk   ->  read
    wet      night  ->  read  (*)

    (*) This row also answers cases that were unspecified. Those answers are inferred.
    Inputs that only the exceptions read: wind
    Cells: 39, from 88

    """
}

test "the mark can't be mistaken for an exception's text" {
  (header, usual, odd) = each(
    ("sky(*) plan", "walk", "fog read"),
    ("sky plan", "walk", "fog(*) read"),
    ("sky plan", "walk", "fog read(*)"),
    ("sky plan", "walk(*", "fog read"),
  )

  original = table_of([header, "sun {usual}", "rain {usual}", odd])
  chain = Chain.checked(original, [table_of(["plan", usual])], 1) else panic("only fog is odd")
  expect chain.inferred_mark() == "(**)"
}

test "without exceptions, an input that isn't needed makes no difference to the mark" {
  original = table_of(["sky(*) plan", "sun walk", "rain walk"])
  chain = Chain.checked(original, [table_of(["plan", "walk"])], 1) else panic("it's always walk")
  expect chain.inferred_mark() == "(*)"
}
