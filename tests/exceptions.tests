// Tables with one-off rows, and the exceptions that `split` finds in them.

import random
import ./helpers/samples { heading, referrals, table_of, weather, words_of }
import ../tablesplit { Chain, Override, Table, split }
import ./helpers/insurer { insurer_cases, insurer_inputs, usual_band }

// `band` is given each case's number, from 1, and its values. It returns none to leave a gap.
fn insurer(band: fn(Int, [Text]) -> Text?) -> Table {
  var made = Table(insurer_inputs, "band")
  for at, values in insurer_cases() {
    if band(at + 1, values) is some(outcome) { made.add(values, outcome) }
  }

  made
}

fn band_with_twelve_odd(number: Int, values: [Text]) -> Text {
  if number == 318 { "band2" } else if number % 53 == 0 { "band1" } else { usual_band(values) }
}

fn exception_numbers(chain: Chain) -> List<Int> {
  cases = insurer_cases()
  chain.exceptions.rows.map((values, _) => 1 + (cases.find(values) else panic("it's a case")))
}

test "a regular table has no exceptions" {
  original = insurer((_, values) => usual_band(values))
  chain = split(original, max_exceptions: 12)
  expect chain.exceptions.rows.is_empty()
  expect chain.report() == split(original).report()
  expect chain.report().ends_with("Cells: 125, from 4536\n")
}

test "one odd row is the only exception" {
  odd = words_of("mid past ok plus e agent")
  original = insurer((_, values) => if values == odd { "band3" } else { usual_band(values) })
  expect split(original).cells() == 183

  chain = split(original, max_exceptions: each(1, 12))
  expect chain.overrides() == [Override { values: odd, outcome: "band3", tables_give: "band2" }]
  expect chain.cells() <= 132
  expect chain.answer(odd) == :specified("band3")
  expect chain.inferring_rows().is_empty() and chain.unused_inputs().is_empty()

  report = chain.report()
  expect report.lines()[2].ends_with("(the tables give band2)")
  expect report.lines().has("Inputs that only the exceptions read: channel")
  expect not report.contains("(*)") and not report.contains("aren't needed")
}

test "twelve odd rows are found, however many more are allowed" {
  original = insurer((number, values) => band_with_twelve_odd(number, values))
  chain = split(original, max_exceptions: each(12, Int.max_value()))
  expect exception_numbers(chain) == List.filled_by(12, at => 53 * (at + 1))
  expect chain.cells() <= 209
}

test "a limit that is too low for all the odd rows is spent on some of them" {
  original = insurer((number, values) => band_with_twelve_odd(number, values))
  expect split(original).cells() == 411

  chain = split(original, max_exceptions: 5)
  expect chain.exceptions.rows.size <= 5 and chain.cells() < 411
  expect exception_numbers(chain).all(number => number % 53 == 0)
  for values, outcome in original.rows { expect chain.answer(values) == :specified(outcome) }
}

test "odd rows are found among gaps, and don't spoil what is inferred" {
  original = insurer((number, values) => if number % 5 == 0 {
    none
  } else {
    band_with_twelve_odd(number, values)
  })

  chain = split(original, max_exceptions: 12)
  expect exception_numbers(chain) == [53, 106, 159, 212, 318, 371, 424, 477, 583, 636]
  expect chain.cells() <= 195

  gaps = insurer_cases().filter(values => not original.rows.has(values))
  expect gaps.size == 129
  for values in gaps { expect chain.answer(values) == :inferred(usual_band(values)) }
}

test "scattered odd rows are found wherever they are" {
  var rng = random.new(each(1..=5)), odd = Set<Int>()
  gaps = each(0.0, 0.3)
  while odd.size < 12 { odd.add(rng.between(1, 648)) }

  original = insurer((number, values) => {
    usual = usual_band(values)
    if odd.has(number) {
      return if usual == "band2" { "band3" } else { "band2" }
    }

    if rng.chance(gaps) { none } else { usual }
  })

  chain = split(original, max_exceptions: 20)
  expect exception_numbers(chain) == odd.keys().sorted()
  expect chain.cells() <= 209
}

test "a whole combination is set aside, but only if all of it may be" {
  plans = weather(has_snowy_sundays: false)
  too_few = split(plans, min_saving: 10, max_exceptions: 2)
  expect too_few == split(plans, min_saving: 10) and too_few.cells() == 36

  chain = split(plans, min_saving: 10, max_exceptions: 3)
  expect chain.answer(["sun", "calm", "Sunday"]) == :specified("swim")
  expect chain.answer(["snow", "calm", "Sunday"]) == :inferred("read")
  expect chain.report() == """
    Exceptions, which override the tables below:
    sky  wind  day       ->  plan
    sun  calm  Friday    ->  cycle  (the tables give bus)
    sun  calm  Saturday  ->  hike   (the tables give shop)
    sun  calm  Sunday    ->  swim   (the tables give read)

    day       ->  plan
    Friday    ->  bus
    Saturday  ->  shop
    Sunday    ->  read  (*)

    (*) This row also answers cases that were unspecified. Those answers are inferred.
    Inputs that only the exceptions read: sky, wind
    Cells: 18, from 64

    """
}

test "all but one case have the same outcome" {
  chain = split(referrals(), min_saving: each(1, 103), max_exceptions: 1)
  expect chain.exceptions.rows.keys() == [["3", "3", "3"]]
  expect chain.tables.map(heading) == [" -> verdict"] and chain.tables[0].rows.size == 1
  expect chain.inferring_rows().is_empty()
  expect chain.cells() == 5 and chain.original.cells() == 108
}

test "the exceptions' cells count against the minimum saving" {
  chain = split(referrals(), min_saving: 104, max_exceptions: 1)
  expect chain.tables == [referrals()] and chain.exceptions.rows.is_empty()
}

test "a value that only an exception has is still known" {
  var original = referrals()
  original.add(["4", "1", "1"], "refer")
  chain = split(original, max_exceptions: 2)
  expect chain.exceptions.rows.keys() == [["3", "3", "3"], ["4", "1", "1"]]
  expect chain.cells() == 9 and original.cells() == 112
  expect chain.inferring_rows().size == 1
  expect chain.answer(["4", "2", "2"]) == :inferred("accept")
  expect chain.answer(["5", "1", "1"]) fails :unknown_value("a", "5")
}

test "a table with no cases or no inputs has no exceptions" {
  original = table_of(each(["sky plan"], ["plan"], ["plan", "walk"]))
  expect split(original, max_exceptions: Int.max_value()) == split(original)
}
