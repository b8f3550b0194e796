import random
import ./tests/helpers/samples { heading, table_by, table_of }

// This is 0, 1 or 2, and no two of its inputs can be merged without the third.
fn risk(a: Int, b: Int, c: Int) -> Int {
  Int("121001220101020011022021012"[a * 9 + b * 3 + c]) - '0'
}

fn premiums(is_specified: fn([Int]) -> Bool) -> Table {
  table_by(["a", "plan", "b", "region", "c"], x => {
    if is_specified(x) { risk(x[0], x[2], x[4]) * 9 + x[1] * 3 + x[3] } else { none }
  })
}

test "three columns that only mean low, medium or high become a table of their own" {
  chain = split(premiums(_ => true))
  expect chain.tables.map(heading)
    == ["a, b, c -> category 1", "category 1, plan, region -> outcome"]
  expect chain.original.cells() == 243 * 6 and chain.cells() == 27 * 4 + 27 * 4
  expect chain.tables[0].output.values.keys() == ["#1", "#2", "#3"]
  expect chain.tables[0].rows.values().is_sorted()
}

test "a group that is larger than the limit isn't tried" {
  expect split(premiums(_ => true), max_group_size: 2).tables.size == 1
}

test "a gap is filled from the combinations that behave alike, and marked as inferred" {
  chain = split(premiums(x => x != [2, 1, 0, 1, 1]))
  expect chain.answer(["2", "1", "0", "1", "1"]) == :inferred("22")
  expect chain.answer(["2", "1", "1", "1", "1"]) == :specified("22")
}

test "a gap that no similar case fills stays unanswered" {
  chain = split(premiums(x => x[1] != 2 or x[3] != 2))
  expect chain.answer(["0", "2", "0", "2", "0"]) == :unanswered
}

test "a category can feed another" {
  chain =
    split(table_by(["a", "b", "c", "d"], x => ((x[0] + x[1]) % 3 * x[2] + x[2]) % 3 * 3 + x[3]))
  expect chain.tables.map(heading)
    == ["a, b -> category 1", "category 1, c -> category 2", "category 2, d -> outcome"]
}

test "an input that never matters is left out" {
  chain = split(table_by(["a", "color", "b"], x => x[0] * 3 + x[2]))
  expect chain.tables.map(heading) == ["a, b -> outcome"]
}

test "a table with one outcome needs no inputs" {
  chain = split(table_by(["a", "b", "c", "d"], _ => 7))
  expect chain.tables.map(heading) == [" -> outcome"] and chain.cells() == 1
  expect chain.answer(["0", "1", "2", "0"]) == :specified("7")
}

test "a table is returned as it is if no split saves cells" {
  original = each(
    table_by(["a", "b", "c", "d"], x => x[0] * 27 + x[1] * 9 + x[2] * 3 + x[3]),
    // Merging rain and snow would save 6 cells, and take a table of 6.
    table_of([
      "sky day plan", "sun 1 a", "sun 2 b", "rain 1 b", "rain 2 c", "snow 1 b", "snow 2 c",
    ]),
    table_of(["sky plan"]),
    table_of(["plan"]),
    table_of(["plan", "walk"]),
  )

  expect split(original).tables == [original]
}

test "a category doesn't take the name of a column" {
  chain = split(table_by(["category 1", "b", "category 2"], x => (x[0] + x[1]) % 3 * 3 + x[2]))
  expect chain.tables.map(heading)
    == ["category 1, b -> category 3", "category 3, category 2 -> outcome"]
}

// At first, (a, b, c) saves more cells than (a, b) does, and taking it would hide (c, d).
test "a group doesn't steal a column from its neighbor" {
  chain = split(table_by(["a", "b", "c", "d", "e", "f"], x => {
    max((x[0] + x[1]) % 3, (x[2] + x[3]) % 3) * 3 + (x[4] + x[5]) % 3
  }))

  expect chain.tables.map(heading) == [
    "a, b -> category 1",
    "c, d -> category 2",
    "category 1, category 2 -> category 3",
    "e, f -> category 4",
    "category 3, category 4 -> outcome",
  ]
}

test "a split is kept only if it saves as many cells as the caller asks" {
  scores = table_by(["a", "b", "c", "plan"], x => (x[0] + x[1] + x[2] + 1) / 3 * 3 + x[3])

  // Adding up a and b first takes 27 + 45 cells in place of 108.
  expect split(scores, min_saving: 36).tables.size == 3
  expect split(scores, min_saving: 37).tables.map(heading)
    == ["a, b, c -> category 1", "category 1, plan -> outcome"]
  expect split(scores, min_saving: 405 - 135).cells() == 135
  expect split(scores, min_saving: Int.max_value()).tables == [scores]
}

test "a split that saves enough isn't lost along with smaller ones that don't" {
  totals = table_by(["a", "b", "c", "d", "e"], x => x.sum() % 3)

  // Adding up three of the inputs first takes 108 + 108 cells in place of 1,458.
  chain = split(totals, min_saving: 1200)
  expect chain.tables.size == 2 and chain.cells() == 216
}

test "a hidden category is found in a table of 729 cases that is only half specified" {
  var rng = random.new(each(1..=5))
  chain = split(table_by(["a", "d", "b", "e", "c", "f"], x => {
    if rng.below(2) == 0 { risk(x[0], x[2], x[4]) * 27 + x[1] * 9 + x[3] * 3 + x[5] } else { none }
  }))

  expect chain.tables.map(heading) == ["a, b, c -> category 1", "category 1, d, e, f -> outcome"]

  // Each level of risk has one label, and each label has one level.
  pairs = chain.tables[0].rows.map((values, label) => {
    x = values.map(value => Int(value[0]) - '0')
    (risk(x[0], x[1], x[2]), label)
  })

  expect Set.of(pairs).size == 3 and chain.tables[0].output.values.size == 3
}

test "a star and a dash are ordinary values" {
  chain = split(read_csv("size,rate\n*,low\n-,mid\nbig,high"))
  expect chain.cells() == 6 and chain.original.cells() == 6
  expect chain.answer(["*"]) == :specified("low") and chain.answer(["-"]) == :specified("mid")
  expect chain.answer(["small"]) fails :unknown_value("size", "small")
  expect "{TableError.unknown_value("size", "small")}" == `the column "size" has no value "small"`
}

test "a repeated header is a case like any other" {
  chain = split(read_csv("age,verdict\nyoung,refer\nage,verdict\nold,accept"))
  expect chain.cells() == 6 and chain.original.cells() == 6
  expect chain.answer(["age"]) == :specified("verdict")
}
