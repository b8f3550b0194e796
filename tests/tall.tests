// Tall tables with many categories. Each takes a few seconds, but would exceed the test's time
// limit if the search compared every combination with every category.

import random
import ../tablesplit { Table, split }

data Shape { value_counts: List<Int>, outcome_count: Int, row_count: Int }

// Has every case if there are as many rows as cases, and otherwise a random choice of them.
fn Shape.made(self) -> Table {
  var rng = random.new(1), case_count = 1
  for count in @value_counts { case_count *= count }

  var cases = Set<Int>()
  while cases.size < @row_count {
    cases.add(if @row_count == case_count { cases.size } else { rng.below(case_count) })
  }

  var made = Table(List.filled_by(@value_counts.size, at => "in{at}"), "outcome")
  for case in cases {
    var values = List<Text>(), rest = case
    for count in @value_counts {
      values.push("{rest % count}")
      rest /= count
    }

    made.add(values, "{rng.below(@outcome_count)}")
  }

  made
}

test "a tall table is split in good time, however many values its columns have" {
  shape = each(
    // These are complete, with many outcomes and with few.
    Shape { value_counts: [100_000], outcome_count: 1_000_000, row_count: 100_000 },
    Shape { value_counts: [250, 250, 2], outcome_count: 1_000_000, row_count: 125_000 },
    Shape { value_counts: [30_000, 8], outcome_count: 10, row_count: 240_000 },
    // Here few rows have a value in common.
    Shape { value_counts: [1_000_000, 1_000_000], outcome_count: 1_000_000, row_count: 100_000 },
  )

  original = shape.made()
  expect split(original).cells() <= original.cells()
}

test "a tall table with many outcomes is searched for exceptions in good time" {
  original = Shape { value_counts: [60_000], outcome_count: 1_000_000, row_count: 60_000 }.made()
  expect split(original, max_exceptions: 12).cells() == original.cells()
}

// A search that compared each row with every other would exceed the test's time limit.
test "a long price list is split in good time" {
  var prices = Table(["weight", "zone"], "price")
  for row in 0..122_500 { prices.add(["{row / 350}", "{row % 350}"], "{row}") }
  expect split(prices).cells() == prices.cells()
}
