// These tests record what the search does today, since a change to what it charges for its work
// changes where it stops. If you mean to change that, update the figures.

import ../decision_table { Table }
import ../tests/helpers/samples { Draws, numbered_inputs }
import ../tablesplit { split }
import ./numbering { to_node }
import ./options { Options }
import ./search { find_splits }
import ./suspects { suspect_sets }

// Has 200 of the cases of 7 inputs. The outcome is a sum of points.
fn points_table() -> Table {
  var draws = Draws {}, made = Table(numbered_inputs(7), "outcome")
  while made.rows.size < 200 {
    draw = draws.next()
    values = List.filled_by(7, at => draw / 3.pow(at) % 3)
    points = List.filled_by(7, at => values[at] * (at + 1)).sum()
    made.add(values.map(value => "{value}"), "{points / 20}")
  }

  made
}

// Has 600 postcodes by 10 weights, which is long enough for the lenient merge's shortcut.
fn long_list() -> Table {
  var draws = Draws {}, made = Table(["postcode", "weight"], "price")
  for row in 0..6000 {
    made.add(["{row / 10}", "{row % 10}"], "{draws.next() % 10}")
  }

  made
}

test "the search for splits takes as many steps as it did" {
  var effort = Effort.unlimited()
  options = Options { max_group_size: 3, min_saving: 1, max_exceptions: 0 }
  _ = find_splits(to_node(points_table()), options, edit effort)
  expect effort.steps == 8_027_728
}

test "the search for suspects takes as many steps as it did" {
  var effort = Effort.unlimited()
  _ = suspect_sets(to_node(long_list()), 3, 20, edit effort)
  expect effort.steps == 27_319_456
}

// With a quarter more effort, the search would reach 183 cells.
test "a search whose effort runs out keeps the best that it has" {
  expect split(points_table(), max_exceptions: 20).cells() == 188
}
