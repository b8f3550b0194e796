// Chooses which cases to set aside as exceptions.

import ./node { Node, table_cells }
import ./search { find_splits }
import ./suspects { suspect_sets }

// `root` is the split of all the rows but `exceptions`, and `cells` counts both.
data Attempt { root: Node, exceptions: List<Int>, cells: Int }

// Returns the smallest tables that it finds which miss from 1 to `max_exceptions` of the original's
// cases. With a row for each of those, they have at most `max_cells` cells. `exact_cells` is the
// size of the chain that misses none.
pub fn find_with_exceptions(
  original: Node,
  max_size: Int,
  min_saving: Int,
  max_exceptions: Int,
  take max_cells: Int,
  exact_cells: Int,
) -> Node? {
  row_cells = table_cells(1, original.fields.size)

  // Among many categories, two are somewhat alike by chance. Setting aside the correct cases in
  // which they differ would save a cell or two, so in a large chain an exception has to save more.
  min_gain = min(row_cells, exact_cells / 1000)
  var best: Attempt? = none, lowest_cost = exact_cells, aside = List<Int>()

  // Some odd cases only stand out once others are gone, so this goes on for as long as it gains.
  loop {
    rest = rows_other_than(aside, original)
    budget = min(max_exceptions, max_cells / row_cells) - aside.size
    if budget <= 0 { break }

    for suspects in suspect_sets(original.select(rest), max_size, budget) {
      if (aside.size + suspects.size) * row_cells > max_cells { break }
      attempt = split_without(aside + suspects.map(at => rest[at]), original, max_size, min_saving)
      cost = attempt.cells + attempt.exceptions.size * min_gain
      if attempt.cells <= max_cells and cost < lowest_cost and not attempt.exceptions.is_empty() {
        lowest_cost = cost
        max_cells = min(max_cells, cost - 1)
        best = attempt
      }
    }

    found = (try best).exceptions
    if found == aside { break }
    aside = found
  }

  (try best).root
}

// Splits the other rows. A suspect that the tables get right anyway is no exception, so it's put
// back, and has its say in the next split.
fn split_without(
  take suspects: List<Int>,
  original: Node,
  max_size: Int,
  min_saving: Int,
) -> Attempt {
  loop {
    root = find_splits(original.select(rows_other_than(suspects, original)), max_size, min_saving)
    var missed = List<Int>()
    for at, outcome in outcomes_for(root, original.select(suspects)) {
      if outcome != original.outcomes.ids[suspects[at]] { missed.push(suspects[at]) }
    }

    if missed.size == suspects.size {
      cells = root.total_cells() + table_cells(missed.size, original.fields.size)
      return Attempt { root, exceptions: missed, cells }
    }

    suspects = missed
  }
}

fn rows_other_than(rows: [Int], original: Node) -> List<Int> {
  left_out = Set.of(rows)
  List.filled_by(original.row_count(), row => row).filter(row => not left_out.has(row))
}

// What a node gives for each row of `cases`, whose fields are the original's inputs.
fn outcomes_for(node: Node, cases: Node) -> List<Int?> {
  columns = node.fields.map(field => match field.source {
    :input(at) => cases.fields[at].values.ids.map(id => some(id))
    :category(child) => outcomes_for(child, cases)
  })

  var outcome_of = Map<List<Int?>, Int>()
  for row, outcome in node.outcomes.ids {
    outcome_of[node.fields.map(field => some(field.values.ids[row]))] = outcome
  }

  List.filled_by(cases.row_count(), case => outcome_of.get(columns.map(column => column[case])))
}
