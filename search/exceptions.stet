// Chooses which cases to set aside as exceptions.

import ./effort { Effort }
import ./node { Node, table_cells }
import ./options { Options }
import ./search { find_splits }
import ./suspects { suspect_sets }

// This search may do this many times the work of the one for no exceptions, which keeps `split`
// within README.md's 25 times as long.
const max_effort_ratio = 18

// It may always take this many steps, or about half a second, so a small table loses nothing.
const min_steps = 300_000_000

// `root` is the split of all the rows but `exceptions`, and `cells` counts both.
data Attempt { root: Node, exceptions: List<Int>, cells: Int }

// Returns the smallest tables that it finds which miss from 1 to `max_exceptions` of the original's
// cases. With a row for each of those, they have at most `max_cells` cells. `exact_cells` is the
// size of the chain that misses none, and `exact_effort` is what it took to find.
pub fn find_with_exceptions(
  original: Node,
  options: Options,
  max_cells: Int,
  exact_cells: Int,
  exact_effort: Effort,
) -> Node? {
  row_cells = table_cells(1, original.fields.size)

  // Among many categories, two are somewhat alike by chance. Setting aside the correct cases in
  // which they differ would save a cell or two, so in a large chain an exception has to save more.
  min_gain = min(row_cells, exact_cells / 1000)
  var best: Attempt? = none, lowest_cost = exact_cells, aside = List<Int>()
  var effort = Effort { limit: max(exact_effort.steps * max_effort_ratio, min_steps) }

  // Some odd cases only stand out once others are gone, so this goes on for as long as it gains.
  loop {
    rest = rows_other_than(aside, original)
    budget = min(options.max_exceptions, min(max_cells, lowest_cost - 1) / row_cells) - aside.size
    if budget <= 0 or effort.is_spent() { break }

    // Some of the effort is kept for trying the suspects.
    var hunt = Effort { limit: (effort.limit - effort.steps) * 2 / 3 }
    sets = suspect_sets(original.select(rest), options.max_group_size, budget, edit hunt)
    effort.steps += hunt.steps

    // The likeliest go first, in case the effort runs out. A tie still goes to the smaller set.
    var best_rank = -1
    for rank in List.filled_by(sets.size, rank => rank).sorted_by(rank => sets[rank].cells) {
      suspects = aside + sets[rank].rows.map(at => rest[at])
      if suspects.size * row_cells > min(max_cells, lowest_cost) { continue }
      attempt = split_without(suspects, original, options, edit effort) else break
      if attempt.cells > max_cells or attempt.exceptions.is_empty() { continue }

      cost = attempt.cells + attempt.exceptions.size * min_gain
      if (cost, rank) < (lowest_cost, best_rank) {
        lowest_cost = cost
        best_rank = rank
        best = attempt
      }
    }

    found = (try best).exceptions
    if found == aside { break }
    aside = found
  }

  (try best).root
}

// Splits the other rows. A suspect that the tables get right anyway is no exception, so it's put
// back, and has its say in the next split. It's none if the effort runs out.
fn split_without(
  take suspects: List<Int>,
  original: Node,
  options: Options,
  edit effort: Effort,
) -> Attempt? {
  loop {
    root = find_splits(original.select(rows_other_than(suspects, original)), options, edit effort)
    if effort.is_spent() { return none }

    var missed = List<Int>()
    for at, outcome in outcomes_for(root, original.select(suspects)) {
      if outcome != original.outcomes.ids[suspects[at]] { missed.push(suspects[at]) }
    }

    if missed.size == suspects.size {
      cells = root.total_cells() + table_cells(missed.size, original.fields.size)
      return Attempt { root, exceptions: missed, cells }
    }

    suspects = missed
  }
}

fn rows_other_than(rows: [Int], original: Node) -> List<Int> {
  left_out = Set.of(rows)
  List.filled_by(original.row_count(), row => row).filter(row => not left_out.has(row))
}

// What a node gives for each row of `cases`, whose fields are the original's inputs.
fn outcomes_for(node: Node, cases: Node) -> List<Int?> {
  columns = node.fields.map(field => match field.source {
    :input(at) => cases.fields[at].values.ids.map(id => some(id))
    :category(child) => outcomes_for(child, cases)
  })

  var outcome_of = Map<List<Int?>, Int>()
  for row, outcome in node.outcomes.ids {
    outcome_of[node.fields.map(field => some(field.values.ids[row]))] = outcome
  }

  List.filled_by(cases.row_count(), case => outcome_of.get(columns.map(column => column[case])))
}
