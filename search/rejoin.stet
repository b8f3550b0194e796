// Undoes the splits that save too few cells. A split that paid while its table was large may stop
// paying once later splits have made that table small.

import ./node { Field, Node }
import ./partition { Partition }

// `original` is the table before any split. A rejoined table is made from its cases, so that it
// has no row that only an inferred case would reach.
pub fn rejoin_unprofitable(node: Node, original: Node, min_saving: Int) -> Node {
  var rejoined = rejoin_below(node, original, min_saving)
  loop {
    rejoined = rejoin_one(rejoined, original, min_saving) else return rejoined
  }
}

// Undoes every split, which leaves one table of the inputs that are needed.
pub fn rejoin_all(node: Node, original: Node) -> Node {
  rejoin_unprofitable(node, original, Int.max_value())
}

// Undoes the split of every category that feeds another.
pub fn rejoin_nested(node: Node, original: Node) -> Node {
  rejoin_below(node, original, Int.max_value())
}

// Undoes the splits within the node's categories, and leaves the node's own table as it is.
fn rejoin_below(node: Node, original: Node, min_saving: Int) -> Node {
  var rejoined = copy node
  for edit field in rejoined.fields {
    if field.source is :category(child) {
      // allow(may-not-terminate): this walks down a finite tree.
      field.source = :category(Frozen.of(rejoin_unprofitable(child, original, min_saving)))
    }
  }

  rejoined
}

// Folds the first category that doesn't pay into the node, or returns none if they all pay.
fn rejoin_one(node: Node, original: Node, min_saving: Int) -> Node? {
  cases = by_case(node, original)
  for at, field in node.fields {
    :category(child) = field.source else continue
    fields = cases.fields[..at] + by_case(child, original).fields + cases.fields[at + 1..]
    joined = Node(fields, cases.outcomes)
    if joined.total_cells() - node.total_cells() < min_saving { return joined }
  }

  none
}

// A node's columns, with a row for each case of the original.
data Cases { fields: List<Field>, outcomes: Partition }

fn by_case(node: Node, original: Node) -> Cases {
  fields = node.fields.map(field => match field.source {
    :input(at) => original.fields[at]
    :category(child) => Field { source: field.source, values: by_case(child, original).outcomes }
  })

  var outcome_of = Map<List<Int>, Int>()
  for row, outcome in node.outcomes.ids { outcome_of[ids_in_row(node.fields, row)] = outcome }

  ids = List.filled_by(original.row_count(), row => {
    outcome_of.get(ids_in_row(fields, row)) else panic("every specified case reaches a row")
  })

  Cases { fields, outcomes: Partition { ids, count: node.outcomes.count } }
}

fn ids_in_row(fields: [Field], row: Int) -> List<Int> { fields.map(field => field.values.ids[row]) }
