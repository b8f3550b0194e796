// Undoes the splits that save too few cells. A split that paid while its table was large may stop
// paying once later splits have made that table small.

import ./node { Field, Node }
import ./partition { Partition }

// `original` is the table before any split. A rejoined table is made from its cases, so that it
// has no row that only an inferred case would reach.
pub fn rejoin_unprofitable(node: Node, original: Node, min_saving: Int) -> Node {
  var rejoined = rejoin_below(node, original, min_saving)
  loop {
    rejoined = rejoin_one(rejoined, original, min_saving) else return rejoined
  }
}

// Undoes every split, which leaves one table of the inputs that are needed.
pub fn rejoin_all(node: Node, original: Node) -> Node {
  rejoin_unprofitable(node, original, Int.max_value())
}

// Undoes the split of every category that feeds another.
pub fn rejoin_nested(node: Node, original: Node) -> Node {
  rejoin_below(node, original, Int.max_value())
}

// Undoes the splits within the node's categories, and leaves the node's own table as it is.
fn rejoin_below(node: Node, original: Node, min_saving: Int) -> Node {
  var rejoined = copy node
  for edit field in rejoined.fields {
    if field.source is :category(child) {
      // allow(may-not-terminate): this walks down a finite tree.
      field.source = :category(Frozen.of(rejoin_unprofitable(child, original, min_saving)))
    }
  }

  rejoined
}

// Folds the first category that doesn't pay into the node, or returns none if they all pay.
fn rejoin_one(node: Node, original: Node, min_saving: Int) -> Node? {
  if not node.fields.any(field => field.source is :category(_)) { return none }

  fields = fields_by_case(node, original)
  outcomes = outcomes_by_case(node, original)
  for at, field in node.fields {
    :category(child) = field.source else continue
    joined = Node(fields[..at] + fields_by_case(child, original) + fields[at + 1..], outcomes)
    if joined.total_cells() - node.total_cells() < min_saving { return joined }
  }

  none
}

// A node's fields, with a row for each case of the original.
fn fields_by_case(node: Node, original: Node) -> List<Field> {
  node.fields.map(field => match field.source {
    :input(at) => original.fields[at]
    :category(child) => Field { source: field.source, values: outcomes_by_case(child, original) }
  })
}

fn outcomes_by_case(node: Node, original: Node) -> Partition {
  ids = node.outcomes_for(original).map(id => id else panic("every specified case reaches a row"))
  Partition { ids, count: node.outcomes.count }
}
