// Chooses which splits to make.

import ./groups { merge_group, ranked_groups }
import ./node { Field, Node }
import ./partition { Partition }

// Keeps making the split that saves the most cells, until none saves any.
pub fn split_greedily(take node: Node, max_size: Int) -> Node {
  loop {
    decreases node.total_cells()

    node = best_split(node, max_size) else return node
  }
}

fn best_split(node: Node, max_size: Int) -> Node? {
  for group in ranked_groups(node, max_size) {
    if split_off(node, group.members, max_size) is some(smaller) { return smaller }
  }

  none
}

// Replaces a group of fields with its category, and splits the category's own table too.
fn split_off(node: Node, members: [Int], max_size: Int) -> Node? {
  categories = merge_group(node, members).categories
  var fields = List<Field>()
  for at, field in node.fields {
    if not members.has(at) { fields.push(field) }
  }

  if categories.count > 1 {
    // This numbers the categories in the order in which a reader meets them.
    values = Partition.joint([categories], node.row_count())
    child = split_greedily(Node(members.map(at => node.fields[at]), values), max_size)

    // If the child no longer merges anything, the group was a smaller one padded with unrelated
    // columns. The smaller one is in the ranking too.
    if child.row_count() == values.count { return none }

    fields.insert(members[0], Field { source: :category(Frozen.of(child)), values })
  }

  Node(fields, node.outcomes)
}
