// Chooses which splits to make.

import ./deciding { deciding_sets }
import ./effort { Effort }
import ./groups { categories_by_row, ranked_groups }
import ./node { Field, Node }
import ./options { Options }
import ./partition { Partition }
import ./rejoin { rejoin_all, rejoin_nested, rejoin_unprofitable }

// How many groups of each size to look ahead from. The search's time grows in proportion.
const choices_per_size = 3

// Returns the smallest tables that it finds in which every split saves `min_saving` cells.
//
// If up to `max_group_size` inputs decide every outcome, it's no larger than a table of just those.
// If the effort is spent, the search was cut short, and its result isn't the usual one.
pub fn find_splits(original: Node, options: Options, edit effort: Effort) -> Node {
  effort.charge(:start_search(original.row_count(), original.fields.size))

  search = Search { original, options }
  var best = search.split_from(original, edit effort)
  for inputs in deciding_sets(original, options.max_group_size) {
    narrow = Node(inputs.map(at => original.fields[at]), original.outcomes)

    // A full search takes far longer than a greedy one, so it's only made if that one gains.
    if search.split_greedily(narrow, edit effort).total_cells() >= best.total_cells() { continue }

    for other in [narrow, search.split_from(narrow, edit effort)] {
      if other.total_cells() < best.total_cells() { best = other }
    }
  }

  best
}

// What stays the same throughout one search. `original` is the table before any split.
type Search { original: read Node, options: Options }

// `start` is the original, or a table of some of its inputs.
fn Search.split_from(self, start: Node, edit effort: Effort) -> Node {
  found = @split_looking_ahead(start, edit effort)
  kept = rejoin_unprofitable(found, @original, @options.min_saving)
  if kept.total_cells() <= found.total_cells() { return kept }

  // The splits that were undone may have stood in the way of one that does save enough.
  other = @split_while_it_pays(rejoin_all(found, @original), edit effort)
  if other.total_cells() < kept.total_cells() { other } else { kept }
}

// Judges each choice by what's left once the splits that don't pay are undone. A category that
// others feed may only pay without them, so each choice is tried that way too.
fn Search.split_while_it_pays(self, take node: Node, edit effort: Effort) -> Node {
  loop {
    choices = @promising_splits(node, edit effort)
      .flat_map(choice => [choice, rejoin_nested(choice, @original)])
      .map(choice => rejoin_unprofitable(choice, @original, @options.min_saving))
      .filter(choice => choice.total_cells() < node.total_cells())
    node = choices.min_by(choice => choice.total_cells()) else return node
  }
}

// The split that saves the most right now is often a real group plus a column stolen from another,
// which can then never be found. So this takes the best few splits of each size, finishes each
// greedily, and makes the one that ends with the fewest cells.
fn Search.split_looking_ahead(self, take node: Node, edit effort: Effort) -> Node {
  loop {
    choices = @promising_splits(node, edit effort)
    node =
      choices.min_by(choice => @split_greedily(choice, edit effort).total_cells()) else return node
  }
}

fn Search.promising_splits(self, node: Node, edit effort: Effort) -> List<Node> {
  var choices = List<Node>(), count_by_size = List.filled(node.fields.size + 1, 0)
  for group in ranked_groups(node, @options.max_group_size, edit effort) {
    if count_by_size[group.members.size] == choices_per_size { continue }
    if @split_off(node, group.members, edit effort) is some(smaller) {
      choices.push(smaller)
      count_by_size[group.members.size] += 1
    }
  }

  choices
}

// Keeps making the split that saves the most cells, until none saves any.
fn Search.split_greedily(self, take node: Node, edit effort: Effort) -> Node {
  // allow(may-not-terminate): each split saves cells, and a category's table has fewer fields.
  loop { node = @best_split(node, edit effort) else return node }
}

fn Search.best_split(self, node: Node, edit effort: Effort) -> Node? {
  for group in ranked_groups(node, @options.max_group_size, edit effort) {
    if @split_off(node, group.members, edit effort) is some(smaller) { return smaller }
  }

  none
}

// Replaces a group of fields with its category, and splits the category's own table too.
fn Search.split_off(self, node: Node, members: [Int], edit effort: Effort) -> Node? {
  categories = categories_by_row(node, members, edit effort)
  var fields = List<Field>()
  for at, field in node.fields {
    if not members.has(at) { fields.push(field) }
  }

  if categories.count > 1 {
    // This numbers the categories in the order in which a reader meets them.
    values = Partition.joint([categories], node.row_count())
    child = @split_greedily(Node(members.map(at => node.fields[at]), values), edit effort)

    // If the child no longer merges anything, the group was a smaller one padded with unrelated
    // columns. The smaller one is in the ranking too.
    if child.row_count() == values.count { return none }

    fields.insert(members[0], Field { source: :category(Frozen.of(child)), values })
  }

  Node(fields, node.outcomes)
}
