// Tries each small group of a table's fields, and works out what splitting it off would save.

import ./effort { Effort }
import ./merge { merge }
import ./node { Node, joint_values, table_cells }
import ./partition { Partition }

// `members` are positions among the table's fields, in order.
pub data Group { members: List<Int>, category_count: Int, saving: Int }

// Returns the groups of up to `max_group_size` fields that save cells, with the largest saving
// first. Ties go to the group with fewer categories, and then to the leftmost. Once the effort is
// spent, it finds no more.
pub fn ranked_groups(node: Node, max_group_size: Int, edit effort: Effort) -> List<Group> {
  var groups = List<Group>()
  columns = node.fields.map(field => field.values)
  visit_groups(columns, node.row_count(), max_group_size, (members, combinations, contexts) => {
    if effort.is_spent() { return }
    effort.charge(:visit_group(node.row_count()))
    merged = merge(combinations, contexts, node.outcomes, edit effort)
    cells = merged.cells_after(node.fields.size, members.size) else return
    saving = table_cells(node.row_count(), node.fields.size) - cells
    if saving > 0 {
      groups.push(Group { members, category_count: merged.categories.count, saving })
    }
  })

  groups.sorted_by(group => (-group.saving, group.category_count))
}

// The category of each row. This works the group's merge out again, since keeping one for every
// group would take too much memory.
pub fn categories_by_row(node: Node, members: [Int], edit effort: Effort) -> Partition {
  effort.charge(:redo_group(node.row_count(), node.fields.size))
  others = List.filled_by(node.fields.size, at => at).filter(at => not members.has(at))
  combinations = joint_values(members.map(at => node.fields[at]), node.row_count())
  contexts = joint_values(others.map(at => node.fields[at]), node.row_count())
  merge(combinations, contexts, node.outcomes, edit effort).categories.select(combinations.ids)
}

// Calls `visit` for each group of up to `max_group_size` columns, from the left. It's given the
// group's positions, the joint value of its columns, and that of all the others.
pub fn visit_groups(
  columns: [Partition],
  row_count: Int,
  max_group_size: Int,
  visit: fn([Int], Partition, Partition),
) {
  whole = Partition.joint([], row_count)
  var tails: List<Partition> = [whole]
  for column in reverse columns { tails.push(tails[tails.size - 1].refined_by(column)) }
  tails.reverse()

  Survey { columns, max_group_size, tails }.extend([], whole, whole, visit)
}

// `tails[at]` is the joint value of the columns from `at` on. With those, a group's contexts take
// one pass over the rows, however wide the table is.
type Survey { columns: [Partition], max_group_size: Int, tails: List<Partition> }

// Visits the groups that begin with `members`. `inside` is the joint value of those columns, and
// `skipped` is that of the other columns to the left of the last one.
fn Survey.extend(
  self,
  members: [Int],
  inside: Partition,
  take skipped: Partition,
  visit: fn([Int], Partition, Partition),
) {
  first = if members.last() is some(last) { last + 1 } else { 0 }
  for next in first..@columns.size {
    larger = members + [next]
    combinations = inside.refined_by(@columns[next])
    visit(larger, combinations, skipped.refined_by(@tails[next + 1]))

    // allow(may-not-terminate): each level adds a column that is further to the right.
    if larger.size < @max_group_size { @extend(larger, combinations, copy skipped, visit) }
    skipped = skipped.refined_by(@columns[next])
  }
}
