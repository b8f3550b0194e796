// Works out the best single split of a complete table by trying every group, with none of the
// search's code, and checks that `split` does at least as well.

import ../tablesplit { Table, split }
import ./helpers/model { groups_of }
import ./helpers/options { GroupSize, Quarters }
import ./helpers/planted

// How many ways the group's combinations behave. In a complete table, two are alike exactly when
// they have the same outcome for every value of the other inputs.
fn count_behaviors(original: Table, group: [Int]) -> Int {
  var outcomes = Map<List<Text>, List<Text>>()
  for values in model.all_cases(original) {
    outcomes.get_or_insert(group.map(at => values[at]), []).push(original.rows[values])
  }

  Set.of(outcomes.values()).size
}

// The cells that are saved if the group is split off.
fn saving_of(original: Table, group: [Int]) -> Int {
  var combinations = 1
  for at in group { combinations *= original.inputs[at].values.size }
  behaviors = count_behaviors(original, group)
  rows_left = original.rows.size / combinations * behaviors
  others = original.inputs.size - group.size

  // A category has to merge something, and not just number the categories of two smaller groups.
  is_padded = groups_of(group, group.size - 1).any(part => {
    rest = group.filter(at => not part.has(at))
    behaviors == count_behaviors(original, part) * count_behaviors(original, rest)
  })

  if behaviors == combinations or is_padded { return 0 }
  original.cells() - combinations * (group.size + 1) - rows_left * (others + 2)
}

fn best_saving(original: Table, max_size: Int) -> Int {
  groups = groups_of(List.filled_by(original.inputs.size, at => at), max_size)
  max(groups.map(group => saving_of(original, group)).max() else 0, 0)
}

fn without_unneeded_inputs(original: Table) -> Table {
  needed =
    List.filled_by(original.inputs.size, at => at).filter(at => count_behaviors(original, [at]) > 1)
  var narrow = Table(needed.map(at => original.inputs[at].name), original.output.name)
  for values, outcome in original.rows { narrow.add(needed.map(at => values[at]), outcome) }
  narrow
}

test "a chain saves as much as the best single split, if that one saves enough" (
  seed: u64,
  size: GroupSize,
  share: Quarters,
) {
  original = planted.any_table(seed, is_complete: true).original
  narrow = without_unneeded_inputs(original)
  best = best_saving(narrow, size)
  chain = split(original, max_group_size: size, min_saving: max(best * share / 4, 1))
  expect chain.cells() <= narrow.cells() - best
  expect chain.unused_inputs().size == original.inputs.size - narrow.inputs.size
}
