// Checks `split` on tables whose inputs and hidden categories differ from one run to the next.

import ./helpers/samples { heading }
import ../tablesplit { Chain, Table, split }
import ./helpers/model
import ./helpers/options { GroupSize }
import ./helpers/planted

fn min_saving_for(extra: u8?) -> Int { Int(extra else 0) / 4 + 1 }

test "a table of any shape keeps its outcomes, and has its guesses marked" (
  seed: u64,
  size: GroupSize,
  extra: u8?,
) {
  made = planted.any_table(seed)
  chain = split(made.original, max_group_size: size, min_saving: min_saving_for(extra))
  model.check_answers(chain, made.specified)
  expect chain.inferring_rows() == model.rows_that_infer(chain)
}

test "in a table of any shape, each split merges something and pays" (seed: u64, extra: u8?) {
  min_saving = min_saving_for(extra)
  chain = split(planted.any_table(seed).original, min_saving: min_saving)
  expect chain.cells() == model.count_cells(chain.tables)
  model.check_that_each_category_merges(chain)
  model.check_savings(chain, min_saving)
}

test "categories, their values and the rows are in the order that NOTES.md gives" (
  seed: u64,
  extra: u8?,
) {
  chain = split(planted.any_table(seed).original, min_saving: min_saving_for(extra))
  cases = chain.original.rows.keys()
  for at, link in chain.tables[..chain.tables.size - 1] {
    labels = Set.of(cases.filter_map(values => model.read_off(chain, link.output.name, values)))
    expect link.output.name == "category {at + 1}"
    expect labels.keys() == List.filled_by(labels.size, id => "#{id + 1}")
    expect link.rows.values()
      .map(label => labels.position(label) else panic("no case has it"))
      .is_sorted()
  }

  last = chain.tables[chain.tables.size - 1]
  reached = cases.map(
    values => last.inputs.filter_map(column => model.read_off(chain, column.name, values))
  )
  expect last.rows.keys() == Set.of(reached).keys()
}

test "categories that feed each other are all found" (seed: u64) {
  made = planted.nested_table(seed)
  chain = split(made.original)
  expect chain.cells() == made.cells and chain.tables.size == made.original.inputs.size - 1
  model.check_answers(chain, made.specified)
}

// A search that found less would still keep every rule, so this holds it to what it finds today.
// Lower the figure when the search improves.
test "the search saves as many cells as it used to" {
  sizes = List.filled_by(80, seed => split(planted.any_table(u64(seed)).original).cells())
  expect sizes.sum() <= 3268
}

fn has_nested_category(chain: Chain) -> Bool {
  chain.tables[..chain.tables.size - 1].any(link => {
    link.inputs.any(column => not chain.original.has_column(column.name))
  })
}

// Otherwise the tests above could pass without trying what they're for.
test "the generated tables have every width, and lead to nested chains with gaps" {
  made = List.filled_by(80, seed => planted.any_table(u64(seed)))
  expect Set.of(made.map(one => one.original.inputs.size)).size == 9

  nested = made.filter(one => one.depth >= 3).map(one => split(one.original))
  expect nested.count(chain => has_nested_category(chain) and chain.inferring_rows().size > 0) >= 5
  expect any seed in 0..10 { planted.nested_table(u64(seed)).depth == 4 }
}

test "a table with odd cases keeps its outcomes, and has just its guesses marked" (
  seed: u64,
  size: GroupSize,
  extra: u8?,
  limit: u8,
) {
  made = planted.with_odd_cases(seed)
  min_saving = min_saving_for(extra)
  chain = split(made.original, size, min_saving, Int(limit))
  model.check_answers(chain, made.specified, Int(limit))
  model.check_that_each_category_merges(chain)
  model.check_savings(chain, min_saving)
  expect chain.inferring_rows() == model.rows_that_infer(chain)
  expect chain.cells() == model.count_cells([chain.exceptions] + chain.tables)
  expect heading(chain.exceptions) == heading(made.original)
  expect chain.exceptions.rows.keys()
    == made.specified.keys().filter(values => chain.exceptions.rows.has(values))
}

test "exceptions are kept only if they save cells, and the rest is split as usual" (
  seed: u64,
  size: GroupSize,
  extra: u8?,
  limit: u8,
) {
  original = planted.with_odd_cases(seed).original
  min_saving = min_saving_for(extra)
  chain = split(original, size, min_saving, Int(limit))
  without = split(original, size, min_saving)
  if chain.exceptions.rows.is_empty() {
    expect chain.report() == without.report()
  } else {
    expect chain.cells() < without.cells()
  }

  var rest = Table(original.inputs.map(column => column.name), "outcome")
  for values, outcome in original.rows {
    if not chain.exceptions.rows.has(values) { rest.add(values, outcome) }
  }

  expect chain.tables.map(link => link.rows.entry_list())
    == split(rest, size, min_saving).tables.map(link => link.rows.entry_list())
}

// Lower the figure when the search improves.
test "exceptions save as many cells as they used to, and are of every kind" {
  chains =
    List.filled_by(80, seed => split(planted.with_odd_cases(u64(seed)).original, max_exceptions: 6))
  expect chains.sum(chain => chain.cells()) <= 3618

  odd = chains.filter(chain => not chain.exceptions.rows.is_empty())
  expect odd.count(chain => chain.tables.size > 1 and chain.inferring_rows().size > 0) >= 5
  expect odd.any(chain => chain.overrides().any(row => row.tables_give is none))
}
