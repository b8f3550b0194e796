// Checks `split` against the model, on generated tables of five inputs and two hidden categories.

import ../tablesplit { split }
import ./helpers/model { count_cells, read_off }
import ./helpers/recipes { Recipe, Trit, specified_cases, table_from }

test "specified cases keep their outcomes, and every other answer is inferred" (
  recipe: Recipe,
  size: Trit,
) {
  specified = specified_cases(recipe)
  model.check_answers(split(table_from(specified), max_group_size: size + 1), specified)
}

test "a table is only split into fewer cells, and each category merges something" (recipe: Recipe) {
  specified = specified_cases(recipe)
  chain = split(table_from(specified))
  expect chain.cells() == count_cells(chain.tables)
  expect chain.cells() < specified.size * 6
    or (chain.tables.size == 1 and chain.tables[0].rows == specified)

  model.check_that_each_category_merges(chain)
}

test "a complete table ends up no larger than the tables that it was made from" (recipe: Recipe) {
  chain = split(table_from(specified_cases(Recipe { ..recipe, changes: [], keep_every: 0 })))
  expect chain.cells() <= 9 * 3 + 6 * 3 + 18 * 4
}

// Here (a, c) merges by chance, and at first saves more than either hidden pair.
test "a chance merge doesn't hide the real groups" {
  recipe = Recipe {
    left: [2, 0, 1, 0, 0, 1, 0, 0, 1],
    right: [1, 0, 1, 2, 0, 2],
    top: [1, 0, 0, 0, 0, 1, 2, 2, 2, 0, 0, 0, 1, 0, 1, 2, 2, 1],
    changes: [],
    keep_every: 0,
  }

  expect split(table_from(specified_cases(recipe))).cells() <= 9 * 3 + 6 * 3 + 18 * 4
}

fn check_that_each_split_pays(recipe: Recipe, min_saving: Int = 1) {
  model.check_savings(
    split(table_from(specified_cases(recipe)), min_saving: min_saving),
    min_saving,
  )
}

test "undoing any one split would add cells" (recipe: Recipe) { check_that_each_split_pays(recipe) }

test "each split saves as many cells as the caller asks" (recipe: Recipe, extra: u8) {
  check_that_each_split_pays(recipe, Int(extra) + 1)
}

test "a split is undone if later ones leave it saving nothing" {
  check_that_each_split_pays(Recipe {
    left: [0, 1, 0, 0, 2, 0, 0, 0, 0],
    right: [1, 0, 0, 0, 0, 0],
    top: [1, 1, 1, 0, 0, 0, 2, 0, 0, 1, 0, 0, 0, 0, 1, 0, 0, 0],
    changes: [],
    keep_every: 0,
  })
}

test "a row is marked exactly when an inferred answer comes from it" (recipe: Recipe) {
  chain = split(table_from(specified_cases(recipe)))
  expect chain.inferring_rows() == model.rows_that_infer(chain)
}

test "a table of scattered cases keeps its outcomes" (rows: List<([Trit; 5], Trit)>, size: u8) {
  var specified = Map<List<Text>, Text>()
  for (values, outcome) in rows { specified[values.map(value => "{value}")] = "{outcome}" }

  original = table_from(specified)
  chain = split(original, max_group_size: Int(size) + 1)
  expect count_cells(chain.tables) <= count_cells([original])
  for values, outcome in specified { expect read_off(chain, "outcome", values) == outcome }
}
