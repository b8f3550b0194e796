import ./tests/helpers/samples { table_of }

fn outings() -> Table {
  table_of(["sky wind plan", "sun calm walk", "rain gale read"])
}

fn weather() -> Table { table_of(["sky weather", "sun dry", "rain wet"]) }

fn plans() -> Table {
  table_of(["weather wind plan", "dry calm walk", "wet gale read"])
}

test "a tree may have one table or several, and may leave inputs out" {
  expect is_tree([outings()], outings())
  expect is_tree([weather(), plans()], outings())
  expect is_tree([table_of(["plan", "walk"])], outings())
}

test "the last table has to give the outcome" {
  expect not is_tree([], outings())
  expect not is_tree([weather()], outings())
}

test "a table can't give an input, or a column that another table gives" {
  expect not is_tree([table_of(["sky wind", "sun calm"]), table_of(["wind plan"])], outings())
  expect not is_tree([weather(), table_of(["wind weather"]), table_of(["weather plan"])], outings())
}

test "a table can only read an input or an earlier category" {
  expect not is_tree([plans()], outings())
  expect not is_tree([table_of(["weather mood"]), weather(), table_of(["mood plan"])], outings())
}

test "a table can't have a row for a value that its source lacks" {
  expect not is_tree([table_of(["sky plan", "fog read"])], outings())
  expect not is_tree([weather(), table_of(["weather plan", "damp read"])], outings())
}

test "two columns of a table can't depend on the same input" {
  expect not is_tree([weather(), table_of(["weather sky plan"])], outings())
  expect not is_tree(
    [weather(), table_of(["weather mood"]), table_of(["weather mood plan"])],
    outings(),
  )
}

test "a category has to be read" {
  expect not is_tree([weather(), table_of(["wind plan"])], outings())
}
