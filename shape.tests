import ./tests/helpers/samples { table_of }

fn original() -> Table {
  table_of(["sky wind plan", "sun calm walk", "rain gale read"])
}

fn first_link() -> Table { table_of(["sky weather", "sun dry", "rain wet"]) }

fn last_link() -> Table {
  table_of(["weather wind plan", "dry calm walk", "wet gale read"])
}

test "a tree may have one table or several, and may leave inputs out" {
  expect is_tree([original()], original())
  expect is_tree([first_link(), last_link()], original())
  expect is_tree([table_of(["plan", "walk"])], original())
}

test "the last table has to give the outcome" {
  expect not is_tree([], original())
  expect not is_tree([first_link()], original())
}

test "a table can't give an input, or a column that another table gives" {
  expect not is_tree([table_of(["sky wind", "sun calm"]), table_of(["wind plan"])], original())
  expect not is_tree(
    [first_link(), table_of(["wind weather"]), table_of(["weather plan"])],
    original(),
  )
}

test "a table can only read an input or an earlier category" {
  expect not is_tree([last_link()], original())
  expect not is_tree(
    [table_of(["weather mood"]), first_link(), table_of(["mood plan"])],
    original(),
  )
}

test "a table can't have a row for a value that its source lacks" {
  expect not is_tree([table_of(["sky plan", "fog read"])], original())
  expect not is_tree([first_link(), table_of(["weather plan", "damp read"])], original())
}

test "two columns of a table can't depend on the same input" {
  expect not is_tree([first_link(), table_of(["weather sky plan"])], original())
  expect not is_tree(
    [first_link(), table_of(["weather mood"]), table_of(["weather mood plan"])],
    original(),
  )
}

test "a category has to be read" {
  expect not is_tree([first_link(), table_of(["wind plan"])], original())
}
