// Checks `split` on generated tables against a plain reading of the tables that it returns.

import ../samples { every_case }
import ../tablesplit { Chain, Table, split }

type Trit = Int where 0 <= it <= 2

// The outcome of five inputs, through two hidden categories. `changes` then removes cases or gives
// them other outcomes, and `keep_every` thins out the rest.
data Recipe {
  left: [Trit; 9],
  right: [Trit; 6],
  top: [Trit; 18],
  changes: List<(u8, Trit?)>,
  keep_every: Trit,
}

fn cases() -> List<List<Text>> {
  every_case([["0", "1", "2"], ["0", "1"], ["0", "1", "2"], ["0", "1", "2"], ["0", "1"]])
}

fn specified_cases(recipe: Recipe) -> Map<List<Text>, Text> {
  changes = Map.of(recipe.changes, ((at, outcome)) => (Int(at), outcome))
  var specified = Map<List<Text>, Text>()
  for at, values in cases() {
    x = values.map(value => Int(value[0]) - '0')
    left = recipe.left[x[0] * 3 + x[3]]
    right = recipe.right[x[1] * 3 + x[2]]
    if changes.get(at) is some(change) {
      if change is some(outcome) { specified[values] = "{outcome}" }
    } else if at * 37 % 109 % (recipe.keep_every + 1) == 0 {
      specified[values] = "{recipe.top[left * 6 + right * 2 + x[4]]}"
    }
  }

  specified
}

fn table_from(specified: Map<List<Text>, Text>) -> Table {
  var original = Table(["a", "b", "c", "d", "e"], "outcome")
  for values in cases() { original.mention(values) }
  for values, outcome in specified { original.add(values, outcome) }
  original
}

// Works a column's value out from the top down, by searching for the table and row that give it.
fn read_off(chain: Chain, name: Str, values: [Text]) -> Text? {
  if chain.original.inputs.find_where(column => column.name == name) is some(at) {
    return values[at]
  }

  link = try chain.tables.first_where(link => link.output.name == name)
  var wanted = List<Text>()
  for column in link.inputs { wanted.push(try read_off(chain, column.name, values)) }
  for row, outcome in link.rows {
    if row == wanted { return outcome }
  }

  none
}

fn count_cells(tables: [Table]) -> Int {
  var cells = 0
  for link in tables {
    for row, _ in link.rows { cells += row.size + 1 }
  }

  cells
}

test "specified cases keep their outcomes, and every other answer is inferred" (
  recipe: Recipe,
  size: Trit,
) {
  specified = specified_cases(recipe)
  chain = split(table_from(specified), max_group_size: size + 1)
  for values in cases() {
    found = read_off(chain, "outcome", values)
    if specified.get(values) is some(outcome) {
      expect found == outcome and chain.answer(values) == :specified(outcome)
    } else if found is some(outcome) {
      expect chain.answer(values) == :inferred(outcome)
    } else {
      expect chain.answer(values) == :unanswered
    }
  }
}

test "a table is only split into fewer cells, and each category merges something" (recipe: Recipe) {
  specified = specified_cases(recipe)
  chain = split(table_from(specified))
  expect chain.cells() == count_cells(chain.tables)
  expect chain.cells() < specified.size * 6
    or (chain.tables.size == 1 and chain.tables[0].rows == specified)

  for link in chain.tables[..chain.tables.size - 1] {
    expect 1 < link.output.values.size < link.rows.size
    expect chain.tables.count(
      reader => reader.inputs.any(column => column.name == link.output.name)
    ) == 1
  }
}

test "a complete table ends up no larger than the tables that it was made from" (recipe: Recipe) {
  chain = split(table_from(specified_cases(Recipe { ..recipe, changes: [], keep_every: 0 })))
  expect chain.cells() <= 9 * 3 + 6 * 3 + 18 * 4
}

// Here (a, c) merges by chance, and at first saves more than either hidden pair.
test "a chance merge doesn't hide the real groups" {
  recipe = Recipe {
    left: [2, 0, 1, 0, 0, 1, 0, 0, 1],
    right: [1, 0, 1, 2, 0, 2],
    top: [1, 0, 0, 0, 0, 1, 2, 2, 2, 0, 0, 0, 1, 0, 1, 2, 2, 1],
    changes: [],
    keep_every: 0,
  }

  expect split(table_from(specified_cases(recipe))).cells() <= 9 * 3 + 6 * 3 + 18 * 4
}

// The cells of one table that does the work of both `link` and the table that reads it.
fn joined_cells(chain: Chain, link: Table, reader: Table) -> Int {
  names = (reader.inputs + link.inputs)
    .map(column => column.name)
    .filter(name => name != link.output.name)
  var rows = Set<List<Text>>()
  for values, _ in chain.original.rows {
    rows.add(names.map(name => read_off(chain, name, values) else panic("this case is specified")))
  }

  rows.size * (names.size + 1)
}

fn check_that_each_split_pays(recipe: Recipe, min_saving: Int = 1) {
  chain = split(table_from(specified_cases(recipe)), min_saving: min_saving)
  expect chain.cells() + min_saving <= chain.original.cells()
    or chain.tables.map(link => link.rows) == [chain.original.rows]
  for link in chain.tables {
    for reader in chain.tables {
      if reader.inputs.any(column => column.name == link.output.name) {
        expect count_cells([link, reader]) + min_saving <= joined_cells(chain, link, reader)
      }
    }
  }
}

test "undoing any one split would add cells" (recipe: Recipe) { check_that_each_split_pays(recipe) }

test "each split saves as many cells as the caller asks" (recipe: Recipe, extra: u8) {
  check_that_each_split_pays(recipe, Int(extra) + 1)
}

test "a split is undone if later ones leave it saving nothing" {
  check_that_each_split_pays(Recipe {
    left: [0, 1, 0, 0, 2, 0, 0, 0, 0],
    right: [1, 0, 0, 0, 0, 0],
    top: [1, 1, 1, 0, 0, 0, 2, 0, 0, 1, 0, 0, 0, 0, 1, 0, 0, 0],
    changes: [],
    keep_every: 0,
  })
}

// These collide with each other, and with the original's columns and values.
const new_names: List<Text> = ["category 1", "category 2", "#1", "#2", "a", "outcome", "0", "risk"]

type Pick = Int where 0 <= it < 2
type Name = Int where 0 <= it < 8
type Naming = category(Pick, Name) | value(Pick, Pick, Name)

test "naming never changes an answer" (recipe: Recipe, namings: [Naming; 12]) {
  before = split(table_from(specified_cases(recipe)))
  var chain = copy before
  for naming in namings {
    match naming {
      :category(from, to) => chain.name_category(new_names[from], new_names[to]) catch _ {}
      :value(at, from, to) => chain.name_value(
        new_names[at],
        new_names[2 + from],
        new_names[to],
      ) catch _ {}
    }
  }

  for values in cases() { expect chain.answer(values) == before.answer(values) }
}

test "a row is marked exactly when an inferred answer comes from it" (recipe: Recipe) {
  specified = specified_cases(recipe)
  chain = split(table_from(specified))
  last = chain.tables[chain.tables.size - 1]
  var expected = Set<List<Text>>()
  for values in cases() {
    if not specified.has(values) and read_off(chain, "outcome", values) is not none {
      expected.add(last.inputs.filter_map(column => read_off(chain, column.name, values)))
    }
  }

  expect chain.inferring_rows() == expected
}

test "a table of scattered cases keeps its outcomes" (rows: List<([Trit; 5], Trit)>, size: u8) {
  var specified = Map<List<Text>, Text>()
  for (values, outcome) in rows { specified[values.map(value => "{value}")] = "{outcome}" }

  original = table_from(specified)
  chain = split(original, max_group_size: Int(size) + 1)
  expect count_cells(chain.tables) <= count_cells([original])
  for values, outcome in specified { expect read_off(chain, "outcome", values) == outcome }
}
