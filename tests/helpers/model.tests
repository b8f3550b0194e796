// The model that tests judge a chain by. It's a plain reading of the chain's tables, and has to
// share no code with the package, or one slip would change both.

import ./samples { every_case }
import ../../tablesplit { Chain, Table }

// Every case that can be made of a table's values, whether or not it's specified.
pub fn all_cases(original: Table) -> List<List<Text>> {
  every_case(original.inputs.map(column => column.values.keys()))
}

// Every choice of 1 to `max_size` of the positions.
pub fn groups_of(positions: [Int], max_size: Int) -> List<List<Int>> {
  var groups: List<List<Int>> = [[]]
  for at in positions {
    groups += groups.filter(group => group.size < max_size).map(group => group + [at])
  }

  groups[1..]
}

// Works a column's value out from the top down, by searching for the table and row that give it.
pub fn read_off(chain: Chain, name: Str, values: [Text]) -> Text? {
  if chain.original.inputs.find_where(column => column.name == name) is some(at) {
    return values[at]
  }

  link = try chain.tables.first_where(link => link.output.name == name)
  var wanted = List<Text>()
  for column in link.inputs { wanted.push(try read_off(chain, column.name, values)) }
  for row, outcome in link.rows {
    if row == wanted { return outcome }
  }

  none
}

pub fn count_cells(tables: [Table]) -> Int {
  var cells = 0
  for link in tables {
    for row, _ in link.rows { cells += row.size + 1 }
  }

  cells
}

pub fn check_answers(chain: Chain, specified: Map<List<Text>, Text>, max_exceptions: Int = 0) {
  expect chain.exceptions.rows.size <= max_exceptions
  for values in all_cases(chain.original) {
    found = read_off(chain, "outcome", values)
    if specified.get(values) is some(outcome) {
      expect chain.exceptions.rows.get(values) == if found == outcome { none } else { outcome }
      expect chain.answer(values) == :specified(outcome)
    } else if found is some(outcome) {
      expect chain.answer(values) == :inferred(outcome)
    } else {
      expect chain.answer(values) == :unanswered
    }
  }
}

pub fn check_that_each_category_merges(chain: Chain) {
  for link in chain.tables[..chain.tables.size - 1] {
    expect 1 < link.output.values.size < link.rows.size
    expect chain.tables.count(
      reader => reader.inputs.any(column => column.name == link.output.name)
    ) == 1
  }
}

pub fn check_savings(chain: Chain, min_saving: Int) {
  expect chain.cells() + min_saving <= chain.original.cells()
    or chain.tables.map(link => link.rows) == [chain.original.rows]
  for link in chain.tables {
    for reader in chain.tables {
      if reader.inputs.any(column => column.name == link.output.name) {
        expect count_cells([link, reader]) + min_saving <= joined_cells(chain, link, reader)
      }
    }
  }
}

// The cells of one table that does the work of both `link` and the table that reads it.
fn joined_cells(chain: Chain, link: Table, reader: Table) -> Int {
  names = (reader.inputs + link.inputs)
    .map(column => column.name)
    .filter(name => name != link.output.name)
  var rows = Set<List<Text>>()
  for values, _ in chain.original.rows {
    if chain.exceptions.rows.has(values) { continue }
    rows.add(names.map(name => read_off(chain, name, values) else panic("this case is specified")))
  }

  rows.size * (names.size + 1)
}

// The last table's rows that an unspecified case reaches, found by trying every case.
pub fn rows_that_infer(chain: Chain) -> Set<List<Text>> {
  last = chain.tables[chain.tables.size - 1]
  var reached = Set<List<Text>>()
  for values in all_cases(chain.original) {
    if not chain.original.rows.has(values) and read_off(chain, "outcome", values) is not none {
      reached.add(last.inputs.filter_map(column => read_off(chain, column.name, values)))
    }
  }

  reached
}
