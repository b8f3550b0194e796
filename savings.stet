// Works out what each split saves, from the finished tables and with none of the search's code.

part of chain

// Whether undoing any one split would add at least `min_saving` cells, and the chain as a whole
// saves that many if it saves any. An input that's left out has no table, so it only shows there.
pub spec fn Chain.saves_at_least(self, min_saving: Int) -> Bool {
  total = cell_count(@original) - total_cells(@tables, @exceptions)
  (total == 0 or total >= min_saving)
    and every at in 0..@tables.size - 1 { @saving_of(at) >= min_saving }
}

// The cells that would be added if one table did the work of table `at` and the table that reads
// it. That table would have a row for each combination of values that a specified case has,
// leaving out the exceptions.
spec fn Chain.saving_of(self, at: Int) -> Int {
  link = @tables.get(at) else return 0
  reader = @tables.first_where(other => other.reads(link.output.name)) else return 0
  names = (reader.inputs + link.inputs)
    .map(column => column.name)
    .filter(name => name != link.output.name)
  @distinct_rows(names, @original.rows.size) * (names.size + 1)
    - cell_count(link)
    - cell_count(reader)
}

// How many different rows these columns have, in the first `count` specified cases. An exception
// has no row in the linked tables.
spec fn Chain.distinct_rows(self, names: [Text], count: Int) -> Int {
  if count <= 0 { return 0 }
  is_repeat = any earlier in 0..count - 1 {
    @is_regular(earlier) and @row_in(names, earlier) == @row_in(names, count - 1)
  }

  @distinct_rows(names, count - 1) + if @is_regular(count - 1) and not is_repeat { 1 } else { 0 }
}

spec fn Chain.is_regular(self, case: Int) -> Bool {
  0 <= case < @original.rows.size and not @exceptions.rows.has(@original.rows.key_at(case))
}

spec fn Chain.row_in(self, names: [Text], case: Int) -> [Text?] {
  if not (0 <= case < @original.rows.size) { return [] }
  values = @original.rows.key_at(case)
  names.map(name => column_value(@tables, @tables.size, @original, values, name))
}

internal fn Chain.check_savings(self, min_saving: Int) -> Bool {
  claim result == @saves_at_least(min_saving)

  total = @original.cells() - @cells()
  (total == 0 or total >= min_saving) and @savings().all(saving => saving >= min_saving)
}

// What would replace a category's table and its reader, and the cells that those two have.
data Join { names: List<Text>, cells_apart: Int }

// What each category's table saves.
fn Chain.savings(self) -> List<Int> {
  claim result.size == @tables.size - 1
  claim every at, saving in result { saving == @saving_of(at) }

  joins = List.filled_by(@tables.size - 1, at => @join_of(at))
  row_counts = @count_distinct_rows(joins.map(join => join.names))
  List.filled_by(
    joins.size,
    at => row_counts[at] * (joins[at].names.size + 1) - joins[at].cells_apart,
  )
}

fn Chain.join_of(self, at: Int) -> Join {
  claim @saving_of(at)
    == @distinct_rows(result.names, @original.rows.size) * (result.names.size + 1)
      - result.cells_apart

  link = @tables[at]
  reader =
    @tables.first_where(other => other.reads(link.output.name)) else panic("every category is read")
  Join {
    names: (reader.inputs + link.inputs)
      .map(column => column.name)
      .filter(name => name != link.output.name),
    cells_apart: link.cells() + reader.cells(),
  }
}

// This takes all the groups of columns at once, so that each case is only looked up once.
fn Chain.count_distinct_rows(self, groups: [List<Text>]) -> List<Int> {
  claim result.size == groups.size
  claim every at, names in groups { result[at] == @distinct_rows(names, @original.rows.size) }

  var seen = List.filled(groups.size, Set<List<Str?>>())
  for case in 0..@original.rows.size {
    invariant every at, names in groups { @has_rows(seen[at], names, case) }

    values = @original.rows.key_at(case)
    if @exceptions.rows.has(values) { continue }
    known = look_up(@tables, @original, values) else panic("every other case reaches a row")
    for at, names in groups {
      invariant every other in 0..groups.size {
        @has_rows(seen[other], groups[other], if other < at { case + 1 } else { case })
      }

      row = names.map(name => known.get(name))
      prove row == @row_in(names, case)
      prove @has_rows(seen[at], names, case)
      seen[at].add(row)
      prove @has_rows(seen[at], names, case + 1)
    }
  }

  seen.map(rows => rows.size)
}

// Whether `rows` holds the rows that these columns have in the first `count` specified cases.
spec fn Chain.has_rows(self, rows: Set<List<Str?>>, names: [Text], count: Int) -> Bool {
  rows.size == @distinct_rows(names, count) and every row: List<Str?> {
    rows.has(row) == any case in 0..count { @is_regular(case) and @row_in(names, case) == row }
  }
}
