// A decision table: each row gives the outcome for one combination of the inputs' values.

// A column's values are in the order in which they were first mentioned.
pub data Column { name: Text, values: Set<Text> = Set() }

// `rows` maps the values of the inputs to their outcome. A case that isn't there is unspecified.
pub type Table {
  pub readonly inputs: List<Column>,
  pub readonly output: Column,
  pub readonly rows: Map<List<Text>, Text>,
}
  // A name means one column.
  claim @inputs.all_distinct(column => column.name)
  claim every column in @inputs { column.name != @output.name }
  // A row has a value for each column, and the column lists that value.
  claim every values, outcome in @rows { is_case(@inputs, values) and @output.values.has(outcome) }

pub spec fn is_case(inputs: [Column], values: [Text]) -> Bool {
  values.size == inputs.size and every at, column in inputs { column.values.has(values[at]) }
}

pub type TableError =
  | repeated_column(Text)
  | wrong_value_count(expected: Int, found: Int)
  | unknown_value(column: Text, value: Text)
  | conflict(values: List<Text>, first: Text, second: Text)

TableError is Shown {
  fn text(self) -> Text {
    match self {
      :repeated_column(name) => "there is already a column called \"{name}\""
      :wrong_value_count(expected, found) =>
        "expected {expected.with_noun("value", "values")}, but got {found}"
      :unknown_value(column, value) => "the column \"{column}\" has no value \"{value}\""
      :conflict(values, first, second) =>
        "the case ({values.join(", ")}) has two outcomes, \"{first}\" and \"{second}\""
    }
  }
}

// Makes a table with these column names, in which every case is still unspecified.
pub fn Table.new(inputs: [Text], output: Str) -> Table fails TableError {
  claim succeeds == (inputs.all_distinct(name => name) and not inputs.has(output))
  claim if succeeds { result.rows.is_empty() and result.inputs.size == inputs.size }
  claim if succeeds {
    result.output.name == output and every at, name in inputs { result.inputs[at].name == name }
  }

  // Chained tables are linked by their columns' names, so a name has to mean one column.
  var names = Set<Text>()
  names.add(output)
  for name in inputs {
    if not names.add(name) { fail :repeated_column(name) }
  }

  Table {
    inputs: inputs.map(name => Column { name }),
    output: Column { name: output },
    rows: Map(),
  }
}

// Specifies the outcome of the case with these values, one for each input. Repeating a row is
// harmless, and contradicting one fails.
pub fn Table.add(edit self, values: [Text], outcome: Str) fails TableError {
  claim fails
    == (values.size != old @inputs.size
      or ((old @rows).get(values) is some(first) and first != outcome))
  claim if succeeds { @rows.get(values) == outcome } else { identical(self, old self) }
  claim every other: List<Text> {
    other == values or @rows.get(other) == (old @rows).get(other)
  }

  claim if succeeds { has_learned(@inputs, old @inputs, values) }
  claim @has_names_of(old self)

  if @rows.get(values) is some(first) and first != outcome {
    fail :conflict(values, first, outcome)
  }

  @mention(values)
  @output.values.add(outcome)
  @rows[values] = outcome
}

// Makes a case's values known to the table, without saying anything about its outcome. This is
// only needed for a value that no specified case has.
pub fn Table.mention(edit self, values: [Text]) fails TableError {
  claim identical(@rows, old @rows)
  claim fails == (values.size != old @inputs.size)
  claim if succeeds { has_learned(@inputs, old @inputs, values) } else { identical(self, old self) }
  claim @has_names_of(old self)

  @check_count(values)
  for at, value in values { @inputs[at].values.add(value) }
}

// Whether each column has gained the case's value, and no other. The columns' values decide which
// cases `answer` accepts, and so which rows the report marks.
spec fn has_learned(after: [Column], before: [Column], values: [Text]) -> Bool {
  after.size == before.size and values.size == before.size and every at, column in before {
    after[at].name == column.name and every value: Text {
      after[at].values.has(value) == (column.values.has(value) or value == values[at])
    }
  }
}

internal spec fn Table.has_names_of(self, other: Table) -> Bool {
  @output.name == other.output.name
    and @inputs.size == other.inputs.size
    and every at, column in other.inputs { @inputs[at].name == column.name }
}

// The size of the table as it's written down, without its header.
pub fn Table.cells(self) -> Int { @rows.size * (@inputs.size + 1) }

pub fn Table.has_column(self, name: Str) -> Bool { @output.name == name or @reads(name) }

internal fn Table.reads(self, name: Str) -> Bool { @inputs.any(column => column.name == name) }

internal fn Table.with_column_renamed(self, from: Str, to: Str) -> Table {
  proved require not @has_column(to)
  claim has_column_renamed(result, self, from, to)

  Table {
    inputs: @inputs.map(column => column.renamed(from, to)),
    output: @output.renamed(from, to),
    rows: @rows,
  }
}

// Whether `after` is `before`, but for the name of one column.
pub spec fn has_column_renamed(after: Table, before: Table, from: Str, to: Str) -> Bool {
  identical(after.rows, before.rows)
    and after.inputs.size == before.inputs.size
    and is_renamed(after.output, before.output, from, to)
    and every at, column in before.inputs { is_renamed(after.inputs[at], column, from, to) }
}

spec fn is_renamed(after: Column, before: Column, from: Str, to: Str) -> Bool {
  after.name == (if before.name == from { to } else { before.name })
    and identical(after.values, before.values)
}

fn Column.renamed(self, from: Str, to: Str) -> Column {
  Column { name: if @name == from { to } else { @name }, values: @values }
}

// Gives one value of the column called `column_name` another name.
pub data Renaming { column_name: Str, from: Str, to: Str }

internal fn Table.with_value_renamed(self, renaming: Renaming) -> Table {
  proved require renaming.is_free_in(self)
  claim has_value_renamed(result, self, renaming)

  inputs = @inputs.map(column => renaming.of_column(column))
  output = renaming.of_column(@output)
  var rows = Map<List<Text>, Text>()
  for row in 0..@rows.size {
    invariant rows.size == row
    invariant every at in 0..row { has_row_renamed(rows, self, at, renaming) }

    values = @rows.key_at(row)
    key = List.filled_by(values.size, at => renaming.of_value(@inputs[at].name, values[at]))
    prove is_case(@inputs, values)
    prove is_case(inputs, key)
    prove every at in 0..row { rows.key_at(at) != key } by {
      prove is_case(@inputs, @rows.key_at(at))
      prove has_row_renamed(rows, self, at, renaming)
      prove @rows.key_at(at) != values
      prove if rows.key_at(at) == key {
        every i in 0..values.size { @rows.key_at(at)[i] == values[i] }
      }
    }

    rows[key] = renaming.of_value(@output.name, @rows.value_at(row))
  }

  Table { inputs, output, rows }
}

// Whether the column doesn't have the new name yet. If it did, two values would be merged.
pub spec fn Renaming.is_free_in(self, link: Table) -> Bool {
  (link.output.name != @column_name or not link.output.values.has(@to))
    and every column in link.inputs { column.name != @column_name or not column.values.has(@to) }
}

// Whether `after` has the columns and rows of `before`, but for the name of one value.
pub spec fn has_value_renamed(after: Table, before: Table, renaming: Renaming) -> Bool {
  after.output.name == before.output.name
    and after.inputs.size == before.inputs.size
    and (every at, column in before.inputs { after.inputs[at].name == column.name })
    and after.rows.size == before.rows.size
    and every row in 0..before.rows.size { has_row_renamed(after.rows, before, row, renaming) }
}

pub spec fn has_row_renamed(
  rows: Map<List<Text>, Text>,
  before: Table,
  row: Int,
  renaming: Renaming,
) -> Bool {
  0 <= row < min(rows.size, before.rows.size)
    and rows.value_at(row) == renaming.applied(before.output.name, before.rows.value_at(row))
    and rows.key_at(row).size == before.inputs.size
    and every at, column in before.inputs {
      rows.key_at(row)[at] == renaming.applied(column.name, before.rows.key_at(row)[at])
    }
}

pub spec fn Renaming.applied(self, column_name: Str, value: Str) -> Str {
  if column_name == @column_name and value == @from { @to } else { value }
}

fn Renaming.of_value(self, column_name: Str, value: Str) -> Text {
  claim result == @applied(column_name, value)

  if column_name == @column_name and value == @from { @to } else { value }
}

fn Renaming.of_column(self, column: Column) -> Column {
  claim result.name == column.name
  claim every value in column.values { result.values.has(@applied(column.name, value)) }

  Column {
    name: column.name,
    values: Set.of(column.values.map(value => @of_value(column.name, value))),
  }
}

// Fails unless there is one value for each input, and the table has heard of each.
internal fn Table.check_case(self, values: [Text]) fails TableError {
  @check_count(values)
  for at, column in @inputs {
    if not column.values.has(values[at]) { fail :unknown_value(column.name, values[at]) }
  }
}

fn Table.check_count(self, values: [Text]) fails TableError {
  if values.size != @inputs.size { fail :wrong_value_count(@inputs.size, values.size) }
}
