// Looks a case up in linked tables, and defines what that has to give.

import ./decision_table { Table }

// The value of the column called `name` for a case, according to the first `count` tables. An input
// has the case's own value. A table's output has the outcome of the row that matches the values of
// that table's inputs, and has no value if no row does.
pub spec fn column_value(
  tables: [Table],
  count: Int,
  original: Table,
  values: [Text],
  name: Str,
) -> Text? {
  if not (0 < count <= tables.size) {
    return values.get(try original.inputs.find_last_where(column => column.name == name))
  }

  link = tables[count - 1]
  if link.output.name != name {
    return column_value(tables, count - 1, original, values, name)
  }

  wanted = link.inputs.map(column => column_value(tables, count - 1, original, values, column.name))
  link.rows.value_at(try matching_row(link, wanted))
}

pub spec fn matching_row(link: Table, wanted: [Text?]) -> Int? {
  link.rows.entry_list().find_where(row => is_match(row.key, wanted))
}

pub spec fn is_match(key: [Text], wanted: [Text?]) -> Bool {
  key.size == wanted.size and every at, value in key { wanted[at] == value }
}

// Whether the case has a value for each input, and each table has a row for it.
pub spec fn is_answered(tables: [Table], original: Table, values: [Text]) -> Bool {
  values.size >= original.inputs.size and every at, link in tables {
    column_value(tables, at + 1, original, values, link.output.name) is not none
  }
}

// The outcome that the tables give a case.
pub spec fn outcome_for(tables: [Table], original: Table, values: [Text]) -> Text? {
  if not is_answered(tables, original, values) { return none }
  column_value(tables, tables.size, original, values, original.output.name)
}

pub fn follow(tables: [Table], original: Table, values: [Text]) -> Text? {
  claim result == outcome_for(tables, original, values)

  known = try look_up(tables, original, values)
  try known.get(original.output.name)
}

// Looks a case up in each table in turn, as a reader would, and returns the value of each column.
// It's none if a table has no row for the case.
pub fn look_up(tables: [Table], original: Table, values: [Text]) -> Map<Str, Str>? {
  claim (result is not none) == is_answered(tables, original, values)
  claim if result is some(found) {
    every name: Text {
      found.get(name) == column_value(tables, tables.size, original, values, name)
    }
  }

  var known = Map<Str, Str>()
  for at, column in original.inputs {
    invariant values.size >= at
    invariant every name: Text {
      known.get(name)
        == if original.inputs[..at].find_last_where(c => c.name == name) is some(i) {
          values.get(i)
        } else {
          none
        }
    }

    known[column.name] = try values.get(at)
  }

  for count, link in tables {
    invariant every name: Text {
      known.get(name) == column_value(tables, count, original, values, name)
    }

    invariant every at in 0..count {
      column_value(tables, at + 1, original, values, tables[at].output.name) is not none
    }

    var key = List<Text>()
    for at, column in link.inputs {
      invariant key.size == at and every i in 0..at {
        column_value(tables, count, original, values, link.inputs[i].name) == key[i]
      }

      key.push(try known.get(column.name))
    }

    known[link.output.name] = try link.rows.get(key)
  }

  known
}
