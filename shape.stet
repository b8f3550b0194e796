// How the tables of a chain have to be linked.

import ./decision_table { Column, Table }

// Whether the tables form a tree, with the original's inputs at its leaves and the outcome at its
// root. So no two columns of a table depend on the same input, which the report's marks count on.
pub fn is_tree(tables: [Table], original: Table) -> Bool {
  tables.last()?.output.name == original.output.name
    and has_new_outputs(tables, original)
    and reads_earlier_columns(tables, original)
    and reads_no_column_twice(tables)
    and reads_every_category(tables)
}

fn has_new_outputs(tables: [Table], original: Table) -> Bool {
  every at, link in tables {
    original.inputs.all(input => input.name != link.output.name)
      and every earlier in 0..at { tables[earlier].output.name != link.output.name }
  }
}

fn reads_earlier_columns(tables: [Table], original: Table) -> Bool {
  every at, link in tables {
    every position in 0..link.inputs.size {
      has_source(tables, at, original, link.inputs[position])
    }
  }
}

// Whether an input, or one of the first `count` tables, supplies the column.
pub fn has_source(tables: [Table], count: Int, original: Table, column: Column) -> Bool {
  original.inputs.any(input => supplies(input, column))
    or any earlier in 0..count { supplies(tables[earlier].output, column) }
}

// A row for a value that its source doesn't have would be counted, though no case reaches it. And
// cases would start to reach it if another value were given that name.
pub fn supplies(source: Column, column: Column) -> Bool {
  source.name == column.name and source.values.has_all(column.values)
}

// Table sees to it that one table doesn't read a column twice.
fn reads_no_column_twice(tables: [Table]) -> Bool {
  every at, link in tables {
    every earlier in 0..at {
      link.inputs.all(column => not tables[earlier].reads(column.name))
    }
  }
}

fn reads_every_category(tables: [Table]) -> Bool {
  every at in 0..tables.size - 1 { tables.any(reader => reader.reads(tables[at].output.name)) }
}
