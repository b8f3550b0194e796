// Why naming changes no answer: for any case, the same row matches in each table as before.

part of chain

// What a naming claims is enough for `answer` to give the same, with the same mark.
pub proof fn alike_chains_agree(a: Chain, b: Chain, values: [Text]) {
  require answers_alike(a, b)
  claim if a.answer(values) returns given { b.answer(values) == given }
  claim if b.answer(values) returns given { a.answer(values) == given }
}

// `from` is a category, and `to` is a name that nothing had.
spec fn is_column_naming(
  after: [Table],
  before: [Table],
  original: Table,
  from: Str,
  to: Str,
) -> Bool {
  not original.has_column(from)
    and not original.has_column(to)
    and after.size == before.size
    and every at, link in before {
      not link.has_column(to) and has_column_renamed(after[at], link, from, to)
    }
}

proof fn column_name_keeps_value(
  after: [Table],
  before: [Table],
  count: Int,
  original: Table,
  values: [Text],
  from: Str,
  to: Str,
  name: Str,
) {
  require is_column_naming(after, before, original, from, to), 0 <= count <= before.size, name != to
  claim column_value(after, count, original, values, if name == from { to } else { name })
    == column_value(before, count, original, values, name)
  decreases count

  if count > 0 {
    column_name_keeps_value(after, before, count - 1, original, values, from, to, name)
    prove every at, column in before[count - 1].inputs {
      column_value(after, count - 1, original, values, after[count - 1].inputs[at].name)
        == column_value(before, count - 1, original, values, column.name)
    } by {
      column_name_keeps_value(after, before, count - 1, original, values, from, to, column.name)
    }
  }
}

proof fn column_name_keeps_outcome(
  after: [Table],
  before: [Table],
  original: Table,
  values: [Text],
  from: Str,
  to: Str,
) {
  require is_column_naming(after, before, original, from, to)
  claim outcome_for(after, original, values) == outcome_for(before, original, values)

  prove every at, link in before {
    column_value(after, at + 1, original, values, after[at].output.name)
      == column_value(before, at + 1, original, values, link.output.name)
  } by {
    column_name_keeps_value(after, before, at + 1, original, values, from, to, link.output.name)
  }

  column_name_keeps_value(
    after, before, before.size, original, values, from, to, original.output.name,
  )
}

// The renaming is of a category's value, to a name that the category didn't have.
spec fn is_value_naming(
  after: [Table],
  before: [Table],
  original: Table,
  renaming: Renaming,
) -> Bool {
  not original.has_column(renaming.column_name)
    and after.size == before.size
    and every at, link in before {
      renaming.is_free_in(link) and has_value_renamed(after[at], link, renaming)
    }
}

// `after` is `before` under its new name, and `before` didn't have that name already.
spec fn is_same_value(after: Text?, before: Text?, name: Str, renaming: Renaming) -> Bool {
  value = before else return after is none
  after == renaming.applied(name, value) and (name != renaming.column_name or value != renaming.to)
}

proof fn value_name_keeps_row(
  after: Table,
  before: Table,
  new_wanted: [Text?],
  wanted: [Text?],
  renaming: Renaming,
) {
  require renaming.is_free_in(before),
    has_value_renamed(after, before, renaming),
    new_wanted.size == before.inputs.size,
    wanted.size == before.inputs.size,
    every at, column in before.inputs {
      is_same_value(new_wanted[at], wanted[at], column.name, renaming)
    }

  claim lookup.matching_row(after, new_wanted) == lookup.matching_row(before, wanted)

  prove every row in 0..before.rows.size {
    lookup.is_match(after.rows.key_at(row), new_wanted)
      == lookup.is_match(before.rows.key_at(row), wanted)
  }
}

proof fn value_name_keeps_value(
  after: [Table],
  before: [Table],
  count: Int,
  original: Table,
  values: [Text],
  renaming: Renaming,
  name: Str,
) {
  require is_value_naming(after, before, original, renaming), 0 <= count <= before.size
  claim is_same_value(
    column_value(after, count, original, values, name),
    column_value(before, count, original, values, name),
    name,
    renaming,
  )
  decreases count

  if count > 0 {
    value_name_keeps_value(after, before, count - 1, original, values, renaming, name)
    link = before[count - 1]
    wanted =
      link.inputs.map(column => column_value(before, count - 1, original, values, column.name))
    new_wanted = after[count - 1].inputs.map(
      column => column_value(after, count - 1, original, values, column.name)
    )
    prove every at, column in link.inputs {
      is_same_value(new_wanted[at], wanted[at], column.name, renaming)
    } by {
      value_name_keeps_value(after, before, count - 1, original, values, renaming, column.name)
    }

    value_name_keeps_row(after[count - 1], link, new_wanted, wanted, renaming)
  }
}

proof fn value_name_keeps_outcome(
  after: [Table],
  before: [Table],
  original: Table,
  values: [Text],
  renaming: Renaming,
) {
  require is_value_naming(after, before, original, renaming)
  claim outcome_for(after, original, values) == outcome_for(before, original, values)

  prove every at, link in before {
    (column_value(after, at + 1, original, values, after[at].output.name) is none)
      == (column_value(before, at + 1, original, values, link.output.name) is none)
  } by {
    value_name_keeps_value(after, before, at + 1, original, values, renaming, link.output.name)
  }

  value_name_keeps_value(
    after, before, before.size, original, values, renaming, original.output.name,
  )
}

// A table that reads a category has no value that the category's own table lacks.
proof fn free_in_every_table(tables: [Table], original: Table, renaming: Renaming) {
  require is_tree(tables, original),
    tables.any(
      link => link.output.name == renaming.column_name and not link.output.values.has(renaming.to)
    )
  claim every link in tables { renaming.is_free_in(link) }

  prove every link in tables {
    link.output.name != renaming.column_name or not link.output.values.has(renaming.to)
  }

  prove every input in original.inputs { input.name != renaming.column_name }
  prove every at, link in tables { renaming.is_free_in(link) } by {
    prove every position, column in link.inputs {
      column.name != renaming.column_name or not column.values.has(renaming.to)
    } by {
      prove shape.has_source(tables, at, original, link.inputs[position])
      prove original.inputs.any(input => shape.supplies(input, column))
        or any earlier in 0..at { shape.supplies(tables[earlier].output, column) }
      prove every earlier in 0..at {
        if shape.supplies(tables[earlier].output, column) and column.values.has(renaming.to) {
          tables[earlier].output.values.has(renaming.to)
        }
      }
    }
  }
}
