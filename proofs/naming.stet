// Why naming changes no answer: for any case, the same row matches in each table as before.

part of chain

// `from` is a category, and `to` is a name that nothing had.
spec fn is_column_naming(
  after: [Table],
  before: [Table],
  original: Table,
  from: Str,
  to: Str,
) -> Bool {
  not original.has_column(from)
    and not original.has_column(to)
    and after.size == before.size
    and every at, link in before {
      not link.has_column(to) and has_column_renamed(after[at], link, from, to)
    }
}

proof fn column_name_keeps_value(
  after: [Table],
  before: [Table],
  count: Int,
  original: Table,
  values: [Text],
  from: Str,
  to: Str,
  name: Str,
) {
  require is_column_naming(after, before, original, from, to), 0 <= count <= before.size, name != to
  claim column_value(after, count, original, values, if name == from { to } else { name })
    == column_value(before, count, original, values, name)
  decreases count

  if count > 0 {
    column_name_keeps_value(after, before, count - 1, original, values, from, to, name)
    prove every at, column in before[count - 1].inputs {
      column_value(after, count - 1, original, values, after[count - 1].inputs[at].name)
        == column_value(before, count - 1, original, values, column.name)
    } by {
      column_name_keeps_value(after, before, count - 1, original, values, from, to, column.name)
    }
  }
}

proof fn column_name_keeps_outcome(
  after: [Table],
  before: [Table],
  original: Table,
  values: [Text],
  from: Str,
  to: Str,
) {
  require is_column_naming(after, before, original, from, to)
  claim outcome_for(after, original, values) == outcome_for(before, original, values)

  prove every at, link in before {
    column_value(after, at + 1, original, values, after[at].output.name)
      == column_value(before, at + 1, original, values, link.output.name)
  } by {
    column_name_keeps_value(after, before, at + 1, original, values, from, to, link.output.name)
  }

  column_name_keeps_value(
    after, before, before.size, original, values, from, to, original.output.name,
  )
}
