// The search's form of a chain: a tree of numbered tables, whose root gives the outcome.

import ./partition { Partition }

// One table. No two of its rows have the same value in every field.
pub data Node { fields: List<Field>, outcomes: Partition }

pub data Field { source: Source, values: Partition }

pub type Source =
  | input(Int)              // The original's input at this position.
  | category(Frozen<Node>)  // The outcome of another table, whose ids the field shares.

// Drops repeated rows. Rows that agree in every field have to have the same outcome.
pub fn Node.new(fields: [Field], outcomes: Partition) -> Node {
  select_rows(fields, outcomes, joint_values(fields, outcomes.ids.size).first_rows())
}

// Keeps just these rows.
pub fn Node.select(self, rows: [Int]) -> Node { select_rows(@fields, @outcomes, rows) }

fn select_rows(fields: [Field], outcomes: Partition, rows: [Int]) -> Node {
  Node {
    fields: fields.map(field => Field { source: field.source, values: field.values.select(rows) }),
    outcomes: outcomes.select(rows),
  }
}

pub fn Node.row_count(self) -> Int { @outcomes.ids.size }

// Runs each row of `cases`, whose fields are the original's inputs, through the tables that feed
// this one and then through this one. A case has no outcome if some table has no row for it.
pub fn Node.outcomes_for(self, cases: Node) -> List<Int?> {
  columns = @fields.map(field => match field.source {
    :input(at) => cases.fields[at].values.ids.map(id => some(id))
    :category(child) => child.outcomes_for(cases)
  })

  var outcome_of = Map<List<Int>, Int>()
  for row, outcome in @outcomes.ids {
    outcome_of[@fields.map(field => field.values.ids[row])] = outcome
  }

  var key = List<Int>()
  List.filled_by(cases.row_count(), case => {
    key.clear()
    for column in columns { key.push(try column[case]) }
    outcome_of.get(key)
  })
}

// The cells of this table and of all those that feed it.
pub fn Node.total_cells(self) -> Int {
  var cells = table_cells(@row_count(), @fields.size)
  for field in @fields {
    if field.source is :category(child) { cells += child.total_cells() }
  }

  cells
}

pub fn table_cells(row_count: Int, input_count: Int) -> Int { row_count * (input_count + 1) }

// Tells rows apart wherever any of the fields does.
pub fn joint_values(fields: [Field], row_count: Int) -> Partition {
  Partition.joint(fields.map(field => field.values), row_count)
}
