// Converts between the user's tables of text and the search's tables of numbers.

import ../decision_table { Column, Table }
import ./node { Field, Node }
import ./partition { Partition }

// A value's id is its position among its column's values. The rows keep their order.
pub fn to_node(original: Table) -> Node {
  fields = List.filled_by(original.inputs.size, at => {
    column = original.inputs[at]
    ids = original.rows.map((values, _) => id_of(column, values[at]))
    Field { source: :input(at), values: Partition { ids, count: column.values.size } }
  })

  ids = original.rows.map((_, outcome) => id_of(original.output, outcome))
  Node { fields, outcomes: Partition { ids, count: original.output.values.size } }
}

fn id_of(column: Column, value: Str) -> Int {
  column.values.position(value) else panic("a column has every value that its rows use")
}

// Lists the tables so that each comes after those that it reads, which puts the root last.
pub fn to_tables(root: Node, original: Table) -> List<Table> {
  var writer = Writer { original }
  inputs = writer.write_children(root)
  writer.write(root, List.filled_by(root.row_count(), row => row), inputs, original.output)
  writer.tables
}

type Writer { original: read Table, tables: List<Table> = [], last_number: Int = 0 }

// Writes the tables that feed a node, and returns a column for each of its fields.
fn Writer.write_children(edit self, node: Node) -> List<Column> {
  var columns = List<Column>()
  for field in node.fields {
    columns.push(match field.source {
      :input(at) => @original.inputs[at]
      :category(child) => @write_category(child)
    })
  }

  columns
}

fn Writer.write_category(edit self, node: Node) -> Column {
  inputs = @write_children(node)
  labels = List.filled_by(node.outcomes.count, id => "#{id + 1}")
  category = Column { name: @next_category_name(), values: Set.of(labels) }

  // A category is easier to name when its rows are together.
  rows = List.filled_by(node.row_count(), row => row).sorted_by(row => node.outcomes.ids[row])
  @write(node, rows, inputs, category)
  category
}

fn Writer.next_category_name(edit self) -> Text {
  loop {
    @last_number += 1
    name = "category {@last_number}"
    if not @original.has_column(name) { return name }
  }
}

fn Writer.write(edit self, node: Node, rows: [Int], inputs: [Column], output: Column) {
  var written = Table(inputs.map(column => column.name), output.name) catch _ {
    panic("every column has a name of its own")
  }

  for row in rows {
    values =
      List.filled_by(inputs.size, at => value_of(inputs[at], node.fields[at].values.ids[row]))
    written.add(values, value_of(output, node.outcomes.ids[row])) catch _ {
      panic("a node has one row for each case")
    }
  }

  @tables.push(written)
}

fn value_of(column: Column, id: Int) -> Text { column.values.key_at(id) }
