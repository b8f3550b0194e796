// Writes a chain as CSV, for people who look cases up in a spreadsheet.

part of chain

pub data Sheet { title: Text, text: Text }

// One sheet for each table, in the order in which they're read: the exceptions, if there are any,
// and then the linked tables. If any rows give inferred answers, the last sheet has one more
// column, with a note on each of them.
pub fn Chain.sheets(self, separator: csv.Separator = ',') -> List<Sheet> {
  var sheets = List<Sheet>()
  if not @exceptions.rows.is_empty() {
    sheets.push(Sheet { title: "1 exceptions", text: to_csv(lines_of(@exceptions), separator) })
  }

  for at, link in @tables {
    lines = if at == @tables.size - 1 { @last_lines() } else { lines_of(link) }
    title = "{sheets.size + 1} {link.output.name}"
    sheets.push(Sheet { title, text: to_csv(lines, separator) })
  }

  sheets
}

// A note has a cell of its own, since a mark in the outcome's cell would change the outcome.
fn Chain.last_lines(self) -> List<List<Text>> {
  last = @tables[@tables.size - 1]
  inferring = @inferring_rows()
  var lines = lines_of(last)
  if inferring.is_empty() { return lines }

  lines[0].push(@unused_note_name())
  for row in 0..last.rows.size {
    lines[row + 1].push(if inferring.has(last.rows.key_at(row)) { inferred_note } else { "" })
  }

  lines
}

// Sheets are linked by their columns' names, so the notes mustn't share one.
fn Chain.unused_note_name(self) -> Text {
  var name = "note", number = 1
  while @has_column(name) {
    number += 1
    name = "note {number}"
  }

  name
}

// The cells of a table's header, and then those of each row.
fn lines_of(link: Table) -> List<List<Text>> {
  header = link.inputs.map(column => column.name) + [link.output.name]
  [header] + link.rows.map((values, outcome) => values + [outcome])
}

fn to_csv(lines: [List<Text>], separator: csv.Separator) -> Text {
  // A writer for people would alter a cell that looks like a formula.
  var writer = csv.Writer.for_programs(separator)
  for line in lines { writer.write_row(line) }
  writer.take_text()
}
