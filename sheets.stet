// Writes a chain as CSV, for people who look cases up in a spreadsheet.

part of chain

pub data Sheet { title: Text, text: Text }

// One sheet for each table, in the order in which they're read: the exceptions, if there are any,
// and then the linked tables.
pub fn Chain.sheets(self, separator: csv.Separator = ',') -> List<Sheet> {
  var sheets = List<Sheet>()
  if not @exceptions.rows.is_empty() {
    sheets.push(Sheet { title: "1 exceptions", text: to_csv(lines_of(@exceptions), separator) })
  }

  for link in @tables {
    title = "{sheets.size + 1} {link.output.name}"
    sheets.push(Sheet { title, text: to_csv(lines_of(link), separator) })
  }

  sheets
}

// The cells of a table's header, and then those of each row.
fn lines_of(link: Table) -> List<List<Text>> {
  header = link.inputs.map(column => column.name) + [link.output.name]
  [header] + link.rows.map((values, outcome) => values + [outcome])
}

fn to_csv(lines: [List<Text>], separator: csv.Separator) -> Text {
  // A writer for people would alter a cell that looks like a formula.
  var writer = csv.Writer.for_programs(separator)
  for line in lines { writer.write_row(line) }
  writer.take_text()
}
