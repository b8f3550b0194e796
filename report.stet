// Shows a chain to a reader, who has to be told about inferred answers just as a program is.

part of chain

// Lays the tables out as plain text, in the order in which they're read, and marks the rows that
// give inferred answers.
pub fn Chain.report(self) -> Text {
  inferring = @inferring_rows()
  mark = @inferred_mark()
  var text = @report_exceptions()
  for at, link in @tables {
    var lines: List<List<Text>> = [header_of(link)]
    for values, outcome in link.rows {
      var line = values + ["->", outcome]
      if at == @tables.size - 1 and inferring.has(values) { line.push(mark) }
      lines.push(line)
    }

    text.add("{unicode.format_table(lines, [])}\n")
  }

  if not inferring.is_empty() { text.add("{mark} {inferred_note}\n") }
  text.add(list_inputs("Inputs that aren't needed", @unused_inputs()))
  text.add(list_inputs("Inputs that only the exceptions read", @exception_only_inputs()))
  text + "Cells: {@cells()}, from {@original.cells()}\n"
}

fn Chain.report_exceptions(self) -> Text {
  if @exceptions.rows.is_empty() { return "" }

  var lines: List<List<Text>> = [header_of(@exceptions)]
  for row in @overrides() { lines.push(row.values + ["->", row.outcome, row.remark()]) }
  "Exceptions, which override the tables below:\n{unicode.format_table(lines, [])}\n"
}

fn header_of(link: Table) -> List<Text> {
  link.inputs.map(column => column.name) + ["->", link.output.name]
}

fn list_inputs(title: Str, inputs: [Column]) -> Text {
  if inputs.is_empty() { return "" }
  unicode.format_table([["{title}: {inputs.map(column => column.name).join(", ")}"]], [])
}

// An exception, and the outcome that the linked tables alone would give it, if any.
pub data Override { values: List<Text>, outcome: Text, tables_give: Text? }

// The exceptions, in their order, each with what it overrides.
pub fn Chain.overrides(self) -> List<Override> {
  claim result.size == @exceptions.rows.size
  claim every at, row in result {
    row.values == @exceptions.rows.key_at(at)
      and row.outcome == @exceptions.rows.value_at(at)
      and row.tables_give == outcome_for(@tables, @original, row.values)
  }

  @exceptions.rows.map((values, outcome) => Override {
    values,
    outcome,
    tables_give: follow(@tables, @original, values),
  })
}

fn Override.remark(self) -> Text { "(the tables give {@tables_give else "no answer"})" }

// This is "(*)", with more stars if the tables' own text has that, as a footnote in an outcome may.
// Otherwise a row could seem to be marked when it isn't.
fn Chain.inferred_mark(self) -> Text {
  // A remark's own bracket could complete a mark, after an outcome that ends with "(*".
  var cells: List<List<Text>> = @overrides().map(row => [row.remark()])
  if not @exceptions.rows.is_empty() { cells += names_and_values(@exceptions) }
  for link in @tables { cells += names_and_values(link) }

  // The layout leaves out some invisible characters, so what counts is the text as it's shown.
  shown = unicode.format_table(cells, [])
  var stars = "*"
  while shown.contains("({stars})") { stars.add("*") }
  "({stars})"
}

// Each is on a line of its own.
fn names_and_values(link: Table) -> List<List<Text>> {
  var lines = List<List<Text>>()
  for column in link.inputs + [link.output] {
    lines.push([column.name])
    for value in column.values { lines.push([value]) }
  }

  lines
}
