// Shows a chain to a reader, who has to be told about inferred answers just as a program is.

part of chain

// Lays the tables out as plain text, in the order in which they're read, and marks the rows that
// give inferred answers.
pub fn Chain.report(self) -> Text {
  inferring = @inferring_rows()
  mark = @unused_mark()
  var text = ""
  for at, link in @tables {
    var lines: List<List<Text>> = [
      link.inputs.map(column => column.name) + ["->", link.output.name],
    ]
    for values, outcome in link.rows {
      var line = values + ["->", outcome]
      if at == @tables.size - 1 and inferring.has(values) { line.push(mark) }
      lines.push(line)
    }

    text.add("{unicode.format_table(lines, [])}\n")
  }

  if not inferring.is_empty() {
    text.add(
      "{mark} This row also answers cases that were unspecified. Those answers are inferred.\n"
    )
  }

  unused = @unused_inputs().map(column => column.name)
  if not unused.is_empty() {
    text.add(unicode.format_table([["Inputs that aren't needed: {unused.join(", ")}"]], []))
  }

  text + "Cells: {@cells()}, from {@original.cells()}\n"
}

// This is "(*)", with more stars if the tables' own text has that, as a footnote in an outcome may.
// Otherwise a row could seem to be marked when it isn't.
fn Chain.unused_mark(self) -> Text {
  var cells = List<List<Text>>()
  for link in @tables {
    for column in link.inputs + [link.output] {
      cells.push([column.name])
      for value in column.values { cells.push([value]) }
    }
  }

  // The layout leaves out some invisible characters, so what counts is the text as it's shown.
  shown = unicode.format_table(cells, [])
  var stars = "*"
  while shown.contains("({stars})") { stars.add("*") }
  "({stars})"
}

// The inputs of the original that no table reads, because the specified outcomes can be told
// without them.
pub fn Chain.unused_inputs(self) -> List<Column> {
  @original.inputs.filter(column => not @tables.any(link => link.has_column(column.name)))
}

// The keys of the last table's rows that answer at least one unspecified case. Each of those rows
// answers a specified case too, so ask `answer` about any one case.
pub fn Chain.inferring_rows(self) -> Set<List<Text>> {
  last = @tables[@tables.size - 1]
  var specified = Map<List<Text>, Int>()
  for values, _ in @original.rows {
    known = look_up(@tables, @original, values) else panic("every specified case reaches a row")
    specified.increment(last.inputs.map(column => known[column.name]))
  }

  // There can be too many cases to list, so those that reach each row are only counted.
  var counts = CaseCounts {}
  for link in @tables {
    for values, outcome in link.rows { counts.add_row(link, values, outcome) }
  }

  var unused_cases = 1
  for column in @unused_inputs() {
    unused_cases = unused_cases.saturating_mul(column.values.size)
  }

  Set.of(last.rows.keys().filter(values => {
    counts.reaching(last, values).saturating_mul(unused_cases) > (specified.get(values) else 0)
  }))
}

// How many combinations of inputs lead to each value of each category. A count stops at the largest
// Int, since that's already more cases than a table can specify.
type CaseCounts { by_value: Map<(Text, Text), Int> = Map() }

fn CaseCounts.add_row(edit self, link: Table, values: [Text], outcome: Str) {
  added = @reaching(link, values)
  edit count = @by_value.get_or_insert((link.output.name, outcome), 0)
  count = count.saturating_add(added)
}

// The counts multiply because no two columns of a table depend on the same input.
fn CaseCounts.reaching(self, link: Table, values: [Text]) -> Int {
  var count = 1
  for at, column in link.inputs {
    if @by_value.get((column.name, values[at])) is some(ways) { count = count.saturating_mul(ways) }
  }

  count
}
