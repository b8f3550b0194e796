// Reads the report's text as a person would, and checks the answers that they would get from it.

import ../../tablesplit { Chain }
import ./model

data Printed { inputs: List<Text>, output: Text, rows: List<PrintedRow> }
data PrintedRow { values: List<Text>, outcome: Text, is_marked: Bool }

// Cells are at least two spaces apart, and a name may have one inside it.
fn cells_in(line: Str) -> List<Text> {
  line.split_text("  ").map(cell => "{cell.trim()}").filter(cell => not cell.is_empty())
}

fn parse_table(block: Str) -> Printed {
  lines = block.lines().map(cells_in)
  arrow = lines[0].size - 2
  rows = lines[1..].map(cells => {
    expect cells[arrow] == "->"
    is_marked = cells[arrow + 2..] == ["(*)"]
    expect is_marked or cells.size == arrow + 2
    PrintedRow { values: cells[..arrow], outcome: cells[arrow + 1], is_marked }
  })

  Printed { inputs: lines[0][..arrow], output: lines[0][arrow + 1], rows }
}

// Each exception's outcome and remark. There are none if the block is an ordinary table.
fn parse_exceptions(block: Str, names: [Text]) -> Map<List<Text>, (Text, Text)> {
  rest = block.strip_prefix("Exceptions, which override the tables below:\n") else return Map()
  lines = rest.lines().map(cells_in)
  arrow = names.size
  expect lines[0] == names + ["->", "outcome"] and lines.size > 1

  var exceptions = Map<List<Text>, (Text, Text)>()
  for cells in lines[1..] {
    expect cells.size == arrow + 3 and cells[arrow] == "->"
    exceptions[cells[..arrow]] = (cells[arrow + 1], cells[arrow + 2])
  }

  exceptions
}

// The row of the last table that a case leads to.
fn trace_case(printed: [Printed], names: [Text], values: [Text]) -> PrintedRow? {
  var known = Map<Text, Text>(), reached: PrintedRow? = none
  for at, name in names { known[name] = values[at] }
  for link in printed {
    wanted = link.inputs.map(name => known[name])
    row = try link.rows.first_where(row => row.values == wanted)
    known[link.output] = row.outcome
    reached = row
  }

  reached
}

pub fn check_report(chain: Chain, specified: Map<List<Text>, Text>) {
  report = chain.report()
  blocks = report.split_text("\n\n").list()
  names = chain.original.inputs.map(column => column.name)
  exceptions = parse_exceptions(blocks[0], names)
  printed = blocks[min(exceptions.size, 1)..blocks.size - 1].map(parse_table)

  var guesses = Set<PrintedRow>()
  for values in model.all_cases(chain.original) {
    reached = trace_case(printed, names, values)
    if exceptions.get(values) is some((outcome, remark)) {
      expect specified.get(values) == outcome and reached?.outcome != outcome
      expect remark == "(the tables give {reached?.outcome else "no answer"})"
    } else if specified.get(values) is some(outcome) {
      expect reached?.outcome == outcome
    } else if reached is some(row) {
      expect row.is_marked and chain.answer(values) == :inferred(row.outcome)
      guesses.add(row)
    } else {
      expect chain.answer(values) == :unanswered
    }
  }

  expect printed.sum(link => link.rows.count(row => row.is_marked)) == guesses.size

  var notes = List<Text>()
  if not guesses.is_empty() {
    notes.push("(*) This row also answers cases that were unspecified. Those answers are inferred.")
  }

  left_out = names.filter(name => not printed.any(link => link.inputs.has(name)))
  kind = if exceptions.is_empty() { "aren't needed" } else { "only the exceptions read" }
  if not left_out.is_empty() { notes.push("Inputs that {kind}: {left_out.join(", ")}") }

  cells = exceptions.size * (names.size + 1)
    + printed.sum(link => link.rows.size * (link.inputs.size + 1))
  notes.push("Cells: {cells}, from {specified.size * (names.size + 1)}")
  expect blocks[blocks.size - 1] == "{notes.join("\n")}\n"
}
