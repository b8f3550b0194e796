// Reads the report's text as a person would, and checks the answers that they would get from it.

import ../tablesplit { Chain, split }
import ./plain
import ./planted

data Printed { inputs: List<Text>, output: Text, rows: List<PrintedRow> }
data PrintedRow { values: List<Text>, outcome: Text, is_marked: Bool }

// Cells are at least two spaces apart, and a name may have one inside it.
fn cells_in(line: Str) -> List<Text> {
  line.split_text("  ").map(cell => "{cell.trim()}").filter(cell => not cell.is_empty())
}

fn parse_table(block: Str) -> Printed {
  lines = block.lines().map(cells_in)
  arrow = lines[0].size - 2
  rows = lines[1..].map(cells => {
    expect cells[arrow] == "->"
    is_marked = cells[arrow + 2..] == ["(*)"]
    expect is_marked or cells.size == arrow + 2
    PrintedRow { values: cells[..arrow], outcome: cells[arrow + 1], is_marked }
  })

  Printed { inputs: lines[0][..arrow], output: lines[0][arrow + 1], rows }
}

// The row of the last table that a case leads to.
fn trace_case(printed: [Printed], names: [Text], values: [Text]) -> PrintedRow? {
  var known = Map<Text, Text>(), reached: PrintedRow? = none
  for at, name in names { known[name] = values[at] }
  for link in printed {
    wanted = link.inputs.map(name => known[name])
    row = try link.rows.first_where(row => row.values == wanted)
    known[link.output] = row.outcome
    reached = row
  }

  reached
}

fn check_report(chain: Chain, specified: Map<List<Text>, Text>) {
  report = chain.report()
  blocks = report.split_text("\n\n").list()
  printed = blocks[..blocks.size - 1].map(parse_table)
  names = chain.original.inputs.map(column => column.name)

  var guesses = Set<PrintedRow>()
  for values in plain.all_cases(chain.original) {
    reached = trace_case(printed, names, values)
    if specified.get(values) is some(outcome) {
      expect reached?.outcome == outcome
    } else if reached is some(row) {
      expect row.is_marked and chain.answer(values) == :inferred(row.outcome)
      guesses.add(row)
    } else {
      expect chain.answer(values) == :unanswered
    }
  }

  expect printed.sum(link => link.rows.count(row => row.is_marked)) == guesses.size

  var notes = List<Text>()
  if not guesses.is_empty() {
    notes.push("(*) This row also answers cases that were unspecified. Those answers are inferred.")
  }

  unused = names.filter(name => not printed.any(link => link.inputs.has(name)))
  if not unused.is_empty() { notes.push("Inputs that aren't needed: {unused.join(", ")}") }

  cells = printed.sum(link => link.rows.size * (link.inputs.size + 1))
  notes.push("Cells: {cells}, from {specified.size * (names.size + 1)}")
  expect blocks[blocks.size - 1] == "{notes.join("\n")}\n"
}

test "the printed tables give every answer, and mark just the rows that guess" (seed: u64) {
  made = planted.any_table(seed)
  check_report(split(made.original), made.specified)
}

test "naming every category and value changes no answer and no mark" (seed: u64) {
  made = planted.any_table(seed)
  before = split(made.original)
  var chain = copy before
  for at, link in before.tables[..before.tables.size - 1] {
    chain.name_category(link.output.name, "idea {at}")

    // Each label takes the name that the one before it has just given up.
    for id, label in link.output.values.keys() { chain.name_value("idea {at}", label, "#{id}") }
  }

  check_report(chain, made.specified)
  for values in plain.all_cases(made.original) {
    expect chain.answer(values) == before.answer(values)
  }
}
