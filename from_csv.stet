// Reads a decision table from CSV.

part proofs/csv_rows

import csv
import unicode
import ./decision_table { Table, TableError }

pub data CsvError { line: Int, problem: CsvProblem }

pub type CsvProblem =
  | no_header
  | unnamed_column(Int)  // The first column is 1.
  | blank_input(Text)
  | syntax(csv.ErrorKind)
  | refused(TableError)

CsvError is Shown {
  fn text(self) -> Text {
    reason = match @problem {
      :no_header => "there is no header"
      :unnamed_column(number) => "column {number} has no name"
      :blank_input(column) => "the input \"{column}\" is blank"
      :syntax(kind) => "{kind.message()}"
      :refused(cause) => cause.text()
    }

    "line {@line}: {reason}"
  }
}

pub fn read_csv(text: Str, separator: csv.Separator) -> Table fails CsvError {
  claim if succeeds { matches_text(result, text, separator) }

  var reader = csv.reader(text, separator)
  spec all = unread_rows(reader)
  header = next_row(edit reader) else fail CsvError { line: 1, problem: :no_header }

  // Such a column is probably no part of the table. As the last one, it would be taken for the
  // outcome, and leave every case unspecified.
  if header.find("") is some(at) {
    fail CsvError { line: reader.line, problem: :unnamed_column(at + 1) }
  }

  last = header.size - 1
  var decisions = Table(header[..last], header[last]) catch cause {
    fail CsvError { line: reader.line, problem: :refused(cause) }
  }

  spec var done = 1
  loop {
    invariant not reader.is_exact() and 1 <= done <= all.size and unread_rows(reader) == all[done..]

    // Adding a row leaves the columns as the header named them.
    invariant has_named_columns(decisions, all[0])

    // This is the claim, for the rows that have been read.
    invariant has_just_rows(decisions, all[1..done])

    row = next_row(edit reader) else return decisions
    spec before = decisions
    if add_row(edit decisions, row) is some(problem) {
      fail CsvError { line: reader.line, problem }
    }

    proof row_is_kept(decisions, before, all[1..done], all[done], row)
    spec done += 1
  }
}

// Cells are trimmed, since a stray space would otherwise make a value that looks like another.
fn next_row(edit reader: csv.Reader) -> List<Text>? fails CsvError {
  proved require not reader.is_exact()
  claim not reader.is_exact()
  claim if succeeds {
    match result {
      some(row) => unread_rows(old reader).size > 0
        and has_cells(row, unread_rows(old reader)[0])
        and unread_rows(reader) == unread_rows(old reader)[1..]
      none => unread_rows(old reader).size == 0
    }
  }

  loop {
    invariant not reader.is_exact() and unread_rows(reader) == unread_rows(old reader)

    spec records = csv.table_of(reader.remaining(), reader.separator_byte())
    has_row = reader.next() catch cause {
      fail CsvError { line: cause.line, problem: :syntax(cause.kind) }
    }

    if not has_row { return none }

    // A spreadsheet writes an empty line as a row of empty cells.
    row = reader.row.map(cell => "{unicode.trim(cell)}")
    prove records.size > 0 and has_cells(reader.row, records[0])
    prove records[1..] == csv.table_of(reader.remaining(), reader.separator_byte())
    prove has_cells(row, records[0].map(cell => trim_cell(cell)))
    if row.any(cell => not cell.is_empty()) { return row }
  }
}

fn add_row(edit decisions: Table, row: [Text]) -> CsvProblem? {
  claim if result is none { is_added(decisions, old decisions, row) }
  claim decisions.has_names_of(old decisions)

  last = decisions.inputs.size
  if row.size != last + 1 { return :refused(:wrong_value_count(last + 1, row.size)) }

  // A blank input might mean "any value" or "as above", and a wrong guess would change outcomes.
  if row[..last].find("") is some(at) { return :blank_input(decisions.inputs[at].name) }

  {
    if row[last].is_empty() {
      decisions.mention(row[..last])
    } else {
      decisions.add(row[..last], row[last])
    }
  } catch cause {
    return :refused(cause)
  }

  none
}

// Whether a table has the columns that the text names, each case that it specifies, with its
// outcome, and no other case. So no table matches a text that gives one case two outcomes.
pub spec fn matches_text(decisions: Table, text: Str, separator: u8) -> Bool {
  rows = filled_rows(csv.table_of(csv.without_bom(text, true), separator))
  rows.size > 0 and has_named_columns(decisions, rows[0]) and has_just_rows(decisions, rows[1..])
}

// Whether the table's columns are the header's, in order, and the header names every one.
spec fn has_named_columns(decisions: Table, header: [List<u8>]) -> Bool {
  header.size == decisions.inputs.size + 1
    and header.all(name => name.size > 0)
    and header[decisions.inputs.size] == decisions.output.name.bytes
    and every at, column in decisions.inputs { header[at] == column.name.bytes }
}

// The rows that aren't empty, with their cells trimmed.
spec fn filled_rows(rows: [List<List<u8>>]) -> List<List<List<u8>>> {
  first = rows.first() else return []
  trimmed = first.map(cell => trim_cell(cell))
  if trimmed.all(cell => cell.size == 0) {
    filled_rows(rows[1..])
  } else {
    [trimmed] + filled_rows(rows[1..])
  }
}

spec fn trim_cell(cell: [u8]) -> [u8] {
  if cell.size > Size.max_items() { return cell }  // No real text is this long.
  text = cell.utf8() else return cell
  unicode.trim(text).bytes
}

spec fn has_just_rows(decisions: Table, rows: [List<List<u8>>]) -> Bool {
  (every row in rows {
    not has_outcome(row) or any values, outcome in decisions.rows { spells(row, values, outcome) }
  })
    and every values, outcome in decisions.rows {
      any row in rows { has_outcome(row) and spells(row, values, outcome) }
    }
}

spec fn has_outcome(row: [List<u8>]) -> Bool { row.size > 0 and row[row.size - 1].size > 0 }

spec fn spells(row: [List<u8>], values: [Text], outcome: Str) -> Bool {
  row.size == values.size + 1
    and row[values.size] == outcome.bytes
    and every at, value in values { row[at] == value.bytes }
}
