// Reads a decision table from CSV.

import csv
import ./decision_table { Table, TableError }

pub data CsvError { line: Int, problem: CsvProblem }

pub type CsvProblem = no_header | blank_input(Text) | syntax(csv.ErrorKind) | refused(TableError)

CsvError is Shown {
  fn text(self) -> Text {
    reason = match @problem {
      :no_header => "there is no header"
      :blank_input(column) => "the input \"{column}\" is blank"
      :syntax(kind) => "{kind.message()}"
      :refused(cause) => cause.text()
    }

    "line {@line}: {reason}"
  }
}

pub fn read_csv(text: Str, separator: csv.Separator) -> Table fails CsvError {
  var reader = csv.reader(text, separator)
  header = next_row(edit reader) else fail CsvError { line: 1, problem: :no_header }
  last = header.size - 1
  var decisions = Table(header[..last], header[last]) catch cause {
    fail CsvError { line: reader.line, problem: :refused(cause) }
  }

  while next_row(edit reader) is some(row) {
    if add_row(edit decisions, row) is some(problem) {
      fail CsvError { line: reader.line, problem }
    }
  }

  decisions
}

// Cells are trimmed, since a stray space would otherwise make a value that looks like another.
fn next_row(edit reader: csv.Reader) -> List<Text>? fails CsvError {
  loop {
    has_row = reader.next() catch cause {
      fail CsvError { line: cause.line, problem: :syntax(cause.kind) }
    }

    if not has_row { return none }

    // A spreadsheet writes an empty line as a row of empty cells.
    row = reader.row.map(cell => "{cell.trim()}")
    if row.any(cell => not cell.is_empty()) { return row }
  }
}

fn add_row(edit decisions: Table, row: [Text]) -> CsvProblem? {
  last = decisions.inputs.size
  if row.size != last + 1 { return :refused(:wrong_value_count(last + 1, row.size)) }

  // A blank input might mean "any value" or "as above", and a wrong guess would change outcomes.
  if row[..last].find("") is some(at) { return :blank_input(decisions.inputs[at].name) }

  {
    if row[last].is_empty() {
      decisions.mention(row[..last])
    } else {
      decisions.add(row[..last], row[last])
    }
  } catch cause {
    return :refused(cause)
  }

  none
}
