// Writes a chain as CSV, for people who look cases up in a spreadsheet.

part of chain

pub data Sheet { title: Text, text: Text }

const exceptions_title = "exceptions"
const left_out_title = "inputs left out"

// The sheets, in the order in which they're read: the exceptions, if there are any, the known
// values of any inputs that are left out, and then the linked tables. If any rows give inferred
// answers, the last sheet has one more column, with a note on each of them.
pub fn Chain.sheets(self, separator: csv.Separator = ',') -> List<Sheet> {
  spec has_exceptions = not @exceptions.rows.is_empty()
  spec leaves_out = @original.inputs.any(input => not @reads(input))
  spec first = (if has_exceptions { 1 } else { 0 }) + (if leaves_out { 1 } else { 0 })

  // Read back as CSV, each sheet has its table's names and values exactly, in order.
  claim result.size == first + @tables.size
  claim if has_exceptions {
    shows_table(read_back(result[0].text, separator), @exceptions)
  }

  claim every at, link in @tables {
    shows_table(read_back(result[first + at].text, separator), link)
  }

  // Every input is on some sheet, so a reader can tell a value that the original never mentioned.
  claim if leaves_out {
    @lists_left_out(read_back(result[first - 1].text, separator))
  }

  // A reader is never given a guess without a note.
  claim @notes_every_guess(read_back(result[result.size - 1].text, separator))

  var sheets = List<Sheet>()
  if not @exceptions.rows.is_empty() {
    sheets.push(Sheet {
      title: "1 {exceptions_title}",
      text: to_csv(lines_of(@exceptions), separator),
    })
  }

  if @original.inputs.any(input => @is_left_out(input)) {
    sheets.push(Sheet {
      title: "{sheets.size + 1} {left_out_title}",
      text: @left_out_text(separator),
    })
  }

  for at, link in @tables {
    text = if at == @tables.size - 1 {
      @last_text(separator)
    } else {
      to_csv(lines_of(link), separator)
    }

    sheets.push(Sheet { title: "{sheets.size + 1} {link.output.name}", text })
  }

  sheets
}

fn Chain.left_out_text(self, separator: csv.Separator) -> Text {
  claim @lists_left_out(read_back(result, separator))

  to_csv(@left_out_lines(), separator)
}

fn Chain.left_out_lines(self) -> List<List<Text>> {
  claim result.size > 0 and every line in result { line.size == 2 }
  claim @has_all_left_out(result)
  claim @has_only_left_out(result)

  var lines: List<List<Text>> = [["input", "value"]]
  for input in @original.inputs {
    if @is_left_out(input) { lines += input.values.map(value => [input.name, value]) }
  }

  lines
}

// A note has a cell of its own, since a mark in the outcome's cell would change the outcome.
fn Chain.last_text(self, separator: csv.Separator) -> Text {
  claim shows_table(read_back(result, separator), @tables[@tables.size - 1])
  claim @notes_every_guess(read_back(result, separator))

  last = @tables[@tables.size - 1]
  inferring = @inferring_rows()
  var lines = lines_of(last)
  if not inferring.is_empty() {
    lines[0].push(@note_column_name())
    for row in 0..last.rows.size {
      invariant has_notes_before(row, lines, last, inferring)

      lines[row + 1].push(if inferring.has(last.rows.key_at(row)) { inferred_note } else { "" })
    }
  }

  text = to_csv(lines, separator)
  proof marked_rows_have_notes(self, inferring, read_back(text, separator))
  text
}

// Sheets are linked by their columns' names, so the notes mustn't share one.
fn Chain.note_column_name(self) -> Text {
  var name = "note", number = 1
  while @has_column(name) {
    number += 1
    name = "note {number}"
  }

  name
}

// The cells of a table's header, and then those of each row.
fn lines_of(link: Table) -> List<List<Text>> {
  header = link.inputs.map(column => column.name) + [link.output.name]
  [header] + link.rows.map((values, outcome) => values + [outcome])
}

fn to_csv(lines: [List<Text>], separator: csv.Separator) -> Text {
  proved require every line in lines { line.size > 0 }
  claim csv.is_table(result, separator, Size.largest()) and not result.starts_with("\u{feff}")
  claim has_lines(read_back(result, separator), lines)

  // A writer for people would alter a cell that looks like a formula.
  var writer = csv.Writer.for_programs(separator)
  for at, line in lines {
    // The text so far reads back as the lines so far.
    invariant csv.is_written_table(writer.pending_text(), lines[..at], separator, false)

    spec before = writer
    writer.write_row(line)
    proof csv.written_table_grows(writer.pending_text(), before.pending_text(), lines, at, before)
  }

  proof csv.written_table_reads_back(writer.pending_text(), lines, separator, false)
  writer.take_text()
}

// The rest of this file defines the terms that `sheets` makes its claims in. The steps that prove
// them are in proofs/sheet_lines.stet.

// The cells that a CSV reader finds in a text.
spec fn read_back(text: Str, separator: u8) -> List<List<List<u8>>> {
  csv.table_of(csv.without_bom(text, true), separator)
}

// Whether there's a line for the header and one for each row. A note may follow a line's cells.
spec fn shows_table(found: [List<List<u8>>], link: Table) -> Bool {
  found.size == link.rows.size + 1
    and shows_line(found[0], link.inputs.map(column => column.name), link.output.name)
    and every row in 0..link.rows.size {
      shows_line(found[row + 1], link.rows.key_at(row), link.rows.value_at(row))
    }
}

spec fn shows_line(cells: [List<u8>], inputs: [Text], output: Str) -> Bool {
  inputs.size < cells.size <= inputs.size + 2
    and (every at, input in inputs { cells[at] == input.bytes })
    and cells[inputs.size] == output.bytes
}

spec fn Chain.reads(self, input: Column) -> Bool { @tables.any(link => link.reads(input.name)) }

// Whether the lines below the header are the known values of the inputs that are left out.
spec fn Chain.lists_left_out(self, found: [List<List<u8>>]) -> Bool {
  (every input in @original.inputs {
    @reads(input) or every value in input.values {
      any line in 1..found.size { shows_value(found[line], input, value) }
    }
  })
    and every line in 1..found.size {
      any input in @original.inputs {
        not @reads(input) and any value in input.values { shows_value(found[line], input, value) }
      }
    }
}

spec fn shows_value(cells: [List<u8>], input: Column, value: Str) -> Bool {
  cells.size == 2 and cells[0] == input.name.bytes and cells[1] == value.bytes
}

// Whether each unspecified case that gets an answer gets it from a row that has the note. `found`
// is the last sheet.
spec fn Chain.notes_every_guess(self, found: [List<List<u8>>]) -> Bool {
  last = @tables[@tables.size - 1]
  every values: List<Text> {
    if is_case(@original.inputs, values)
        and not @original.rows.has(values)
        and outcome_for(@tables, @original, values) is not none {
      any row in 0..last.rows.size {
        @reaches(values, last.rows.key_at(row)) and has_note(found, last, row)
      }
    }
  }
}

spec fn has_note(found: [List<List<u8>>], link: Table, row: Int) -> Bool {
  cells = found.get(row + 1) else return false
  cells.size == link.inputs.size + 2 and cells[link.inputs.size + 1] == inferred_note.bytes
}
