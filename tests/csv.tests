// Writes generated rows as CSV in every style that's allowed, and checks what is read back.

import csv
import ../tablesplit { CsvError, read_csv }

// There are few of these, so that rows often repeat a case. Some differ only slightly, and some
// have to be quoted.
table Word  | text: Str {
  sun       | "sun"
  capital   | "Sun"
  star      | "*"
  separated | "a,b;c\td"
  quoted    | "é \"x\""
  two_lines | "up\ndown"
}

// These are all of Unicode's white space.
const spaces: Text = " \t\n\u{b}\u{c}\r\u{85}\u{a0}\u{1680}\u{2000}\u{2001}\u{2002}\u{2003}\u{2004}"
  + "\u{2005}\u{2006}\u{2007}\u{2008}\u{2009}\u{200a}\u{2028}\u{2029}\u{202f}\u{205f}\u{3000}"

type Space = Int where 0 <= it < 25
type Width = Int where 0 <= it <= 3
type Delimiter = comma | semicolon | tab

data Style { is_quoted: Bool, padding: Space?, has_cr: Bool }
data Row { values: [Word; 3], outcome: Word?, style: Style }
type Line = row(Row) | empty(Width, Style)

data Sheet {
  width: Width,
  delimiter: Delimiter,
  has_byte_order_mark: Bool,
  has_last_newline: Bool,
  empty_first_line: (Width, Style)?,
  lines: List<Line>,
}

fn Sheet.separator(self) -> csv.Separator {
  match @delimiter {
    :comma => ','
    :semicolon => ';'
    :tab => '\t'
  }
}

fn Sheet.names(self) -> List<Text> { List.filled_by(@width, at => "input {at}") }

fn Sheet.values_in(self, row: Row) -> List<Text> { row.values[..@width].map(word => "{word.text}") }

// The text up to the end of the first `count` lines after the header.
fn Sheet.written(self, count: Int) -> Text {
  var text = if @has_byte_order_mark { "\u{feff}" } else { "" }
  if @empty_first_line is some((width, style)) { text.add(@line_of(List.filled(width, ""), style)) }
  text.add("{(@names() + ["plan"]).join("{Char(@separator())}")}\n")
  for line in @lines[..count] {
    text.add(match line {
      :row(row) => @line_of(@values_in(row) + ["{row.outcome?.text else ""}"], row.style)
      :empty(width, style) => @line_of(List.filled(width, ""), style)
    })
  }

  text
}

fn Sheet.line_of(self, cells: [Text], style: Style) -> Text {
  space = if style.padding is some(at) { "{spaces.char_list()[at]}" } else { "" }
  written = cells.map(cell => {
    padded = "{space}{cell}{space}{space}"
    needs_quotes = padded.bytes.any(byte => byte is '"' | '\n' | '\r' or byte == @separator())
    if style.is_quoted or needs_quotes { "\"{padded.replace("\"", "\"\"")}\"" } else { padded }
  })

  written.join("{Char(@separator())}") + if style.has_cr { "\r\n" } else { "\n" }
}

fn Sheet.text(self) -> Text {
  whole = @written(@lines.size)
  if @has_last_newline { whole } else { "{whole.trim_suffix("\n").trim_suffix("\r")}" }
}

// The outcome on the first line that specifies this case.
fn Sheet.first_outcome(self, values: [Text]) -> Word? {
  for line in @lines {
    if line is :row(row) and @values_in(row) == values and row.outcome is some(word) { return word }
  }

  none
}

fn Sheet.contradicts(self, line: Line) -> Bool {
  line is :row(row) and row.outcome is some(word) and @first_outcome(@values_in(row)) != word
}

test "every specified row is read, in order, and nothing else is" (drawn: Sheet) {
  sheet = Sheet { ..drawn, lines: drawn.lines.filter(line => not drawn.contradicts(line)) }
  var specified = List<(List<Text>, Text)>(), mentioned = List.filled(sheet.width, List<Text>())
  for line in sheet.lines {
    :row(row) = line else continue
    values = sheet.values_in(row)
    for at, value in values { mentioned[at].push_unique(value) }
    if row.outcome is some(word) { specified.push_unique((values, "{word.text}")) }
  }

  decisions = read_csv(sheet.text(), sheet.separator())
  expect decisions.rows.into_list() == specified
  expect decisions.inputs.map(column => column.values.keys()) == mentioned
  expect decisions.inputs.map(column => column.name) == sheet.names()
  expect decisions.output.name == "plan"
}

test "the first row that contradicts another is reported, with its line" (sheet: Sheet) {
  at = sheet.lines.find_where(other => sheet.contradicts(other)) else return
  :row(row) = sheet.lines[at] else panic("only a row can contradict another")
  values = sheet.values_in(row)
  first = sheet.first_outcome(values)?.text else panic("an earlier row has this case")
  second = row.outcome?.text else panic("this row has an outcome")
  line = sheet.written(at).count("\n") + 1
  expect read_csv(sheet.text(), sheet.separator()) fails CsvError {
    line: line,
    problem: :refused(:conflict(values, first, second)),
  }
}
