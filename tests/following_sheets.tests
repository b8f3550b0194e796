// Follows the sheets of generated tables as a person would, and checks the answers that they'd get.

import csv
import random
import unicode
import ../tablesplit { Chain, Sheet, Table, split }
import ./helpers/model
import ./helpers/planted

// Each could be altered on the way, or be taken for something else. There are enough to give every
// column of a generated table, and every value of a column, a different one.
const awkward: List<Text> = [
  "",
  " ",
  "a",
  "A",
  " a",
  "a ",
  "a,b",
  "a;b",
  "a\tb",
  "\"",
  "\"a\"",
  "a\"\"",
  "\n",
  "\r",
  "a\r\nb",
  "\u{feff}",
  "\u{feff}a",
  "\u{0}",
  "\u{2028}",
  "é",
  "e\u{301}",
  "\\.",
  "=1+1",
  "'a",
  "007",
  "->",
  "(*)",
  "note",
  "note 2",
  "exceptions",
]

// Gives every name and value one of the `words`, and keeps the table's pattern.
fn respell(plain_table: Table, words: [Text]) -> Table {
  width = plain_table.inputs.size
  var made = Table(words[..width], words[width])
  for values, outcome in plain_table.rows {
    made.add(values.map(value => word_for(value, words)), word_for(outcome, words))
  }

  for values in model.all_cases(plain_table) {
    made.mention(values.map(value => word_for(value, words)))
  }

  made
}

// A generated value ends with a digit of its own.
fn word_for(value: Str, words: [Text]) -> Text { words[Int(value[value.size - 1]) - '0'] }

fn name_everything(edit chain: Chain, words: [Text]) {
  categories = chain.tables[..chain.tables.size - 1].map(link => link.output)
  for at, category in categories {
    for id, label in category.values.keys() {
      if id < words.size and not category.values.has(words[id]) {
        chain.name_value(category.name, label, as_name(words[id]))
      }
    }

    name = as_name(words[words.size - 1 - at])
    chain.name_category(category.name, if name == "exceptions" { "<{name}>" } else { name })
  }
}

// Naming refuses a word that's empty or padded, so such a word is put in brackets.
fn as_name(word: Str) -> Text {
  if word.is_empty() or unicode.trim(word) != word { "<{word}>" } else { word }
}

data Opened { inputs: List<Text>, output: Text, rows: List<OpenedRow> }
data OpenedRow { values: List<Text>, outcome: Text, has_note: Bool }

// `listed` has the values of each input on the sheet of those that are left out.
data Workbook { tables: List<Opened>, listed: Map<Text, List<Text>> }

fn open_sheets(chain: Chain, separator: csv.Separator) -> Workbook {
  var sheets = chain.sheets(separator), listed = Map<Text, List<Text>>()
  var titles: List<Text> = chain.tables.map(link => link.output.name)
  first = min(chain.exceptions.rows.size, 1)
  left_out = chain.original.inputs.filter(
    input => not chain.tables.any(link => link.inputs.any(column => column.name == input.name))
  )

  if not left_out.is_empty() { titles.insert(0, "inputs left out") }
  if first == 1 { titles.insert(0, "exceptions") }
  expect sheets.map(sheet => sheet.title)
    == List.filled_by(titles.size, at => "{at + 1} {titles[at]}")
  expect sheets.all(
    sheet => sheet.text.ends_with("\r\n") and not sheet.text.starts_with("\u{feff}")
  )

  if not left_out.is_empty() {
    lines = csv.rows(sheets.remove(first).text, separator)
    expect lines[0] == ["input", "value"] and lines.all(cells => cells.size == 2)
    expect lines[1..].map(cells => (cells[0], cells[1]))
      == left_out.flat_map(input => input.values.map(value => (input.name, value)))
    for cells in lines[1..] { listed.get_or_insert(cells[0], []).push(cells[1]) }
  }

  tables = if first == 0 { chain.tables } else { [chain.exceptions] + chain.tables }
  Workbook { tables: open_tables(sheets, tables, separator), listed }
}

// Checks that each sheet has exactly its table's cells, in order, and at most a column of notes.
fn open_tables(sheets: [Sheet], tables: [Table], separator: csv.Separator) -> List<Opened> {
  List.filled_by(sheets.size, at => {
    link = tables[at]
    lines = csv.rows(sheets[at].text, separator)
    header = lines[0]
    width = link.inputs.size
    rows = lines[1..].map(cells => OpenedRow {
      values: cells[..width],
      outcome: cells[width],
      has_note: cells.get(width + 1) is some(note) and not note.is_empty(),
    })

    expect header[..width] == link.inputs.map(column => column.name)
    expect header[width] == link.output.name and Set.of(header).size == header.size
    expect rows.map(row => (row.values, row.outcome)) == link.rows.into_list()
    expect lines.all(cells => cells.size == header.size)
    expect header.size == width + if rows.any(row => row.has_note) { 2 } else { 1 }
    Opened { inputs: header[..width], output: header[width], rows }
  })
}

// The first matching row that gives the outcome. Titles play no part, since the outcome may be
// called "exceptions" too.
fn trace_case(opened: Workbook, original: Table, values: [Text]) -> OpenedRow? {
  var known = Map<Text, Text>()
  for at, column in original.inputs { known[column.name] = values[at] }
  for input, listed in opened.listed {
    if not listed.has(known[input]) { return none }
  }

  for sheet in opened.tables {
    wanted = sheet.inputs.filter_map(name => known.get(name))
    row = sheet.rows.first_where(row => row.values == wanted) else continue
    if sheet.output == original.output.name { return row }
    known[sheet.output] = row.outcome
  }

  none
}

test "the sheets give every specified outcome, no guess without a note, and none for a new value" (
  seed: u64,
  limit: u8,
  other_separator: csv.Separator,
) {
  var rng = random.new(seed), words = copy awkward
  rng.shuffle(edit words)
  original = respell(planted.with_odd_cases(seed).original, words)
  var chain = split(original, max_exceptions: Int(limit) % 4)
  name_everything(edit chain, words)

  opened = open_sheets(chain, ',')
  expect open_sheets(chain, other_separator) == opened

  var guesses = Set<OpenedRow>()
  for values in model.all_cases(original) {
    reached = trace_case(opened, original, values)
    if original.rows.get(values) is some(outcome) {
      expect reached?.outcome == outcome
    } else if reached is some(row) {
      expect row.has_note and chain.answer(values) == :inferred(row.outcome)
      guesses.add(row)
    } else {
      expect chain.answer(values) == :unanswered
    }
  }

  expect opened.tables.sum(sheet => sheet.rows.count(row => row.has_note)) == guesses.size

  // No answer comes of a value that was never mentioned, even if another column has it.
  for values, _ in original.rows {
    for at, input in original.inputs {
      var foreign = copy values
      foreign[at] = words.first_where(word => not input.values.has(word)) else panic("few are used")
      expect trace_case(opened, original, foreign) is none
    }
  }
}

test "any text arrives as it is, as a name or a value" (
  input: Text,
  output: Text,
  rows: Map<Text, Text>,
  separator: csv.Separator,
) {
  if input == output { return }  // A table refuses a repeated name.

  var original = Table([input], output)
  for value, outcome in rows { original.add([value], outcome) }
  _ = open_sheets(split(original), separator)
}
