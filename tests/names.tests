// Which names a category and its values may be given.

import ./helpers/samples { weather }
import ../tablesplit { Chain, read_csv, split }

fn unnamed_chain() -> Chain { split(weather(), min_saving: 10) }

test "a category can't be blank, padded or called after another sheet" {
  var chain = unnamed_chain()
  expect chain.name_category("category 1", "") fails :empty
  for name in [" ", "day "] {
    expect chain.name_category("category 1", name) fails :padded(name)
  }

  for name in ["exceptions", "Exceptions", "inputs left out"] {
    expect chain.name_category("category 1", name) fails :reserved(name)
  }

  expect chain.report() == unnamed_chain().report()
}

test "a value can't be blank or padded" {
  var chain = unnamed_chain()
  chain.name_value("category 1", "#1", "low")
  before = chain.report()
  name = each("low ", " low", "low\u{a0}")
  expect chain.name_value("category 1", "#2", "") fails :empty
  expect chain.name_value("category 1", "#2", name) fails :padded(name)
  expect chain.report() == before
}

test "a name may have a space inside it, and a value may be called anything else" {
  var chain = unnamed_chain()
  name = each("very low", "exceptions", "inputs left out")
  chain.name_category("category 1", "weather exceptions")
  chain.name_value("weather exceptions", "#2", name)
  expect chain.sheets()[0].title == "1 weather exceptions"
  expect chain.tables[0].output.values.keys() == ["#1", name]
}

// White space of several kinds, characters that only resemble it, and words.
const pieces: List<Text> = [
  " ",
  "\t",
  "\n",
  "\u{85}",
  "\u{a0}",
  "\u{2003}",
  "\u{3000}",
  "\u{200b}",
  "\u{feff}",
  "é",
  "x",
  "exceptions",
  "EXCEPTIONS",
  "inputs left out",
  "Inputs Left OUT",
]

type Piece = Int where 0 <= it < 15
type Spelling = List<Piece> where it.size <= 3

// Whether reading CSV takes it as a value, and leaves it as it is.
fn survives_reading(name: Str) -> Bool {
  found = read_csv("input,outcome\n\"{name}\",yes\n") catch _ { return false }
  found.inputs[0].values.has(name)
}

test "a name is refused just if reading CSV would alter it, or its sheet would pass for another" (
  spelling: Spelling,
) {
  name = spelling.map(piece => pieces[piece]).join("")
  titles =
    split(weather(), min_saving: 10, max_exceptions: 3).sheets()[..2].map(sheet => sheet.title)
  is_title = titles.any(title => title[2..].equals_no_case_ascii(name))

  var chain = unnamed_chain()
  if survives_reading(name) and not is_title {
    chain.name_category("category 1", name)
    expect chain.tables[0].output.name == name
  } else {
    expect chain.name_category("category 1", name) fails _
    expect chain == unnamed_chain()
  }

  chain = unnamed_chain()
  if survives_reading(name) {
    chain.name_value("category 1", "#1", name)
    expect chain.tables[0].output.values.keys() == [name, "#2"]
  } else {
    expect chain.name_value("category 1", "#1", name) fails _
    expect chain == unnamed_chain()
  }
}
