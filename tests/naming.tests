// Naming a category and its values: what it changes, what it refuses, and that it keeps answers.

import ../tablesplit { Chain, NameError, read_csv, split }
import ./helpers/model
import ./helpers/outings { chained_odd_outings, chained_outings }
import ./helpers/planted
import ./helpers/recipes { Recipe, recipe_cases, specified_cases, table_from }
import ./helpers/report_reader { check_report }
import ./helpers/samples { heading, table_of, weather }

test "a category and its values are renamed in both tables" {
  var chain = chained_outings()
  chain.name_category("weather", "outlook")
  chain.name_value("outlook", "dry", "noon")  // Another column has this value too.
  chain.name_value("outlook", "noon", "fine")
  expect chain.tables[0] == table_of(["sky outlook", "sun fine", "rain wet", "snow wet"])
  expect heading(chain.tables[1]) == "outlook, time -> plan"
  expect chain.tables[1].inputs[0].values.keys() == ["fine", "wet"]
  expect chain.tables[1].rows.key_at(1) == ["fine", "noon"]
}

test "a name that is in use is refused, even by an input that no table reads" {
  var chain = chained_outings()
  name = each("sky", "wind", "time", "plan")
  expect chain.name_category("weather", name) fails :taken(name)
  expect chain.name_value("weather", "dry", "wet") fails :taken("wet")
  expect chain == chained_outings()
}

test "only a category can be named" {
  var chain = chained_outings()
  name = each("sky", "plan", "season")
  expect chain.name_category(name, "other") fails :no_category(name)
  expect chain.name_value(name, "walk", "other") fails :no_category(name)
  expect chain.name_value("weather", "damp", "other") fails :no_label("weather", "damp")
}

test "a refusal's message names what was wrong" {
  expect "{NameError.no_category("sky")}" == `there is no category called "sky"`
  expect "{NameError.no_label("weather", "damp")}" == `the category "weather" has no value "damp"`
  expect "{NameError.taken("wet")}" == `the name "wet" is already in use`
  expect "{NameError.empty}" == "a name can't be empty"
  expect "{NameError.padded("low ")}" == `the name "low " begins or ends with white space`
  expect "{NameError.reserved("Exceptions")}"
    == `a category can't be called "Exceptions", since that's another sheet's title`
}

test "keeping a name is allowed" {
  var chain = chained_outings()
  chain.name_category("weather", "weather")
  chain.name_value("weather", "dry", "dry")
  expect chain == chained_outings()
}

test "naming leaves the exceptions as they are" {
  var chain = chained_odd_outings()
  chain.name_category("weather", "outlook")
  chain.name_value("outlook", "wet", "fog")  // An exception has this value too.
  expect chain.exceptions == chained_odd_outings().exceptions
  expect chain.answer(["fog", "calm", "dawn"]) == :specified("sleep")
  expect chain.answer(["fog", "calm", "noon"]) == :unanswered
}

fn unnamed_chain() -> Chain { split(weather(), min_saving: 10) }

test "a category can't be blank, padded or called after another sheet" {
  var chain = unnamed_chain()
  expect chain.name_category("category 1", "") fails :empty
  for name in [" ", "day "] {
    expect chain.name_category("category 1", name) fails :padded(name)
  }

  for name in ["exceptions", "Exceptions", "inputs left out"] {
    expect chain.name_category("category 1", name) fails :reserved(name)
  }

  expect chain.report() == unnamed_chain().report()
}

test "a value can't be blank or padded" {
  var chain = unnamed_chain()
  chain.name_value("category 1", "#1", "low")
  before = chain.report()
  name = each("low ", " low", "low\u{a0}")
  expect chain.name_value("category 1", "#2", "") fails :empty
  expect chain.name_value("category 1", "#2", name) fails :padded(name)
  expect chain.report() == before
}

test "a name may have a space inside it, and a value may be called anything else" {
  var chain = unnamed_chain()
  name = each("very low", "exceptions", "inputs left out")
  chain.name_category("category 1", "weather exceptions")
  chain.name_value("weather exceptions", "#2", name)
  expect chain.sheets()[0].title == "1 weather exceptions"
  expect chain.tables[0].output.values.keys() == ["#1", name]
}

// White space of several kinds, characters that only resemble it, and words.
const pieces: List<Text> = [
  " ",
  "\t",
  "\n",
  "\u{85}",
  "\u{a0}",
  "\u{2003}",
  "\u{3000}",
  "\u{200b}",
  "\u{feff}",
  "é",
  "x",
  "exceptions",
  "EXCEPTIONS",
  "inputs left out",
  "Inputs Left OUT",
]

type Piece = Int where 0 <= it < 15
type Spelling = List<Piece> where it.size <= 3

// Whether reading CSV takes it as a value, and leaves it as it is.
fn survives_reading(name: Str) -> Bool {
  found = read_csv("input,outcome\n\"{name}\",yes\n") catch _ { return false }
  found.inputs[0].values.has(name)
}

test "a name is refused just if reading CSV would alter it, or its sheet would pass for another" (
  spelling: Spelling,
) {
  name = spelling.map(piece => pieces[piece]).join("")
  titles =
    split(weather(), min_saving: 10, max_exceptions: 3).sheets()[..2].map(sheet => sheet.title)
  is_title = titles.any(title => title[2..].equals_no_case_ascii(name))

  var chain = unnamed_chain()
  if survives_reading(name) and not is_title {
    chain.name_category("category 1", name)
    expect chain.tables[0].output.name == name
  } else {
    expect chain.name_category("category 1", name) fails _
    expect chain == unnamed_chain()
  }

  chain = unnamed_chain()
  if survives_reading(name) {
    chain.name_value("category 1", "#1", name)
    expect chain.tables[0].output.values.keys() == [name, "#2"]
  } else {
    expect chain.name_value("category 1", "#1", name) fails _
    expect chain == unnamed_chain()
  }
}

// These collide with each other, and with the original's columns and values.
const new_names: List<Text> = ["category 1", "category 2", "#1", "#2", "a", "outcome", "0", "risk"]

type Pick = Int where 0 <= it < 2
type Name = Int where 0 <= it < 8
type Naming = category(Pick, Name) | value(Pick, Pick, Name)

test "naming never changes an answer" (recipe: Recipe, namings: [Naming; 12]) {
  before = split(table_from(specified_cases(recipe)))
  var chain = copy before
  for naming in namings {
    match naming {
      :category(from, to) => chain.name_category(new_names[from], new_names[to]) catch _ {}
      :value(at, from, to) => chain.name_value(
        new_names[at],
        new_names[2 + from],
        new_names[to],
      ) catch _ {}
    }
  }

  for values in recipe_cases() { expect chain.answer(values) == before.answer(values) }
}

test "naming every category and value changes no answer and no mark" (seed: u64) {
  check_naming(planted.any_table(seed), max_exceptions: 0)
}

test "a report with exceptions gives every answer, also after naming" (seed: u64, limit: u8) {
  check_naming(planted.with_odd_cases(seed), max_exceptions: Int(limit))
}

fn check_naming(made: planted.Planted, max_exceptions: Int) {
  before = split(made.original, max_exceptions: max_exceptions)
  var chain = copy before
  for at, link in before.tables[..before.tables.size - 1] {
    chain.name_category(link.output.name, "idea {at}")

    // Each label takes the name that the one before it has just given up.
    for id, label in link.output.values.keys() { chain.name_value("idea {at}", label, "#{id}") }
  }

  check_report(chain, made.specified)
  for values in model.all_cases(made.original) {
    expect chain.answer(values) == before.answer(values)
  }
}
