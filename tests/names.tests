// Which names a category and its values may be given.

import ../samples { weather }
import ../tablesplit { Chain, split }

fn unnamed_chain() -> Chain { split(weather(), min_saving: 10) }

test "a category can't be blank, padded or called after another sheet" {
  var chain = unnamed_chain()
  name = each("", " ", "day ", "exceptions", "Exceptions", "inputs left out")
  expect chain.name_category("category 1", name) fails _
  expect chain.report() == unnamed_chain().report()
}

test "a value can't be blank or padded" {
  var chain = unnamed_chain()
  chain.name_value("category 1", "#1", "low")
  before = chain.report()
  expect chain.name_value("category 1", "#2", each("", "low ", " low", "low\u{a0}")) fails _
  expect chain.report() == before
}

test "a name may have a space inside it, and a value may be called anything else" {
  var chain = unnamed_chain()
  name = each("very low", "exceptions", "inputs left out")
  chain.name_category("category 1", "weather exceptions")
  chain.name_value("weather exceptions", "#2", name)
  expect chain.sheets()[0].title == "1 weather exceptions"
  expect chain.tables[0].output.values.keys() == ["#1", name]
}
