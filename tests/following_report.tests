// Follows every case of a generated table through the report's text.

import ../tablesplit { split }
import ./helpers/model
import ./helpers/planted
import ./helpers/report_reader { check_report }

test "the printed tables give every answer, and mark just the rows that guess" (seed: u64) {
  made = planted.any_table(seed)
  check_report(split(made.original), made.specified)
}

test "naming every category and value changes no answer and no mark" (seed: u64) {
  check_naming(planted.any_table(seed), max_exceptions: 0)
}

test "a report with exceptions gives every answer, also after naming" (seed: u64, limit: u8) {
  check_naming(planted.with_odd_cases(seed), max_exceptions: Int(limit))
}

fn check_naming(made: planted.Planted, max_exceptions: Int) {
  before = split(made.original, max_exceptions: max_exceptions)
  var chain = copy before
  for at, link in before.tables[..before.tables.size - 1] {
    chain.name_category(link.output.name, "idea {at}")

    // Each label takes the name that the one before it has just given up.
    for id, label in link.output.values.keys() { chain.name_value("idea {at}", label, "#{id}") }
  }

  check_report(chain, made.specified)
  for values in model.all_cases(made.original) {
    expect chain.answer(values) == before.answer(values)
  }
}
