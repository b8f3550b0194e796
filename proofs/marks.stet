// Why a row that an unspecified case reaches is always marked.
//
// The cases that reach a row of the last table each get a different number, below the count that
// the code works out for that row. So if one of them is unspecified, fewer than that count are
// specified.

part of chain

// How many combinations of inputs give a column this value, by the first `count` tables.
spec fn Chain.ways(self, count: Int, name: Str, value: Str) -> Int {
  decreases (count, 0, 0)
  claim result >= 0

  if not (0 < count <= @tables.size) { return 1 }
  link = @tables[count - 1]
  if link.output.name != name { return @ways(count - 1, name, value) }
  @ways_by_rows(count - 1, link.rows.size, value)
}

// The same for table `at`'s output, counting just its first `row_count` rows.
spec fn Chain.ways_by_rows(self, at: Int, row_count: Int, value: Str) -> Int {
  decreases (at, 2, row_count)
  claim result >= 0

  if not (0 <= at < @tables.size and 0 < row_count <= @tables[at].rows.size) { return 0 }
  rows = @tables[at].rows
  earlier = @ways_by_rows(at, row_count - 1, value)
  if rows.value_at(row_count - 1) != value { return earlier }
  earlier + radix.product(@ways_by_column(at, rows.key_at(row_count - 1)))
}

// The ways to get each value of a row of table `at`.
spec fn Chain.ways_by_column(self, at: Int, key: [Text]) -> [Int] {
  decreases (at, 1, 0)
  claim every factor in result { factor >= 0 }

  if not (0 <= at < @tables.size) { return [] }
  inputs = @tables[at].inputs
  range_list(0, min(inputs.size, key.size)).map(i => @ways(at, inputs[i].name, key[i]))
}

// Which of its value's ways a case takes to a column.
spec fn Chain.way_taken(self, count: Int, values: [Text], name: Str) -> Int {
  decreases (count, 0)

  if not (0 < count <= @tables.size) { return 0 }
  link = @tables[count - 1]
  if link.output.name != name { return @way_taken(count - 1, values, name) }
  row = lookup.matching_row(link, @wanted(count - 1, values)) else return 0
  @ways_by_rows(count - 1, row, link.rows.value_at(row)) + radix.number(
    @ways_taken(count - 1, values),
    @ways_by_column(count - 1, link.rows.key_at(row)),
  )
}

spec fn Chain.ways_taken(self, at: Int, values: [Text]) -> [Int] {
  decreases (at, 1)

  if not (0 <= at < @tables.size) { return [] }
  @tables[at].inputs.map(column => @way_taken(at, values, column.name))
}

// A row's ways come before those of any later row with the same outcome.
proof fn rows_take_turns(linked: Chain, at: Int, row: Int, later: Int) {
  require 0 <= at < linked.tables.size, 0 <= row < later <= linked.tables[at].rows.size

  spec rows = linked.tables[at].rows
  claim linked.ways_by_rows(at, row, rows.value_at(row))
      + radix.product(linked.ways_by_column(at, rows.key_at(row)))
    <= linked.ways_by_rows(at, later, rows.value_at(row))

  decreases later

  if row + 1 < later { rows_take_turns(linked, at, row, later - 1) }
}

proof fn way_fits(linked: Chain, count: Int, values: [Text], name: Str) {
  require 0 <= count <= linked.tables.size
  claim if column_value(linked.tables, count, linked.original, values, name) is some(value) {
    0 <= linked.way_taken(count, values, name) < linked.ways(count, name, value)
  }

  decreases (count, 0)

  if count > 0 {
    link = linked.tables[count - 1]
    way_fits(linked, count - 1, values, name)
    if lookup.matching_row(link, linked.wanted(count - 1, values)) is some(row) {
      ways_fit(linked, count - 1, values, link.rows.key_at(row))
      radix.number_fits(
        linked.ways_taken(count - 1, values),
        linked.ways_by_column(count - 1, link.rows.key_at(row)),
      )
      rows_take_turns(linked, count - 1, row, link.rows.size)
    }
  }
}

proof fn ways_fit(linked: Chain, at: Int, values: [Text], key: [Text]) {
  require 0 <= at < linked.tables.size, lookup.is_match(key, linked.wanted(at, values))
  claim radix.are_digits(linked.ways_taken(at, values), linked.ways_by_column(at, key))
  decreases (at, 1)

  prove every i, column in linked.tables[at].inputs {
    0 <= linked.way_taken(at, values, column.name) < linked.ways(at, column.name, key[i])
  } by {
    way_fits(linked, at, values, column.name)
  }
}

// Whether two cases give a column the same value, in the same way.
spec fn Chain.agree_on(self, count: Int, a: [Text], b: [Text], name: Str) -> Bool {
  column_value(@tables, count, @original, a, name)
      == column_value(@tables, count, @original, b, name)
    and @way_taken(count, a, name) == @way_taken(count, b, name)
}

spec fn Chain.agree_in(self, at: Int, a: [Text], b: [Text]) -> Bool {
  0 <= at < @tables.size and every column in @tables[at].inputs { @agree_on(at, a, b, column.name) }
}

proof fn same_row_same_number(linked: Chain, at: Int, a: [Text], b: [Text], key: [Text]) {
  require 0 <= at < linked.tables.size,
    lookup.is_match(key, linked.wanted(at, a)),
    lookup.is_match(key, linked.wanted(at, b)),
    radix.number(linked.ways_taken(at, a), linked.ways_by_column(at, key))
      == radix.number(linked.ways_taken(at, b), linked.ways_by_column(at, key))
  claim linked.agree_in(at, a, b)

  ways_fit(linked, at, a, key)
  radix.number_is_unique(
    linked.ways_taken(at, a),
    linked.ways_taken(at, b),
    linked.ways_by_column(at, key),
  )
}

// Cases that agree on a table's output agree on its inputs.
proof fn agreement_descends(linked: Chain, at: Int, a: [Text], b: [Text]) {
  require 0 <= at < linked.tables.size,
    linked.agree_on(at + 1, a, b, linked.tables[at].output.name),
    column_value(linked.tables, at + 1, linked.original, a, linked.tables[at].output.name)
      is not none
  claim linked.agree_in(at, a, b)

  link = linked.tables[at]
  row = lookup.matching_row(link, linked.wanted(at, a)) else 0
  other = lookup.matching_row(link, linked.wanted(at, b)) else 0
  prove lookup.matching_row(link, linked.wanted(at, a)) == row
    and lookup.matching_row(link, linked.wanted(at, b)) == other
  ways_fit(linked, at, a, link.rows.key_at(row))
  ways_fit(linked, at, b, link.rows.key_at(other))
  radix.number_fits(linked.ways_taken(at, a), linked.ways_by_column(at, link.rows.key_at(row)))
  radix.number_fits(linked.ways_taken(at, b), linked.ways_by_column(at, link.rows.key_at(other)))
  if row < other { rows_take_turns(linked, at, row, other) }
  if other < row { rows_take_turns(linked, at, other, row) }
  prove row == other
  same_row_same_number(linked, at, a, b, link.rows.key_at(row))
}

// Tables that don't give a column make no difference to it.
proof fn agreement_skips(linked: Chain, from: Int, to: Int, a: [Text], b: [Text], name: Str) {
  require 0 <= from <= to <= linked.tables.size,
    linked.agree_on(to, a, b, name),
    every at in from..to { linked.tables[at].output.name != name }
  claim linked.agree_on(from, a, b, name)
  decreases to

  if from < to { agreement_skips(linked, from, to - 1, a, b, name) }
}

proof fn is_read_later(linked: Chain, at: Int, reader: Int) {
  require 0 <= at < linked.tables.size,
    0 <= reader < linked.tables.size,
    linked.tables[reader].reads(linked.tables[at].output.name)
  claim at < reader
}

// Every category is read, so agreement in the last table spreads to them all.
proof fn agreement_spreads(linked: Chain, at: Int, a: [Text], b: [Text]) {
  require 0 <= at < linked.tables.size,
    lookup.is_answered(linked.tables, linked.original, a),
    linked.agree_in(linked.tables.size - 1, a, b)
  claim linked.agree_in(at, a, b)
  decreases linked.tables.size - at

  if at < linked.tables.size - 1 {
    name = linked.tables[at].output.name
    prove linked.tables.any(link => link.reads(name))
    reader = linked.tables.find_where(link => link.reads(name)) else 0
    is_read_later(linked, at, reader)
    agreement_spreads(linked, reader, a, b)
    agreement_skips(linked, at + 1, reader, a, b, name)
    agreement_descends(linked, at, a, b)
  }
}

// An input that a table reads is told by the ways, and any other is a digit of its own.
spec fn Chain.left_out_sizes(self) -> [Int] {
  @original.inputs.map(column => if @is_left_out(column) { column.values.size } else { 1 })
}

spec fn Chain.left_out_digits(self, values: [Text]) -> [Int] {
  range_list(0, min(@original.inputs.size, values.size)).map(at => {
    column = @original.inputs[at]
    if @is_left_out(column) { column.values.position(values[at]) else 0 } else { 0 }
  })
}

spec fn Chain.case_count(self, key: [Text]) -> Int {
  radix.product(@ways_by_column(@tables.size - 1, key)) * radix.product(@left_out_sizes())
}

spec fn Chain.case_number(self, key: [Text], values: [Text]) -> Int {
  last = @tables.size - 1
  radix.number(@ways_taken(last, values), @ways_by_column(last, key)) * radix.product(
    @left_out_sizes()
  ) + radix.number(@left_out_digits(values), @left_out_sizes())
}

spec fn Chain.is_case_of(self, key: [Text], values: [Text]) -> Bool {
  is_case(@original.inputs, values)
    and lookup.is_answered(@tables, @original, values)
    and @reaches(values, key)
}

proof fn case_number_fits(linked: Chain, key: [Text], values: [Text]) {
  require linked.is_case_of(key, values)
  claim 0 <= linked.case_number(key, values) < linked.case_count(key)
  claim radix.are_digits(linked.left_out_digits(values), linked.left_out_sizes())

  last = linked.tables.size - 1
  ways_fit(linked, last, values, key)
  radix.number_fits(linked.left_out_digits(values), linked.left_out_sizes())
}

proof fn read_input_agrees(linked: Chain, input: Int, a: [Text], b: [Text]) {
  require 0 <= input < linked.original.inputs.size,
    not linked.is_left_out(linked.original.inputs[input]),
    lookup.is_answered(linked.tables, linked.original, a),
    linked.agree_in(linked.tables.size - 1, a, b)
  claim a.get(input) == b.get(input)

  name = linked.original.inputs[input].name
  reader = linked.tables.find_where(link => link.has_column(name)) else 0
  agreement_spreads(linked, reader, a, b)
  agreement_skips(linked, 0, reader, a, b, name)
}

proof fn case_number_is_unique(linked: Chain, key: [Text], a: [Text], b: [Text]) {
  require linked.is_case_of(key, a),
    linked.is_case_of(key, b),
    linked.case_number(key, a) == linked.case_number(key, b)
  claim a == b

  last = linked.tables.size - 1
  sizes = linked.left_out_sizes()
  case_number_fits(linked, key, a)
  case_number_fits(linked, key, b)
  radix.number_fits(linked.left_out_digits(a), sizes)
  radix.number_fits(linked.left_out_digits(b), sizes)
  radix.pair_is_unique(
    radix.number(linked.ways_taken(last, a), linked.ways_by_column(last, key)),
    radix.number(linked.left_out_digits(a), sizes),
    radix.number(linked.ways_taken(last, b), linked.ways_by_column(last, key)),
    radix.number(linked.left_out_digits(b), sizes),
    radix.product(sizes),
  )
  radix.number_is_unique(linked.left_out_digits(a), linked.left_out_digits(b), sizes)
  same_row_same_number(linked, last, a, b, key)
  prove every at, column in linked.original.inputs { a[at] == b[at] } by {
    prove linked.left_out_digits(a)[at] == linked.left_out_digits(b)[at]
    if not linked.is_left_out(column) { read_input_agrees(linked, at, a, b) }
  }
}

// The specified cases that reach a row, among the first `count`.
spec fn Chain.specified_cases(self, key: [Text], count: Int) -> [List<Text>] {
  claim result.size <= max(count, 0)

  if not (0 < count <= @original.rows.size) { return [] }
  values = @original.rows.key_at(count - 1)
  if lookup.is_answered(@tables, @original, values) and @reaches(values, key) {
    @specified_cases(key, count - 1) + [values]
  } else {
    @specified_cases(key, count - 1)
  }
}

proof fn specified_cases_differ(linked: Chain, key: [Text], count: Int) {
  require 0 <= count <= linked.original.rows.size
  claim every values in linked.specified_cases(key, count) {
    linked.is_case_of(key, values)
      and any at in 0..count { linked.original.rows.key_at(at) == values }
  }

  claim linked.specified_cases(key, count).all_distinct(values => values)
  decreases count

  if count > 0 { specified_cases_differ(linked, key, count - 1) }
}

proof fn a_guess_leaves_a_gap(linked: Chain, key: [Text], values: List<Text>) {
  require linked.is_case_of(key, values), not linked.original.rows.has(values)
  claim linked.specified_cases(key, linked.original.rows.size).size < linked.case_count(key)

  specified_cases_differ(linked, key, linked.original.rows.size)
  cases = linked.specified_cases(key, linked.original.rows.size) + [values]
  prove every case in cases { 0 <= linked.case_number(key, case) < linked.case_count(key) } by {
    case_number_fits(linked, key, case)
  }

  prove every i in 0..cases.size {
    every j in 0..i {
      linked.case_number(key, cases[i]) != linked.case_number(key, cases[j])
    }
  } by {
    if linked.case_number(key, cases[i]) == linked.case_number(key, cases[j]) {
      case_number_is_unique(linked, key, cases[i], cases[j])
    }
  }

  pigeonhole_in_range(cases, case => linked.case_number(key, case), 0, linked.case_count(key))
}

// So a set that has every row with a gap has the row of every inferred answer.
proof fn gaps_cover_every_guess(linked: Chain, inferring: Set<List<Text>>) {
  spec last = linked.tables[linked.tables.size - 1]

  require every at in 0..last.rows.size {
    inferring.has(last.rows.key_at(at)) or not linked.has_gap(last.rows.key_at(at))
  }

  claim every values: List<Text> {
    if is_case(linked.original.inputs, values)
        and not linked.original.rows.has(values)
        and outcome_for(linked.tables, linked.original, values) is not none {
      any key in inferring { linked.reaches(values, key) }
    }
  } by {
    row = lookup.matching_row(last, linked.wanted(linked.tables.size - 1, values)) else 0
    prove lookup.matching_row(last, linked.wanted(linked.tables.size - 1, values)) == row
    a_guess_leaves_a_gap(linked, last.rows.key_at(row), values)
    prove inferring.has(last.rows.key_at(row))
  }
}

// Whether a count that stops at the largest Int is no less than the exact one.
spec fn covers(count: Int, exact: Int) -> Bool {
  0 <= exact and min(exact, Int.max_value()) <= count
}

// Whether the counts cover the ways to each value, by the first `count` tables.
spec fn CaseCounts.cover(self, linked: Chain, count: Int) -> Bool {
  every name: Text {
    every value: Text {
      covers(@by_value.get((name, value)) else 1, linked.ways(count, name, value))
    }
  }
}

proof fn product_is_covered(a: Int, b: Int, exact_a: Int, exact_b: Int) {
  require covers(a, exact_a), covers(b, exact_b)
  claim covers(min(a * b, Int.max_value()), exact_a * exact_b)
}

spec fn Chain.has_gap(self, key: [Text]) -> Bool {
  @specified_cases(key, @original.rows.size).size < @case_count(key)
}

spec fn CaseCounts.same_but_for(self, other: CaseCounts, changed: Str) -> Bool {
  every name: Text {
    every value: Text {
      name == changed or @by_value.get((name, value)) == other.by_value.get((name, value))
    }
  }
}

spec fn CaseCounts.factors(self, link: Table, key: [Text]) -> [Int] {
  range_list(0, min(link.inputs.size, key.size))
    .map(at => @by_value.get((link.inputs[at].name, key[at])) else 1)
}

proof fn products_are_covered(counts: [Int], exact: [Int]) {
  require counts.size == exact.size, every at, count in counts { covers(count, exact[at]) }
  claim covers(radix.product(counts), radix.product(exact))
  decreases counts.size

  if counts.size > 0 {
    last = counts.size - 1
    products_are_covered(counts[..last], exact[..last])
  }
}

proof fn row_is_covered(
  linked: Chain,
  at: Int,
  counts: CaseCounts,
  before: CaseCounts,
  key: [Text],
) {
  require 0 <= at < linked.tables.size,
    before.cover(linked, at),
    counts.same_but_for(before, linked.tables[at].output.name)
  claim covers(
    radix.product(counts.factors(linked.tables[at], key)),
    radix.product(linked.ways_by_column(at, key)),
  )

  products_are_covered(counts.factors(linked.tables[at], key), linked.ways_by_column(at, key))
}

proof fn last_row_is_covered(linked: Chain, counts: CaseCounts, key: [Text]) {
  require counts.cover(linked, linked.tables.size)

  spec last = linked.tables.size - 1
  claim covers(
    radix.product(counts.factors(linked.tables[last], key)),
    radix.product(linked.ways_by_column(last, key)),
  )

  products_are_covered(counts.factors(linked.tables[last], key), linked.ways_by_column(last, key))
}
