// Works out which rows of the last table give inferred answers. The report marks those, and the
// sheets put a note on them.
//
// A row gives one if more cases reach it than were specified. proofs/marks.stet says why.

part of chain

const inferred_note =
  "This row also answers cases that were unspecified. Those answers are inferred."

// The keys of the last table's rows that answer at least one unspecified case. Each of those rows
// answers a specified case too, so ask `answer` about any one case.
pub fn Chain.inferring_rows(self) -> Set<List<Text>> {
  claim every key in result { @tables[@tables.size - 1].rows.has(key) }

  // No inferred answer comes from a row that's left out.
  claim every values: List<Text> {
    if is_case(@original.inputs, values)
        and not @original.rows.has(values)
        and outcome_for(@tables, @original, values) is not none {
      any key in result { @reaches(values, key) }
    }
  }

  last = @tables[@tables.size - 1]
  specified = @count_specified()
  counts = @count_ways()
  left_out_cases = @count_left_out_cases()
  var inferring = Set<List<Text>>()
  for row in 0..last.rows.size {
    invariant every at in 0..row {
      inferring.has(last.rows.key_at(at)) or not @has_gap(last.rows.key_at(at))
    }

    key = last.rows.key_at(row)
    ways = counts.reaching(last, key)
    proof last_row_is_covered(self, counts, key)
    proof product_is_covered(
      ways,
      left_out_cases,
      radix.product(@ways_by_column(@tables.size - 1, key)),
      radix.product(@left_out_sizes()),
    )
    if ways.saturating_mul(left_out_cases) > (specified.get(key) else 0) { inferring.add(key) }
  }

  proof gaps_cover_every_guess(self, inferring)
  inferring
}

// Whether a case leads to the last table's row that has this key.
spec fn Chain.reaches(self, values: [Text], key: [Text]) -> Bool {
  lookup.is_match(key, @wanted(@tables.size - 1, values))
}

// The values that a case gives the inputs of table `at`.
spec fn Chain.wanted(self, at: Int, values: [Text]) -> [Text?] {
  link = @tables.get(at) else return []
  link.inputs.map(column => column_value(@tables, at, @original, values, column.name))
}

// How many specified cases reach each row of the last table. That includes the exceptions, which
// would otherwise look like gaps.
fn Chain.count_specified(self) -> Map<List<Text>, Int> {
  claim every key: List<Text> {
    (result.get(key) else 0) == @specified_cases(key, @original.rows.size).size
  }

  last = @tables[@tables.size - 1]
  var specified = Map<List<Text>, Int>()
  for case in 0..@original.rows.size {
    invariant every key: List<Text> {
      (specified.get(key) else 0) == @specified_cases(key, case).size
    }

    values = @original.rows.key_at(case)
    known = look_up(@tables, @original, values) else continue  // An exception may reach no row.
    reached: List<Text> = last.inputs.map(column => known[column.name])
    prove @reaches(values, reached)
    prove every key: List<Text> { @reaches(values, key) == (key == reached) }
    specified.increment(reached)
  }

  specified
}

// How many combinations there are of the inputs that are left out.
fn Chain.count_left_out_cases(self) -> Int {
  claim covers(result, radix.product(@left_out_sizes()))

  var count = 1
  for column in @original.inputs {
    if @is_left_out(column) { count = count.saturating_mul(column.values.size) }
  }

  count
}

// How many combinations of inputs lead to each value of each category. A count stops at the largest
// Int, since that's already more cases than a table can specify.
type CaseCounts { by_value: Map<(Text, Text), Int> = Map() }
  claim every _, count in @by_value { count >= 0 }

// There can be too many cases to list, so they're only counted.
fn Chain.count_ways(self) -> CaseCounts {
  claim result.cover(self, @tables.size)

  var counts = CaseCounts {}
  for at, link in @tables {
    invariant counts.cover(self, at)

    spec before = counts
    for row in 0..link.rows.size {
      invariant counts.same_but_for(before, link.output.name)
      invariant every value: Text {
        covers(counts.by_value.get((link.output.name, value)) else 0, @ways_by_rows(at, row, value))
      }

      proof row_is_covered(self, at, counts, before, link.rows.key_at(row))
      counts.add_row(link, link.rows.key_at(row), link.rows.value_at(row))
    }
  }

  counts
}

fn CaseCounts.add_row(edit self, link: Table, values: [Text], outcome: Str) {
  added = @reaching(link, values)
  edit count = @by_value.get_or_insert((link.output.name, outcome), 0)
  count = count.saturating_add(added)
}

// The counts multiply because no two columns of a table depend on the same input, as Chain claims.
fn CaseCounts.reaching(self, link: Table, values: [Text]) -> Int {
  claim covers(result, radix.product(@factors(link, values)))

  var count = 1
  for at, column in link.inputs {
    invariant at <= values.size and covers(count, radix.product(@factors(link, values)[..at]))

    ways = @by_value.get((column.name, values[at])) else 1
    count = count.saturating_mul(ways)
  }

  count
}
