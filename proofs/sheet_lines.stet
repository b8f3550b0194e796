// Why the sheets show what they claim to: their lines do before they're written, and CSV reads back
// as the lines that it was written from.

part of chain

spec fn has_lines(found: [List<List<u8>>], lines: [List<Text>]) -> Bool {
  found.size == lines.size and every at, line in lines {
    found[at].size == line.size and every column, cell in line { found[at][column] == cell.bytes }
  }
}

// These two say what `lists_left_out` does, of the lines before they're written.
spec fn Chain.has_all_left_out(self, lines: [List<Text>]) -> Bool {
  every input in @original.inputs {
    @reads(input) or every value in input.values {
      any line in 1..lines.size { is_line(lines[line], input, value) }
    }
  }
}

spec fn Chain.has_only_left_out(self, lines: [List<Text>]) -> Bool {
  every line in 1..lines.size {
    any input in @original.inputs {
      not @reads(input) and any value in input.values { is_line(lines[line], input, value) }
    }
  }
}

spec fn is_line(line: [Text], input: Column, value: Str) -> Bool {
  line.size == 2 and line[0] == input.name and line[1] == value
}

// Whether each of the first `count` rows has a cell for a note, and has the note if it's inferring.
spec fn has_notes_before(
  count: Int,
  lines: [List<Text>],
  last: Table,
  inferring: Set<List<Text>>,
) -> Bool {
  0 <= count <= last.rows.size and count < lines.size and every row in 0..count {
    lines[row + 1].size == last.inputs.size + 2
      and if inferring.has(last.rows.key_at(row)) {
        lines[row + 1][last.inputs.size + 1] == inferred_note
      }
  }
}

// `inferring_rows` claims that every guess comes from one of its rows, so notes on those suffice.
proof fn marked_rows_have_notes(chain: Chain, inferring: Set<List<Text>>, found: [List<List<u8>>]) {
  spec last = chain.tables[chain.tables.size - 1]

  require every values: List<Text> {
    if is_case(chain.original.inputs, values)
        and not chain.original.rows.has(values)
        and outcome_for(chain.tables, chain.original, values) is not none {
      any key in inferring { chain.reaches(values, key) }
    }
  }

  require every key in inferring { last.rows.has(key) }
  require every row in 0..last.rows.size {
    if inferring.has(last.rows.key_at(row)) { has_note(found, last, row) }
  }

  claim chain.notes_every_guess(found)
}
