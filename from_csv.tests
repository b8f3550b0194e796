import ./tests/helpers/samples { table_of }

test "the last column is the outcome, and a blank one leaves the case unspecified" {
  var expected = table_of(["sky day plan", "sun Sunday walk", "rain Sunday read"])
  expected.mention(["snow", "Monday"])
  expect read_csv("sky,day,plan\nsun,Sunday,walk\nrain,Sunday,read\nsnow,Monday,\n", ',')
    == expected
}

test "a spreadsheet's export is read, despite its mark, padding and empty rows" {
  text = "\u{feff}sky; plan\r\n\"sun\";walk \r\n;\r\n\r\n sun;walk\r\nsun; \r\n"
  expect read_csv(text, ';') == table_of(["sky plan", "sun walk"])
}

test "an empty row above the header is skipped too" {
  empty = each(",", " ", "\"\"")
  expect read_csv("{empty}\nsky,plan\nsun,walk", ',') == table_of(["sky plan", "sun walk"])
  expect read_csv(empty, ',') fails CsvError { line: 1, problem: :no_header }
}

fn complaint(text: Str) -> Text {
  _ = read_csv(text, ',') catch error { return "{error}" }
  "none"
}

test "a problem is reported with its line" {
  expect complaint("") == "line 1: there is no header"
  expect complaint("sky,sky") == `line 1: there is already a column called "sky"`
  expect complaint("sky,plan\n\nsun") == "line 3: expected 2 values, but got 1"
  expect complaint("sky,plan\nsun,walk,") == "line 2: expected 2 values, but got 3"
  expect complaint("sky,plan\n,walk") == `line 2: the input "sky" is blank`
  expect complaint("sky,plan\nsun,walk\nsun,read")
    == `line 3: the case (sun) has two outcomes, "walk" and "read"`
  expect read_csv("sky,plan\nsun,\"walk", ',') fails CsvError {
    line: 2,
    problem: :syntax(:unclosed_quote),
  }
}

test "a column with no name is refused, and not taken for the outcome or an input" {
  expect complaint("sky,plan,\nsun,walk,\nrain,read,") == "line 1: column 3 has no name"
  expect complaint("\n,sky,plan\n1,sun,walk\n2,sun,read") == "line 2: column 1 has no name"
}

test "a no-break space is padding, like any other space" {
  expect complaint("sky,plan\nsun,walk\nsun\u{a0},read")
    == `line 3: the case (sun) has two outcomes, "walk" and "read"`
  expect read_csv("sky,plan\nsun,\u{a0}", ',').rows.is_empty()
}

test "the separator isn't guessed" {
  expect complaint("age;plan\nyoung;a\nold;b")
    == `line 3: the case () has two outcomes, "young;a" and "old;b"`
}

test "no text makes the reader panic" (text: Text) { _ = complaint(text) }
