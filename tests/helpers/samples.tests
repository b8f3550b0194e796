// Ways to make a table, and the tables that several files of tests use.

import ../../decision_table { Table }

// Makes a table from lines of words. The first line is the header, and the last word on a line is
// the output.
pub fn table_of(lines: [Text]) -> Table {
  header = words_of(lines[0])
  last = header.size - 1
  var made = Table(header[..last], header[last])
  for line in lines[1..] {
    words = words_of(line)
    made.add(words[..last], words[last])
  }

  made
}

pub fn words_of(line: Str) -> List<Text> {
  var words = List<Text>()
  for word in line.words() { words.push(word) }
  words
}

// Every way to pick one value from each list.
pub fn every_case(choices: [List<Text>]) -> List<List<Text>> {
  var cases: List<List<Text>> = [[]]
  for values in choices {
    var longer = List<List<Text>>()
    for start in cases {
      for value in values { longer.push(start + [value]) }
    }

    cases = longer
  }

  cases
}

// Has every case of these inputs, each of which is 0, 1 or 2, unless `rule` returns none for it.
pub fn table_by(names: [Text], rule: fn([Int]) -> Int?) -> Table {
  var made = Table(names, "outcome")
  for values in every_case(List.filled(names.size, words_of("0 1 2"))) {
    if rule(values.map(value => Int(value[0]) - '0')) is some(outcome) {
      made.add(values, "{outcome}")
    } else {
      made.mention(values)
    }
  }

  made
}

// Describes a table's header, as in "a, b -> outcome".
pub fn heading(link: Table) -> Text {
  "{link.inputs.map(column => column.name).join(", ")} -> {link.output.name}"
}

// A fixed sequence of numbers that look random: Park and Miller's generator, from 1. Tests expect
// exact results of the tables that are drawn from it, and any language can draw the same tables.
pub data Draws { last: Int = 1 }

pub fn Draws.next(edit self) -> Int {
  @last = @last * 48271 % 2147483647
  @last
}

// The names "i0", "i1" and so on.
pub fn numbered_inputs(count: Int) -> List<Text> { List.filled_by(count, at => "i{at}") }

// This is README.md's table of plans, with or without its gap.
pub fn weather(has_snowy_sundays: Bool = true) -> Table {
  var plans = Table(["sky", "wind", "day"], "plan")
  for values in every_case(["sun rain snow", "calm gale"].map(words_of)) {
    is_fine = values == ["sun", "calm"]
    plans.add(values + ["Friday"], if is_fine { "cycle" } else { "bus" })
    plans.add(values + ["Saturday"], if is_fine { "hike" } else { "shop" })
    if values[0] == "snow" and not has_snowy_sundays { continue }
    plans.add(values + ["Sunday"], if is_fine { "swim" } else { "read" })
  }

  plans
}

// Has all 27 cases of three inputs. One is referred, and the others are accepted.
pub fn referrals() -> Table {
  var made = Table(["a", "b", "c"], "verdict")
  for values in every_case(List.filled(3, words_of("1 2 3"))) {
    made.add(values, if values == ["3", "3", "3"] { "refer" } else { "accept" })
  }

  made
}
