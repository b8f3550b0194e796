// In a chart, each line has a combination's letter, a space, and its outcome in each context, where
// a dot is unspecified. Returns each combination's category, and how many cases are outvoted.
fn merge_chart(chart: [Text], one_in: Int, budget: Int = 100) -> (List<Int>, Int) {
  var lines = Partition { ids: [], count: Set.of(chart.map(text => text[0])).size }
  var contexts = Partition { ids: [], count: chart[0].size - 2 }
  var outcomes = Partition { ids: [], count: 256 }
  for text in chart {
    for context, outcome in text.bytes[2..] {
      if outcome == '.' { continue }
      lines.ids.push(Int(text[0]) - 'A')
      contexts.ids.push(context)
      outcomes.ids.push(Int(outcome))
    }
  }

  level = levels.find(one_in) else panic("there is no such level")
  var effort = Effort.unlimited()
  lenient = merge_leniently(lines, contexts, outcomes, level + 1, budget, edit effort)[level]
  (Partition.joint([lenient.merged.categories], lines.count).ids, lenient.outvoted)
}

test "a combination joins one that it disagrees with seldom enough" {
  chart: List<Text> = ["A abababab", "B abababab", "C abababac", "D cccccccd"]
  expect merge_chart(chart, one_in: 16) == ([0, 0, 1, 2], 0)
  expect merge_chart(chart, one_in: 8) == ([0, 0, 0, 1], 1)
  expect merge_chart(chart, one_in: 2) == ([0, 0, 0, 1], 1)
  expect merge_chart(chart, one_in: 1) == ([0, 0, 0, 0], 9)
}

test "a gap is neither agreement nor disagreement" {
  chart: List<Text> = ["A abababab", "B abac...."]
  expect merge_chart(chart, one_in: 8) == ([0, 1], 0)
  expect merge_chart(chart, one_in: 4) == ([0, 0], 1)
}

test "the budget goes to the most convincing merge" {
  chart: List<Text> = ["A aaaaaaaa", "B aaaaaabb", "C cccccccc", "D cccccccd"]
  expect merge_chart(chart, one_in: 1, budget: 2) == ([0, 1, 2, 2], 1)
  expect merge_chart(chart, one_in: 1, budget: 3) == ([0, 0, 1, 1], 3)
}

test "settling a tie outvotes nobody more" {
  expect merge_chart(["A ab", "A aa", "B aa", "B aa"], one_in: 32, budget: 0) == ([0, 0], 0)
}
