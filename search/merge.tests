// In a chart, each line is a combination, each position is a context, and a dot is unspecified.
// This returns the category of each line, and how many rows are left.
fn merge_chart(chart: [Text]) -> (List<Int>, Int) {
  var lines = Partition { ids: [], count: chart.size }
  var contexts = Partition { ids: [], count: chart[0].size }
  var outcomes = Partition { ids: [], count: 256 }
  for line, text in chart {
    for context, outcome in text.bytes {
      if outcome == '.' { continue }
      lines.ids.push(line)
      contexts.ids.push(context)
      outcomes.ids.push(Int(outcome))
    }
  }

  var effort = Effort.unlimited()
  merged = merge(lines, contexts, outcomes, edit effort)
  (merged.categories.ids, merged.rows_left)
}

test "combinations with the same outcomes are merged" {
  expect merge_chart(["aab", "aba", "aab", "bbb", "aba"]) == ([0, 1, 0, 2, 1], 9)
}

test "one conflict outweighs any amount of agreement" {
  expect merge_chart(["aaaaaaab", "aaaaaaaa"]) == ([0, 1], 16)
}

test "a combination can't bridge two that conflict" {
  expect merge_chart(["a.", "aa", "ab"]) == ([0, 0, 1], 4)
}

test "a combination joins the category that agrees with it most" {
  expect merge_chart(["aa.bb", "baab.", ".aab."]) == ([0, 1, 1], 8)
}

test "what agrees is merged before what merely doesn't conflict" {
  // Merging the first two lines would leave the third alone.
  expect merge_chart(["aa...", "..bb.", "b.b.."]) == ([1, 0, 0], 5)
  expect merge_chart(["aa..", "..bb"]) == ([0, 0], 4)
}

type Cell = yes | no | blank

fn conflict(a: Str, b: Str) -> Bool {
  any at in 0..a.size { a[at] != '.' and b[at] != '.' and a[at] != b[at] }
}

fn chart_of(cells: [[Cell; 4]]) -> List<Text> {
  cells
    .map(
      line => line
        .map(cell => match cell {
          :yes => "y"
          :no => "n"
          :blank => "."
        })
        .join("")
    )
    .filter(line => line != "....")
}

test "a category holds no conflict, and any two categories have one" (cells: List<[Cell; 4]>) {
  chart = chart_of(cells)
  if chart.is_empty() { return }

  (categories, rows_left) = merge_chart(chart)
  var conflicts = Set<(Int, Int)>(), rows = Set<(Int, Int)>()
  for a, line in chart {
    for b, other in chart {
      if conflict(line, other) { conflicts.add((categories[a], categories[b])) }
    }

    for context, outcome in line.bytes {
      if outcome != '.' { rows.add((categories[a], context)) }
    }
  }

  expect rows_left == rows.size
  for a in categories {
    for b in categories { expect conflicts.has((a, b)) == (a != b) }
  }
}

// A plain model of `merge_once`. `line` has the outcomes of all of `members`, as in a chart.
data Pooled { members: List<Int>, line: Text }

fn agreement(a: Str, b: Str) -> Int {
  List.filled_by(a.size, at => a[at] != '.' and a[at] == b[at]).count(agrees => agrees)
}

fn pool_once(pools: [Pooled], least_agreement: Int) -> List<Pooled> {
  var pooled = List<Pooled>()
  for pool in pools.sorted_by(pool => pool.line.count(".")) {
    scores = pooled.map(to => if conflict(to.line, pool.line) {
      -1
    } else {
      agreement(to.line, pool.line)
    })

    if scores.find_max_by(score => score) is some(best) and scores[best] >= least_agreement {
      known = pooled[best].line
      pooled[best] = Pooled {
        members: pooled[best].members + pool.members,
        line: List
          .filled_by(known.size, at => {
            "{Char(if known[at] == '.' { pool.line[at] } else { known[at] })}"
          })
          .join(""),
      }
    } else {
      pooled.push(pool)
    }
  }

  pooled
}

test "each combination gets the category that a plain model gives it" (cells: List<[Cell; 4]>) {
  chart = chart_of(cells)
  if chart.is_empty() { return }

  var pools = List.filled_by(chart.size, at => Pooled { members: [at], line: chart[at] })
  loop {
    before = pools.size
    pools = pool_once(pools, 1)
    if pools.size == before { break }
  }

  (categories, _) = merge_chart(chart)
  for category, pool in pool_once(pools, 0) {
    expect pool.members.all(member => categories[member] == category)
  }
}
