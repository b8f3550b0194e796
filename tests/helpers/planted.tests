// Makes tables of many shapes, each from a random tree of hidden tables.

import random
import ./samples { every_case }
import ../../tablesplit { Table }

// `cells` is the size of the hidden tables, and `depth` is the most of them that an input passes
// through. So with a depth of three or more, one category feeds another.
pub data Planted { original: Table, specified: Map<List<Text>, Text>, cells: Int, depth: Int }

// An input or a hidden category, with its value in each case.
data Signal { by_case: List<Int>, count: Int, depth: Int }

// This keeps a test that tries every case quick.
const max_cases = 300

// Has up to eight inputs, of one to four values each. Some may not matter, some cases may break the
// pattern, and unless `is_complete`, most may be unspecified.
pub fn any_table(seed: u64, is_complete: Bool = false) -> Planted {
  var rng = random.new(seed), sizes = List<Int>(), case_count = 1
  for _ in 0..rng.below(9) {
    size = min([1, 2, 2, 2, 3, 3, 3, 4][rng.below(8)], max_cases / case_count)
    sizes.push(size)
    case_count *= size
  }

  var pool = inputs_of(sizes), cells = 0
  pool.retain(_ => not rng.chance(0.1))
  rng.shuffle(edit pool)
  loop {
    group = pool.split_off(max(pool.size - [1, 2, 2, 2, 3][rng.below(5)], 0))
    count = rng.between(2, 4)
    outcomes = List.filled_by(combination_count(group), _ => rng.below(count))
    cells += outcomes.size * (group.size + 1)
    pool.insert(rng.below(pool.size + 1), combine(group, outcomes, count, case_count))
    if pool.size == 1 { break }
  }

  gaps = [0.0, 0.0, 0.02, 0.2, 0.5, 0.9][rng.below(6)]
  noise = [0.0, 0.0, 0.02][rng.below(3)]
  var specified = List<(List<Text>, Text)>()
  for at, values in cases_of(sizes) {
    outcome = if rng.chance(noise) { rng.below(4) } else { pool[0].by_case[at] }
    if is_complete or not rng.chance(gaps) { specified.push((values, "{outcome}")) }
  }

  rng.shuffle(edit specified)
  assemble(sizes, Map.of_pairs(specified), cells, pool[0].depth)
}

// One of those tables, with up to three more cases that are changed or added. Some of them have a
// value or an outcome that no other case has.
pub fn with_odd_cases(seed: u64) -> Planted {
  made = any_table(seed)
  sizes = made.original.inputs.map(column => column.values.size)
  var rng = random.new(~seed), specified = copy made.specified
  for _ in 0..3 {
    values = sizes.map(size => "#{if rng.chance(0.05) { size } else { rng.below(size) }}")
    specified[values] = "{rng.below(5)}"
  }

  assemble(sizes, specified, made.cells, made.depth)
}

// Has every case of four or five inputs. Each hidden table is a Latin square, so every input
// matters in every case, and nothing merges by chance.
pub fn nested_table(seed: u64) -> Planted {
  var rng = random.new(seed)
  sizes = List.filled(rng.between(4, 5), 3)
  cases = cases_of(sizes)
  var pool = inputs_of(sizes)
  while pool.size > 1 {
    rng.shuffle(edit pool)
    var labels = [0, 1, 2]
    rng.shuffle(edit labels)
    step = rng.between(1, 2)
    outcomes = List.filled_by(9, row => labels[(row / 3 + row * step) % 3])
    pair = pool.split_off(pool.size - 2)
    pool.push(combine(pair, outcomes, 3, cases.size))
  }

  specified = List.filled_by(cases.size, at => (cases[at], "{pool[0].by_case[at]}"))
  assemble(sizes, Map.of_pairs(specified), (sizes.size - 1) * 9 * 3, pool[0].depth)
}

// The values look like the labels of categories, so that a mix-up would show.
fn cases_of(sizes: [Int]) -> List<List<Text>> {
  every_case(sizes.map(size => List.filled_by(size, id => "#{id}")))
}

fn inputs_of(sizes: [Int]) -> List<Signal> {
  cases = cases_of(sizes)
  List.filled_by(sizes.size, at => Signal {
    by_case: cases.map(values => Int(values[at][1]) - '0'),
    count: sizes[at],
    depth: 0,
  })
}

fn combination_count(group: [Signal]) -> Int {
  var count = 1
  for signal in group { count *= signal.count }
  count
}

// `outcomes` is a hidden table, with one entry for each combination of the group's values.
fn combine(group: [Signal], outcomes: [Int], count: Int, case_count: Int) -> Signal {
  by_case = List.filled_by(case_count, at => {
    var row = 0
    for signal in group { row = row * signal.count + signal.by_case[at] }
    outcomes[row]
  })

  Signal { by_case, count, depth: 1 + (group.map(signal => signal.depth).max() else 0) }
}

fn assemble(
  sizes: [Int],
  take specified: Map<List<Text>, Text>,
  cells: Int,
  depth: Int,
) -> Planted {
  var original = Table(List.filled_by(sizes.size, at => "in{at}"), "outcome")
  for values, outcome in specified { original.add(values, outcome) }
  for values in cases_of(sizes) { original.mention(values) }
  Planted { original, specified, cells, depth }
}
