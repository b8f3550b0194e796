// Times `split` with and without exceptions. This is a script, since a test's clock is simulated.

import random
import tablesplit { Table, split }

// README.md says "about 25 times as long", or a fraction of a second if that's more. The rest is
// room for a busy machine.
const max_ratio = 30
const short_time = 1s

// 900 cases of 12 inputs, whose outcome is a sum of points. It has no odd rows.
fn points_table() -> Table {
  var made = Table(List.filled_by(12, at => "i{at}"), "outcome"), draw = 1
  while made.rows.size < 900 {
    draw = draw * 48271 % 2147483647
    values = List.filled_by(12, at => draw / 3.pow(at) % 3)
    points = List.filled_by(12, at => values[at] * (at + 1)).sum()
    made.add(values.map(value => "{value}"), "{points / 20}")
  }

  made
}

// Has `row_count` of the cases of inputs with these numbers of values. One case in 150 is odd.
fn drawn_table(sizes: [Int], row_count: Int, rule: Rule) -> Table {
  var rng = random.new(1), made = Table(List.filled_by(sizes.size, at => "i{at}"), "outcome")
  while made.rows.size < row_count {
    values = sizes.map(size => rng.below(size))
    case = values.map(value => "{value}")
    if made.rows.has(case) { continue }
    usual = match rule {
      :points => List.filled_by(values.size, at => values[at] * (at + 1)).sum() / 20
      :groups => values.chunks(3).map(group => group.sum() / 2).sum() % 4
      :noise => rng.below(4)
    }

    made.add(case, "{if rng.below(150) == 0 { usual + 1 } else { usual }}")
  }

  made
}

type Rule = points | groups | noise

fn is_in_time(title: Str, original: Table, limit: tablesplit.Count) -> Bool {
  start = Clock.monotonic()
  without = split(original)
  middle = Clock.monotonic()
  chain = split(original, max_exceptions: limit)
  (before, after) = (middle - start, Clock.monotonic() - middle)
  Console.print("{title}: {before} with no exceptions, and {after} with up to {limit}")

  after <= max(before * max_ratio, short_time)
    and chain.cells() <= without.cells()
    and original.rows.all((values, outcome) => chain.answer(values) == :specified(outcome))
}

fn main() -> u8 {
  // These go from wide and nearly empty to tall and complete.
  shapes: List<(List<Int>, Int)> = [
    (List.filled(10, 3), 600),
    (List.filled(8, 3), 2000),
    (List.filled(8, 3), 6561),
    (List.filled(6, 5), 5000),
    ([40, 40, 40], 64_000),
    ([3000, 12], 27_000),
    ([3000, 12], 36_000),
  ]

  for (sizes, row_count) in shapes {
    for rule in Rule.all {
      original = drawn_table(sizes, row_count, rule)
      for limit in [20, 1000] {
        if not is_in_time("{row_count} cases of {sizes} by {rule}", original, limit) { return 1 }
      }
    }
  }

  if is_in_time("900 cases of points", points_table(), limit: 20) { 0 } else { 1 }
}
