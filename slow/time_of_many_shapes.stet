// Times `split` with and without exceptions, on tables of many shapes. It takes about two minutes:
//
//     stet build slow/time_of_many_shapes.stet -o tmp/time && tmp/time

import random
import tablesplit { Table }
import ../test/time_of_exceptions { is_in_time }

// Has `row_count` of the cases of inputs with these numbers of values. One case in 150 is odd.
fn drawn_table(sizes: [Int], row_count: Int, rule: Rule) -> Table {
  var rng = random.new(1), made = Table(List.filled_by(sizes.size, at => "i{at}"), "outcome")
  while made.rows.size < row_count {
    values = sizes.map(size => rng.below(size))
    case = values.map(value => "{value}")
    if made.rows.has(case) { continue }
    usual = match rule {
      :points => List.filled_by(values.size, at => values[at] * (at + 1)).sum() / 20
      :groups => values.chunks(3).map(group => group.sum() / 2).sum() % 4
      :noise => rng.below(4)
    }

    made.add(case, "{if rng.below(150) == 0 { usual + 1 } else { usual }}")
  }

  made
}

type Rule = points | groups | noise

fn main() -> u8 {
  // These go from wide and nearly empty to tall and complete.
  shapes: List<(List<Int>, Int)> = [
    (List.filled(10, 3), 600),
    (List.filled(8, 3), 2000),
    (List.filled(8, 3), 6561),
    (List.filled(6, 5), 5000),
    ([40, 40, 40], 64_000),
    ([3000, 12], 27_000),
    ([3000, 12], 36_000),
  ]

  for (sizes, row_count) in shapes {
    for rule in Rule.all {
      original = drawn_table(sizes, row_count, rule)
      for limit in [20, 1000] {
        if not is_in_time("{row_count} cases of {sizes} by {rule}", original, limit) { return 1 }
      }
    }
  }

  0
}
