// Times `split` with and without exceptions. This is a script, since a test's clock is simulated.

import tablesplit { Table, split }

// README.md says "about 25 times as long", or about half a second if that's more. The rest is
// room for a busy machine.
const max_ratio = 30
const short_time = 1s

// 900 cases of 12 inputs, whose outcome is a sum of points. It has no odd rows.
fn points_table() -> Table {
  var made = Table(List.filled_by(12, at => "i{at}"), "outcome"), draw = 1
  while made.rows.size < 900 {
    draw = draw * 48271 % 2147483647
    values = List.filled_by(12, at => draw / 3.pow(at) % 3)
    points = List.filled_by(12, at => values[at] * (at + 1)).sum()
    made.add(values.map(value => "{value}"), "{points / 20}")
  }

  made
}

pub fn is_in_time(title: Str, original: Table, limit: tablesplit.Count) -> Bool {
  start = Clock.monotonic()
  without = split(original)
  middle = Clock.monotonic()
  chain = split(original, max_exceptions: limit)
  end = Clock.monotonic()

  // The machine may have slowed down in the meantime, so the first split is timed again.
  _ = split(original)
  (before, after) = (max(middle - start, Clock.monotonic() - end), end - middle)
  Console.print("{title}: {before} with no exceptions, and {after} with up to {limit}")

  after <= max(before * max_ratio, short_time)
    and chain.cells() <= without.cells()
    and original.rows.all((values, outcome) => chain.answer(values) == :specified(outcome))
}

fn main() -> u8 {
  if is_in_time("900 cases of points", points_table(), limit: 20) { 0 } else { 1 }
}
