// Wide tables with many gaps, in which some inputs decide the outcome and the others are noise.

import ../samples { Draws, heading, numbered_inputs }
import ../tablesplit { Table, split }
import ./insurer { insurer_cases, insurer_inputs, usual_band }

// Puts `items` among `others`, starting at `place`.
fn placed(items: [Text], others: [Text], place: Int) -> List<Text> {
  others[..place] + items + others[place..]
}

test "the one input that decides the outcome is kept, wherever its column stands" {
  place = each(0..12)
  names = numbered_inputs(12)
  var draws = Draws {}, original = Table(placed(names[..1], names[1..], place), "outcome")
  for _ in 0..200 {
    values = List.filled_by(12, _ => "{draws.next() % 10}")
    outcome = if values[0] < "5" { "accept" } else { "refer" }
    original.add(placed(values[..1], values[1..], place), outcome)
  }

  chain = split(original)
  expect chain.tables.map(heading) == ["i0 -> outcome"] and chain.cells() == 20
  expect chain.unused_inputs().map(column => column.name) == names[1..]
}

test "irrelevant columns don't hide the insurer's rule, on either side of it" {
  place = each(0, 6)
  noise = numbered_inputs(6)
  var draws = Draws {}, original = Table(placed(insurer_inputs, noise, place), "band")
  for values in insurer_cases() {
    drawn = List.filled_by(6, _ => "{draws.next() % 12}")
    original.add(placed(values, drawn, place), usual_band(values))
  }

  chain = split(original)
  expect chain.cells() <= 125
  expect chain.unused_inputs().map(column => column.name) == placed(["channel"], noise, place)
}
