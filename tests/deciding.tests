// Wide tables with many gaps, in which some inputs decide the outcome and the others are noise.

import random
import ./helpers/samples { Draws, heading, numbered_inputs }
import ../tablesplit { Table, split }
import ./helpers/insurer { insurer_cases, insurer_inputs, usual_band }
import ./helpers/model
import ./helpers/options { GroupSize, Quarters }
import ./helpers/planted

// Puts `items` among `others`, starting at `place`.
fn placed(items: [Text], others: [Text], place: Int) -> List<Text> {
  others[..place] + items + others[place..]
}

// Has 200 cases of 12 inputs. The column at `place` gives the outcome, but for the mistaken cases.
fn one_input_table(place: Int, mistakes: [Int]) -> Table {
  names = numbered_inputs(12)
  var draws = Draws {}, made = Table(placed(names[..1], names[1..], place), "outcome")
  for case in 0..200 {
    values = List.filled_by(12, _ => "{draws.next() % 10}")
    outcome = if (values[0] < "5") != mistakes.has(case) { "accept" } else { "refer" }
    made.add(placed(values[..1], values[1..], place), outcome)
  }

  made
}

test "the one input that decides the outcome is kept, wherever its column stands" {
  chain = split(one_input_table(each(0..12), mistakes: []))
  expect chain.tables.map(heading) == ["i0 -> outcome"] and chain.cells() == 20
  expect chain.unused_inputs().map(column => column.name) == numbered_inputs(12)[1..]
}

test "mistakes against the one deciding input are found, wherever its column stands" {
  place = each(0, 1, 6, 11)
  original = one_input_table(place, mistakes: [50, 120])
  chain = split(original, max_exceptions: 3)
  expect chain.tables.map(heading) == ["i0 -> outcome"]
  expect chain.exceptions.rows.keys() == [original.rows.key_at(50), original.rows.key_at(120)]
}

test "irrelevant columns don't hide the insurer's rule, on either side of it" {
  place = each(0, 6)
  noise = numbered_inputs(6)
  var draws = Draws {}, original = Table(placed(insurer_inputs, noise, place), "band")
  for values in insurer_cases() {
    drawn = List.filled_by(6, _ => "{draws.next() % 12}")
    original.add(placed(values, drawn, place), usual_band(values))
  }

  chain = split(original)
  expect chain.cells() <= 125
  expect chain.unused_inputs().map(column => column.name) == placed(["channel"], noise, place)
}

test "a rule with more inputs than a group is found among other kinds of noise" {
  // Without the channel, no two cases agree in all the inputs that matter.
  (channels, value_count) = each((2, 2), (2, 5), (2, 1000), (1, 12), (1, 1000))
  noise = numbered_inputs(4)
  var draws = Draws {}, original = Table(insurer_inputs + noise, "band")
  for at, values in insurer_cases() {
    drawn = List.filled_by(4, _ => "{draws.next() % value_count}")
    if at % 2 < channels { original.add(values + drawn, usual_band(values)) }
  }

  expect split(original).cells() <= 125
}

// Has up to 60 cases of up to 9 inputs. The outcome is any function of `count` of them, in any
// places. So one of those alone may say nothing about it, and the noise may decide it by chance.
fn noisy_table(seed: u64, count: Int) -> Table {
  var rng = random.new(seed)
  sizes = List.filled_by(rng.between(5, 9), _ => [2, 2, 3, 4, 10, 100][rng.below(6)])
  var places = List.filled_by(sizes.size, at => at)
  rng.shuffle(edit places)

  var made = Table(numbered_inputs(sizes.size), "outcome"), rule = Map<List<Text>, Int>()
  outcome_count = rng.between(2, 6)
  for _ in 0..rng.between(1, 60) {
    values = sizes.map(size => "{rng.below(size)}")
    outcome = rule.get_or_insert(places[..count].map(at => values[at]), rng.below(outcome_count))
    made.add(values, "{outcome}")
  }

  made
}

// The cells of a table of just these inputs, or none if they don't decide every outcome.
fn cells_with_only(inputs: [Int], original: Table) -> Int? {
  var rows = Map<List<Text>, Text>()
  for values, outcome in original.rows {
    if rows.get_or_insert(inputs.map(at => values[at]), outcome) != outcome { return none }
  }

  rows.size * (inputs.size + 1)
}

// `share` is how much of the smallest such table's saving is asked for as the minimum.
fn check_promise(original: Table, size: GroupSize, share: Quarters, max_exceptions: Int) {
  groups = model.groups_of(List.filled_by(original.inputs.size, at => at), size) + [[]]
  fewest = groups.filter_map(group => cells_with_only(group, original)).min() else return
  min_saving = max((original.cells() - fewest) * share / 4, 1)
  chain = split(original, size, min_saving, max_exceptions)
  expect chain.cells() <= fewest
  model.check_savings(chain, min_saving)
}

test "a chain is no larger than a table of any few inputs that decide the outcome" (
  seed: u64,
  size: GroupSize,
  spare: u8,
  share: Quarters,
  has_exceptions: Bool,
) {
  original = noisy_table(seed, count: size - Int(spare) % (size + 1))
  check_promise(original, size, share, max_exceptions: if has_exceptions { 3 } else { 0 })
}

test "a few deciding inputs bound the chain of a table with hidden categories too" (
  seed: u64,
  size: GroupSize,
  share: Quarters,
) {
  check_promise(planted.any_table(seed).original, size, share, max_exceptions: 0)
}
