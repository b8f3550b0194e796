// Long price lists with typing mistakes, in which postcodes fall into very many zones.

import random
import ./helpers/samples { Draws }
import ../tablesplit { Chain, Override, Table, split }

// Has five postcodes for each zone, by 20 weights. At weight 7, the price is 1 too high for
// postcode 100, and then for one in every `step`.
fn zoned_list(zone_count: Int, step: Int) -> Table {
  var draws = Draws {}, made = Table(["postcode", "weight"], "price")
  prices = List.filled_by(zone_count, _ => List.filled_by(20, _ => draws.next() % 1000))
  for postcode in 0..zone_count * 5 {
    for weight, price in prices[postcode % zone_count] {
      is_mistyped = weight == 7 and postcode % step == 100
      made.add(["{postcode}", "{weight}"], "{if is_mistyped { price + 1 } else { price }}")
    }
  }

  made
}

fn check_twelve_mistakes(chain: Chain, step: Int) {
  expect chain.exceptions.rows.size == 12
  for at, row in chain.overrides() {
    expect row.values == ["{100 + at * step}", "7"]
    expect row.tables_give?.to_int() is some(price) and row.outcome == "{price + 1}"
  }
}

test "twelve mistakes are found among 1,000 zones, however many more are allowed" {
  set_time_limit(120s)
  chain = split(zoned_list(1000, step: 416), max_exceptions: each(12, 20, 100))
  check_twelve_mistakes(chain, step: 416)
  expect chain.cells() == 70_036
}

test "twelve mistakes are found among 2,000 zones" {
  set_time_limit(120s)
  chain = split(zoned_list(2000, step: 833), max_exceptions: 20)
  check_twelve_mistakes(chain, step: 833)
  expect chain.cells() == 140_036
}

data PriceList { original: Table, mistakes: Set<List<Text>> }

// Each zone has two postcodes that are complete and right. Six zones have a third, with one or two
// mistakes and perhaps a gap. The postcodes are in any order.
fn drawn_list(seed: u64, zone_count: Int, price_count: Int) -> PriceList {
  var rng = random.new(seed)
  weight_count = rng.between(12, 16)
  prices =
    List.filled_by(zone_count, _ => List.filled_by(weight_count, _ => rng.below(price_count)))
  var postcodes = List.filled_by(2 * zone_count + 6, postcode => postcode)
  rng.shuffle(edit postcodes)

  var made = PriceList { original: Table(["postcode", "weight"], "price"), mistakes: Set() }
  for postcode in postcodes {
    is_third = postcode >= 2 * zone_count
    odd_weights = List.filled_by(rng.between(1, 2), _ => rng.below(weight_count))
    gap = rng.below(2 * weight_count)
    for weight, price in prices[postcode % zone_count] {
      values: List<Text> = ["{postcode}", "{weight}"]
      if is_third and odd_weights.has(weight) {
        made.original.add(values, "{(price + 1) % price_count}")
        made.mistakes.add(values)
      } else if not is_third or weight != gap {
        made.original.add(values, "{price}")
      }
    }
  }

  made
}

test "the exceptions are just the mistakes, however many zones and prices there are" {
  set_time_limit(120s)
  made = drawn_list(each(1, 2), zone_count: each(100, 1200, 2500), price_count: each(10, 10_000))
  chain = split(made.original, max_exceptions: 20)
  expect chain.exceptions.rows.keys() == made.mistakes.keys()
}

// The price goes by the postcode's last digit and the weight, but for one mistake. Setting that
// aside saves 3 cells.
fn list_with_one_mistake(last_postcode: Int) -> Table {
  var made = Table(["postcode", "weight"], "price")
  for postcode in 0..=last_postcode {
    for weight in 0..=1 {
      price = if (postcode, weight) == (100, 1) { 99 } else { postcode % 10 * 2 + weight }
      made.add(["{postcode}", "{weight}"], "{price}")
    }
  }

  made
}

test "an exception that saves 3 cells is kept in a chain of just under 3,000" {
  original = list_with_one_mistake(last_postcode: 1465)
  expect split(original).cells() == 2998

  chain = split(original, max_exceptions: 1)
  expect chain.overrides() == [Override { values: ["100", "1"], outcome: "99", tables_give: "1" }]
  expect chain.cells() == 2995
}

test "an exception that saves 3 cells is passed over in a chain of 3,000" {
  original = list_with_one_mistake(last_postcode: 1466)
  expect split(original).cells() == 3000

  chain = split(original, max_exceptions: 1)
  expect chain.exceptions.rows.is_empty() and chain.cells() == 3000
}
