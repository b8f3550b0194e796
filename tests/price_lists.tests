// Long price lists with typing mistakes, in which postcodes fall into very many zones.

import ../samples { Draws }
import ../tablesplit { Chain, Table, split }

// Has five postcodes for each zone, by 20 weights. At weight 7, the price is 1 too high for
// postcode 100, and then for one in every `step`.
fn owners_list(zone_count: Int, step: Int) -> Table {
  var draws = Draws {}, made = Table(["postcode", "weight"], "price")
  prices = List.filled_by(zone_count, _ => List.filled_by(20, _ => draws.next() % 1000))
  for postcode in 0..zone_count * 5 {
    for weight, price in prices[postcode % zone_count] {
      is_mistyped = weight == 7 and postcode % step == 100
      made.add(["{postcode}", "{weight}"], "{if is_mistyped { price + 1 } else { price }}")
    }
  }

  made
}

fn check_twelve_mistakes(chain: Chain, step: Int) {
  expect chain.exceptions.rows.size == 12
  for at, row in chain.overrides() {
    expect row.values == ["{100 + at * step}", "7"]
    expect row.tables_give?.to_int() is some(price) and row.outcome == "{price + 1}"
  }
}

test "twelve mistakes are found among 1,000 zones, however many more are allowed" {
  set_time_limit(120s)
  chain = split(owners_list(1000, step: 416), max_exceptions: each(12, 20, 100))
  check_twelve_mistakes(chain, step: 416)
  expect chain.cells() == 70_036
}

test "twelve mistakes are found among 2,000 zones" {
  set_time_limit(120s)
  chain = split(owners_list(2000, step: 833), max_exceptions: 20)
  check_twelve_mistakes(chain, step: 833)
  expect chain.cells() == 140_036
}
