// A table of outings, and chains for it that are linked by hand, so that no search is involved.

import ../../tablesplit { Chain, Table }
import ./samples { every_case, table_of }

// Snow and rain are alike. Nothing is said of snow at night, or of sun at dusk.
pub fn outings() -> Table {
  var plans = Table(["sky", "wind", "time"], "plan")
  for values in every_case([
    ["sun", "rain", "snow"],
    ["calm", "gale"],
    ["dawn", "noon", "dusk", "night"],
  ]) {
    if values is ["snow", _, "night"] | ["sun", _, "dusk"] { continue }
    plans.add(values, if values[0] == "sun" and values[2] != "night" { "walk" } else { "read" })
  }

  plans
}

pub fn sky_to_weather() -> Table { table_of(["sky weather", "sun dry", "rain wet", "snow wet"]) }

pub fn weather_to_plan(dry_noon: Str) -> Table {
  table_of([
    "weather time plan",
    "dry dawn walk",
    "dry noon {dry_noon}",
    "dry night read",
    "wet dawn read",
    "wet noon read",
    "wet dusk read",
    "wet night read",
  ])
}

pub fn chained_outings() -> Chain {
  Chain.checked(outings(), [sky_to_weather(), weather_to_plan("walk")])
    else panic("these tables are right")
}

// The linked tables give another outcome for the first odd case, and none for the other two.
pub fn odd_outings() -> Table {
  var odd = Table(["sky", "wind", "time"], "plan")
  for values, outcome in outings().rows {
    odd.add(values, if values == ["rain", "gale", "noon"] { "sail" } else { outcome })
  }

  odd.add(["sun", "calm", "dusk"], "walk")
  odd.add(["fog", "calm", "dawn"], "sleep")
  odd
}

pub fn chained_odd_outings() -> Chain {
  Chain.checked(odd_outings(), [sky_to_weather(), weather_to_plan("walk")], 3)
    else panic("three cases are odd")
}
