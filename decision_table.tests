fn outings() -> Table {
  var plans = Table(["weather", "day"], "plan")
  plans.add(["dry", "Sunday"], "walk")
  plans.add(["wet", "Sunday"], "read")
  plans
}

test "a table keeps its rows and the values of each column" {
  plans = outings()
  expect plans.rows.values() == ["walk", "read"]
  expect plans.inputs.map(column => column.values.keys()) == [["dry", "wet"], ["Sunday"]]
  expect plans.output.values.keys() == ["walk", "read"]
  expect plans.cells() == 6
}

test "a repeated row counts once" {
  var plans = outings()
  plans.add(["dry", "Sunday"], "walk")
  expect plans == outings()
}

test "a row that is refused changes nothing" {
  var plans = outings()
  expect plans.add(["dry", "Sunday"], "swim") fails :conflict(["dry", "Sunday"], "walk", "swim")
  expect plans.add(["foggy"], "swim") fails :wrong_value_count(2, 1)
  expect plans.mention(["foggy", "Monday", "noon"]) fails :wrong_value_count(2, 3)
  expect plans == outings()
}

test "mentioning a case adds its values, but no row" {
  var plans = outings()
  plans.mention(["dry", "Monday"])
  expect plans.inputs[1].values.keys() == ["Sunday", "Monday"]
  expect plans.rows == outings().rows
}

test "two columns can't share a name" {
  expect Table(["day", "day"], "plan") fails :repeated_column("day")
  expect Table(["day", "plan"], "plan") fails :repeated_column("plan")
}

test "a conflict's message names the case and both outcomes" {
  conflict = TableError.conflict(["dry", "Sunday"], "walk", "swim")
  expect "{conflict}" == `the case (dry, Sunday) has two outcomes, "walk" and "swim"`
}
