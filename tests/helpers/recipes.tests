// Makes tables of five inputs from a generated recipe, which shrinks well when a test fails.

import ../../tablesplit { Table }
import ./samples { every_case }

pub type Trit = Int where 0 <= it <= 2

// The outcome of five inputs, through two hidden categories. `changes` then removes cases or gives
// them other outcomes, and `keep_every` thins out the rest.
pub data Recipe {
  left: [Trit; 9],
  right: [Trit; 6],
  top: [Trit; 18],
  changes: List<(u8, Trit?)>,
  keep_every: Trit,
}

pub fn recipe_cases() -> List<List<Text>> {
  every_case([["0", "1", "2"], ["0", "1"], ["0", "1", "2"], ["0", "1", "2"], ["0", "1"]])
}

pub fn specified_cases(recipe: Recipe) -> Map<List<Text>, Text> {
  changes = Map.of(recipe.changes, ((at, outcome)) => (Int(at), outcome))
  var specified = Map<List<Text>, Text>()
  for at, values in recipe_cases() {
    x = values.map(value => Int(value[0]) - '0')
    left = recipe.left[x[0] * 3 + x[3]]
    right = recipe.right[x[1] * 3 + x[2]]
    if changes.get(at) is some(change) {
      if change is some(outcome) { specified[values] = "{outcome}" }
    } else if at * 37 % 109 % (recipe.keep_every + 1) == 0 {
      specified[values] = "{recipe.top[left * 6 + right * 2 + x[4]]}"
    }
  }

  specified
}

pub fn table_from(specified: Map<List<Text>, Text>) -> Table {
  var original = Table(["a", "b", "c", "d", "e"], "outcome")
  for values in recipe_cases() { original.mention(values) }
  for values, outcome in specified { original.add(values, outcome) }
  original
}
