fn tally_of(outcomes: [Int]) -> Tally {
  one_row = Partition { ids: List.filled(outcomes.size, 0), count: 1 }
  tally_outcomes(one_row, Partition { ids: copy outcomes, count: 4 })[0]
}

type Outcome = Int where 0 <= it < 4

test "a tally has the commonest outcome, and its lead over the next" (votes: List<Outcome>) {
  outcomes: List<Int> = votes.map(vote => Int(vote))
  tally = tally_of(outcomes)
  counts = List.filled_by(4, id => outcomes.count(outcome => outcome == id))
  ranked = counts.sorted()
  expect counts[tally.outcome] == ranked[3]
  expect tally.lead == ranked[3] - ranked[2] and tally.cases == outcomes.size
}

fn minority(outcomes: [Int]) -> Int { min(outcomes.sum(), outcomes.size - outcomes.sum()) }

test "with two outcomes, adding tallies is like counting again" (a: List<Bool>, b: List<Bool>) {
  left = a.map(vote => Int(vote))
  right = b.map(vote => Int(vote))
  var sum = tally_of(left)
  expect sum.outvoted_with(tally_of(right))
    == minority(left + right) - minority(left) - minority(right)

  sum.add(tally_of(right))
  both = tally_of(left + right)
  expect sum.lead == both.lead and sum.cases == both.cases
  expect sum.outcome == both.outcome or both.lead == 0
}

// In a tie, the outcome that comes first is taken.
expect tally_of([2, 1, 1, 2]).outcome == 2
