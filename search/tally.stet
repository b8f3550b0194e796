// Counts the outcomes of cases that have to share one row of a table.

import ./partition { Partition }

// `outcome` is the commonest, and `lead` is how many more cases have it than have the next
// commonest. A tie has no lead, so later cases can settle it either way at no cost.
pub data Tally { outcome: Int, lead: Int, cases: Int }

// Returns a tally for each id of `rows`. In a tie, the outcome is the one that comes first.
pub fn tally_outcomes(rows: Partition, outcomes: Partition) -> List<Tally> {
  votes = rows.refined_by(outcomes)
  var counts = List.filled(votes.count, 0)
  for id in votes.ids { counts[id] += 1 }

  var tallies = List.filled(rows.count, Tally { outcome: 0, lead: 0, cases: 0 })
  var most = List.filled(rows.count, 0)
  for id, case in votes.first_rows() {
    row = rows.ids[case]
    edit tally = tallies[row]
    tally.cases += counts[id]
    tally.lead = min(tally.lead, most[row] - counts[id])
    if counts[id] > most[row] {
      tally.outcome = outcomes.ids[case]
      tally.lead = counts[id] - most[row]
      most[row] = counts[id]
    }
  }

  tallies
}

// How many more cases are outvoted if the two become one row. This and `add` are exact if there are
// just two outcomes, and otherwise an estimate.
pub fn Tally.outvoted_with(self, other: Tally) -> Int {
  if @outcome == other.outcome { 0 } else { min(@lead, other.lead) }
}

pub fn Tally.add(edit self, other: Tally) {
  lead = @lead + other.lead - 2 * @outvoted_with(other)
  self = Tally {
    outcome: if other.lead > @lead { other.outcome } else { @outcome },
    lead,
    cases: @cases + other.cases,
  }
}
