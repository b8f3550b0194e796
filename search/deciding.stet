// Looks for inputs that decide every outcome by themselves.
//
// In a wide table with many gaps, almost any one column can be dropped without a conflict, since
// the others tell the rows apart by chance. So a search that drops what it can may keep the noise.

import ./groups { visit_groups }
import ./node { Node, table_cells }
import ./partition { Partition }

// Returns a few sets of fields that each decide the outcomes, as positions in order. None has every
// field. If up to `max_group_size` fields are enough, one has the smallest table of any such set.
pub fn deciding_sets(original: Node, max_group_size: Int) -> List<List<Int>> {
  cases = Cases { columns: original.fields.map(field => field.values), outcomes: original.outcomes }
  required = cases.required()
  if required.size == cases.columns.size { return [] }

  var sets = Set<List<Int>>()
  if required.size <= max_group_size and cases.smallest_group(max_group_size) is some(few) {
    sets.add(few)
  }

  // These two are heuristics, for a rule that has more inputs than a group may.
  sets.add(cases.pruned(cases.most_telling(required)))
  sets.add(cases.pruned(cases.positions()))
  sets.keys().filter(members => members.size < cases.columns.size)
}

type Cases { columns: List<Partition>, outcomes: read Partition }

// The columns that all the others together can't do without.
fn Cases.required(self) -> List<Int> {
  var required = List<Int>()
  visit_groups(@columns, @outcomes.ids.size, 1, (members, _, others) => {
    if not @are_decided_by(others) { required.extend(members) }
  })

  required
}

// Tries every group, since inputs that decide together may each say nothing alone.
fn Cases.smallest_group(self, max_group_size: Int) -> List<Int>? {
  if @are_decided_by(@joint([])) { return [] }

  var best: List<Int>? = none, fewest_cells = Int.max_value()
  visit_groups(@columns, @outcomes.ids.size, max_group_size, (members, rows, _) => {
    cells = table_cells(rows.count, members.size)
    if cells < fewest_cells and @are_decided_by(rows) {
      best = members
      fewest_cells = cells
    }
  })

  best
}

// Keeps adding the column that says the most about the outcome, until they decide it.
fn Cases.most_telling(self, take members: List<Int>) -> List<Int> {
  loop {
    rows = @joint(members)
    if @are_decided_by(rows) { return members }
    others = @positions().filter(at => not members.has(at))
    next = others.max_by(at => @agreement(rows.refined_by(@columns[at])))
      else panic("all the columns together decide the outcome")
    members.push(next)
  }
}

// Drops each member that the rest can do without. Those with the most values go first, as they're
// the likeliest to tell rows apart by chance.
fn Cases.pruned(self, take members: List<Int>) -> List<Int> {
  members.sort_by(at => (-@joint([at]).count, at))
  for member in copy members {
    rest = members.filter(at => at != member)
    if @are_decided_by(@joint(rest)) { members = rest }
  }

  members.sorted()
}

// Of the pairs of cases that share a row, the share that have one outcome. An irrelevant column
// parts all pairs alike, so it doesn't raise this, however many values it has. One pair is added
// that disagrees, so that parting every pair scores nothing.
fn Cases.agreement(self, rows: Partition) -> F64 {
  F64(pair_count(rows.refined_by(@outcomes))) / F64(pair_count(rows) + 1)
}

// How many pairs of cases have the same id.
fn pair_count(rows: Partition) -> Int {
  var seen = List.filled(rows.count, 0), pairs = 0
  for id in rows.ids {
    pairs += seen[id]
    seen[id] += 1
  }

  pairs
}

// Whether cases that share a row always have the same outcome.
fn Cases.are_decided_by(self, rows: Partition) -> Bool {
  rows.refined_by(@outcomes).count == rows.count
}

fn Cases.joint(self, members: [Int]) -> Partition {
  Partition.joint(members.map(at => @columns[at]), @outcomes.ids.size)
}

fn Cases.positions(self) -> List<Int> { List.filled_by(@columns.size, at => at) }
