// Looks for odd cases, by splitting a table with lenient merges and seeing which are outvoted.

import ./effort { Effort }
import ./groups { visit_groups }
import ./lenient { LenientMerge, levels, merge_leniently }
import ./node { Node, table_cells }
import ./partition { Partition }
import ./tally { tally_outcomes }

// How many first splits to go on from, at each level of leniency.
const starts_per_level = 3

pub data Suspects {
  rows: List<Int>,
  rough_cells: Int,  // About how large a chain would be with these rows as its exceptions.
  size_rank: Int,    // The set's place by size, from 0. Sets of one size keep the order of finding.
}

// Returns sets of up to `budget` rows that may be worth setting aside. The likeliest come first,
// since the effort may run out before they've all been tried.
//
// Too strict a merge misses odd cases, and too lenient a one takes a real difference for some. Only
// an exact search can tell which is which, so every level is tried, and every split gives a set.
pub fn suspect_sets(
  original: Node,
  max_group_size: Int,
  budget: Int,
  edit effort: Effort,
) -> List<Suspects> {
  hunt = Hunt { original, max_group_size, budget }
  start = hunt.sketch(original.fields.map(field => field.values), cells_before: 0)
  var sets = Map<List<Int>, Int>()
  hunt.explore(
    start,
    List.filled_by(levels.size, level => level),
    starts_per_level,
    edit sets,
    edit effort,
  )
  if hunt.best_few_inputs(start, edit effort) is some(few) { hunt.record(few, edit sets) }
  likeliest_first(sets)
}

fn likeliest_first(sets: Map<List<Int>, Int>) -> List<Suspects> {
  var ranked = List<Suspects>()
  for size_rank, set in sets.entry_list().sorted_by(set => set.key.size) {
    ranked.push(Suspects { rows: set.key, rough_cells: set.value, size_rank })
  }

  ranked.sorted_by(set => set.rough_cells)
}

type Hunt { original: read Node, max_group_size: Int, budget: Int }

// The last table of a chain that's under way. Its columns keep a row for each case, so that each
// has a vote, and `cells` counts the cases that agree in every column as one row.
// `cells_before` are those of the tables that feed it.
data Sketch { columns: List<Partition>, cells: Int, cells_before: Int, outvoted: List<Int> }

// A group to split off, the level to merge it at, and the cells that would replace a sketch's.
data Split { members: List<Int>, level: Int, cells: Int }

// Takes the best `width` splits for each of the levels, and then keeps taking the best one. Levels
// often choose alike, and share the work for as long as they do.
fn Hunt.explore(
  self,
  sketch: Sketch,
  at_levels: [Int],
  width: Int,
  edit sets: Map<List<Int>, Int>,
  edit effort: Effort,
) {
  ranked = @ranked_splits(sketch, at_levels[at_levels.size - 1] + 1, edit effort)
  var levels_by_split = Map<Split, List<Int>>()
  for level in at_levels {
    for split in ranked[level].first_items(width) {
      levels_by_split.get_or_insert(split, []).push(level)
    }
  }

  for split, chosen_at in levels_by_split {
    if effort.is_spent() { return }
    next = @after(sketch, split, edit effort)

    // The merge only had an estimate to keep within the budget.
    if next.outvoted.size > @budget { continue }
    @record(next, edit sets)

    // allow(may-not-terminate): each split leaves fewer cells in the sketch.
    @explore(next, chosen_at, 1, edit sets, edit effort)
  }
}

// `sets` has the fewest cells in all of any sketch that outvotes each set.
fn Hunt.record(self, sketch: Sketch, edit sets: Map<List<Int>, Int>) {
  if sketch.outvoted.is_empty() { return }
  edit fewest = sets.get_or_insert(sketch.outvoted, Int.max_value())
  fewest = min(fewest, @total_cells(sketch))
}

fn Hunt.total_cells(self, sketch: Sketch) -> Int {
  sketch.cells_before + sketch.cells + table_cells(sketch.outvoted.size, @original.fields.size)
}

// Tries each small group as the only inputs, since splits may drop those and keep the noise, as
// deciding.stet explains.
fn Hunt.best_few_inputs(self, start: Sketch, edit effort: Effort) -> Sketch? {
  var best: Sketch? = none, fewest = @total_cells(start)
  visit_groups(start.columns, @original.row_count(), @max_group_size, (members, _, _) => {
    effort.charge(:sketch_group(@original.row_count(), members.size))
    few = @sketch(members.map(at => start.columns[at]), cells_before: 0)
    if few.outvoted.size <= @budget and @total_cells(few) < fewest {
      fewest = @total_cells(few)
      best = few
    }
  })

  best
}

fn Hunt.sketch(self, take columns: List<Partition>, cells_before: Int) -> Sketch {
  rows = Partition.joint(columns, @original.row_count())
  tallies = tally_outcomes(rows, @original.outcomes)
  var outvoted = List<Int>()
  for case, outcome in @original.outcomes.ids {
    if outcome != tallies[rows.ids[case]].outcome { outvoted.push(case) }
  }

  Sketch { cells: table_cells(rows.count, columns.size), cells_before, columns, outvoted }
}

// For each level, the splits that save cells and are at most that lenient, with the best first.
fn Hunt.ranked_splits(
  self,
  sketch: Sketch,
  level_count: Int,
  edit effort: Effort,
) -> List<List<Split>> {
  var ranked = List.filled(level_count, List<Split>())
  visit_groups(
    sketch.columns,
    @original.row_count(),
    @max_group_size,
    (members, combinations, contexts) => {
      if effort.is_spent() { return }
      effort.charge(:visit_group(@original.row_count()))
      var best: Split? = none
      for level, lenient in @merges(sketch, combinations, contexts, level_count, edit effort) {
        if @cells_with_exceptions(sketch, members.size, lenient) is some(cells)
            and cells < (best?.cells else sketch.cells) {
          best = Split { members, level, cells }
        }

        if best is some(split) { ranked[level].push(split) }
      }
    },
  )

  ranked.map(splits => splits.sorted_by(split => split.cells))
}

fn Hunt.merges(
  self,
  sketch: Sketch,
  combinations: Partition,
  contexts: Partition,
  level_count: Int,
  edit effort: Effort,
) -> List<LenientMerge> {
  merge_leniently(
    combinations,
    contexts,
    @original.outcomes,
    level_count,
    @budget - sketch.outvoted.size,
    edit effort,
  )
}

// The cells that would replace the sketch's, with each outvoted case as an exception.
fn Hunt.cells_with_exceptions(
  self,
  sketch: Sketch,
  group_size: Int,
  lenient: LenientMerge,
) -> Int? {
  cells = try lenient.merged.cells_after(sketch.columns.size, group_size)
  cells + table_cells(lenient.outvoted, @original.fields.size)
}

// Works the split's merge out again, since keeping one for every group would take too much memory.
fn Hunt.after(self, sketch: Sketch, split: Split, edit effort: Effort) -> Sketch {
  effort.charge(:redo_sketch(@original.row_count(), sketch.columns.size))
  var columns = List<Partition>()
  for at, column in sketch.columns {
    if not split.members.has(at) { columns.push(column) }
  }

  combinations = Partition.joint(split.members.map(at => sketch.columns[at]), @original.row_count())
  contexts = Partition.joint(columns, @original.row_count())
  merges = @merges(sketch, combinations, contexts, split.level + 1, edit effort)
  categories = merges[split.level].merged.categories
  var cells_before = sketch.cells_before
  if categories.count > 1 {
    cells_before += table_cells(combinations.count, split.members.size)
    columns.insert(split.members[0], categories.select(combinations.ids))
  }

  @sketch(columns, cells_before)
}
