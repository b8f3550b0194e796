// Judges whether exceptions are worth having.

import ./node { Node, table_cells }

// `root` is the split of all the original's rows but `exceptions`.
pub data Attempt { root: Node, exceptions: List<Int> }

pub type Judge {
  exception_cells: Int,  // The cells of one exception's row.
  penalty: Int,          // Each exception has to save more cells than this, on average.
  max_cells: Int,        // No larger chain is worth having.
}

// `baseline` is the split of `original` that has no exceptions.
pub fn Judge.new(original: Node, baseline: Node, min_saving: Int) -> Judge {
  exception_cells = table_cells(1, original.fields.size)

  // Among many categories, two are somewhat alike by chance. Setting aside the correct cases in
  // which they differ would save a cell or two, so in a large chain an exception has to save more.
  penalty = min(exception_cells, baseline.total_cells() / 1000)
  max_cells = min(baseline.total_cells() - 1, original.total_cells() - min_saving)
  Judge { exception_cells, penalty, max_cells }
}

// An attempt's cells, and the penalty for each of its exceptions. The lower, the better.
pub fn Judge.score(self, attempt: Attempt) -> Int {
  @cells(attempt) + attempt.exceptions.size * @penalty
}

pub fn Judge.is_gain(self, attempt: Attempt, score_before: Int) -> Bool {
  not attempt.exceptions.is_empty()
    and @cells(attempt) <= @max_cells
    and @score(attempt) < score_before
}

// The most exceptions that could be worth having and score this well, if the tables took no cells.
pub fn Judge.most_exceptions_for(self, score: Int) -> Int {
  min(@max_cells, score) / @exception_cells
}

fn Judge.cells(self, attempt: Attempt) -> Int {
  attempt.root.total_cells() + attempt.exceptions.size * @exception_cells
}
