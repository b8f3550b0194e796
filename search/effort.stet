// Counts the work that a search does, so that it can be stopped. Unlike a clock, this gives the
// same chain on every machine.
//
// Every figure in this file changes answers, and not just times: a search that stops at another
// point may return another chain. So does moving a call of `charge` or `is_spent`. effort.tests
// records today's counts, and slow/time_of_many_shapes.stet checks them against the clock.
//
// New code should charge for each loop over a table's rows or a profile's entries, unless its
// caller's charge covers it. Add a case to `Work`, and count its passes and comparisons in `steps`.

// A *step* is the unit of work, and takes as long as one comparison of two outcomes. A search whose
// effort is spent ends early.
pub type Effort { pub readonly steps: Int = 0, limit: Int }

pub fn Effort.unlimited() -> Effort { Effort { limit: Int.max_value() } }

pub fn Effort.charge(edit self, work: Work) { @steps += work.steps() }

pub fn Effort.is_spent(self) -> Bool { @steps > @limit }

// What the search charges for. The cases from `tally_profiles` on are for finding suspects.
pub type Work =
  | start_search(rows: Int, columns: Int)
  | visit_group(rows: Int)
  | redo_group(rows: Int, columns: Int)
  | merge_profiles(entries: Int)
  | compare_outcomes(Int)
  | tally_profiles(rows: Int)
  | merge_tallied_profiles(entries: Int)
  | index_outcomes(entries: Int)
  | compare_tallies(Int)
  | sketch_group(rows: Int, members: Int)
  | redo_sketch(rows: Int, columns: Int)

// These are estimates of time, so only the larger passes are counted.
fn Work.steps(self) -> Int {
  match self {
    // This is a flat allowance, for each column and the outcome. It stands for what isn't counted
    // as it's done, such as finding the deciding inputs and undoing splits.
    :start_search(rows, columns) => passes(10 * (columns + 1), rows)

    // `visit_groups` works out the combinations, the contexts and the columns that it has skipped.
    :visit_group(rows) => passes(3, rows)

    // Each column is joined into either the combinations or the contexts.
    :redo_group(rows, columns) => passes(columns, rows)

    // Each entry is filed under its context.
    :merge_profiles(entries) => passes(1, entries)
    :compare_outcomes(count) => count

    // The rows are numbered, tallied and picked out twice, before a strict merge and after it. That
    // takes about four passes each time, and making the profiles takes one more.
    :tally_profiles(rows) => passes(9, rows)

    // Each entry's cases are added up, to sort the profiles, and then it's filed under its context.
    :merge_tallied_profiles(entries) => passes(2, entries)

    // Each entry is put in a map, and later looked up there.
    :index_outcomes(entries) => passes(2, entries)

    // Two tallies take about twice as long to compare as two outcomes.
    :compare_tallies(count) => 2 * count

    // Visiting the group takes three passes, and joining it takes one for each member. Then one
    // tallies the outcomes, and one finds the outvoted cases.
    :sketch_group(rows, members) => passes(3 + members + 2, rows)

    // Each column is joined once for the merge, and once more for the sketch that follows it.
    :redo_sketch(rows, columns) => passes(2 * columns, rows)
  }
}

// A *pass* handles each of a table's rows once. It hashes or allocates, so a row takes this long.
const steps_per_row = 10

fn passes(count: Int, rows: Int) -> Int { count * rows * steps_per_row }

// The search for exceptions may do this many times the work of the one for none, which keeps
// `split` within README.md's 25 times as long.
const max_effort_ratio = 18

// It may always take this many steps, or about half a second, so a small table loses nothing.
const min_steps = 300_000_000

// What the search for exceptions may spend, if the search for none took this effort.
pub fn Effort.allowance_for_exceptions(self) -> Effort {
  Effort { limit: max(@steps * max_effort_ratio, min_steps) }
}

// Looking for suspects may take two thirds of what's left, so that some remains for trying them.
pub fn Effort.share_for_suspects(self) -> Effort { Effort { limit: (@limit - @steps) * 2 / 3 } }

// Counts the work that was done with a share of this effort.
pub fn Effort.add(edit self, share: Effort) { @steps += share.steps }
