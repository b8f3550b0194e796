// Factors one large decision table into smaller chained tables, by finding groups of inputs that
// matter only through a hidden category.

pub module

import csv
import ./chain
import ./decision_table
import ./from_csv
import ./search/effort { Effort }
import ./search/exceptions { Baseline }
import ./search/node { Node }
import ./search/numbering
import ./search/options { Options }
import ./search/search

pub type Table = decision_table.Table
pub type Column = decision_table.Column
pub type TableError = decision_table.TableError
pub type Chain = chain.Chain
pub type Answer = chain.Answer
pub type Override = chain.Override
pub type Sheet = chain.Sheet
pub type NameError = chain.NameError
pub type CsvError = from_csv.CsvError
pub type CsvProblem = from_csv.CsvProblem

pub type Positive = Int where it >= 1
pub type Count = Int where it >= 0

// Splits a table into a chain of smaller ones, trying every group of up to `max_group_size`
// columns. A group can include categories, so a category may stand for more inputs than that.
//
// A split is kept only if it saves at least `min_saving` cells, so raise that for fewer categories
// to name. If none is kept, the chain has one table.
//
// If up to `max_group_size` inputs decide every specified outcome, the chain has no more cells than
// a table of just those, provided that this table saves `min_saving`.
//
// Up to `max_exceptions` specified cases may be set aside as exceptions, if that leaves fewer cells
// in all than there would be with none.
pub fn split(
  original: Table,
  max_group_size: Positive = 3,
  min_saving: Positive = 1,
  max_exceptions: Count = 0,
) -> Chain {
  claim identical(result.original, original)
  claim result.saves_at_least(min_saving)
  claim result.exceptions.rows.size <= max_exceptions

  options = Options { max_group_size, min_saving, max_exceptions }
  whole = numbering.to_node(original)
  var effort = Effort.unlimited()
  kept = search.find_splits(whole, options, edit effort)

  // Undoing a split can add cells, so what's left may no longer be worth having.
  root = if whole.total_cells() - kept.total_cells() >= min_saving { kept } else { whole }
  exact = to_chain(root, original, min_saving, max_exceptions: 0)
  try_exceptions(exact, whole, options, Baseline { root, effort })
}

// `exact` is the chain with no exceptions. `whole` is its original in the search's form, and
// `baseline` has its tables in that form.
fn try_exceptions(
  take exact: Chain,
  whole: Node,
  options: Options,
  take baseline: Baseline,
) -> Chain {
  proved require exact.exceptions.rows.is_empty() and exact.saves_at_least(options.min_saving)
  claim identical(result.original, (old exact).original)
  claim result.saves_at_least(options.min_saving)
  claim result.exceptions.rows.size <= options.max_exceptions

  // The chain stays as it is, unless one with exceptions is smaller in all.
  claim if result.exceptions.rows.is_empty() {
    identical(result, old exact)
  } else {
    result.cells() < (old exact).cells()
  }

  if options.max_exceptions == 0 { return exact }

  root = exceptions.find_with_exceptions(whole, options, baseline) else return exact
  linked = to_chain(root, exact.original, options.min_saving, options.max_exceptions)
  if linked.exceptions.rows.is_empty() or linked.cells() >= exact.cells() {
    panic("exceptions are only proposed if they save cells")
  }

  linked
}

// Checks what a search proposes.
fn to_chain(root: Node, original: Table, min_saving: Int, max_exceptions: Int) -> Chain {
  claim identical(result.original, original)
  claim result.saves_at_least(min_saving)
  claim result.exceptions.rows.size <= max_exceptions

  linked = Chain.checked(original, numbering.to_tables(root, original), max_exceptions)
    else panic("the search misses no more cases than it may, and only makes splits that save cells")
  if not linked.check_savings(min_saving) { panic("a split that saves too few cells is undone") }
  linked
}

// Reads a table whose first row names the columns, and whose last column is the outcome. A row with
// a blank outcome specifies nothing.
pub fn read_csv(text: Str, separator: csv.Separator = ',') -> Table fails CsvError {
  claim if succeeds { from_csv.matches_text(result, text, separator) }

  from_csv.read_csv(text, separator)
}
