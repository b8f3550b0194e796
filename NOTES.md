# Notes

## Open questions
None.

## Rules that must always hold
1. Every case that I specified gets exactly my outcome from the chain, be it an exception or not.
2. A split is kept only if it leaves me with fewer cells in all.
3. An answer for a case that I left unspecified is always marked as inferred, and no other is.
4. If I give one case two outcomes, I'm told, and neither is silently chosen.
5. Naming a category never changes an answer.
6. Allowing exceptions never leaves me with more cells in all than allowing none.
7. There are never more exceptions than I allowed, and each is a case of mine that the linked tables
   alone don't get right.
8. Someone who follows the sheets in order gets my outcome for every case that I specified.
9. Each name and value arrives in the sheets exactly as it is, whatever characters it has.
10. If no more inputs than the largest group size decide every outcome that I specified, the chain
    has no more cells than a table of just those, wherever their columns stand, provided that this
    table saves the minimum.
11. The sheets show every input of mine, so no reader is led to an answer for a value that I never
    mentioned.

## Other rules
- Cells are counted as they're written: one for each input and one for the outcome, in each
  specified row, including an exception's. Headers, unspecified cases, repeated rows and the
  report's remarks don't count.
- `*` and `-` are ordinary values, and no row can say "any value".
- Values are compared byte for byte, so two that only look the same are two values.
- A category always merges at least two combinations. Merely numbering a group's combinations can
  save cells, but it isn't done, since it explains nothing. Nor is numbering the combinations of
  smaller groups' categories.
- A split's saving is counted on the cases that aren't exceptions, after the inputs that no linked
  table reads have been left out.
- Exceptions are kept only if the total is then smaller than with a limit of 0 and the same other
  options. They have the original's order of columns and rows.
- Exceptions are passed over unless, on average, each lowers the total by more than a thousandth of
  it, rounded down, or by more cells than its own row has.
- A higher limit on exceptions needn't do as well as a lower one, other than 0.
- An exception speaks for its own case alone. No other case is inferred from it, and no row is
  marked because of it. A value that only an exception has is still known.
- Exceptions read every input, so a chain that has any reports no input as not needed.
- A group may be a single column, whose values are then merged.
- Combinations that are seen to agree are merged first, and then those that merely don't conflict.
- Categories are called "category 1", "category 2" and so on, skipping the names of the original's
  columns. Their values are "#1", "#2" and so on, in the order in which the original reaches them,
  leaving out the exceptions.
- A category's table lists its rows by value. The last table keeps the original's order.
- The original's columns and values can't be renamed, and the limits on names don't apply to them.
- In naming, white space is what reading CSV trims. So an invisible character that isn't white
  space, such as U+200B, is allowed.
- If every specified case has the same outcome, the chain is one table with no inputs and one row,
  provided that this saves `min_saving` cells.
- The report's mark is `(*)`, with more stars if a name or a value in its tables contains that. The
  exceptions and their remarks count too.
- In CSV, cells are trimmed of any Unicode white space, empty rows are skipped, and a blank input or
  column name is refused. A row with a blank outcome doesn't cancel another row that specifies the
  same case.
- The sheet of inputs left out has them in the original's order, and each one's values in order of
  first mention. That includes a value that only an exception or an unspecified case has.
- Like the report's mark, a sheet's note doesn't say which of its row's cases were unspecified.
- The sheets' column of notes is called "note", or "note 2" and so on if the chain or the original
  has a column of that name.
- In a sheet, a line break is a CR or an LF. A cell is also quoted if it starts with U+FEFF, which
  would pass for a byte-order mark, or if it's alone on its line and is empty or `\.`, since some
  readers would skip that line or stop at it.
