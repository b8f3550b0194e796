# Notes

## Rules that must always hold
1. Every case that I specified gets exactly my outcome, be it an exception or not, whether I ask the
   chain or follow its sheets in order.
2. A split is kept only if it leaves me with fewer cells in all, and exceptions only if they leave
   me with fewer than allowing none would.
3. An answer for a case that I left unspecified is always marked as inferred, and no other is.
4. If I give one case two outcomes, I'm told, and neither is silently chosen.
5. Naming a category never changes an answer.
6. There are never more exceptions than I allowed, and each is a case of mine that the linked tables
   alone don't get right.
7. Each name and value arrives in the sheets exactly as it is, whatever characters it has.
8. If no more inputs than the largest group size decide every outcome that I specified, the chain
   has no more cells than a table of just those, wherever their columns stand, provided that this
   table saves the minimum.
9. The sheets show every input of mine, so no reader is led to an answer for a value that I never
   mentioned.

## Other rules
Reading a table:
- Values are compared byte for byte, so two that only look the same are two values.
- White space, in CSV and in naming, is any Unicode white space. An invisible character that isn't
  white space, such as U+200B, is neither trimmed nor refused.
- In CSV, empty rows are skipped, and a blank input is refused. A row with a blank outcome doesn't
  cancel another row that specifies the same case.

Splitting:
- Headers, repeated rows and the report's remarks count for no cells.
- A group may be a single column, whose values are then merged.
- A category always merges at least two combinations. It never just numbers a group's combinations,
  or those of smaller groups' categories, since that explains nothing even where it saves cells.
- Combinations that are seen to agree are merged first, and then those that merely don't conflict.
- A split's saving is counted after the inputs that no linked table reads have been left out.
- If every specified case has the same outcome, the chain is one table with no inputs and one row,
  provided that this saves `min_saving` cells.
- Categories are called "category 1", "category 2" and so on, skipping the names of the original's
  columns. Their values are "#1", "#2" and so on, in the order in which the original reaches them,
  leaving out the exceptions.
- A category's table lists its rows by value. The last table keeps the original's order.
- The original's columns and values can't be renamed, and the limits on names don't apply to them.

Exceptions:
- Exceptions are passed over unless, on average, each lowers the total by more than a thousandth of
  it, rounded down, or by more cells than its own row has.
- No row is marked because of an exception. A value that only an exception has is still known.
- Exceptions read every input, so a chain that has any reports no input as not needed.

The report and the sheets:
- The report's mark is `(*)`, with more stars if a name or a value in its tables contains that. The
  exceptions and their remarks count too.
- Neither a mark nor a sheet's note says which of its row's cases were unspecified.
- The sheets' column of notes is called "note", or "note 2" and so on if the chain or the original
  has a column of that name.
- The sheet of inputs left out has them in the original's order, and each one's values in order of
  first mention. That includes a value that only an exception or an unspecified case has.
- In a sheet, a line break is a CR or an LF. A cell is also quoted if it starts with U+FEFF, which
  would pass for a byte-order mark, or if it's alone on its line and is empty or `\.`, since some
  readers would skip that line or stop at it.
