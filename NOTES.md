# Notes

## Open questions
- **What is a cell?** SPEC.md doesn't say. Here it's a cell of a table as it's written down: one
  for each input and one for the outcome, in each specified row. Headers, unspecified cases and
  repeated rows don't count. Counting the full grid of possible cases would report savings for a
  sparse table even where the written tables got larger.
- **Do "the splits that save the most cells" have to be the best possible?** With unspecified
  cases, even the best merge of one group is NP-hard. So the search is a heuristic.
- **May a row say "any value"?** SPEC.md has no such rows, so `*` and `-` are ordinary values.
- **Are two values that look the same one value?** Here they're compared byte for byte. So "café"
  with its accent typed in two ways is two values, as are a word with and without an invisible mark,
  and the labels "low" and "low ". `answer` tells them apart, but the report shows rows that seem to
  contradict each other. The alternative is to refuse a value that looks like another in its column.

## Rules that must always hold
1. Every case that I specified gets exactly my outcome from the chained tables.
2. A split is kept only if it leaves me with fewer cells in all.
3. An answer for a case that I left unspecified is always marked as inferred, and no other is.
4. If I give one case two outcomes, I'm told, and neither is silently chosen.
5. Naming a category never changes an answer.

## Other rules
- A category always merges at least two combinations. Merely numbering a group's combinations can
  save cells, but it isn't done, since it explains nothing. Nor is numbering the combinations of
  smaller groups' categories.
- A split's saving is counted after the inputs that aren't needed have been left out.
- A group may be a single column, whose values are then merged.
- Combinations that are seen to agree are merged first, and then those that merely don't conflict.
- Categories are called "category 1", "category 2" and so on, skipping the names of the original's
  columns. Their values are "#1", "#2" and so on, in the order in which the original reaches them.
- A category's table lists its rows by value. The last table keeps the original's order.
- The original's columns and values can't be renamed.
- If every specified case has the same outcome, the chain is one table with no inputs and one row,
  provided that this saves `min_saving` cells.
- The report's mark is `(*)`, with more stars if a name or a value in its tables contains that.
- In CSV, cells are trimmed of any Unicode white space, empty rows are skipped, and a blank input or
  column name is refused. A row with a blank outcome doesn't cancel another row that specifies the
  same case.
