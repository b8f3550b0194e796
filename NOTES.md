# Notes

## Open questions
- **What is a cell?** SPEC.md doesn't say. Here it's a cell of a table as it's written down: one
  for each input and one for the outcome, in each specified row. Headers, unspecified cases and
  repeated rows don't count. Counting the full grid of possible cases would report savings for a
  sparse table even where the written tables got larger.
- **Do "the splits that save the most cells" have to be the best possible?** With unspecified
  cases, even the best merge of one group is NP-hard. So the search is a heuristic.
- **May a row say "any value"?** SPEC.md has no such rows, so `*` and `-` are ordinary values.

## Rules that must always hold
1. Every case that I specified gets exactly my outcome from the chained tables.
2. A split is kept only if it leaves me with fewer cells in all.
3. An answer for a case that I left unspecified is always marked as inferred, and no other is.
4. If I give one case two outcomes, I'm told, and neither is silently chosen.
5. Naming a category never changes an answer.
