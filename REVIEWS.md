# Reviews

## 2027-01-09, of 77dbbac
One bug, of speed. I found no wrong outcome, unmarked guess or panic.

### What I tried
All of it went through an optimized caller, and the answers were judged by separate Python code.
- 46,000 generated tables of 0 to 7 inputs, from empty to complete, with odd rows, awkward names and
  values, renamings, six separators, and each option from its least to the largest Int. Every case
  was asked of `answer` and followed through the sheets, and the notes and cells were recounted.
- 4,000 complete tables built from known categories, each also with its rows and columns shuffled,
  with odd rows planted, and with other options.
- CSV that's cut short, pasted twice or has stray quotes, and sheets given back to `read_csv`.
- Times for tall, wide, sparse and noisy tables of up to 240,000 rows, at several `max_exceptions`.

I had no spreadsheet to open the sheets in.

### Bug: allowing a few exceptions takes minutes on a small table with gaps
**Input.** A points table of 900 cases, with 12 inputs that each have the values 0, 1 and 2. It has
no odd rows. This prints it:
```python
x, rows = 1, {}
while len(rows) < 900:
    x = x * 48271 % 2147483647
    case = tuple(x // 3**i % 3 for i in range(12))
    rows[case] = sum((i + 1) * value for i, value in enumerate(case)) // 20
print(*[f"i{i}" for i in range(12)], "out", sep=",")
for case, outcome in rows.items():
    print(*case, outcome, sep=",")
```
Call `split(table, max_exceptions: 20)`.

**Right answer.** A chain within about 15 s. README.md says that any limit above 0 makes `split`
"about 5 to 25 times as slow", that 900 rows of 12 inputs took 8 s, and to allow a few more
exceptions than you expect.

**What it did.** It took two minutes, or 200 times as long as with no exceptions, to set one case
aside. The chain was correct.

| `max_exceptions` | Time | Exceptions | Cells, from 11,700 |
|-|-|-|-|
| 0 | 0.6 s | 0 | 1,554 |
| 12 | 56 s | 1 | 1,531 |
| 20 | 118 s | 1 | 1,528 |

Other tables with many gaps did the same. 1,500 random cases of 10 such inputs went from 0.5 s to
195 s with a limit of 200. 2,000 cases of 10 inputs with 4 values and random outcomes went from 1 s
to 138 s with a limit of 20.

### For the owner to decide
These look deliberate, or are named in README.md or NOTES.md, but could hurt a user.
1. **A sheet with notes is misread by `read_csv`, with no error.** Take the sheet `2 plan` that
   README.md shows. `note` becomes the outcome, the plans become an input, and the table has just
   one case. README.md says to remove the column first.
2. **`read_csv` doesn't undo `sheets` for padded or empty text.** A table with `y` → `" 3"` and
   `z` → `""` is written exactly, but comes back with `y` → `"3"` and with `z` unspecified.
3. **`*` isn't "any value", and nothing warns of it.** With the rows `young,*,accept`,
   `old,no,accept` and `old,yes,refer`, the case (young, yes) is answered `:inferred("refer")`. Only
   NOTES.md gives this rule. A header that's repeated, as when two files are joined, is likewise
   taken for a case.
4. **A note doesn't say which cases are guesses.** In that same table, every row of the sheet has
   the note, so its reader can't tell any specified outcome from a guess. This is NOTES.md's open
   question.
5. **A category can be named "exceptions".** In README.md's example, the first sheet is then
   `1 exceptions`. README.md says that a case listed on that sheet goes no further, so a reader
   would stop with a category's value for an outcome.
6. **Naming many values of a large table is slow,** since each naming checks every case again. A
   table of 30,000 postcodes by 8 weights took 0.4 s to split, and 29 s to name its 500 zones.
   README.md gives no times for naming.
7. **Exceptions can make noise look like structure.** A complete table of 7 inputs with 3 values and
   random outcomes isn't split by default. With `max_exceptions: 100`, it goes from 17,496 cells to
   3,874, with 77 exceptions and three categories that mean nothing.
8. **The report can show two values alike.** `1`, and `1` followed by U+200E, are both shown as `1`,
   each with its own outcome. A tab and a line break are both shown as U+FFFD. Sheets are exact.
