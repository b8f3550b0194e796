# Reviews

## 2027-01-09, of 77dbbac
One bug, of speed. I found no wrong outcome, unmarked guess or panic.

### What I tried
All of it went through an optimized caller, and the answers were judged by separate Python code.
- 46,000 generated tables of 0 to 7 inputs, from empty to complete, with odd rows, awkward names and
  values, renamings, six separators, and each option from its least to the largest Int. Every case
  was asked of `answer` and followed through the sheets, and the notes and cells were recounted.
- 4,000 complete tables built from known categories, each also with its rows and columns shuffled,
  with odd rows planted, and with other options.
- CSV that's cut short, pasted twice or has stray quotes, and sheets given back to `read_csv`.
- Times for tall, wide, sparse and noisy tables of up to 240,000 rows, at several `max_exceptions`.

I had no spreadsheet to open the sheets in.

### Bug: allowing a few exceptions takes minutes on a small table with gaps
**Input.** A points table of 900 cases, with 12 inputs that each have the values 0, 1 and 2. It has
no odd rows. This prints it:
```python
x, rows = 1, {}
while len(rows) < 900:
    x = x * 48271 % 2147483647
    case = tuple(x // 3**i % 3 for i in range(12))
    rows[case] = sum((i + 1) * value for i, value in enumerate(case)) // 20
print(*[f"i{i}" for i in range(12)], "out", sep=",")
for case, outcome in rows.items():
    print(*case, outcome, sep=",")
```
Call `split(table, max_exceptions: 20)`.

**Right answer.** A chain within about 15 s. README.md says that any limit above 0 makes `split`
"about 5 to 25 times as slow", that 900 rows of 12 inputs took 8 s, and to allow a few more
exceptions than you expect.

**What it did.** It took two minutes, or 200 times as long as with no exceptions, to set one case
aside. The chain was correct.

| `max_exceptions` | Time | Exceptions | Cells, from 11,700 |
|-|-|-|-|
| 0 | 0.6 s | 0 | 1,554 |
| 12 | 56 s | 1 | 1,531 |
| 20 | 118 s | 1 | 1,528 |

Other tables with many gaps did the same. 1,500 random cases of 10 such inputs went from 0.5 s to
195 s with a limit of 200. 2,000 cases of 10 inputs with 4 values and random outcomes went from 1 s
to 138 s with a limit of 20.

### For the owner to decide
These look deliberate, or are named in README.md or NOTES.md, but could hurt a user.
1. **A sheet with notes is misread by `read_csv`, with no error.** Take the sheet `2 plan` that
   README.md shows. `note` becomes the outcome, the plans become an input, and the table has just
   one case. README.md says to remove the column first.
2. **`read_csv` doesn't undo `sheets` for padded or empty text.** A table with `y` → `" 3"` and
   `z` → `""` is written exactly, but comes back with `y` → `"3"` and with `z` unspecified.
3. **`*` isn't "any value", and nothing warns of it.** With the rows `young,*,accept`,
   `old,no,accept` and `old,yes,refer`, the case (young, yes) is answered `:inferred("refer")`. Only
   NOTES.md gives this rule. A header that's repeated, as when two files are joined, is likewise
   taken for a case.
4. **A note doesn't say which cases are guesses.** In that same table, every row of the sheet has
   the note, so its reader can't tell any specified outcome from a guess. This is NOTES.md's open
   question.
5. **A category can be named "exceptions".** In README.md's example, the first sheet is then
   `1 exceptions`. README.md says that a case listed on that sheet goes no further, so a reader
   would stop with a category's value for an outcome.
6. **Naming many values of a large table is slow,** since each naming checks every case again. A
   table of 30,000 postcodes by 8 weights took 0.4 s to split, and 29 s to name its 500 zones.
   README.md gives no times for naming.
7. **Exceptions can make noise look like structure.** A complete table of 7 inputs with 3 values and
   random outcomes isn't split by default. With `max_exceptions: 100`, it goes from 17,496 cells to
   3,874, with 77 exceptions and three categories that mean nothing.
8. **The report can show two values alike.** `1`, and `1` followed by U+200E, are both shown as `1`,
   each with its own outcome. A tab and a line break are both shown as U+FFFD. Sheets are exact.

## 2027-01-09, a second look, of 460fc76
Two more bugs, in both of which `split` misses a plain answer and points at the wrong thing. I found
no wrong outcome for a specified case, unmarked guess or panic. The code hasn't changed since the
review above, so its bug is still open.

### What I tried
Again it went through an optimized caller, and was judged by separate Python code.
- 26,000 generated tables of 6 to 11 inputs and up to 120 rows, with columns that depend on others,
  each with and without exceptions. Every specified case and 100 random ones were asked of `answer`
  and followed through the sheets. A tenth were run twice, with the same report.
- Over 2,000 tables built from known categories, most with gaps, at several values of `min_saving`.
  1,500 were also tried with odd rows planted, and at five values of `max_group_size`.
- Known answers in wide tables with their columns moved, and in tall price lists with odd rows.
- Times for up to 60 inputs, for 65,536 rows of yes and no, and for `answer`, `report` and `sheets`
  on 240,000 rows.
- CSV with the wrong separator or bare CRs, odd names for categories, and README.md's first example
  from another project, which couldn't edit a chain's tables or forge a chain.

### Bug 1: the one input that decides the outcome is reported as not needed
**Input.** 200 cases of 12 inputs, with 10 values each. The outcome is "accept" if `i0` is below 5,
and otherwise "refer". This prints it:
```python
x = 1
print(*[f"i{i}" for i in range(12)], "out", sep=",")
for _ in range(200):
    case = [(x := x * 48271 % 2147483647) % 10 for _ in range(12)]
    print(*case, "accept" if case[0] < 5 else "refer", sep=",")
```
Call `split(table)`.

**Right answer.** One table of 20 cells, from `i0` to `out`. It's what `split` returns if `i0` is
moved to any place from the third to the last. The search may be a heuristic, and README.md warns
of chance merges and of reading a needless input. But SPEC.md's purpose is to find the simple idea
in a table, and no owner would accept losing a one-column rule because its column comes first.

**What it did.** It returned 397 cells, with four categories made of the irrelevant inputs, and
`Inputs that aren't needed: i0, i1, i2, i3, i6, i7, i8, i9`. Of 10,000 random cases, 4,304 were
inferred against the rule, 4,181 by it, and 1,515 were unanswered. With `i0` third, all 10,000
follow the rule. A `max_group_size` of 1, 2 or 4 didn't help, nor did `min_saving` or exceptions.

It isn't rare, and it hides real categories too.
- With 200 cases of 14 inputs of 3 values, where the first three add up to low, medium or high,
  10 of 20 random tables took 354 to 438 cells. With the columns reversed, all 20 took 72.
- The insurer's 648 cases, with six irrelevant columns of 12 random values added on the right, took
  800 to 1,650 cells in 8 tries of 8. With those columns on the left, each took the usual 125.

### Bug 2: in a large price list, typing mistakes are missed, and correct rows are blamed
**Input.** A complete table of 5,000 postcodes by 20 weights. The postcodes fall into 1,000 zones
of five, and 12 scattered prices are 1 too high. This prints it:
```python
x = 1
prices = [[(x := x * 48271 % 2147483647) % 1000 for _ in range(20)] for _ in range(1000)]
print("postcode,weight,price")
for p in range(5000):
    for w in range(20):
        print(p, w, prices[p % 1000][w] + (p % 416 == 100 and w == 7), sep=",")
```
Call `split(table, max_exceptions: 20)`.

**Right answer.** Just those 12 rows as exceptions, and 70,036 cells. Each is the only one of its
zone's five postcodes to differ, and at only one weight. The ticket for exceptions says that the
search "should find scattered odd rows in an otherwise regular table", so that a typing mistake can
be spotted. README.md gives no limit on size for that. With 700 zones of five, it finds all 12.

**What it did.** It listed 19 exceptions, all of postcode 100, for 70,717 cells. 18 of them are
correct prices, shown as in `100  0  ->  155  (the tables give 372)`, and 11 of the 12 mistakes
aren't listed. With a limit of 12, 100 or 1,000, it found no exceptions at all. A list of 2,000
zones did the same.

### For the owner to decide
These go on from the list above.

9. **The sheets don't say that an input was left out.** With the rows `UK,young,refer` and
   `UK,old,accept`, the one sheet has just `age,verdict`, and no note. Its reader gets an unmarked
   "accept" for (FR, old), which `answer` refuses. The report at least names `country`.
10. **A high `min_saving` can refuse a split that saves more than that.** The insurer's table of
    4,536 cells comes back whole at 3,000, though a table for risk alone would save over 4,000. As
    NOTES.md says, a saving is counted after the needless input is left out.
11. **Raising `min_saving` can mix up the real categories,** and not only drop the small ones. In 3%
    of 10,000 runs on tables that needed every input, the chain was over a tenth larger than a chain
    of planted categories that met the minimum. At worst it was 2.9 times as large.
12. **One added row can make a tall table 80 times as slow.** 200,000 products, all priced in EUR,
    took 0.7 s. With one more row, in USD, they took 58 s. README.md warns of tall tables with many
    gaps, but a user may not see that this row makes them.
13. **A wide table of few rows is slow too.** 40 cases of 60 yes-or-no inputs took 49 s, and 8,124
    cases of 22 inputs took 80 s, with the machine's other cores busy.
14. **A file with semicolons can be accepted as one with commas,** if each line has a comma. The
    header `age;price, EUR`, with `young;1,50` and `old;2,50`, gives an outcome `EUR` that's
    always 50.
15. **A name may be blank, or differ from another only by a space.** Values named `low` and `low `
    look the same in the report and in a sheet, but lead to different outcomes.
