# tablesplit
This Stet package splits one large decision table into a *chain* of smaller, linked tables. A table
with hundreds of rows often hides a simple idea, such as three columns that together just mean low,
medium or high risk. The package finds such a group of inputs, and gives it a table of its own,
whose result is a *category* for you to name.

The chain gives every outcome that you specified. It may also answer a case that you left
unspecified, and that answer is always marked as *inferred*.

## From CSV to sheets
Add the package to your project with `stet add DIR local/tablesplit`, where DIR is this folder. This
program reads a table of plans that says nothing about snowy Sundays. It splits the table, names the
category that's found, and prints each table of the chain as a sheet of CSV.

```stet
import local/tablesplit

const plans_csv = """
  sky,wind,day,plan
  sun,calm,Friday,cycle
  sun,calm,Saturday,hike
  sun,calm,Sunday,swim
  sun,gale,Friday,bus
  sun,gale,Saturday,shop
  sun,gale,Sunday,read
  rain,calm,Friday,bus
  rain,calm,Saturday,shop
  rain,calm,Sunday,read
  rain,gale,Friday,bus
  rain,gale,Saturday,shop
  rain,gale,Sunday,read
  snow,calm,Friday,bus
  snow,calm,Saturday,shop
  snow,gale,Friday,bus
  snow,gale,Saturday,shop
  """

fn main() {
  plans = tablesplit.read_csv(plans_csv)
  var chain = tablesplit.split(plans, min_saving: 10)

  chain.name_category("category 1", "weather")
  chain.name_value("weather", "#1", "fine")
  chain.name_value("weather", "#2", "foul")
  for sheet in chain.sheets() { Console.print("{sheet.title}\n{sheet.text}") }

  match chain.answer(["snow", "calm", "Sunday"]) {
    :specified(plan) => Console.print(plan)
    :inferred(plan) => Console.print("{plan}, but that's a guess")
    :unanswered => Console.print("no idea")
  }
}
```
```text
1 weather
sky,wind,weather
sun,calm,fine
sun,gale,foul
rain,calm,foul
rain,gale,foul
snow,calm,foul
snow,gale,foul

2 plan
weather,day,plan,note
fine,Friday,cycle,
fine,Saturday,hike,
fine,Sunday,swim,
foul,Friday,bus,
foul,Saturday,shop,
foul,Sunday,read,This row also answers cases that were unspecified. Those answers are inferred.

read, but that's a guess
```
With a table of your own, print `chain.report()` first, to see what each category holds before you
name it. The report of the chain above looks like this:
```text
sky   wind  ->  weather
sun   calm  ->  fine
sun   gale  ->  foul
rain  calm  ->  foul
rain  gale  ->  foul
snow  calm  ->  foul
snow  gale  ->  foul

weather  day       ->  plan
fine     Friday    ->  cycle
fine     Saturday  ->  hike
fine     Sunday    ->  swim
foul     Friday    ->  bus
foul     Saturday  ->  shop
foul     Sunday    ->  read   (*)

(*) This row also answers cases that were unspecified. Those answers are inferred.
Cells: 36, from 64
```
A table's *cells* are its specified rows times its columns, including the outcome's. The search
tries to leave as few as it can, and here `min_saving: 10` asks that each category save at least 10.

demo/main.stet splits an insurer's table of 243 cases from a CSV file. Build it with
`stet build demo/main.stet -o tmp/demo`, and run `tmp/demo`.

## The calls
| Call | What it does |
|-|-|
| `read_csv(text, separator = ',')` | Reads a table whose first row names the columns, and whose last column is the outcome. Every column needs a name. A blank outcome specifies nothing. |
| `Table(inputs, output)` | Makes a table with these column names, in which every case is unspecified. |
| `table.add(values, outcome)` | Specifies a case. It fails if the case already has another outcome. |
| `table.mention(values)` | Makes known a value that no specified case has. |
| `split(table, max_group_size = 3, min_saving = 1, max_exceptions = 0)` | Returns a `Chain`, after trying groups of up to `max_group_size` columns. Raise `min_saving`, in cells, to have fewer categories to name. |
| `chain.tables` | Holds the linked tables, each after those that it reads. The last gives the outcome. |
| `chain.exceptions` | Holds the table of exceptions, which is read first. It has no rows if there are none. |
| `chain.overrides()` | Returns each exception's `values` and `outcome`, and `tables_give`, which is what the linked tables alone would give it, or none. |
| `chain.answer(values)` | Returns `:specified(outcome)`, `:inferred(outcome)` or `:unanswered`. It fails on a value that the table never mentioned. |
| `chain.name_category(category, name)`, `chain.name_value(category, label, name)` | Rename a category or one of its values. They fail if the name is in use, is empty, or begins or ends with white space. A category can't be called "exceptions" or "inputs left out", in capitals or not. |
| `chain.report()` | Returns the tables as text, with a mark on each row that gives inferred answers. |
| `chain.sheets(separator = ',')` | Returns the tables as CSV, and a list of any inputs left out, with a `title` and a `text` for each. |
| `chain.inferring_rows()`, `chain.unused_inputs()`, `chain.exception_only_inputs()`, `chain.cells()` | Return the report's facts, for a layout of your own. |

Four things may surprise you:
- `*` and `-` are ordinary values, and no row can say "any value".
- The separator isn't guessed, and the wrong one can give nonsense columns or a puzzling error. If
  the lines `age;plan`, `young;a` and `old;b` are read with commas, the error is
  `line 3: the case () has two outcomes, "young;a" and "old;b"`.
- Each naming checks every case again, so naming hundreds of values of a large table is slow.
- A table can't tell which of its answers are inferred. So ask `chain.answer` about a case, and
  don't look it up in `chain.tables` yourself.

## Exceptions
A few one-off rows, such as a special deal or a typing mistake, make the categories bend around
them. If you give `max_exceptions`, `split` may set up to that many specified cases aside and split
the rest. For the plans above, `tablesplit.split(plans, min_saving: 10, max_exceptions: 3).report()`
returns this:
```text
Exceptions, which override the tables below:
sky  wind  day       ->  plan
sun  calm  Friday    ->  cycle  (the tables give bus)
sun  calm  Saturday  ->  hike   (the tables give shop)
sun  calm  Sunday    ->  swim   (the tables give read)

day       ->  plan
Friday    ->  bus
Saturday  ->  shop
Sunday    ->  read  (*)

(*) This row also answers cases that were unspecified. Those answers are inferred.
Inputs that only the exceptions read: sky, wind
Cells: 18, from 64
```
An exception is answered with its own outcome, as specified, and speaks for no other case. Its cells
count in the total, and exceptions are kept only if that's then smaller than with none. An insurer's
table of 648 cases with twelve odd rows takes 411 cells, or 209 with those rows as exceptions.

Allow a few more than you expect. If the limit is too low for all the odd rows, the search picks
some, and a slightly higher limit may pick worse. If it's a large share of the table, ordinary cases
may be set aside too, as they are here, since what counts is the cells. So may a correct row of one
category that differs from another in just that row. Check an exception before you "mend" it.

## Sheets
`chain.sheets()` gives each table as CSV, for people who look cases up in a spreadsheet. It writes
no files.

Read the sheets in order. If there are exceptions, they come first, as `1 exceptions`, and a case
that's listed there has its outcome and goes no further. If any input is read by no linked table,
the next sheet is `inputs left out`, with its number. Under the header `input,value`, it lists the
known values of those inputs, and counts for no cells. **A case has no answer if its value for one
of those inputs isn't listed.** Each other sheet gives a category for a later one to read, and the
last gives the outcome.

The `note` column is only there if a row gives inferred answers, as the snowy Sundays make one do in
the first example. It's on the last sheet, after the outcome. Remove it before you give that sheet
to `read_csv`, which takes the last column for the outcome.

**Import the columns as text,** in UTF-8. Names and values are written exactly as they are, so a
spreadsheet that simply opens the file may turn `007` into 7 or `3-4` into a date, and run `=1+1` as
a formula. Lines end with CR LF, and there's no byte-order mark. A cell that has the separator, a
double quote or a line break is put in double quotes, with its own quotes doubled. A title has the
output's name as it is, so check it for characters such as `/` before you name a file after it.

## What's proved
These rules are proved for every call that returns. They don't rule out a panic, or a long wait. Nor
do they say that `split` finds a split where there is one, which is only tested. The rules for
sheets and CSV rest on the claims of Stet's csv package.
- **Answers.** `answer` gives each specified case its original outcome, marked as specified, be it
  an exception or not. Any other case gets what a reader would find by matching a row in each linked
  table, marked as inferred, or is unanswered if some table has no such row. A case is refused only
  if it has the wrong number of values or an unknown one.
- **Exceptions.** They are exactly the specified cases to which the linked tables give another
  outcome or none. Each has its original outcome, under the original's columns, and `overrides` says
  what the linked tables give it. That their rows are in the original's order is only tested.
- **Marks.** `inferring_rows` has every row of the last table that gives an inferred answer. That it
  has no other row, and that `report` prints a mark on just those rows, is only tested.
- **Sheets.** There's one for the exceptions, if there are any, and one for each linked table. Each
  has its table's header and rows, in order, so it gives the same outcomes. If any input is read by
  no linked table, a sheet before theirs lists every known value of those inputs, and no other. Its
  header and order, and that it has no repeats, are only tested. A CSV reader finds every name and
  value exactly as it is, though `read_csv` would then trim it. On the last sheet, each row that
  gives an inferred answer has the note. That no line has an extra cell, other than in the notes'
  column, is only tested.
- **Naming** changes no answer, whether specified, inferred or unanswered, and leaves the original
  and the exceptions as they were. A new name is refused exactly if there's no such category or
  value, or the name is in use, is empty, is altered by the trimming that `read_csv` does, or would
  call a category "exceptions" or "inputs left out", in capitals or not. A refusal changes nothing.
  Which names count as in use for a category is only tested.
- **Columns.** `Table(…)` has the names that it's given, and is refused only if one is repeated.
- **Contradictions.** `add` refuses a second outcome for a case. A refused row changes nothing, and
  an accepted one changes no other case.
- **CSV.** `read_csv` trims every cell, even one in quotes. If it succeeds, the table has the
  header's columns, in order, and each has a name. It has each case that the trimmed rows specify,
  with its outcome, and no other case. So a text that gives one case two outcomes is never accepted.
  That trimming removes just white space is only tested.

## What's checked on every call
The search isn't proved. Instead, `split` checks the tables that it's about to return, and it's
proved that no chain skips the check. A bug in the search that broke one of these rules would be a
panic, and not a wrong chain.
- The linked tables give every specified outcome exactly, but for at most `max_exceptions` cases.
- The chain never has more cells than the original, counting the exceptions. It has fewer if it has
  any category or exception.
- The linked tables form a tree: each category is read by one later table, and no input is read
  twice.
- Each category saves at least `min_saving` cells, counted on the cases that aren't exceptions. The
  chain as a whole saves at least that many, or none. Leaving an input out only counts in the whole.
- Exceptions are kept only if they leave fewer cells than a chain that `split` first makes without
  any. That this first chain is the one you'd get with `max_exceptions: 0` is only tested.

Naming checks the first three rules again, and keeps each table's number of rows and columns.

## What's only tested
- The search passes the check, finds hidden categories, including those that feed another, and only
  makes a category that merges something. The generated tables have up to eight inputs.
- The search keeps the promise about a few deciding inputs, which is given below. A test tries every
  small group of inputs, in generated tables that are wide and nearly empty.
- Scattered odd rows are found, also among gaps, and the linked tables are then what splitting the
  other cases would give.
- The exceptions in a long price list are just its mistakes.
- The search for exceptions keeps to its time. A script in test/ times one table, and one in slow/
  times many.
- A complete table saves as much as by its best single split, if that meets `min_saving` once the
  inputs that aren't needed are left out. Merely numbering combinations isn't a split.
- The check for a tree, in shape.stet, rejects each kind of wrong link.
- A row that gives no inferred answer isn't marked.
- The report's text, `unused_inputs` and `exception_only_inputs` are right. A test reads the text
  back, and follows every case of a generated table through it.
- The sheets have the right titles and line endings, and the right cells are quoted. Only a row that
  gives an inferred answer has a note, and the notes' column has a name of its own and is only there
  when it's needed. A test follows every case of a generated table through the sheets, with awkward
  names and values, and checks that a value which was never mentioned leads to no answer.
- `read_csv` accepts a valid text, keeps the values of rows with a blank outcome, and reports the
  right line.
- Each refusal gives the right error and message.

## The search, its limits and its times
### Finding categories
For each small group of columns, the search merges the value combinations that never lead to
different outcomes. It tries the groups that save the most cells, looks ahead to see which ends
smallest, and repeats on the tables that result. An input that isn't needed is left out. Splits that
save less than `min_saving` are then undone. If that adds cells, a second search looks for splits
that do save enough.

**If a few inputs decide every specified outcome, the chain has no more cells than a table of just
those inputs,** wherever their columns stand. The limit is that "a few" means up to
`max_group_size`, and that this table has to save `min_saving` cells. For a rule that has more
inputs, the search also guesses which columns are noise, and tries again without them. That often
works, but isn't promised.

The search is a heuristic, so a smaller chain may exist. The emptier a table is, the more of its
combinations merge by chance, so read a category before you believe in it. With gaps, which inputs
are needed can also be a matter of choice, and the chain may read one that it could do without.

### Finding exceptions
To find exceptions, a lenient search merges combinations that nearly agree, and notes the cases that
are outvoted. It does that at several levels of leniency. Each set of cases is set aside in turn,
likeliest first, the rest is split as usual, and the smallest total wins. That repeats for as long
as it gains and has time.

In a chain of 1,000 cells or more, exceptions that save next to nothing are passed over. Mistakes
can also be missed where real categories differ in only a row or two, or where a rule has more
inputs than a group and stands among irrelevant columns.

There's no fixed limit on size: twelve mistyped prices were found among 50,000 zones by 20 weights.
But two limits apply to a long list. That's one with over 100 zones, where zones × zones × weights
is over 2.5 million, as with 360 zones by 20 weights.
- A postcode is only matched with its zone if at least half of its prices agree with the zone's.
- If many zones have prices in common, the search may only have time for the 50 with the fewest
  cases. A mistyped postcode counts as a zone of its own, so it can then be missed if more than 50
  zones are as small.

### Times
Time grows with the rows and with the number of groups, so for a very wide table, lower
`max_group_size`. A combination with gaps is compared with each category that shares a case of the
other inputs, so a tall table with many gaps and many categories is slow too. If `min_saving` calls
for a second search, `split` can take about three times as long.

With `max_exceptions` above 0, `split` takes at most about 25 times as long as with none, or half a
second if that's more. The search counts its work, and then stops with the best that it has, so on a
table with many gaps it may miss a gain. It stops at the same point on every machine.

These times were measured on one core.

| Table | Exceptions allowed | Time |
|-|-|-|
| 729 rows of 6 inputs | None | 5 ms |
| 531,441 rows of 12 inputs | None | 30 s |
| 900 rows of 20 inputs | None | 3 s |
| 900 rows of 30 inputs | None | 17 s |
| Half of the cases of 4 inputs of 24 values, each with a different outcome | None | 25 s |
| The insurer's 648 cases | Some | 0.1 s |
| 19,683 rows of 9 inputs, of which 100 are odd | 100 | 3 s |
| The same table | 12 | 5 s |
| 900 rows of 12 inputs | Some | 12 s |
| 177,147 rows of 11 inputs | Some | 50 s |

## Working on the package
tablesplit.stet is all that callers import. The code in search/ proposes tables, and chain.stet and
its parts check them, answer from them and show them. The longer proofs are in proofs/. NOTES.md has
the rules that a change has to keep, and .ci/run has the commands that it has to pass.

A module's own tests are beside it, in a .tests file of the same name. Tests of the whole package
are in tests/, and what they share is in tests/helpers/. The scripts in test/ and slow/ check times.
