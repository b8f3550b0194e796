// The exact titles and texts of a chain's sheets.

import ./helpers/samples { referrals, table_of, weather }
import ../tablesplit { Chain, Sheet, Table, read_csv, split }

fn sheet(title: Str, lines: [Text]) -> Sheet { Sheet { title, text: lines.join("\r\n") + "\r\n" } }

fn named_chain(plans: Table) -> Chain {
  var chain = split(plans, min_saving: 10)
  chain.name_category("category 1", "weather")
  chain.name_value("weather", "#1", "fine")
  chain.name_value("weather", "#2", "foul")
  chain
}

test "each table has a sheet, with the names that were given" {
  expect named_chain(weather()).sheets() == [
    sheet("1 weather", [
      "sky,wind,weather", "sun,calm,fine", "sun,gale,foul", "rain,calm,foul", "rain,gale,foul",
      "snow,calm,foul", "snow,gale,foul",
    ]),
    sheet("2 plan", [
      "weather,day,plan", "fine,Friday,cycle", "fine,Saturday,hike", "fine,Sunday,swim",
      "foul,Friday,bus", "foul,Saturday,shop", "foul,Sunday,read",
    ]),
  ]
}

test "a category that hasn't been named has its number" {
  sheets = split(weather(), min_saving: 10).sheets()
  expect sheets.map(each => each.title) == ["1 category 1", "2 plan"]
  expect sheets[0].text.starts_with("sky,wind,category 1\r\nsun,calm,#1\r\n")
}

test "an input that no table reads has its values listed, on a sheet that counts for no cells" {
  chain = split(table_of(["country age verdict", "UK young refer", "UK old accept"]))
  expect chain.sheets() == [
    sheet("1 inputs left out", ["input,value", "country,UK"]),
    sheet("2 verdict", ["age,verdict", "young,refer", "old,accept"]),
  ]
  expect chain.cells() == 4
  expect chain.report() == """
    age    ->  verdict
    young  ->  refer
    old    ->  accept

    Inputs that aren't needed: country
    Cells: 4, from 6

    """
}

test "the exceptions come first, with no remarks, and then the inputs that only they read" {
  expect split(weather(), min_saving: 10, max_exceptions: 3).sheets() == [
    sheet("1 exceptions", [
      "sky,wind,day,plan", "sun,calm,Friday,cycle", "sun,calm,Saturday,hike",
      "sun,calm,Sunday,swim",
    ]),
    sheet("2 inputs left out", [
      "input,value", "sky,sun", "sky,rain", "sky,snow", "wind,calm", "wind,gale",
    ]),
    sheet("3 plan", ["day,plan", "Friday,bus", "Saturday,shop", "Sunday,read"]),
  ]
}

const note = "This row also answers cases that were unspecified. Those answers are inferred."

test "a row that gives inferred answers has a note, in a column after the outcome" {
  expect named_chain(weather(has_snowy_sundays: false)).sheets() == [
    named_chain(weather()).sheets()[0],
    sheet("2 plan", [
      "weather,day,plan,note",
      "fine,Friday,cycle,",
      "fine,Saturday,hike,",
      "fine,Sunday,swim,",
      "foul,Friday,bus,",
      "foul,Saturday,shop,",
      "foul,Sunday,read,{note}",
    ]),
  ]
}

test "the exceptions have no notes" {
  chain = split(weather(has_snowy_sundays: false), min_saving: 10, max_exceptions: 3)
  complete = split(weather(), min_saving: 10, max_exceptions: 3).sheets()
  expect chain.sheets() == [
    complete[0],
    complete[1],
    sheet("3 plan", ["day,plan,note", "Friday,bus,", "Saturday,shop,", "Sunday,read,{note}"]),
  ]
}

test "a gap that no row answers needs no notes" {
  plans = table_of(["sky day plan", "sun Friday cycle", "sun Sunday swim", "rain Friday bus"])
  expect split(plans).sheets()
    == [sheet("1 plan", ["sky,day,plan", "sun,Friday,cycle", "sun,Sunday,swim", "rain,Friday,bus"])]
}

test "the notes don't take the name of a column, even one that no table reads" {
  var plans = table_of(["note plan", "a walk", "b walk"])
  plans.mention(["c"])
  expect split(plans).sheets() == [
    sheet("1 inputs left out", ["input,value", "note,a", "note,b", "note,c"]),
    sheet("2 plan", ["plan,note 2", "walk,{note}"]),
  ]
}

test "the notes give way to a category called note, for as long as it has that name" {
  var chain = split(weather(has_snowy_sundays: false), min_saving: 10)
  chain.name_category("category 1", "note")
  expect chain.sheets().map(each => each.title) == ["1 note", "2 plan"]
  expect chain.sheets()[1].text.lines()[0] == "note,day,plan,note 2"

  chain.name_category("note", "weather")
  expect chain.sheets().map(each => each.title) == ["1 weather", "2 plan"]
  expect chain.sheets()[1].text.lines()[0] == "weather,day,plan,note"
}

test "a cell is quoted if it has a quote or the chosen separator" {
  var jobs = Table(["size"], "job")
  jobs.add([`5" pipe`], "cut, then bend")
  jobs.add(["small"], "a;b")

  with_commas = split(jobs).sheets()
  expect with_commas == [sheet("1 job", ["size,job", `"5"" pipe","cut, then bend"`, "small,a;b"])]
  expect read_csv(with_commas[0].text) == jobs

  with_semicolons = split(jobs).sheets(separator: ';')
  expect with_semicolons
    == [sheet("1 job", ["size;job", `"5"" pipe";cut, then bend`, `small;"a;b"`])]
  expect read_csv(with_semicolons[0].text, ';') == jobs
}

test "a table with no inputs has one column" {
  expect split(referrals(), max_exceptions: 1).sheets() == [
    sheet("1 exceptions", ["a,b,c,verdict", "3,3,3,refer"]),
    sheet("2 inputs left out", [
      "input,value", "a,1", "a,2", "a,3", "b,1", "b,2", "b,3", "c,1", "c,2", "c,3",
    ]),
    sheet("3 verdict", ["verdict", "accept"]),
  ]
}

test "a value that only an exception has is listed, and makes the other answers guesses" {
  var original = referrals()
  original.add(["4", "1", "1"], "refer")
  expect split(original, max_exceptions: 2).sheets() == [
    sheet("1 exceptions", ["a,b,c,verdict", "3,3,3,refer", "4,1,1,refer"]),
    sheet("2 inputs left out", [
      "input,value", "a,1", "a,2", "a,3", "a,4", "b,1", "b,2", "b,3", "c,1", "c,2", "c,3",
    ]),
    sheet("3 verdict", ["verdict,note", "accept,{note}"]),
  ]
}

test "a table with no rows has only its header" {
  expect split(Table(["a", "b"], "verdict")).sheets() == [sheet("1 verdict", ["a,b,verdict"])]
}

// The only sheet of a table that has no inputs, and this as both its outcome and the outcome's
// name.
fn sheet_of_only(cell: Str) -> Sheet {
  var lone = Table([], cell)
  lone.add([], cell)
  split(lone).sheets()[0]
}

test "nothing is trimmed, or added to stop a spreadsheet from converting a cell" {
  cell = each("=1+1", "+44", "-", "@home", "007", "3-4", "'a", " a ", "a\tb", "é")
  expect sheet_of_only(cell) == sheet("1 {cell}", [cell, cell])
}

test "a cell is quoted if a reader would otherwise split it, skip it or take it for a mark" {
  cell = each("a\nb", "a\rb", "a\r\nb", "", "\\.", "\u{feff}a")
  expect sheet_of_only(cell) == sheet("1 {cell}", ["\"{cell}\"", "\"{cell}\""])
}
