// Linked tables that stand in for one original table.

part inferred, left_out, report, savings, sheets, proofs/marks, proofs/naming, proofs/sheet_lines

import csv
import unicode
import ./decision_table {
  Column, Renaming, Table, TableError, has_column_renamed, has_value_renamed, is_case,
}
import ./lookup { column_value, follow, look_up, outcome_for }
import ./proofs/radix
import ./shape { is_tree }

// Each of `tables` reads inputs of the original, or the outputs of earlier tables, by name. The
// last one gives the outcome, and each of the others defines a category.
//
// `exceptions` has the original's columns, and is read first. It's empty unless some were allowed.
//
// The tables alone can't tell a specified case from an inferred one, so the original is kept too.
pub type Chain {
  pub readonly original: Table,
  pub readonly exceptions: Table,
  pub readonly tables: List<Table>,
}
  // No two columns of a table depend on the same input.
  claim is_tree(@tables, @original)
  // The tables give each specified case its outcome, unless it's an exception.
  claim keeps_outcomes(@tables, @exceptions, @original)
  // Each exception is a specified case that they don't get right.
  claim are_needed(@exceptions, @tables, @original)
  claim @exceptions.has_names_of(@original)
  // There are never more cells than in the original, and there are fewer if it was split at all.
  claim total_cells(@tables, @exceptions) <= cell_count(@original)
  claim (@tables.size == 1 and @exceptions.rows.is_empty())
    or total_cells(@tables, @exceptions) < cell_count(@original)

pub type Answer =
  | specified(Text)  // The original has this case, with this outcome.
  | inferred(Text)   // The original doesn't have this case, so the outcome is only a guess.
  | unanswered       // Neither the original nor the chained tables have this case.

pub type NameError =
  | no_category(Text)
  | no_label(category: Text, label: Text)
  | taken(Text)
  | empty
  | padded(Text)    // It begins or ends with white space.
  | reserved(Text)  // It's the title of a sheet that isn't a category's.

NameError is Shown {
  fn text(self) -> Text {
    match self {
      :no_category(name) => "there is no category called \"{name}\""
      :no_label(category, label) => "the category \"{category}\" has no value \"{label}\""
      :taken(name) => "the name \"{name}\" is already in use"
      :empty => "a name can't be empty"
      :padded(name) => "the name \"{name}\" begins or ends with white space"
      :reserved(name) => "a category can't be called \"{name}\", since that's another sheet's title"
    }
  }
}

// Makes an exception of each case that the tables don't get right. Returns none if there are too
// many, or the tables break a rule of Chain. So the code that proposes the tables doesn't have to
// be trusted.
internal fn Chain.checked(
  take original: Table,
  take tables: List<Table>,
  max_exceptions: Int = 0,
) -> Chain? {
  claim if result is some(chain) {
    identical(chain.original, old original)
      and identical(chain.tables, old tables)
      and chain.exceptions.rows.size <= max_exceptions
  }

  exceptions = missed_cases(tables, original)
  if exceptions.rows.size > max_exceptions or not can_stand_in(tables, exceptions, original) {
    return none
  }

  Chain { original, exceptions, tables }
}

// Answers a case, given a value for each input of the original, in the original's order. A value
// that the original never mentions is refused, since it's probably a typing mistake.
pub fn Chain.answer(self, values: [Text]) -> Answer fails TableError {
  claim if @original.rows.get(values) is some(outcome) {
    succeeds and result == :specified(outcome)
  }

  claim if succeeds and not @original.rows.has(values) {
    match outcome_for(@tables, @original, values) {
      some(outcome) => result == :inferred(outcome)
      none => result == :unanswered
    }
  }

  // A case is refused exactly when it's malformed.
  claim succeeds == is_case(@original.inputs, values)

  if @exceptions.rows.get(values) is some(outcome) { return :specified(outcome) }

  is_specified = @original.rows.has(values)
  if not is_specified { @original.check_case(values) }
  outcome = follow(@tables, @original, values) else return :unanswered
  if is_specified { :specified(outcome) } else { :inferred(outcome) }
}

// The cells of all the chained tables together, including the exceptions.
pub fn Chain.cells(self) -> Int {
  claim result == total_cells(@tables, @exceptions)

  @exceptions.cells() + @tables.sum(link => link.cells())
}

// Renames a category, such as "category 1" to "risk", in each table that has it.
pub fn Chain.name_category(edit self, category: Str, name: Str) fails NameError {
  claim identical(@original, old @original) and identical(@exceptions, old @exceptions)
  claim if fails { identical(self, old self) }
  claim answers_alike(self, old self)

  // It's only refused for a reason, and otherwise it changes that name and nothing else.
  claim succeeds
    == ((old self).has_category(category)
      and (name == category
        or (not (old self).has_column(name) and is_clear(name) and not is_sheet_title(name))))
  claim @tables.size == old @tables.size
  claim if succeeds {
    every at, link in old @tables { has_column_renamed(@tables[at], link, category, name) }
  }

  _ = @category(category)
  if name == category { return }
  if @has_column(name) { fail :taken(name) }
  check_name(name)
  lower = name.lower_ascii()
  if lower == exceptions_title or lower == left_out_title { fail :reserved(name) }

  renamed = @tables.map(link => link.with_column_renamed(category, name))
  prove every values: List<Text> {
    outcome_for(renamed, @original, values) == outcome_for(@tables, @original, values)
  } by {
    column_name_keeps_outcome(renamed, @tables, @original, values, category, name)
  }

  @replace_tables(renamed)
}

// Renames one value of a category, such as "#1" to "low", in each table that has it.
pub fn Chain.name_value(edit self, category: Str, label: Str, name: Str) fails NameError {
  claim identical(@original, old @original) and identical(@exceptions, old @exceptions)
  claim if fails { identical(self, old self) }
  claim answers_alike(self, old self)

  // It's only refused for a reason, and otherwise it changes that name and nothing else.
  claim succeeds == (old @tables)[..old @tables.size - 1].any(
    link => link.output.name == category
      and link.output.values.has(label)
      and (name == label or (not link.output.values.has(name) and is_clear(name)))
  )
  claim @tables.size == old @tables.size
  claim if succeeds {
    every at, link in old @tables {
      has_value_renamed(@tables[at], link, Renaming {
        column_name: category,
        from: label,
        to: name,
      })
    }
  }

  labels = @category(category).values
  if not labels.has(label) { fail :no_label(category, label) }
  if name == label { return }

  // Two values with one name would be merged, though they lead to different outcomes.
  if labels.has(name) { fail :taken(name) }
  check_name(name)

  renaming = Renaming { column_name: category, from: label, to: name }
  proof free_in_every_table(@tables, @original, renaming)
  renamed = @tables.map(link => link.with_value_renamed(renaming))
  prove every values: List<Text> {
    outcome_for(renamed, @original, values) == outcome_for(@tables, @original, values)
  } by {
    value_name_keeps_outcome(renamed, @tables, @original, values, renaming)
  }

  @replace_tables(renamed)
}

fn check_name(name: Str) fails NameError {
  claim succeeds == is_clear(name)

  if name.is_empty() { fail :empty }
  if unicode.trim(name) != name { fail :padded(name) }
}

// Whether two chains give the same answer to every case, be it specified, inferred or unanswered.
spec fn answers_alike(a: Chain, b: Chain) -> Bool {
  identical(a.original, b.original) and every values: List<Text> {
    outcome_for(a.tables, a.original, values) == outcome_for(b.tables, b.original, values)
  }
}

// Whether a name can be seen, and has no space around it to make it look like another.
spec fn is_clear(name: Str) -> Bool { name.size > 0 and unicode.trim(name) == name }

// Whether a category's sheet would pass for one of those that are read in another way.
spec fn is_sheet_title(name: Str) -> Bool {
  name.lower_ascii() == "exceptions" or name.lower_ascii() == "inputs left out"
}

spec fn Chain.has_category(self, name: Str) -> Bool {
  any at in 0..@tables.size - 1 { @tables[at].output.name == name }
}

fn Chain.has_column(self, name: Str) -> Bool {
  @original.has_column(name) or @tables.any(link => link.has_column(name))
}

fn Chain.category(self, name: Str) -> Column fails NameError {
  if name == @original.output.name { fail :no_category(name) }
  link = @tables.first_where(link => link.output.name == name) else fail :no_category(name)
  link.output
}

fn Chain.replace_tables(edit self, take renamed: List<Table>) {
  if missed_cases(renamed, @original).rows != @exceptions.rows
      or not can_stand_in(renamed, @exceptions, @original) {
    panic("a name that nothing else has changes no outcome")
  }

  @tables = renamed
}

fn can_stand_in(tables: [Table], exceptions: Table, original: Table) -> Bool {
  cells = exceptions.cells() + tables.sum(link => link.cells())
  is_one_table = tables.size == 1 and exceptions.rows.is_empty()
  is_small_enough = cells < original.cells() or (cells == original.cells() and is_one_table)
  is_small_enough and is_tree(tables, original)
}

spec fn cell_count(link: Table) -> Int { link.rows.size * link.inputs.size + link.rows.size }

spec fn total_cells(tables: [Table], exceptions: Table) -> Int {
  cell_count(exceptions) + tables.sum(link => cell_count(link))
}

spec fn keeps_outcomes(tables: [Table], exceptions: Table, original: Table) -> Bool {
  every values, outcome in original.rows {
    exceptions.rows.has(values) or outcome_for(tables, original, values) == outcome
  }
}

spec fn are_needed(exceptions: Table, tables: [Table], original: Table) -> Bool {
  every values, outcome in exceptions.rows {
    original.rows.get(values) == outcome and outcome_for(tables, original, values) != outcome
  }
}

// The specified cases to which the tables give another outcome, or none, in the original's order.
fn missed_cases(tables: [Table], original: Table) -> Table {
  claim keeps_outcomes(tables, result, original) and are_needed(result, tables, original)
  claim result.has_names_of(original)

  var missed = Table(original.inputs.map(column => column.name), original.output.name) catch _ {
    panic("the original's columns have different names")
  }

  for values, outcome in original.rows {
    if follow(tables, original, values) == outcome { continue }
    missed.add(values, outcome) catch _ { panic("the original has one row for each case") }
  }

  missed
}
