// Linked tables that stand in for one original table.

part report, savings, proofs/marks, proofs/naming

import unicode
import ./decision_table {
  Column, Renaming, Table, TableError, has_column_renamed, has_value_renamed, is_case,
}
import ./lookup { column_value, follow, look_up, outcome_for }
import ./proofs/radix
import ./shape { is_tree }

// Each of `tables` reads inputs of the original, or the outputs of earlier tables, by name. The
// last one gives the outcome, and each of the others defines a category.
//
// The tables alone can't tell a specified case from an inferred one, so the original is kept too.
pub type Chain { pub readonly original: Table, pub readonly tables: List<Table> }
  // No two columns of a table depend on the same input.
  claim is_tree(@tables, @original)
  // The tables give each specified case its outcome.
  claim keeps_outcomes(@tables, @original)
  // They never have more cells than the original, and have fewer if it was split at all.
  claim @tables.sum(link => cell_count(link)) <= cell_count(@original)
  claim @tables.size == 1 or @tables.sum(link => cell_count(link)) < cell_count(@original)

pub type Answer =
  | specified(Text)  // The original has this case, with this outcome.
  | inferred(Text)   // The original doesn't have this case, so the outcome is only a guess.
  | unanswered       // Neither the original nor the chained tables have this case.

pub type NameError = no_category(Text) | no_label(category: Text, label: Text) | taken(Text)

NameError is Shown {
  fn text(self) -> Text {
    match self {
      :no_category(name) => "there is no category called \"{name}\""
      :no_label(category, label) => "the category \"{category}\" has no value \"{label}\""
      :taken(name) => "the name \"{name}\" is already in use"
    }
  }
}

// Returns none if the tables break a rule of Chain. So the code that proposes the tables doesn't
// have to be trusted.
internal fn Chain.checked(take original: Table, take tables: List<Table>) -> Chain? {
  claim if result is some(chain) {
    identical(chain.original, old original) and identical(chain.tables, old tables)
  }

  if can_stand_in(tables, original) { Chain { original, tables } } else { none }
}

// Answers a case, given a value for each input of the original, in the original's order. A value
// that the original never mentions is refused, since it's probably a typing mistake.
pub fn Chain.answer(self, values: [Text]) -> Answer fails TableError {
  claim if @original.rows.get(values) is some(outcome) {
    succeeds and result == :specified(outcome)
  }

  claim if succeeds and not @original.rows.has(values) {
    match outcome_for(@tables, @original, values) {
      some(outcome) => result == :inferred(outcome)
      none => result == :unanswered
    }
  }

  // A case is refused exactly when it's malformed.
  claim succeeds == is_case(@original.inputs, values)

  is_specified = @original.rows.has(values)
  if not is_specified { @original.check_case(values) }
  outcome = follow(@tables, @original, values) else return :unanswered
  if is_specified { :specified(outcome) } else { :inferred(outcome) }
}

// The cells of all the chained tables together.
pub fn Chain.cells(self) -> Int {
  claim result == @tables.sum(link => cell_count(link))

  @tables.sum(link => link.cells())
}

// Renames a category, such as "category 1" to "risk", in each table that has it.
pub fn Chain.name_category(edit self, category: Str, name: Str) fails NameError {
  claim identical(@original, old @original)
  claim if fails { identical(self, old self) }
  claim answers_alike(self, old self)

  // It's only refused for a reason, and otherwise it changes that name and nothing else.
  claim succeeds
    == ((old self).has_category(category) and (name == category or not (old self).has_column(name)))
  claim @tables.size == old @tables.size
  claim if succeeds {
    every at, link in old @tables { has_column_renamed(@tables[at], link, category, name) }
  }

  _ = @category(category)
  if name == category { return }
  if @has_column(name) { fail :taken(name) }

  renamed = @tables.map(link => link.with_column_renamed(category, name))
  prove every values: List<Text> {
    outcome_for(renamed, @original, values) == outcome_for(@tables, @original, values)
  } by {
    column_name_keeps_outcome(renamed, @tables, @original, values, category, name)
  }

  @replace_tables(renamed)
}

// Renames one value of a category, such as "#1" to "low", in each table that has it.
pub fn Chain.name_value(edit self, category: Str, label: Str, name: Str) fails NameError {
  claim identical(@original, old @original)
  claim if fails { identical(self, old self) }
  claim answers_alike(self, old self)

  // It's only refused for a reason, and otherwise it changes that name and nothing else.
  claim succeeds == (old @tables)[..old @tables.size - 1].any(
    link => link.output.name == category
      and link.output.values.has(label)
      and (name == label or not link.output.values.has(name))
  )
  claim @tables.size == old @tables.size
  claim if succeeds {
    every at, link in old @tables {
      has_value_renamed(@tables[at], link, Renaming {
        column_name: category,
        from: label,
        to: name,
      })
    }
  }

  labels = @category(category).values
  if not labels.has(label) { fail :no_label(category, label) }
  if name == label { return }

  // Two values with one name would be merged, though they lead to different outcomes.
  if labels.has(name) { fail :taken(name) }

  renaming = Renaming { column_name: category, from: label, to: name }
  proof free_in_every_table(@tables, @original, renaming)
  renamed = @tables.map(link => link.with_value_renamed(renaming))
  prove every values: List<Text> {
    outcome_for(renamed, @original, values) == outcome_for(@tables, @original, values)
  } by {
    value_name_keeps_outcome(renamed, @tables, @original, values, renaming)
  }

  @replace_tables(renamed)
}

// Whether two chains give the same answer to every case, be it specified, inferred or unanswered.
spec fn answers_alike(a: Chain, b: Chain) -> Bool {
  identical(a.original, b.original) and every values: List<Text> {
    outcome_for(a.tables, a.original, values) == outcome_for(b.tables, b.original, values)
  }
}

spec fn Chain.has_category(self, name: Str) -> Bool {
  any at in 0..@tables.size - 1 { @tables[at].output.name == name }
}

fn Chain.has_column(self, name: Str) -> Bool {
  @original.has_column(name) or @tables.any(link => link.has_column(name))
}

fn Chain.category(self, name: Str) -> Column fails NameError {
  if name == @original.output.name { fail :no_category(name) }
  link = @tables.first_where(link => link.output.name == name) else fail :no_category(name)
  link.output
}

fn Chain.replace_tables(edit self, take renamed: List<Table>) {
  if not can_stand_in(renamed, @original) { panic("an unused name changes no outcome") }
  @tables = renamed
}

fn can_stand_in(tables: [Table], original: Table) -> Bool {
  cells = tables.sum(link => link.cells())
  is_small_enough = cells < original.cells() or (cells == original.cells() and tables.size == 1)
  is_small_enough and is_tree(tables, original) and reproduces(tables, original)
}

spec fn cell_count(link: Table) -> Int { link.rows.size * link.inputs.size + link.rows.size }

spec fn keeps_outcomes(tables: [Table], original: Table) -> Bool {
  every values, outcome in original.rows { outcome_for(tables, original, values) == outcome }
}

fn reproduces(tables: [Table], original: Table) -> Bool {
  claim result == keeps_outcomes(tables, original)

  original.rows.all((values, outcome) => follow(tables, original, values) == outcome)
}
