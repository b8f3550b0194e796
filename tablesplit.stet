// Factors one large decision table into smaller chained tables, by finding groups of inputs that
// matter only through a hidden category.

pub module

import ./chain
import ./decision_table

pub type Table = decision_table.Table
pub type Column = decision_table.Column
pub type TableError = decision_table.TableError
pub type Chain = chain.Chain
pub type Answer = chain.Answer
