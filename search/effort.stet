// Counts the work that a search does, so that it can be stopped. Unlike a clock, this gives the
// same chain on every machine.

// A step is one comparison of two outcomes. A search whose effort is spent ends early.
pub data Effort { steps: Int = 0, limit: Int = Int.max_value() }

// A pass over a table takes about this long for each row, since it hashes or allocates.
const steps_per_row = 10

pub fn Effort.add_passes(edit self, count: Int, row_count: Int) {
  @steps += count * row_count * steps_per_row
}

pub fn Effort.is_spent(self) -> Bool { @steps > @limit }

// The search for exceptions may do this many times the work of the one for none, which keeps
// `split` within README.md's 25 times as long.
const max_effort_ratio = 18

// It may always take this many steps, or about half a second, so a small table loses nothing.
const min_steps = 300_000_000

// What the search for exceptions may spend, if the search for none took this effort.
pub fn Effort.allowance_for_exceptions(self) -> Effort {
  Effort { limit: max(@steps * max_effort_ratio, min_steps) }
}

// Looking for suspects may take two thirds of what's left, so that some remains for trying them.
pub fn Effort.share_for_suspects(self) -> Effort { Effort { limit: (@limit - @steps) * 2 / 3 } }

// Counts the work that was done with a share of this effort.
pub fn Effort.add(edit self, share: Effort) { @steps += share.steps }
