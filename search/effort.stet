// Counts the work that a search does, so that it can be stopped. Unlike a clock, this gives the
// same chain on every machine.

// A step is one comparison of two outcomes. A search whose effort is spent ends early.
pub data Effort { steps: Int = 0, limit: Int = Int.max_value() }

// A pass over a table takes about this long for each row, since it hashes or allocates.
const steps_per_row = 10

pub fn Effort.add_passes(edit self, count: Int, row_count: Int) {
  @steps += count * row_count * steps_per_row
}

pub fn Effort.is_spent(self) -> Bool { @steps > @limit }
