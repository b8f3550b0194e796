// An input of the original is *left out* if no linked table reads it.
//
// Exceptions read every input. So the inputs that are left out are all `unused_inputs` if a chain
// has no exceptions, and are all `exception_only_inputs` if it has any.

part of chain

// The inputs that are left out, and that no exception needs either. The specified outcomes can be
// told without them.
pub fn Chain.unused_inputs(self) -> List<Column> {
  if @exceptions.rows.is_empty() { @left_out_inputs() } else { [] }
}

// The inputs that are left out, but that are needed to tell whether a case is an exception.
pub fn Chain.exception_only_inputs(self) -> List<Column> {
  if @exceptions.rows.is_empty() { [] } else { @left_out_inputs() }
}

fn Chain.left_out_inputs(self) -> List<Column> {
  @original.inputs.filter(input => @is_left_out(input))
}

fn Chain.is_left_out(self, input: Column) -> Bool {
  not @tables.any(link => link.has_column(input.name))
}
