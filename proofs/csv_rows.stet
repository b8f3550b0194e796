// Why `read_csv` keeps every row: the table always has just the rows that have been read so far.

part of from_csv

spec fn unread_rows(reader: csv.Reader) -> List<List<List<u8>>> {
  filled_rows(csv.table_of(reader.remaining(), reader.separator_byte()))
}

spec fn has_cells(row: [Text], cells: [List<u8>]) -> Bool {
  row.size == cells.size and every at, cell in row { cell.bytes == cells[at] }
}

// Whether the table has gained just what the row specifies, and has lost nothing.
spec fn is_added(after: Table, before: Table, row: [Text]) -> Bool {
  if row.size == 0 { return false }
  last = row.size - 1
  if row[last].size == 0 { return identical(after.rows, before.rows) }
  after.rows.get(row[..last]) == row[last]
    and (before.rows.get(row[..last]) is none or before.rows.get(row[..last]) == row[last])
    and every other: List<Text> {
      other == row[..last] or after.rows.get(other) == before.rows.get(other)
    }
}

proof fn row_is_kept(
  after: Table,
  before: Table,
  rows: [List<List<u8>>],
  cells: List<List<u8>>,
  row: [Text],
) {
  require has_just_rows(before, rows), has_cells(row, cells), is_added(after, before, row)
  claim has_just_rows(after, rows + [cells])

  prove every values, outcome in before.rows { after.rows.get(values) == outcome }
}
