// A column whose values have been replaced by numbers, so that the search never compares text.

// Two rows have the same id exactly when they have the same value. Each id is below `count`.
pub data Partition { ids: List<Int>, count: Int }

// Tells rows apart wherever any of the columns does.
pub fn Partition.joint(columns: [Partition], row_count: Int) -> Partition {
  var joint = Partition { ids: List.filled(row_count, 0), count: min(row_count, 1) }
  for column in columns { joint = joint.refined_by(column) }
  joint
}

// Tells rows apart wherever either partition does. The result uses each of its ids, in the order
// in which they first appear.
pub fn Partition.refined_by(self, other: Partition) -> Partition {
  require other.ids.size == @ids.size

  var pairs = Map<(Int, Int), ()>()
  ids = List.filled_by(@ids.size, row => pairs.position_or_insert((@ids[row], other.ids[row]), ()))
  Partition { ids, count: pairs.size }
}

// The first row of each id that's in use.
pub fn Partition.first_rows(self) -> List<Int> {
  var is_seen = List.filled(@count, false), rows = List<Int>()
  for row, id in @ids {
    if not replace(edit is_seen[id], true) { rows.push(row) }
  }

  rows
}

// Keeps just these rows, with the ids that they have.
pub fn Partition.select(self, rows: [Int]) -> Partition {
  Partition { ids: rows.map(row => @ids[row]), count: @count }
}
