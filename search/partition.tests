fn column(ids: [Int]) -> Partition { Partition { ids: copy ids, count: 256 } }

test "rows share a joint id exactly when they agree in every column" (rows: List<(u8, Bool)>) {
  columns = [column(rows.map(row => Int(row.0))), column(rows.map(row => Int(row.1)))]
  joint = Partition.joint(columns, rows.size)
  expect joint.count == Set.of(rows).size
  expect joint.select(joint.first_rows()).ids == List.filled_by(joint.count, id => id)
  for a in 0..rows.size {
    for b in 0..a {
      expect (joint.ids[a] == joint.ids[b]) == (rows[a] == rows[b])
    }
  }
}

expect Partition.joint([], 2) == Partition { ids: [0, 0], count: 1 }
expect Partition.joint([], 0) == Partition { ids: [], count: 0 }
expect column([7, 7, 3, 7, 5]).first_rows() == [0, 2, 4]
