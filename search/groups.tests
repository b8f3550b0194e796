import ./node { Field }

// A table with every case of three inputs, each of which is 0, 1, 2 or 3.
fn complete(outcome: fn(Int, Int, Int) -> Int) -> Node {
  fields =
    [16, 4, 1].map(step => Partition { ids: List.filled_by(64, row => row / step % 4), count: 4 })
  ids = List.filled_by(
    64,
    row => outcome(fields[0].ids[row], fields[1].ids[row], fields[2].ids[row]),
  )
  Node(List.filled_by(3, at => Field { source: :input(at), values: fields[at] }), Partition {
    ids,
    count: 64,
  })
}

fn ranked(node: Node, max_group_size: Int) -> List<Group> {
  var effort = Effort.unlimited()
  ranked_groups(node, max_group_size, edit effort)
}

test "a group is found even if its columns aren't side by side" {
  node = complete((a, b, c) => (a + c) % 4 * 4 + b)
  expect ranked(node, 3) == [Group { members: [0, 2], category_count: 4, saving: 256 - 48 - 48 }]
  expect ranked(node, 1) == []

  var effort = Effort.unlimited()
  categories = categories_by_row(node, [0, 2], edit effort)
  expect categories.refined_by(node.fields[1].values).count == 16
  expect categories.ids == List.filled_by(64, row => (row / 16 + row) % 4)
}

test "the largest saving comes first, and a column that doesn't matter needs no table" {
  expect ranked(complete((a, _, c) => a / 2 * 4 + c), 1) == [
    Group { members: [1], category_count: 1, saving: 256 - 48 },
    Group { members: [0], category_count: 2, saving: 256 - 128 - 8 },
  ]
}

test "a group that merges nothing is left out, though naming its combinations would save cells" {
  expect ranked(complete((a, b, c) => a * 16 + b * 4 + c), 3) == []
}
