import graph { Graph }

test number {
  []                 => []
  [[], [0], [1]]     => [0, 1, 2]
  [[1], [2], []]     => [2, 1, 0]
  [[1], [0, 2], [2]] => [1, 1, 0]
}

test "every graph of up to four nodes is numbered as the graph library does" {
  for size in 1..=4 {
    for bits in 0..1 << (size * size) {
      expect_as_library(List.filled_by(size, node => {
        List
          .filled_by(size, target => Size(target))
          .filter(target => ((bits >> (node * size + target)) & 1) == 1)
      }))
    }
  }
}

test "so is any larger graph" (targets: List<List<u8>>) {
  expect_as_library(targets.map(list => list.first_items(3).map(n => Size(Int(n) % targets.size))))
}

fn expect_as_library(edges: [List<Size>]) {
  library = Graph.of_lists(edges.map(targets => targets.map(target => Int(target))))
  expect number(edges) == library.strongly_connected_components().labels.map(label => Size(label))
}
