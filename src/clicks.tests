test "a page is as near as its nearest address" {
  web = Web {
    page_count: 4,
    nodes: [
      Node { page: 0, edges: [Edge { to: 1 }, Edge { to: 3 }] },
      Node { page: 1, edges: [Edge { to: 2 }, Edge { to: 0 }] },
      Node { page: 2 },
      Node { page: 2 },
      Node { page: 3, edges: [Edge { to: 0 }] },
    ],
  }

  expect web.node_distances(Set()) == [0, 1, 2, 1, none]
  expect web.page_distances(Set()) == [0, 1, 1, none]
}

test "a suggested link counts only once it's added" {
  web = Web {
    page_count: 2,
    nodes: [Node { page: 0, edges: [Edge { to: 1, suggestion: 7 }] }, Node { page: 1 }],
  }

  expect web.page_distances(Set.of<Size>([6])) == [0, none]
  expect web.page_distances(Set.of<Size>([7])) == [0, 1]
}
