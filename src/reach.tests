import ./clicks { Edge, Node }

test "suggested links are read only at the addresses that were fixed when the Reach was made" {
  // Page 1 leads to a second address of the front page, from which the link to 2 leads to 3.
  nodes: List<Node> = [
    Node { page: 0, edges: [Edge { to: 1, suggestion: 1 }, Edge { to: 2, suggestion: 2 }] },
    Node { page: 1, edges: [Edge { to: 4 }] },
    Node { page: 2 },
    Node { page: 3 },
    Node { page: 0, edges: [Edge { to: 3, suggestion: 2 }] },
  ]
  web = Web { nodes, page_count: 4 }

  var from_today = Reach.at_least(web, Set())
  expect from_today.add(web, 1) == [1]
  expect from_today.add(web, 2) == [2]

  var with_first = Reach.at_least(web, Set.of<Size>([1]))
  expect with_first.add(web, 1) == []
  expect with_first.add(web, 2).sorted() == [2, 3]

  var hopeful = Reach.at_most(web, Set.of<Size>([1, 2]))
  expect hopeful.add(web, 2).sorted() == [2, 3]
  expect hopeful.add(web, 1) == [1]
}
