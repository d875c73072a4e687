import ./clicks { Node }

// A web of five pages with one address each. A link is its two ends and, if it's only suggested,
// its number.
fn web_of(links: [(Size, Size, Size?)]) -> Web {
  var nodes = List.filled_by(5, page => Node { page })
  for (from, to, suggestion) in links { nodes[from].edges.push(Edge { to, suggestion }) }
  Web { nodes, page_count: 5 }
}

test "a suggestion is dropped if a later one leads to its page" {
  web = web_of([(0, 1, 0), (0, 2, 1), (2, 1, none), (0, 3, none), (0, 4, none)])
  expect prune(web, [0, 1]) == Set.of<Size>([1])
}

test "of two ways into a ring, the first is kept" {
  web = web_of([(0, 1, 0), (0, 2, 1), (1, 2, none), (2, 1, none), (0, 3, none), (0, 4, none)])
  expect prune(web, [0, 1]) == Set.of<Size>([0])
  expect prune(web, [1, 0]) == Set.of<Size>([1])
}

test "there's no answer if the proposals leave a page stranded" {
  expect prune(web_of([(0, 1, 0)]), [0]) is none
}

type Small = Int where 0 <= it <= 4

test "pruning is the same as trying every suggestion" (links: List<(Small, Small, Small?)>) {
  var all_links: List<(Size, Size, Size?)> = [(0, 1, 1), (0, 2, 2), (0, 3, 3), (0, 4, 4)]
  for (from, to, suggestion) in links { all_links.push((from, to, suggestion)) }
  web = web_of(all_links)

  var kept: List<Size> = [0, 1, 2, 3, 4]
  for suggestion in reverse 0..5 {
    fewer = kept.filter(other => other != suggestion)
    if reaches_all(web, Set.of(fewer)) { kept = fewer }
  }

  expect prune(web, [0, 1, 2, 3, 4]) == Set.of(kept)
}
