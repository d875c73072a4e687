// Who can get where, and in how many clicks. This module knows nothing of files or addresses.
part proofs/clicks

// A link that can be clicked. If it's only a suggestion so far, it has that suggestion's number.
pub data Edge { to: Size, suggestion: Size? = none }

// A page at one of its addresses.
pub data Node { page: Size, edges: List<Edge> = [] }

// Readers start at the first node, which is the front page. The `skipped` pages needn't be reached.
pub data Web { nodes: List<Node>, page_count: Size, skipped: Set<Size> = Set() }
  where nodes.size > 0,
    every node in nodes { node.page < page_count },
    every node in nodes {
      every edge in node.edges { edge.to < nodes.size }
    }

// Whether the link is there, once the suggestions in `added` have been taken up.
pub fn Edge.exists(self, added: Set<Size>) -> Bool {
  match @suggestion {
    some(suggestion) => added.has(suggestion)
    none => true
  }
}

pub spec fn is_link(web: Web, added: Set<Size>, from: Int, to: Int) -> Bool {
  0 <= from < web.nodes.size and any edge in web.nodes[from].edges {
    edge.to == to and (if edge.suggestion is some(suggestion) { added.has(suggestion) })
  }
}

// Whether some series of exactly that many clicks leads from the front page to the node.
pub spec fn leads_to(web: Web, added: Set<Size>, node: Int, clicks: Int) -> Bool {
  decreases max(clicks, 0)

  if clicks <= 0 { return clicks == 0 and node == 0 }
  any from in 0..web.nodes.size {
    is_link(web, added, from, node) and leads_to(web, added, from, clicks - 1)
  }
}

// The same, for any of a page's addresses.
pub spec fn leads_to_page(web: Web, added: Set<Size>, page: Int, clicks: Int) -> Bool {
  any node in 0..web.nodes.size {
    web.nodes[node].page == page and leads_to(web, added, node, clicks)
  }
}

// Returns the fewest clicks to each node, or none if it can't be reached.
pub fn Web.node_distances(self, added: Set<Size>) -> List<Size?> {
  claim result.size == @nodes.size
  claim every node, distance in result {
    if distance is some(clicks) { leads_to(self, added, node, clicks) }
  }

  claim every node, distance in result {
    every clicks: Size {
      if leads_to(self, added, node, clicks) { distance is some(fewest) and fewest <= clicks }
    }
  }

  var distances = List<Size?>.filled(@nodes.size, none)
  distances[0] = 0
  var frontier: List<Size> = [0]
  var clicks: Size = 0
  while not frontier.is_empty() {
    // Every node within `clicks` has its distance, and the frontier has the farthest of them.
    invariant is_complete(self, added, distances, clicks)
      and is_frontier(distances, frontier, clicks)
    decreases unmarked(distances) + frontier.size

    frontier = @advance(added, edit distances, frontier, clicks)
    clicks += 1
  }

  prove every node, distance in distances {
    every any_clicks: Size {
      if leads_to(self, added, node, any_clicks) { distance is some(d) and d <= any_clicks }
    }
  } by {
    no_shortcut(self, added, distances, clicks, node, any_clicks)
  }

  distances
}

// Marks the nodes that are one click beyond the frontier, and returns them.
fn Web.advance(
  self,
  added: Set<Size>,
  edit distances: List<Size?>,
  frontier: [Size],
  clicks: Size,
) -> List<Size> {
  proved require distances.size == @nodes.size
  proved require is_sound(self, added, distances, clicks)
  proved require is_complete(self, added, distances, clicks)
  proved require is_frontier(distances, frontier, clicks)
  claim distances.size == @nodes.size
  claim is_sound(self, added, distances, clicks + 1)
  claim is_complete(self, added, distances, clicks + 1)
  claim is_frontier(distances, result, clicks + 1)
  claim unmarked(distances) + result.size == unmarked(old distances)

  var next = List<Size>()
  for done, from in frontier {
    invariant every i in 0..done { is_followed(self, added, distances, frontier[i], clicks + 1) }

    for at, edge in @nodes[from].edges {
      invariant unmarked(distances) + next.size == unmarked(old distances)
      invariant every j in 0..at {
        if @nodes[from].edges[j].exists(added) { distances[@nodes[from].edges[j].to] is not none }
      }

      if edge.exists(added) and distances[edge.to] is none {
        distances[edge.to] = clicks + 1
        next.push(edge.to)
      }
    }
  }

  next
}

// Returns the fewest clicks to each page, at whichever address is nearest.
pub fn Web.page_distances(self, added: Set<Size>) -> List<Size?> {
  claim result.size == @page_count

  // A reader can get there in that many clicks.
  claim every page, distance in result {
    if distance is some(clicks) { leads_to_page(self, added, page, clicks) }
  }

  // No way is shorter, and there's no way at all to a page that has no distance.
  claim every page, distance in result {
    every clicks: Size {
      if leads_to_page(self, added, page, clicks) { distance is some(fewest) and fewest <= clicks }
    }
  }

  by_node = @node_distances(added)
  var by_page = List<Size?>.filled(@page_count, none)
  for node, distance in by_node {
    invariant every i in 0..node {
      if by_node[i] is some(clicks) { by_page[@nodes[i].page] is some(d) and d <= clicks }
    }

    clicks = distance else continue
    page = @nodes[node].page
    by_page[page] = min(clicks, by_page[page] else clicks)
  }

  by_page
}
