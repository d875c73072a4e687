import random
import ./clicks { Edge, Node }

// Each page has an address that the front page's link leads to, and perhaps others. Some of those
// are the front page's own, from which a suggested link may lead anywhere.
fn draw_web(edit rng: random.Rng) -> Web {
  page_count = 2 + rng.below(24)
  var nodes = List.filled_by(page_count, page => Node { page }), skipped = Set<Size>()
  for page in 1..page_count {
    if rng.below(12) == 0 { skipped.add(page) }
    if not skipped.has(page) { nodes[0].edges.push(Edge { to: page, suggestion: page }) }
    for _ in 0..1 + rng.below(2) {
      nodes[page].edges.push(Edge { to: nodes.size })
      other = if rng.below(4) == 0 { rng.below(2) * rng.below(page_count) } else { page - 1 }
      nodes.push(Node { page: other })
    }
  }

  for from in page_count..nodes.size {
    if rng.below(8) == 0 { nodes[from].edges.push(Edge { to: rng.below(nodes.size) }) }
    if nodes[from].page != 0 { continue }
    for _ in 0..rng.below(4) {
      nodes[from].edges.push(Edge { to: rng.below(nodes.size), suggestion: rng.below(page_count) })
    }
  }

  Web { nodes, page_count, skipped }
}

fn stranded_with(web: Web, added: Set<Size>) -> List<Size> {
  distances = web.page_distances(added)
  pages = List.filled_by(web.page_count, page => Size(page))
  pages.filter(page => distances[page] is none and not web.skipped.has(page))
}

// Goes through every round, and searches the whole web for each proposal.
fn thin_out_slowly(web: Web, proposed: [Size]) -> List<Size> {
  only_ways = pruning.only_ways_in(web, Set.of(proposed))
  var nodes = copy web.nodes
  for node, distance in web.node_distances(only_ways) {
    if distance is none { nodes[node].edges.retain(edge => edge.suggestion is none) }
  }

  sure = Web { ..web, nodes }
  var added = copy only_ways, kept = List<Size>()
  for entry in proposed {
    before = stranded_with(sure, added)
    added.add(entry)
    if only_ways.has(entry) or stranded_with(sure, added) != before { kept.push(entry) }
  }

  if kept.size == proposed.size { kept } else { thin_out_slowly(web, kept) }
}

test "no shortcut changes which entries are chosen" (seed: u32) {
  var rng = random.new(seed)
  for _ in 0..200 {
    web = draw_web(edit rng)
    proposed = propose(web, stranded_with(web, Set()))
    expect pruning.prune(web, thin_out(web, proposed))
      == pruning.prune(web, thin_out_slowly(web, proposed))
  }
}
