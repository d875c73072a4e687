// Groups the stranded pages into clusters, and picks an entry page for each.
//
// The web that's passed in has a suggested link for every stranded page, under that page's number.
import graph { Graph }
import ./clicks { Web }
import ./pruning
import ./site { Site, index_names }

// Returns the entry pages, whose links reach every page, and are all needed for that.
pub fn choose_entries(site: Site, web: Web) -> Set<Size> {
  claim pruning.reaches_every_page(web, result)
  claim every entry in result { pruning.is_needed(web, result, entry) }

  distances = web.page_distances(Set())
  rings = find_rings(web, distances)
  var stranded = List.filled_by(web.page_count, page => Size(page))
  stranded.retain(page => distances[page] is none)

  // A page comes before those that it leads to. In a ring, an index or a page near the top is best.
  stranded.sort_by(page => {
    found = site.pages[page]
    (-rings[page], not index_names.has(found.home.name), found.path.count("/"))
  })

  pruning.prune(web, propose(web, stranded), rings) else panic("a suggested link reaches its page")
}

// Gives the same number to stranded pages that all lead to each other. Otherwise a stranded page
// has a higher number than those that it leads to.
fn find_rings(web: Web, distances: [Size?]) -> List<Size> {
  var successors = List.filled(web.page_count, List<Int>())
  for node in web.nodes {
    if distances[node.page] is not none { continue }
    for edge in node.edges { successors[node.page].push(web.nodes[edge.to].page) }
  }

  Graph.of_lists(successors).strongly_connected_components().labels.map(label => Size(label))
}

// Proposes each page in turn, unless an earlier proposal leads to it. That may still propose too
// many, since a page's links depend on the address that it's reached at.
fn propose(web: Web, stranded: [Size]) -> List<Size> {
  written = Graph.of(web.nodes, (edges, node) => {
    for edge in node.edges {
      if edge.suggestion is none { edges.add(edge.to) }
    }
  })

  var is_marked = written.reached([0])

  var landings = List.filled(web.page_count, List<Int>())
  for number, node in web.nodes {
    for edge in node.edges {
      if is_marked[number] and edge.suggestion is some(entry) { landings[entry].push(edge.to) }
    }
  }

  var proposed = List<Size>(), is_reached = List.filled(web.page_count, false)
  for page in stranded {
    if is_reached[page] { continue }
    proposed.push(page)

    // allow(slow-guard): it checks only this page's landings, each of which is used once.
    for node in written.mark_reached(edit is_marked, landings[page], (_, _) => true) {
      is_reached[web.nodes[Int(node)].page] = true
    }
  }

  proposed
}

// Returns the other pages of each entry's cluster. A stranded page that several entries lead to
// belongs to the one on its shortest way from the front page.
pub fn members(web: Web, entries: Set<Size>) -> Map<Size, List<Size>> {
  var owners = List<Size?>.filled(web.page_count, none)
  for (node, entry) in nodes_by_distance(web, entries) {
    page = web.nodes[node].page
    if owners[page] is none { owners[page] = entry }
  }

  var clusters = Map<Size, List<Size>>()
  for entry in entries { clusters[entry] = [] }
  for page, distance in web.page_distances(Set()) {
    if distance is not none or entries.has(page) { continue }
    owner = owners[page] else panic("the entries reach every page")
    clusters.get_or_insert(owner, []).push(page)
  }

  clusters
}

// Returns the reachable nodes, nearest first, each with the last suggested link on the way to it.
fn nodes_by_distance(web: Web, entries: Set<Size>) -> List<(Size, Size?)> {
  var queue: List<(Size, Size?)> = [(0, none)]
  var is_queued = List.filled(web.nodes.size, false), at = 0
  is_queued[0] = true
  while at < queue.size {
    (node, entry) = queue[at]
    at += 1
    for edge in web.nodes[node].edges {
      if is_queued[edge.to] or not edge.exists(entries) { continue }
      is_queued[edge.to] = true
      queue.push((edge.to, edge.suggestion else entry))
    }
  }

  queue
}
