// Follows suggested links one after another, and tells which pages each of them adds.
import graph { Graph }
import ./clicks { Web }

// What a reader has reached so far.
//
// Adding one link may give another's page a new address, from which that one leads somewhere else.
// A Reach doesn't keep up with that, so that it never has to visit a node twice. The addresses at
// which suggested links are read, and so their landings, are fixed when it's made.
pub type Reach {
  written: Graph,
  landings: List<List<Int>>,            // the nodes that each suggestion leads to
  pub readonly is_marked: List<Bool>,   // for each node
  pub readonly is_reached: List<Bool>,  // for each page
}

// Begins with all that the `added` links reach, and reads suggested links at just those addresses.
// So it may miss pages that a reader would get to.
pub fn Reach.at_least(web: Web, added: Set<Size>) -> Reach {
  is_marked = mark_nodes(web, added)
  landings = find_landings(web, is_marked)
  Reach.starting_with(web, is_marked, landings)
}

// Begins with what's reached today, but reads suggested links at every address that the `proposed`
// ones reach together. So it may have pages that a reader wouldn't get to.
pub fn Reach.at_most(web: Web, proposed: Set<Size>) -> Reach {
  Reach.starting_with(web, mark_nodes(web, Set()), find_landings(web, mark_nodes(web, proposed)))
}

fn Reach.starting_with(
  web: Web,
  take is_marked: List<Bool>,
  take landings: List<List<Int>>,
) -> Reach {
  written = Graph.of(web.nodes, (edges, node) => {
    for edge in node.edges {
      if edge.suggestion is none { edges.add(edge.to) }
    }
  })

  var is_reached = List.filled(web.page_count, false)
  for number, node in web.nodes {
    if is_marked[number] { is_reached[node.page] = true }
  }

  Reach { written, landings, is_marked, is_reached }
}

fn mark_nodes(web: Web, added: Set<Size>) -> List<Bool> {
  web.node_distances(added).map(clicks => clicks is not none)
}

// Returns the nodes that each suggestion leads to from the marked ones.
fn find_landings(web: Web, is_marked: [Bool]) -> List<List<Int>> {
  var landings = List.filled(web.page_count, List<Int>())
  for number, node in web.nodes {
    for edge in node.edges {
      if is_marked[number] and edge.suggestion is some(entry) { landings[entry].push(edge.to) }
    }
  }

  landings
}

// Follows the entry's link, and returns the new pages that it reached, apart from skipped ones.
pub fn Reach.add(edit self, web: Web, entry: Size) -> List<Size> {
  var gained = List<Size>()

  // allow(slow-guard): it checks only this page's landings, each of which is used once.
  for node in @written.mark_reached(edit @is_marked, @landings[entry], (_, _) => true) {
    page = web.nodes[Int(node)].page
    if not (@is_reached[page] or web.skipped.has(page)) { gained.push(page) }
    @is_reached[page] = true
  }

  gained
}
