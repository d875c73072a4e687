// Chooses the entries, which are the stranded pages that get a suggested link.
//
// The web that's passed in has a suggested link for every stranded page, under that page's number.
// A skipped page has none, but a way to another page may pass through it.
import graph { Graph, UnionFind }
import ./clicks { Web }
import ./pruning
import ./reach { Reach }
import ./site { Site }

// Returns the entry pages, whose links reach every page, and are all needed for that.
pub fn choose_entries(site: Site, web: Web) -> Set<Size> {
  claim pruning.reaches_every_page(web, result)
  claim every entry in result { pruning.is_needed(web, result, entry) }

  distances = web.page_distances(Set())
  rings = find_rings(web, distances)
  var stranded = List.filled_by(web.page_count, page => Size(page))
  stranded.retain(page => distances[page] is none and not web.skipped.has(page))

  indexes = List.filled_by(site.tree.folders.size, folder => site.index_page(folder))

  // A page comes before those that it leads to. In a ring, an index or a page near the top is best.
  stranded.sort_by(page => {
    found = site.pages[page]
    (-rings[page], indexes[found.home.folder] != page, found.path.count("/"))
  })

  proposed = thin_out(web, propose(web, stranded))
  pruning.prune(web, proposed) else panic("a suggested link reaches its page")
}

// Gives the same number to stranded pages that all lead to each other. Otherwise a stranded page
// has a higher number than those that it leads to.
fn find_rings(web: Web, distances: [Size?]) -> List<Size> {
  var successors = List.filled(web.page_count, List<Int>())
  for node in web.nodes {
    if distances[node.page] is not none { continue }
    for edge in node.edges { successors[node.page].push(web.nodes[edge.to].page) }
  }

  Graph.of_lists(successors).strongly_connected_components().labels.map(label => Size(label))
}

// Proposes each page in turn, unless an earlier proposal leads to it. That may still propose too
// many, since a page's links depend on the address that it's reached at.
fn propose(web: Web, stranded: [Size]) -> List<Size> {
  var reach = Reach.at_least(web, Set()), proposed = List<Size>()
  for page in stranded {
    if not reach.is_reached[page] and not reach.add(web, page).is_empty() { proposed.push(page) }
  }

  proposed
}

// Drops each proposal that adds no page to the indispensable ones and those before it. A round
// drops many at once, where pruning would search the whole web for each.
fn thin_out(web: Web, take proposed: List<Size>) -> List<Size> {
  var round = 0
  loop {
    decreases proposed.size

    indispensable = pruning.only_ways_in(web, Set.of(proposed))
    if indispensable.size == proposed.size { return proposed }

    var reach = Reach.at_least(web, indispensable), kept = List<Size>()
    for entry in proposed {
      if indispensable.has(entry) or not reach.add(web, entry).is_empty() { kept.push(entry) }
    }

    if kept.size == proposed.size { return kept }

    // In a chain of proposals that overlap, a round drops just one. Looking ahead may not help, and
    // costs a few rounds, so it's done less and less often.
    round += 1
    proposed = if round.is_power_of_two() { look_ahead(web, kept, indispensable) } else { kept }
  }
}

// Drops the proposals that further rounds and pruning are sure to drop, so the entries stay the
// same.
//
// A proposal may give another's link a new address to be read at. Those in `needed` have a page of
// their own even if all such addresses count. If they reach all of a group's pages when only the
// indispensable ones' addresses do, then nothing in that group depends on the order of the drops.
fn look_ahead(web: Web, proposed: [Size], indispensable: Set<Size>) -> List<Size> {
  needed = needed_at_best(web, proposed)
  var reach = Reach.at_least(web, indispensable)
  groups = find_groups(web, Set.of(proposed), reach.is_marked)
  for entry in needed { _ = reach.add(web, entry) }

  var unsure = Set<Size>()
  for page, group in groups {
    if not (reach.is_reached[page] or web.skipped.has(page)) { unsure.add(group) }
  }

  proposed.filter(entry => needed.has(entry) or unsure.has(groups[entry]))
}

// Returns the proposals that pruning would keep, if a link could be read at every address that any
// of them gives its page. Each is the first to reach some page that no later one of those reaches.
fn needed_at_best(web: Web, proposed: [Size]) -> Set<Size> {
  var earlier = Reach.at_most(web, Set.of(proposed))
  var later = copy earlier, gains = List<List<Size>>(), needed = Set<Size>()
  for entry in proposed { gains.push(earlier.add(web, entry)) }
  for at, entry in reverse proposed {
    if gains[at].all(page => later.is_reached[page]) { continue }
    needed.add(entry)
    _ = later.add(web, entry)
  }

  needed
}

// Numbers the pages so that one group's links make no difference to whether another's pages are
// reached, given that the marked nodes will be.
fn find_groups(web: Web, proposed: Set<Size>, is_marked: [Bool]) -> List<Size> {
  var groups = UnionFind.new()
  for from, node in web.nodes {
    for edge in node.edges {
      if is_marked[edge.to] or not edge.exists(proposed) { continue }
      page = web.nodes[edge.to].page
      if not is_marked[from] { _ = groups.union(node.page, page) }
      if edge.suggestion is some(entry) { _ = groups.union(entry, page) }
    }
  }

  groups.labels(web.page_count)
}
