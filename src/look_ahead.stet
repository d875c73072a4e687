// A shortcut for entry_choice.stet, which drops at once the proposals that thinning out and pruning
// are sure to drop later. It only saves time, so it has to leave the entries just as they'd be
// without it. entry_choice.tests checks that against a model that takes no shortcut.
import graph { UnionFind }
import ./clicks { Web }
import ./reach { Reach }

// Returns the proposals that may yet be entries, in their order. Each of `only_ways` is the only
// way to some page, so it's sure to be one.
//
// A proposal may give another's link a new address to be read at. Each of the `survivors` has a
// page of its own even if all such addresses count. If they reach all of a region's pages when only
// the addresses from `only_ways` count, then nothing in that region depends on the order of the
// drops, and its other proposals can go. Any other region is left as it is.
pub fn narrow(web: Web, proposed: [Size], only_ways: Set<Size>) -> List<Size> {
  survivors = find_survivors(web, proposed)
  var reach = Reach.at_least(web, only_ways)
  regions = find_regions(web, Set.of(proposed), reach.is_marked)
  for entry in survivors { _ = reach.add(web, entry) }

  var unsure = Set<Size>()
  for page, region in regions {
    if not (reach.is_reached[page] or web.skipped.has(page)) { unsure.add(region) }
  }

  proposed.filter(entry => survivors.has(entry) or unsure.has(regions[entry]))
}

// Returns the proposals that pruning would keep, if a link could be read at every address that any
// of them gives its page. Each is the first to reach some page that no later survivor reaches.
fn find_survivors(web: Web, proposed: [Size]) -> Set<Size> {
  var earlier = Reach.at_most(web, Set.of(proposed))
  var later = copy earlier, gains = List<List<Size>>(), survivors = Set<Size>()
  for entry in proposed { gains.push(earlier.add(web, entry)) }
  for at, entry in reverse proposed {
    if gains[at].all(page => later.is_reached[page]) { continue }
    survivors.add(entry)
    _ = later.add(web, entry)
  }

  survivors
}

// Returns each page's region. One region's links make no difference to whether another's pages are
// reached, given that the marked nodes will be.
fn find_regions(web: Web, proposed: Set<Size>, is_marked: [Bool]) -> List<Size> {
  var regions = UnionFind.new()
  for from, node in web.nodes {
    for edge in node.edges {
      if is_marked[edge.to] or not edge.exists(proposed) { continue }
      page = web.nodes[edge.to].page
      if not is_marked[from] { _ = regions.union(node.page, page) }
      if edge.suggestion is some(entry) { _ = regions.union(entry, page) }
    }
  }

  regions.labels(web.page_count)
}
