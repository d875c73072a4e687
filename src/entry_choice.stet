// Chooses the entries, which are the stranded pages that get a suggested link.
//
// The web that's passed in has a suggested link for every stranded page, under that page's number.
// A skipped page has none, but a way to another page may pass through it.
//
// If every page had one address, it would be enough to go through the stranded pages in a good
// order, and take each that isn't reached yet. But where a link leads depends on the address that
// it's read at, so a later entry can make an earlier one redundant. The choice takes four steps:
//
// 1. `rank_candidates` puts the stranded pages in order, the best first.
// 2. `propose` takes each that the earlier ones don't lead to. Those reach every page.
// 3. `thin_out` drops many redundant proposals at a time, though not always all of them.
// 4. `pruning.prune` tries leaving out each of the rest, the last first. It keeps those that are
//    *needed*, which means that some page is stranded without them.
//
// Often several sets of entries would do, and all four steps decide which one the user gets. That
// includes step 3: it's there for speed, but without it step 4 would sometimes keep another set.
// The claims rest on step 4 alone, which checks what the others give it.
//
// Two shortcuts only save time, and never change the answer: `look_ahead` in step 3, and step 4's
// not trying a link that's the only way to some page.
import graph { Graph }
import ./clicks { Web }
import ./look_ahead
import ./pruning
import ./reach { Reach }
import ./site { Site }

// Returns the entry pages, whose links reach every page, and are all needed for that.
pub fn choose_entries(site: Site, web: Web) -> Set<Size> {
  claim pruning.reaches_every_page(web, result)
  claim every entry in result { pruning.is_needed(web, result, entry) }

  proposed = propose(web, rank_candidates(site, web))
  pruning.prune(web, thin_out(web, proposed)) else panic("a suggested link reaches its page")
}

// Returns the stranded pages that aren't skipped, each before those that it leads to. Among pages
// that all lead to each other, an index is best, then one near the top, then the first by name.
fn rank_candidates(site: Site, web: Web) -> List<Size> {
  distances = web.page_distances(Set())
  heights = find_heights(web, distances)
  var candidates = List.filled_by(web.page_count, page => Size(page))
  candidates.retain(page => distances[page] is none and not web.skipped.has(page))

  indexes = List.filled_by(site.tree.folders.size, folder => site.index_page(folder))
  candidates.sort_by(page => {
    found = site.pages[page]
    (-heights[page], indexes[found.home.folder] != page, found.path.count("/"))
  })

  candidates
}

// Numbers the pages so that a stranded one is higher than those that it leads to, except that pages
// which all lead to each other have the same height.
fn find_heights(web: Web, distances: [Size?]) -> List<Size> {
  var successors = List.filled(web.page_count, List<Int>())
  for node in web.nodes {
    if distances[node.page] is not none { continue }
    for edge in node.edges { successors[node.page].push(web.nodes[edge.to].page) }
  }

  Graph.of_lists(successors).strongly_connected_components().labels.map(label => Size(label))
}

// Proposes each candidate in turn, unless an earlier proposal leads to it.
fn propose(web: Web, candidates: [Size]) -> List<Size> {
  var reach = Reach.at_least(web, Set()), proposed = List<Size>()
  for page in candidates {
    if not reach.is_reached[page] and not reach.add(web, page).is_empty() { proposed.push(page) }
  }

  proposed
}

// Drops proposals in rounds, until a round drops none. A round keeps each that's the only way to
// some page, and each other that adds a page to what those and the earlier ones reach. So it drops
// many at once, where pruning would search the whole web for each.
fn thin_out(web: Web, take proposed: List<Size>) -> List<Size> {
  var round = 0
  loop {
    decreases proposed.size

    only_ways = pruning.only_ways_in(web, Set.of(proposed))
    if only_ways.size == proposed.size { return proposed }

    var reach = Reach.at_least(web, only_ways), kept = List<Size>()
    for entry in proposed {
      if only_ways.has(entry) or not reach.add(web, entry).is_empty() { kept.push(entry) }
    }

    if kept.size == proposed.size { return kept }

    // In a chain of proposals that overlap, a round drops just one. Looking ahead may not help, and
    // costs a few rounds, so it's done less and less often.
    round += 1
    proposed = if round.is_power_of_two() { look_ahead.narrow(web, kept, only_ways) } else { kept }
  }
}
