// Drops the suggested links that aren't needed. "Every page" leaves out the skipped ones.
part proofs/pruning

import ./clicks { Edge, Web, is_link, leads_to, leads_to_page }

pub spec fn is_reachable(web: Web, added: Set<Size>, page: Int) -> Bool {
  any clicks: Size { leads_to_page(web, added, page, clicks) }
}

pub spec fn reaches_every_page(web: Web, added: Set<Size>) -> Bool {
  every page in 0..web.page_count { web.skipped.has(page) or is_reachable(web, added, page) }
}

// Whether some page is stranded without this suggestion, whichever others in `added` are taken up.
pub spec fn is_needed(web: Web, added: Set<Size>, suggestion: Size) -> Bool {
  every others: Set<Size> {
    if is_subset(others, added) and not others.has(suggestion) {
      not reaches_every_page(web, others)
    }
  }
}

pub spec fn is_subset(part: Set<Size>, whole: Set<Size>) -> Bool {
  every suggestion in part { whole.has(suggestion) }
}

// Returns some of the proposed suggestions, which reach every page and are all needed. Returns none
// if even all of them leave a page stranded. Later proposals are the first to be dropped.
//
// It takes a search of the whole web to try a suggestion, unless it's the only way to some page.
pub fn prune(web: Web, proposed: [Size]) -> Set<Size>? {
  claim (result is not none) == reaches_every_page(web, Set.of(proposed))
  claim if result is some(kept) { reaches_every_page(web, kept) }
  claim if result is some(kept) {
    every suggestion in kept {
      proposed.has(suggestion) and is_needed(web, kept, suggestion)
    }
  }

  all = Set.of(proposed)
  if not reaches_all(web, all) { return none }

  only_ways = only_ways_in(web, all)
  var kept = copy all
  for at, suggestion in reverse proposed {
    invariant is_subset(kept, all) and reaches_every_page(web, kept)
    invariant every i in at..proposed.size {
      if kept.has(proposed[i]) { is_needed(web, kept, proposed[i]) }
    }

    if only_ways.has(suggestion) or not kept.has(suggestion) { continue }
    var fewer = copy kept
    _ = fewer.swap_remove(suggestion)
    if reaches_all(web, fewer) {
      kept = fewer
    } else {
      prove every others: Set<Size> {
        if is_subset(others, fewer) { not reaches_every_page(web, others) }
      } by {
        more_links_strand_nothing(web, others, fewer)
      }
    }
  }

  kept
}

fn reaches_all(web: Web, added: Set<Size>) -> Bool {
  claim result == reaches_every_page(web, added)

  for page, distance in web.page_distances(added) {
    if distance is none and not web.skipped.has(page) { return false }
  }

  true
}

// Returns each suggestion that is the last one on every way to some page that isn't skipped.
pub fn only_ways_in(web: Web, added: Set<Size>) -> Set<Size> {
  claim every suggestion in result { is_needed(web, added, suggestion) }

  ways = ways_into_nodes(web, added)
  var by_page = List<WayIn>.filled(web.page_count, :unreached)
  for node, way in ways {
    invariant every i in 0..node { by_page[web.nodes[i].page].covers(ways[i]) }

    page = web.nodes[node].page
    by_page[page] = by_page[page].merge(way)
  }

  var found = Set<Size>()
  for page, way in by_page {
    if web.skipped.has(page) { continue }
    :only(suggestion) = way else continue
    prove every others: Set<Size> {
      if is_subset(others, added) and not others.has(suggestion) {
        not reaches_every_page(web, others)
      }
    } by {
      page_is_cut_off(web, added, others, ways, page, suggestion)
    }

    found.add(suggestion)
  }

  found
}

// It's `only` if that suggestion is the last one on every way there.
type WayIn = unreached | only(suggestion: Size) | other

fn WayIn.covers(self, way: WayIn) -> Bool { self is :other or way is :unreached or self == way }

fn WayIn.merge(self, way: WayIn) -> WayIn {
  if @covers(way) { self } else if self is :unreached { way } else { :other }
}

fn WayIn.along(self, edge: Edge) -> WayIn {
  if self is not :unreached and edge.suggestion is some(suggestion) {
    :only(suggestion)
  } else {
    self
  }
}

// A node's way in can change only twice, so its links are followed at most twice.
fn ways_into_nodes(web: Web, added: Set<Size>) -> List<WayIn> {
  claim are_settled(web, added, result, [])

  var ways = List<WayIn>.filled(web.nodes.size, :unreached), pending: List<Size> = [0]
  ways[0] = :other
  while pending.pop() is some(from) {
    invariant are_settled(web, added, ways, pending)
    decreases changes_left(ways) + pending.size

    pass_on(web, added, from, edit ways, edit pending)
  }

  ways
}

// Passes a node's way in along its links, and notes the nodes that this changes.
fn pass_on(
  web: Web,
  added: Set<Size>,
  from: Size,
  edit ways: List<WayIn>,
  edit pending: List<Size>,
) {
  proved require are_settled(web, added, ways, pending + [from])
  claim are_settled(web, added, ways, pending)
  claim changes_left(ways) + pending.size <= changes_left(old ways) + (old pending).size

  way = ways[from]
  for at, edge in web.nodes[from].edges {
    invariant are_settled(web, added, ways, pending + [from])
    invariant ways[from] == way or pending.has(from)
    invariant is_passed_on(added, ways, way, web.nodes[from].edges[..at])

    if edge.exists(added) and not ways[edge.to].covers(way.along(edge)) {
      ways[edge.to] = ways[edge.to].merge(way.along(edge))
      pending.push(edge.to)
    }
  }
}
