// Drops the suggested links that aren't needed.
part proofs/pruning

import ./clicks { Edge, Web, is_link, leads_to, leads_to_page }

pub spec fn is_reachable(web: Web, added: Set<Size>, page: Int) -> Bool {
  any clicks: Size { leads_to_page(web, added, page, clicks) }
}

pub spec fn reaches_every_page(web: Web, added: Set<Size>) -> Bool {
  every page in 0..web.page_count { is_reachable(web, added, page) }
}

// Whether some page is stranded without this suggestion, whichever others in `added` are taken up.
pub spec fn is_needed(web: Web, added: Set<Size>, suggestion: Size) -> Bool {
  every others: Set<Size> {
    if is_subset(others, added) and not others.has(suggestion) {
      not reaches_every_page(web, others)
    }
  }
}

pub spec fn is_subset(part: Set<Size>, whole: Set<Size>) -> Bool {
  every suggestion in part { whole.has(suggestion) }
}

// Returns some of the proposed suggestions, which reach every page and are all needed. Returns none
// if even all of them leave a page stranded. Later proposals are the first to be dropped.
//
// `groups` numbers the pages in any way, and only affects the speed. It takes a search of the whole
// web to try a suggestion, unless it's the only way into some group.
pub fn prune(web: Web, proposed: [Size], groups: [Size]) -> Set<Size>? {
  require groups.size == web.page_count
  claim (result is not none) == reaches_every_page(web, Set.of(proposed))
  claim if result is some(kept) { reaches_every_page(web, kept) }
  claim if result is some(kept) {
    every suggestion in kept {
      proposed.has(suggestion) and is_needed(web, kept, suggestion)
    }
  }

  all = Set.of(proposed)
  if not reaches_all(web, all) { return none }

  indispensable = only_ways_in(web, all, groups)
  var kept = copy all
  for at, suggestion in reverse proposed {
    invariant is_subset(kept, all) and reaches_every_page(web, kept)
    invariant every i in at..proposed.size {
      if kept.has(proposed[i]) { is_needed(web, kept, proposed[i]) }
    }

    if indispensable.has(suggestion) or not kept.has(suggestion) { continue }
    var fewer = copy kept
    _ = fewer.swap_remove(suggestion)
    if reaches_all(web, fewer) {
      kept = fewer
    } else {
      prove every others: Set<Size> {
        if is_subset(others, fewer) { not reaches_every_page(web, others) }
      } by {
        more_links_strand_nothing(web, others, fewer)
      }
    }
  }

  kept
}

fn reaches_all(web: Web, added: Set<Size>) -> Bool {
  claim result == reaches_every_page(web, added)

  distances = web.page_distances(added)

  distances.all(distance => distance is not none)
}

// Returns each suggestion that is the only way into some group of pages.
fn only_ways_in(web: Web, added: Set<Size>, groups: [Size]) -> Set<Size> {
  require groups.size == web.page_count
  claim every suggestion in result { is_needed(web, added, suggestion) }

  ways = ways_into_groups(web, added, groups)
  var found = Set<Size>()
  for page, group in groups {
    if group != groups[web.nodes[0].page] and ways.get(group) is some(:only(suggestion)) {
      prove every others: Set<Size> {
        if is_subset(others, added) and not others.has(suggestion) {
          not reaches_every_page(web, others)
        }
      } by {
        group_is_cut_off(web, added, others, groups, ways, page, suggestion)
      }

      found.add(suggestion)
    }
  }

  found
}

type WayIn = only(suggestion: Size) | other

// Returns how each group is entered from outside, if it is.
fn ways_into_groups(web: Web, added: Set<Size>, groups: [Size]) -> Map<Size, WayIn> {
  require groups.size == web.page_count
  claim every node in web.nodes { are_noted(web, added, groups, result, node.page, node.edges) }

  var ways = Map<Size, WayIn>()
  for done, node in web.nodes {
    for at, edge in node.edges {
      invariant every i in 0..done {
        are_noted(web, added, groups, ways, web.nodes[i].page, web.nodes[i].edges)
      }

      invariant are_noted(web, added, groups, ways, node.page, node.edges[..at])

      group = groups[web.nodes[edge.to].page]
      if group == groups[node.page] or not edge.exists(added) { continue }
      way: WayIn = if edge.suggestion is some(suggestion) { :only(suggestion) } else { :other }
      ways[group] = if ways.get(group) is some(earlier) and earlier != way { :other } else { way }
    }
  }

  ways
}
