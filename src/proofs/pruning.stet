// Why a group's only way in is needed, and why adding links strands nothing.
part of pruning

// Whether `ways` accounts for each of these links from a page that enters another group.
spec fn are_noted(
  web: Web,
  added: Set<Size>,
  groups: [Size],
  ways: Map<Size, WayIn>,
  page: Int,
  edges: [Edge],
) -> Bool {
  every edge in edges {
    if edge.exists(added) and group_at(web, groups, edge.to) != groups.get(page) {
      group_at(web, groups, edge.to) is some(group) and match ways.get(group) {
        some(:only(suggestion)) => edge.suggestion == some(suggestion)
        some(:other) => true
        none => false
      }
    }
  }
}

spec fn group_at(web: Web, groups: [Size], node: Int) -> Size? {
  if web.nodes.get(node) is some(found) { groups.get(found.page) } else { none }
}

proof fn group_is_cut_off(
  web: Web,
  added: Set<Size>,
  others: Set<Size>,
  groups: [Size],
  ways: Map<Size, WayIn>,
  page: Size,
  suggestion: Size,
) {
  require groups.size == web.page_count, page < groups.size
  require groups[page] != groups[web.nodes[0].page]
  require ways.get(groups[page]) is some(:only(way)) and way == suggestion
  require every node in web.nodes { are_noted(web, added, groups, ways, node.page, node.edges) }
  require is_subset(others, added), not others.has(suggestion)
  claim not reaches_every_page(web, others)

  prove every node in 0..web.nodes.size {
    every clicks: Size {
      if leads_to(web, others, node, clicks) { groups[web.nodes[node].page] != groups[page] }
    }
  } by {
    stays_out(web, added, others, groups, ways, groups[page], suggestion, node, clicks)
  }

  prove not is_reachable(web, others, page)
}

proof fn stays_out(
  web: Web,
  added: Set<Size>,
  others: Set<Size>,
  groups: [Size],
  ways: Map<Size, WayIn>,
  group: Size,
  suggestion: Size,
  node: Int,
  clicks: Int,
) {
  require groups.size == web.page_count, 0 <= node < web.nodes.size
  require group != groups[web.nodes[0].page]
  require ways.get(group) is some(:only(way)) and way == suggestion
  require every each in web.nodes { are_noted(web, added, groups, ways, each.page, each.edges) }
  require is_subset(others, added), not others.has(suggestion)
  claim if leads_to(web, others, node, clicks) { groups[web.nodes[node].page] != group }
  decreases max(clicks, 0)

  if clicks > 0 {
    prove every from in 0..web.nodes.size {
      if is_link(web, others, from, node) and leads_to(web, others, from, clicks - 1) {
        groups[web.nodes[node].page] != group
      }
    } by {
      stays_out(web, added, others, groups, ways, group, suggestion, from, clicks - 1)
    }
  }
}

proof fn more_links_strand_nothing(web: Web, fewer: Set<Size>, more: Set<Size>) {
  require is_subset(fewer, more)
  claim if reaches_every_page(web, fewer) { reaches_every_page(web, more) }

  prove every node in 0..web.nodes.size {
    every clicks: Size {
      if leads_to(web, fewer, node, clicks) { leads_to(web, more, node, clicks) }
    }
  } by {
    still_leads_to(web, fewer, more, node, clicks)
  }
}

proof fn still_leads_to(web: Web, fewer: Set<Size>, more: Set<Size>, node: Int, clicks: Int) {
  require is_subset(fewer, more)
  claim if leads_to(web, fewer, node, clicks) { leads_to(web, more, node, clicks) }
  decreases max(clicks, 0)

  if clicks > 0 {
    prove every from in 0..web.nodes.size {
      if leads_to(web, fewer, from, clicks - 1) { leads_to(web, more, from, clicks - 1) }
    } by {
      still_leads_to(web, fewer, more, from, clicks - 1)
    }
  }
}
