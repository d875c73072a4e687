// Why a page's only way in is needed, and why adding links strands nothing.
part of pruning

spec fn is_passed_on(added: Set<Size>, ways: [WayIn], way: WayIn, edges: [Edge]) -> Bool {
  every edge in edges {
    if edge.exists(added) {
      edge.to < ways.size and ways[edge.to].covers(way.along(edge))
    }
  }
}

// Whether each node that isn't pending has passed its way in along its links.
spec fn are_settled(web: Web, added: Set<Size>, ways: [WayIn], pending: [Size]) -> Bool {
  ways.size == web.nodes.size
    and ways[0] is :other
    and (every node in pending { node < ways.size })
    and every node, way in ways {
      pending.has(node) or is_passed_on(added, ways, way, web.nodes[node].edges)
    }
}

spec fn changes_left(ways: [WayIn]) -> Int {
  ways.count(way => way is :unreached) + ways.count(way => way is not :other)
}

proof fn page_is_cut_off(
  web: Web,
  added: Set<Size>,
  others: Set<Size>,
  ways: [WayIn],
  page: Size,
  suggestion: Size,
) {
  require are_settled(web, added, ways, []), page < web.page_count, not web.skipped.has(page)
  require every node, way in ways {
    if web.nodes[node].page == page { WayIn.only(suggestion).covers(way) }
  }

  require is_subset(others, added), not others.has(suggestion)
  claim not reaches_every_page(web, others)

  prove every node in 0..web.nodes.size {
    every clicks: Size {
      if leads_to(web, others, node, clicks) { web.nodes[node].page != page }
    }
  } by {
    stays_out(web, added, others, ways, suggestion, node, clicks)
  }
}

proof fn stays_out(
  web: Web,
  added: Set<Size>,
  others: Set<Size>,
  ways: [WayIn],
  suggestion: Size,
  node: Int,
  clicks: Int,
) {
  require are_settled(web, added, ways, []), 0 <= node < web.nodes.size
  require is_subset(others, added), not others.has(suggestion)
  claim if leads_to(web, others, node, clicks) { not WayIn.only(suggestion).covers(ways[node]) }
  decreases max(clicks, 0)

  if clicks > 0 {
    prove every from in 0..web.nodes.size {
      if is_link(web, others, from, node) and leads_to(web, others, from, clicks - 1) {
        not WayIn.only(suggestion).covers(ways[node])
      }
    } by {
      stays_out(web, added, others, ways, suggestion, from, clicks - 1)
    }
  }
}

proof fn more_links_strand_nothing(web: Web, fewer: Set<Size>, more: Set<Size>) {
  require is_subset(fewer, more)
  claim if reaches_every_page(web, fewer) { reaches_every_page(web, more) }

  prove every node in 0..web.nodes.size {
    every clicks: Size {
      if leads_to(web, fewer, node, clicks) { leads_to(web, more, node, clicks) }
    }
  } by {
    still_leads_to(web, fewer, more, node, clicks)
  }
}

proof fn still_leads_to(web: Web, fewer: Set<Size>, more: Set<Size>, node: Int, clicks: Int) {
  require is_subset(fewer, more)
  claim if leads_to(web, fewer, node, clicks) { leads_to(web, more, node, clicks) }
  decreases max(clicks, 0)

  if clicks > 0 {
    prove every from in 0..web.nodes.size {
      if leads_to(web, fewer, from, clicks - 1) { leads_to(web, more, from, clicks - 1) }
    } by {
      still_leads_to(web, fewer, more, from, clicks - 1)
    }
  }
}
