// What the crawl keeps true as it goes.
part of crawl

spec fn Reached.fits(self, site: Site, places: Places) -> Bool {
  every node, address in @addresses {
    places.stands_for(address, @visits[node]) and address.page < site.pages.size
  }
}

// Whether the link has the edge or the dead end that it should, as judged from the node's address.
spec fn is_recorded(
  site: Site,
  offered: Map<Size, Suggestion>,
  visits: [Visit],
  node: Int,
  link: LinkId,
  edges: [Edge],
  dead_ends: [DeadEnd],
) -> Bool {
  0 <= node < visits.size and match click(site, offered, visits[node], link) {
    :page(visit) => any edge in edges {
      edge.to < visits.size and visits[edge.to] == visit and edge.suggestion == link.suggestion()
    }
    :broken(fault) => if link is :written(position) {
      any end in dead_ends {
        end.node == node and end.position == position and end.fault == fault
      }
    }
    :ignored => true
  }
}

// Whether some link accounts for the edge.
spec fn is_clickable(
  site: Site,
  offered: Map<Size, Suggestion>,
  visits: [Visit],
  node: Int,
  edge: Edge,
) -> Bool {
  0 <= node < visits.size and edge.to < visits.size and any link: LinkId {
    click(site, offered, visits[node], link) == :page(visits[edge.to])
      and edge.suggestion == link.suggestion()
  }
}

spec fn are_explored(
  site: Site,
  offered: Map<Size, Suggestion>,
  visits: [Visit],
  nodes: [Node],
  dead_ends: [DeadEnd],
) -> Bool {
  nodes.size <= visits.size and every number, node in nodes {
    node.page == visits[number].page
      and (every link: LinkId {
        is_recorded(site, offered, visits, number, link, node.edges, dead_ends)
      })
      and every edge in node.edges { is_clickable(site, offered, visits, number, edge) }
  }
}

spec fn are_broken(
  site: Site,
  offered: Map<Size, Suggestion>,
  visits: [Visit],
  dead_ends: [DeadEnd],
) -> Bool {
  every end in dead_ends {
    end.node < visits.size
      and click(site, offered, visits[end.node], :written(end.position)) == :broken(end.fault)
  }
}

proof fn stay_explored(
  site: Site,
  offered: Map<Size, Suggestion>,
  visits: [Visit],
  more_visits: [Visit],
  nodes: [Node],
  dead_ends: [DeadEnd],
  more_dead_ends: [DeadEnd],
) {
  require visits.is_prefix_of(more_visits), dead_ends.is_prefix_of(more_dead_ends)
  require are_explored(site, offered, visits, nodes, dead_ends)
  claim are_explored(site, offered, more_visits, nodes, more_dead_ends)
}

// No visit is reached twice, and each is one of finitely many.
proof fn has_few_visits(site: Site, places: Places, reached: Reached) {
  require places.fits(site.tree), reached.fits(site, places)
  claim reached.visits.all_distinct(visit => visit)
  claim reached.visits.size <= reader.all_visits(site).size

  prove every visit in reached.visits { reader.all_visits(site).has(visit) } by {
    reader.is_among_all_visits(site, visit)
  }

  pigeonhole(reached.visits, visit => visit, reader.all_visits(site))
}

// Whether a reader who starts at the first visit can make each of them, with every offered link.
// None takes more clicks than there are visits before it.
spec fn are_reachable(site: Site, offered: Map<Size, Suggestion>, visits: [Visit]) -> Bool {
  visits.size > 0
    and every node, visit in visits { is_within(site, offered.values(), visits[0], visit, node) }
}

spec fn is_within(site: Site, added: [Suggestion], front: Visit, to: Visit, most: Int) -> Bool {
  any clicks: Size {
    clicks <= most and tours.reaches(site, added, front, to, clicks)
  }
}

// Whether each node in the range has an edge to it.
spec fn lead_to_each(edges: [Edge], first: Int, end: Int) -> Bool {
  every node in first..end {
    any edge in edges { edge.to == node }
  }
}

proof fn front_is_reachable(site: Site, offered: Map<Size, Suggestion>, visits: [Visit]) {
  require visits.size == 1
  claim are_reachable(site, offered, visits)

  prove tours.Tour.start(visits[0]).takes(site, offered.values(), visits[0], 0)
}

proof fn stay_reachable(
  site: Site,
  offered: Map<Size, Suggestion>,
  visits: [Visit],
  more_visits: [Visit],
  node: Int,
  edges: [Edge],
) {
  require are_reachable(site, offered, visits), visits.is_prefix_of(more_visits)
  require 0 <= node < visits.size, visits[node].page < site.pages.size
  require lead_to_each(edges, visits.size, more_visits.size)
  require every edge in edges { is_clickable(site, offered, more_visits, node, edge) }
  claim are_reachable(site, offered, more_visits)

  prove every edge in edges {
    if edge.to > node {
      is_within(site, offered.values(), visits[0], more_visits[edge.to], edge.to)
    }
  } by {
    goes_on_within(
      site,
      offered.values(),
      visits[0],
      visits[node],
      more_visits[edge.to],
      node,
      edge.to,
    )
  }
}

proof fn goes_on_within(
  site: Site,
  added: [Suggestion],
  front: Visit,
  from: Visit,
  to: Visit,
  most: Int,
  more: Size,
) {
  require is_within(site, added, front, from, most), tours.can_click(site, added, from, to)
  claim if more > most { is_within(site, added, front, to, more) }

  prove every clicks: Size {
    if tours.reaches(site, added, front, from, clicks) {
      tours.reaches(site, added, front, to, clicks + 1)
    }
  } by {
    tours.one_more_click(site, added, front, from, to, clicks)
  }
}

proof fn are_too_many(site: Site, offered: Map<Size, Suggestion>, visits: [Visit], limit: Int) {
  require are_reachable(site, offered, visits), visits.all_distinct(visit => visit)
  require limit < visits.size <= Size.max_items()
  claim tours.has_more_addresses(site, offered.values(), visits[0], limit)
}
