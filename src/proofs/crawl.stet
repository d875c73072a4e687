// What the crawl keeps true as it goes.
part of crawl

spec fn Reached.fits(self, site: Site, places: Places) -> Bool {
  every node, address in @addresses {
    places.stands_for(address, @visits[node]) and address.page < site.pages.size
  }
}

// Whether the link has the edge or the dead end that it should, as judged from the node's address.
spec fn is_recorded(
  site: Site,
  offered: Map<Size, Suggestion>,
  visits: [Visit],
  node: Int,
  link: LinkId,
  edges: [Edge],
  dead_ends: [DeadEnd],
) -> Bool {
  0 <= node < visits.size and match click(site, offered, visits[node], link) {
    :page(visit) => any edge in edges {
      edge.to < visits.size and visits[edge.to] == visit and edge.suggestion == link.suggestion()
    }
    :broken(fault) => any end in dead_ends {
      end.node == node and end.link == link and end.fault == fault
    }
    :ignored => true
  }
}

// Whether some link accounts for the edge.
spec fn is_clickable(
  site: Site,
  offered: Map<Size, Suggestion>,
  visits: [Visit],
  node: Int,
  edge: Edge,
) -> Bool {
  0 <= node < visits.size and edge.to < visits.size and any link: LinkId {
    click(site, offered, visits[node], link) == :page(visits[edge.to])
      and edge.suggestion == link.suggestion()
  }
}

spec fn are_explored(
  site: Site,
  offered: Map<Size, Suggestion>,
  visits: [Visit],
  nodes: [Node],
  dead_ends: [DeadEnd],
) -> Bool {
  nodes.size <= visits.size and every number, node in nodes {
    node.page == visits[number].page
      and (every link: LinkId {
        is_recorded(site, offered, visits, number, link, node.edges, dead_ends)
      })
      and every edge in node.edges { is_clickable(site, offered, visits, number, edge) }
  }
}

spec fn are_broken(
  site: Site,
  offered: Map<Size, Suggestion>,
  visits: [Visit],
  dead_ends: [DeadEnd],
) -> Bool {
  every end in dead_ends {
    end.node < visits.size
      and click(site, offered, visits[end.node], end.link) == :broken(end.fault)
  }
}

proof fn stay_explored(
  site: Site,
  offered: Map<Size, Suggestion>,
  visits: [Visit],
  more_visits: [Visit],
  nodes: [Node],
  dead_ends: [DeadEnd],
  more_dead_ends: [DeadEnd],
) {
  require visits.is_prefix_of(more_visits), dead_ends.is_prefix_of(more_dead_ends)
  require are_explored(site, offered, visits, nodes, dead_ends)
  claim are_explored(site, offered, more_visits, nodes, more_dead_ends)
}

// No visit is reached twice, and each is one of finitely many.
proof fn has_few_visits(site: Site, places: Places, reached: Reached) {
  require places.fits(site.tree), reached.fits(site, places)
  claim reached.visits.size <= reader.all_visits(site).size

  prove every visit in reached.visits { reader.all_visits(site).has(visit) } by {
    reader.is_among_all_visits(site, visit)
  }

  pigeonhole(reached.visits, visit => visit, reader.all_visits(site))
}
