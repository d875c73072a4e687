// Follows every link from every address that's reached, and builds the web of clicks.
part proofs/crawl

import ./addresses { Address, Places }
import ./clicks { Edge, Node, Web }
import ./reader { Outcome, Visit }
import ./route { Route }
import ./site { Page, Site }
import ./suggestions { Suggestion }
import ./tours
import ./tree { Fault }

// One of a page's links.
pub type LinkId = written(position: Size) | suggested(entry: Size)

// A written link that leads nowhere from one node's address. A suggested link gets none, since
// there could be one for each stranded page at each of the front page's addresses.
pub data DeadEnd { node: Size, position: Size, fault: Fault }

// `addresses` and `visits` have an item for each of the web's nodes.
pub data Crawl {
  web: Web,
  addresses: List<Address>,
  dead_ends: List<DeadEnd>,
  visits: ProofOnly<List<Visit>>,
}

// `last` is the address that was reached last.
pub data TooManyAddresses { last: Text }

// What a reader gets by clicking the link during that visit, if the page has such a link.
pub spec fn click(
  site: Site,
  offered: Map<Size, Suggestion>,
  from: Visit,
  link: LinkId,
) -> Outcome {
  match link {
    :written(position) => {
      page = site.pages.get(from.page) else return :ignored
      found = page.links.get(position) else return :ignored
      reader.follow(site, from.trail, found.route)
    }
    :suggested(entry) => {
      suggestion = offered.get(entry) else return :ignored
      if suggestion.source != from.page { return :ignored }
      reader.follow(site, from.trail, suggestion.route)
    }
  }
}

// Whether each link of a node's page is recorded as it's judged from that node's address, and
// nothing else is.
pub spec fn Crawl.is_faithful(self, site: Site, offered: Map<Size, Suggestion>) -> Bool {
  @visits.size == @web.nodes.size
    and @web.page_count == site.pages.size
    and identical(@web.skipped, site.skipped)
    and are_explored(site, offered, @visits, @web.nodes, @dead_ends)
    and are_broken(site, offered, @visits, @dead_ends)
}

// Two names for a page in one place share a node, since its links lead the same way from both.
type Reached {
  addresses: List<Address> = [],
  nodes: Map<(Size, Size), Size> = Map(),
  visits: ProofOnly<List<Visit>> = proof_only([]),
}
  claim @visits.size == @addresses.size
  claim every node, address in @addresses {
    @nodes.get((address.place, address.page)) is some(n) and n == node
  }
  claim every key, node in @nodes {
    node < @addresses.size and key == (@addresses[node].place, @addresses[node].page)
  }

fn Reached.node_at(edit self, take address: Address, visit: ProofOnly<Visit>) -> Size {
  if @nodes.get((address.place, address.page)) is some(known) { return known }

  node = @addresses.size
  @nodes[(address.place, address.page)] = node
  @addresses.push(address)
  @visits = proof_only(@visits + [visit])
  node
}

// A suggestion is judged just as a written link is, from each address of the page that it would be
// on.
pub fn crawl(
  site: Site,
  edit places: Places,
  front: Address,
  offered: Map<Size, Suggestion>,
  max_addresses: Size,
) -> Crawl fails TooManyAddresses {
  proved require places.fits(site.tree) and front.place < places.trails.size
  proved require front.page < site.pages.size
  claim places.fits(site.tree) and (old places).trails.is_prefix_of(places.trails)
  claim if succeeds {
    result.is_faithful(site, offered) and result.visits[0] == (old places).visit(front)
  }

  claim if succeeds {
    result.visits.size <= max_addresses
  } else {
    tours.has_more_addresses(site, offered.values(), (old places).visit(front), max_addresses)
  }

  // No loop of symbolic links keeps it going, however high the limit is.
  claim terminates
  claim if succeeds { result.web.nodes.size <= reader.all_visits(site).size }

  suggested_on = entries_by_source(site, offered)
  var reached = Reached {}, nodes = List<Node>(), dead_ends = List<DeadEnd>()
  _ = reached.node_at(front, proof_only(places.visit(front)))
  proof front_is_reachable(site, offered, reached.visits)
  while nodes.size < reached.addresses.size {
    invariant reached.fits(site, places)
      and reached.visits.get(0) == some((old places).visit(front))
    invariant are_explored(site, offered, reached.visits, nodes, dead_ends)
    invariant are_broken(site, offered, reached.visits, dead_ends)
    invariant are_reachable(site, offered, reached.visits)
    decreases reader.all_visits(site).size - nodes.size

    proof has_few_visits(site, places, reached)
    if reached.addresses.size > max_addresses {
      proof are_too_many(site, offered, reached.visits, max_addresses)
      fail TooManyAddresses { last: places.path_of(reached.addresses[reached.addresses.size - 1]) }
    }

    page = reached.addresses[nodes.size].page
    links = links_on(site.pages[page], suggested_on[page])
    spec visits_before = reached.visits
    spec dead_ends_before = dead_ends
    edges = reached.explore(site, offered, nodes.size, links, edit places, edit dead_ends)
    proof stay_explored(
      site, offered, visits_before, reached.visits, nodes, dead_ends_before, dead_ends,
    )
    proof stay_reachable(site, offered, visits_before, reached.visits, nodes.size, edges)
    nodes.push(Node { page, edges })
  }

  web = Web { nodes, page_count: site.pages.size, skipped: site.skipped }
  Crawl { web, addresses: take reached.addresses, dead_ends, visits: reached.visits }
}

// Returns the entries of the suggested links that would go on each page.
fn entries_by_source(site: Site, offered: Map<Size, Suggestion>) -> List<List<Size>> {
  claim result.size == site.pages.size
  claim every page, entries in result {
    every entry: Size {
      entries.has(entry) == (offered.get(entry) is some(suggestion) and suggestion.source == page)
    }
  }

  var by_source = List.filled(site.pages.size, List<Size>())
  for entry, suggestion in offered {
    invariant every page, entries in by_source {
      every other: Size {
        entries.has(other)
          == (not _rest.has(other) and offered.get(other) is some(done) and done.source == page)
      }
    }

    by_source[suggestion.source].push(entry)
  }

  by_source
}

fn links_on(page: Page, entries: [Size]) -> List<LinkId> {
  claim every link: LinkId {
    result.has(link) == match link {
      :written(position) => position < page.links.size
      :suggested(entry) => entries.has(entry)
    }
  }

  var links = List.filled_by(page.links.size, position => LinkId.written(position))
  for entry in entries { links.push(:suggested(entry)) }
  links
}

// Follows these links from a node's address, and returns the edges for those that lead to pages.
fn Reached.explore(
  edit self,
  site: Site,
  offered: Map<Size, Suggestion>,
  node: Size,
  links: [LinkId],
  edit places: Places,
  edit dead_ends: List<DeadEnd>,
) -> List<Edge> {
  proved require places.fits(site.tree) and @fits(site, places) and node < @visits.size
  proved require are_broken(site, offered, @visits, dead_ends)
  proved require every link in links {
    if link is :suggested(entry) { offered.get(entry)?.source == @visits[node].page }
  }

  claim places.fits(site.tree) and (old places).trails.is_prefix_of(places.trails)
  claim @fits(site, places) and (old @visits).is_prefix_of(@visits)
  claim are_broken(site, offered, @visits, dead_ends) and (old dead_ends).is_prefix_of(dead_ends)
  claim every link in links {
    is_recorded(site, offered, @visits, node, link, result, dead_ends)
  }

  claim every edge in result { is_clickable(site, offered, @visits, node, edge) }
  claim lead_to_each(result, (old @visits).size, @visits.size)

  place = @addresses[node].place
  page = site.pages[@addresses[node].page]
  var edges = List<Edge>()
  for done, link in links {
    invariant places.fits(site.tree) and (old places).trails.is_prefix_of(places.trails)
    invariant @fits(site, places) and (old @visits).is_prefix_of(@visits)
    invariant are_broken(site, offered, @visits, dead_ends)
      and (old dead_ends).is_prefix_of(dead_ends)
    invariant every i in 0..done {
      is_recorded(site, offered, @visits, node, links[i], edges, dead_ends)
    }

    invariant every edge in edges { is_clickable(site, offered, @visits, node, edge) }
    invariant lead_to_each(edges, (old @visits).size, @visits.size)

    destination = places.follow(site, place, route_of(page, offered, link)) catch fault {
      if link is :written(position) { dead_ends.push(DeadEnd { node, position, fault }) }
      continue
    }

    :page(address) = take destination else continue
    spec visit = places.visit(address)
    edges.push(Edge { to: @node_at(address, proof_only(visit)), suggestion: link.suggestion() })
  }

  edges
}

fn route_of(page: Page, offered: Map<Size, Suggestion>, link: LinkId) -> read Route {
  match link {
    :written(position) => page.links[position].route
    :suggested(entry) => offered[entry].route
  }
}

fn LinkId.suggestion(self) -> Size? {
  if self is :suggested(entry) { entry } else { none }
}
