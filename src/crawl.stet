// Follows every link from every address that's reached, and builds the web of clicks.
import ./addresses { Address, Places }
import ./clicks { Edge, Node, Web }
import ./route { Route }
import ./site { Page, Site }
import ./suggestions { Suggestion }
import ./tree { Fault }

// One of a page's links.
pub type LinkId = written(position: Size) | suggested(entry: Size)

// A link that leads nowhere from one node's address.
pub data DeadEnd { node: Size, link: LinkId, fault: Fault }

// `addresses` has an item for each of the web's nodes.
pub data Crawl { web: Web, addresses: List<Address>, dead_ends: List<DeadEnd> }

// Two names for a page in one place share a node, since its links lead the same way from both.
type Reached { addresses: List<Address> = [], nodes: Map<(Size, Size), Size> = Map() }

fn Reached.node_at(edit self, take address: Address) -> Size {
  node = @nodes.get_or_insert((address.place, address.page), @addresses.size)
  if node == @addresses.size { @addresses.push(address) }
  node
}

// A suggestion is judged just as a written link is, from each address of the page that it would be
// on.
pub fn crawl(
  site: Site,
  edit places: Places,
  front: Address,
  suggestions: Map<Size, Suggestion>,
) -> Crawl {
  proved require places.fits(site.tree) and front.place < places.trails.size
  claim places.fits(site.tree) and (old places).trails.is_prefix_of(places.trails)

  var suggested_on = List.filled(site.pages.size, List<Size>())
  for entry, suggestion in suggestions { suggested_on[suggestion.source].push(entry) }

  var reached = Reached {}, nodes = List<Node>(), dead_ends = List<DeadEnd>()
  _ = reached.node_at(front)
  while nodes.size < reached.addresses.size {
    invariant places.fits(site.tree) and (old places).trails.is_prefix_of(places.trails)
    invariant every address in reached.addresses { address.place < places.trails.size }

    place = reached.addresses[nodes.size].place
    page = reached.addresses[nodes.size].page
    var edges = List<Edge>()
    each_link(site.pages[page], suggested_on[page], suggestions, (link, route) => {
      invariant places.fits(site.tree) and (old places).trails.is_prefix_of(places.trails)
      invariant place < places.trails.size
      invariant every address in reached.addresses { address.place < places.trails.size }

      destination = places.follow(site, place, route) catch fault {
        dead_ends.push(DeadEnd { node: nodes.size, link, fault })
        return
      }

      suggestion = if link is :suggested(entry) { some(entry) } else { none }
      if destination is :page(address) {
        edges.push(Edge { to: reached.node_at(address), suggestion })
      }
    })

    nodes.push(Node { page, edges })
  }

  Crawl { web: Web { nodes, page_count: site.pages.size }, addresses: reached.addresses, dead_ends }
}

fn each_link(
  page: Page,
  entries: [Size],
  suggestions: Map<Size, Suggestion>,
  visit: fn(LinkId, Route),
) {
  for position, link in page.links { visit(:written(position), link.route) }
  for entry in entries { visit(:suggested(entry), suggestions[entry].route) }
}
