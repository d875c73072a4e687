// Follows every link from every address that's reached, and builds the web of clicks.
import ./addresses { Address, Places }
import ./clicks { Edge, Node, Web }
import ./site { Site }
import ./tree { Fault }

// A page's link, by its position on the page, that leads nowhere from one node's address.
pub data DeadEnd { node: Size, link: Size, fault: Fault }

// `addresses` has an item for each of the web's nodes.
pub data Crawl { web: Web, addresses: List<Address>, dead_ends: List<DeadEnd> }

// Two names for a page in one place share a node, since its links lead the same way from both.
type Reached { addresses: List<Address> = [], nodes: Map<(Size, Size), Size> = Map() }

fn Reached.node_at(edit self, take address: Address) -> Size {
  node = @nodes.get_or_insert((address.place, address.page), @addresses.size)
  if node == @addresses.size { @addresses.push(address) }
  node
}

pub fn crawl(site: Site, edit places: Places, front: Address) -> Crawl {
  var reached = Reached {}, nodes = List<Node>(), dead_ends = List<DeadEnd>()
  _ = reached.node_at(front)
  while nodes.size < reached.addresses.size {
    place = reached.addresses[nodes.size].place
    page = reached.addresses[nodes.size].page
    var edges = List<Edge>()
    for number, link in site.pages[page].links {
      destination = places.follow(site, place, link.route) catch fault {
        dead_ends.push(DeadEnd { node: nodes.size, link: number, fault })
        continue
      }

      if destination is :page(address) { edges.push(Edge { to: reached.node_at(address) }) }
    }

    nodes.push(Node { page, edges })
  }

  Crawl { web: Web { nodes, page_count: site.pages.size }, addresses: reached.addresses, dead_ends }
}
