// Puts the findings about a site together.
import ./addresses { Address, Places, top_place }
import ./crawl { Crawl, crawl }
import ./route { Route }
import ./site { Site }
import ./tree { Fault }

// A link that fails in the same way at each of these addresses of its page.
pub data BrokenLink { page: Size, line: Size, target: Text, fault: Fault, addresses: List<Text> }

pub data Survey {
  front: Text,
  distances: List<Size?>,  // for each page, or none if it's stranded
  broken_links: List<BrokenLink>,
}

pub data NoFrontPage { reason: Text }

// `front_path` is the address of a page or a folder, relative to the top folder.
pub fn survey(site: Site, front_path: Str) -> Survey fails NoFrontPage {
  var places = Places.new()
  front = find_front(site, edit places, front_path)
  today = crawl(site, edit places, front)
  Survey {
    front: places.path_of(front),
    distances: today.web.page_distances(Set()),
    broken_links: broken_links(site, places, today),
  }
}

fn find_front(site: Site, edit places: Places, path: Str) -> Address fails NoFrontPage {
  way = Route.parse(route.link_between("", path))
    else fail NoFrontPage { reason: "it has to be a path inside the documentation folder" }
  destination = places.follow(site, top_place, way) catch fault {
    fail NoFrontPage { reason: fault.message }
  }

  :page(address) = destination else fail NoFrontPage { reason: "it isn't Markdown or HTML" }
  if places.is_cut_off(address.place) { fail NoFrontPage { reason: "it goes round a loop twice" } }
  address
}

fn broken_links(site: Site, places: Places, found: Crawl) -> List<BrokenLink> {
  var addresses = Map<(Size, Size, Text, Fault), Set<Text>>()
  for dead_end in found.dead_ends {
    address = found.addresses[dead_end.node]
    link = site.pages[address.page].links[dead_end.link]
    key = (address.page, link.line, copy link.target, dead_end.fault)
    addresses.get_or_insert(key, Set()).add(places.path_of(address))
  }

  var broken = List<BrokenLink>()
  for (page, line, target, fault), paths in addresses {
    broken.push(BrokenLink { page, line, target, fault, addresses: paths.keys().sorted() })
  }

  broken.sort_by(link => (link.page, link.line))
  broken
}

// Whether there's nothing for anyone to mend.
pub fn Survey.is_clean(self, site: Site) -> Bool {
  @distances.all(clicks => clicks is not none)
    and @broken_links.is_empty()
    and site.unread.is_empty()
}
