// Puts the findings about a site together.
part proofs/survey

import ./addresses { Address, Places, top_place }
import ./clicks { is_link, leads_to, leads_to_page }
import ./clusters { Members }
import ./crawl { Crawl, click, crawl }
import ./pruning
import ./reader
import ./route { Route }
import ./site { Site }
import ./suggestions { Suggestion }
import ./tours { Tour }
import ./tree { Fault }

// A link that fails in the same way at each of these addresses of its page.
pub data BrokenLink { page: Size, line: Size, target: Text, fault: Fault, addresses: List<Visit> }

// An address that's reached today, or else once the suggested links are added.
pub data Visit { path: Text, is_today: Bool }

pub data Cluster {
  suggestion: Suggestion,
  members: Members,
  broken_at: List<Text> = [],  // the addresses of the link's page from which it would lead nowhere
}

pub data Survey {
  front: Text,
  distances: List<Size?>,   // for each page, or none if it's stranded
  clusters: List<Cluster>,  // the largest first
  broken_links: List<BrokenLink>,
}

pub data NoFrontPage { reason: Text }

// `front_path` is the address of a page or a folder, relative to the top folder.
pub fn survey(site: Site, front_path: Str) -> Survey fails NoFrontPage {
  claim succeeds == (front_visit(site, front_path) is not none)
  claim if succeeds and front_visit(site, front_path) is some(start) {
    tours.are_distances(site, start, result.distances)
  }

  var places = Places.new()
  front = find_front(site, edit places, front_path)
  front_address = places.path_of(front)
  distances = distances_today(site, edit places, front)

  offered = suggestions.for_stranded_pages(site, distances, front.page, front_address)
  found = crawl(site, edit places, front, offered)
  entries = clusters.choose_entries(site, found.web)
  (broken_links, broken_suggestions) = group_dead_ends(site, places, found, entries)

  var all_clusters = List<Cluster>()
  for entry, members in clusters.members(found.web, entries) {
    broken_at = broken_suggestions.get(entry)?.sorted() else []
    all_clusters.push(Cluster { suggestion: offered[entry], members, broken_at })
  }

  all_clusters.sort_by(cluster => (-cluster.members.count(), cluster.suggestion.entry))
  Survey { front: front_address, distances, clusters: all_clusters, broken_links }
}

// Where readers start, unless the path leads to no page, or goes round a loop twice.
pub spec fn front_visit(site: Site, path: Str) -> reader.Visit? {
  if path.size > Size.max_items() { return none }
  :page(visit) = reader.follow(site, :top, try route_to(path)) else return none
  if visit.trail.is_cut_off() { none } else { visit }
}

fn route_to(path: Str) -> Route? { Route.parse(route.link_between("", path)) }

fn distances_today(site: Site, edit places: Places, front: Address) -> List<Size?> {
  proved require places.fits(site.tree) and front.place < places.trails.size
  proved require front.page < site.pages.size
  claim places.fits(site.tree) and (old places).trails.is_prefix_of(places.trails)
  claim tours.are_distances(site, (old places).visit(front), result)

  found = crawl(site, edit places, front, Map())
  proof same_pages(site, Map(), found, Set(), [])
  found.web.page_distances(Set())
}

fn find_front(site: Site, edit places: Places, path: Str) -> Address fails NoFrontPage {
  proved require places.fits(site.tree)
  claim if succeeds { places.fits(site.tree) and result.place < places.trails.size }
  claim if succeeds { result.page < site.pages.size }
  claim if succeeds {
    front_visit(site, path) == some(places.visit(result))
  } else {
    front_visit(site, path) is none
  }

  way = route_to(path)
    else fail NoFrontPage { reason: "it has to be a path inside the documentation folder" }
  destination = places.follow(site, top_place, way) catch fault {
    fail NoFrontPage { reason: fault.message }
  }

  :page(address) = destination else fail NoFrontPage { reason: "it isn't Markdown or HTML" }
  if places.is_cut_off(address.place) { fail NoFrontPage { reason: "it goes round a loop twice" } }
  address
}

// Returns the broken links, and the addresses at which each suggested link would be broken. A
// stranded page is judged at the addresses that it will have once the entries' links are added.
fn group_dead_ends(
  site: Site,
  places: Places,
  found: Crawl,
  entries: Set<Size>,
) -> (List<BrokenLink>, Map<Size, List<Text>>) {
  today = found.web.node_distances(Set())
  later = found.web.node_distances(entries)
  var written = Map<(Size, Size, Text, Fault), Set<Visit>>(), suggested = Map<Size, List<Text>>()
  for dead_end in found.dead_ends {
    if later[dead_end.node] is none { continue }
    address = found.addresses[dead_end.node]
    match dead_end.link {
      :written(position) => {
        link = site.pages[address.page].links[position]
        visit = Visit { path: places.path_of(address), is_today: today[dead_end.node] is not none }
        written.get_or_insert((address.page, link.line, copy link.target, dead_end.fault), Set())
          .add(visit)
      }
      :suggested(entry) => if entries.has(entry) {
        suggested.get_or_insert(entry, []).push(places.path_of(address))
      }
    }
  }

  var broken = List<BrokenLink>()
  for (page, line, target, fault), visits in written {
    addresses = visits.keys().sorted_by(visit => visit.path[..])
    broken.push(BrokenLink { page, line, target, fault, addresses })
  }

  broken.sort_by(link => (link.page, link.line))
  (broken, suggested)
}

// Whether there's nothing for anyone to mend.
pub fn Survey.is_clean(self, site: Site) -> Bool {
  @clusters.is_empty() and @broken_links.is_empty() and site.unread.is_empty()
}
