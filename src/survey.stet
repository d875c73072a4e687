// Puts the findings about a site together.
part proofs/survey

import ./addresses { Address, Places, top_place }
import ./clicks { is_link, leads_to, leads_to_page }
import ./clusters { Members, follows_entry, leads_through }
import ./crawl { Crawl, DeadEnd, TooManyAddresses, click, crawl }
import ./entry_choice { choose_entries }
import ./pruning
import ./reader { Visit }
import ./route { Route }
import ./site { Failure, Site }
import ./suggestions { Suggestion }
import ./tours { Tour }
import ./tree { Fault }

pub const address_limit = 5_000_000
const max_warnings = 10  // under each suggested link

// A link that fails in the same way at each of these addresses of its page. A link from the root
// fails at all of them alike, so none is listed.
pub data BrokenLink { failure: Failure, addresses: List<ShownAddress> }

pub spec fn is_listed(list: [BrokenLink], failure: Failure) -> Bool {
  any link in list { link.failure == failure }
}

// An address that's reached today, or else once the suggested links are added.
pub data ShownAddress { path: Text, is_today: Bool }

// The first few addresses of its page from which a suggested link would lead nowhere.
pub data Warnings { addresses: List<Text> = [], has_more: Bool = false }

pub data Cluster { suggestion: Suggestion, members: Members, broken_at: Warnings }

pub spec fn Cluster.count_of(self, page: Size) -> Int {
  Int(@suggestion.entry == page) + @members.count_of(page)
}

pub spec fn links_of(list: [Cluster]) -> [Suggestion] { list.map(cluster => cluster.suggestion) }

// Whether each entry leads to the pages that are listed after it.
pub spec fn entries_lead_on(site: Site, list: [Cluster], front: Visit) -> Bool {
  every cluster in list {
    every page in cluster.members.after_entry {
      tours.leads_on_to(site, links_of(list), front, cluster.suggestion.entry, page)
    }
  }
}

pub data Survey {
  front: Text,
  distances: List<Size?>,   // for each page, even a skipped one, or none if it's stranded
  clusters: List<Cluster>,  // the largest first
  broken_links: List<BrokenLink>,
}

pub data NoFrontPage { reason: Text }

// `front_path` is the address of a page or a folder, relative to the top folder.
pub fn survey(site: Site, front_path: Str, max_addresses: Size = address_limit) -> Survey
    fails NoFrontPage | TooManyAddresses {
  claim terminates
  claim (fails NoFrontPage) == (front_visit(site, front_path) is none)
  claim if succeeds and front_visit(site, front_path) is some(start) {
    tours.are_distances(site, start, result.distances)
      and tours.are_just_enough(site, links_of(result.clusters), start)
      and entries_lead_on(site, result.clusters, start)
      and every failure: Failure {
        is_listed(result.broken_links, failure)
          == (not site.skipped.has(failure.page)
            and tours.is_broken(site, links_of(result.clusters), start, failure))
      }
  }

  // A report covers no more addresses than the limit, and a refusal is for more.
  claim if front_visit(site, front_path) is some(start) {
    if succeeds {
      not tours.has_more_addresses(site, links_of(result.clusters), start, max_addresses)
    } else {
      tours.may_have_more_addresses(site, start, max_addresses)
    }
  }

  // Each stranded page that isn't skipped is listed once, and no other page is.
  claim if succeeds {
    every page, distance in result.distances {
      result.clusters.sum(cluster => cluster.count_of(page))
        == Int(distance is none and not site.skipped.has(page))
    }
  }

  // No one is told to write on a skipped page, to link to one, or to mend a link on one.
  claim if succeeds {
    (every cluster in result.clusters {
      not site.skipped.has(cluster.suggestion.source)
        and not site.skipped.has(cluster.suggestion.entry)
    }) and every link in result.broken_links { not site.skipped.has(link.failure.page) }
  }

  var places = Places.new()
  front = find_front(site, edit places, front_path)
  front_address = places.path_of(front)
  distances = distances_today(site, edit places, front, max_addresses)

  offered = suggestions.for_stranded_pages(site, distances, front.page, front_address)
  proof only_tries_stranded_pages(site, places.visit(front), distances, offered)
  found = crawl(site, edit places, front, offered, max_addresses)
  entries = choose_entries(site, found.web)
  broken_links = group_dead_ends(site, places, found, entries)

  members = clusters.members(found.web, entries)
  warnings = warn_of_suggestions(site, edit places, found, offered, entries)
  all_clusters = list_clusters(members, offered, warnings)

  proof clusters_hold_for_reader(site, offered, found, entries, members, all_clusters)
  proof links_are_listed(all_clusters, members, offered, entries)
  proof same_failures(site, offered, found, entries, links_of(all_clusters))
  proof has_every_address(site, offered, found, entries, links_of(all_clusters), max_addresses)
  proof same_stranded_pages(site, offered, found, distances)
  prove every entry in entries { offered.has(entry) }
  Survey { front: front_address, distances, clusters: all_clusters, broken_links }
}

// Returns a cluster for each entry in `members`, the largest first.
fn list_clusters(
  members: Map<Size, Members>,
  offered: Map<Size, Suggestion>,
  warnings: Map<Size, Warnings>,
) -> List<Cluster> {
  proved require every entry, suggestion in offered { suggestion.entry == entry }
  claim are_listed(result, members, offered)

  var list = members.map((entry, found) => {
    broken_at = warnings.get(entry) else Warnings {}
    Cluster { suggestion: offered[entry], members: found, broken_at }
  })

  spec items = members.entry_list()
  prove list.size == items.size
  prove every i in 0..list.size {
    list[i].suggestion.entry == items[i].key and list[i].members == items[i].value
  }

  prove list.all_distinct(cluster => cluster.suggestion.entry)
  prove every page: Size {
    list.sum(cluster => cluster.count_of(page))
      == Int(members.has(page)) + members.values().sum(found => found.count_of(page))
  } by {
    counts_add_up(list, members.keys(), members.values(), page)
  }

  list.sort_by(cluster => (-cluster.members.count(), cluster.suggestion.entry))
  list
}

// Where readers start, unless the path climbs out, leads to no page or to a skipped one, or goes
// round a loop twice.
pub spec fn front_visit(site: Site, path: Str) -> Visit? {
  if path.size > Size.max_items() { return none }
  way = try route_to(path)
  if way.climbs > 0 { return none }
  :page(visit) = reader.follow(site, :top, way) else return none
  if visit.trail.is_cut_off() or site.skipped.has(visit.page) { none } else { visit }
}

fn route_to(path: Str) -> Route? { Route.parse(route.link_between("", path)) }

fn distances_today(
  site: Site,
  edit places: Places,
  front: Address,
  max_addresses: Size,
) -> List<Size?> fails TooManyAddresses {
  proved require places.fits(site.tree) and front.place < places.trails.size
  proved require front.page < site.pages.size
  claim places.fits(site.tree) and (old places).trails.is_prefix_of(places.trails)
  claim if succeeds {
    tours.are_distances(site, (old places).visit(front), result)
  } else {
    tours.may_have_more_addresses(site, (old places).visit(front), max_addresses)
  }

  found = crawl(site, edit places, front, Map(), max_addresses)
  proof same_pages(site, Map(), found, Set(), [])
  found.web.page_distances(Set())
}

fn find_front(site: Site, edit places: Places, path: Str) -> Address fails NoFrontPage {
  proved require places.fits(site.tree)
  claim if succeeds { places.fits(site.tree) and result.place < places.trails.size }
  claim if succeeds { result.page < site.pages.size }
  claim if succeeds {
    front_visit(site, path) == some(places.visit(result))
  } else {
    front_visit(site, path) is none
  }

  way = route_to(path)
    else fail NoFrontPage { reason: "it has to be a path inside the documentation folder" }
  if way.climbs > 0 { fail NoFrontPage { reason: Fault.above_top.message } }

  destination = places.follow(site, top_place, way) catch fault {
    fail NoFrontPage { reason: fault.message }
  }

  if destination is :elsewhere | :cut_off {
    fail NoFrontPage { reason: "it redirects to an address that isn't followed" }
  }

  :page(address) = destination else fail NoFrontPage { reason: "it isn't Markdown or HTML" }
  if places.is_cut_off(address.place) { fail NoFrontPage { reason: "it goes round a loop twice" } }
  if site.skipped.has(address.page) { fail NoFrontPage { reason: "it's skipped" } }
  address
}

// Returns the warnings for the entries' links that go on the front page. Any other goes on an index
// page, and works at each of its addresses.
fn warn_of_suggestions(
  site: Site,
  edit places: Places,
  found: Crawl,
  offered: Map<Size, Suggestion>,
  entries: Set<Size>,
) -> Map<Size, Warnings> {
  proved require places.fits(site.tree)

  front_page = found.addresses[0].page
  var reached = List<Address>()
  for node, distance in found.web.node_distances(entries) {
    address = found.addresses[node]
    if distance is not none and address.page == front_page { reached.push(address) }
  }

  homes = places.sorted_by_path(reached)
  var by_entry = Map<Size, Warnings>()
  for entry in entries {
    if offered[entry].source != front_page { continue }
    edit warnings = by_entry.get_or_insert(entry, Warnings {})
    for home in homes {
      if not places.fails_at(site, home, offered[entry].route) { continue }
      warnings.has_more = warnings.addresses.size == max_warnings
      if warnings.has_more { break }
      warnings.addresses.push(places.path_of(home))
    }
  }

  by_entry
}

// Returns the broken links. A stranded page is judged at the addresses that it will have once the
// entries' links are added.
fn group_dead_ends(
  site: Site,
  places: Places,
  found: Crawl,
  entries: Set<Size>,
) -> List<BrokenLink> {
  claim every failure: Failure {
    is_listed(result, failure)
      == (not site.skipped.has(failure.page)
        and has_dead_end(site, found, entries, found.dead_ends.size, failure))
  }

  today = found.web.node_distances(Set())
  later = found.web.node_distances(entries)
  var written = Map<Failure, Set<ShownAddress>>()
  for done, dead_end in found.dead_ends {
    invariant every failure: Failure {
      written.has(failure)
        == (not site.skipped.has(failure.page)
          and has_dead_end(site, found, entries, done, failure))
    }

    if later[dead_end.node] is none { continue }
    page = found.web.nodes[dead_end.node].page
    if site.skipped.has(page) { continue }
    link = site.pages[page].links[dead_end.position]
    failure = Failure { page, line: link.line, target: link.target, fault: dead_end.fault }
    edit shown = written.get_or_insert(failure, Set())
    if not link.route.is_from_top {
      path = places.path_of(found.addresses[dead_end.node])
      shown.add(ShownAddress { path, is_today: today[dead_end.node] is not none })
    }
  }

  list_broken_links(written)
}

fn list_broken_links(written: Map<Failure, Set<ShownAddress>>) -> List<BrokenLink> {
  claim every failure: Failure { is_listed(result, failure) == written.has(failure) }

  var broken = List<BrokenLink>()
  for failure, shown in written {
    broken.push(BrokenLink {
      failure,
      addresses: shown.keys().sorted_by(address => address.path[..]),
    })
  }

  broken.sort_by(link => (link.failure.page, link.failure.line))
  broken
}

// Whether there's nothing for anyone to mend.
pub fn Survey.is_clean(self, site: Site) -> Bool {
  @clusters.is_empty() and @broken_links.is_empty() and site.unread.is_empty()
}
