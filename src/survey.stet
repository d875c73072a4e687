// Puts the findings about a site together.
part proofs/survey

import ./addresses { Address, Places }
import ./broken_links { BrokenLink, find_broken_links, has_dead_end, is_failure, is_listed }
import ./clicks { is_link, leads_to, leads_to_page }
import ./clusters { Members, follows_entry, leads_through }
import ./crawl { Crawl, DeadEnd, TooManyAddresses, click, crawl }
import ./entry_choice { choose_entries }
import ./front_page { NoFrontPage, find_front, front_visit }
import ./pruning
import ./reader { Visit }
import ./site { Failure, Site }
import ./suggestions { Suggestion }
import ./tours { Tour }
import ./warnings { Warnings, warn_of_suggestions }

pub const address_limit = 5_000_000

pub data Cluster { suggestion: Suggestion, members: Members, warnings: Warnings }

pub spec fn Cluster.count_of(self, page: Size) -> Int {
  Int(@suggestion.entry == page) + @members.count_of(page)
}

pub spec fn links_of(list: [Cluster]) -> [Suggestion] { list.map(cluster => cluster.suggestion) }

// Whether each entry leads to the pages that are listed after it.
pub spec fn entries_lead_on(site: Site, list: [Cluster], front: Visit) -> Bool {
  every cluster in list {
    every page in cluster.members.after_entry {
      tours.leads_on_to(site, links_of(list), front, cluster.suggestion.entry, page)
    }
  }
}

pub data Survey {
  front: Text,
  distances: List<Size?>,   // for each page, even a skipped one, or none if it's stranded
  clusters: List<Cluster>,  // the largest first
  broken_links: List<BrokenLink>,
}

// `front_path` is the address of a page or a folder, relative to the top folder.
pub fn survey(site: Site, front_path: Str, max_addresses: Size = address_limit) -> Survey
    fails NoFrontPage | TooManyAddresses {
  claim terminates
  claim (fails NoFrontPage) == (front_visit(site, front_path) is none)

  // The distances, the suggested links and the broken links are all right for a reader.
  claim if succeeds and front_visit(site, front_path) is some(start) {
    tours.are_distances(site, start, result.distances)
      and tours.are_just_enough(site, links_of(result.clusters), start)
      and entries_lead_on(site, result.clusters, start)
      and every failure: Failure {
        is_listed(result.broken_links, failure)
          == (not site.skipped.has(failure.page)
            and tours.is_broken(site, links_of(result.clusters), start, failure))
      }
  }

  // A report covers no more addresses than the limit, and a refusal is for more.
  claim if front_visit(site, front_path) is some(start) {
    if succeeds {
      not tours.has_more_addresses(site, links_of(result.clusters), start, max_addresses)
    } else {
      tours.may_have_more_addresses(site, start, max_addresses)
    }
  }

  // Each stranded page that isn't skipped is listed once, and no other page is.
  claim if succeeds {
    every page, distance in result.distances {
      result.clusters.sum(cluster => cluster.count_of(page))
        == Int(distance is none and not site.skipped.has(page))
    }
  }

  // No one is told to write on a skipped page, or to link to one.
  claim if succeeds {
    every cluster in result.clusters {
      not site.skipped.has(cluster.suggestion.source)
        and not site.skipped.has(cluster.suggestion.entry)
    }
  }

  var places = Places.new()
  front = find_front(site, edit places, front_path)
  front_address = places.path_of(front)
  distances = distances_today(site, edit places, front, max_addresses)

  offered = suggestions.for_stranded_pages(site, distances, front.page, front_address)
  proof only_tries_stranded_pages(site, places.visit(front), distances, offered)
  found = crawl(site, edit places, front, offered, max_addresses)
  entries = choose_entries(site, found.web)
  broken_links = find_broken_links(site, places, found, entries)

  members = clusters.members(found.web, entries)
  warnings = warn_of_suggestions(site, edit places, found, offered, entries)
  all_clusters = list_clusters(members, offered, warnings)

  proof clusters_hold_for_reader(site, offered, found, entries, members, all_clusters)
  proof links_are_listed(all_clusters, members, offered, entries)
  proof same_failures(site, offered, found, entries, links_of(all_clusters))
  proof has_every_address(site, offered, found, entries, links_of(all_clusters), max_addresses)
  proof same_stranded_pages(site, offered, found, distances)
  prove every entry in entries { offered.has(entry) }
  Survey { front: front_address, distances, clusters: all_clusters, broken_links }
}

// Returns a cluster for each entry in `members`, the largest first.
fn list_clusters(
  members: Map<Size, Members>,
  offered: Map<Size, Suggestion>,
  warnings_by_entry: Map<Size, Warnings>,
) -> List<Cluster> {
  proved require every entry, suggestion in offered { suggestion.entry == entry }
  claim are_listed(result, members, offered)

  var list = members.map((entry, found) => {
    warnings = warnings_by_entry.get(entry) else Warnings {}
    Cluster { suggestion: offered[entry], members: found, warnings }
  })

  spec items = members.entry_list()
  prove list.size == items.size
  prove every i in 0..list.size {
    list[i].suggestion.entry == items[i].key and list[i].members == items[i].value
  }

  prove list.all_distinct(cluster => cluster.suggestion.entry)
  prove every page: Size {
    list.sum(cluster => cluster.count_of(page))
      == Int(members.has(page)) + members.values().sum(found => found.count_of(page))
  } by {
    counts_add_up(list, members.keys(), members.values(), page)
  }

  list.sort_by(cluster => (-cluster.members.count(), cluster.suggestion.entry))
  list
}

fn distances_today(
  site: Site,
  edit places: Places,
  front: Address,
  max_addresses: Size,
) -> List<Size?> fails TooManyAddresses {
  proved require places.fits(site.tree) and front.place < places.trails.size
  proved require front.page < site.pages.size
  claim places.fits(site.tree) and (old places).trails.is_prefix_of(places.trails)
  claim if succeeds {
    tours.are_distances(site, (old places).visit(front), result)
  } else {
    tours.may_have_more_addresses(site, (old places).visit(front), max_addresses)
  }

  found = crawl(site, edit places, front, Map(), max_addresses)
  proof same_pages(site, Map(), found, Set(), [])
  found.web.page_distances(Set())
}

// Whether there's nothing for anyone to mend.
pub fn Survey.is_clean(self, site: Site) -> Bool {
  @clusters.is_empty() and @broken_links.is_empty() and site.unread.is_empty()
}
