// Gathers the crawl's dead ends, which are one for each address, into the broken links to report.
import ./addresses { Places }
import ./clicks { leads_to }
import ./crawl { Crawl, DeadEnd }
import ./site { Failure, Site }

// A link that fails in the same way at each of these addresses of its page. A link from the root
// fails at all of them alike, so none is listed.
pub data BrokenLink { failure: Failure, addresses: List<ShownAddress> }

pub spec fn is_listed(list: [BrokenLink], failure: Failure) -> Bool {
  any link in list { link.failure == failure }
}

// An address that's reached today, or else once the suggested links are added.
pub data ShownAddress { path: Text, is_today: Bool }

// Whether the dead end can be reached, and is that failure.
pub spec fn is_failure(
  site: Site,
  found: Crawl,
  entries: Set<Size>,
  end: DeadEnd,
  failure: Failure,
) -> Bool {
  node = found.web.nodes.get(end.node) else return false
  page = site.pages.get(node.page) else return false
  link = page.links.get(end.position) else return false
  node.page == failure.page
    and link.line == failure.line
    and link.target == failure.target
    and end.fault == failure.fault
    and any clicks: Size { leads_to(found.web, entries, end.node, clicks) }
}

// The same, for any of the first `count` dead ends.
pub spec fn has_dead_end(
  site: Site,
  found: Crawl,
  entries: Set<Size>,
  count: Int,
  failure: Failure,
) -> Bool {
  any at, end in found.dead_ends {
    at < count and is_failure(site, found, entries, end, failure)
  }
}

// A stranded page is judged at the addresses that it will have once the entries' links are added.
pub fn find_broken_links(
  site: Site,
  places: Places,
  found: Crawl,
  entries: Set<Size>,
) -> List<BrokenLink> {
  claim every failure: Failure {
    is_listed(result, failure)
      == (not site.skipped.has(failure.page)
        and has_dead_end(site, found, entries, found.dead_ends.size, failure))
  }

  today = found.web.node_distances(Set())
  later = found.web.node_distances(entries)
  var written = Map<Failure, Set<ShownAddress>>()
  for done, dead_end in found.dead_ends {
    invariant every failure: Failure {
      written.has(failure)
        == (not site.skipped.has(failure.page)
          and has_dead_end(site, found, entries, done, failure))
    }

    if later[dead_end.node] is none { continue }
    page = found.web.nodes[dead_end.node].page
    if site.skipped.has(page) { continue }
    link = site.pages[page].links[dead_end.position]
    failure = Failure { page, line: link.line, target: link.target, fault: dead_end.fault }
    edit shown = written.get_or_insert(failure, Set())
    if not link.route.is_from_top {
      path = places.path_of(found.addresses[dead_end.node])
      shown.add(ShownAddress { path, is_today: today[dead_end.node] is not none })
    }
  }

  list_broken_links(written)
}

fn list_broken_links(written: Map<Failure, Set<ShownAddress>>) -> List<BrokenLink> {
  claim every failure: Failure { is_listed(result, failure) == written.has(failure) }

  var broken = List<BrokenLink>()
  for failure, shown in written {
    broken.push(BrokenLink {
      failure,
      addresses: shown.keys().sorted_by(address => address.path[..]),
    })
  }

  broken.sort_by(link => (link.failure.page, link.failure.line))
  broken
}
