// Why what's proved of the crawl's web is true for a reader.
part of survey

// Whether the crawl is faithful, and taking up `entries` in its web is the same as writing in
// `added`.
spec fn mirrors(
  site: Site,
  offered: Map<Size, Suggestion>,
  found: Crawl,
  entries: Set<Size>,
  added: [Suggestion],
) -> Bool {
  found.is_faithful(site, offered)
    and (every entry in entries {
      if offered.get(entry) is some(link) { added.has(link) }
    })
    and every link in added {
      entries.has(link.entry) and offered.get(link.entry) == some(link)
    }
}

proof fn edge_is_a_click(
  site: Site,
  offered: Map<Size, Suggestion>,
  found: Crawl,
  entries: Set<Size>,
  added: [Suggestion],
  from: Int,
  to: Int,
) {
  require mirrors(site, offered, found, entries, added), is_link(found.web, entries, from, to)
  claim 0 <= to < found.visits.size
    and tours.can_click(site, added, found.visits[from], found.visits[to])
}

proof fn click_is_an_edge(
  site: Site,
  offered: Map<Size, Suggestion>,
  found: Crawl,
  entries: Set<Size>,
  added: [Suggestion],
  from: Int,
  visit: reader.Visit,
) {
  require mirrors(site, offered, found, entries, added), 0 <= from < found.visits.size
  require tours.can_click(site, added, found.visits[from], visit)
  claim any to in 0..found.visits.size {
    found.visits[to] == visit and is_link(found.web, entries, from, to)
  }

  spec start = found.visits[from]
  prove every position, link in site.pages[start.page].links {
    click(site, offered, start, :written(position)) == reader.follow(site, start.trail, link.route)
  }

  prove every link in added {
    if link.source == start.page {
      click(site, offered, start, :suggested(link.entry))
        == reader.follow(site, start.trail, link.route)
    }
  }
}

proof fn one_more_click(
  site: Site,
  added: [Suggestion],
  front: reader.Visit,
  from: reader.Visit,
  to: reader.Visit,
  clicks: Int,
) {
  require clicks >= 0,
    tours.reaches(site, added, front, from, clicks),
    tours.can_click(site, added, from, to)
  claim tours.reaches(site, added, front, to, clicks + 1)

  prove every tour: Tour {
    if tour.end() == from and tour.takes(site, added, front, clicks) {
      Tour.then(tour, to).takes(site, added, front, clicks + 1)
    }
  }
}

proof fn path_is_a_tour(
  site: Site,
  offered: Map<Size, Suggestion>,
  found: Crawl,
  entries: Set<Size>,
  added: [Suggestion],
  node: Int,
  clicks: Int,
) {
  require mirrors(site, offered, found, entries, added), 0 <= node < found.visits.size
  claim if leads_to(found.web, entries, node, clicks) {
    tours.reaches(site, added, found.visits[0], found.visits[node], clicks)
  }

  decreases max(clicks, 0)

  prove Tour.start(found.visits[0]).takes(site, added, found.visits[0], 0)

  if clicks > 0 {
    prove every from in 0..found.web.nodes.size {
      if is_link(found.web, entries, from, node)
          and leads_to(found.web, entries, from, clicks - 1) {
        tours.reaches(site, added, found.visits[0], found.visits[node], clicks)
      }
    } by {
      path_is_a_tour(site, offered, found, entries, added, from, clicks - 1)
      edge_is_a_click(site, offered, found, entries, added, from, node)
      one_more_click(
        site,
        added,
        found.visits[0],
        found.visits[from],
        found.visits[node],
        clicks - 1,
      )
    }
  }
}

spec fn has_path(found: Crawl, entries: Set<Size>, visit: reader.Visit, clicks: Int) -> Bool {
  any node in 0..found.visits.size {
    found.visits[node] == visit and leads_to(found.web, entries, node, clicks)
  }
}

proof fn tour_is_a_path(
  site: Site,
  offered: Map<Size, Suggestion>,
  found: Crawl,
  entries: Set<Size>,
  added: [Suggestion],
  tour: Tour,
  clicks: Int,
) {
  require mirrors(site, offered, found, entries, added),
    tour.takes(site, added, found.visits[0], clicks)
  claim has_path(found, entries, tour.end(), clicks)

  if tour is :then(before, next) {
    tour_is_a_path(site, offered, found, entries, added, before, clicks - 1)
    prove every node in 0..found.visits.size {
      if found.visits[node] == before.end() and leads_to(found.web, entries, node, clicks - 1) {
        has_path(found, entries, next, clicks)
      }
    } by {
      click_is_an_edge(site, offered, found, entries, added, node, next)
    }
  }
}

proof fn same_pages(
  site: Site,
  offered: Map<Size, Suggestion>,
  found: Crawl,
  entries: Set<Size>,
  added: [Suggestion],
) {
  require mirrors(site, offered, found, entries, added)
  claim every page in 0..site.pages.size {
    every clicks: Size {
      leads_to_page(found.web, entries, page, clicks)
        == tours.reaches_page(site, added, found.visits[0], page, clicks)
    }
  }

  claim pruning.reaches_every_page(found.web, entries)
    == tours.reaches_every_page(site, added, found.visits[0])

  prove every node in 0..found.visits.size {
    every clicks: Size {
      if leads_to(found.web, entries, node, clicks) {
        tours.reaches(site, added, found.visits[0], found.visits[node], clicks)
      }
    }
  } by {
    path_is_a_tour(site, offered, found, entries, added, node, clicks)
  }

  prove every tour: Tour {
    every clicks: Size {
      if tour.takes(site, added, found.visits[0], clicks) {
        has_path(found, entries, tour.end(), clicks)
      }
    }
  } by {
    tour_is_a_path(site, offered, found, entries, added, tour, clicks)
  }
}
