// Why what's proved of the crawl's web is true for a reader.
part of survey

// Whether the crawl is faithful, and taking up `entries` in its web is the same as writing in
// `added`.
spec fn mirrors(
  site: Site,
  offered: Map<Size, Suggestion>,
  found: Crawl,
  entries: Set<Size>,
  added: [Suggestion],
) -> Bool {
  found.is_faithful(site, offered) and are_same_links(offered, entries, added)
}

spec fn are_same_links(
  offered: Map<Size, Suggestion>,
  entries: Set<Size>,
  added: [Suggestion],
) -> Bool {
  (every entry in entries {
    any link in added { link.entry == entry }
  })
    and every link in added {
      entries.has(link.entry) and offered.get(link.entry) == some(link)
    }
}

proof fn click_is_an_edge(
  site: Site,
  offered: Map<Size, Suggestion>,
  found: Crawl,
  entries: Set<Size>,
  added: [Suggestion],
  from: Int,
  visit: Visit,
) {
  require mirrors(site, offered, found, entries, added), 0 <= from < found.visits.size
  require tours.can_click(site, added, found.visits[from], visit)
  claim any to in 0..found.visits.size {
    found.visits[to] == visit and is_link(found.web, entries, from, to)
  }

  spec start = found.visits[from]
  prove every position, link in site.pages[start.page].links {
    click(site, offered, start, :written(position)) == reader.follow(site, start.trail, link.route)
  }

  prove every link in added {
    if link.source == start.page {
      click(site, offered, start, :suggested(link.entry))
        == reader.follow(site, start.trail, link.route)
    }
  }
}

proof fn path_is_a_tour(
  site: Site,
  offered: Map<Size, Suggestion>,
  found: Crawl,
  entries: Set<Size>,
  added: [Suggestion],
  node: Int,
  clicks: Int,
) {
  require mirrors(site, offered, found, entries, added), 0 <= node < found.visits.size
  claim if leads_to(found.web, entries, node, clicks) {
    tours.reaches(site, added, found.visits[0], found.visits[node], clicks)
  }

  decreases max(clicks, 0)

  prove Tour.start(found.visits[0]).takes(site, added, found.visits[0], 0)

  if clicks > 0 {
    prove every from in 0..found.web.nodes.size {
      if is_link(found.web, entries, from, node)
          and leads_to(found.web, entries, from, clicks - 1) {
        tours.reaches(site, added, found.visits[0], found.visits[node], clicks)
      }
    } by {
      path_is_a_tour(site, offered, found, entries, added, from, clicks - 1)
      tours.one_more_click(
        site,
        added,
        found.visits[0],
        found.visits[from],
        found.visits[node],
        clicks - 1,
      )
    }
  }
}

spec fn has_path(found: Crawl, entries: Set<Size>, visit: Visit, clicks: Int) -> Bool {
  any node in 0..found.visits.size {
    found.visits[node] == visit and leads_to(found.web, entries, node, clicks)
  }
}

proof fn tour_is_a_path(
  site: Site,
  offered: Map<Size, Suggestion>,
  found: Crawl,
  entries: Set<Size>,
  added: [Suggestion],
  tour: Tour,
  clicks: Int,
) {
  require mirrors(site, offered, found, entries, added),
    tour.takes(site, added, found.visits[0], clicks)
  claim has_path(found, entries, tour.end(), clicks)

  if tour is :then(before, next) {
    tour_is_a_path(site, offered, found, entries, added, before, clicks - 1)
    prove every node in 0..found.visits.size {
      if found.visits[node] == before.end() and leads_to(found.web, entries, node, clicks - 1) {
        has_path(found, entries, next, clicks)
      }
    } by {
      click_is_an_edge(site, offered, found, entries, added, node, next)
    }
  }
}

proof fn same_pages(
  site: Site,
  offered: Map<Size, Suggestion>,
  found: Crawl,
  entries: Set<Size>,
  added: [Suggestion],
) {
  require mirrors(site, offered, found, entries, added)
  claim every page in 0..site.pages.size {
    every clicks: Size {
      leads_to_page(found.web, entries, page, clicks)
        == tours.reaches_page(site, added, found.visits[0], page, clicks)
    }
  }

  claim pruning.reaches_every_page(found.web, entries)
    == tours.reaches_every_page(site, added, found.visits[0])

  prove every node in 0..found.visits.size {
    every clicks: Size {
      if leads_to(found.web, entries, node, clicks) {
        tours.reaches(site, added, found.visits[0], found.visits[node], clicks)
      }
    }
  } by {
    path_is_a_tour(site, offered, found, entries, added, node, clicks)
  }

  prove every tour: Tour {
    every clicks: Size {
      if tour.takes(site, added, found.visits[0], clicks) {
        has_path(found, entries, tour.end(), clicks)
      }
    }
  } by {
    tour_is_a_path(site, offered, found, entries, added, tour, clicks)
  }
}

proof fn is_needed_by_reader(
  site: Site,
  offered: Map<Size, Suggestion>,
  found: Crawl,
  entries: Set<Size>,
  added: [Suggestion],
  at: Int,
) {
  require mirrors(site, offered, found, entries, added), added.all_distinct(link => link.entry)
  require 0 <= at < added.size, pruning.is_needed(found.web, entries, added[at].entry)
  claim not tours.reaches_every_page(site, added.without(at), found.visits[0])

  spec others = without_entry(entries, added[at].entry)
  prove every i in 0..added.size {
    if i != at {
      added.without(at)[if i < at { i } else { i - 1 }].entry == added[i].entry
    }
  }

  prove mirrors(site, offered, found, others, added.without(at))
  same_pages(site, offered, found, others, added.without(at))
}

spec fn without_entry(entries: Set<Size>, entry: Size) -> Set<Size> {
  claim every other: Size { result.has(other) == (entries.has(other) and other != entry) }

  var others = entries
  _ = others.swap_remove(entry)
  others
}

proof fn path_goes_through(
  site: Site,
  offered: Map<Size, Suggestion>,
  found: Crawl,
  entries: Set<Size>,
  added: [Suggestion],
  entry: Int,
  node: Int,
  clicks: Int,
) {
  require mirrors(site, offered, found, entries, added), 0 <= node < found.visits.size
  claim if leads_through(found.web, entries, entry, node, clicks) {
    tours.reaches_through(site, added, found.visits[0], entry, found.visits[node], clicks)
  }

  decreases max(clicks, 0)

  path_is_a_tour(site, offered, found, entries, added, node, clicks)
  if clicks > 0 {
    prove every from in 0..found.web.nodes.size {
      if is_link(found.web, Set(), from, node)
          and leads_through(found.web, entries, entry, from, clicks - 1) {
        tours.reaches_through(site, added, found.visits[0], entry, found.visits[node], clicks)
      }
    } by {
      path_goes_through(site, offered, found, entries, added, entry, from, clicks - 1)
      one_more_written_click(
        site,
        added,
        found.visits[0],
        entry,
        found.visits[from],
        found.visits[node],
        clicks - 1,
      )
    }
  }
}

proof fn one_more_written_click(
  site: Site,
  added: [Suggestion],
  front: Visit,
  entry: Int,
  from: Visit,
  to: Visit,
  clicks: Int,
) {
  require clicks >= 0,
    tours.reaches_through(site, added, front, entry, from, clicks),
    tours.can_click(site, [], from, to)
  claim tours.reaches_through(site, added, front, entry, to, clicks + 1)

  prove every tour: Tour {
    if tour.end() == from
        and tour.takes(site, added, front, clicks)
        and tour.goes_on_from(site, entry) {
      Tour.then(tour, to).takes(site, added, front, clicks + 1)
        and Tour.then(tour, to).goes_on_from(site, entry)
    }
  }
}

proof fn entry_leads_on(
  site: Site,
  offered: Map<Size, Suggestion>,
  found: Crawl,
  entries: Set<Size>,
  added: [Suggestion],
  entry: Int,
  page: Int,
) {
  require mirrors(site, offered, found, entries, added),
    follows_entry(found.web, entries, entry, page)
  claim tours.leads_on_to(site, added, found.visits[0], entry, page)

  prove every node in 0..found.visits.size {
    every clicks: Size {
      if leads_through(found.web, entries, entry, node, clicks) {
        tours.reaches_through(site, added, found.visits[0], entry, found.visits[node], clicks)
      }
    }
  } by {
    path_goes_through(site, offered, found, entries, added, entry, node, clicks)
  }
}

proof fn counts_add_up(list: [Cluster], entries: [Size], members: [Members], page: Size) {
  require entries.size == list.size, members.size == list.size, entries.all_distinct(entry => entry)
  require every i, cluster in list {
    cluster.suggestion.entry == entries[i] and cluster.members == members[i]
  }

  claim list.sum(cluster => cluster.count_of(page))
    == Int(entries.has(page)) + members.sum(found => found.count_of(page))
  decreases list.size

  spec last = list.size - 1
  if last >= 0 {
    counts_add_up(list[..last], entries[..last], members[..last], page)
  }
}

// Whether the list has one cluster for each entry in `members`, with its link and its pages.
spec fn are_listed(
  list: [Cluster],
  members: Map<Size, Members>,
  offered: Map<Size, Suggestion>,
) -> Bool {
  (every cluster in list {
    offered.get(cluster.suggestion.entry) == some(cluster.suggestion)
      and members.get(cluster.suggestion.entry) == some(cluster.members)
  })
    and (every entry, _ in members {
      any cluster in list { cluster.suggestion.entry == entry }
    })
    and list.all_distinct(cluster => cluster.suggestion.entry)
    and every page: Size {
      list.sum(cluster => cluster.count_of(page))
        == Int(members.has(page)) + members.values().sum(found => found.count_of(page))
    }
}

proof fn links_are_listed(
  list: [Cluster],
  members: Map<Size, Members>,
  offered: Map<Size, Suggestion>,
  entries: Set<Size>,
) {
  require are_listed(list, members, offered)
  require every entry: Size { members.has(entry) == entries.has(entry) }
  claim are_same_links(offered, entries, links_of(list))
    and links_of(list).all_distinct(link => link.entry)

  prove every at, cluster in list { links_of(list)[at].entry == cluster.suggestion.entry }
}

proof fn clusters_hold_for_reader(
  site: Site,
  offered: Map<Size, Suggestion>,
  found: Crawl,
  entries: Set<Size>,
  members: Map<Size, Members>,
  list: [Cluster],
) {
  require found.is_faithful(site, offered), are_listed(list, members, offered)
  require pruning.reaches_every_page(found.web, entries)
  require every entry in entries { pruning.is_needed(found.web, entries, entry) }
  require every entry: Size { members.has(entry) == entries.has(entry) }
  require every entry, pages in members {
    every page in pages.after_entry { follows_entry(found.web, entries, entry, page) }
  }

  claim tours.are_just_enough(site, links_of(list), found.visits[0])
  claim entries_lead_on(site, list, found.visits[0])

  spec links = links_of(list)
  same_pages(site, offered, found, entries, links)
  prove every at in 0..links.size {
    not tours.reaches_every_page(site, links.without(at), found.visits[0])
  } by {
    is_needed_by_reader(site, offered, found, entries, links, at)
  }

  prove every cluster in list {
    every page in cluster.members.after_entry {
      tours.leads_on_to(site, links, found.visits[0], cluster.suggestion.entry, page)
    }
  } by {
    entry_leads_on(site, offered, found, entries, links, cluster.suggestion.entry, page)
  }
}

// The first crawl and the second agree on which pages are stranded.
proof fn same_stranded_pages(
  site: Site,
  offered: Map<Size, Suggestion>,
  found: Crawl,
  distances: [Size?],
) {
  require found.is_faithful(site, offered), tours.are_distances(site, found.visits[0], distances)
  claim every page, distance in distances {
    (distance is none) == not pruning.is_reachable(found.web, Set(), page)
  }

  same_pages(site, offered, found, Set(), [])
}

proof fn dead_end_is_broken(
  site: Site,
  offered: Map<Size, Suggestion>,
  found: Crawl,
  entries: Set<Size>,
  added: [Suggestion],
  end: DeadEnd,
  failure: Failure,
) {
  require mirrors(site, offered, found, entries, added),
    found.dead_ends.has(end),
    is_failure(site, found, entries, end, failure)
  claim tours.is_broken(site, added, found.visits[0], failure)

  prove every clicks: Size {
    if leads_to(found.web, entries, end.node, clicks) {
      tours.reaches(site, added, found.visits[0], found.visits[end.node], clicks)
    }
  } by {
    path_is_a_tour(site, offered, found, entries, added, end.node, clicks)
  }
}

proof fn failure_is_a_dead_end(
  site: Site,
  offered: Map<Size, Suggestion>,
  found: Crawl,
  entries: Set<Size>,
  node: Int,
  clicks: Size,
  failure: Failure,
) {
  require found.is_faithful(site, offered), 0 <= node < found.visits.size
  require leads_to(found.web, entries, node, clicks),
    tours.fails_at(site, found.visits[node], failure)
  claim has_dead_end(site, found, entries, found.dead_ends.size, failure)

  spec visit = found.visits[node]
  prove every position, link in site.pages[visit.page].links {
    click(site, offered, visit, :written(position)) == reader.follow(site, visit.trail, link.route)
  }
}

proof fn same_failures(
  site: Site,
  offered: Map<Size, Suggestion>,
  found: Crawl,
  entries: Set<Size>,
  added: [Suggestion],
) {
  require mirrors(site, offered, found, entries, added)
  claim every failure: Failure {
    has_dead_end(site, found, entries, found.dead_ends.size, failure)
      == tours.is_broken(site, added, found.visits[0], failure)
  }

  prove every end in found.dead_ends {
    every failure: Failure {
      if is_failure(site, found, entries, end, failure) {
        tours.is_broken(site, added, found.visits[0], failure)
      }
    }
  } by {
    dead_end_is_broken(site, offered, found, entries, added, end, failure)
  }

  prove every tour: Tour {
    every clicks: Size {
      if tour.takes(site, added, found.visits[0], clicks) {
        has_path(found, entries, tour.end(), clicks)
      }
    }
  } by {
    tour_is_a_path(site, offered, found, entries, added, tour, clicks)
  }

  prove every node in 0..found.visits.size {
    every clicks: Size {
      every failure: Failure {
        if leads_to(found.web, entries, node, clicks)
            and tours.fails_at(site, found.visits[node], failure) {
          has_dead_end(site, found, entries, found.dead_ends.size, failure)
        }
      }
    }
  } by {
    failure_is_a_dead_end(site, offered, found, entries, node, clicks, failure)
  }
}

proof fn only_tries_stranded_pages(
  site: Site,
  front: Visit,
  distances: [Size?],
  offered: Map<Size, Suggestion>,
) {
  require tours.are_distances(site, front, distances)
  require every entry, suggestion in offered {
    suggestion.entry == entry and entry < distances.size and distances[entry] is none
  }

  require every entry, _ in offered { not site.skipped.has(entry) }
  claim tours.are_for_stranded_pages(site, offered.values(), front)
}

// A reader can come to no more addresses than the crawl has.
proof fn has_every_address(
  site: Site,
  offered: Map<Size, Suggestion>,
  found: Crawl,
  entries: Set<Size>,
  added: [Suggestion],
  limit: Int,
) {
  require mirrors(site, offered, found, entries, added), found.visits.size <= limit
  claim not tours.has_more_addresses(site, added, found.visits[0], limit)

  prove every tour: Tour {
    every clicks: Int {
      if tour.takes(site, added, found.visits[0], clicks) { found.visits.has(tour.end()) }
    }
  } by {
    tour_is_a_path(site, offered, found, entries, added, tour, clicks)
  }

  prove every visits: [Visit] {
    if tours.reaches_each(site, added, found.visits[0], visits) { visits.size <= found.visits.size }
  } by {
    pigeonhole(visits, visit => visit, found.visits)
  }
}
