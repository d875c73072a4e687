// Where a reader can get by clicking one link after another. Like reader.stet, this is only for
// claims. It knows nothing of the web that the program builds.
import ./reader { Trail, Visit, follow }
import ./site { Failure, Site }
import ./suggestions { Suggestion }

// Whether some link leads from one visit to the other, once the links in `added` are written in.
pub spec fn can_click(site: Site, added: [Suggestion], from: Visit, to: Visit) -> Bool {
  page = site.pages.get(from.page) else return false
  (any link in page.links { follow(site, from.trail, link.route) == :page(to) })
    or any link in added {
      link.source == from.page and follow(site, from.trail, link.route) == :page(to)
    }
}

// The visits that a reader makes, one after another.
pub spec type Tour = start(Visit) | then(before: Tour, next: Visit)

pub spec fn Tour.end(self) -> Visit {
  match self {
    :start(visit) | :then(_, visit) => visit
  }
}

// Whether a reader can make the tour from the front page, in exactly that many clicks.
pub spec fn Tour.takes(self, site: Site, added: [Suggestion], front: Visit, clicks: Int) -> Bool {
  match self {
    :start(visit) => visit == front and clicks == 0
    :then(before, next) => clicks > 0
      and before.takes(site, added, front, clicks - 1)
      and can_click(site, added, before.end(), next)
  }
}

pub spec fn reaches(site: Site, added: [Suggestion], front: Visit, to: Visit, clicks: Int) -> Bool {
  any tour: Tour { tour.end() == to and tour.takes(site, added, front, clicks) }
}

pub proof fn one_more_click(
  site: Site,
  added: [Suggestion],
  front: Visit,
  from: Visit,
  to: Visit,
  clicks: Int,
) {
  require clicks >= 0, reaches(site, added, front, from, clicks), can_click(site, added, from, to)
  claim reaches(site, added, front, to, clicks + 1)

  prove every tour: Tour {
    if tour.end() == from and tour.takes(site, added, front, clicks) {
      Tour.then(tour, to).takes(site, added, front, clicks + 1)
    }
  }
}

// Whether that many clicks can take a reader to any of a page's addresses.
pub spec fn reaches_page(
  site: Site,
  added: [Suggestion],
  front: Visit,
  page: Int,
  clicks: Int,
) -> Bool {
  any visit: Visit {
    visit.page == page and reaches(site, added, front, visit, clicks)
  }
}

// A skipped page needn't be reached.
pub spec fn reaches_every_page(site: Site, added: [Suggestion], front: Visit) -> Bool {
  every page in 0..site.pages.size {
    site.skipped.has(page) or any clicks: Size { reaches_page(site, added, front, page, clicks) }
  }
}

// Whether a reader can come to pages at more than that many addresses in all.
pub spec fn has_more_addresses(site: Site, added: [Suggestion], front: Visit, limit: Int) -> Bool {
  any visits: [Visit] {
    visits.size > limit and reaches_each(site, added, front, visits)
  }
}

// The same, once some links are tried. There's at most one for each stranded page that isn't
// skipped, and no other.
pub spec fn may_have_more_addresses(site: Site, front: Visit, limit: Int) -> Bool {
  any tried: [Suggestion] {
    are_for_stranded_pages(site, tried, front) and has_more_addresses(site, tried, front, limit)
  }
}

pub spec fn are_for_stranded_pages(site: Site, tried: [Suggestion], front: Visit) -> Bool {
  tried.all_distinct(link => link.entry) and every link in tried {
    link.entry < site.pages.size
      and not site.skipped.has(link.entry)
      and every clicks: Size { not reaches_page(site, [], front, link.entry, clicks) }
  }
}

// Whether the visits are all different, and a reader can make each of them.
pub spec fn reaches_each(site: Site, added: [Suggestion], front: Visit, visits: [Visit]) -> Bool {
  visits.all_distinct(visit => visit) and every visit in visits {
    any clicks: Size { reaches(site, added, front, visit, clicks) }
  }
}

// Whether each page has the fewest clicks that reach it today, or none if no clicks do.
pub spec fn are_distances(site: Site, front: Visit, distances: [Size?]) -> Bool {
  distances.size == site.pages.size and every page, distance in distances {
    (if distance is some(fewest) { reaches_page(site, [], front, page, fewest) })
      and every clicks: Size {
        if reaches_page(site, [], front, page, clicks) {
          distance is some(fewest) and fewest <= clicks
        }
      }
  }
}

// Whether the tour comes to the entry page, and from there on uses only links that are there today.
pub spec fn Tour.goes_on_from(self, site: Site, entry: Int) -> Bool {
  @end().page == entry
    or (self is :then(before, next)
      and can_click(site, [], before.end(), next)
      and before.goes_on_from(site, entry))
}

pub spec fn reaches_through(
  site: Site,
  added: [Suggestion],
  front: Visit,
  entry: Int,
  to: Visit,
  clicks: Int,
) -> Bool {
  any tour: Tour {
    tour.end() == to and tour.takes(site, added, front, clicks) and tour.goes_on_from(site, entry)
  }
}

// Whether a reader can get to the entry, and then go on to the page.
pub spec fn leads_on_to(
  site: Site,
  added: [Suggestion],
  front: Visit,
  entry: Int,
  page: Int,
) -> Bool {
  any visit: Visit {
    visit.page == page
      and any clicks: Size { reaches_through(site, added, front, entry, visit, clicks) }
  }
}

// Whether the links reach every page, and wouldn't without any one of them.
pub spec fn are_just_enough(site: Site, added: [Suggestion], front: Visit) -> Bool {
  reaches_every_page(site, added, front)
    and every at in 0..added.size { not reaches_every_page(site, added.without(at), front) }
}

// Whether a reader can come to an address of the page at which this link on it fails in this way.
pub spec fn is_broken(site: Site, added: [Suggestion], front: Visit, failure: Failure) -> Bool {
  any visit: Visit {
    fails_at(site, visit, failure)
      and any clicks: Size { reaches(site, added, front, visit, clicks) }
  }
}

pub spec fn fails_at(site: Site, visit: Visit, failure: Failure) -> Bool {
  visit.page == failure.page
    and site.pages.get(visit.page) is some(page)
    and any link in page.links {
      link.line == failure.line
        and link.target == failure.target
        and follow(site, visit.trail, link.route) == :broken(failure.fault)
    }
}
