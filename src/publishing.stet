// Why --site can't make a page harder to reach. Like reader.stet, this is only for claims.
part proofs/publishing

import ./reader { Response, Trail, Visit, follow }
import ./route { Route }
import ./site { Site }
import ./tours { Tour }

// Whether they're one folder, as it's read without --site and with it. The option may only add
// links, and the targets of redirects.
pub spec fn are_one_folder(plain: Site, published: Site) -> Bool {
  plain.address is none
    and published.has_same_files(plain)
    and published.pages.size == plain.pages.size
    and published.redirects.size == plain.redirects.size
    and (every number, target in plain.redirects {
      target is none or published.redirects[number] == target
    })
    and every number, page in plain.pages {
      every link in page.links { published.pages[number].links.has(link) }
    }
}

// A link that leads to a page without --site leads to the same page with it, at the same address.
pub proof fn leads_to_same_page(plain: Site, published: Site, from: Trail, route: Route) {
  require are_one_folder(plain, published)
  claim if follow(plain, from, route) is :page(visit) {
    follow(published, from, route) == :page(visit)
  }

  same_request(plain, published, from, route)
  same_ending(plain, published, reader.request(plain, from, route), 0)
}

// So the option never strands a page, or puts it farther away.
pub proof fn no_page_is_farther(
  plain: Site,
  published: Site,
  front: Visit,
  before: [Size?],
  after: [Size?],
) {
  require are_one_folder(plain, published)
  require tours.are_distances(plain, front, before), tours.are_distances(published, front, after)
  claim every page, distance in before {
    if distance is some(clicks) { after[page] is some(fewest) and fewest <= clicks }
  }

  prove every tour: Tour {
    every clicks: Size {
      if tour.takes(plain, [], front, clicks) { tour.takes(published, [], front, clicks) }
    }
  } by {
    same_tour(plain, published, front, tour, clicks)
  }
}
