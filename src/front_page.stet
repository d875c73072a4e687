// Finds the page where readers start.
import ./addresses { Address, Places, top_place }
import ./reader { Visit }
import ./route { Route }
import ./site { Site }
import ./tree { Fault }

pub data NoFrontPage { reason: Text }

// Where readers start, unless the path climbs out, leads to no page or to a skipped one, or goes
// round a loop twice.
pub spec fn front_visit(site: Site, path: Str) -> Visit? {
  if path.size > Size.max_items() { return none }
  way = try route_to(path)
  if way.climbs > 0 { return none }
  :page(visit) = reader.follow(site, :top, way) else return none
  if visit.trail.is_cut_off() or site.skipped.has(visit.page) { none } else { visit }
}

fn route_to(path: Str) -> Route? { Route.parse(route.link_between("", path)) }

// `path` is the address of a page or a folder, relative to the top folder.
pub fn find_front(site: Site, edit places: Places, path: Str) -> Address fails NoFrontPage {
  proved require places.fits(site.tree)
  claim if succeeds { places.fits(site.tree) and result.place < places.trails.size }
  claim if succeeds { result.page < site.pages.size }
  claim if succeeds {
    front_visit(site, path) == some(places.visit(result))
  } else {
    front_visit(site, path) is none
  }

  way = route_to(path)
    else fail NoFrontPage { reason: "it has to be a path inside the documentation folder" }
  if way.climbs > 0 { fail NoFrontPage { reason: Fault.above_top.message } }

  destination = places.follow(site, top_place, way) catch fault {
    fail NoFrontPage { reason: fault.message }
  }

  if destination is :elsewhere | :cut_off {
    fail NoFrontPage { reason: "it redirects to an address that isn't followed" }
  }

  :page(address) = destination else fail NoFrontPage { reason: "it isn't Markdown or HTML" }
  if places.is_cut_off(address.place) { fail NoFrontPage { reason: "it goes round a loop twice" } }
  if site.skipped.has(address.page) { fail NoFrontPage { reason: "it's skipped" } }
  address
}
