// Each step of a click that works without --site goes the same way with it.
part of publishing

spec fn finds_document(response: Response) -> Bool { response is :last(:page(_)) | :redirect(_, _) }

proof fn same_index(plain: Site, published: Site, folder: Size) {
  require plain.address is none, published.has_same_files(plain)
  claim if reader.index_of(plain, folder) is some(:found(index)) {
    reader.index_of(published, folder) == some(:found(index)) and not published.lacks_index(folder)
  }
}

proof fn same_descent(plain: Site, published: Site, from: Trail, route: Route, at: Int) {
  require plain.address is none, published.has_same_files(plain)

  spec response = reader.descend(plain, from, route, at)
  claim if finds_document(response) { reader.descend(published, from, route, at) == response }

  decreases max(route.names.size - at, 0)

  same_index(plain, published, from.folder())
  if route.names.get(at) is some(name)
      and reader.target_of(plain.tree, from.folder(), name) is some(:found(:folder(folder))) {
    same_index(plain, published, folder)
    same_descent(plain, published, from.enter(plain.tree, name, folder), route, at + 1)
  }
}

proof fn same_climb(plain: Site, published: Site, from: Trail, route: Route, count: Int) {
  require plain.address is none, published.has_same_files(plain)

  spec response = reader.climb(plain, from, route, count)
  claim if finds_document(response) { reader.climb(published, from, route, count) == response }

  same_descent(plain, published, from, route, 0)
  if from is :inside(parent, _, _) { same_climb(plain, published, parent, route, count - 1) }
}

proof fn same_request(plain: Site, published: Site, from: Trail, route: Route) {
  require plain.address is none, published.has_same_files(plain)

  spec response = reader.request(plain, from, route)
  claim if finds_document(response) { reader.request(published, from, route) == response }

  same_climb(plain, published, if route.is_from_top { :top } else { from }, route, route.climbs)
}

proof fn same_ending(plain: Site, published: Site, response: Response, redirects: Int) {
  require are_one_folder(plain, published)
  claim if reader.go_on(plain, response, redirects) is :page(visit) {
    finds_document(response) and reader.go_on(published, response, redirects) == :page(visit)
  }

  decreases max(20 - redirects, 0)

  if redirects < 20
      and response is :redirect(trail, number)
      and plain.redirects.get(number) is some(some(target)) {
    same_request(plain, published, trail, target)
    same_ending(plain, published, reader.request(plain, trail, target), redirects + 1)
  }
}

proof fn same_tour(plain: Site, published: Site, front: Visit, tour: Tour, clicks: Int) {
  require are_one_folder(plain, published), tour.takes(plain, [], front, clicks)
  claim tour.takes(published, [], front, clicks)

  if tour is :then(before, next) {
    same_tour(plain, published, front, before, clicks - 1)
    spec from = before.end()
    prove every link in plain.pages[from.page].links {
      if follow(plain, from.trail, link.route) == :page(next) {
        follow(published, from.trail, link.route) == :page(next)
      }
    } by {
      leads_to_same_page(plain, published, from.trail, link.route)
    }
  }
}
