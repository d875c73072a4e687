// What a reader gets by clicking a link. The survey's claims are stated in these terms, and none of
// this is built into the program.
part proofs/finite

import ./route { Route }
import ./site { Document, Site }
import ./tree { Fault, Target, Tree, top_folder }

// The folders in an address: the names that lead down from the top, or from where it was cut off.
pub spec type Trail =
  | top
  | after_cut(folder: Size)
  | inside(parent: Trail, name: Text, folder: Size)

// A page at one of its addresses.
pub spec data Visit { trail: Trail, page: Size }

// A link is `ignored` if it leads to another kind of file, climbs back into a cut, or leaves the
// site, by itself or by a redirect.
pub spec type Outcome = page(Visit) | broken(Fault) | ignored

// What a browser gets for one address that it asks for.
pub spec type Response = last(Outcome) | redirect(trail: Trail, number: Size)

// The real folder that the address is in.
pub spec fn Trail.folder(self) -> Size {
  match self {
    :top => top_folder
    :after_cut(folder) | :inside(_, _, folder) => folder
  }
}

pub spec fn Trail.passes_through(self, folder: Int) -> Bool {
  @folder() == folder or (self is :inside(parent, _, _) and parent.passes_through(folder))
}

pub spec fn Trail.is_cut_off(self) -> Bool {
  if self is :inside(parent, _, _) { parent.is_cut_off() } else { self is :after_cut(_) }
}

// Whether the name is a symbolic link back to a folder that the address is already in.
pub spec fn Trail.is_lap(self, tree: Tree, name: Str, folder: Size) -> Bool {
  @passes_through(folder)
    and tree.folders.get(@folder()) is some(here)
    and here.items.get(name) is some(:symlink(_))
}

pub spec fn Trail.has_looped(self, tree: Tree) -> Bool {
  match self {
    :top => false
    :after_cut(_) => true
    :inside(parent, name, folder) => parent.has_looped(tree) or parent.is_lap(tree, name, folder)
  }
}

// An address may go round a loop once. At any later lap, all that came before is cut off.
pub spec fn Trail.enter(self, tree: Tree, name: Text, folder: Size) -> Trail {
  if @is_lap(tree, name, folder) and @has_looped(tree) { return :after_cut(folder) }
  :inside(self, name, folder)
}

// Whether entering folders can make this trail.
pub spec fn Trail.is_possible(self, tree: Tree) -> Bool {
  match self {
    :top => true
    :after_cut(folder) => folder < tree.folders.size
    :inside(parent, name, folder) => parent.is_possible(tree)
      and name.size <= Size.max_items()
      and target_of(tree, parent.folder(), name) == some(:found(:folder(folder)))
      and parent.enter(tree, name, folder) == self
  }
}

// A list that has every page at every address, and some that can't occur.
pub spec fn all_visits(site: Site) -> [Visit] {
  opaque

  trails_within(site.tree, max_depth_in(site.tree)).flat_map(trail => {
    numbers_below(site.pages.size).map(page => Visit { trail, page })
  })
}

pub proof fn is_among_all_visits(site: Site, visit: Visit) {
  require visit.trail.is_possible(site.tree), visit.page < site.pages.size
  claim all_visits(site).has(visit)

  depth_is_bounded(site.tree, visit.trail)
  is_within(site.tree, visit.trail, max_depth_in(site.tree))
}

// Where one click on a link leads from an address.
pub spec fn follow(site: Site, from: Trail, route: Route) -> Outcome {
  go_on(site, request(site, from, route), 0)
}

// Where the click ends, if this is the response after that many redirects.
pub spec fn go_on(site: Site, response: Response, redirects: Int) -> Outcome {
  decreases max(20 - redirects, 0)

  match response {
    :last(:broken(_)) if redirects > 0 => :broken(:dead_redirect)
    :last(outcome) => outcome
    :redirect(_, _) if redirects >= 20 => :broken(:dead_redirect)
    :redirect(trail, number) => {
      some(some(target)) = site.redirects.get(number) else return :ignored
      go_on(site, request(site, trail, target), redirects + 1)
    }
  }
}

pub spec fn request(site: Site, from: Trail, route: Route) -> Response {
  climb(site, if route.is_from_top { :top } else { from }, route, route.climbs)
}

// Undoes the address's last `count` names, and then goes down through the link's. On a published
// site, a link that leaves some of the site's path has to come back through those names.
pub spec fn climb(site: Site, from: Trail, route: Route, count: Int) -> Response {
  if count <= 0 {
    needs_stand_in =
      route.names.is_empty() and site.address is not none and site.lacks_index(from.folder())
    return if needs_stand_in { request_stand_in(site, from) } else { descend(site, from, route, 0) }
  }

  match from {
    :top => {
      address = site.address else return :last(:broken(:above_top))
      left = address.path[max(address.path.size - count, 0)..]
      if left.is_prefix_of(route.names) {
        descend(site, :top, route, left.size)
      } else {
        :last(:ignored)
      }
    }
    :after_cut(_) => :last(:ignored)
    :inside(parent, _, _) => climb(site, parent, route, count - 1)
  }
}

// Asks for the file that stands in for the folder that the address ends in.
pub spec fn request_stand_in(site: Site, trail: Trail) -> Response {
  match trail {
    :top => :last(:broken(:no_index))
    :after_cut(_) => :last(:ignored)
    :inside(parent, name, _) => {
      if name.size > Size.max_items() { return :last(:ignored) }  // No real name is so long.
      (_, file) = site.stand_in_for(parent.folder(), name) else return :last(:broken(:no_index))
      arrive(parent, document_in(site, file))
    }
  }
}

// Goes down through the link's names, starting with the one at `at`.
pub spec fn descend(site: Site, from: Trail, route: Route, at: Int) -> Response {
  decreases max(route.names.size - at, 0)

  name = route.names.get(at) else return arrive(from, index_of(site, from.folder()))
  if at + 1 == route.names.size and site.stand_in_for(from.folder(), name) is some((_, file)) {
    return arrive(from, document_in(site, file))
  }

  match target_of(site.tree, from.folder(), name) {
    some(:found(:folder(folder))) =>
      descend(site, from.enter(site.tree, name, folder), route, at + 1)
    some(:found(:file(_))) if route.must_be_folder or at + 1 < route.names.size =>
      :last(:broken(:not_folder))
    some(:found(:file(file))) => arrive(from, document_in(site, file))
    some(:failed(fault)) => :last(:broken(fault))
    none => :last(:ignored)
  }
}

pub spec fn arrive(trail: Trail, document: Answer<Document?>?) -> Response {
  match document {
    some(:found(some(:page(page)))) => :last(:page(Visit { trail, page }))
    some(:found(some(:redirect(number)))) => :redirect(trail, number)
    some(:failed(fault)) => :last(:broken(fault))
    some(:found(none)) | none => :last(:ignored)
  }
}

// What a name stands for, which file is a folder's index, and which stands in for a name, are taken
// from the program's own functions. To a proof, an answer is none if that call would panic.
pub type Answer<T> = found(T) | failed(Fault)

pub fn target_of(tree: Tree, folder: Size, name: Str) -> Answer<Target>? {
  target = tree.look_up(folder, name) catch fault { return :failed(fault) }
  :found(target)
}

pub fn document_in(site: Site, file: Size) -> Answer<Document?>? {
  document = site.document_in(file) catch fault { return :failed(fault) }
  :found(document)
}

pub fn index_of(site: Site, folder: Size) -> Answer<Document?>? {
  (_, index) = site.index_of(folder) catch fault { return :failed(fault) }
  :found(index)
}
