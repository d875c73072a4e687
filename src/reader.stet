// What a reader gets by clicking a link. The survey's claims are stated in these terms, and none of
// this is built into the program.
part proofs/finite

import ./route { Route }
import ./site { Site }
import ./tree { Fault, Target, Tree, top_folder }

// The folders in an address: the names that lead down from the top, or from where it was cut off.
pub spec type Trail =
  | top
  | after_cut(folder: Size)
  | inside(parent: Trail, name: Text, folder: Size)

// A page at one of its addresses.
pub spec data Visit { trail: Trail, page: Size }

// A link is `ignored` if it leads to another kind of file, or climbs back into a cut.
pub spec type Outcome = page(Visit) | broken(Fault) | ignored

// The real folder that the address is in.
pub spec fn Trail.folder(self) -> Size {
  match self {
    :top => top_folder
    :after_cut(folder) | :inside(_, _, folder) => folder
  }
}

pub spec fn Trail.passes_through(self, folder: Int) -> Bool {
  @folder() == folder or (self is :inside(parent, _, _) and parent.passes_through(folder))
}

pub spec fn Trail.is_cut_off(self) -> Bool {
  if self is :inside(parent, _, _) { parent.is_cut_off() } else { self is :after_cut(_) }
}

// Whether the name is a symbolic link back to a folder that the address is already in.
pub spec fn Trail.is_lap(self, tree: Tree, name: Str, folder: Size) -> Bool {
  @passes_through(folder)
    and tree.folders.get(@folder()) is some(here)
    and here.items.get(name) is some(:symlink(_))
}

pub spec fn Trail.has_looped(self, tree: Tree) -> Bool {
  match self {
    :top => false
    :after_cut(_) => true
    :inside(parent, name, folder) => parent.has_looped(tree) or parent.is_lap(tree, name, folder)
  }
}

// An address may go round a loop once. At any later lap, all that came before is cut off.
pub spec fn Trail.enter(self, tree: Tree, name: Text, folder: Size) -> Trail {
  if @is_lap(tree, name, folder) and @has_looped(tree) { return :after_cut(folder) }
  :inside(self, name, folder)
}

// Whether entering folders can make this trail.
pub spec fn Trail.is_possible(self, tree: Tree) -> Bool {
  match self {
    :top => true
    :after_cut(folder) => folder < tree.folders.size
    :inside(parent, name, folder) => parent.is_possible(tree)
      and name.size <= Size.max_items()
      and target_of(tree, parent.folder(), name) == some(:found(:folder(folder)))
      and parent.enter(tree, name, folder) == self
  }
}

// A list that has every page at every address, and some that can't occur.
pub spec fn all_visits(site: Site) -> [Visit] {
  opaque

  trails_within(site.tree, max_depth_in(site.tree)).flat_map(trail => {
    numbers_below(site.pages.size).map(page => Visit { trail, page })
  })
}

pub proof fn is_among_all_visits(site: Site, visit: Visit) {
  require visit.trail.is_possible(site.tree), visit.page < site.pages.size
  claim all_visits(site).has(visit)

  depth_is_bounded(site.tree, visit.trail)
  is_within(site.tree, visit.trail, max_depth_in(site.tree))
}

// Where a link leads from an address.
pub spec fn follow(site: Site, from: Trail, route: Route) -> Outcome {
  climb(site, from, route, route.climbs)
}

// Undoes the address's last `count` names, and then goes down through the link's.
pub spec fn climb(site: Site, from: Trail, route: Route, count: Int) -> Outcome {
  if count <= 0 { return descend(site, from, route, 0) }
  match from {
    :top => :broken(:above_top)
    :after_cut(_) => :ignored
    :inside(parent, _, _) => climb(site, parent, route, count - 1)
  }
}

// Goes down through the link's names, starting with the one at `at`.
pub spec fn descend(site: Site, from: Trail, route: Route, at: Int) -> Outcome {
  decreases max(route.names.size - at, 0)

  name = route.names.get(at) else return arrive(from, index_page(site, from.folder()))
  match target_of(site.tree, from.folder(), name) {
    some(:found(:folder(folder))) =>
      descend(site, from.enter(site.tree, name, folder), route, at + 1)
    some(:found(:file(_))) if route.must_be_folder or at + 1 < route.names.size =>
      :broken(:not_folder)
    some(:found(:file(file))) => arrive(from, page_in(site, file))
    some(:failed(fault)) => :broken(fault)
    none => :ignored
  }
}

pub spec fn arrive(trail: Trail, page: Answer<Size?>?) -> Outcome {
  match page {
    some(:found(some(number))) => :page(Visit { trail, page: number })
    some(:failed(fault)) => :broken(fault)
    some(:found(none)) | none => :ignored
  }
}

// What a name stands for, and which page is a folder's index, are taken from the program's own
// functions. To a proof, an answer is none if that call would panic.
pub type Answer<T> = found(T) | failed(Fault)

pub fn target_of(tree: Tree, folder: Size, name: Str) -> Answer<Target>? {
  target = tree.look_up(folder, name) catch fault { return :failed(fault) }
  :found(target)
}

pub fn page_in(site: Site, file: Size) -> Answer<Size?>? {
  page = site.page_in(file) catch fault { return :failed(fault) }
  :found(page)
}

pub fn index_page(site: Site, folder: Size) -> Answer<Size?>? {
  (_, page) = site.index_of(folder) catch fault { return :failed(fault) }
  :found(page)
}
