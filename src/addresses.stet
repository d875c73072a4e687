// Follows a link from one address to the next, as a browser and a web server would: `..` undoes the
// address's last name, and doesn't lead to the real parent of a folder behind a symbolic link.
part proofs/addresses

import ./folder_set { FolderSet }
import ./reader { Trail }
import ./route { Route }
import ./site { Document, Site }
import ./tree { Fault, Tree, top_folder }

pub const top_place = 0
const max_redirects = 20  // in a row

// A page as it's reached: by a name, in a place.
pub data Address { place: Size, name: Text, page: Size }

pub type Destination =
  | page(Address)
  | other_file
  | cut_off    // the link climbs back into a loop that was cut off
  | elsewhere  // it leaves the site, or its redirect's target is ignored

// What's at the one address that a link spells.
type Response = last(Destination) | redirect(place: Size, number: Size)

// A place that was cut off keeps the one that first led to it, but only to spell its path.
type Parent = outside | cut_off(Size) | place(Size)

// A folder at one of its addresses. There may be millions, with thousands of names in each address,
// so nothing that's kept or done for every place may grow with that length.
type Place {
  folder: Size,
  parent: Parent,
  name: Text,  // the last one in the address
  // The folders that the address is in, since it was last cut off. Most places lead to no other, so
  // they share their parents' sets, and a place's own folder is only added when it's needed.
  passed: FolderSet,
  has_looped: Bool,  // a symbolic link on the way led back to a folder that the address was in
  children: Map<Text, Size> = Map(),
}

// The places that links have led to so far.
//
// An address may go round a loop once. When it goes round again, it forgets how it got there, and
// shares one place with all the others that did so at that folder. So there are only finitely many.
pub type Places {
  list: List<Place>,
  after_loops: Map<Size, Size> = Map(),
  pub readonly trails: ProofOnly<List<Trail>>,  // what each place stands for
}
  claim @trails.size == @list.size and @trails.get(top_place) is some(:top)
  claim every number in 0..@list.size { is_filed(@list, @after_loops, @trails, number) }
  claim remembers_rightly(@list, @after_loops, @trails)
  claim every number, place in @list { knows_its_folders(place, @trails[number]) }
  // No two places stand for the same trail.
  claim every a in 0..@trails.size {
    every b in 0..a { @trails[a] != @trails[b] }
  }

// Whether the places were all made in this tree.
pub spec fn Places.fits(self, tree: Tree) -> Bool {
  every number, trail in @trails {
    trail.is_possible(tree) and @list[number].has_looped == trail.has_looped(tree)
  }
}

pub spec fn Places.visit(self, address: Address) -> reader.Visit {
  reader.Visit { trail: @trails.get(address.place) else :top, page: address.page }
}

// Whether the address is this visit.
pub spec fn Places.stands_for(self, address: Address, visit: reader.Visit) -> Bool {
  @trails.get(address.place) == some(visit.trail) and address.page == visit.page
}

// Whether the destination is that outcome.
pub spec fn Places.is_outcome(
  self,
  site: Site,
  destination: Destination,
  outcome: reader.Outcome,
) -> Bool {
  :page(address) = destination else return outcome is :ignored
  outcome is :page(visit) and @stands_for(address, visit) and address.page < site.pages.size
}

pub fn Places.new() -> Places {
  claim every tree: Tree { result.fits(tree) }

  passed = FolderSet.new()
  top = Place { folder: top_folder, parent: :outside, name: "", passed, has_looped: false }
  Places { list: [top], trails: proof_only([:top]) }
}

pub fn Places.path_of(self, address: Address) -> Text {
  var names: List<Str> = [address.name], place = address.place
  while @list[place].parent is :place(parent) | :cut_off(parent) {
    decreases place

    names.push(@list[place].name)
    place = parent
  }

  names.reversed().join("/")
}

// What a name in a path leads to: a place, or one of the addresses that are being sorted.
type Step = place(Size) | address(position: Size)

// Returns the addresses in the order of their paths, which may be too many and too long to spell.
pub fn Places.sorted_by_path(self, addresses: [Address]) -> List<Address> {
  var steps_from = Map<Size, List<(Text, Step)>>()
  for position, address in addresses {
    var place = address.place, step = (address.name, Step.address(position))
    loop {
      decreases place

      edit steps = steps_from.get_or_insert(place, [])
      steps.push(step)
      if steps.size > 1 { break }  // The way to this place is already known.
      :place(parent) | :cut_off(parent) = @list[place].parent else break
      step = ("{@list[place].name}/", :place(place))
      place = parent
    }
  }

  var sorted = List<Address>(), pending: List<Step> = [:place(top_place)]
  while pending.pop() is some(step) {
    decreases (steps_from.size, pending.size)

    match step {
      :address(position) => sorted.push(addresses[position])
      :place(place) => {
        var steps = steps_from.swap_remove(place) else continue
        steps.sort_by(((name, _)) => name[..])
        for (_, next) in reverse steps { pending.push(next) }
      }
    }
  }

  sorted
}

// Whether the link would be broken, if it were read at that address.
pub fn Places.leads_nowhere(edit self, site: Site, address: Address, route: Route) -> Bool {
  proved require @fits(site.tree)
  require address.place < @list.size
  claim @fits(site.tree)

  _ = @follow(site, address.place, route) catch _ { return true }
  false
}

// Follows a link, and any redirects that it arrives at.
pub fn Places.follow(edit self, site: Site, from: Size, route: Route) -> Destination fails Fault {
  proved require @fits(site.tree) and from < @trails.size
  spec outcome = reader.follow(site, (old @trails)[from], route)
  claim terminates
  claim @fits(site.tree) and (old @trails).is_prefix_of(@trails)

  // The link leads just where it would take a reader.
  claim if fails Fault(fault) { outcome == :broken(fault) }
  claim if succeeds { @is_outcome(site, result, outcome) }

  var response = @request(site, from, route), redirects = 0
  spec var expected = reader.request(site, @trails[from], route)
  loop {
    invariant @is_response(site, response, expected) and 0 <= redirects <= max_redirects
    invariant reader.go_on(site, expected, redirects) == outcome

    match take response {
      :last(destination) => return destination
      :redirect(_, _) if redirects == max_redirects => fail Fault.dead_redirect
      :redirect(place, number) => {
        target = site.redirects[number] else return :elsewhere
        spec expected = reader.request(site, @trails[place], target)
        response = @request(site, place, target) catch _ { fail Fault.dead_redirect }
        redirects += 1
      }
    }
  }
}

fn Places.request(edit self, site: Site, from: Size, route: Route) -> Response fails Fault {
  proved require @fits(site.tree) and from < @trails.size
  spec expected = reader.request(site, (old @trails)[from], route)
  claim terminates
  claim @fits(site.tree) and (old @trails).is_prefix_of(@trails)
  claim if fails Fault(fault) { expected == :last(:broken(fault)) }
  claim if succeeds { @is_response(site, result, expected) }

  var place = if route.is_from_top { top_place } else { from }, first = 0
  for done in 0..route.climbs {
    invariant place < @trails.size
    invariant reader.climb(site, @trails[place], route, route.climbs - done) == expected

    match @list[place].parent {
      :place(parent) => place = parent
      :outside => {
        address = site.address else fail Fault.above_top
        first = address.way_back(route.climbs - done, route.names) else return :last(:elsewhere)
        break
      }
      :cut_off(_) => return :last(:cut_off)
    }
  }

  if route.names.is_empty() and site.address is not none and site.lacks_index(@list[place].folder) {
    return @request_stand_in(site, place)
  }

  for at in first..route.names.size {
    invariant @fits(site.tree) and (old @trails).is_prefix_of(@trails) and place < @trails.size
    invariant reader.descend(site, @trails[place], route, at) == expected

    name = route.names[at]
    is_last = at == route.names.size - 1
    if is_last and site.stand_in_for(@list[place].folder, name) is some((other, file)) {
      return respond_with_file(site, place, other, file)
    }

    match site.tree.look_up(@list[place].folder, name) {
      :folder(folder) => place = @enter(site, place, name, folder)
      :file(_) if route.must_be_folder or not is_last => fail Fault.not_folder
      :file(file) => return respond_with_file(site, place, name, file)
    }
  }

  (name, index) = site.index_of(@list[place].folder)
  respond(place, name, index)
}

// A link such as `./` has ended in a folder with no index, and has no name of its own for it. So
// the address's last name is the one that a file may stand in for.
fn Places.request_stand_in(self, site: Site, place: Size) -> Response fails Fault {
  proved require place < @trails.size
  spec expected = reader.request_stand_in(site, @trails[place])
  claim if fails Fault(fault) { expected == :last(:broken(fault)) }
  claim if succeeds { @is_response(site, result, expected) }

  match @list[place].parent {
    :outside => fail Fault.no_index
    :cut_off(_) => :last(:cut_off)
    :place(parent) => {
      (name, file) =
        site.stand_in_for(@list[parent].folder, @list[place].name) else fail Fault.no_index
      respond_with_file(site, parent, name, file)
    }
  }
}

fn respond_with_file(site: Site, place: Size, name: Str, file: Size) -> Response fails Fault {
  document = site.document_in(file) else return :last(:other_file)
  respond(place, name, document)
}

fn respond(place: Size, take name: Text, document: Document) -> Response {
  match document {
    :page(page) => :last(:page(Address { place, name, page }))
    :redirect(number) => :redirect(place, number)
  }
}

// Returns the place that a name leads to, given that it stands for this folder.
fn Places.enter(edit self, site: Site, from: Size, name: Str, folder: Size) -> Size {
  proved require @fits(site.tree) and from < @trails.size
  proved require reader.target_of(site.tree, @trails[from].folder(), name)
    == some(:found(:folder(folder)))
  claim terminates
  claim @fits(site.tree) and (old @trails).is_prefix_of(@trails)
  claim @trails.get(result) == some(@trails[from].enter(site.tree, name, folder))

  if @list[from].children.get(name) is some(known) { return known }

  @list[from].passed.add(@list[from].folder)
  here = @list[from]
  is_loop = site.tree.is_symlink(here.folder, name) and here.passed.has(folder)
  is_cut_off = is_loop and here.has_looped
  if is_cut_off and @after_loops.get(folder) is some(known) { return known }

  place = Place {
    folder,
    parent: if is_cut_off { :cut_off(from) } else { :place(from) },
    name,
    passed: if is_cut_off { FolderSet.new() } else { here.passed },
    has_looped: here.has_looped or is_loop,
  }

  number = @list.size
  @list.push(place)
  @trails = proof_only(@trails + [@trails[from].enter(site.tree, name, folder)])
  if is_cut_off { @after_loops[folder] = number } else { @list[from].children[name] = number }
  number
}

// Whether the start of the place's address has been forgotten.
pub fn Places.is_cut_off(self, last: Size) -> Bool {
  proved require last < @trails.size
  claim result == @trails[last].is_cut_off()

  var place = last
  while @list[place].parent is :place(parent) { place = parent }

  @list[place].parent is :cut_off(_)
}
