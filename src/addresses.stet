// Follows a link from one address to the next, as a browser and a web server would: `..` undoes the
// address's last name, and doesn't lead to the real parent of a folder behind a symbolic link.
import ./route { Route }
import ./site { Site }
import ./tree { Fault, top_folder }

pub const top_place = 0

// A page as it's reached: by a name, in a place.
pub data Address { place: Size, name: Text, page: Size }

pub type Destination =
  | page(Address)
  | other_file
  | cut_off  // the link climbs back into a loop that was cut off

type Parent = outside | cut_off | place(Size)

// A folder at one of its addresses.
type Place {
  folder: Size,
  parent: Parent,
  prefix: Text,
  has_looped: Bool,  // a symbolic link on the way led back to a folder that the address was in
  children: Map<Text, Size> = Map(),
}

// The places that links have led to so far.
//
// An address may go round a loop once. When it goes round again, it forgets how it got there, and
// shares one place with all the others that did so at that folder. So there are only finitely many.
pub type Places { list: List<Place>, after_loops: Map<Size, Size> = Map() }

pub fn Places.new() -> Places {
  Places { list: [Place { folder: top_folder, parent: :outside, prefix: "", has_looped: false }] }
}

pub fn Places.path_of(self, address: Address) -> Text { @list[address.place].prefix + address.name }

pub fn Places.follow(edit self, site: Site, from: Size, route: Route) -> Destination fails Fault {
  var place = from
  for _ in 0..route.climbs {
    match @list[place].parent {
      :place(parent) => place = parent
      :outside => fail Fault.above_top
      :cut_off => return :cut_off
    }
  }

  for at, name in route.names {
    match site.tree.look_up(@list[place].folder, name) {
      :folder(folder) => place = @enter(site, place, name, folder)
      :file(_) if route.must_be_folder or at < route.names.size - 1 => fail Fault.not_folder
      :file(file) => {
        page = site.page_in(file) else return :other_file
        return :page(Address { place, name, page })
      }
    }
  }

  (name, page) = site.index_of(@list[place].folder)
  :page(Address { place, name, page })
}

// Returns the place that a name leads to, given that it stands for this folder.
fn Places.enter(edit self, site: Site, from: Size, name: Str, folder: Size) -> Size {
  if @list[from].children.get(name) is some(known) { return known }

  here = @list[from]
  is_loop = site.tree.is_symlink(here.folder, name) and @passes_through(from, folder)
  is_cut_off = is_loop and here.has_looped
  if is_cut_off and @after_loops.get(folder) is some(known) { return known }

  place = Place {
    folder,
    parent: if is_cut_off { :cut_off } else { :place(from) },
    prefix: "{here.prefix}{name}/",
    has_looped: here.has_looped or is_loop,
  }

  number = @list.size
  @list.push(place)
  if is_cut_off { @after_loops[folder] = number } else { @list[from].children[name] = number }
  number
}

fn Places.passes_through(self, last: Size, folder: Size) -> Bool {
  var place = last
  while @list[place].folder != folder {
    :place(parent) = @list[place].parent else return false
    place = parent
  }

  true
}

// Whether the start of the place's address has been forgotten.
pub fn Places.is_cut_off(self, last: Size) -> Bool {
  var place = last
  while @list[place].parent is :place(parent) { place = parent }
  @list[place].parent is :cut_off
}
