// Decides whether a Markdown or HTML file is a page or a redirect, and which of its links count.
// None of that depends on --site, so the option can't change which files are pages.
import ./file_names { index_names }
import ./links { Link }
import ./route { Route }
import ./tree { File, Tree }

pub type Role = page(links: List<Link>) | redirect(target: Text)

// `written` has all the links and refreshes in the file, and `home` is the name that it's listed
// by. The first refresh decides, and any later one is ignored.
pub fn role_of(tree: Tree, file: Size, home: File, take written: List<Link>) -> Role {
  first = written.find_where(link => link.kind is not :clickable) else return :page(written)
  refresh = written[first]
  var clickable = written.filter(link => link.kind is :clickable)
  if leads_back(tree, file, home, refresh.target) { return :page(clickable) }
  if is_stub(refresh, clickable) { return :redirect(refresh.target) }

  clickable.insert(first, refresh)  // It counts as one of the page's links.
  :page(clickable)
}

// Whether the file is only there for its refresh. One inside <noscript> is just for the readers who
// have no scripts, so any other link shows that the rest are meant to stay.
fn is_stub(refresh: Link, clickable: [Link]) -> Bool {
  refresh.kind is not :noscript_refresh
    or clickable.all(link => link.target.trim() == refresh.target)
}

// Whether a link that's read at the file's home leads straight back to the file.
fn leads_back(tree: Tree, file: Size, home: File, target: Str) -> Bool {
  way = Route.parse(target) else return route.stays_on_page(target)
  var folder = home.folder
  for _ in 0..way.climbs { folder = tree.folders[folder].parent else return false }
  for at, name in way.names {
    found = tree.look_up(folder, name) catch _ { return false }
    match found {
      :folder(inner) => folder = inner
      :file(other) => return other == file and at == way.names.size - 1 and not way.must_be_folder
    }
  }

  tree.first_file(folder, index_names) is some((_, index)) and index == file
}
