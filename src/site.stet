// The pages of a tree, the links on each, and the redirects that lead to them.
part site_lookups

import ./file_names { index_names, published_index_names }
import ./formats { format_of }
import ./links { Link }
import ./redirects { role_of }
import ./route { Route }
import ./site_address { SiteAddress }
import ./skip_pattern { SkipPattern }
import ./tree { Fault, File, Tree }

pub data InternalLink { line: Size, target: Text, route: Route }

// A link on a page, and why it leads nowhere.
pub data Failure { page: Size, line: Size, target: Text, fault: Fault }

pub data Page {
  home: File,  // where the page really is, whatever other addresses it has
  path: Text,
  links: List<InternalLink>,
  has_alias_elsewhere: Bool,  // a symbolic link in another folder leads to this very file
}

// A file or a folder that the survey couldn't look into.
pub data Unread { path: Text, reason: Text }

// A Markdown or HTML file. Each kind is numbered by its position in the Site.
pub type Document = page(Size) | redirect(Size)

type Contents = document(Document) | unreadable_page | other

// `pages` has only the readable ones, in order of their paths.
pub type Site {
  pub readonly tree: Tree,
  pub readonly address: SiteAddress?,  // where it's published, if that was given
  pub readonly pages: List<Page>,
  pub readonly skipped: Set<Size>,       // the pages that are left out of the report
  pub readonly redirects: List<Route?>,  // each one's target, or none if that's ignored
  pub readonly unread: List<Unread>,
  contents: List<Contents>,  // for each of the tree's files
}
  claim every item in @contents {
    (if item is :document(:page(page)) { page < @pages.size })
      and if item is :document(:redirect(redirect)) { redirect < @redirects.size }
  }

// Whether the two have the same tree, and agree on what each file is.
pub spec fn Site.has_same_files(self, other: Site) -> Bool {
  identical(@tree, other.tree) and identical(@contents, other.contents)
}

// `unread` is what went wrong while the tree was listed.
pub fn Site.load(
  take tree: Tree,
  take address: SiteAddress?,
  skip: [SkipPattern],
  take unread: List<Unread>,
  read_file: fn(Str) -> List<u8> fails Unread,
) -> Site {
  names = names_of_files(tree, edit unread)
  var found = List<(Size, Page)>(), contents = List.filled(tree.files.size, Contents.other)
  var redirects = List<Route?>()
  for number, file in tree.files {
    home = names[number].first_where(name => format_of(name) is not none) else continue
    bytes = read_file(tree.path_of(file)) catch problem {
      unread.push(problem)
      contents[number] = :unreadable_page
      continue
    }

    written = formats.links_in(bytes, format_of(home) else panic("a home has a page's name"))
    match role_of(tree, number, home, written) {
      :redirect(target) => {
        contents[number] = :document(:redirect(redirects.size))
        redirects.push(parse_link(target, address))
      }
      :page(counted) => {
        has_alias_elsewhere = names[number].any(name => name.folder != home.folder)
        links = internal_links(counted, address)
        found.push((number, Page { home, path: tree.path_of(home), links, has_alias_elsewhere }))
      }
    }
  }

  found.sort_by(((_, page)) => page.path[..])
  var pages = List<Page>(), skipped = Set<Size>()
  for (number, page) in take found {
    contents[number] = :document(:page(pages.size))
    if skip.any(pattern => pattern.covers(page.path)) { skipped.add(pages.size) }
    pages.push(page)
  }

  unread.sort_by(item => item.path[..])
  Site { tree, address, pages, skipped, redirects, unread, contents }
}

// Returns each file's own name, followed by the symbolic links that lead to it.
fn names_of_files(tree: Tree, edit unread: List<Unread>) -> List<List<File>> {
  var names = tree.files.map(file => List.filled(1, file))
  for number, folder in tree.folders {
    for name, item in folder.items {
      if item is not :symlink(_) { continue }
      target = tree.look_up(number, name) catch fault {
        unread.push(Unread { path: folder.prefix + name, reason: fault.message })
        continue
      }

      if target is :file(file) { names[file].push(File { folder: number, name }) }
    }
  }

  names
}

fn internal_links(written: [Link], address: SiteAddress?) -> List<InternalLink> {
  written.filter_map(link => {
    InternalLink {
      line: link.line,
      target: link.target,
      route: try parse_link(link.target, address),
    }
  })
}

// Returns none if the link is ignored, wherever it's read.
pub fn parse_link(target: Str, address: SiteAddress?) -> Route? {
  claim if Route.parse(target) is some(relative) { result == some(relative) }
  claim if address is none { result == Route.parse(target) }

  Route.parse(target) else address?.route_from_root(target)
}

// Returns none for another kind of file, such as a download.
pub fn Site.document_in(self, file: Size) -> Document? fails Fault {
  match @contents[file] {
    :document(document) => document
    :unreadable_page => fail Fault.unreadable
    :other => none
  }
}
