// Builds sites and other inputs for tests, with no disk.
import ./site { Site, Unread }
import ./site_address { SiteAddress }
import ./skip_pattern { SkipPattern }
import ./tree { Tree }

// Returns the text of a file that redirects.
pub fn redirect(target: Str) -> Text {
  `<meta http-equiv="refresh" content="0; url=` + target + `">`
}

// Each entry is `path -> target` for a symbolic link, `path: text` for a file, or just the path of
// an empty file. A file whose text is "denied" can't be read. `published_at` is as for --site,
// and `skip` as for --skip.
pub fn site_of(entries: [Text], published_at: Str? = none, skip: [Str] = []) -> Site {
  var tree = Tree.new("/docs"), folders = Set<Text>(), texts = Map<Text, Text>()
  for entry in entries {
    (head, text) = entry.cut_text(": ")
    (path, target) = head.cut_text(" -> ")
    for at, byte in path.bytes {
      if byte == '/' and not folders.has(path[..at]) {
        folders.add(path[..at])
        tree.add_folder(path[..at])
      }
    }

    if target is some(to) { tree.add_symlink(path, to) } else { tree.add_file(path) }
    texts[path] = text else ""
  }

  address = published_at.map(text => SiteAddress.parse(text) else panic("it's an address"))
  patterns = skip.map(text => SkipPattern.parse(text) else panic("it's a pattern"))
  Site.load(tree, address, patterns, [], path => {
    text = texts.get(path) else panic("only files are read")
    if text == "denied" { fail Unread { path, reason: "denied" } }
    copy text.bytes
  })
}

// Shows each page with the targets of its links.
pub fn summary(site: Site) -> List<Text> {
  site.pages.map(page => "{page.path}:" + page.links.map(link => " {link.target}").join(""))
}

// Returns the item that a generated number stands for.
pub fn pick(items: [Text], choice: u8) -> Text { items[Int(choice) % items.size] }
