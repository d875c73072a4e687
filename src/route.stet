// The path that a link spells.
import system

// A link first climbs some folders, and then goes down through `names`. As in a browser, `a/..` is
// removed by its spelling alone, whatever `a` is.
pub data Route {
  is_from_top: Bool = false,  // it starts at the top folder, wherever its page is
  climbs: Size = 0,
  names: List<Text> = [],
  must_be_folder: Bool = false,
}

pub const scheme_chars =
  ascii_set_where(c => c is 'a'..='z' | 'A'..='Z' | '0'..='9' | '+' | '-' | '.')

const end_of_path = ascii_set("?#")
const line_breaks_and_tabs = ascii_set("\t\r\n")

// Returns none if the link isn't a relative one, or stays on its own page.
pub fn Route.parse(target: Str) -> Route? {
  path = path_in(target)
  if path.is_empty() or path.starts_with("/") or has_scheme(path) { return none }
  Route.of_path(path)
}

// Undoes a path's dots and escapes.
pub fn Route.of_path(path: Str) -> Route {
  var route = Route {}
  for segment in path.split('/') {
    name = decode(segment)
    route.must_be_folder = name is "" | "." | ".."
    if name == ".." and route.names.pop() is none { route.climbs += 1 }
    if name is not ("." | "..") { route.names.push(name) }
  }

  // A browser lets `..` undo an empty name, and a server passes over those that are left.
  route.names.retain(name => name != "")
  route
}

// Whether the link is empty, or has only a query or a fragment.
pub fn stays_on_page(target: Str) -> Bool { path_in(target).is_empty() }

// Returns all that comes before the link's query or fragment.
pub fn path_in(target: Str) -> Text {
  var cleaned = target.trim().split_in(line_breaks_and_tabs).list().join("")
  if cleaned.find_in(end_of_path) is some(end) { cleaned.truncate(end) }
  cleaned
}

fn has_scheme(path: Str) -> Bool {
  path[0].is_letter() and path.get(path.skip(0, scheme_chars)) == ':'
}

// Undoes percent-encoding. A stray % stands for itself.
fn decode(segment: Str) -> Text {
  if not segment.has('%') { return segment }

  encoded = system.raw_name_bytes(segment)
  var bytes = List<u8>(), at = 0
  while at < encoded.size {
    if encoded[at] == '%' and encoded.slice(at, at + 3)?.percent_decode() is some(decoded) {
      bytes.extend(decoded)
      at += 3
    } else {
      bytes.push(encoded[at])
      at += 1
    }
  }

  system.decode_file_name(bytes)
}

// Returns the link to write on the page at one path, to reach the page at another. It needs no
// further escaping in Markdown or in HTML.
pub fn link_between(from: Str, to: Str) -> Text {
  from_names = from.split('/').list()
  to_names = to.split('/').list()
  var common = 0
  while common < min(from_names.size, to_names.size) - 1
      and from_names[common] == to_names[common] {
    common += 1
  }

  descent = to_names[common..].map(name => system.raw_name_bytes(name).percent_encode())
  "../".repeat(from_names.size - 1 - common) + descent.join("/")
}
