// Where the documentation folder is published, and which links lead into it.
import unicode
import ./route { Route }

const not_in_host =
  ascii_set_where(c => c <= ' ' or c is '<' | '>' | '[' | '\\' | ']' | '^' | '|' | ':')

const ipv6_chars = ascii_set("0123456789abcdef:.")

pub data SiteAddress {
  host: Text? = none,  // in lowercase, with any port as it's written
  path: List<Text>,    // the names that lead from the root to the top folder
}

// Returns none unless it's a path or an http or https URL, with no query or fragment.
pub fn SiteAddress.parse(text: Str) -> SiteAddress? {
  if text.starts_with("//") or text.has('?') or text.has('#') { return none }
  (some(authority), path) = try split_host(text)
    else return SiteAddress { path: Route.of_path(text).names }

  host = authority.cut_last('@').1 else authority[..]
  if not is_host(host) { return none }
  SiteAddress { host, path: Route.of_path(path).names }
}

// Returns none unless the link starts at this site's root, and lies in its path.
pub fn SiteAddress.route_from_root(self, target: Str) -> Route? {
  url = route.path_in(target)
  (host, path) = try split_host(url)
  if host is not none and host != @host { return none }

  // Its climbs are dropped, since `..` at the root stays there.
  whole = Route.of_path(path)
  names = try whole.names.strip_prefix(@path)
  Route { is_from_top: true, names, must_be_folder: whole.must_be_folder }
}

// A link has climbed `height` folders above the top one. Returns how many of its names lead back to
// the top, or none if they lead elsewhere.
pub fn SiteAddress.way_back(self, height: Int, names: [Text]) -> Size? {
  left = @path.last_items(height)
  if names.starts_with(left) { left.size } else { none }
}

// Returns the host, if there is one, and the path. Returns none if the URL is relative, or has
// another scheme than http or https.
fn split_host(url: Str) -> (Text?, Str)? {
  if url.starts_with("/") and not url.starts_with("//") { return (none, url) }

  (scheme, some(rest)) = url.cut_text("//") else return none
  if scheme.lower_ascii() is not ("" | "http:" | "https:") { return none }
  end = rest.find_or_end('/')
  (unicode.lower(rest[..end]), rest[end..])
}

// Whether it's a name or an IP address, with or without a port.
fn is_host(text: Str) -> Bool {
  (before, port) = text.cut_last(':')
  name = if port == "" or port?.parse_digits(10) is some(0..=65535) { before } else { text }
  if name.strip_prefix("[")?.strip_suffix("]") is some(ipv6) {
    return ipv6.has(':') and ipv6.skip(0, ipv6_chars) == ipv6.size
  }

  not name.is_empty() and name.find_in(not_in_host) is none
}
