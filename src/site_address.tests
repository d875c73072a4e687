expect SiteAddress.parse("/") == SiteAddress { path: [] }

expect SiteAddress.parse(each("/a b/c", "/a%20b/c/", "/../a b//x/../c/."))
  == SiteAddress { path: ["a b", "c"] }

expect SiteAddress.parse(each("http://é.org", "HTTPS://É.Org/", "https://me:word@é.org"))
  == SiteAddress { host: "é.org", path: [] }

expect SiteAddress.parse("http://[::1]:080/Docs")
  == SiteAddress { host: "[::1]:080", path: ["Docs"] }

test "a site's address has to be a path or an http or https URL, with no query or fragment" {
  text = each(
    "",
    "docs/",
    "./docs",
    "host.org/docs",
    "//host/docs",
    "ftp://host/",
    "https:/docs",
    "https://",
    "https:///docs",
    "http://:80/",
    "http://host:x/",
    "http://host:65536",
    "http://a b/",
    "/docs?",
    "/docs/#top",
    "https://host?a",
  )
  expect SiteAddress.parse(text) is none
}

fn route_at(address: Str, target: Str) -> Route? {
  (SiteAddress.parse(address) else panic("it's an address")).route_from_root(target)
}

test "a link from the root lies in the site's path by whole names, once it's been undone" {
  expect route_at("/docs/", "/docs") == Route { is_from_top: true }
  expect route_at("/docs", each("/docs/a/", " /../%64ocs//a/?x", "/blog/%2e%2E/docs/a/b/.."))
    == Route { is_from_top: true, names: ["a"], must_be_folder: true }
  expect route_at("/docs", each("/", "/docs-old/a", "/Docs/a", "/docs%2Fa", "/docs/../a")) is none
}

test "a link's host may be in any case, but its port has to be written alike" {
  expect route_at("https://host", each("//host", "HTTP://Host?a/b", "https://host#a/b"))
    == Route { is_from_top: true, must_be_folder: true }
  expect route_at("https://host:443", "http://host:443/a") == route_at("/", "/a")
  expect route_at("https://host:443", each("https://host/a", "https://host:0443/a")) is none
}

test "a link that's relative, or has another host or scheme, doesn't start at the site's root" {
  target = each("", "#top", "a//host/b", "///a", "//host.org/a", "//host@evil/a", "ftp://host/a")
  expect route_at("https://host", target) is none
  expect route_at("/", each("https://host/a", "//host/a", "///a")) is none
}
