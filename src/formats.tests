import ./route { Route }
import ./samples { site_of, summary }

test "a page is read in the format that its name gives" {
  text = "[a](a) <a href=b> [c](https://c)"
  expect summary(site_of(["b.HTM: {text}", "a.md: {text}", "c.txt: {text}", "md: {text}"]))
    == ["a.md: a b", "b.HTM: b"]
}

test "a backslash is a slash in an href, but Markdown escapes it" {
  site = site_of([`a.md: <a href="..\b\c.md"> <a href="\\host\d.md"> [e](e\f.md)`])
  expect site.pages[0].links.map(link => link.route)
    == [Route { climbs: 1, names: ["b", "c.md"] }, Route { names: [`e\f.md`] }]
}

test "a byte order mark and old line endings don't hide a fence" {
  expect summary(site_of(["a.md: \u{feff}~~~\r[a](x)\r\n~~~\r[b](y)"])) == ["a.md: y"]
}
