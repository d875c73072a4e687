import ./samples { site_of, summary }
import ./tree { top_folder }

test "a page is read in the format that its name gives" {
  text = "[a](a) <a href=b> [c](https://c)"
  expect summary(site_of(["b.HTM: {text}", "a.md: {text}", "c.txt: {text}", "md: {text}"]))
    == ["a.md: a b", "b.HTM: b"]
}

test "a backslash is a slash in an href, but Markdown escapes it" {
  site = site_of([`a.md: <a href="..\b\c.md"> <a href="\\host\d.md"> [e](e\f.md)`])
  expect site.pages[0].links.map(link => link.route)
    == [Route { climbs: 1, names: ["b", "c.md"] }, Route { names: [`e\f.md`] }]
}

test "a page with several addresses is one page" {
  site = site_of(["a.md", "b.md -> a.md", "c.md", "d/e.md -> ../c.md"])
  expect summary(site) == ["a.md:", "c.md:"]
  expect site.pages.map(page => page.has_alias_elsewhere) == [false, true]
}

test "a symbolic link with a page's name makes its file a page" {
  expect summary(site_of(["README: [a](b)", "README.md -> README"])) == ["README.md: b"]
}

test "a byte order mark and old line endings don't hide a fence" {
  expect summary(site_of(["a.md: \u{feff}~~~\r[a](x)\r\n~~~\r[b](y)"])) == ["a.md: y"]
}

test "a folder's index is the first index name that is a file" {
  site = site_of(["README.md", "index.md", "index.html -> gone", "index.htm/a.txt"])
  expect site.index_of(top_folder) == ("index.md", :page(1))
  expect site_of(["a.md"]).index_of(top_folder) fails :no_index
  expect site_of(["index.md -> ../README.md"]).index_of(top_folder) fails :symlink_leaves
  expect site_of(["index.md: denied", "README.md"]).index_of(top_folder) fails :unreadable
}

test "an autolink counts if it leads into the site, but a bare URL doesn't" {
  page = "a.md: <https://host/b> <https://other/c> `<https://host/d>` https://host/e"
  expect summary(site_of([page], "https://host")) == ["a.md: https://host/b"]
  expect summary(site_of([page])) == ["a.md:"]
}

test "on a published site, _index.md is the last choice" {
  expect site_of(["_index.md"]).index_of(top_folder) fails :no_index
  expect site_of(["_index.md"], "/").index_of(top_folder) == ("_index.md", :page(0))
  expect site_of(["_index.md", "readme.md"], "/").index_of(top_folder) == ("readme.md", :page(1))
}

fn stand_in(name: Str, entries: [Str]) -> Text? {
  site_of(entries, "/").stand_in_for(top_folder, name).map(((other, _)) => copy other)
}

test "a stand-in is the first of the other names that is a file" {
  expect stand_in("a", ["a.markdown", "a.md", "a.htm"]) == "a.htm"
  expect stand_in("a", ["a.markdown", "a.md", "a.htm/b.md", "a.html -> gone"]) == "a.md"
  expect stand_in("a.html", ["a.markdown", "a.htm", "a.html.md"]) == "a.markdown"
  expect stand_in("index.html", ["_index.md", "index.html/b.md"]) == "_index.md"
}

test "nothing stands in for what's there, even if that leads nowhere" {
  entry = each("a", "a -> gone", "a/README.md", "a/index.md: denied", "a/index.md -> /b.md")
  expect stand_in("a", [entry, "a.md"]) is none
}
