import ./samples { site_of, summary }

test "a page with several addresses is one page" {
  site = site_of(["a.md", "b.md -> a.md", "c.md", "d/e.md -> ../c.md"])
  expect summary(site) == ["a.md:", "c.md:"]
  expect site.pages.map(page => page.has_alias_elsewhere) == [false, true]
}

test "a symbolic link with a page's name makes its file a page" {
  expect summary(site_of(["README: [a](b)", "README.md -> README"])) == ["README.md: b"]
}

test "an autolink counts if it leads into the site, but a bare URL doesn't" {
  page = "a.md: <https://host/b> <https://other/c> `<https://host/d>` https://host/e"
  expect summary(site_of([page], "https://host")) == ["a.md: https://host/b"]
  expect summary(site_of([page])) == ["a.md:"]
}
