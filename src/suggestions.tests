import ./samples { site_of }

// Returns the suggestion for the one stranded page, where index.md is the front page.
fn suggest(stranded: Str, others: [Text]) -> Text {
  site = site_of(["index.md", stranded] + others)
  distances: List<Size?> = site.pages.map(page => if page.path == stranded { none } else { 0 })
  front = site.pages.find_where(page => page.path == "index.md") else panic("it was added")
  [found] = for_stranded_pages(site, distances, front, "index.md").values() else panic("just one")
  "{site.pages[found.source].path} links {found.target}"
}

test "the link goes on the nearest index page that can be reached" {
  expect suggest("a/b/c d.md", ["a/README.md", "a/b/e.md"]) == "a/README.md links b/c%20d.md"
  expect suggest("a/index.md", []) == "index.md links a/index.md"
}

test "an index page that's also in another folder is passed over" {
  expect suggest("a/b.md", ["a/index.md", "a.md -> a/index.md"]) == "index.md links a/b.md"
}
