import ./samples { redirect, site_of, summary }

// Whether a/index.md is a page, if it has a refresh with this target.
fn is_page(target: Str, published_at: Str?) -> Bool {
  refreshing = "a/index.md: {redirect(target)}"
  site = site_of([refreshing, "a/README.md", "a/l -> .", "b.md -> a/index.md"], published_at)
  site.pages.any(page => page.path == "a/index.md")
}

test "a refresh only reloads its file if it leads there from its own path, as without --site" {
  published_at: Str? = each(none, "/docs/")
  expect is_page(each("index.md", ".", "../a", "l/l/l/", "../b.md", "x/../?y"), published_at)
  for target in ["README.md", "a/", "index.md/", "index.md/x", "index", "/docs/a", "../../docs/a"] {
    expect not is_page(target, published_at)
  }
}

test "a refresh in noscript is a link if any other is spelled differently, even an ignored one" {
  fallback = "a.md: <noscript>{redirect("b/")}{redirect("c/")}</noscript>\n\n"
  expect summary(site_of([fallback + "[x](./b/)"])) == ["a.md: b/ ./b/"]
  expect summary(site_of([fallback + each("[x]()", "[x](#top)", "<ab:c>")])) == ["a.md: b/"]
  expect summary(site_of([fallback + each("", "[x](b/)", "<a href=' b/'>", "`[x](c/)`")])) == []
}

test "a refresh in noscript that only reloads its page is no link" {
  expect summary(site_of(["a.md: <noscript>{redirect("a.md")}</noscript> [x](b)"])) == ["a.md: b"]
}
