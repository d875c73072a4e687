import ./broken_links { ShownAddress }
import ./report
import ./route
import ./samples { pick, redirect, site_of }

// Shows each cluster as its entry page and then its other pages.
fn clusters_of(entries: [Text], skip: [Str] = []) -> List<Text> {
  site = site_of(entries, skip: skip)
  survey(site, ".").clusters.map(cluster => {
    pages = [cluster.suggestion.entry] + cluster.members.after_entry
    pages.map(page => site.pages[page].path).join(" ")
  })
}

test "a cluster's entry is the page that leads to the others" {
  expect clusters_of(["index.md", "a.md", "b.md: [](a.md)", "c.md: [](b.md) [](index.md)", "0.md"])
    == ["c.md a.md b.md", "0.md"]
}

test "in a ring, an index page is preferred, and then the one nearest the top" {
  expect clusters_of(["index.md", "a.md: [](x/)", "x/index.md: [](../a.md)"]) == ["x/index.md a.md"]
  expect clusters_of(["index.md", "z.md: [](x/a.md)", "x/a.md: [](../z.md)"]) == ["z.md x/a.md"]
}

test "the index page that's preferred is the one that the folder's address leads to" {
  expect clusters_of(["index.md", "x/index.md: [](README.md)", "x/README.md: [](./)"])
    == ["x/index.md x/README.md"]
  expect clusters_of(["index.md", "x/index.md -> b.md", "x/b.md: [](a.md)", "x/a.md: [](./)"])
    == ["x/b.md x/a.md"]
}

test "a page that two entries lead to is in the nearer one's cluster" {
  expect clusters_of(["index.md", "a.md: [](b.md)", "b.md: [](d.md)", "c.md: [](d.md)", "d.md"])
    == ["a.md b.md", "c.md d.md"]
}

test "a stranded page may lead to a new address of a reachable one" {
  entries: List<Text> = [
    "index.md: [](a.md)", "a.md: [](b.md)", "x/a.md -> ../a.md", "x/b.md", "y.md: [](x/a.md)",
  ]
  expect clusters_of(entries) == ["y.md x/b.md"]
}

test "a page reached only where its links fail doesn't reconnect what they name" {
  expect clusters_of(["index.md", "a.md: [](b.md)", "b.md -> x/b.md", "x/b.md: [](c.md)", "x/c.md"])
    == ["a.md x/b.md", "x/c.md"]
}

test "one link on a front page with two addresses may reconnect two pages" {
  entries: List<Text> = ["index.md: [](x/)", "x/index.md -> ../index.md", "a.md", "x/a.md"]
  expect clusters_of(entries) == ["a.md"]  // It doesn't lead to x/a.md, which is page 2.
  expect survey(site_of(entries), ".").clusters[0].members == Members { bypassing_entry: [2] }
}

test "a suggested link that would be broken at another address says so" {
  found = survey(site_of(["index.md: [](x/)", "x/index.md -> ../index.md", "a.md"]), ".")
  expect found.clusters.map(cluster => cluster.warnings) == [Warnings { addresses: ["x/index.md"] }]
}

test "a link is broken only at the addresses that are reached" {
  site = site_of([
    "index.md: [](v/2/a.md) [](new/a.md)",
    "v/2/a.md: [](../b.md)",
    "v/b.md",
    "c.md: [](next/a.md)",
    "new -> v/2",
    "next -> v/2",
    "unused -> v/2",
  ])
  expect survey(site, ".").broken_links.map(link => link.addresses) == [
    [
      ShownAddress { path: "new/a.md", is_today: true },
      ShownAddress { path: "next/a.md", is_today: false },
    ],
  ]
}

test "pages behind a loop are reached, however often their links go round it" {
  site = site_of([
    "index.md: [](docs/a.md)",
    "a.md: [](docs/b.md)",
    "b.md: [](docs/c.md)",
    "c.md: [](docs/)",
    "docs -> .",
  ])
  found = survey(site, ".")
  expect found.distances == [1, 2, 3, 0] and found.is_clean(site)
}

test "a front page that's behind two laps of a loop is refused" {
  expect survey(site_of(["index.md", "a.md", "l -> ."]), "l/l") fails NoFrontPage { .. }
}

test "a front page that redirects to behind two laps of a loop is refused" {
  site = site_of(["index.md: {redirect("l/l/a.md")}", "a.md", "l -> ."])
  expect survey(site, ".") fails NoFrontPage { .. }
}

test "the front page's path can't begin at the root or climb out, even on a published site" {
  expect survey(site_of(["index.md"], "/docs"), each("/docs/", "../docs/")) fails NoFrontPage { .. }
}

test "a redirect's target is judged from the address at which the redirect was reached" {
  site = site_of([
    "index.md: [](v/2/old.md) [](new/old.md)",
    "v/2/old.md: {redirect("../b.md")}",
    "v/b.md",
    "new -> v/2",
  ])
  found = survey(site, ".")
  expect found.distances == [0, 1]
  expect found.broken_links.map(link => link.failure)
    == [Failure { page: 0, line: 1, target: "new/old.md", fault: :dead_redirect }]
}

test "a redirect that goes round a loop of symbolic links leads nowhere" {
  site = site_of([
    "index.md: [](a.md)",
    "a.md: {redirect("l/b.md")}",
    "b.md: {redirect("l/a.md")}",
    "l -> .",
  ])
  expect survey(site, ".").broken_links.map(link => link.failure.fault) == [:dead_redirect]
}

test "a tree at the limit gets its report, and one over it gets the last address" {
  site = site_of(["index.md: [](a.md) [](l/)", "a.md", "l -> ."])
  expect survey(site, ".", 6) == survey(site, ".")
  expect survey(site, ".", 5) fails TooManyAddresses { last: "l/l/a.md" }
}

test "a stranded page's addresses count, and so do those of a link that's only tried" {
  site = site_of([
    "index.md: [](a/) [](b/) [](x/)",
    "a/index.md",
    "a/p.md",
    "b -> a",
    "x/index.md",
    "x/e.md: [](../a/p.md)",
  ])
  expect survey(site, ".", 7).clusters.map(cluster => cluster.suggestion.target) == ["e.md"]
  expect survey(site, ".", 6) fails TooManyAddresses { .. }
}

test "a reader can pass through a skipped page, but only if it's reached" {
  entries: List<Text> = [
    "index.md: [](x/a.md)",
    "x/a.md: [](../a.md)",
    "x/b.md: [](../b.md)",
    "a.md",
    "b.md",
  ]
  expect survey(site_of(entries, skip: ["x"]), ".").distances == [2, none, 0, 1, none]
  expect clusters_of(entries, ["x"]) == ["b.md"]
}

test "an entry may lead to its other pages through a skipped one" {
  expect clusters_of(["index.md", "a.md", "x.md: [](a.md)", "z.md: [](x.md)"], ["x.md"])
    == ["z.md a.md"]
}

test "a skipped index isn't its ring's entry" {
  expect clusters_of(["index.md", "a.md: [](x/)", "x/index.md: [](../a.md)"], ["x"]) == ["a.md"]
}

test "a link isn't kept for the skipped page that it leads to from another address" {
  entries: List<Text> = ["index.md: [](x/)", "x/index.md -> ../index.md", "a.md", "x/a.md"]
  expect survey(site_of(entries, skip: ["x"]), ".").clusters.map(cluster => cluster.members)
    == [Members {}]

  // The link to y/b.md leads to x/y/b.md as well, and from there to a.md.
  more = entries + ["y/b.md", "x/y/b.md: [](../../a.md)"]
  expect clusters_of(more, ["x"]) == ["y/b.md"]
}

test "a page is skipped by the path that it's listed by, at whichever address it's reached" {
  entries: List<Text> = [
    "index.md: [](latest/a.md)",
    "latest -> v2",
    "v2/a.md: [](gone.md)",
    "v2/b.md",
  ]
  expect survey(site_of(entries, skip: ["latest"]), ".") == survey(site_of(entries), ".")
  site = site_of(entries, skip: ["v2"])
  expect survey(site, ".").is_clean(site)
}

test "the front page is judged by the page where the survey starts" {
  entries: List<Text> = [each("index.md -> v2/a.md", "index.md: {redirect("v2/a.md")}"), "v2/a.md"]
  expect survey(site_of(entries, skip: ["index.md"]), ".").distances == [0]
  expect survey(site_of(entries, skip: ["v2"]), ".") fails NoFrontPage { .. }
}

test "a redirect and a page that can't be read aren't skipped" {
  entries: List<Text> = [
    "index.md: [](x/a.md) [](x/b.md)",
    "x/a.md: denied",
    "x/b.md: {redirect("gone.md")}",
  ]
  site = site_of(entries, skip: ["x"])
  expect site.unread.map(item => item.path) == ["x/a.md"]
  expect survey(site, ".").broken_links.map(link => link.failure.fault)
    == [:unreadable, :dead_redirect]
}

test "a skipped page's addresses count if they're reached, but no link to it is tried" {
  site = site_of(["index.md: [](x/a.md)", "x/a.md", "x/b.md"], skip: ["x"])
  expect survey(site, ".", 2).is_clean(site)
  expect survey(site, ".", 1) fails TooManyAddresses { .. }
}

// Whether the suggested links reach every page is only checked as the program runs, by a panic.
type Name = u8 where it < 5

type Entry =
  | page(folder: Name, name: Name, links: [(Name, Name); 2])
  | redirect(folder: Name, name: Name, to: (Name, Name))
  | symlink(folder: Name, name: Name, to: (Name, Name))

const folders: List<Text> = ["", "a/", "a/b/", "b c/", "b c/a/"]
const ways: List<Text> = ["./", "../", "s/", "s/a/", "../../"]
const names: List<Text> = ["index.md", "README.md", "50%.md", "s", "."]

test "any tree that has a front page can be reconnected, and --site makes no page farther" (
  entries: List<Entry>,
  is_denied: [Bool; 5],
  published_at: Name,
) {
  var lines: List<Text> = ["index.md: [](s/) [](a/)"], paths = Set.of<Text>(["index.md"])
  for entry in entries {
    (path, rest) = match entry {
      :page(folder, name, links) => {
        text = links.map(((way, last)) => "[]({ways[way]}{names[last]})").join(" ")
        (
          folders[folder] + names[name % 3],
          if is_denied[folder] and name == 1 { ": denied" } else { ": {text}" },
        )
      }
      :redirect(folder, name, (way, last)) =>
        (folders[folder] + names[name % 3], ": {redirect(ways[way] + names[last])}")
      :symlink(folder, name, (to, last)) =>
        (folders[folder] + names[name % 4], " -> /docs/{folders[to]}{names[last]}")
    }

    if not paths.has(path) { lines.push(path + rest) }
    paths.add(path)
  }

  plain = survey(site_of(lines), ".")
  published = survey(site_of(lines, "/{folders[published_at]}"), ".")
  for found in [plain, published] {
    expect found.clusters.sum(cluster => 1 + cluster.members.count())
      == found.distances.count(clicks => clicks is none)
  }

  expect published.front == plain.front
  for page, distance in plain.distances {
    clicks = distance else continue
    expect published.distances[page] is some(fewest) and fewest <= clicks
  }
}

const ring_folders: List<Text> = ["", "x/", "x/y/", "z/"]
const ring_names: List<Text> = ["index.md", "README.md", "readme.md", "A.md", "p.md"]

test "a ring's entry is an index page, then the nearest the top, then the first by name" (
  first: (u8, Name),
  others: List<(u8, Name)>,
  aliased: u8?,
) {
  paths = Set.of(([first] + others).map(((folder, name)) => {
    pick(ring_folders, folder) + ring_names[name]
  })).keys()

  var lines: List<Text> = ["front.md"]
  for at, path in paths {
    lines.push("{path}: []({route.link_between(path, paths[(at + 1) % paths.size])})")
  }

  if aliased is some(choice) { lines.push("x/index.html -> /docs/{pick(paths, choice)}") }

  // A page is an index page if a reader who starts at its folder is already there.
  site = site_of(lines)
  best = site.pages.filter(page => page.path != "front.md").min_by(page => {
    folder = site.tree.folders[page.home.folder].prefix
    index = survey(site, "./{folder}").distances.find(0) catch _ { none }
    (index.map(at => site.pages[at].path) != page.path, page.path.count("/"), copy page.path)
  })

  entries = survey(site, "front.md").clusters.map(cluster => cluster.suggestion.entry)
  expect entries.map(entry => site.pages[entry].path) == [best?.path else panic("there's a page")]
}

// These sort one way as names, and another with a slash after them.
const home_names: List<Text> = ["a", "a-b", "a.b", "a0", "home"]

test "the warnings are for the first ten addresses, as they're spelled" (
  homes: List<(Name, Name?, Name?)>,
) {
  paths = Set.of(homes.map(((first, second, third)) => {
    [some(first), second, third].filter_map(name => home_names[try name] + "/").join("") + "home.md"
  })).keys()

  // The second lap of a loop is cut off, and goes by the address that first led there.
  looped: List<Text> = ["z/home.md", "z/l/home.md", "z/l/l/home.md"]
  links = (paths + looped).map(path => "[](/{path})").join(" ")
  var lines: List<Text> = ["index.md: {links}", "lost.md", "z/home.md -> ../index.md", "z/l -> ."]
  for path in paths { lines.push("{path} -> /docs/index.md") }

  site = site_of(lines, "/")
  text = report.render(site, survey(site, "."))
  var expected = (paths + looped).sorted()
    .first_items(10)
    .map(path => { "    The link won't work when read at {path}" })

  if paths.size + looped.size > 10 {
    expected.push("    The link won't work at other addresses either")
  }

  expect text.lines().filter(line => line.contains("won't")).join("\n") == expected.join("\n")
}
