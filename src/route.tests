expect Route.parse("a/b.md") == Route { names: ["a", "b.md"] }
expect Route.parse(" ./a//b\n.md?x=1#top ") == Route { names: ["a", "b.md"] }
expect Route.parse("../a/../../b.md") == Route { climbs: 2, names: ["b.md"] }
expect Route.parse("a//../b.md") == Route { names: ["a", "b.md"] }
expect Route.parse("a/") == Route { names: ["a"], must_be_folder: true }
expect Route.parse("a/b/..") == Route { names: ["a"], must_be_folder: true }
expect Route.parse(".") == Route { must_be_folder: true }
expect Route.parse("%2e%2E/caf%C3%A9%20100%.md") == Route { climbs: 1, names: ["café 100%.md"] }
expect Route.parse("a%2Fb") == Route { names: ["a/b"] }
expect Route.parse("./a:b.md") == Route { names: ["a:b.md"] }

test "only relative links to other pages have a route" {
  target = each("", "#top", "?page=2", "/a.md", "//host/a.md", "https://host/a", "mailto:a@b")
  expect Route.parse(target) is none
}

expect link_between("index.md", "a/b.md") == "a/b.md"
expect link_between("a/b/index.md", "a/c/d.md") == "../c/d.md"
expect link_between("a/index.md", "a/c: (50%) #1.md") == "c%3A%20%2850%25%29%20%231.md"

test "a link to a file of any name reads back as that name" (bytes: List<u8>) {
  name = system.decode_file_name(bytes.filter(byte => byte != '/')) + ".md"
  expect Route.parse(link_between("a/index.md", name)) == Route { climbs: 1, names: [name] }
}
