import ./samples { site_of }
import ./tree { top_folder }

test "a folder's index is the first index name that is a file" {
  site = site_of(["README.md", "index.md", "index.html -> gone", "index.htm/a.txt"])
  expect site.index_of(top_folder) == ("index.md", :page(1))
  expect site_of(["a.md"]).index_of(top_folder) fails :no_index
  expect site_of(["index.md -> ../README.md"]).index_of(top_folder) fails :symlink_leaves
  expect site_of(["index.md: denied", "README.md"]).index_of(top_folder) fails :unreadable
}

test "on a published site, _index.md is the last choice" {
  expect site_of(["_index.md"]).index_of(top_folder) fails :no_index
  expect site_of(["_index.md"], "/").index_of(top_folder) == ("_index.md", :page(0))
  expect site_of(["_index.md", "readme.md"], "/").index_of(top_folder) == ("readme.md", :page(1))
}

fn stand_in(name: Str, entries: [Text]) -> Text? {
  site_of(entries, "/").stand_in_for(top_folder, name).map(((other, _)) => copy other)
}

test "a stand-in is the first of the other names that is a file" {
  expect stand_in("a", ["a.markdown", "a.md", "a.htm"]) == "a.htm"
  expect stand_in("a", ["a.markdown", "a.md", "a.htm/b.md", "a.html -> gone"]) == "a.md"
  expect stand_in("a.html", ["a.markdown", "a.htm", "a.html.md"]) == "a.markdown"
  expect stand_in("index.html", ["_index.md", "index.html/b.md"]) == "_index.md"
}

test "nothing stands in for what's there, even if that leads nowhere" {
  entry = each("a", "a -> gone", "a/README.md", "a/index.md: denied", "a/index.md -> /b.md")
  expect stand_in("a", [entry, "a.md"]) is none
}
