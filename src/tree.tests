// Follows a symbolic link in a/, in a tree at /srv/docs.
fn follow_from_a(target: Str) -> Text fails Fault {
  var tree = Tree.new("/srv/docs")
  for folder in ["a", "b", "b/c"] { tree.add_folder(folder) }
  tree.add_file("b/page.md")
  tree.add_symlink("deep", "b/c")
  tree.add_symlink("a/link", target)
  tree.add_unreadable("locked")
  match tree.look_up(tree.folder_at("a"), "link") {
    :folder(folder) => tree.folders[folder].prefix
    :file(file) => tree.path_of(tree.files[file])
  }
}

expect follow_from_a("../b/page.md") == "b/page.md"
expect follow_from_a(".") == "a/"
expect follow_from_a("..//deep/") == "b/c/"

test "after a symbolic link, .. is the real folder's parent" {
  expect follow_from_a("../deep/../page.md") == "b/page.md"
}

test "a path may leave the tree if it comes straight back" {
  expect follow_from_a(each("/srv/docs/b", "../../docs/b", "../../../../../srv/docs/b")) == "b/"
  expect follow_from_a(each("/etc/passwd", "../..", "/", "/srv/docs2/b")) fails :symlink_leaves
}

expect follow_from_a("nothing/../link") fails :symlink_dangles
expect follow_from_a("../b/page.md/") fails :not_folder
expect follow_from_a("../locked/page.md") fails :unreadable
expect follow_from_a("link") fails :symlink_cycle

test "a chain of 40 symbolic links is followed, and one of 41 isn't" {
  var tree = Tree.new("/")
  tree.add_file("0")
  for n in 1..=41 { tree.add_symlink("{n}", "/{n - 1}") }
  expect tree.look_up(top_folder, "40") == :file(0)
  expect tree.look_up(top_folder, "41") fails :symlink_cycle
}
