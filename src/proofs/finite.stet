// Why a tree has only finitely many addresses, whatever loops its symbolic links make.
part of reader

spec fn Trail.depth(self) -> Int {
  claim result >= 0

  if self is :inside(parent, _, _) { parent.depth() + 1 } else { 0 }
}

spec fn max_depth_in(tree: Tree) -> Int { (tree.folders.size + 2) * tree.folders.size }

// How many of the first `count` folders the trail hasn't been in.
spec fn Trail.unvisited(self, count: Int) -> Int {
  claim 0 <= result <= max(count, 0)

  if count <= 0 { 0 } else { @unvisited(count - 1) + Int(not @passes_through(count - 1)) }
}

// A symbolic link uses up an unvisited folder or the one lap. Any other name leads to a folder with
// a higher number. So each name leaves less room than there was.
spec fn Trail.room(self, tree: Tree) -> Int {
  size = tree.folders.size
  (@unvisited(size) + Int(not @has_looped(tree))) * size + size - @folder()
}

proof fn visits_more(parent: Trail, name: Text, folder: Size, count: Int) {
  claim Trail.inside(parent, name, folder).unvisited(count)
    == parent.unvisited(count) - Int(folder < count and not parent.passes_through(folder))
  decreases max(count, 0)

  if count > 0 { visits_more(parent, name, folder, count - 1) }
}

proof fn depth_is_bounded(tree: Tree, trail: Trail) {
  require trail.is_possible(tree)
  claim trail.folder() < tree.folders.size
  claim trail.depth() + trail.room(tree) <= max_depth_in(tree)

  if trail is :inside(parent, name, folder) {
    depth_is_bounded(tree, parent)
    visits_more(parent, name, folder, tree.folders.size)

    // The depth grows by one, and this makes up for it.
    prove trail.room(tree) < parent.room(tree)
  }
}

spec fn folder_numbers(tree: Tree) -> [Size] { numbers_below(tree.folders.size) }

spec fn numbers_below(count: Size) -> [Size] {
  claim every number: Size { result.has(number) == (number < count) }

  if count == 0 { [] } else { numbers_below(count - 1) + [count - 1] }
}

spec fn trails_by_name(tree: Tree, trail: Trail, name: Text) -> [Trail] {
  folder_numbers(tree).map(folder => Trail.inside(trail, name, folder))
}

spec fn longer_trails(tree: Tree, trail: Trail) -> [Trail] {
  here = tree.folders.get(trail.folder()) else return []
  here.items.keys().flat_map(name => trails_by_name(tree, trail, name))
}

spec fn trails_within(tree: Tree, depth: Int) -> [Trail] {
  shortest = [Trail.top] + folder_numbers(tree).map(folder => Trail.after_cut(folder))
  if depth <= 0 { return shortest }
  shortest + trails_within(tree, depth - 1).flat_map(trail => longer_trails(tree, trail))
}

proof fn is_within(tree: Tree, trail: Trail, depth: Int) {
  require trail.is_possible(tree), trail.depth() <= depth
  claim trails_within(tree, depth).has(trail)

  if trail is :inside(parent, name, folder) {
    is_within(tree, parent, depth - 1)
    prove parent.folder() < tree.folders.size
    prove tree.folders[parent.folder()].items.keys().has(name)
    prove folder_numbers(tree).has(folder)
    prove trails_by_name(tree, parent, name).has(trail)
    prove longer_trails(tree, parent).has(trail)
  }
}
