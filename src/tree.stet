// The names in the documentation folder, and where its symbolic links lead. They're followed here,
// as Linux would follow them, so that one that leads outside is never opened.

// Linux gives up after this many on one path.
const max_symlinks = 40

pub const top_folder = 0

// Why a link leads nowhere.
pub table Fault   | message: Str {
  missing         | "there's no such file or folder"
  not_folder      | "a file is used as a folder"
  no_index        | "the folder has no index page"
  above_top       | "it climbs out of the documentation folder"
  unreadable      | "it leads to a page or a folder that can't be read"
  symlink_dangles | "a symbolic link points to nothing"
  symlink_leaves  | "a symbolic link leads out of the documentation folder"
  symlink_cycle   | "symbolic links point to each other without end"
  dead_redirect   | "its redirect leads nowhere"
}

// Folders and files are numbered by their positions in the Tree.
pub type Target = folder(Size) | file(Size)
pub type Item = real(Target) | symlink(Text) | unreadable

// A folder's `prefix` is its path with a slash after it, or empty for the top folder.
pub data Folder { prefix: Text, parent: Size?, items: Map<Text, Item> = Map() }

pub data File { folder: Size, name: Text }

pub type Tree {
  pub readonly folders: List<Folder>,
  pub readonly files: List<File> = [],
  folders_by_path: Map<Text, Size>,
  location: List<Text>,  // the names that lead from / to the top folder
}
  claim @folders.size > 0
  // A folder comes after the one that it's in, so only a symbolic link can make a loop.
  claim every number, folder in @folders {
    (if folder.parent is some(parent) { parent < number }) and every _, item in folder.items {
      if item is :real(:folder(inner)) { number < inner < @folders.size }
    }
  }

// `location` is the top folder's absolute path, with no symbolic links in it.
pub fn Tree.new(location: Str) -> Tree {
  Tree {
    folders: [Folder { prefix: "", parent: none }],
    folders_by_path: Map.of_pairs([("", top_folder)]),
    location: location.split('/').filter(name => name != "").map(name => copy name),
  }
}

pub fn Tree.add_folder(edit self, path: Str) {
  (parent, name) = @split(path)
  @folders[parent].items[name] = :real(:folder(@folders.size))
  @folders_by_path[path] = @folders.size
  @folders.push(Folder { prefix: "{path}/", parent })
}

pub fn Tree.add_file(edit self, path: Str) {
  (folder, name) = @split(path)
  @folders[folder].items[name] = :real(:file(@files.size))
  @files.push(File { folder, name })
}

pub fn Tree.add_symlink(edit self, path: Str, target: Str) {
  (folder, name) = @split(path)
  @folders[folder].items[name] = :symlink(target)
}

// Adds a folder that can't be listed, or a name that can't be examined.
pub fn Tree.add_unreadable(edit self, path: Str) {
  (folder, name) = @split(path)
  @folders[folder].items[name] = :unreadable
}

fn Tree.split(self, path: Str) -> (Size, Text) {
  (parent, some(name)) = path.cut_last('/') else return (top_folder, path)
  (@folder_at(parent), name)
}

fn Tree.folder_at(self, path: Str) -> Size {
  @folders_by_path.get(path) else panic("a folder is added before what's in it")
}

pub fn Tree.path_of(self, file: File) -> Text { @folders[file.folder].prefix + file.name }

pub fn Tree.is_symlink(self, folder: Size, name: Str) -> Bool {
  @folders[folder].items.get(name) is some(:symlink(_))
}

// Returns what a name in a folder stands for.
pub fn Tree.look_up(self, folder: Size, name: Str) -> Target fails Fault {
  claim terminates
  claim if succeeds { folder < @folders.size and @folders[folder].items.has(name) }
  claim if succeeds and result is :folder(found) {
    found < @folders.size and (found > folder or @is_symlink(folder, name))
  }

  match @item(folder, name) {
    :real(target) => target
    :unreadable => fail Fault.unreadable
    :symlink(path) => @follow(folder, path) catch fault {
      fail if fault is :missing { Fault.symlink_dangles } else { fault }
    }
  }
}

// Returns the first of the names that stands for a file in the folder, and that file's number.
pub fn Tree.first_file(self, folder: Size, names: [Text]) -> (Text, Size)? {
  for name in names {
    target = @look_up(folder, name) catch _ { continue }
    if target is :file(file) { return (name, file) }
  }

  none
}

fn Tree.item(self, folder: Size, name: Str) -> read Item fails Fault {
  @folders[folder].items.get(name) else fail Fault.missing
}

// A path may pass through the folders above the top one, as long as it comes straight back. One of
// those is known by how many of the names in `location` lead to it.
type Position = inside(Target) | above(depth: Size)

fn Tree.follow(self, folder: Size, path: Str) -> Target fails Fault {
  proved require folder < @folders.size
  claim terminates
  claim if succeeds and result is :folder(found) { found < @folders.size }

  var position = Position.inside(:folder(folder)), pending = List<Text>(), symlinks = 1
  @enter_path(path, edit position, edit pending)
  while pending.pop() is some(name) {
    decreases (max_symlinks - symlinks, pending.size)

    match position {
      :inside(:file(_)) => fail Fault.not_folder
      _ if name is "" | "." => {}
      :above(depth) if name == ".." => position = @at_depth(max(depth - 1, 0))
      :above(depth) if name == @location[depth] => position = @at_depth(depth + 1)
      :above(_) => fail Fault.symlink_leaves
      :inside(:folder(here)) if name == ".." => position = @parent_of(here)
      :inside(:folder(here)) => match @item(here, name) {
        :real(target) => position = :inside(target)
        :unreadable => fail Fault.unreadable
        :symlink(_) if symlinks == max_symlinks => fail Fault.symlink_cycle
        :symlink(next) => {
          symlinks += 1
          @enter_path(next, edit position, edit pending)
        }
      }
    }
  }

  :inside(target) = position else fail Fault.symlink_leaves
  target
}

// Puts a symbolic link's names on top of those that are still to be followed.
fn Tree.enter_path(self, path: Str, edit position: Position, edit pending: List<Text>) {
  if path.starts_with("/") { position = @at_depth(0) }
  for name in reverse path.split('/').list() { pending.push(name) }
}

fn Tree.parent_of(self, folder: Size) -> Position {
  parent = @folders[folder].parent else return @at_depth(max(@location.size - 1, 0))
  :inside(:folder(parent))
}

fn Tree.at_depth(self, depth: Size) -> Position {
  if depth == @location.size { :inside(:folder(top_folder)) } else { :above(depth) }
}
