// Reads the documentation folder. Everything goes through one open handle that can only read, and
// that follows no symbolic link.
import file_details
import io
import system
import ./site { Site, Unread }
import ./site_address { SiteAddress }
import ./skip_pattern { SkipPattern }
import ./tree { Tree }

// Fails only if the folder itself can't be read. Any other failure is listed in the result.
pub fn read_site(location: Path, address: SiteAddress? = none, skip: [SkipPattern] = []) -> Site {
  top = io.Folder.open_to_read(location)
  var tree = Tree.new(io.real_path(location)), unread = List<Unread>()

  // Each name is examined by itself, so that one that fails doesn't hide the rest of its folder.
  var pending = top.list_names().reversed()
  while pending.pop() is some(path) {
    add_entry(top, path, edit tree, edit pending) catch e {
      tree.add_unreadable(path)
      unread.push(explain(path, e))
    }
  }

  Site.load(tree, address, skip, unread, path => top.read(path) catch e { fail explain(path, e) })
}

fn add_entry(top: io.Folder, path: Str, edit tree: Tree, edit pending: List<Text>) {
  stat = top.stat(path) else return  // It has been removed since its folder was listed.
  match stat.kind {
    :folder => {
      for name in reverse top.list_names(path) { pending.push("{path}/{name}") }
      tree.add_folder(path)
    }
    :link => tree.add_symlink(path, system.decode_file_name(file_details.link_target_in(top, path)))
    else => tree.add_file(path)
  }
}

fn explain(path: Str, e: io.Error) -> Unread { Unread { path, reason: "{e.reason}" } }
