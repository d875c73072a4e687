import system { FakeDisk }

with Fs, Disk, FileInfo, FileControl = FakeDisk.new()

test "what can't be read is listed, and the rest is still read" {
  for folder in ["docs/a", "docs/locked"] { io.make_folders(system.any_path(folder)) }
  for file in ["outside.md", "docs/a/b.md", "docs/secret.md", "docs/locked/c.md"] {
    Fs.files[file] = copy "[x](y)".bytes
  }

  file_details.make_symlink("a", "docs/alias")
  file_details.make_symlink("../outside.md", "docs/out.md")
  file_details.make_pipe("docs/pipe.md", 0o644)
  Fs.denied = ["docs/secret.md", "docs/locked"]

  site = read_site("docs")
  expect site.pages.map(page => page.path) == ["a/b.md"]
  expect site.unread.map(item => "{item.path}: {item.reason}") == [
    "locked: access is denied",
    "out.md: a symbolic link leads out of the documentation folder",
    "pipe.md: it's a pipe, a socket or a device that can't be used here",
    "secret.md: access is denied",
  ]
}

test "a missing folder is a failure" {
  expect read_site("docs") fails io.Error { reason: :missing, .. }
}
