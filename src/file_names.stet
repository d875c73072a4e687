// The names to try, when a link gives only a file's folder or the name that it's published under.

// The first of these that a folder has is its index page.
pub const index_names: List<Text> = [
  "index.html", "index.htm", "index.md", "index.markdown", "README.md", "readme.md",
]

pub const published_index_names: List<Text> = index_names + ["_index.md"]

// Returns the names of the files that may be published under this one, in the order to try them.
pub fn published_as(name: Str) -> List<Text> {
  if name == "index.html" { return published_index_names }
  if name.strip_suffix(".html") is some(stem) { return ["{stem}.md", "{stem}.markdown"] }
  ["{name}.html", "{name}.htm", "{name}.md", "{name}.markdown"]
}
