// Which paths a pattern of --skip covers.
import glob

// It has one of glob's wildcards for each name, in which only `*` is special.
pub type SkipPattern { wildcards: List<Text> }

// Returns none unless it's a relative path, with no `.`, `..` or empty name.
pub fn SkipPattern.parse(text: Str) -> SkipPattern? {
  names = text.trim_suffix("/").split('/').list()
  if names.any(name => name is "" | "." | "..") { return none }
  SkipPattern { wildcards: names.map(name => name.replace(`\`, `\\`).replace("?", `\?`)) }
}

// Whether it matches the path, or that of a folder above it.
pub fn SkipPattern.covers(self, path: Str) -> Bool {
  var names = path.split('/')
  for wildcard in @wildcards {
    name = names.next() else return false
    if not glob.matches_wildcard(wildcard, name) { return false }
  }

  true
}
