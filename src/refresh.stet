// Reads the `content` of <meta http-equiv="refresh">, by the WHATWG's HTML standard.

const spaces = ascii_set(" \t\n\u{c}\r")
const delay_chars = ascii_set("0123456789.")
const separators = ascii_set(";,")

// Returns the URL after the delay, which is empty if there's none. Returns none if the content is
// malformed, so that a browser would pass over it.
pub fn target_in(content: Str) -> Str? {
  start = content.skip(0, spaces)
  end = content.skip(start, delay_chars)
  if end == start { return none }
  if content.get(end) is some(next) and not spaces.has(next) and not separators.has(next) {
    return none
  }

  var at = content.skip(end, spaces)
  if content.get(at) is some(next) and separators.has(next) { at = content.skip(at + 1, spaces) }
  unquoted(content[label_end(content, at) else at..])
}

// If `url=` begins here, returns where it and its spaces end.
fn label_end(content: Str, at: Size) -> Size? {
  if not (try content.bytes.slice(at, at + 3)).equals_no_case_ascii("url") { return none }
  equals = content.skip(at + 3, spaces)
  if content.get(equals) == '=' { content.skip(equals + 1, spaces) } else { none }
}

// A quote needn't be closed, and what comes after the closing one is dropped.
fn unquoted(url: Str) -> Str {
  if url.get(0) is some(quote) and quote is '"' | '\'' { url[1..].cut(quote).0 } else { url }
}
