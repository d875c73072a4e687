// Reads the parts of a Markdown link: its label, its destination and its title. Each function takes
// a paragraph and a position in it, and returns none if that part isn't there.
import html
import unicode
import ./markdown_html { spaces }

// Both limits are CommonMark's, and keep a page of unclosed brackets quick to read.
const max_label_chars = 999
const max_open_parentheses = 32

const punctuation = ascii_set_where(c => c is '!'..='/' | ':'..='@' | '['..='`' | '{'..='~')

// Something that was read, and the position after it.
pub data Found { text: Text, end: Size }

pub data Definition { label: Text, target: Text, end: Size }

// Reads `(destination "title")`, and returns the destination.
pub fn inline_target(text: Str, start: Size) -> Found? {
  if text.get(start) != '(' { return none }
  target = try destination(text, text.skip(start + 1, spaces))
  close = text.skip(title_end(text, target.end) else target.end, spaces)
  if text.get(close) == ')' { Found { text: target.text, end: close + 1 } } else { none }
}

// The definitions that a paragraph begins with.
pub type Definitions { paragraph: Str, at: Size = 0 }

pub fn definitions_in(paragraph: Str) -> Definitions { Definitions { paragraph } }

pub Definitions is Iterator {
  fn next(edit self) -> Definition? {
    found = try definition(@paragraph, @at)
    @at = found.end
    found
  }
}

// Reads the line `[label]: destination "title"`.
fn definition(text: Str, start: Size) -> Definition? {
  name = try label(text, start)
  if name.text.is_empty() or text.get(name.end) != ':' { return none }
  target_start = text.skip(name.end + 1, spaces)
  target = try destination(text, target_start)
  if target.end == target_start { return none }

  after_title = if title_end(text, target.end) is some(end) { next_line(text, end) } else { none }
  end = try (after_title else next_line(text, target.end))
  Definition { label: name.text, target: target.text, end }
}

// Returns where the next line starts, if the rest of this one is blank.
fn next_line(text: Str, from: Size) -> Size? {
  at = text.skip(from, " ")
  match text.get(at) {
    none => at
    some('\n') => at + 1
    some(_) => none
  }
}

// Reads `[label]`, and returns it in the form in which labels are compared.
pub fn label(text: Str, start: Size) -> Found? {
  if text.get(start) != '[' { return none }
  close = try find_unescaped(text, start + 1, '[', ']')
  name = text[start + 1..close]
  if name.char_count() > max_label_chars { return none }
  Found { text: unicode.fold_full(name.words().list().join(" ")), end: close + 1 }
}

fn destination(text: Str, start: Size) -> Found? {
  if text.get(start) == '<' {
    close = try find_unescaped(text, start + 1, '<', '>')
    inside = text[start + 1..close]
    return if inside.has('\n') { none } else { Found { text: unescape(inside), end: close + 1 } }
  }

  var at = start, open = 0
  while text.get(at) is some(byte) and byte > ' ' {
    if byte == ')' and open == 0 { break }
    if byte == ')' { open -= 1 }
    if byte == '(' { open += 1 }
    if open > max_open_parentheses { return none }
    at += if is_escape(text, at) { 2 } else { 1 }
  }

  if open == 0 { Found { text: unescape(text[start..at]), end: at } } else { none }
}

fn title_end(text: Str, after_destination: Size) -> Size? {
  start = text.skip(after_destination, spaces)
  open = try text.get(start)
  if start == after_destination or open is not ('"' | '\'' | '(') { return none }
  (try find_unescaped(text, start + 1, open, if open == '(' { ')' } else { open })) + 1
}

// Returns where `close` is, unless `open` comes before it.
fn find_unescaped(text: Str, from: Size, open: u8, close: u8) -> Size? {
  var at = from
  while text.get(at) is some(byte) {
    if byte == close { return at }
    if byte == open { break }
    at += if is_escape(text, at) { 2 } else { 1 }
  }

  none
}

pub fn is_escape(text: Str, at: Size) -> Bool {
  text[at] == '\\' and text.get(at + 1) is some(next) and punctuation.has(next)
}

fn unescape(text: Str) -> Text {
  var bytes = List<u8>(), at = 0
  while at < text.size {
    if is_escape(text, at) {
      bytes.push(text[at + 1])
      at += 2
    } else if character_reference(text.bytes[at..]) is some((meaning, size)) {
      bytes.extend(meaning)
      at += size
    } else {
      bytes.push(text[at])
      at += 1
    }
  }

  bytes.into_text() else panic("only ASCII was removed")
}

// Unlike HTML, Markdown needs the semicolon.
fn character_reference(input: [u8]) -> (Text, Int)? {
  if input[0] != '&' { return none }
  (meaning, size) = try html.parse_reference(input[1..], in_attribute: true)
  if input[size] == ';' { (meaning, size + 1) } else { none }
}
