// Recognizes the HTML that CommonMark allows in a Markdown page.
import html
import ./route { scheme_chars }

const name_chars = ascii_set_where(c => c is 'a'..='z' | 'A'..='Z' | '0'..='9' | '-')

const attribute_chars =
  ascii_set_where(c => c is 'a'..='z' | 'A'..='Z' | '0'..='9' | '-' | '_' | '.' | ':')

const end_of_value = ascii_set(" \n\"'=<>`")
const end_of_url = ascii_set_where(c => c <= ' ' or c is '<' | '>')
const not_in_mailbox = ascii_set(`"(),:;<>@[\]`)
const mailbox_chars = ascii_set_where(c => c is '!'..='~' and not not_in_mailbox.has(c))
const max_domain_label = 63  // This limit is CommonMark's.
pub const spaces = ascii_set(" \n")

const verbatim_tags: List<Text> = ["pre", "script", "style", "textarea"]

const block_tags: Set<Text> = Set.of(
  """
    address article aside base basefont blockquote body caption center col colgroup dd details
    dialog dir div dl dt fieldset figcaption figure footer form frame frameset h1 h2 h3 h4 h5 h6
    head header hr html iframe legend li link main menu menuitem nav noframes ol optgroup option p
    param search section summary table tbody td tfoot th thead title tr track ul
    """.words()
    .map(word => copy word)
)

// What ends a block of HTML.
pub type Ending = blank_line | verbatim_end_tag | marker(Text)

pub fn Ending.is_in(self, line: Str) -> Bool {
  match self {
    :blank_line => line.is_empty()
    :verbatim_end_tag => verbatim_tags.any(name => line.lower_ascii().contains("</{name}>"))
    :marker(marker) => line.contains(marker)
  }
}

// If the line begins a block of HTML, returns what ends that block.
pub fn block_ending(line: Str, is_in_paragraph: Bool) -> Ending? {
  rest = try line.strip_prefix("<")
  if end_marker(line) is some(marker) { return :marker(marker) }

  tag = rest.trim_prefix("/")
  name = tag[..tag.skip(0, name_chars)].lower_ascii()
  is_whole_name = tag.get(name.size) is none | some(' ' | '>' | '/')
  if is_whole_name and verbatim_tags.has(name) and tag.size == rest.size {
    return :verbatim_end_tag
  }

  if is_whole_name and block_tags.has(name) { return :blank_line }
  if not is_in_paragraph and tag_size(line) == line.trim_end().size { :blank_line } else { none }
}

// If the text begins a comment, or markup that's as hidden as one, returns what ends that.
pub fn end_marker(text: Str) -> Text? {
  if text.starts_with("<!--") { return "-->" }
  if text.starts_with("<?") { return "?>" }
  if text.starts_with("<![CDATA[") { return "]]>" }
  if text.starts_with("<!") and text.get(2)?.is_letter() == true { ">" } else { none }
}

// Whether a comment is open at the end of this line of HTML.
pub fn ends_in_comment(line: Str, starts_in_comment: Bool) -> Bool {
  if not starts_in_comment and not line.contains("<!--") { return false }

  // The space at the end is a token of its own, unless a comment takes it in.
  source = if starts_in_comment { "<!-- {line} " } else { "{line} " }
  html.tokens(source).last() is some(:comment(_))
}

// If the text begins with an autolink of either kind, returns its target and its size.
pub fn autolink(text: Str) -> (Text, Size)? {
  if url_autolink_size(text) is some(size) { return (text[1..size - 1], size) }
  size = try email_autolink_size(text)
  ("mailto:{text[1..size - 1]}", size)
}

// If the text begins with an autolink such as <https://host/>, returns its size.
fn url_autolink_size(text: Str) -> Size? {
  colon = text.skip(1, scheme_chars)
  if text.get(colon) != ':' or not (3 <= colon <= 33 and text[1].is_letter()) { return none }
  end = colon + (try text.bytes[colon..].find_in(end_of_url))
  if text[end] == '>' { end + 1 } else { none }
}

// The same, for one such as <name@host>.
fn email_autolink_size(text: Str) -> Size? {
  var at = text.skip(1, mailbox_chars)
  if at == 1 or text.get(at) != '@' { return none }
  loop {
    start = at + 1
    at = text.skip(start, name_chars)
    if not (1 <= at - start <= max_domain_label) or text[start] == '-' or text[at - 1] == '-' {
      return none
    }

    if text.get(at) == '>' { return at + 1 }
    if text.get(at) != '.' { return none }
  }
}

// If the text begins with a whole start or end tag, returns its size.
pub fn tag_size(text: Str) -> Size? {
  name_start = if text.starts_with("</") { 2 } else { 1 }
  if not (try text.get(name_start)).is_letter() { return none }

  var at = text.skip(name_start, name_chars)
  loop {
    next = text.skip(at, spaces)
    if text[next..].starts_with(">") { return next + 1 }
    if text[next..].starts_with("/>") { return next + 2 }
    if next == at { return none }
    at = try attribute_end(text, next)
  }
}

fn attribute_end(text: Str, start: Size) -> Size? {
  name_end = text.skip(start, attribute_chars)
  if name_end == start { return none }
  equals = text.skip(name_end, spaces)
  if text.get(equals) != '=' { return name_end }

  value = text.skip(equals + 1, spaces)
  first = try text.get(value)
  if first is '"' | '\'' { return value + (try text.bytes[value + 1..].find(first)) + 2 }
  size = try text[value..].find_in(end_of_value)
  if size > 0 { value + size } else { none }
}

expect tag_size(`<a href="a>b" hidden id=c>d`) == 26
expect tag_size("</code\n>") == 8
expect tag_size("<a [b](c)>") is none
expect tag_size("<3>") is none
expect url_autolink_size("<ab:é>c") == 7
expect url_autolink_size(each("<a:b>", "<ab:c d>", "<ab:c", "<1a:b>", "<")) is none
expect email_autolink_size("<a@b>c") == 5

expect email_autolink_size(
  each("<@b>", "<a@>", "<a@b.>", "<a@-b>", "<a@b->", "<a@b_c>", "<a@b", "<a b@c>", "<")
) is none
