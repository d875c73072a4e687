// Finds the links in a Markdown page.
import ./links { Collector, Link }
import ./markdown_blocks { Block }
import ./markdown_html
import ./markdown_syntax { Found }

const special_chars = ascii_set("\\`<![]")

// A link by reference has the line of its definition, since that's where its target is written.
pub fn links_in(source: Str) -> List<Link> {
  var blocks = markdown_blocks.split(source), definitions = Map<Text, Link>()
  for edit block in blocks {
    if block.kind is :paragraph { take_definitions(edit block, edit definitions) }
  }

  var collector = Collector.for_markdown()
  for block in blocks {
    match block.kind {
      :html => collector.read_html(block.text, block.line)
      :paragraph | :heading | :row => read_prose(block, definitions, edit collector)
    }
  }

  collector.links
}

// Moves the definitions from the start of a paragraph into `definitions`, where the first one wins.
fn take_definitions(edit block: Block, edit definitions: Map<Text, Link>) {
  var at = 0
  for found in markdown_syntax.definitions_in(block.text) {
    _ = definitions.get_or_insert(found.label, Link { line: block.line, target: found.target })
    block.line += block.text[at..found.end].count("\n")
    at = found.end
  }

  if at > 0 { block.text = copy block.text[at..] }
}

// A `[` or `![` that hasn't been closed, and how many links had been found before it.
type Bracket { at: Size, is_image: Bool, links_before: Size }

type Prose {
  text: Str,
  at: Size = 0,
  line: Size,
  brackets: List<Bracket> = [],
  last_link_start: Size = 0,
  // These say where it's no use to search, so that unclosed code and comments are quick to read.
  last_backticks: Map<Size, Size>,
  last_markers: Map<Text, Size?> = Map(),
}

fn read_prose(block: Block, definitions: Map<Text, Link>, edit collector: Collector) {
  text = block.text[..]
  var prose = Prose { text, line: block.line, last_backticks: last_backtick_runs(text) }
  while text.bytes[prose.at..].find_in(special_chars) is some(offset) {
    prose.move_to(prose.at + offset)
    end = prose.read_special(definitions, edit collector)
    prose.move_to(end)
  }
}

fn Prose.move_to(edit self, position: Size) {
  @line += @text.bytes[@at..position].count(byte => byte == '\n')
  @at = position
}

// Reads what begins at a special character, and returns where it ends.
fn Prose.read_special(edit self, definitions: Map<Text, Link>, edit collector: Collector) -> Size {
  match @text[@at] {
    '`' => @code_span_end()
    '<' => @read_autolink(edit collector) else @hidden_end() else @read_tag(edit collector)
    '[' => @open_bracket(@at, collector, is_image: false)
    '!' if @text.get(@at + 1) == '[' => @open_bracket(@at + 1, collector, is_image: true)
    ']' => @close_bracket(definitions, edit collector) else (@at + 1)
    '\\' if markdown_syntax.is_escape(@text, @at) => @at + 2
    else => @at + 1
  }
}

// Returns where the next run of backticks starts and ends.
fn next_backticks(text: Str, from: Size) -> (Size, Size)? {
  start = from + (try text.bytes[from..].find('`'))
  (start, text.skip(start, "`"))
}

// Returns where the last run of each size starts.
fn last_backtick_runs(text: Str) -> Map<Size, Size> {
  var last = Map<Size, Size>(), at = 0
  while next_backticks(text, at) is some((start, end)) {
    last[end - start] = start
    at = end
  }

  last
}

// A span ends at a run of the same size. If there's none, the backticks are only text.
fn Prose.code_span_end(self) -> Size {
  var at = @text.skip(@at, "`")
  size = at - @at
  if not (@last_backticks.get(size) is some(last) and last > at) { return at }

  loop {
    (start, end) = next_backticks(@text, at) else panic("a run of this size comes later")
    if end - start == size { return end }
    at = end
  }
}

// If a comment or the like begins here, and is closed, returns where it ends.
fn Prose.hidden_end(edit self) -> Size? {
  text = @text
  marker = try markdown_html.end_marker(text[@at..])
  last = try @last_markers.get_or_insert_by(marker, () => text.bytes.find_last_bytes(marker))
  from = @at + 2
  if last < from { return none }
  from + (text.bytes[from..].find_bytes(marker) else panic("it ends later")) + marker.size
}

fn Prose.read_autolink(self, edit collector: Collector) -> Size? {
  (target, size) = try markdown_html.autolink(@text[@at..])
  collector.links.push(Link { line: @line, target })
  @at + size
}

fn Prose.read_tag(self, edit collector: Collector) -> Size {
  rest = @text[@at..]
  size = markdown_html.tag_size(rest) else return @at + 1
  collector.read_html(rest[..size], @line)
  @at + size
}

fn Prose.open_bracket(edit self, at: Size, collector: Collector, is_image: Bool) -> Size {
  @brackets.push(Bracket { at, is_image, links_before: collector.links.size })
  at + 1
}

// If this `]` completes a link or an image, returns where that ends.
fn Prose.close_bracket(
  edit self,
  definitions: Map<Text, Link>,
  edit collector: Collector,
) -> Size? {
  open = try @brackets.pop()
  holds_link = open.at < @last_link_start
  if holds_link and not open.is_image { return none }

  (link, end) = try (@inline_link() else @reference(open, definitions))
  if open.is_image {
    collector.links.truncate(open.links_before)  // An image's description can't be clicked.
  } else {
    collector.links.push(link)
    @last_link_start = open.at
  }

  end
}

fn Prose.inline_link(self) -> (Link, Size)? {
  target = try markdown_syntax.inline_target(@text, @at + 1)
  (Link { line: @line, target: target.text }, target.end)
}

// Reads `[text][label]`, `[label][]` or `[label]`.
fn Prose.reference(self, open: Bracket, definitions: Map<Text, Link>) -> (Link, Size)? {
  if definitions.is_empty() { return none }
  second = markdown_syntax.label(@text, @at + 1) else Found { text: "", end: @at + 1 }
  if not second.text.is_empty() { return (try definitions.get(second.text), second.end) }

  first = try markdown_syntax.label(@text, open.at)
  (try definitions.get(first.text), second.end)
}
