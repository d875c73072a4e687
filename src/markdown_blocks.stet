// Splits Markdown into blocks as CommonMark does, with GitHub's tables, and drops the code blocks.
// Quotes and list items have to be tracked, since they decide whether an indented line is code.
import ./markdown_html { Ending }
import ./markdown_syntax
import ./markdown_tables

pub type Kind = paragraph | heading | row | html

// `text` has a line for each line of the source, without the markers of quotes and lists.
pub data Block { kind: Kind, line: Size, text: Text }

const code_indent = 4
const digits = ascii_set("0123456789")

// An item is a list item or a footnote. Its later lines are indented by `width`.
type Container = quote | item(width: Size)

// What the next line may continue.
type Leaf = nothing | paragraph | table | fence(marker: u8, size: Size) | html(Ending)

// A line whose tabs are expanded. The markers before `at` have been read, and `start` is the first
// thing after those that isn't a space.
type Line { number: Size, text: Text, at: Size = 0, start: Size = 0 }

type Splitter {
  blocks: List<Block> = [],
  containers: List<Container> = [],
  // which of those are quotes, so a blank line needn't visit them all
  quote_depths: List<Size> = [],
  leaf: Leaf = :nothing,
  is_item_empty: Bool = false,  // the previous line opened an item and put nothing in it
  is_in_comment: Bool = false,  // the previous line was HTML, and left a comment open
  last_comment_end: Size,       // the number of the page's last line that could end one, or 0
}

pub fn split(source: Str) -> List<Block> {
  lines = source.lines()
  last_comment_end = lines.find_last_where(line => line.contains("-->")).map(at => at + 1) else 0
  var splitter = Splitter { last_comment_end }
  for index in front_matter_size(lines)..lines.size {
    splitter.read(Line.new(index + 1, lines[index]))
  }

  splitter.blocks
}

// Returns how many lines the settings for a site generator take up at the top of the page.
fn front_matter_size(lines: [Str]) -> Size {
  [first, ..] = lines else return 0
  fence = first.trim_end()
  if fence is not ("---" | "+++") { return 0 }
  size = lines[1..].find_where(line => line.trim_end() == fence or line.trim_end() == "...")
    else return 0
  if fence == "+++" or is_yaml(lines[1..size + 1]) { size + 2 } else { 0 }
}

// `---` is also a rule, so what's after it has to have a setting, and no prose.
fn is_yaml(lines: [Str]) -> Bool {
  outermost = lines.filter(line => not is_comment_or_value(line))
  not outermost.is_empty()
    and outermost.all(line => line.contains(": ") or line.contains(":\t") or line.ends_with(":"))
}

fn is_comment_or_value(line: Str) -> Bool {
  line is "" | "-" or line.starts_with("- ") or line[0] is '#' | ' ' | '\t' | ']' | '}'
}

fn Splitter.read(edit self, take line: Line) {
  var depth = @continue_containers(edit line)
  @is_item_empty = false
  if depth == @containers.size and @continue_verbatim(line) { return }

  while @start_container(edit line, depth) is some(container) {
    @close(depth)
    if container is :quote { @quote_depths.push(depth) }
    @containers.push(container)
    @is_item_empty = line.is_blank() and container is :item(_)
    depth += 1
  }

  @read_leaf(line, depth)
}

// Reads the markers of the open containers, and returns how many of them the line continues.
fn Splitter.continue_containers(self, edit line: Line) -> Size {
  var quotes_read = 0
  for depth, container in @containers {
    // A blank line continues every item up to the next quote, except for one that's still empty.
    if line.is_blank() {
      if @quote_depths.get(quotes_read) is some(quote) { return quote }
      return if @is_item_empty { @containers.size - 1 } else { @containers.size }
    }

    match container {
      :quote => {
        if not line.read_quote_marker() { return depth }
        quotes_read += 1
      }
      :item(width) if line.indent() >= width => line.advance(width)
      :item(_) => return depth
    }
  }

  @containers.size
}

// Returns whether the line belongs to an open fence or HTML block.
fn Splitter.continue_verbatim(edit self, line: Line) -> Bool {
  match @leaf {
    :nothing | :paragraph | :table => return false
    :fence(marker, size) => {
      is_closed = line.indent() < code_indent and line.is_run_of(marker) and line.run_size() >= size
      if is_closed { @leaf = :nothing }
    }
    :html(ending) => {
      if @ends_html(line, copy ending) { @leaf = :nothing }
      @append(line)
    }
  }

  true
}

// A block of HTML doesn't end inside a comment, since a browser would hide what came next. But a
// comment that's never closed isn't allowed to hide the rest of the page.
fn Splitter.ends_html(edit self, line: Line, ending: Ending) -> Bool {
  @is_in_comment = ending is not :verbatim_end_tag
    and line.number < @last_comment_end
    and markdown_html.ends_in_comment(line.rest(), @is_in_comment)
  ending.is_in(line.rest()) and not @is_in_comment
}

fn Splitter.start_container(self, edit line: Line, depth: Size) -> Container? {
  if line.is_blank() or line.indent() >= code_indent { return none }
  if line.read_quote_marker() { return :quote }
  if footnote_marker_size(line.rest()) is some(size) {
    line.advance(line.indent() + size)
    line.advance(line.indent())
    return :item(code_indent)
  }

  marker = try list_marker(line.rest())
  if line.is_rule() { return none }
  after = line.rest()[marker.size..]
  spaces = after.skip(0, " ")
  is_empty = spaces == after.size
  if spaces == 0 and not is_empty { return none }

  // Otherwise a sentence that wraps before a number would turn into a list.
  may_interrupt = not is_empty and marker is "-" | "+" | "*" | "1." | "1)"
  if @is_in_paragraph(depth) and not may_interrupt { return none }

  width = line.indent() + marker.size + if is_empty or spaces > code_indent { 1 } else { spaces }
  line.advance(if is_empty { line.text.size - line.at } else { width })
  :item(width)
}

fn list_marker(rest: Str) -> Text? {
  if rest[0] is '-' | '+' | '*' { return rest[..1] }
  size = rest.skip(0, digits)
  if 1 <= size <= 9 and rest.get(size) is some('.' | ')') { rest[..size + 1] } else { none }
}

fn footnote_marker_size(rest: Str) -> Size? {
  if not rest.starts_with("[^") { return none }
  end = try rest.find(']')
  if rest.get(end + 1) == ':' { end + 2 } else { none }
}

// Reads what's left of a line after its containers' markers.
fn Splitter.read_leaf(edit self, line: Line, depth: Size) {
  if line.is_blank() {
    @close(depth)
  } else if line.indent() >= code_indent {
    if @leaf is :paragraph { @append(line) } else { @close(depth) }
  } else if not (@read_marked_leaf(line, depth) or @read_table_line(line, depth)) {
    @read_paragraph_line(line, depth)
  }
}

// Reads an underline, a rule, or the start of a fence, a heading or a block of HTML. Returns false
// if the line is none of those.
fn Splitter.read_marked_leaf(edit self, line: Line, depth: Size) -> Bool {
  if @is_underline(line, depth) or line.is_rule() {
    @close(depth)
  } else if line.opens_fence() {
    @close(depth)
    @leaf = :fence(line.rest()[0], line.run_size())
  } else if line.is_heading() {
    @begin(:heading, line, depth)
  } else {
    ending = markdown_html.block_ending(line.rest(), @leaf is :paragraph) else return false
    @begin(:html, line, depth)
    if not @ends_html(line, ending) { @leaf = :html(ending) }
  }

  true
}

// Whether the line makes a heading of the open paragraph, which needs more than definitions.
fn Splitter.is_underline(self, line: Line, depth: Size) -> Bool {
  @is_in_paragraph(depth) and (line.is_run_of('=') or line.is_run_of('-')) and @has_prose()
}

// Reads the row of dashes that begins a table, or a later row. Returns false if it's neither.
fn Splitter.read_table_line(edit self, line: Line, depth: Size) -> Bool {
  if depth != @containers.size { return false }
  match @leaf {
    :paragraph if line.is_run_of('-') => return false  // Dashes alone can only be an underline.
    :paragraph if markdown_tables.is_delimiter_row(line.rest(), @last_line()) =>
      @begin_table(line.number - 1)
    :table if markdown_tables.cell_count(line.rest()) > 0 =>
      @blocks.push(Block { kind: :row, line: line.number, text: line.rest() })
    else => return false
  }

  true
}

fn Splitter.read_paragraph_line(edit self, line: Line, depth: Size) {
  if @leaf is :paragraph {
    @append(line)  // A paragraph goes on even if its containers' markers are left out.
  } else {
    @begin(:paragraph, line, depth)
    @leaf = :paragraph
  }
}

fn Splitter.is_in_paragraph(self, depth: Size) -> Bool {
  @leaf is :paragraph and depth == @containers.size
}

// Ends the open leaf, and the containers after the first `depth`.
fn Splitter.close(edit self, depth: Size) {
  @containers.truncate(depth)
  @quote_depths.truncate(@quote_depths.partition_point(quote => quote < depth))
  @leaf = :nothing
  @is_in_comment = false
}

fn Splitter.begin(edit self, kind: Kind, line: Line, depth: Size) {
  @close(depth)
  @blocks.push(Block { kind, line: line.number, text: line.rest() })
}

fn Splitter.append(edit self, line: Line) { @blocks[@blocks.size - 1].text.add("\n{line.rest()}") }

fn Splitter.has_prose(self) -> Bool {
  text = @blocks[@blocks.size - 1].text[..]
  prose_start = markdown_syntax.definitions_in(text).last()?.end else 0
  prose_start < text.size
}

fn Splitter.last_line(self) -> Str {
  text = @blocks[@blocks.size - 1].text[..]
  text.cut_last('\n').1 else text
}

// The open paragraph's last line, which has this number, becomes a table's first row.
fn Splitter.begin_table(edit self, number: Size) {
  paragraph = @blocks.pop() else panic("a paragraph is open")
  (above, header) = paragraph.text.cut_last('\n')
  if header is not none { @blocks.push(Block { ..paragraph, text: above }) }
  @blocks.push(Block { kind: :row, line: number, text: header else above })
  @leaf = :table
}

fn Line.new(number: Size, source: Str) -> Line {
  var text = ""
  for index, piece in source.split('\t').list() {
    if index > 0 { text.add(" ".repeat(code_indent - text.size % code_indent)) }
    text.add(piece)
  }

  Line { number, start: text.skip(0, " "), text }
}

fn Line.rest(self) -> Str { @text[@start..] }
fn Line.indent(self) -> Size { @start - @at }
fn Line.is_blank(self) -> Bool { @start == @text.size }

fn Line.advance(edit self, columns: Size) {
  @at += columns
  if @at > @start { @start = @text.skip(@at, " ") }
}

fn Line.read_quote_marker(edit self) -> Bool {
  if @indent() >= code_indent or not @rest().starts_with(">") { return false }
  @advance(@indent() + if @rest().starts_with("> ") { 2 } else { 1 })
  true
}

// Returns how many times the first character is repeated.
fn Line.run_size(self) -> Size {
  rest = @rest().bytes
  rest.find_where(byte => byte != rest[0]) else rest.size
}

fn Line.is_run_of(self, marker: u8) -> Bool {
  @rest().get(0) == marker and @rest().bytes[@run_size()..].all(byte => byte == ' ')
}

fn Line.is_rule(self) -> Bool {
  rest = @rest().bytes

  // Testing the end first keeps a long line of nested list markers from being read once for each.
  rest[0] is '-' | '_' | '*'
    and rest.find_last_where(byte => byte != rest[0] and byte != ' ') is none
    and rest.count(byte => byte != ' ') >= 3
}

fn Line.opens_fence(self) -> Bool {
  @rest().starts_with("~~~") or (@rest().starts_with("```") and not @rest()[@run_size()..].has('`'))
}

fn Line.is_heading(self) -> Bool {
  @rest().starts_with("#") and @run_size() <= 6 and @rest().get(@run_size()) is none | some(' ')
}
