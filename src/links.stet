// Collects the links that a reader can click, and the refreshes that a browser would obey, leaving
// out those in code examples.
import html
import html/scan
import ./refresh

// A browser follows a refresh by itself. redirects.stet decides what that makes of its file.
pub type LinkKind = clickable | refresh | noscript_refresh

// `target` is the link's URL, with the escapes of the page's own format undone.
pub data Link { line: Size, target: Text, kind: LinkKind = :clickable }

// How things stood at the start tag of an element that hides its links. Its end tag restores that.
type Checkpoint { link_count: Size, is_in_noscript: Bool }

// A hiding element's links are only dropped at its end tag. So a tag that's never closed, because
// it was forgotten or is only mentioned, hides nothing.
pub type Collector {
  is_markdown: Bool,
  pub links: List<Link> = [],
  is_in_noscript: Bool = false,
  open_hiding_tags: Map<Text, List<Checkpoint>> = Map(),  // by name
}

pub fn Collector.for_markdown() -> Collector { Collector { is_markdown: true } }

// Some HTML that has been read as far as `at`, which is on that line of its page.
type Piece {
  source: Str,
  at: Size = 0,
  line: Size,
  never_closed: Set<Text> = Set(),  // the tags whose ends it's no use to search for again
}

fn Piece.move_to(edit self, position: Size) {
  @line += @source.bytes[@at..position].count(byte => byte == '\n')
  @at = position
}

fn Piece.lacks_end_tag(edit self, name: Str, from: Size) -> Bool {
  if @never_closed.has(name) { return true }
  if scan.raw_text_end(@source, from, name) < @source.size { return false }
  @never_closed.add(name)
  true
}

// Reads a whole HTML page, or a piece of HTML from a Markdown one.
pub fn Collector.read_html(edit self, source: Str, first_line: Size) {
  var piece = Piece { source, line: first_line }
  while piece.at < source.size { @read_with_one_tokenizer(edit piece) }
}

// Reads the rest of the piece, but stops after a raw tag that has no end tag in it. The tokenizer
// would take all that follows for that element's text, so a new one has to go on from there.
fn Collector.read_with_one_tokenizer(edit self, edit piece: Piece) {
  start = piece.at
  var tokens = html.tokenizer(piece.source[start..])
  while tokens.next() is some(token) {
    end = start + tokens.position
    match token {
      :start(tag) => {
        @open(tag, piece.line)

        // By CommonMark, a raw tag that begins a block of HTML does hide the rest of that block.
        begins_block = piece.at == 0
        if @is_raw(tag)
            and not (begins_block or tag.foreign)
            and piece.lacks_end_tag(tag.name, end) {
          piece.move_to(end)
          return
        }
      }
      :end(name) => @close(name)
      :text(_) | :comment(_) => {}
    }

    piece.move_to(end)
  }

  piece.at = piece.source.size
}

// Whether it's a script or a textarea in Markdown, where its end tag may be in a later piece. In an
// HTML page, the tokenizer alone hides what's in these.
fn Collector.is_raw(self, tag: html.Tag) -> Bool {
  @is_markdown and tag.name is "script" | "textarea"
}

// Whether the tag begins a code example, or another element whose links a reader can't click.
fn Collector.hides_links(self, tag: html.Tag) -> Bool {
  (tag.name is "pre" | "code" | "samp" or @is_raw(tag)) and not tag.is_self_closing
}

fn Collector.open(edit self, tag: html.Tag, line: Size) {
  match tag.name {
    "a" | "area" => @add(tag.get("href") else return, line)
    "frame" | "iframe" => @add(tag.get("src") else return, line)
    "meta" if tag.get("http-equiv")?.equals_no_case_ascii("refresh") == true => {
      content = tag.get("content") else return
      target = refresh.target_in(content) else return
      @add(target.trim(), line, if @is_in_noscript { :noscript_refresh } else { :refresh })
    }
    "noscript" => @is_in_noscript = true
    _ if @hides_links(tag) => {
      checkpoint = Checkpoint { link_count: @links.size, is_in_noscript: @is_in_noscript }
      @open_hiding_tags.get_or_insert(tag.name, []).push(checkpoint)
    }
    else => {}
  }
}

// A browser takes a backslash for a slash. In Markdown's own links, it's escaped first.
fn Collector.add(edit self, url: Str, line: Size, kind: LinkKind = :clickable) {
  @links.push(Link { line, target: url.replace("\\", "/"), kind })
}

fn Collector.close(edit self, name: Str) {
  if name == "noscript" { @is_in_noscript = false }
  edit open = @open_hiding_tags.get(name) else return
  checkpoint = open.pop() else return
  @links.truncate(checkpoint.link_count)
  @is_in_noscript = checkpoint.is_in_noscript
}

pub fn in_html(source: Str) -> List<Link> {
  var collector = Collector { is_markdown: false }
  collector.read_html(source, 1)
  collector.links
}
