// Collects the links that a reader can click, leaving out those in code examples.
import html

// `target` is the link's URL, with the escapes of the page's own format undone.
pub data Link { line: Size, target: Text }

pub type Collector { pub links: List<Link> = [], open_pre_tags: Size = 0, open_code_tags: Size = 0 }

pub fn Collector.new() -> Collector { Collector {} }

pub fn Collector.add(edit self, take link: Link) {
  if @open_pre_tags == 0 and @open_code_tags == 0 { @links.push(link) }
}

// Runs `scan`, and then closes the code tags that it left open. Prose often mentions a <code> that
// it never closes, which shouldn't hide the paragraphs after it.
pub fn Collector.within_paragraph(edit self, scan: fn(edit Collector)) {
  pre_tags = @open_pre_tags
  code_tags = @open_code_tags
  scan(edit self)
  @open_pre_tags = min(@open_pre_tags, pre_tags)
  @open_code_tags = min(@open_code_tags, code_tags)
}

// Reads a whole HTML page, or a piece of HTML from a Markdown one.
pub fn Collector.read_html(edit self, source: Str, first_line: Size) {
  var tokens = html.tokenizer(source), line = first_line, start = 0
  while tokens.next() is some(token) {
    match token {
      :start(tag) => @open(tag, line)
      :end(name) => @close(name)
      :text(_) | :comment(_) => {}
    }

    line += source.bytes[start..tokens.position].count(byte => byte == '\n')
    start = tokens.position
  }
}

fn Collector.open(edit self, tag: html.Tag, line: Size) {
  match tag.name {
    "a" | "area" => if tag.get("href") is some(target) { @add(Link { line, target }) }
    "pre" if not tag.is_self_closing => @open_pre_tags += 1
    "code" | "samp" if not tag.is_self_closing => @open_code_tags += 1
    else => {}
  }
}

fn Collector.close(edit self, name: Str) {
  match name {
    "pre" if @open_pre_tags > 0 => {
      @open_pre_tags -= 1
      @open_code_tags = 0  // A forgotten </code> shouldn't hide the rest of the page.
    }
    "code" | "samp" if @open_code_tags > 0 => @open_code_tags -= 1
    else => {}
  }
}

pub fn in_html(source: Str) -> List<Link> {
  var collector = Collector.new()
  collector.read_html(source, 1)
  collector.links
}
