// Collects the links that a reader can click, and the refreshes that a browser would obey, leaving
// out those in code examples.
import html
import html/scan
import ./refresh

// A browser follows a refresh by itself. redirects.stet decides what that makes of its file.
pub type LinkKind = clickable | refresh | noscript_refresh

// `target` is the link's URL, with the escapes of the page's own format undone.
pub data Link { line: Size, target: Text, kind: LinkKind = :clickable }

// How things stood at a code example's start tag.
type Mark { link_count: Size, is_in_noscript: Bool }

// A code example's links are dropped at its end tag. So a tag that's never closed, because it was
// forgotten or is only mentioned, hides nothing. In Markdown, the same goes for a script or a
// textarea, unless it begins a block.
pub type Collector {
  is_markdown: Bool,
  pub links: List<Link> = [],
  is_in_noscript: Bool = false,
  open_code_tags: Map<Text, List<Mark>> = Map(),  // by name
}

pub fn Collector.for_markdown() -> Collector { Collector { is_markdown: true } }

// Reads a whole HTML page, or a piece of HTML from a Markdown one.
pub fn Collector.read_html(edit self, source: Str, first_line: Size) {
  var tokens = html.tokenizer(source), offset = 0, line = first_line, start = 0
  var unclosed = Set<Text>()  // the raw tags whose ends it's no use to search for again
  while tokens.next() is some(token) {
    end = offset + tokens.position
    match token {
      :start(tag) => {
        @open(tag, line)

        // With no end tag in this piece, the tokenizer would take all the rest for text.
        if start > 0
            and @is_raw(tag)
            and not tag.foreign
            and (unclosed.has(tag.name)
              or scan.raw_text_end(source, end, tag.name) == source.size) {
          unclosed.add(tag.name)
          tokens = html.tokenizer(source[end..])
          offset = end
        }
      }
      :end(name) => @close(name)
      :text(_) | :comment(_) => {}
    }

    line += source.bytes[start..end].count(byte => byte == '\n')
    start = end
  }
}

// In an HTML page, the tokenizer alone hides what's in these.
fn Collector.is_raw(self, tag: html.Tag) -> Bool {
  @is_markdown and tag.name is "script" | "textarea"
}

fn Collector.open(edit self, tag: html.Tag, line: Size) {
  match tag.name {
    "a" | "area" => @add(tag.get("href") else return, line)
    "frame" | "iframe" => @add(tag.get("src") else return, line)
    "meta" if tag.get("http-equiv")?.equals_no_case_ascii("refresh") == true => {
      content = tag.get("content") else return
      target = refresh.target_in(content) else return
      @add(target.trim(), line, if @is_in_noscript { :noscript_refresh } else { :refresh })
    }
    "noscript" => @is_in_noscript = true
    _ if (tag.name is "pre" | "code" | "samp" or @is_raw(tag)) and not tag.is_self_closing => {
      mark = Mark { link_count: @links.size, is_in_noscript: @is_in_noscript }
      @open_code_tags.get_or_insert(tag.name, []).push(mark)
    }
    else => {}
  }
}

// A browser takes a backslash for a slash. In Markdown's own links, it's escaped first.
fn Collector.add(edit self, url: Str, line: Size, kind: LinkKind = :clickable) {
  @links.push(Link { line, target: url.replace("\\", "/"), kind })
}

fn Collector.close(edit self, name: Str) {
  if name == "noscript" { @is_in_noscript = false }
  edit open = @open_code_tags.get(name) else return
  mark = open.pop() else return
  @links.truncate(mark.link_count)
  @is_in_noscript = mark.is_in_noscript
}

pub fn in_html(source: Str) -> List<Link> {
  var collector = Collector { is_markdown: false }
  collector.read_html(source, 1)
  collector.links
}
