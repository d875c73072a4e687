// Tells a file's format from its name, decodes its bytes, and hands them to that format's reader.
import system
import extra/mime
import ./links { Link }
import ./markdown
import ./tree { File }

pub table Format | content_type: Str {
  markdown       | "text/markdown"
  html           | "text/html"
}

// Returns none unless it has a page's name.
pub fn format_of(file: File) -> Format? {
  (_, extension) = file.name.cut_last('.')
  match (try extension).lower_ascii() {
    "md" | "markdown" => :markdown
    "html" | "htm" => :html
    else => none
  }
}

pub fn links_in(bytes: [u8], format: Format) -> List<Link> {
  text = decode(bytes, format).replace("\r\n", "\n").replace("\r", "\n")
  source = text.trim_prefix("\u{feff}")
  match format {
    :markdown => markdown.links_in(source)
    :html => links.in_html(source)
  }
}

// If a page isn't UTF-8 and doesn't say what it is, its stray bytes are escaped as they are in file
// names, so that a link still matches its file.
fn decode(bytes: [u8], format: Format) -> Text {
  if bytes.utf8() is not none { return system.decode_file_name(bytes) }

  mime.decode_web_page_strict(bytes, format.content_type) catch e {
    match e {
      mime.DecodeError(:no_charset) => system.decode_file_name(bytes)
      else => mime.decode_web_page_lossy(bytes, format.content_type)
    }
  }
}
