// Writes a survey as text.
import system
import ./site { Site }
import ./survey { Survey }

pub fn render(site: Site, survey: Survey) -> Text {
  stranded = survey.distances.count(clicks => clicks is none)
  pages = site.pages.size.with_noun("page", "pages")
  var report =
    "{pages}, {stranded.with_commas()} stranded. The front page is {show(survey.front)}\n"
  add_section(edit report, "Links to add", cluster_lines(site, survey))
  add_section(edit report, "Broken links", broken_lines(site, survey))
  add_section(edit report, "Not read", site.unread.map(item => "{show(item.path)}: {item.reason}"))
  add_section(edit report, "Clicks from the front page", distance_lines(site, survey))
  report
}

fn add_section(edit report: Text, title: Str, lines: [Text]) {
  if lines.is_empty() { return }
  report.add("\n{title}\n")
  for line in lines { report.add("  {line}\n") }
}

fn cluster_lines(site: Site, survey: Survey) -> List<Text> {
  var lines = List<Text>()
  for cluster in survey.clusters {
    suggestion = cluster.suggestion
    lines.push("In {show(site.pages[suggestion.source].path)}, link to {suggestion.target}")
    lines.push("  entry  {show(site.pages[suggestion.entry].path)}")
    for page in cluster.members.after_entry { lines.push("  then   {show(site.pages[page].path)}") }
    for page in cluster.members.bypassing_entry {
      lines.push("  also   {show(site.pages[page].path)}, when the link is read at another address")
    }

    for address in cluster.broken_at {
      lines.push("  The link won't work when read at {show(address)}")
    }
  }

  lines
}

fn broken_lines(site: Site, survey: Survey) -> List<Text> {
  var lines = List<Text>()
  for link in survey.broken_links {
    failure = link.failure
    path = site.pages[failure.page].path
    lines.push("{show(path)}:{failure.line}: {show(failure.target)}: {failure.fault.message}")

    // The address goes without saying if it's the page's own, and is reached as soon as the page
    // is.
    is_stranded = survey.distances[failure.page] is none
    if link.addresses is [only] and only.path == path and (only.is_today or is_stranded) {
      continue
    }

    for address in link.addresses {
      condition = if address.is_today { "" } else { ", once the links above are added" }
      lines.push("  when read at {show(address.path)}{condition}")
    }
  }

  lines
}

// The nearest pages come first, and the stranded ones last.
fn distance_lines(site: Site, survey: Survey) -> List<Text> {
  var pages = List.filled_by(site.pages.size, page => page)
  pages.sort_by(page => (survey.distances[page] is none, survey.distances[page] else 0))
  pages.map(page => {
    clicks = if survey.distances[page] is some(count) { "{count}" } else { "-" }
    "{clicks.pad_start(2)}  {show(site.pages[page].path)}"
  })
}

// Writes as \xNN each byte of a name that isn't UTF-8, or that could upset a terminal or the
// layout.
pub fn show(name: Str) -> Text {
  bytes = system.raw_name_bytes(name)
  var shown = "", at = 0
  while at < bytes.size {
    if bytes.decode_char(at) is some((char, size)) and is_plain(char) {
      shown.push_char(char)
      at += size
    } else {
      shown.add("\\x{Int(bytes[at]).hex(2)}")
      at += 1
    }
  }

  shown
}

fn is_plain(char: Char) -> Bool {
  char is not ('\\' | '\t' | '\n') and not char.is_unsafe_to_print()
}

expect show("café 1.md") == "café 1.md"
expect show("a\n\r\u{1b}\\\u{202e}") == `a\x0a\x0d\x1b\x5c\xe2\x80\xae`
expect show(system.decode_file_name([0xe9, 'a'])) == `\xe9a`
