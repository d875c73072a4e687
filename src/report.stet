// Writes a survey as text.
import system
import ./site { Site }
import ./suggestions { Suggestion }
import ./survey { Cluster, Survey }

pub fn render(site: Site, survey: Survey) -> Text {
  claim any at: Size {
    appears_at(result, section("Links to add", cluster_lines(site, survey)), at)
  }

  listed = listed_pages(site, survey)
  stranded = listed.count(page => survey.distances[page] is none)
  pages = listed.size.with_noun("page", "pages")
  var report =
    "{pages}, {stranded.with_commas()} stranded. The front page is {show(survey.front)}\n"
  spec start = report.size
  add_section(edit report, "Links to add", cluster_lines(site, survey))
  add_section(edit report, "Broken links", broken_lines(site, survey))
  add_section(edit report, "Not read", site.unread.map(item => "{show(item.path)}: {item.reason}"))
  add_section(edit report, "Clicks from the front page", distance_lines(site, survey, listed))
  prove appears_at(report, section("Links to add", cluster_lines(site, survey)), start)
  report
}

spec fn section(title: Str, lines: [Text]) -> [u8] {
  if lines.size == 0 { return [] }
  "\n{title}\n".bytes + lines.flat_map(line => "  {line}\n".bytes)
}

fn add_section(edit report: Text, title: Str, lines: [Text]) {
  claim report.bytes == (old report).bytes + section(title, lines)

  if lines.is_empty() { return }
  report.add("\n{title}\n")
  for line in lines { report.add("  {line}\n") }
}

fn cluster_lines(site: Site, survey: Survey) -> List<Text> {
  // The lines that aren't indented are the survey's links: each of them, in order, and no other.
  claim headings(result).size == survey.clusters.size
  claim every at, cluster in survey.clusters {
    headings(result)[at] == link_line(site, cluster.suggestion)
  }

  var lines = List<Text>()
  for done, cluster in survey.clusters {
    invariant headings(lines).size == done
    invariant every at in 0..done {
      headings(lines)[at] == link_line(site, survey.clusters[at].suggestion)
    }

    spec before = headings(lines)
    lines.push(link_line(site, cluster.suggestion))
    prove headings(lines) == before + [lines[lines.size - 1]]
    spec with_link = headings(lines)
    lines.append(detail_lines(site, cluster))
    prove headings(lines) == with_link
  }

  lines
}

fn detail_lines(site: Site, cluster: Cluster) -> List<Text> {
  claim every line in result { line.starts_with(" ") }

  var lines: List<Text> = ["  entry  {show(site.pages[cluster.suggestion.entry].path)}"]
  for page in cluster.members.after_entry { lines.push("  then   {show(site.pages[page].path)}") }
  for page in cluster.members.bypassing_entry {
    lines.push("  also   {show(site.pages[page].path)}, when the link is read at another address")
  }

  for address in cluster.warnings.addresses {
    lines.push("  The link won't work when read at {show(address)}")
  }

  if cluster.warnings.has_more {
    lines.push("  The link won't work at other addresses either")
  }

  lines
}

spec fn headings(lines: [Text]) -> [Text] { lines.filter(line => not line.starts_with(" ")) }

fn link_line(site: Site, link: Suggestion) -> Text {
  claim result.ends_with(" {link.target}")

  "In {show(site.pages[link.source].path)}, link to {link.target}"
}

fn broken_lines(site: Site, survey: Survey) -> List<Text> {
  var lines = List<Text>()
  for link in survey.broken_links {
    failure = link.failure
    path = site.pages[failure.page].path
    lines.push("{show(path)}:{failure.line}: {show(failure.target)}: {failure.fault.message}")

    // The address goes without saying if it's the page's own, and is reached as soon as the page
    // is.
    is_stranded = survey.distances[failure.page] is none
    if link.addresses is [only] and only.path == path and (only.is_today or is_stranded) {
      continue
    }

    for address in link.addresses {
      condition = if address.is_today { "" } else { ", once the links above are added" }
      lines.push("  when read at {show(address.path)}{condition}")
    }
  }

  lines
}

// The nearest pages come first, and the stranded ones last.
fn listed_pages(site: Site, survey: Survey) -> List<Size> {
  claim every page in 0..site.pages.size {
    result.count_of(page) == Int(not site.skipped.has(page))
  }

  var pages = List.filled_by(site.pages.size, page => Size(page))
  pages.retain(page => not site.skipped.has(page))
  pages.sort_by(page => (survey.distances[page] is none, survey.distances[page] else 0))
  pages
}

fn distance_lines(site: Site, survey: Survey, pages: [Size]) -> List<Text> {
  pages.map(page => {
    clicks = if survey.distances[page] is some(count) { "{count}" } else { "-" }
    "{clicks.pad_start(2)}  {show(site.pages[page].path)}"
  })
}

// Writes as \xNN each byte of a name that isn't UTF-8, or that could upset a terminal or the
// layout.
pub fn show(name: Str) -> Text {
  bytes = system.raw_name_bytes(name)
  var shown = "", at = 0
  while at < bytes.size {
    if bytes.decode_char(at) is some((char, size)) and is_plain(char) {
      shown.push_char(char)
      at += size
    } else {
      shown.add("\\x{Int(bytes[at]).hex(2)}")
      at += 1
    }
  }

  shown
}

fn is_plain(char: Char) -> Bool {
  char is not ('\\' | '\t' | '\n') and not char.is_unsafe_to_print()
}

expect show("café 1.md") == "café 1.md"
expect show("a\n\r\u{1b}\\\u{202e}") == `a\x0a\x0d\x1b\x5c\xe2\x80\xae`
expect show(system.decode_file_name([0xe9, 'a'])) == `\xe9a`
