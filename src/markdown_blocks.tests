import ./samples { pick }

// Shows the blocks that are kept, with | between them.
fn kept(source: Str) -> Text { split(source).map(block => block.text).join("|") }

expect split("# a\r\n\r\nb\r\nc\n<div>\nd") == [
  Block { kind: :heading, line: 1, text: "# a" },
  Block { kind: :paragraph, line: 3, text: "b\nc" },
  Block { kind: :html, line: 5, text: "<div>\nd" },
]

test "fenced code is dropped" {
  expect kept("a\n```md\nx\n\nx\n```\nb") == "a|b"
  expect kept("~~~\n```\nx\n~~~~  \nb") == "b"
  expect kept("````\n```\nx\n```\n````\nb") == "b"
  expect kept("```\n``` x\n    ```\nx") == ""
  expect kept("```a```\nb") == "```a```\nb"
}

test "a fence in a list or a quote ends with it" {
  expect kept("1. a\n\n    ```\n    x\n\n    ```\n\n    b") == "a|b"
  expect kept("- ```\n  x\nb") == "b"
  expect kept("> ```\n> x\n\nb") == "b"
  expect kept("> - ~~~\n>   x\n>   ~~~\n>   b") == "b"
}

test "indented code is dropped" {
  expect kept("a\n\n    x\n\tx\nb") == "a|b"
  expect kept("# a\n    x\nb\n===\n    x\n* * *\n    x") == "# a|b"
  expect kept("- a\n\n      x\n-     x\n>     x") == "a"
  expect kept("-\n\n    x") == ""
  expect kept("a\n2. b\n\n    x") == "a\n2. b"
}

test "an indented line that continues a paragraph, a list item or a footnote is kept" {
  expect kept("a\n    b") == "a\nb"
  expect kept("- a\n    - b\n\t\t- c\n\n    d") == "a|b|c|d"
  expect kept("10. a\nb\n\n    c") == "a\nb|c"
  expect kept("> a\n    b") == "a\nb"
  expect kept("[^1]: a\n\n    b") == "a|b"
}

test "a block of HTML runs to its own kind of end" {
  expect kept("<pre>\n\n```\n</PRE>\na") == "<pre>\n\n```\n</PRE>|a"
  expect kept("<!--\n\n-->\na") == "<!--\n\n-->|a"
  expect kept("<details>\n\n    x\n\na") == "<details>\n|a"
  expect kept("<?x\n\n?>\n    x\n<!A\n\n>\n    x") == "<?x\n\n?>|<!A\n\n>"
  expect kept("<![CDATA[>\n\n]]>\na") == "<![CDATA[>\n\n]]>|a"
  expect kept("<br/>\n    a\n\n    x") == "<br/>\na\n"
  expect kept("a\n<b>\nc") == "a\n<b>\nc"
}

test "only a comment that's open, and is closed later, keeps a block of HTML going" {
  expect kept("<p><!--\n\na\n-->\n\nb") == "<p><!--\n\na\n-->\n|b"
  expect kept("<p><!--\n\na") == "<p><!--\n|a"
  expect kept("<p title='<!--'>\n\na -->") == "<p title='<!--'>\n|a -->"
  expect kept("<script>\n'<!--'\n</script>\na -->") == "<script>\n'<!--'\n</script>|a -->"
  expect kept("> <p><!--\n<p>\n\na -->") == "<p><!--|<p>\n|a -->"
}

test "a table needs a row of dashes, with as many cells as the line above" {
  expect kept("a\nb | c\n|:-|-:|\nd\ne") == "a|b | c|d|e"
  expect kept("| a \\| b |\n:-:\nc") == "| a \\| b ||c"
  for row in ["|-|", "-|-|-", "-||", "|:|-|", "|- -|-|", "|-|x|", "|"] {
    expect kept("a | b\n{row}\nc") == "a | b\n{row}\nc"
  }

  expect kept("a | b\n    -|-\nc") == "a | b\n-|-\nc"
  expect kept("> a | b\n-|-\nc") == "a | b\n-|-\nc"
}

test "a table ends at a blank line, at any other block, or with its container" {
  expect kept("a\n|-|\n{each("", "***", "    x", "~~~\nx\n~~~")}\nb\nc") == "a|b\nc"
  expect kept("a\n|-|\n|\nb") == "a||\nb"
  expect kept("a\n|-|\n2. b\nc") == "a|b\nc"
  expect kept("> a\n> |-|\nb\nc") == "a|b\nc"
  expect kept("a\n|-|\nb\n===\nc") == "a|b|===|c"
}

test "front matter is dropped, but a rule at the top isn't taken for it" {
  expect kept("---\ntitle: x\n---\na") == "a"
  expect kept("---\nnote: a") == "note: a"
  expect kept("---\na\n\n---\nb") == "a|b"
}

test "front matter may begin with a comment or a blank line, or be TOML" {
  expect kept("---\n# Copyright\n\nexample: f[0](x)\n---\na") == "a"
  expect kept("+++\nexample = 'f[0](x)'\n+++\na") == "a"
}

test "prose between two rules isn't front matter, even if it has a colon" {
  expect kept("---\nUp: [a](x)\n\nSome prose.\n\n---\nb") == "Up: [a](x)|Some prose.|b"
}

const yaml_lines: List<Text> = [
  "", "# note", "title: [a](x)", "tags:", "- a", "-", "  nested: b", "\tc", "tags: [", "]", "}",
  "url:\thttp://host",
]

const prose_lines: List<Text> = ["Some prose.", "[a](x)", "http://host/", "-1 is less", "<p>"]

test "the top of a page is dropped just when it has a setting, and no prose" (
  before: List<u8>,
  after: List<u8>,
  prose: u8?,
) {
  var lines = (before + after).map(choice => pick(yaml_lines, choice))
  lines.insert(before.size, "key: value")
  if prose is some(choice) { lines.insert(after.size, pick(prose_lines, choice)) }

  top = "---\n{lines.join("\n")}\n---"

  // Front matter has to be on the very first line.
  expect kept("{top}\n\nbody") == if prose is none { "body" } else { kept("\n{top}\n\nbody") }
}
