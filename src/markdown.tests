import ./samples { pick }

fn targets(source: Str) -> Text { links_in(source).map(link => link.target).join(" ") }

test "each link has the line where its target is written" {
  source = "# [a](a.md)\n\n[c]: c.md\ntext `x\ny` [b](b.md)\n<a href=d.md>[C]\n\n<p>\n<a href=e>"
  expect links_in(source).map(link => "{link.line}:{link.target}").join(" ")
    == "1:a.md 5:b.md 6:d.md 3:c.md 9:e"
}

test "brackets nest, but links don't" {
  expect targets("[a [b] c](x) [d\ne](y)") == "x y"
  expect targets("[a [b](x) c](y)") == "x"
  expect targets(`\[a](x) [b\](y) \\[c](z)`) == "z"
}

test "an image isn't a link, but may be inside one" {
  expect targets("![a](x.png) [![b](y.png)](z) ![[c](w)](v.png)") == "z"
}

test "a reference counts only if it's both used and defined" {
  expect targets("[a][One] [two][] [three] [four][no]\n\n[one]: 1\n[two]: 2\n[three]: 3\n[four]: 4")
    == "1 2 3"
  expect targets("[a]: first\n[a]: second\n\n[a]") == "first"
  expect targets("[a]\n\n```\n[a]: x\n```") == ""
  expect targets("a[^1]\n\n[^1]: Ibid\n[^2]: [b](x)") == "x"
}

test "links in code spans don't count" {
  expect targets("`[a](x)` ``[b](y) ` [c](z)`` [`d`](w)") == "w"
  expect targets("`a\n[b](x)` [c`](y)`") == ""
  expect targets("a ` [b](x)\n\n` \\`[c](y)") == "x y"
  expect targets("\\`[a](x)\\` <b title='`'>[c](y)`") == "x y"
}

test "links in HTML code examples and comments don't count" {
  expect targets("a <code>[b](x)</code> <!-- [c](y) --> [d](z) <!-- [e](w)") == "z w"
  expect targets("<div><pre>\n\n[a](x)\n\n</pre></div>\n\n[b](y)") == "y"
  expect targets("The <code> tag\n\n[a](x)") == "x"
}

test "a link's text may mention a code tag" { expect targets("[The <code> element](x)") == "x" }

test "a code example that begins in a paragraph may have a blank line" {
  expect targets("<code>setup()\n\nhandlers[0](event)</code>") == ""
}

test "a comment in a block of HTML may have a blank line" {
  expect targets("<table>\n<!-- <tr>\n\n<tr><td><a href=old> -->\n</table>\n\n[a](x)") == "x"
}

test "what's in an autolink or in PHP's brackets isn't Markdown" {
  expect targets("<https://host/?q=`> [a](x) `b`") == "https://host/?q=` x"
  expect targets("Hello <?= $names[0](user) ?>") == ""
}

table Example | text: Str {
  fence       | "```\n[x](code)\n\n<a href=code>\n```"
  long_fence  | "~~~~\n~~~\n[x](code)\n~~~~"
  indented    | "text\n\n    [x](code)"
  span        | "`[x](code)`"
  double_span | "`` ` [x](code)\n[x](code) ``"
  pre         | "<pre>\n\n<a href=code>\n</pre>"
  code_tag    | "<code>[x](code)</code>"
}

table Nesting | first: Str | later: Str {
  quote       | "> "       | "> "
  bullet      | "- "       | "  "
  number      | "12.  "    | "     "
}

fn nested(body: Str, nestings: [Nesting]) -> Text {
  first = nestings.map(nesting => nesting.first).join("")
  later = nestings.map(nesting => nesting.later).join("")
  first + body.replace("\n", "\n{later}")
}

test "code is skipped and the links around it are found, however it's nested" (
  example: Example,
  nestings: List<Nesting>,
) {
  body = "[a](before)\n\n{example.text}\n\n[b](after)"
  expect targets(nested(body, nestings)) == "before after"
}

const pieces: List<Text> = [
  "[", "]", "(", ")", "![", "]:", "`", "```", "\\", "<", ">", "<a href=", "<!--", "-->", "<pre>",
  "\"", "&", "&amp;", "\n", "\r", "\t", " ", "    ", "- ", "1.", "#", "=", "---", "[^", "a", "é",
  "<?", "?>", "<!", "<ab:", "<a@b", "<p>", "<script>", "|", "\n|-\n",
]

test "no page makes the reader panic" (choices: List<u8>) {
  source = choices.map(choice => pick(pieces, choice)).join("")
  expect links_in(source).all(link => 1 <= link.line <= source.count("\n") + 1)
}

type CodeTag = pre | code | samp

table Wrapper | start: Str    | end: Str {
  nothing     | ""            | ""
  sentence    | "Run "        | " now."
  paragraph   | "<p>"         | "</p>"
  item        | "<ul><li>"    | "</ul>"
  cell        | "<table><td>" | "</td></table>"
}

type Part = link | example(CodeTag, has_blank_line: Bool) | unclosed(CodeTag)

test "a link counts unless it's between a code tag and that tag's own end" (
  parts: List<(Wrapper, Part)>,
) {
  var source = "", expected = List<Text>()
  for number, (wrapper, part) in parts {
    link = "<a href={number}>x</a>"
    body = match part {
      :link => link
      :example(tag, has_blank_line) =>
        "<{tag.name}>{link}{if has_blank_line { "\n\n" } else { "" }}{link}</{tag.name}>"
      :unclosed(tag) => "<{tag.name}>x"
    }

    source.add("{wrapper.start}{body}{wrapper.end}\n\n")
    if part is :link { expected.push("{number}") }
  }

  expect links.in_html(source).map(link => link.target) == expected
  expect links_in(source).map(link => link.target) == expected
}

// Markup whose contents a reader never sees as Markdown.
table Markup  | start: Str       | end: Str {
  comment     | "<!-- "          | " -->"
  instruction | "<?php "         | " ?>"
  cdata       | "<![CDATA["      | "]]>"
  declaration | "<!DOCTYPE "     | ">"
  autolink    | "<https://host/" | ">"
  attribute   | "<b title='"     | "'>"
}

const contents: List<Text> = ["[x](hidden)", "`", "``", "[", "](hidden)", "\\", "a"]

test "nothing in markup makes a link, or hides the ones around it" (
  pieces_of_markup: List<(Markup, List<u8>)>,
) {
  var source = "[`a`](before)", autolinks = ""
  for (markup, choices) in pieces_of_markup {
    inside = choices.map(choice => pick(contents, choice)).join("")
    source.add(" {markup.start}{inside}{markup.end}")
    if markup is :autolink { autolinks.add(" https://host/{inside}") }
  }

  expect targets("{source} [``b``](after) `c`") == "before{autolinks} after"
}

table Opening | text: Str {
  nothing     | ""
  block       | "<table>\n"
  same_line   | "<p align=center>"
  comment     | "<!-- a --> "
  quoted      | "<div title='<!--'>\n"
}

const commented_lines: List<Text> = [
  "",
  "[x](hidden)",
  "<a href=hidden>x</a>",
  "<tr>",
  "    code",
  "```",
  "- item",
  "<!--",
  "<pre>",
]

test "a comment in a block of HTML hides its own lines, and no others" (
  comments: List<(Opening, List<u8>)>,
  nestings: List<Nesting>,
) {
  var body = "", expected = List<Text>()
  for number, (opening, choices) in comments {
    lines = choices.map(choice => pick(commented_lines, choice)).join("\n")
    body.add("{opening.text}<!--\n{lines}\n<br> --> <a href=a{number}>\n\n[b](b{number})\n\n")
    expected.append(["a{number}", "b{number}"])
  }

  expect targets(nested(body, nestings)) == expected.join(" ")
}

// Each of these would change how the later rows are read, if they were all one paragraph.
const loose_ends: List<Text> = ["x", "`", "``", "x <!--", "x -->", "![", "](hidden)", `\|`, "` | `"]

table Edges | start: Str | end: Str {
  both      | "| "       | " |"
  left      | "|"        | ""
  neither   | "x "       | ""
}

table Alignment | mark: Str {
  plain         | "-"
  left          | ":--"
  right         | "---:"
  center        | ":-:"
}

test "a table has the links that its rows have by themselves, each at its own line" (
  rows: List<(Edges, u8, u8)>,
  alignment: Alignment,
  nestings: List<Nesting>,
) {
  var lines: List<Text> = ["Some `` text", "`[x](code)` | [a](2) \\| ``"]
  lines.push("|{alignment.mark} | {alignment.mark}")
  var expected: List<Link> = [Link { line: 2, target: "2" }]
  for (edges, before, after) in rows {
    line = lines.size + 1
    first = pick(loose_ends, before)
    last = pick(loose_ends, after)
    row = "{edges.start}{first} | [a]({line}) | {last}{edges.end}"
    lines.push(row)
    for link in links_in(row) { expected.push(Link { ..link, line }) }
  }

  expect links_in(nested(lines.join("\n"), nestings)) == expected
}

test "a definition isn't a heading's text" {
  expect targets("[r]: a.md\n===\n    [b](b.md)") == "b.md"
}

table Defining | text: Str {
  short        | "[r]: a"
  titled       | "[r]: <a> 'x\ny'"
  spread       | "[r\ns]:\na\n(x)"
}

// After definitions alone, each of these lines is prose unless it's a block of its own.
table Underline | text: Str | is_rule: Bool {
  equals        | "="       | false
  long_equals   | "   === " | false
  dash          | "-"       | false
  two_dashes    | "--"      | false
  three_dashes  | "---"     | true
}

test "a line only underlines prose, and an indented one is code only if no paragraph is open" (
  first: Defining,
  others: List<Defining>,
  has_prose: Bool,
  underline: Underline,
  nestings: List<Nesting>,
) {
  above = ([first] + others).map(one => "{one.text}\n").join("")
    + if has_prose { "x\n" } else { "" }
  is_closed = has_prose or underline.is_rule
  expect targets(
    nested("{above}{underline.text}\n    [a](indented)\n[d]: defined\n\n[d]", nestings)
  ) == if is_closed { "defined" } else { "indented" }
}

// All that CommonMark allows before the @, including what would begin a comment or the like.
const mailbox_pieces: List<Text> = ["a", "0", "`", "``", "?", "!", "!--", "#$%&'*+/=^_", "\{|}~.-"]

test "an e-mail autolink is one link, and hides none of the others" (
  mailboxes: List<(u8, List<u8>)>,
) {
  var source = "[`a`](before)", expected = "before"
  for (first, others) in mailboxes {
    name = ([first] + others).map(choice => pick(mailbox_pieces, choice))
    source.add(" <{name.join("")}@b-c.de> [b](between)")
    expected.add(" mailto:{name.join("")}@b-c.de between")
  }

  expect targets("{source} `c` ``d`` ?> -->") == expected
}

type RawTag = script | textarea

table Contents | text: Str {
  markdown     | "f[i](hidden)"
  html         | "<a href=hidden>"
  refresh      | "<meta http-equiv=refresh content='0; hidden'>"
  paragraphs   | "<a href=hidden>\n\nf[i](hidden)\n\n<a href=hidden> "
}

test "inside a paragraph or a tag, a script or a textarea hides just what's before its end tag" (
  parts: List<(Wrapper, RawTag, Contents?)>,
  nestings: List<Nesting>,
) {
  var source = "", expected = List<Text>()
  for number, (wrapper, tag, inside) in parts {
    rest = inside.map(one => "{one.text}</{tag.name.upper_ascii()}>") else ""
    source.add("{wrapper.start}x <{tag.name} id=x>{rest}<a href={number}>{wrapper.end}\n\n")
    expected.push("{number}")
  }

  expect targets(nested(source, nestings)) == expected.join(" ")
}

test "what's in a script isn't markup, and one that begins a block needs no end tag" {
  expect targets("<p><script>a<b; '<!--'</script><a href=x>") == "x"
  expect targets("<script>\n<a href=x>\n\n[y](y)") == ""
  expect links_in("<p><script>\n<textarea>\n<a href=x>") == [Link { line: 3, target: "x" }]
}
