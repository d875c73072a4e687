// How pages are read, and which of their links count.
import server/scenarios { run_command, write_file }
import ./helpers { expect_report, with_docs }

test "a page is read in UTF-16, or in the character set that it declares" with scenarios {
  var units: List<u16> = [0xfeff]
  units.extend_utf16("[Home](../index.md) [Menu](menu.html)")
  little_endian = units.flat_map(unit => copy unit.le_bytes()[..])
  big_endian = units.flat_map(unit => copy unit.be_bytes()[..])
  cut_short = little_endian + [0x20]
  menu = concat(["<meta charset=iso-8859-1><a href=caf", [0xe9], ".md>"])
  with_docs(() => {
    write_file("docs/guide/menu.html", menu)
    write_file("docs/guide/café.md", "")
    for page in [little_endian, big_endian, cut_short] {
      write_file("docs/guide/setup.md", page)
      result = run_command("docs")
      expect result.stdout.ends_with("3  guide/menu.html\n   4  guide/café.md\n")
      expect result.exit_code == 0
    }
  })
}

test "a byte in no known character set is kept as it is" with scenarios {
  with_docs(() => {
    write_file("docs/guide/setup.md", concat(["[Menu](caf", [0xe9], ".md)"]))
    expect run_command("docs").stdout.contains(`guide/setup.md:1: caf\xe9.md: there's no such`)
  })
}

test "a framed page is one click away" with scenarios {
  files: [(Str, [u8])] = [
    ("docs/index.html", `<frameset cols="*"><frame src="nav.html"></frameset>`),
    (
      "docs/nav.html",
      """
        <iframe src="demo.html"></iframe>
        <iframe src="gone.html"></iframe>
        <pre><iframe src="x.html"></iframe></pre>
        """,
    ),
    ("docs/demo.html", "<h1>Demo</h1>"),
    ("docs/x.html", "<h1>X</h1>"),
  ]
  expected = """
    4 pages, 1 stranded. The front page is index.html

    Links to add
      In index.html, link to x.html
        entry  x.html

    Broken links
      nav.html:2: gone.html: there's no such file or folder

    Clicks from the front page
       0  index.html
       1  nav.html
       2  demo.html
       -  x.html

    """
  expect_report(files, 1, expected)
}

test "an href's backslashes and escapes are undone, and a suggested link is escaped"
    with scenarios {
  files: [(Str, [u8])] = [
    (
      "docs/index.html",
      """
        <a href="sub\\a%20b.HTM?x=1&amp;y#top">A</a>
        <area href="c&amp;d.md">
        <a href="sub\\gone.html">Gone</a>
        """,
    ),
    ("docs/sub/a b.HTM", "<h1>A</h1>"),
    ("docs/c&d.md", "# C"),
    ("docs/C# (new).md", "# New"),
  ]
  expected = """
    4 pages, 1 stranded. The front page is index.html

    Links to add
      In index.html, link to C%23%20%28new%29.md
        entry  C# (new).md

    Broken links
      index.html:3: sub/gone.html: there's no such file or folder

    Clicks from the front page
       0  index.html
       1  c&d.md
       1  sub/a b.HTM
       -  C# (new).md

    """
  expect_report(files, 1, expected)
}

test "a folder stands for its first index name, and a link has to name its file exactly"
    with scenarios {
  files: [(Str, [u8])] = [
    (
      "docs/index.md",
      """
        [A](a)
        [B](b/)
        [C](c/)
        [D](d.md/)
        [D](D.md)
        [Zip](f.zip)
        """,
    ),
    ("docs/a/index.html", "<h1>A</h1>"),
    ("docs/a/index.md", "# A"),
    ("docs/a/README.md", "# A"),
    ("docs/b/readme.md", "# B"),
    ("docs/c/notes.txt", "Notes"),
    ("docs/d.md", "# D"),
    ("docs/f.zip", "[D](d.md)"),
  ]
  expected = """
    6 pages, 3 stranded. The front page is index.md

    Links to add
      In a/index.html, link to README.md
        entry  a/README.md
      In a/index.html, link to index.md
        entry  a/index.md
      In index.md, link to d.md
        entry  d.md

    Broken links
      index.md:3: c/: the folder has no index page
      index.md:4: d.md/: a file is used as a folder
      index.md:5: D.md: there's no such file or folder

    Clicks from the front page
       0  index.md
       1  a/index.html
       1  b/readme.md
       -  a/README.md
       -  a/index.md
       -  d.md

    """
  expect_report(files, 1, expected)
}

test "links in used references and in footnotes count, but not those in front matter or images"
    with scenarios {
  files: [(Str, [u8])] = [
    (
      "docs/index.md",
      """
        ---
        title: "[x](x.md)"
        ---
        See [the guide][G], [old] and a note[^1]. ![Logo](gone.png)

        [g]: guide.md
        [old]: gone.md
        [unused]: x.md

        [^1]: In [notes](notes.md).
        """,
    ),
    ("docs/guide.md", "# Guide"),
    ("docs/notes.md", "# Notes"),
    ("docs/x.md", "# X"),
  ]
  expected = """
    4 pages, 1 stranded. The front page is index.md

    Links to add
      In index.md, link to x.md
        entry  x.md

    Broken links
      index.md:7: gone.md: there's no such file or folder

    Clicks from the front page
       0  index.md
       1  guide.md
       1  notes.md
       -  x.md

    """
  expect_report(files, 1, expected)
}

test "each row of a table is read by itself" with scenarios {
  files: [(Str, [u8])] = [
    (
      "docs/index.md",
      """
        | Key | See |
        |-|-|
        | ` | [b](b.md) |
        | Ctrl+` | [Gone](gone.md) |
        | `a | [x](x.md)` | Pipe |

        Not a table: `a |
        [x](x.md) | b`
        """,
    ),
    ("docs/b.md", "# B"),
    ("docs/x.md", "# X"),
  ]
  expected = """
    3 pages, 1 stranded. The front page is index.md

    Links to add
      In index.md, link to x.md
        entry  x.md

    Broken links
      index.md:4: gone.md: there's no such file or folder

    Clicks from the front page
       0  index.md
       1  b.md
       -  x.md

    """
  expect_report(files, 1, expected)
}

test "neither === after a definition nor a backtick in an e-mail address hides a link"
    with scenarios {
  files: [(Str, [u8])] = [
    (
      "docs/index.md",
      """
        [r]: a.md
        ===
            [b](b.md)
        """,
    ),
    ("docs/b.md", "<a`b@c.de> [c](c.md) `x`"),
    ("docs/c.md", "# C"),
  ]
  expected = """
    3 pages, 0 stranded. The front page is index.md

    Clicks from the front page
       0  index.md
       1  b.md
       2  c.md

    """
  expect_report(files, 0, expected)
}

test "a script or a textarea in a paragraph hides links, if it has an end tag" with scenarios {
  files: [(Str, [u8])] = [
    (
      "docs/index.md",
      """
        Hi <script>f[i](x)</script> [a](a.md)

        Type <textarea>[x](x.md)</textarea> here.

        Use the <script> tag, as in [b](b.md).
        """,
    ),
    ("docs/a.md", "# A"),
    ("docs/b.md", "# B"),
    ("docs/x.md", "# X"),
  ]
  expected = """
    4 pages, 1 stranded. The front page is index.md

    Links to add
      In index.md, link to x.md
        entry  x.md

    Clicks from the front page
       0  index.md
       1  a.md
       1  b.md
       -  x.md

    """
  expect_report(files, 1, expected)
}
