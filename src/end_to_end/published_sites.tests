// What --site changes. Its effect on redirects and on --skip is tested with those.
import file_details
import server/scenarios { run_command, write_file }
import ./helpers { expect_report, with_docs }

test "with --site, a link from the root is followed if it lies in the site's path" with scenarios {
  files: [(Str, [u8])] = [
    (
      "docs/index.md",
      """
        [Link](/docs/guide/)
        [Link](/blog/tips.md)
        [Link](/docs-old/tips.md)
        [Link](/docs/gone.md#top)
        [Link](/tips.md)
        [Link](https://example.org/docs/tips.md)
        `[Link](/docs/tips.md)`
        """,
    ),
    (
      "docs/guide/index.md",
      """
        [Link](/docs)
        [Link](/blog/../docs/api%20v2.md?x=1)
        """,
    ),
    ("docs/api v2.md", "# Page"),
    ("docs/tips.md", "# Page"),
  ]
  expected = """
    4 pages, 1 stranded. The front page is index.md

    Links to add
      In index.md, link to tips.md
        entry  tips.md

    Broken links
      index.md:4: /docs/gone.md#top: there's no such file or folder

    Clicks from the front page
       0  index.md
       1  guide/index.md
       2  api v2.md
       -  tips.md

    """
  expect_report(files, 1, expected, "--site /docs/")
}

test "with --site, a link to the site's own host is followed if it lies in the site's path"
    with scenarios {
  files: [(Str, [u8])] = [
    (
      "docs/index.html",
      """
        <a href="https://example.org/docs/a.html">Link</a>
        <a href="HTTP://Example.ORG/docs/b.html">Link</a>
        <a href="//example.org/docs/c.html">Link</a>
        <a href="https://www.example.org/docs/e.html">Link</a>
        <a href="https://example.org:8080/docs/e.html">Link</a>
        <a href="https://example.org/e.html">Link</a>
        <a href="https://example.org/docs/gone.html">Link</a>
        """,
    ),
    ("docs/a.html", `<iframe src="/docs/d.html"></iframe>`),
    ("docs/b.html", "<h1>Page</h1>"),
    ("docs/c.html", "<h1>Page</h1>"),
    ("docs/d.html", "<h1>Page</h1>"),
    ("docs/e.html", "<h1>Page</h1>"),
  ]
  expected = """
    6 pages, 1 stranded. The front page is index.html

    Links to add
      In index.html, link to e.html
        entry  e.html

    Broken links
      index.html:7: https://example.org/docs/gone.html: there's no such file or folder

    Clicks from the front page
       0  index.html
       1  a.html
       1  b.html
       1  c.html
       2  d.html
       -  e.html

    """
  expect_report(files, 1, expected, "--site https://example.org/docs")
}

test "an autolink into the site counts, but not a bare URL, or a link in samp or a script"
    with scenarios {
  files: [(Str, [u8])] = [
    (
      "docs/index.md",
      """
        <https://example.org/docs/a> https://example.org/docs/x.md

        <script>

        [X](x.md)
        """,
    ),
    (
      "docs/a.html",
      """
        <noscript><meta http-equiv="refresh" content="60; url=a.html"></noscript>
        <meta http-equiv="refresh" content="0; url=x.md">
        <a href="b.md">B</a>
        """,
    ),
    ("docs/b.md", "It prints <samp>[X](x.md)</samp>. Use <code> as in [C](c.md)."),
    ("docs/c.md", "# C"),
    ("docs/x.md", "# X"),
  ]
  expected = """
    5 pages, 1 stranded. The front page is index.md

    Links to add
      In index.md, link to x.md
        entry  x.md

    Clicks from the front page
       0  index.md
       1  a.html
       2  b.md
       3  c.md
       -  x.md

    """
  expect_report(files, 1, expected, "--site https://example.org/docs/")
}

test "a broken link from the root is listed once, with no addresses" with scenarios {
  with_docs(() => {
    write_file("docs/index.md", "[Guide](guide/) [Latest](/latest/)")
    write_file("docs/guide/setup.md", "[Gone](/gone.md)")
    file_details.make_symlink("guide", "docs/latest")
    expect run_command("docs --site /").stdout
      .contains("Broken links\n  guide/setup.md:1: /gone.md: there's no such file or folder\n\n")
  })
}

test "with --site, a page is found by the name that it's published under" with scenarios {
  files: [(Str, [u8])] = [
    (
      "docs/index.md",
      """
        [Link](install.html)
        [Link](faq)
        [Link](/news/)
        [Link](v1.2)
        [Link](both)
        [Link](real.html)
        [Link](book/index.html)
        [Link](gone.html)
        [Link](faq/more.md)
        """,
    ),
    ("docs/install.md", "# Page"),
    ("docs/faq.markdown", "# Page"),
    ("docs/news.md", "[Link](more.md)"),
    ("docs/more.md", "# Page"),
    ("docs/v1.2.md", "# Page"),
    ("docs/both.html", "<h1>Page</h1>"),
    ("docs/both.md", "# Page"),
    ("docs/real.html", "<h1>Page</h1>"),
    ("docs/real.md", "# Page"),
    ("docs/book/README.md", "# Page"),
  ]
  expected = """
    11 pages, 2 stranded. The front page is index.md

    Links to add
      In index.md, link to both.md
        entry  both.md
      In index.md, link to real.md
        entry  real.md

    Broken links
      index.md:8: gone.html: there's no such file or folder
      index.md:9: faq/more.md: there's no such file or folder

    Clicks from the front page
       0  index.md
       1  book/README.md
       1  both.html
       1  faq.markdown
       1  install.md
       1  news.md
       1  real.html
       1  v1.2.md
       2  more.md
       -  both.md
       -  real.md

    """
  expect_report(files, 1, expected, "--site /")
}

test "a page stands in for the folder of its name, unless that has an index" with scenarios {
  files: [(Str, [u8])] = [
    (
      "docs/_index.md",
      """
        [Link](guide/)
        [Link](api)
        [Link](img/)
        """,
    ),
    ("docs/guide.md", "[Link](guide/intro)"),
    ("docs/guide/intro.md", "[Link](./)"),
    ("docs/api/_index.md", "# Page"),
    ("docs/api.md", "# Page"),
    ("docs/api/extra.md", "# Page"),
    ("docs/img/logo.txt", "Logo"),
  ]
  expected = """
    6 pages, 2 stranded. The front page is _index.md

    Links to add
      In _index.md, link to api.md
        entry  api.md
      In api/_index.md, link to extra.md
        entry  api/extra.md

    Broken links
      _index.md:3: img/: the folder has no index page

    Clicks from the front page
       0  _index.md
       1  api/_index.md
       1  guide.md
       2  guide/intro.md
       -  api.md
       -  api/extra.md

    """
  expect_report(files, 1, expected, "--site /")
}

test "--front takes a published name, and so does a link that climbs out and back" with scenarios {
  files: [(Str, [u8])] = [
    (
      "docs/start.md",
      """
        [Link](../manual/a.md)
        [Link](../blog/)
        [Link](../../../../en/manual/b.html)
        [Link](../manual/gone.md)
        [Link](../../fr/manual/c.md)
        [Link](../docs/c.md)
        """,
    ),
    ("docs/a.md", "# Page"),
    ("docs/b.md", "# Page"),
    ("docs/c.md", "# Page"),
  ]
  expected = """
    4 pages, 1 stranded. The front page is start.md

    Links to add
      In start.md, link to c.md
        entry  c.md

    Broken links
      start.md:4: ../manual/gone.md: there's no such file or folder

    Clicks from the front page
       0  start.md
       1  a.md
       1  b.md
       -  c.md

    """
  expect_report(files, 1, expected, "--site /en/manual/ --front start")
}

test "without --site, no link is followed from the root, from outside or by a published name"
    with scenarios {
  files: [(Str, [u8])] = [
    (
      "docs/index.md",
      """
        [Link](/docs/a.md)
        [Link](b.html)
        [Link](../docs/a.md)
        [Link](d/)
        """,
    ),
    ("docs/a.md", "# Page"),
    ("docs/b.md", "# Page"),
    ("docs/d/_index.md", "# Page"),
  ]
  expected = """
    4 pages, 3 stranded. The front page is index.md

    Links to add
      In index.md, link to a.md
        entry  a.md
      In index.md, link to b.md
        entry  b.md
      In index.md, link to d/_index.md
        entry  d/_index.md

    Broken links
      index.md:2: b.html: there's no such file or folder
      index.md:3: ../docs/a.md: it climbs out of the documentation folder
      index.md:4: d/: the folder has no index page

    Clicks from the front page
       0  index.md
       -  a.md
       -  b.md
       -  d/_index.md

    """
  expect_report(files, 1, expected)
}

test "a wrong --site gets exit code 2" with scenarios {
  with_docs(() => {
    for address in ["docs/", "''", "'/docs/?a'"] {
      result = run_command("docs --site {address}")
      expect result.exit_code == 2 and result.stdout == ""
      expect result.stderr.contains("--site takes a path")
    }
  })
}
