// What --skip leaves out, and what it doesn't.
import server/scenarios { CommandResult, run_command }
import ../main
import ./helpers { expect_report, with_docs }

test "skipped pages aren't counted, listed or checked, and a pattern may match nothing"
    with scenarios {
  files: [(Str, [u8])] = [
    ("docs/index.md", "[Link](guide.md)"),
    ("docs/guide.md", "# Page"),
    ("docs/drafts/a.md", "[Link](gone.md)\n[Link](old/b.md)"),
    ("docs/drafts/old/b.md", "# Page"),
    ("docs/node_modules/x/README.md", "[Link](docs/api.md)"),
  ]
  expected = """
    2 pages, 0 stranded. The front page is index.md

    Clicks from the front page
       0  index.md
       1  guide.md

    """
  expect_report(files, 0, expected, "--skip drafts --skip node_modules/ --skip _build")
}

test "--skip matches whole names, from the top of the folder" with scenarios {
  files: [(Str, [u8])] = [
    ("docs/index.md", "# Page"),
    ("docs/drafts/a.md", "# Page"),
    ("docs/drafts.md", "# Page"),
    ("docs/drafts-old/a.md", "# Page"),
    ("docs/guide/drafts/a.md", "# Page"),
  ]
  expected = """
    4 pages, 3 stranded. The front page is index.md

    Links to add
      In index.md, link to drafts-old/a.md
        entry  drafts-old/a.md
      In index.md, link to drafts.md
        entry  drafts.md
      In index.md, link to guide/drafts/a.md
        entry  guide/drafts/a.md

    Clicks from the front page
       0  index.md
       -  drafts-old/a.md
       -  drafts.md
       -  guide/drafts/a.md

    """
  expect_report(files, 1, expected, "--skip drafts")
}

test "a star in --skip stays within one name" with scenarios {
  files: [(Str, [u8])] = [
    ("docs/index.html", `<a href="api/fs.html">Link</a>`),
    ("docs/api/fs.html", "<h1>Page</h1>"),
    ("docs/api/fs.md", "# Page"),
    ("docs/api/.net.md", "# Page"),
    ("docs/api/os.MD", "# Page"),
    ("docs/api/v1/fs.md", "# Page"),
    ("docs/api/tmp/a.html", "<h1>Page</h1>"),
    ("docs/.cache/tmp2/a.md", "# Page"),
    ("docs/tmp.md", "# Page"),
  ]
  expected = """
    5 pages, 3 stranded. The front page is index.html

    Links to add
      In index.html, link to api/os.MD
        entry  api/os.MD
      In index.html, link to api/v1/fs.md
        entry  api/v1/fs.md
      In index.html, link to tmp.md
        entry  tmp.md

    Clicks from the front page
       0  index.html
       1  api/fs.html
       -  api/os.MD
       -  api/v1/fs.md
       -  tmp.md

    """
  expect_report(files, 1, expected, "--skip 'api/*.md' --skip '*/tmp*'")
}

test "with --site, a page is skipped by its path, and not by its published name" with scenarios {
  files: [(Str, [u8])] = [
    ("docs/index.md", "[Link](/docs/faq.html)\n[Link](search)"),
    ("docs/faq.md", "# Page"),
    ("docs/search.md", "[Link](/docs/gone)"),
    ("docs/404.md", "# Page"),
  ]
  expected = """
    2 pages, 0 stranded. The front page is index.md

    Clicks from the front page
       0  index.md
       1  faq.md

    """
  expect_report(files, 0, expected, "--site /docs/ --skip 404.md --skip faq.html --skip search.md")
}

test "a reachable skipped page's links are followed, but a stranded one's reach nothing"
    with scenarios {
  files: [(Str, [u8])] = [
    ("docs/index.md", "[Draft](drafts/a.md)"),
    ("docs/drafts/a.md", "[B](../b.md) [Gone](gone.md)"),
    ("docs/drafts/z.md", "[C](../c.md)"),
    ("docs/b.md", "# B"),
    ("docs/c.md", "# C"),
  ]
  expected = """
    3 pages, 1 stranded. The front page is index.md

    Links to add
      In index.md, link to c.md
        entry  c.md

    Clicks from the front page
       0  index.md
       2  b.md
       -  c.md

    """
  expect_report(files, 1, expected, "--skip drafts")
}

test "a link to a skipped page isn't broken, but one to a missing file beside it is"
    with scenarios {
  files: [(Str, [u8])] = [
    ("docs/index.md", "[Link](src/main.md)\n[Link](src/)\n[Link](src/gone.md)"),
    ("docs/src/index.md", "# Page"),
    ("docs/src/main.md", "[Link](nope.md)"),
    ("docs/a.md", "[Link](src/lib.md)\n[Link](b.md)"),
    ("docs/b.md", "# Page"),
    ("docs/src/lib.md", "# Page"),
  ]
  expected = """
    3 pages, 2 stranded. The front page is index.md

    Links to add
      In index.md, link to a.md
        entry  a.md
        then   b.md

    Broken links
      index.md:3: src/gone.md: there's no such file or folder

    Clicks from the front page
       0  index.md
       -  a.md
       -  b.md

    """
  expect_report(files, 1, expected, "--skip src")
}

test "a skipped index is passed over for a suggested link" with scenarios {
  files: [(Str, [u8])] = [
    ("docs/index.md", "[Link](guide/)"),
    ("docs/guide/index.md", "[Link](api/)"),
    ("docs/guide/api/index.md", "# Page"),
    ("docs/guide/api/tips.md", "# Page"),
  ]
  expected = """
    3 pages, 1 stranded. The front page is index.md

    Links to add
      In guide/index.md, link to api/tips.md
        entry  guide/api/tips.md

    Clicks from the front page
       0  index.md
       1  guide/index.md
       -  guide/api/tips.md

    """
  expect_report(files, 1, expected, "--skip guide/api/index.md")
}

test "a skipped page is no front page" with scenarios {
  files: [(Str, [u8])] = [("docs/index.md", "# Page"), ("docs/a.html", "<h1>Page</h1>")]
  stderr = "stranded: no front page: it's skipped. Choose one with --front\n"
  scenarios.run(main.main, autostart: false, files: files, () => {
    for options in ["--skip '*.md'", "--front a.html --skip a.html"] {
      expect run_command("docs {options}") == CommandResult { exit_code: 2, stderr }
    }
  })
}

test "a pattern that isn't a plain relative path is a wrong option" with scenarios {
  with_docs(() => {
    for pattern in ["../drafts", "''", "/drafts", "./drafts", "a//b"] {
      result = run_command("docs --skip guide --skip {pattern}")
      expect result.exit_code == 2 and result.stdout == ""
      expect result.stderr.contains("--skip takes a path")
    }
  })
}
