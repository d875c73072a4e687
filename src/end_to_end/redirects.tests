// Which files are redirects, and how they're followed.
import server/scenarios { CommandResult, run_command, write_file }
import ../main
import ../samples { redirect }
import ./helpers { expect_report, with_docs }

test "a redirect takes no click, and its other links don't count" with scenarios {
  files: [(Str, [u8])] = [
    ("docs/index.md", "[Old](old/a.html)"),
    (
      "docs/old/a.html",
      """
        <META HTTP-EQUIV="Refresh" CONTENT="5;URL='../mid/b.md#top'">
        <a href="../tips.md">Tips</a> <a href="gone.md">Gone</a>
        """,
    ),
    ("docs/mid/b.md", `<meta http-equiv="refresh" content="0; c.md">`),
    ("docs/mid/c.md", "# C"),
    ("docs/tips.md", "# Tips"),
    ("docs/hints.html", redirect("tips.md")),
  ]
  expected = """
    3 pages, 1 stranded. The front page is index.md

    Links to add
      In index.md, link to tips.md
        entry  tips.md

    Clicks from the front page
       0  index.md
       1  mid/c.md
       -  tips.md

    """
  expect_report(files, 1, expected)
}

test "a link is broken or ignored if its redirect's target is" with scenarios {
  files: [(Str, [u8])] = [
    ("docs/index.md", "[A](a.html)\n[B](b.html)\n[D](d.html)\n[E](e.html)"),
    ("docs/a.html", redirect("gone.html")),
    ("docs/b.html", redirect("c.html")),
    ("docs/c.html", redirect("b.html")),
    ("docs/d.html", redirect("/elsewhere/")),
    ("docs/e.html", redirect("notes.txt")),
    ("docs/notes.txt", "Notes"),
    ("docs/f.html", redirect("gone.html")),
  ]
  expected = """
    1 page, 0 stranded. The front page is index.md

    Broken links
      index.md:1: a.html: its redirect leads nowhere
      index.md:2: b.html: its redirect leads nowhere

    Clicks from the front page
       0  index.md

    """
  expect_report(files, 1, expected)
}

test "twenty redirects in a row are followed, and no more" with scenarios {
  expected = """
    2 pages, 0 stranded. The front page is index.md

    Broken links
      index.md:2: r0.html: its redirect leads nowhere

    Clicks from the front page
       0  index.md
       1  end.md

    """
  scenarios.run(main.main, autostart: false, () => {
    write_file("docs/index.md", "[Twenty](r1.html)\n[One more](r0.html)")
    write_file("docs/end.md", "# End")
    for number in 0..20 {
      write_file("docs/r{number}.html", redirect("r{number + 1}.html"))
    }

    write_file("docs/r20.html", redirect("end.md"))
    expect run_command("docs") == CommandResult { exit_code: 1, stdout: expected }
  })
}

test "a redirect can be its folder's index, but gets no suggested link" with scenarios {
  files: [(Str, [u8])] = [
    ("docs/index.html", redirect("v2/")),
    ("docs/notes.md", "# Notes"),
    ("docs/v2/index.md", "[API](api/)"),
    ("docs/v2/api/index.html", redirect("ref.md")),
    ("docs/v2/api/ref.md", "# Reference"),
    ("docs/v2/api/extra.md", "[Moved](moved.html)"),
    ("docs/v2/api/moved.html", redirect("deep.md")),
    ("docs/v2/api/deep.md", "# Deep"),
  ]
  expected = """
    5 pages, 3 stranded. The front page is v2/index.md

    Links to add
      In v2/index.md, link to api/extra.md
        entry  v2/api/extra.md
        then   v2/api/deep.md
      In v2/index.md, link to ../notes.md
        entry  notes.md

    Clicks from the front page
       0  v2/index.md
       1  v2/api/ref.md
       -  notes.md
       -  v2/api/deep.md
       -  v2/api/extra.md

    """
  expect_report(files, 1, expected)
}

test "the survey starts where the front page redirects to" with scenarios {
  files: [(Str, [u8])] = [
    ("docs/index.html", redirect("v2/")),
    ("docs/v2/index.html", `<a href="setup.html">Setup</a>`),
    ("docs/v2/setup.html", "<h1>Setup</h1>"),
    ("docs/v2/install.html", redirect("setup.html")),
  ]
  expected = """
    2 pages, 0 stranded. The front page is v2/index.html

    Clicks from the front page
       0  v2/index.html
       1  v2/setup.html

    """
  expect_report(files, 0, expected)
}

test "a redirect that ends at no page is no front page" with scenarios {
  with_docs(() => {
    write_file("docs/back.html", redirect("start.html"))
    for target in ["gone.md", "back.html", "logo.png", "https://host/"] {
      write_file("docs/start.html", redirect(target))
      result = run_command("docs --front start.html")
      expect result.exit_code == 2 and result.stdout == ""
      expect result.stderr.starts_with("stranded: no front page: ")
    }
  })
}

test "a refresh that's hidden, or stays on its page, makes no redirect" with scenarios {
  files: [(Str, [u8])] = [
    (
      "docs/index.md",
      "[Status](status.html)\n\n```html\n{redirect("x.md")}\n```\n\n<!-- {redirect("x.md")} -->",
    ),
    ("docs/status.html", `<meta http-equiv="refresh" content="300"><a href="log.html">Log</a>`),
    ("docs/log.html", "{redirect("#end")}\n<pre>{redirect("x.md")}</pre>"),
    ("docs/x.md", "# X"),
  ]
  expected = """
    4 pages, 1 stranded. The front page is index.md

    Links to add
      In index.md, link to x.md
        entry  x.md

    Clicks from the front page
       0  index.md
       1  status.html
       2  log.html
       -  x.md

    """
  expect_report(files, 1, expected)
}

test "a page that reloads itself by its own name is no redirect" with scenarios {
  files: [(Str, [u8])] = [
    ("docs/index.html", `<a href="status.html">Status</a>`),
    (
      "docs/status.html",
      """
        <meta http-equiv="refresh" content="60; url=status.html">
        <a href="log.html">Log</a>
        """,
    ),
    ("docs/log.html", "<h1>Log</h1>"),
  ]
  expected = """
    3 pages, 0 stranded. The front page is index.html

    Clicks from the front page
       0  index.html
       1  status.html
       2  log.html

    """
  expect_report(files, 0, expected)
}

test "a page that reloads itself by another path is no redirect, but a circle of two is broken"
    with scenarios {
  files: [(Str, [u8])] = [
    (
      "docs/index.html",
      """
        <meta http-equiv="refresh" content="300; url=./?again=1">
        <a href="a.html">A</a>
        """,
    ),
    ("docs/a.html", `<meta http-equiv="refresh" content="0; url=b.html">`),
    ("docs/b.html", `<meta http-equiv="refresh" content="0; url=a.html">`),
    (
      "docs/ci/live.html",
      """
        <meta http-equiv="refresh" content="5; url=../ci/live.html#end">
        <a href="runs.md">Runs</a>
        <a href="gone.md">Gone</a>
        """,
    ),
    ("docs/ci/runs.md", "# Runs"),
  ]
  expected = """
    3 pages, 2 stranded. The front page is index.html

    Links to add
      In index.html, link to ci/live.html
        entry  ci/live.html
        then   ci/runs.md

    Broken links
      ci/live.html:3: gone.md: there's no such file or folder
      index.html:2: a.html: its redirect leads nowhere

    Clicks from the front page
       0  index.html
       -  ci/live.html
       -  ci/runs.md

    """
  expect_report(files, 1, expected)
}

test "a refresh in noscript is one of its page's links" with scenarios {
  files: [(Str, [u8])] = [
    (
      "docs/index.html",
      """
        <noscript><meta http-equiv="refresh" content="0; url=plain.html"></noscript>
        <a href="app.html">App</a>
        """,
    ),
    ("docs/plain.html", "<h1>Plain</h1>"),
    (
      "docs/app.html",
      """
        <noscript><meta http-equiv="refresh" content="0; url=gone.html"></noscript>
        <a href="https://example.org/">Us</a>
        """,
    ),
  ]
  expected = """
    3 pages, 0 stranded. The front page is index.html

    Broken links
      app.html:1: gone.html: there's no such file or folder

    Clicks from the front page
       0  index.html
       1  app.html
       1  plain.html

    """
  expect_report(files, 1, expected)
}

test "a stub whose only link is its refresh's target is still a redirect" with scenarios {
  files: [(Str, [u8])] = [
    (
      "docs/index.html",
      """
        <noscript><meta http-equiv="refresh" content="1; url=v2/"></noscript>
        <script>location.replace("v2/")</script>
        Redirecting to <a href="v2/">v2</a>
        """,
    ),
    ("docs/v2/index.html", `<a href="old.html">Old</a>`),
    (
      "docs/v2/old.html",
      """
        <noscript>Please wait</noscript>
        <meta http-equiv="refresh" content="0; url=new.html">
        <a href="gone.html">Gone</a>
        """,
    ),
    (
      "docs/v2/new.html",
      """
        <noscript><meta http-equiv="refresh" content="0; url=plain.html"></noscript>
        <a href="/docs/v2/tips.html">Tips</a>
        """,
    ),
    ("docs/v2/plain.html", "<h1>Plain</h1>"),
    ("docs/v2/tips.md", "# Tips"),
  ]
  expected = """
    4 pages, 0 stranded. The front page is v2/index.html

    Clicks from the front page
       0  v2/index.html
       1  v2/new.html
       2  v2/plain.html
       2  v2/tips.md

    """
  expect_report(files, 0, expected, "--site /docs/")
}

test "a redirect's target is judged by the rules of --site too" with scenarios {
  files: [(Str, [u8])] = [
    ("docs/index.html", redirect("/docs/v2/")),
    (
      "docs/v2/index.md",
      """
        [Link](old)
        [Link](dead.html)
        [Link](away.html)
        """,
    ),
    ("docs/v2/old.html", redirect("/docs/v2/setup")),
    ("docs/v2/dead.html", redirect("/docs/gone")),
    ("docs/v2/away.html", redirect("/blog/")),
    ("docs/v2/setup.md", "# Page"),
    (
      "docs/v2/notes/b.md",
      """
        [Link](/docs/v2/notes/a)
        [Link](/docs/v2/nope)
        """,
    ),
    ("docs/v2/notes/a.md", "# Page"),
  ]
  expected = """
    4 pages, 2 stranded. The front page is v2/index.md

    Links to add
      In v2/index.md, link to notes/b.md
        entry  v2/notes/b.md
        then   v2/notes/a.md

    Broken links
      v2/index.md:2: dead.html: its redirect leads nowhere
      v2/notes/b.md:2: /docs/v2/nope: there's no such file or folder

    Clicks from the front page
       0  v2/index.md
       1  v2/setup.md
       -  v2/notes/a.md
       -  v2/notes/b.md

    """
  expect_report(files, 1, expected, "--site /docs")
}
