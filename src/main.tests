// These tests run the real main on a simulated machine, for its exit codes and the report as a
// whole. Those in end_to_end/ do the same for one subject each.
import file_details
import server/scenarios { CommandResult, main_host, run_command, start_command, write_file }
import ./end_to_end/helpers { expect_report, with_docs }

test "a tree with nothing to mend gets its distances, and exit code 0" with scenarios {
  expected = """
    3 pages, 0 stranded. The front page is index.md

    Clicks from the front page
       0  index.md
       1  guide/index.html
       2  guide/setup.md

    """
  with_docs(() => {
    expect run_command("docs") == CommandResult { stdout: expected }
  })
}

test "findings are listed, with exit code 1" with scenarios {
  expected = """
    5 pages, 2 stranded. The front page is index.md

    Links to add
      In index.md, link to notes.md
        entry  notes.md
        then   draft.md

    Broken links
      draft.md:2: gone.md: there's no such file or folder
      guide/setup.md:1: ../index.md: it climbs out of the documentation folder
        when read at setup.md

    Clicks from the front page
       0  index.md
       1  guide/index.html
       1  guide/setup.md
       -  draft.md
       -  notes.md

    """
  with_docs(() => {
    write_file("docs/index.md", "[Guide](guide/) [Setup](setup.md)")
    write_file("docs/notes.md", "[Draft](draft.md)")
    write_file("docs/draft.md", "# Draft\n[Gone](gone.md)")
    file_details.make_symlink("guide/setup.md", "docs/setup.md")
    expect run_command("docs") == CommandResult { exit_code: 1, stdout: expected }
  })
}

test "a page that the link reaches without its entry is set apart" with scenarios {
  expected = """
    Links to add
      In index.md, link to a.md
        entry  a.md
        then   b.md
        also   x/a.md, when the link is read at another address

    """
  with_docs(() => {
    write_file("docs/index.md", "[Guide](guide/) [Mirror](x/)")
    write_file("docs/a.md", "[Next](b.md)")
    write_file("docs/b.md", "")
    write_file("docs/x/a.md", "")
    file_details.make_symlink("../index.md", "docs/x/index.md")
    expect run_command("docs").stdout.contains(expected)
  })
}

test "what can't be read is reported, even if nothing else is wrong" with scenarios {
  with_docs(() => {
    write_file("docs/locked/a.md", "")
    main_host().edit_disk(disk => disk.denied = ["docs/locked"])
    result = run_command("docs")
    expect result.exit_code == 1
    expect result.stdout.contains("index.md\n\nNot read\n  locked: access is denied\n\nClicks")

    write_file("docs/index.md", "[Guide](guide/) [Locked](locked/a.md)")
    expect run_command("docs").stdout
      .contains("index.md:1: locked/a.md: it leads to a page or a folder that can't be read\n")
  })
}

test "a page's own address is named if only a suggestion leads there" with scenarios {
  expected = """
    Broken links
      x/a.md:1: logo.png: there's no such file or folder
        when read at x/a.md, once the links above are added

    """
  with_docs(() => {
    write_file("docs/index.md", "[Guide](guide/) [Alias](a.md)")
    write_file("docs/x/a.md", "[Logo](logo.png)")
    write_file("docs/notes.md", "[Original](x/a.md)")
    file_details.make_symlink("x/a.md", "docs/a.md")
    expect run_command("docs").stdout.contains(expected)
  })
}

test "--front chooses where readers start" with scenarios {
  with_docs(() => {
    expect run_command("docs --front guide").stdout
      .contains("0  guide/index.html\n   1  guide/setup")
    expect run_command("docs --front ./guide/setup.md").stdout.contains("1  index.md")
  })
}

test "without a folder or a front page, the exit code is 2" with scenarios {
  with_docs(() => {
    expect run_command("x")
      == CommandResult { exit_code: 2, stderr: "stranded: \"x\": no such file or folder\n" }
    for front in ["gone.md", "logo.png", "/index.md", "..", "''"] {
      result = run_command("docs --front {front}")
      expect result.exit_code == 2 and result.stderr.starts_with("stranded: no front page: ")
    }
  })
}

test "a reader that goes away ends the tool with 141" with scenarios {
  with_docs(() => {
    process = start_command("docs")
    process.close_output()
    expect process.wait_for_exit(1m) == 141
  })
}

test "a suggested link gets ten warnings at most, and then a line for the rest" with scenarios {
  first_ten = [0, 1, 10, 2, 3, 4, 5, 6, 7, 8]
  warnings = first_ten.map(number => "    The link won't work when read at {number}/home.md\n")
  listed = "    entry  a.md\n{warnings.join("")}"
  scenarios.run(main, autostart: false, () => {
    write_file("docs/a.md", "")
    for number in 0..=10 {
      write_file("docs/{number}/logo.png", "")
      file_details.make_symlink("../index.md", "docs/{number}/home.md")
    }

    links = first_ten.map(number => "[Home](/{number}/home.md)").join(" ")
    write_file("docs/index.md", links)
    expect run_command("docs --site /").stdout.contains("{listed}\nClicks")

    write_file("docs/index.md", "[Home](/9/home.md) {links}")
    expect run_command("docs --site /").stdout
      .contains("{listed}    The link won't work at other addresses either\n\nClicks")
  })
}

test "the largest cluster comes first, and a ring is entered at its best page" with scenarios {
  files: [(Str, [u8])] = [
    ("docs/index.md", "# Home"),
    ("docs/a.md", "[X](x/)"),
    ("docs/x/index.md", "[A](../a.md)"),
    ("docs/z.md", "[B](y/b.md)"),
    ("docs/y/b.md", "[Z](../z.md) [C](c.md)"),
    ("docs/y/c.md", "# C"),
    ("docs/m.md", "[N](n.md)"),
    ("docs/n.md", "[M](m.md)"),
    ("docs/p.md", "[Q](q.md)"),
    ("docs/q.md", "[S](s.md)"),
    ("docs/r.md", "[S](s.md)"),
    ("docs/s.md", "# S"),
  ]
  expected = """
    12 pages, 11 stranded. The front page is index.md

    Links to add
      In index.md, link to z.md
        entry  z.md
        then   y/b.md
        then   y/c.md
      In index.md, link to m.md
        entry  m.md
        then   n.md
      In index.md, link to p.md
        entry  p.md
        then   q.md
      In index.md, link to r.md
        entry  r.md
        then   s.md
      In index.md, link to x/index.md
        entry  x/index.md
        then   a.md

    Clicks from the front page
       0  index.md
       -  a.md
       -  m.md
       -  n.md
       -  p.md
       -  q.md
       -  r.md
       -  s.md
       -  x/index.md
       -  y/b.md
       -  y/c.md
       -  z.md

    """
  expect_report(files, 1, expected)
}

test "with --front below the top, a suggested link may climb up from the front page"
    with scenarios {
  files: [(Str, [u8])] = [
    ("docs/index.md", "[Guide](guide/) [FAQ](faq.md)"),
    ("docs/faq.md", "# FAQ"),
    ("docs/guide/index.md", "[Setup](setup.md)"),
    (
      "docs/guide/setup.md",
      """
        # Setup
        [Up](../../index.md)
        """,
    ),
  ]
  expected = """
    4 pages, 2 stranded. The front page is guide/index.md

    Links to add
      In guide/index.md, link to ../index.md
        entry  index.md
        then   faq.md

    Broken links
      guide/setup.md:2: ../../index.md: it climbs out of the documentation folder

    Clicks from the front page
       0  guide/index.md
       1  guide/setup.md
       -  faq.md
       -  index.md

    """
  expect_report(files, 1, expected, "--front guide")
}

test "a name that differs from an index's only in case is no front page" with scenarios {
  files: [(Str, [u8])] = [("docs/Index.md", "[A](a.md)"), ("docs/a.md", "# A")]
  stderr = "stranded: no front page: the folder has no index page. Choose one with --front\n"
  scenarios.run(main, autostart: false, files: files, () => {
    expect run_command("docs") == CommandResult { exit_code: 2, stderr }
  })
}
