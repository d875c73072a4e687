// How the suggested links and their clusters are listed.
import file_details
import server/scenarios { run_command, write_file }
import ../main
import ./helpers { expect_report, with_docs }

test "the largest cluster comes first, and a ring is entered at its best page" with scenarios {
  files: [(Str, [u8])] = [
    ("docs/index.md", "# Home"),
    ("docs/a.md", "[X](x/)"),
    ("docs/x/index.md", "[A](../a.md)"),
    ("docs/z.md", "[B](y/b.md)"),
    ("docs/y/b.md", "[Z](../z.md) [C](c.md)"),
    ("docs/y/c.md", "# C"),
    ("docs/m.md", "[N](n.md)"),
    ("docs/n.md", "[M](m.md)"),
    ("docs/p.md", "[Q](q.md)"),
    ("docs/q.md", "[S](s.md)"),
    ("docs/r.md", "[S](s.md)"),
    ("docs/s.md", "# S"),
  ]
  expected = """
    12 pages, 11 stranded. The front page is index.md

    Links to add
      In index.md, link to z.md
        entry  z.md
        then   y/b.md
        then   y/c.md
      In index.md, link to m.md
        entry  m.md
        then   n.md
      In index.md, link to p.md
        entry  p.md
        then   q.md
      In index.md, link to r.md
        entry  r.md
        then   s.md
      In index.md, link to x/index.md
        entry  x/index.md
        then   a.md

    Clicks from the front page
       0  index.md
       -  a.md
       -  m.md
       -  n.md
       -  p.md
       -  q.md
       -  r.md
       -  s.md
       -  x/index.md
       -  y/b.md
       -  y/c.md
       -  z.md

    """
  expect_report(files, 1, expected)
}

test "a page that the link reaches without its entry is set apart" with scenarios {
  expected = """
    Links to add
      In index.md, link to a.md
        entry  a.md
        then   b.md
        also   x/a.md, when the link is read at another address

    """
  with_docs(() => {
    write_file("docs/index.md", "[Guide](guide/) [Mirror](x/)")
    write_file("docs/a.md", "[Next](b.md)")
    write_file("docs/b.md", "")
    write_file("docs/x/a.md", "")
    file_details.make_symlink("../index.md", "docs/x/index.md")
    expect run_command("docs").stdout.contains(expected)
  })
}

test "a suggested link gets ten warnings at most, and then a line for the rest" with scenarios {
  first_ten = [0, 1, 10, 2, 3, 4, 5, 6, 7, 8]
  warnings = first_ten.map(number => "    The link won't work when read at {number}/home.md\n")
  listed = "    entry  a.md\n{warnings.join("")}"
  scenarios.run(main.main, autostart: false, () => {
    write_file("docs/a.md", "")
    for number in 0..=10 {
      write_file("docs/{number}/logo.png", "")
      file_details.make_symlink("../index.md", "docs/{number}/home.md")
    }

    links = first_ten.map(number => "[Home](/{number}/home.md)").join(" ")
    write_file("docs/index.md", links)
    expect run_command("docs --site /").stdout.contains("{listed}\nClicks")

    write_file("docs/index.md", "[Home](/9/home.md) {links}")
    expect run_command("docs --site /").stdout
      .contains("{listed}    The link won't work at other addresses either\n\nClicks")
  })
}
