// Where the survey starts, with and without --front.
import server/scenarios { CommandResult, run_command }
import ../main
import ./helpers { expect_report, with_docs }

test "--front chooses where readers start" with scenarios {
  with_docs(() => {
    expect run_command("docs --front guide").stdout
      .contains("0  guide/index.html\n   1  guide/setup")
    expect run_command("docs --front ./guide/setup.md").stdout.contains("1  index.md")
  })
}

test "with --front below the top, a suggested link may climb up from the front page"
    with scenarios {
  files: [(Str, [u8])] = [
    ("docs/index.md", "[Guide](guide/) [FAQ](faq.md)"),
    ("docs/faq.md", "# FAQ"),
    ("docs/guide/index.md", "[Setup](setup.md)"),
    (
      "docs/guide/setup.md",
      """
        # Setup
        [Up](../../index.md)
        """,
    ),
  ]
  expected = """
    4 pages, 2 stranded. The front page is guide/index.md

    Links to add
      In guide/index.md, link to ../index.md
        entry  index.md
        then   faq.md

    Broken links
      guide/setup.md:2: ../../index.md: it climbs out of the documentation folder

    Clicks from the front page
       0  guide/index.md
       1  guide/setup.md
       -  faq.md
       -  index.md

    """
  expect_report(files, 1, expected, "--front guide")
}

test "a name that differs from an index's only in case is no front page" with scenarios {
  files: [(Str, [u8])] = [("docs/Index.md", "[A](a.md)"), ("docs/a.md", "# A")]
  stderr = "stranded: no front page: the folder has no index page. Choose one with --front\n"
  scenarios.run(main.main, autostart: false, files: files, () => {
    expect run_command("docs") == CommandResult { exit_code: 2, stderr }
  })
}

test "without a folder or a front page, the exit code is 2" with scenarios {
  with_docs(() => {
    expect run_command("x")
      == CommandResult { exit_code: 2, stderr: "stranded: \"x\": no such file or folder\n" }
    for front in ["gone.md", "logo.png", "/index.md", "..", "''"] {
      result = run_command("docs --front {front}")
      expect result.exit_code == 2 and result.stderr.starts_with("stranded: no front page: ")
    }
  })
}
