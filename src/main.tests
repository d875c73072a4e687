// These tests run the real main on a simulated machine.
import file_details
import server/scenarios { CommandResult, main_host, run_command, start_command, write_file }

fn with_docs(scene: fn()) {
  files: [(Str, [u8])] = [
    ("docs/index.md", "[Guide](guide/) and [logo](logo.png)\n\n    [example](gone.md)\n"),
    ("docs/logo.png", ""),
    ("docs/guide/index.html", `<a href="setup.md#linux">Setup</a>`),
    ("docs/guide/setup.md", "[Home](../index.md)"),
  ]
  scenarios.run(main, autostart: false, files: files, scene)
}

test "a tree with nothing to mend gets its distances, and exit code 0" with scenarios {
  expected = """
    3 pages, 0 stranded. The front page is index.md

    Clicks from the front page
       0  index.md
       1  guide/index.html
       2  guide/setup.md

    """
  with_docs(() => {
    expect run_command("docs") == CommandResult { stdout: expected }
  })
}

test "findings are listed, with exit code 1" with scenarios {
  expected = """
    5 pages, 2 stranded. The front page is index.md

    Links to add
      In index.md, link to notes.md
        entry  notes.md
        then   draft.md

    Broken links
      draft.md:2: gone.md: there's no such file or folder
      guide/setup.md:1: ../index.md: it climbs out of the documentation folder
        when read at setup.md

    Clicks from the front page
       0  index.md
       1  guide/index.html
       1  guide/setup.md
       -  draft.md
       -  notes.md

    """
  with_docs(() => {
    write_file("docs/index.md", "[Guide](guide/) [Setup](setup.md)")
    write_file("docs/notes.md", "[Draft](draft.md)")
    write_file("docs/draft.md", "# Draft\n[Gone](gone.md)")
    file_details.make_symlink("guide/setup.md", "docs/setup.md")
    expect run_command("docs") == CommandResult { exit_code: 1, stdout: expected }
  })
}

test "a page that the link reaches without its entry is set apart" with scenarios {
  expected = """
    Links to add
      In index.md, link to a.md
        entry  a.md
        then   b.md
        also   x/a.md, when the link is read at another address

    """
  with_docs(() => {
    write_file("docs/index.md", "[Guide](guide/) [Mirror](x/)")
    write_file("docs/a.md", "[Next](b.md)")
    write_file("docs/b.md", "")
    write_file("docs/x/a.md", "")
    file_details.make_symlink("../index.md", "docs/x/index.md")
    expect run_command("docs").stdout.contains(expected)
  })
}

test "what can't be read is reported, even if nothing else is wrong" with scenarios {
  with_docs(() => {
    write_file("docs/locked/a.md", "")
    main_host().edit_disk(disk => disk.denied = ["docs/locked"])
    result = run_command("docs")
    expect result.exit_code == 1
    expect result.stdout.contains("index.md\n\nNot read\n  locked: access is denied\n\nClicks")

    write_file("docs/index.md", "[Guide](guide/) [Locked](locked/a.md)")
    expect run_command("docs").stdout
      .contains("index.md:1: locked/a.md: it leads to a page or a folder that can't be read\n")
  })
}

test "a page's own address is named if only a suggestion leads there" with scenarios {
  expected = """
    Broken links
      x/a.md:1: logo.png: there's no such file or folder
        when read at x/a.md, once the links above are added

    """
  with_docs(() => {
    write_file("docs/index.md", "[Guide](guide/) [Alias](a.md)")
    write_file("docs/x/a.md", "[Logo](logo.png)")
    write_file("docs/notes.md", "[Original](x/a.md)")
    file_details.make_symlink("x/a.md", "docs/a.md")
    expect run_command("docs").stdout.contains(expected)
  })
}

test "a page is read in UTF-16, or in the character set that it declares" with scenarios {
  var units: List<u16> = [0xfeff]
  units.extend_utf16("[Home](../index.md) [Menu](menu.html)")
  little_endian = units.flat_map(unit => copy unit.le_bytes()[..])
  big_endian = units.flat_map(unit => copy unit.be_bytes()[..])
  cut_short = little_endian + [0x20]
  menu = concat(["<meta charset=iso-8859-1><a href=caf", [0xe9], ".md>"])
  with_docs(() => {
    write_file("docs/guide/menu.html", menu)
    write_file("docs/guide/café.md", "")
    for page in [little_endian, big_endian, cut_short] {
      write_file("docs/guide/setup.md", page)
      result = run_command("docs")
      expect result.stdout.ends_with("3  guide/menu.html\n   4  guide/café.md\n")
      expect result.exit_code == 0
    }
  })
}

test "a byte in no known character set is kept as it is" with scenarios {
  with_docs(() => {
    write_file("docs/guide/setup.md", concat(["[Menu](caf", [0xe9], ".md)"]))
    expect run_command("docs").stdout.contains(`guide/setup.md:1: caf\xe9.md: there's no such`)
  })
}

// Surveys a folder that has just these files.
fn expect_report(files: [(Str, [u8])], exit_code: u8, stdout: Str) {
  scenarios.run(main, autostart: false, files: files, () => {
    expect run_command("docs") == CommandResult { exit_code, stdout }
  })
}

test "a framed page is one click away" with scenarios {
  files: [(Str, [u8])] = [
    ("docs/index.html", `<frameset cols="*"><frame src="nav.html"></frameset>`),
    (
      "docs/nav.html",
      """
        <iframe src="demo.html"></iframe>
        <iframe src="gone.html"></iframe>
        <pre><iframe src="x.html"></iframe></pre>
        """,
    ),
    ("docs/demo.html", "<h1>Demo</h1>"),
    ("docs/x.html", "<h1>X</h1>"),
  ]
  expected = """
    4 pages, 1 stranded. The front page is index.html

    Links to add
      In index.html, link to x.html
        entry  x.html

    Broken links
      nav.html:2: gone.html: there's no such file or folder

    Clicks from the front page
       0  index.html
       1  nav.html
       2  demo.html
       -  x.html

    """
  expect_report(files, 1, expected)
}

test "--front chooses where readers start" with scenarios {
  with_docs(() => {
    expect run_command("docs --front guide").stdout
      .contains("0  guide/index.html\n   1  guide/setup")
    expect run_command("docs --front ./guide/setup.md").stdout.contains("1  index.md")
  })
}

test "without a folder or a front page, the exit code is 2" with scenarios {
  with_docs(() => {
    expect run_command("x")
      == CommandResult { exit_code: 2, stderr: "stranded: \"x\": no such file or folder\n" }
    for front in ["gone.md", "logo.png", "/index.md", "..", "''"] {
      result = run_command("docs --front {front}")
      expect result.exit_code == 2 and result.stderr.starts_with("stranded: no front page: ")
    }
  })
}

test "a reader that goes away ends the tool with 141" with scenarios {
  with_docs(() => {
    process = start_command("docs")
    process.close_output()
    expect process.wait_for_exit(1m) == 141
  })
}
