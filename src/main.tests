// These tests run the real main on a simulated machine, for its exit codes and the report as a
// whole. Those in end_to_end/ do the same for one subject each.
import file_details
import server/scenarios { CommandResult, main_host, run_command, start_command, write_file }
import ./end_to_end/helpers { with_docs }

test "a tree with nothing to mend gets its distances, and exit code 0" with scenarios {
  expected = """
    3 pages, 0 stranded. The front page is index.md

    Clicks from the front page
       0  index.md
       1  guide/index.html
       2  guide/setup.md

    """
  with_docs(() => {
    expect run_command("docs") == CommandResult { stdout: expected }
  })
}

test "findings are listed, with exit code 1" with scenarios {
  expected = """
    5 pages, 2 stranded. The front page is index.md

    Links to add
      In index.md, link to notes.md
        entry  notes.md
        then   draft.md

    Broken links
      draft.md:2: gone.md: there's no such file or folder
      guide/setup.md:1: ../index.md: it climbs out of the documentation folder
        when read at setup.md

    Clicks from the front page
       0  index.md
       1  guide/index.html
       1  guide/setup.md
       -  draft.md
       -  notes.md

    """
  with_docs(() => {
    write_file("docs/index.md", "[Guide](guide/) [Setup](setup.md)")
    write_file("docs/notes.md", "[Draft](draft.md)")
    write_file("docs/draft.md", "# Draft\n[Gone](gone.md)")
    file_details.make_symlink("guide/setup.md", "docs/setup.md")
    expect run_command("docs") == CommandResult { exit_code: 1, stdout: expected }
  })
}

test "what can't be read is reported, even if nothing else is wrong" with scenarios {
  with_docs(() => {
    write_file("docs/locked/a.md", "")
    main_host().edit_disk(disk => disk.denied = ["docs/locked"])
    result = run_command("docs")
    expect result.exit_code == 1
    expect result.stdout.contains("index.md\n\nNot read\n  locked: access is denied\n\nClicks")

    write_file("docs/index.md", "[Guide](guide/) [Locked](locked/a.md)")
    expect run_command("docs").stdout
      .contains("index.md:1: locked/a.md: it leads to a page or a folder that can't be read\n")
  })
}

test "a page's own address is named if only a suggestion leads there" with scenarios {
  expected = """
    Broken links
      x/a.md:1: logo.png: there's no such file or folder
        when read at x/a.md, once the links above are added

    """
  with_docs(() => {
    write_file("docs/index.md", "[Guide](guide/) [Alias](a.md)")
    write_file("docs/x/a.md", "[Logo](logo.png)")
    write_file("docs/notes.md", "[Original](x/a.md)")
    file_details.make_symlink("x/a.md", "docs/a.md")
    expect run_command("docs").stdout.contains(expected)
  })
}

test "the tool exits with 141 if its output is closed" with scenarios {
  with_docs(() => {
    process = start_command("docs")
    process.close_output()
    expect process.wait_for_exit(1m) == 141
  })
}
