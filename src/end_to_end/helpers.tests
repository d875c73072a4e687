// Runs the real main on a simulated machine, for main.tests and the tests in this folder.
import server/scenarios { CommandResult, run_command }
import ../main

// Surveys a folder that has just these files.
pub fn expect_report(files: [(Str, [u8])], exit_code: u8, stdout: Str, options: Str = "") {
  scenarios.run(main.main, autostart: false, files: files, () => {
    expect run_command("docs {options}") == CommandResult { exit_code, stdout }
  })
}

// Begins the scene with a small folder, docs, that has nothing to mend.
pub fn with_docs(scene: fn()) {
  files: [(Str, [u8])] = [
    ("docs/index.md", "[Guide](guide/) and [logo](logo.png)\n\n    [example](gone.md)\n"),
    ("docs/logo.png", ""),
    ("docs/guide/index.html", `<a href="setup.md#linux">Setup</a>`),
    ("docs/guide/setup.md", "[Home](../index.md)"),
  ]
  scenarios.run(main.main, autostart: false, files: files, scene)
}
