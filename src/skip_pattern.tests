fn covers(text: Str, path: Str) -> Bool {
  pattern = SkipPattern.parse(text) else panic("it's a pattern")
  pattern.covers(path)
}

test "a pattern covers a page, or all that's below a folder, by whole names from the top" {
  expect covers(each("drafts", "drafts/", "drafts/old", "drafts/old/a.md/"), "drafts/old/a.md")
  expect not covers("drafts", each("drafts.md", "drafts-old/a.md", "guide/drafts/a.md"))
  expect not covers("a.md/*", "a.md")
}

test "a star stands for any characters, or none, within one name" {
  expect covers("api/*.md", each("api/fs.md", "api/.md", "api/.net.md", "api/é\n.md", "api/a.md/b"))
  expect not covers(each("api/*.md", "api/**.md", "api*.md", "**/fs.md"), "api/v1/fs.md")
  expect covers("*a*ab", "aaab") and not covers("ab*ba", "aba")
}

test "in a pattern, every character but a star matches exactly" {
  name =
    each("?.md", "[a].md", `{a,b}.md`, `\a.md`, `a.md\`, `\?`, "%61.md", "A.md", " a.md", "...")
  expect covers(name, name) and not covers(name, "a.md")
  expect covers(`a\*`, `a\b.md`) and not covers(`a\*`, "a*")
}

expect SkipPattern.parse(
  each("", "/", "/a", ".", "./", "./a", "a/.", "../a", "a/..", "a//b", "a//")
) is none

test "many stars take little time" { expect not covers("*a".repeat(100) + "*b", "a".repeat(255)) }
