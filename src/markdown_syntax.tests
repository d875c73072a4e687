fn target_of(text: Str) -> Text? { inline_target(text, 0)?.text }

expect inline_target(`(a.md "x)y") z`, 0) == Found { text: "a.md", end: 12 }
expect target_of("(\n <a b.md>\n(title) )") == "a b.md"
expect target_of(`(a(1)\).md)`) == "a(1)).md"
expect target_of(`(a&amp;b&copy.md)`) == "a&b&copy.md"
expect target_of("()") == ""

test "a malformed destination makes no inline link" {
  expect target_of(each("(a b.md)", "(a.md", "(a(.md)", "(<a\nb>)", `(a.md "x)`, " (a.md)")) is none
}

expect label("[ Big\n  ÉTÉ ]x", 0) == Found { text: "big été", end: 15 }
expect label("[a[b]]", 0) is none

expect definition("[A]: a.md\nb", 0) == Definition { label: "a", target: "a.md", end: 10 }

expect definition("[a]:\n<a b.md>\n'title'", 0)
  == Definition { label: "a", target: "a b.md", end: 21 }

expect definition("[a]: a.md\n'so' he said", 0)
  == Definition { label: "a", target: "a.md", end: 10 }

test "a sentence isn't a definition" {
  expect definition(each("[a]: see this", "[a]:", "[]: a.md", "[a] a.md"), 0) is none
}

test "a label may have 999 characters, and a destination 32 open parentheses" {
  expect label("[{"é".repeat(999)}]", 0) is not none and label("[{"a".repeat(1000)}]", 0) is none
  expect target_of("(".repeat(33) + ")".repeat(33)) is not none
  expect target_of("(".repeat(34) + ")".repeat(34)) is none
}
