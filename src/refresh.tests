import ./samples { pick }

test "the delay may be any number, and `url=` and the quotes may be left out" {
  delay = each("0", " 300", "1.5", ".5.")
  separator = each(";", " , ", "\n")
  label = each("", "url=", "URL\t= ")
  target = each("a;b.md", "'a;b.md'", `"a;b.md" c`, "'a;b.md")
  expect target_in("{delay}{separator}{label}{target}") == "a;b.md"
}

test "a target may look like the start of `url=`" {
  target = each("u", "url", "urls.md", "url 'a'", "uré", ";a", "it's")
  expect target_in("0; {target}") == target
}

expect target_in(`0; url='a"b'`) == `a"b`
expect target_in(each("300", "0;", "0; url=", "0; url=''")) == ""
expect target_in(each("", " ", "url=a.md", "; url=a.md", "-1; url=a.md", "0url=a.md")) is none

const pieces: List<Text> = ["0", ".", ";", ",", " ", "url", "U", "=", "'", "\"", "é"]

test "any content is read without a panic" (choices: List<u8>) {
  content = "0" + choices.map(choice => pick(pieces, choice)).join("")
  expect content.contains(target_in(content) else "")
}
