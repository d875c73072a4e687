fn targets(source: Str) -> Text { in_html(source).map(link => link.target).join(" ") }

expect in_html("<p>One\n<A HREF=a.html>a</A>\n<!-- \n --><area\nhref='b&amp;c.html'>")
  == [Link { line: 2, target: "a.html" }, Link { line: 4, target: "b&c.html" }]

test "only what a reader can click is a link" {
  expect targets(`<a name="x"></a><img src="a.png"><link href="b.css">`) == ""
  expect targets(`<!-- <a href="a"> --><script>"<a href='b'>"</script>&lt;a href="c"&gt;`) == ""
}

test "links in code examples don't count" {
  expect targets(`<pre><a href="a"></a><code></code><a href="b"></a></pre><a href="c">`) == "c"
  expect targets(`<code><a href="a"></a></code><samp><a href="b"></a></samp><a href="c">`) == "c"
  expect targets(`<a href="a"><code>f()</code></a>`) == "a"
}

test "unbalanced code tags don't hide the rest of the page" {
  expect targets(`</code></pre><a href="a"></a><code/><pre><code></pre><a href="b">`) == "a b"
}

test "a code tag that's left open in a cell doesn't hide the rest of the page" {
  expect targets(`<table><tr><td><code>make</td></tr></table><a href="a">Next</a>`) == "a"
}

test "a refresh is collected with the links, unless it's malformed" {
  source = `<meta http-equiv=refresh><meta http-equiv=refresh content=a><meta content="0; b">`
  expect in_html(source + `<META HTTP-EQUIV=Refresh CONTENT="0; c\d&amp;e">`)
    == [Link { line: 1, target: "c/d&e", kind: :refresh }]
}

test "a script or a textarea that's never closed hides the rest of an HTML page" {
  expect targets("<a href=a><p><{each("script", "textarea")}><a href=b>") == "a"
}
