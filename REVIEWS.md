# Reviews

## 2027-01-07, at 7e4a541

### Bugs
**1. The time grows at least as the square of a ring of stranded pages that have two addresses each.**
Here each build's report links to the latest one, and to the one before through a symbolic link. Run
this with a count, and then run `stranded t`.

    import os, sys
    n = int(sys.argv[1])
    for i in range(1, n + 1):
        os.makedirs(f"t/{i:06}")
        with open(f"t/{i:06}/index.md", "w") as page:
            page.write("[Latest](../latest/)\n")
            if i > 1:
                page.write("[Previous](previous.md)\n")
                os.symlink(f"../{i - 1:06}/index.md", f"t/{i:06}/previous.md")
    os.symlink(f"{n:06}", "t/latest")
    open("t/index.md", "w").close()

It should take seconds. README.md gives about 4 for 100,000 pages, and their 200,000 addresses are
far below the limit. Without the `Latest` line, 100,000 take 2 s.

With it, 10,000 took 3 s, 20,000 took 13 s and 50,000 took 105 s. At 100,000 the program had printed
nothing when I stopped it after 560 s.

**2. Two rare kinds of Markdown hide a link.** This is minor: I met neither in a real page. Put an
empty b.md beside an index.md that has either this:

    [r]: a.md
    ===
        [b](b.md)

or this:

    <a`b@c.de> [b](b.md) `x`

b.md should be 1 click away, since NOTES.md says that Markdown is read as CommonMark. There the
`===` begins a paragraph, and the first backtick is part of an e-mail autolink. Go's rsc.io/markdown
gives the link in both. The program calls b.md stranded, and exits with 1.

### For the owner to decide
The rules allow each of these. I tried them, and they could hurt a user.
- **A suggested link can depend on leading to a skipped page.** Take `drafts/index.md ->
  ../index.md`, a front page that links to `drafts/`, empty a.md and b.md, and a drafts/a.md that
  links to `../b.md`. With `--skip drafts`, the only advice is to link to `a.md`, with b.md as
  `also`. That opens the draft to readers, and is the only way to b.md. NOTES.md allows it, but the
  ticket says that no suggested link goes to a skipped page.
- **A draft can hide a finding.** A page whose only link is on a reachable draft isn't stranded. And
  with `guide/a.md -> ../drafts/a.md`, `--skip drafts` hides the broken links of a page that the
  front page links to as guide/a.md. Both exit with 0.
- **`--skip` may leave the exit code at 1.** A symbolic link in a skipped node_modules that dangles
  or leads outside is still under "Not read", and a link to an unreadable draft is still broken.
  With `latest -> v2`, `--skip latest` skips nothing, and doesn't say so.
- **With `--site /docs/`, one `..` too many isn't reported.** `../../index.md` in guide/a.md is
  ignored, and the exit code is 0.
- **Some real pages are taken for redirects.** If status.html reloads itself by
  `content="60; url=status.html"`, the link to it is called broken, and the page that it links to is
  called stranded. A front page with a refresh inside `<noscript>` loses all its links.
- **Text after an opening rule can be taken for front matter.** If a page begins with `---`, and has
  `# Contents`, `- [a](a.md)` and `See also: [b](b.md)` before the next `---`, both links are lost.
- **A fence just after `</summary>`, with no blank line, isn't a code example,** as in CommonMark. A
  refresh that's shown there makes the whole page a redirect.
- **Those that you've already settled are as described:** a link that climbs out of a loop's second
  lap, Hugo's `../install/`, MkDocs's notes, links in `<code>`, and Jekyll's tags. So is the limit on
  addresses that are only tried. It refused 9,602 pages with 600 `home -> ..` links, which took 0.1 s
  once the one missing link was added.

### What else I tried, and found right
- Rust's documentation, of 48,625 HTML files. Every HTML page's distance matched a separate crawler's.
- The links in 241 real Markdown files matched rsc.io/markdown's. So did those in all but 42 of
  120,000 random pages. Those 42 are oddities: a few are bug 2, and most are list markers just after
  a quote, where I think that the other parser is wrong.
- 15,000 random trees with symbolic links, loops, redirects, `--front`, `--site` and `--skip`, of
  which 9,516 had a front page. None panicked, and `--skip` changed no distance. With the suggested
  links written in, the program found nothing stranded, and with any one left out it did.
- Odd names and patterns, legacy character sets, broken HTML, a named pipe, a project inside another,
  options before FOLDER, a 120 MB page, and test/limit.py for the limit's edge.
