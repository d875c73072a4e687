# Reviews

## 2027-01-07, at 7e4a541

### Bugs
**1. The time grows at least as the square of a ring of stranded pages that have two addresses each.**
Here each build's report links to the latest one, and to the one before through a symbolic link. Run
this with a count, and then run `stranded t`.

    import os, sys
    n = int(sys.argv[1])
    for i in range(1, n + 1):
        os.makedirs(f"t/{i:06}")
        with open(f"t/{i:06}/index.md", "w") as page:
            page.write("[Latest](../latest/)\n")
            if i > 1:
                page.write("[Previous](previous.md)\n")
                os.symlink(f"../{i - 1:06}/index.md", f"t/{i:06}/previous.md")
    os.symlink(f"{n:06}", "t/latest")
    open("t/index.md", "w").close()

It should take seconds. README.md gives about 4 for 100,000 pages, and their 200,000 addresses are
far below the limit. Without the `Latest` line, 100,000 take 2 s.

With it, 10,000 took 3 s, 20,000 took 13 s and 50,000 took 105 s. At 100,000 the program had printed
nothing when I stopped it after 560 s.

**2. Two rare kinds of Markdown hide a link.** This is minor: I met neither in a real page. Put an
empty b.md beside an index.md that has either this:

    [r]: a.md
    ===
        [b](b.md)

or this:

    <a`b@c.de> [b](b.md) `x`

b.md should be 1 click away, since NOTES.md says that Markdown is read as CommonMark. There the
`===` begins a paragraph, and the first backtick is part of an e-mail autolink. Go's rsc.io/markdown
gives the link in both. The program calls b.md stranded, and exits with 1.

### For the owner to decide
The rules allow each of these. I tried them, and they could hurt a user.
- **A suggested link can depend on leading to a skipped page.** Take `drafts/index.md ->
  ../index.md`, a front page that links to `drafts/`, empty a.md and b.md, and a drafts/a.md that
  links to `../b.md`. With `--skip drafts`, the only advice is to link to `a.md`, with b.md as
  `also`. That opens the draft to readers, and is the only way to b.md. NOTES.md allows it, but the
  ticket says that no suggested link goes to a skipped page.
- **A draft can hide a finding.** A page whose only link is on a reachable draft isn't stranded. And
  with `guide/a.md -> ../drafts/a.md`, `--skip drafts` hides the broken links of a page that the
  front page links to as guide/a.md. Both exit with 0.
- **`--skip` may leave the exit code at 1.** A symbolic link in a skipped node_modules that dangles
  or leads outside is still under "Not read", and a link to an unreadable draft is still broken.
  With `latest -> v2`, `--skip latest` skips nothing, and doesn't say so.
- **With `--site /docs/`, one `..` too many isn't reported.** `../../index.md` in guide/a.md is
  ignored, and the exit code is 0.
- **Some real pages are taken for redirects.** If status.html reloads itself by
  `content="60; url=status.html"`, the link to it is called broken, and the page that it links to is
  called stranded. A front page with a refresh inside `<noscript>` loses all its links.
- **Text after an opening rule can be taken for front matter.** If a page begins with `---`, and has
  `# Contents`, `- [a](a.md)` and `See also: [b](b.md)` before the next `---`, both links are lost.
- **A fence just after `</summary>`, with no blank line, isn't a code example,** as in CommonMark. A
  refresh that's shown there makes the whole page a redirect.
- **Those that you've already settled are as described:** a link that climbs out of a loop's second
  lap, Hugo's `../install/`, MkDocs's notes, links in `<code>`, and Jekyll's tags. So is the limit on
  addresses that are only tried. It refused 9,602 pages with 600 `home -> ..` links, which took 0.1 s
  once the one missing link was added.

### What else I tried, and found right
- Rust's documentation, of 48,625 HTML files. Every HTML page's distance matched a separate crawler's.
- The links in 241 real Markdown files matched rsc.io/markdown's. So did those in all but 42 of
  120,000 random pages. Those 42 are oddities: a few are bug 2, and most are list markers just after
  a quote, where I think that the other parser is wrong.
- 15,000 random trees with symbolic links, loops, redirects, `--front`, `--site` and `--skip`, of
  which 9,516 had a front page. None panicked, and `--skip` changed no distance. With the suggested
  links written in, the program found nothing stranded, and with any one left out it did.
- Odd names and patterns, legacy character sets, broken HTML, a named pipe, a project inside another,
  options before FOLDER, a 120 MB page, and test/limit.py for the limit's edge.

## 2027-01-07, a second review, at 5e3abe8
The code hasn't changed since the review above, so its bugs still stand. These are new.

### Bugs
**1. A chain of symbolic links to folders takes minutes and gigabytes, well within the limit.** Here
the front page lists every build, and each build links to the one before through `previous -> ../N`.
There's no loop, and nothing is stranded. Run this with a count, and then run `stranded t`.

    import os, sys
    n = int(sys.argv[1])
    os.mkdir("t")
    with open("t/index.md", "w") as front:
        for i in range(n):
            front.write(f"[Build {i}]({i}/)\n")
            os.mkdir(f"t/{i}")
            open(f"t/{i}/index.md", "w").write("[Previous](previous/)\n" if i else "")
            if i: os.symlink(f"../{i - 1}", f"t/{i}/previous")

It should give a report or a refusal in seconds. README.md says that getting to 5,000,000 addresses
takes 5 to 20 seconds and 1 to 2.5 GB, unless each page has many links, and each build has just one.

| Builds | Addresses | What the released program did |
|-|-|-|
| 500 | 125,251 | took 3 s and 0.3 GB |
| 1,000 | 500,501 | took 29 s and 1.8 GB |
| 1,500 | 1,125,751 | took 98 s and 5.7 GB |
| 2,000 | 2,001,001 | had printed nothing, and held 11 GB, when I stopped it after 200 s |
| 4,000 | 8,002,001 | hadn't yet refused it, and held 12 GB, when I stopped it after 200 s |

**2. A front page with many addresses takes gigabytes when many pages are stranded.** Here each
section links home through its own `home.md -> ../index.md`, and has four stranded pages and no
index. Run this with a count, and then run `stranded t --site /`.

    import os, sys
    n = int(sys.argv[1])
    os.mkdir("t")
    open("t/index.md", "w").write("[Contents](/contents.md)\n")
    with open("t/contents.md", "w") as contents:
        for i in range(n):
            contents.write(f"[{i}]({i}/intro.md)\n")
            os.mkdir(f"t/{i}")
            os.symlink("../index.md", f"t/{i}/home.md")
            open(f"t/{i}/intro.md", "w").write("[Home](home.md)\n")
            for j in range(4): open(f"t/{i}/{j}.md", "w").close()

5,000 sections have 25,002 pages at 30,002 addresses, so they should get a report in far less than
the 2.5 GB that README.md gives for the limit. With nothing stranded, 10,000 take 0.5 s and 50 MB.

1,000 sections took 0.7 GB, for a report of 4 million lines, nearly all "The link won't work when
read at". 2,500 took 4.5 GB, for a report of 1.2 GB. At 5,000 the program had printed nothing when I
stopped it at 14 GB, after 21 s.

**3. A page is called reachable at an address that Linux won't open.** Make bug 1's tree with a count
of 60, and replace the front page's text with `[Latest](59/)`.

Builds 0 to 18 should be stranded, or the survey should at least warn. The only way to build 18 is
59/ followed by `previous/` 41 times, and Linux follows at most 40 symbolic links in a path. Opening
it fails with "Too many levels of symbolic links", so a reader of this folder can't get there. The
program says that build 0 is 60 clicks away, finds nothing stranded or broken, and exits with 0.

**4. Ordinary words hide a link in a page that's in ISO-2022-JP.** This is minor, since only old
Japanese pages use it. Put an empty a.html beside this front page, which says 目次 ("Contents"):

    printf '<meta charset="iso-2022-jp">\033$BL\\<!\033(B <a href="a.html">A</a>\n' > index.html

a.html should be 1 click away, as it is when the same page is in Shift_JIS, EUC-JP or UTF-8. The
program calls it stranded. With a.html removed, it reports no broken link, and exits with 0. 次へ,
実行 and 会社 hide the link too.

### For the owner to decide
The rules allow each of these. I tried them, and they could hurt a user.
- **A suggested link can go where no reader would see it.** If index.html is a `<frameset>`, the
  advice is still "In index.html, link to a.html". A browser drops an `<a>` that's written after the
  frameset, but the survey counts it, and then exits with 0.
- **Pages in other formats are left out with no warning.** A stranded .mdx file isn't mentioned, and
  a page whose only link is in a reachable .mdx or .xhtml file is called stranded. README.md names
  Docusaurus, which uses .mdx, but doesn't say so.
- **An inline SVG's `<a xlink:href>` isn't followed,** though that's how Graphviz writes its links.
  Nor is `<object data="a.html">`, which shows a page as a frame does.
- **A diagram's arrow can close a forgotten comment.** With `<!-- oops` in a `<div>` of a Markdown
  page, every link is lost up to an `A --> B` in a later Mermaid block, broken ones too.
- **A link inside `<pre>` can be called broken.** In an HTML table of a Markdown page, a `</pre>`
  that's indented by four spaces after a blank line doesn't count as the end tag.
- **Files that aren't documentation get suggestions,** such as macOS's `._index.md`, and
  `.git/refs/heads/fix.md` for a branch of that name.

### What else I tried, and found right
- 2,000 runs while a page and a folder were being swapped for symbolic links to the outside, and the
  page for a named pipe. None hung, panicked or reported anything from outside.
- FOLDER as a symbolic link, as `link/..`, after `--`, and with odd or non-UTF-8 names. Non-UTF-8
  bytes in `--front` and `--skip`.
- A page whose path is 6,000 bytes long, 6,000 folders with only 16 file descriptors, and a socket.
- A full or closed standard output, which exits with 3, and a report that's written into the folder.
- Pages cut short inside a UTF-8 or UTF-16 character, and character sets declared late or wrongly.
- HTML with `<title/>`, `<style/>` or CDATA in an SVG, `<xmp>`, conditional comments, and a script
  that writes a script.

I didn't try real failures of permission, since I ran as root.
