# stranded

`stranded` finds the pages of a documentation folder that no reader can reach by clicking from the
front page. It groups them into clusters, and suggests the few links that would reconnect them. It
also lists the broken links, and every page's distance in clicks from the front page. It runs on
Linux, reads Markdown and HTML, and changes nothing.

## Running it
Build the program from the top of this project.

    stet release -o out/stranded

Then run `out/stranded FOLDER`. Readers are taken to start at the folder's index page, such as
index.html, index.md or README.md. If yours start elsewhere, add `--front PAGE`.

These commands make a small folder that needs mending, and survey it.

    mkdir -p demo/v2/summer
    ln -s v2 demo/latest
    echo '[Guide](latest/)' > demo/index.md
    echo '[Setup](setup.md) `[example](tips.md)`' > demo/v2/index.md
    echo '[Cache](cache.md)' > demo/v2/summer/profiling.md
    touch demo/v2/tips.md demo/v2/summer/cache.md
    out/stranded demo

The program prints this report, and exits with 1.

    5 pages, 3 stranded. The front page is index.md

    Links to add
      In v2/index.md, link to summer/profiling.md
        entry  v2/summer/profiling.md
        then   v2/summer/cache.md
      In v2/index.md, link to tips.md
        entry  v2/tips.md

    Broken links
      v2/index.md:1: setup.md: there's no such file or folder
        when read at latest/index.md

    Clicks from the front page
       0  index.md
       1  v2/index.md
       -  v2/summer/cache.md
       -  v2/summer/profiling.md
       -  v2/tips.md

Each cluster under "Links to add" has a link, the `entry` page that it leads to, and `then` the other
pages that the entry leads to. Here tips.md is stranded because its only link is in a code example.

To mend the folder, add the two links and write the missing page.

    echo '[Profiling](summer/profiling.md) [Tips](tips.md)' >> demo/v2/index.md
    echo '# Setup' > demo/v2/setup.md
    out/stranded demo

Now every page has a distance, and the program exits with 0.

    6 pages, 0 stranded. The front page is index.md

    Clicks from the front page
       0  index.md
       1  v2/index.md
       2  v2/setup.md
       2  v2/summer/profiling.md
       2  v2/tips.md
       3  v2/summer/cache.md

| Exit code | What it means |
|-|-|
| 0 | There's nothing to mend. |
| 1 | A page is stranded, a link is broken, or something is listed under "Not read". |
| 2 | The folder or its front page can't be read, there are too many addresses, or an option is wrong. |
| 3 | The report couldn't be written. |

A page is a file whose name ends in .md, .markdown, .html or .htm, and a frame counts as a link.
NOTES.md has the finer rules. If a finding surprises you, look under [Limits](#limits) first.

## Symbolic links
Symbolic links give a page several addresses. In the example, v2/index.md is also at
latest/index.md. A page's links are judged from each address that's reached, as a browser would
judge them, so at latest/index.md, `..` undoes `latest`. NOTES.md says how loops are cut off.

A suggested link may lead to a different page from another address. A page that's reached that way,
without passing the entry, is marked `also`. If a suggested link won't work at some of the front
page's addresses, the report gives the first ten, and says if there are more.

## Redirects
A file with `<meta http-equiv="refresh">` is a redirect, which isn't a page but a way to one. It
takes no click, and its other links don't count. The first refresh decides, with two exceptions:
- If it has no target, or the target leads straight back to the file, that's an ordinary page at
  every address. This is judged from the file's own path, always as without `--site`.
- If it's inside `<noscript>`, and the file has any link, even an ignored one, that's spelled
  differently from the target, the file is a page. The refresh then counts as a link, of one click.

## Published sites
By default only relative links are followed, and they have to name their files exactly. Any other
link is ignored. If yours are written for the published site, say where that is, as a path from the
root or an http or https URL. Nothing is fetched.

    out/stranded docs --site /docs/
    out/stranded docs --site https://example.org/docs/

- `/docs/guide/` is then followed from the top of the folder. With a host, so is
  `https://example.org/docs/guide/`.
- A link that leaves the site's path, such as `/blog/` or `../blog/`, is ignored. One that climbs
  out and comes back in is followed.
- `install.html` finds install.md, and `faq` or `faq/` finds faq.html or faq.md, unless a file or a
  folder with an index has that very name. `_index.md` can be a folder's index.

## Skipping pages
To keep drafts and generated pages out of the report, give `--skip` for each, with or without
`--site`. Quote a pattern that has a `*`, so that the shell leaves it alone.

    out/stranded docs --skip drafts --skip node_modules --skip 'api/*.md'

- A pattern is a path relative to FOLDER, in which `*` stands for any characters within one name.
  It's matched with the path that the report lists a page by, and with the folders above it. So
  `drafts` covers drafts/old/a.md, but not drafts.md or guide/drafts/a.md.
- A skipped page isn't counted or listed, no suggested link goes on it or has it as its entry, and
  its broken links aren't reported. It can't be the front page.
- A reader can still click through it, so a page that a reachable draft links to isn't stranded.
- A link to a missing file is still broken, whatever its path, and nothing is left out of "Not read".

## Limits
### Size and time
A tree of 100,000 pages takes about 4 seconds and 400 MB.
- Symbolic links such as `home -> ..` can multiply the addresses, so there's a **limit of 5,000,000
  addresses** for all the pages together. Past it there's no report, and the error gives the last
  address reached, to show which symbolic links are at fault. Getting that far takes 5 to 20 seconds
  and 1 to 2.5 GB, or more if each page has many links.
- The addresses that a link to a stranded page is only tried at count too, so a tree may be refused
  though the suggested links would keep it within the limit. Skipped pages are still read, and their
  addresses count if they're reached.
- Choosing the entries for tens of thousands of interlinked stranded pages can take minutes, in one
  rare case: some of them lead to a new address of a reachable page, from which a suggested link
  would reach other pages than it does today.

### Files
- Nothing outside FOLDER is read. If docs/index.md points to ../README.md, survey the folder above,
  with `--front docs/index.md`.
- .mdx and .xhtml files aren't pages. A stranded one isn't mentioned, and a page whose only link is
  in one is called stranded.
- Hidden files and folders, such as .git, are surveyed unless they're skipped.
- `--skip` doesn't match a page's other addresses. With `latest -> v2`, `--skip latest` skips
  nothing, and doesn't say so.

### Links
- Fragments and queries aren't checked, so a link to `setup.md#gone` is fine if setup.md is there.
- `<a xlink:href>` and `<object data>` aren't followed.
- With `--site`, a link to a part of the site's path that's published from elsewhere, such as a
  /docs/api/ that another project builds, is called broken.
- A link may be suggested on a `<frameset>` page, where no reader would see it. Once it's written
  there, the survey counts it all the same.
- An address may pass through any number of symbolic links, though Linux stops at 40. So a page may
  be called reachable at an address that won't open.
- Links in ISO-2022-JP pages may be missed.

### Odd Markdown
- Text can be taken for front matter, which loses its links. That happens if a page begins with a
  `---` rule, and all that comes before the next `---` looks like YAML, as headings, lists and
  `See also: [b](b.md)` do.
- A fence just after `</summary>`, with no blank line, isn't a code example. So an `<a href>` that's
  shown there counts, and a refresh makes the whole page a redirect.
- A comment that's left open in a block of HTML lasts until any later `-->`, even an arrow in a
  diagram. Every link before that is lost, including the broken ones.
- A `</pre>` that's indented by four spaces after a blank line, as it may be in an HTML table, doesn't
  count as the end tag. So a link inside that `<pre>` counts, and may be called broken.

### Files that have a refresh
A real page can be **taken for a redirect,** and then the pages that it links to may be called
stranded. That happens in these cases:
- It reloads itself from the root, by a full URL, by a published name, by climbing out of the folder
  and back in, or only at another of its addresses. A link to it may be called broken too.
- It's in a circle of two or more files, such as a slide show. A link to it is called broken.
- It moves on after a long delay, as when a session expires.
- Its refresh is inside `<noscript>`, and scripts write all of its other links.

A redirect can also be **taken for a page,** so that it's counted, takes a click and may be called
stranded. That happens in these cases:
- Its refresh is inside `<noscript>`, and it has a link in a footer, or links to its target by
  another spelling, such as `./v2/` for `v2/`.
- It reloads itself at its own path, but leads elsewhere from another address. That refresh isn't
  followed.

### Site generators
No site generator is assumed, so **some generators' links are misjudged, with no warning,** even with
`--site`. If yours writes any of these, survey the HTML that it builds, though that won't help with
`<code>`, `<base>` or `<template>`.
- Some links are **judged from the wrong folder.** A page's links are judged from the folder that it
  was found in, even if the link to it said `faq/`. Hugo, and Jekyll with pretty permalinks, publish
  faq.md as faq/index.html, where `../install/` works and `install/` doesn't. The survey has those
  the other way round.
- Some are **not followed,** so a page may be called stranded. They are a link that's indented after
  MkDocs's `!!! note` and a blank line, one from the root that leaves out the site's path for
  Docusaurus or VitePress to add, a bare URL in Markdown, one inside `<code>` as in Javadoc, and one
  in a Markdown table between two stray backticks in its own row.
- A link that a template writes is either **not followed or called broken.** That goes for Jekyll's
  `{% link %}` and `{{ site.baseurl }}`, and for Hugo's `{{< ref >}}`.
- A link is **called broken** if it relies on `<base>`, which is ignored. So is one to an address
  that isn't its file's name, as with `permalink`, `slug` or `aliases` in front matter, Jekyll's
  posts, Hugo's lowercased names and Docusaurus's numbered ones. So is one to a page that the
  generator makes, such as a list of tags, or to a file that it copies in from outside the folder.
- A link is **counted, though no reader can click it,** in Jekyll's `{% highlight %}`, in `$math$`,
  in an unused footnote or `<template>`, or in a `<style>` that's inside a Markdown paragraph.

## What's proved, and what's tested
The proofs cover the middle of the job. Reading the folder comes before them and printing the report
comes after, and both are only tested, apart from the last rule below. They say nothing about a run
that crashes or runs out of memory, or about how long a run takes.

They're about an imagined reader, who is defined in src/reader.stet and src/tours.stet. That reader
clicks the links that the program found, on skipped pages too, and goes through up to 20 redirects
in a click. Unlike a browser, the reader passes over a link that climbs back out of a loop of
symbolic links after two laps. NOTES.md has an example.

For any tree, with or without `--site` and `--skip`, it's **proved** that:
- A page's distance is the fewest clicks that take the reader to it, and it has none only if no
  clicks do.
- The list of distances has each page once, unless it's skipped, and then not at all.
- Leaving out any one of the suggested links strands some page that isn't skipped.
- Only stranded pages that aren't skipped are under the suggested links, and none is there twice.
- The reader can go on from an entry to each page that's marked `then`, by links that are there now.
- The front page isn't skipped, and no suggested link goes on a skipped page or has one as its
  entry. But if the link's page has several addresses, it may lead to a skipped page from another.
- A link is listed as broken if it fails at any address that the reader can reach once the suggested
  links are added, unless its page is skipped. No other link is, and the reason given is right.
- A link that leads to a page without `--site` leads to the same page with it, so from the same
  front page none is stranded or farther away.
- The survey ends, whatever circles the redirects or the symbolic links make.
- There's no report if the reader can come to more addresses than the limit, once the suggested
  links are added.
- A tree is refused for its size only if the reader can pass the limit today, or with at most one
  link added for each stranded page that isn't skipped. Those needn't be the suggested links.
- The report has a line for each suggested link, spelled just as the survey tried it.

It's **checked on every run** that the suggested links reach every readable page that isn't skipped,
and so that each stranded one is under some link. The check is proved right for that reader, and the
program would stop rather than print links that fail it. That it never has to stop is only tested.

The compiler checks that the program changes no file, and the runtime keeps it inside FOLDER.

The rest is **only tested**. No proof says that the program does these things rightly:
- It lists the folder, decodes its files, and tells which are pages, which are redirects and which
  can't be read.
- It finds links, frames and a redirect's target, and leaves out code examples.
- It tells whether a link is relative or lies in the site's path, and what its dots, escapes, query
  and fragment mean.
- It reads `--front`, `--site` and `--skip`, and tells which pages a pattern covers.
- It finds the same files and pages with `--site` as without, and loses no link or redirect.
- It finds where a symbolic link leads, which file is a folder's index, and which has a published
  name. The reader in the proofs takes those from the program, so a mistake there would be in both.
- It chooses which page is an entry and which page gets the link, and makes each link lead to the
  entry that's listed under it. It also chooses which pages are marked `also`, and under which link.
- It sets the limit at 5,000,000, and chooses the link that's tried for a stranded page and the
  address that a refusal gives.
- It prints the report, with its totals, its order and the addresses under a broken or a suggested
  link, and chooses the exit code.

test/model.py covers most of those by comparing the report with a slow reader's findings, on random
trees of real files, with and without loops, redirects, `--site` and `--skip`. It also writes in the
suggested links, and leaves each one out in turn. The tests in src/end_to_end/ check small cases, one
subject to a file, and src/entry_choice.tests compares the choice of entries with a slow one.

test/large.py runs large and awkward trees. test/growth.py checks that the time grows in step with
the pages, and not with the length of their addresses, on a few kinds of tree. test/limit.py runs
trees on both sides of the limit. Memory was measured by hand. Failures of permission are tested on
a simulated disk only.

To check it all, run `stet prove --thorough` and then `stet test --thorough --scripts`.
