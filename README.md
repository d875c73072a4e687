# stranded

Finds the pages of a documentation folder that no reader can reach, groups them into clusters, and
suggests the few links that would reconnect them. It also lists the broken links, and every page's
distance in clicks from the front page. It reads Markdown and HTML, and changes nothing.

## Running it
Build it with `stet release -o out/stranded`. Then run `out/stranded FOLDER`, adding `--front PAGE`
if readers don't start at the folder's index page. For example:

    mkdir -p demo/v2/summer
    ln -s v2 demo/latest
    echo '[Guide](latest/)' > demo/index.md
    echo '[Setup](setup.md) `[example](tips.md)`' > demo/v2/index.md
    echo '[Cache](cache.md)' > demo/v2/summer/profiling.md
    touch demo/v2/tips.md demo/v2/summer/cache.md
    out/stranded demo

prints

    5 pages, 3 stranded. The front page is index.md

    Links to add
      In v2/index.md, link to summer/profiling.md
        entry  v2/summer/profiling.md
        then   v2/summer/cache.md
      In v2/index.md, link to tips.md
        entry  v2/tips.md

    Broken links
      v2/index.md:1: setup.md: there's no such file or folder
        when read at latest/index.md

    Clicks from the front page
       0  index.md
       1  v2/index.md
       -  v2/summer/cache.md
       -  v2/summer/profiling.md
       -  v2/tips.md

Each cluster is a link to add, its entry page, and the other pages that the entry leads to. A page
is marked `also` if the link leads to it from another address, without passing the entry. The exit
code is 0 if there's nothing to mend, 1 if there is, 2 if the folder or its front page can't be
read, there are too many addresses or an option is wrong, and 3 if the report couldn't be written.

Symbolic links give a page several addresses, and its links are judged from each one that's reached,
as a browser would: at latest/index.md, `..` undoes `latest`. NOTES.md says how loops are cut off,
and has the other details. A frame counts as a link. If a suggested link won't work at some of the
front page's addresses, the report gives the first ten, and says if there are more.

A tree of 100,000 pages takes about 4 seconds and 400 MB. But symbolic links such as `home -> ..`
can multiply the addresses, so there's a **limit of 5,000,000 addresses** for all the pages
together, counting those that a link to a stranded page is tried at. Past it there's no report, and
the error gives the last address reached, to show which symbolic links are at fault. Getting that
far takes 5 to 20 seconds and 1 to 2.5 GB, or more if each page has many links.

There are some other limits:
- Nothing outside FOLDER is read. If docs/index.md points to ../README.md, survey the folder above,
  with `--front docs/index.md`.
- An address may pass through any number of symbolic links, though Linux stops at 40. So a page may
  be called reachable at an address that won't open.
- Links in ISO-2022-JP pages may be missed.
- Choosing the entries for tens of thousands of interlinked stranded pages can take minutes, in one
  rare case: some of them lead to a new address of a reachable page, from which a suggested link
  would reach other pages than it does today.

## Redirects
A file with `<meta http-equiv="refresh">` is a redirect, which isn't a page but a way to one. It
takes no click, and its other links don't count. The first refresh decides, with two exceptions:
- If it has no target, or the target leads straight back to the file, that's an ordinary page at
  every address. This is judged from the file's own path, always as without `--site`.
- If it's inside `<noscript>`, and the file has any link, even an ignored one, that's spelled
  differently from the target, the file is a page. The refresh then counts as a link, of one click.

Those rules **still misjudge** some files.
- **A real page is taken for a redirect,** so the pages that it links to may be called stranded:
  - if it reloads itself from the root, by a full URL, by a published name, by climbing out of the
    folder and back in, or only at another of its addresses. A link to it may be called broken too.
  - if it's in a circle of two or more files, such as a slide show. A link to it is called broken.
  - if it moves on after a long delay, as when a session expires.
  - if its refresh is inside `<noscript>`, and scripts write all of its other links.
- **A redirect is taken for a page,** so it's counted, takes a click and may be called stranded:
  - if its refresh is inside `<noscript>`, and it has a link in a footer, or links to its target by
    another spelling, such as `./v2/` for `v2/`.
  - if it reloads itself at its own path, but leads elsewhere from another address. That refresh
    isn't followed.

## Published sites
By default only relative links are followed, and they have to name their files exactly. If yours are
written for the published site, say where that is, as a path or an http or https URL. Nothing is
fetched.

    out/stranded docs --site /docs/
    out/stranded docs --site https://example.org/docs/

- `/docs/guide/` is then followed from the top of the folder. With a host, so is
  `https://example.org/docs/guide/`.
- A link that leaves the site's path, such as `/blog/` or `../blog/`, is ignored. One that climbs
  out and comes back in is followed.
- `install.html` finds install.md, and `faq` or `faq/` finds faq.html or faq.md, unless a file or a
  folder with an index has that very name. `_index.md` can be a folder's index.

## Skipping pages
To keep drafts and generated pages out of the report, give `--skip` for each, with or without
`--site`. Quote a pattern that has a `*`, so that the shell leaves it alone.

    out/stranded docs --skip drafts --skip node_modules --skip 'api/*.md'

- A pattern is a path relative to FOLDER, in which `*` stands for any characters within one name.
  It's matched with the path that the report lists a page by, and with the folders above it. So
  `drafts` covers drafts/old/a.md, but not drafts.md or guide/drafts/a.md.
- A skipped page isn't counted or listed, no suggested link goes on it or has it as its entry, and
  its broken links aren't reported. It can't be the front page.
- A reader can still click through it, so a page that a reachable draft links to isn't stranded. For
  the same reason skipped pages are still read, and their addresses count toward the limit.
- A link to a missing file is still broken, whatever its path, and nothing is left out of "Not read".

## Site generators
No site generator is assumed, so **some generators' links are misjudged, with no warning,** even with
`--site`. If yours writes any of these, survey the HTML that it builds, though that won't help with
`<code>`, `<base>` or `<template>`.
- **Judged from the wrong folder:** a page's links are judged from the folder that it was found in,
  even if the link to it said `faq/`. Hugo, and Jekyll with pretty permalinks, publish faq.md as
  faq/index.html, where `../install/` works and `install/` doesn't. The survey has those the other
  way round.
- **Not followed,** so a page may be called stranded: a link that's indented after MkDocs's
  `!!! note` and a blank line, one from the root that leaves out the site's path for Docusaurus or
  VitePress to add, a bare URL in Markdown, one inside `<code>` as in Javadoc, and one in a Markdown
  table between two stray backticks in its own row.
- **Not followed, or called broken:** a link that a template writes, such as Jekyll's `{% link %}`
  and `{{ site.baseurl }}`, or Hugo's `{{< ref >}}`.
- **Called broken:** a link that relies on `<base>`, and one to an address that isn't its file's
  name, as with `permalink`, `slug` or `aliases` in front matter, Jekyll's posts, Hugo's lowercased
  names and Docusaurus's numbered ones. So is one to a page that the generator makes, such as a list
  of tags, or to a file that it copies in from outside the folder.
- **Counted, though no reader can click it:** a link in Jekyll's `{% highlight %}`, in `$math$`, an
  unused footnote or `<template>`, or in a `<style>` that's inside a Markdown paragraph.

## What's proved, and what's tested
The proofs cover the middle of the job. Reading the folder comes before them and printing the report
comes after, and both are only tested, apart from the last rule below. They say nothing about a run
that crashes or runs out of memory, or about how long a run takes.

They're about an imagined reader, who is defined in src/reader.stet and src/tours.stet. That reader
clicks the links that the program found, on skipped pages too, and goes through up to 20 redirects
in a click. Unlike a browser, the reader passes over a link that climbs back out of a loop of
symbolic links after two laps. NOTES.md has an example.

For any tree, with or without `--site` and `--skip`, it's **proved** that:
- A page's distance is the fewest clicks that take the reader to it, and it has none only if no
  clicks do.
- The list of distances has each page once, unless it's skipped, and then not at all.
- Leaving out any one of the suggested links strands some page that isn't skipped.
- Only stranded pages that aren't skipped are under the suggested links, and none is there twice.
- The reader can go on from an entry to each page that's marked `then`, by links that are there now.
- The front page isn't skipped, and no suggested link goes on a skipped page or has one as its
  entry. But if the link's page has several addresses, it may lead to a skipped page from another.
- A link is listed as broken if it fails at any address that the reader can reach once the suggested
  links are added, unless its page is skipped. No other link is, and the reason given is right.
- A link that leads to a page without `--site` leads to the same page with it, so from the same
  front page none is stranded or farther away.
- The survey ends, whatever circles the redirects or the symbolic links make.
- There's no report if the reader can come to more addresses than the limit, once the suggested
  links are added.
- A tree is refused for its size only if the reader can pass the limit today, or with at most one
  link added for each stranded page that isn't skipped. Those needn't be the suggested links.
- The report has a line for each suggested link, spelled just as the survey tried it.

It's **checked on every run** that the suggested links reach every readable page that isn't skipped,
and so that each stranded one is under some link. The check is proved right for that reader, and the
program would stop rather than print links that fail it. That it never has to stop is only tested.

The compiler checks that the program changes no file, and the runtime keeps it inside FOLDER.

The rest is **only tested**:
- Reading the folder: listing it, decoding its files, and telling which are pages, which are
  redirects and which can't be read.
- Finding links, frames and a redirect's target, and leaving out code examples.
- Reading a link: whether it's relative or lies in the site's path, and what its dots, escapes,
  query and fragment mean.
- Reading `--front`, `--site` and `--skip`, and telling which pages a pattern covers.
- That `--site` finds the same files and pages as a run without it, and loses no link or redirect.
- Where a symbolic link leads, which file is a folder's index, and which is found by a published
  name. The reader in the proofs takes those from the program, so a mistake there would be in both.
- Which page is chosen as an entry, which page gets the link, and that each link leads to the entry
  that's listed under it. Likewise, which pages are marked `also`, and which link they're under.
- That the limit is 5,000,000, which link is tried for a stranded page, and the address that a
  refusal gives.
- Printing the report, with its totals, its order and the addresses under a broken or a suggested
  link, and choosing the exit code.

test/model.py covers most of those by comparing the report with a slow reader's findings, on random
trees of real files, with and without loops, redirects, `--site` and `--skip`. It also writes in the
suggested links, and leaves each one out in turn. src/entry_choice.tests compares the choice of entries
with a slow one. test/growth.py checks that the time grows in step with the pages, and not with the
length of their addresses, on a few kinds of tree. test/limit.py runs trees on both sides of the
limit. Memory was measured by hand. Failures of permission are tested on a simulated disk only.
