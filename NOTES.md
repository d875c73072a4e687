# Notes

## Open questions about the spec
None.

## Rules that must always hold
1. A page's distance is the fewest clicks that take me to it from the front page, and it's called
   stranded only if no clicks do. A redirect takes no click.
2. Once I add the suggested links, every readable page that isn't skipped can be reached.
3. If I leave out any one of the suggested links, some page that isn't skipped stays stranded.
4. A link is judged from each address at which its page is reached, and no circle of redirects or of
   symbolic links keeps the survey from ending.
5. A link inside a code example neither reaches a page nor is called broken.
6. The survey changes nothing, and reads nothing outside the folder.
7. If something can't be read, I'm told.
8. Each stranded page that isn't skipped is listed once under "Links to add". From a cluster's
   entry, I can reach each page that's listed after it as "then".
9. A report is never made from only some of the addresses, and a tree within the limit is never
   refused for its size.
10. A link that leads to a page without `--site` leads to the same page with it, so the option never
    strands a page or puts it farther away.
11. A skipped page is never counted, listed as a page, or given a suggested link, and nothing
    written on it is called broken. It needn't be reachable, and skipping it changes no other page's
    distance: its links are followed just when it's reached, and a click on it counts.
12. A page whose relative refresh only reloads it, by any of its names, is never a redirect. That's
    judged from the path that the report lists it by, and as without `--site`.

## Other rules
These add to what SPEC.md and README.md say.

### Pages
- The ending of a page's name may be in any case. A file is also a page if a symbolic link with a
  page's name points to it. Hard links are separate pages.
- A page that isn't valid UTF-8 is read by its byte order mark, or else by the character set that
  its HTML declares. With neither, its links' bytes are matched with the bytes of names.
- A folder's index is the first of index.html, index.htm, index.md, index.markdown, README.md and
  readme.md that it has, and then, with `--site`, _index.md. A link to a folder needs no slash, and
  is broken if there's no index.
- A symbolic link may be absolute, or pass through the folders above, if it spells the documentation
  folder's real path to come back in.
- A symbolic link out of the folder is reported and not read, and a link through it is broken. That
  holds even if another would lead back in, as in `latest -> /www/docs/v2` if /www is itself one.
- "Not read" lists the pages and folders that can't be read, and the symbolic links that lead
  nowhere or outside. They get no distance and no suggestion, and a link to one is broken.
- In the report, a byte of a name that isn't UTF-8 or isn't safe to print is written as `\xNN`.

### Links
- Markdown is read as CommonMark, with footnotes, and without its front matter. Inline links,
  references that are used, the `href` of `<a>` and `<area>`, and the `src` of `<frame>` and
  `<iframe>` count, each as one click. Images and comments don't.
- In a table, as GitHub defines one, each row is read by itself, and isn't split into cells. So a
  code span may cross a `|`, but not the end of a row.
- A Markdown autolink, such as `<https://example.org/docs/a>`, counts like any link with a host.
  One such as `<name@example.org>` is a `mailto:` link, which is ignored.
- A comment in a block of HTML may have blank lines, as long as the page closes it.
- Front matter is between `+++` lines, or between `---` lines if it has a setting and no prose.
- Code examples are fenced and indented blocks, code spans, `<pre>`, `<code>` and `<samp>`. One of
  those tags hides just what comes before its end tag, and nothing if it has none.
- In Markdown, `<script>` and `<textarea>` hide links in the same way inside a paragraph or another
  tag. One that begins a block of HTML, or is in an HTML page, needs no end tag to hide the rest.
- Without `--site`, a link that climbs out of the folder is broken, even if it comes back in.
- A backslash in HTML's links is a slash, as in a browser, and the report writes it as one.
- A link to another kind of file only needs that file to exist.
- A broken reference is reported at the line of its definition.
- Loops are cut off after their first lap. A lap is a symbolic link back to a folder that the
  address is in, and an address that goes round once is judged exactly. At each later lap, all that
  came before is cut off. Links are still followed from there, but one that climbs back into the
  part that was cut off is neither followed nor called broken. So with `a/l -> .`, q.md is called
  stranded if its only link is `../../../q.md` at a/l/l/p.md, though a browser gets there.
- Two names for a page in the same folder count as one address, and so do two addresses that differ
  only in what was cut off. The report gives just one of them, which may not be the one that's
  linked.
- A stranded page's links are judged at the addresses that it gets from the suggested links.

### With `--site`
These hold for links, frames and redirects' targets alike.
- The site's address needs no last slash, and a user's name in it is dropped. One that begins with
  `//`, or has a query or a fragment, is a wrong option.
- A link from the root lies in the site's path if it does by whole names, once its dots and escapes
  are undone. It leads to the same place from every address, so a broken one has no "when read at".
- A link to the site's host counts as one from the root. It may begin with `http://`, `https://` or
  `//`, and its host may be in any case, but its port has to be written alike.
- A relative link that climbs out of the folder goes on from the site's path, where `..` at the root
  stays there. There's no warning for a suggested link that leaves the site at another address.
- If a link's address ends in a name that isn't there, or in a folder that has no index, other names
  are tried in the folder that holds it. The first file is taken as if the link had named it, with
  no slash after it, and its links are judged from that folder. With none, the link is broken for
  the same reason as before. Nothing is tried for the top folder, or in the middle of a link.
  - For `index.html`, they're the names of that folder's index.
  - For any other `NAME.html`, they're NAME.md and NAME.markdown.
  - For any other NAME, they're NAME.html, NAME.htm, NAME.md and NAME.markdown.
- Among those names, a folder is passed over, and so is a symbolic link that leads nowhere or
  outside. If the link's own name, or its folder's only index, is such a link, nothing is tried.
- If `./` or `..` ends just where an address was cut off, in a folder with no index, the other names
  lie in the part that was cut off. So that link is neither followed nor called broken.
- `--front` finds its page by those names too, but still can't begin with `/` or climb out.

### With `--skip`
- A `*` may stand for no characters, or for a leading dot. All else matches exactly, even a byte
  that's shown as `\xNN`, and one last slash is dropped. A page's published names aren't matched.
- A pattern that's empty, begins with `/`, or has `.`, `..` or nothing for a name is a wrong option.
- A link to a skipped page isn't broken. But a redirect or a page that can't be read is never
  skipped, so a link to one may be broken even if a pattern matches its path.

### The limit on addresses
- Each address counts once, however many links lead there. Those of redirects, of other kinds of
  file and of pages that can't be read don't count.
- A link is tried for every stranded page that isn't skipped.
- Past the limit, standard error says "too many addresses".

### Redirects
- A refresh is read as a browser does, with any delay, in Markdown or in HTML. One in a code example
  or a comment isn't one, and nor is one that a browser passes over, such as `content="url=a.md"`
  with no delay. A target that's only a query or a fragment counts as none.
- A refresh that only reloads its page isn't a link, even inside `<noscript>`.
- A `<noscript>` lasts until the next `</noscript>`, or else to the end of the page. A refresh in it
  is compared with the file's links as the report would write them, without the spaces around them.
  A later refresh isn't one of those links.
- No suggested link goes on a redirect or to it. It can be its folder's index, and then no page is.
- A link that arrives at a redirect goes on to the target, which is judged like any link, from the
  address at which the redirect was reached. A redirect that no link arrives at isn't judged.
- If the target is broken, or there's a 21st redirect in a row, the link that was clicked is broken:
  "its redirect leads nowhere". If the target would be ignored, so is the link.
- If the front page is a redirect, the survey starts at the page where it ends, and the first line
  gives that address. There's no front page if it ends at no page or at a skipped one, or, as with
  `--front`, at an address that goes round a loop twice, from which no suggested link could climb to
  the top.

### Suggestions
- Among pages that all lead to each other, the entry is its own folder's index if any is, then the
  one nearest the top, then the first by name.
- A page that several suggested links lead to goes under the one that has the shortest way to it.
- The link goes on the nearest reachable index page in or above the entry's folder, passing over one
  that's skipped, or that a symbolic link also puts in another folder. Failing that it goes on the
  front page. The addresses at which it won't work are given in order of their bytes.
- Where pages have several addresses, a smaller set of links than the suggested one may exist.
