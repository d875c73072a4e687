"""Draws random trees of real files for model.py, and writes their links in many spellings."""
import html
import os
import posixpath
import re
import urllib.parse
from typing import NamedTuple

from reader import ABOVE_TOP, INDEX_NAMES, MISSING, Click, Link, Published, Site

# "\udce9" is the byte e9, which isn't UTF-8.
ODD_NAMES = ["a b", "é", "50%", "%41", "c#d?", "x:y", "(p)&amp;", "`<q>`", "\udce9", "l\nf\\", ".h"]
EXTENSIONS = [".md", ".md", ".markdown", ".html", ".htm", ".HTML", ".Md"]
LEAVING = ["https://host/p.md", "//host/p.md", "/p.md", "mailto:a@b", "\\\\host\\p.md", "\\p.md"]
STAYING = ["#top", "?page=2"]

# Each of these leaves any site that's drawn.
OTHER_HOSTS = ["https://host/p.md", "//example.org:1/", "ftp://example.org/", "//example.org.uk/"]

# Names that bring a link back to where it was.
DETOURS = [[]] * 12 + [["."], ["%2e"], ["x", ".."], ["x", ".%2E"], ["x", "", "..", ".."], [".", "", ".."]]

# In each of these, URL stands on the line that the link is reported at.
HTML_LINKS = ['<a href="URL">x</a>', "<p><A class=x HREF='URL'><code>x</code></A>", '<area href="URL">']
HTML_LINKS += ['<frameset><FRAME name=x SRC="URL"></frameset>', '<p>\n<iframe src="URL"></iframe>']
MARKDOWN_LINKS = [
    "[x](URL)",
    'Some\ntext ` [x](<URL> "title")',
    "> - [![x](logo.png)](URL)",
    "1. x\n\n    [`x`](URL)",
    "[x][LABEL]\n\n[LABEL]: URL",
    "[LABEL]: <URL> 'title'\n\n# [LABEL]",
]

# And in these, it isn't a link.
HTML_DECOYS = [
    '<pre>\n\n<a href="URL">x</a></pre>',
    '<code><a href="URL">x</a></code>',
    '<samp><a href="URL">x</a></samp>',
    '<!-- <a href="URL">x</a> -->',
    '<img src="URL">',
    '<pre><iframe src="URL"></iframe></pre>',
    '<!-- <frame src="URL"> -->',
    '<iframe href="URL"></iframe><a src="URL">x</a>',
    """<script>'<a href="URL">'</script>""",
    "<p>[x](URL)</p>",
]
MARKDOWN_DECOYS = [
    "`[x](URL)`",
    "``a`\n[x](URL)``",
    "```\n\n[x](URL)\n```",
    "- ~~~\n  [x](URL)\n  ~~~",
    "# x\n    [x](URL)",
    "![x](URL)",
    "[LABEL]: URL",
]

# Each of these is a refresh that goes to URL, by the WHATWG's HTML standard.
REFRESHES = ["0; url=URL", "5;uRL='URL'", ' 1.5 , Url = "URL" x', "0; URL", ".5,'URL", "300 url=URL "]
METAS = ['<meta http-equiv="refresh" content="TEXT">', '<head><META CONTENT="TEXT" HTTP-EQUIV=Refresh />']

# In the first of these lists META is inside <noscript>, and in the second it isn't.
NOSCRIPTS = ["<noscript>META</noscript>", "<div><NOSCRIPT class=x>\n\n<p>META</p>\n\n</noscript></div>"]
NOT_NOSCRIPTS = ["META"] * 6 + ["<noscript>x</NOSCRIPT>META", "<p>META<noscript></noscript>"]
NOT_NOSCRIPTS += ["<p><!-- <noscript> -->META", "<pre><noscript></pre>META"]

# These stay on their page, and decide that it's an ordinary one.
RELOADS = ["300", "0;", "0; url=", "0; url=''", "0; url=#top", "0; ' ?page=2'"]

# And these decide nothing.
FALSE_METAS = ["<pre>META</pre>", "<code>META</code>", "<!-- META -->", "<script>'META'</script>"]
FALSE_METAS += ['<meta name=refresh content="0; URL">', '<meta http-equiv=refresh content="url=URL">']
MARKDOWN_FALSE_METAS = ["`META`", "```html\nMETA\n```", "# x\n    META", "![META](logo.png)"]


def draw_address(rng, names):
    path = "/" + "".join(f"{name}/" for name in rng.choices(names, k=rng.randint(0, 2)))
    host = rng.choice([None, "example.org", "example.org:8080"])
    spelled = encode(rng.choice([path, path[:-1] or "/"]))
    return Published(path, host, f"https://{host}{spelled}" if host else spelled)


class Names(NamedTuple):
    """The few names that a tree is made of, so that a random link often finds something."""

    a: str  # These two are for folders, and for symbolic links to them.
    b: str
    s: str  # And these are only for symbolic links.
    t: str
    index: str
    common: list  # of files, with the index first
    rare: list  # of files. It grows if the tree gets a pipe or a README.

    def folders(self):
        a, b = self.a, self.b
        return ["", a, b, f"{a}/{a}", f"{a}/{b}", f"{b}/{a}"]

    def steps(self):
        """Returns the names that may be in the middle of a path."""
        return [self.a, self.b, self.s, self.t]


def draw(rng, base, is_published=False):
    """Makes a tree in base/docs, and returns it with the link that leads to its front page."""
    top = f"{base}/docs"
    names = draw_names(rng, is_published)
    files = make_files(rng, top, names)
    make_unreadable_pages(rng, top, names)
    make_symlinks(rng, top, names, files)
    if rng.random() < 0.2:
        make_page_by_symlink(top, names)

    site = Site(top, draw_address(rng, [names.a, names.b, "docs"]) if is_published else None)
    add_refreshes(rng, site, names)
    add_links(rng, site, names)
    settle_redirects(site)
    return site, "." if rng.random() < 0.6 else random_path(rng, site, names, names.index)


def draw_names(rng, is_published):
    is_odd = rng.random() < 0.5
    a, b, s, t, p, q = rng.sample(ODD_NAMES, 6) if is_odd else "abstpq"
    index, other_index = rng.sample(INDEX_NAMES + (["_index.md"] if is_published else []), 2)
    if is_published:
        q = rng.choice([a, b, s, q])  # So a page may have a folder's name.
    common = [index, p + rng.choice(EXTENSIONS), q + rng.choice(EXTENSIONS)]
    return Names(a, b, s, t, index, common, [other_index, "notes.txt"])


def make_files(rng, top, names):
    """Makes the folders, with some empty files in them, and returns those files' paths."""
    files = []
    for folder in names.folders():
        os.makedirs(f"{top}/{folder}", exist_ok=True)
        for name in names.common + names.rare:
            path = posixpath.join(folder, name)
            if path == names.index or rng.random() < (0.6 if name in names.common else 0.2):
                files.append(path)
                open(f"{top}/{path}", "w").close()
    return files


def make_unreadable_pages(rng, top, names):
    """Makes a page outside the tree, which mustn't be read, and perhaps one inside that can't be."""
    outside = f"{os.path.dirname(top)}/outside"
    os.mkdir(outside)
    with open(f"{outside}/index.md", "w") as file:
        file.write("[x](private.md)")
    if rng.random() < 0.4:
        os.mkfifo(f"{top}/{names.a}/pipe.md")  # Even root can't read this as a page.
        names.rare.extend(["pipe.md"] * 2)


def make_symlinks(rng, top, names, files):
    """They lead to pages and to folders, and some loop, dangle or lead outside."""
    base, folders = os.path.dirname(top), names.folders()
    pages = [path for path in files if not path.endswith(".txt")] + [names.index] * 4
    for _ in range(rng.randint(0, 10)):
        folder = rng.choice(folders)
        if rng.random() < 0.5:
            name = rng.choice(names.common)
            target = rng.choice(pages + ["../outside/index.md", f"{names.s}/{names.index}"])
        else:
            name = rng.choice(names.steps())
            others = [names.s, f"{names.a}/{names.t}", f"{folder}/{name}", "..", "../outside"]
            target = rng.choice(folders * 2 + others)
        at = f"{top}/{folder}/{name}"
        spellings = [f"{top}/{target}", os.path.relpath(f"{top}/{target}", f"{top}/{folder}")]
        spellings.append(os.path.relpath(base, f"{top}/{folder}") + f"/docs/{target}")
        if not os.path.lexists(at):
            os.symlink(rng.choice(spellings), at)


def make_page_by_symlink(top, names):
    """Only a symbolic link gives this file a page's name."""
    open(f"{top}/{names.b}/README", "w").close()
    os.symlink(f"../{names.b}/README", f"{top}/{names.a}/about.md")
    names.rare.extend(["README", "about.md"])


def add_refreshes(rng, site, names):
    """Gives some files a refresh, which may lead away, lead back, or only look like one."""
    paths = [posixpath.join(site.top, folder, name) for folder in names.folders() for name in names.common]
    aliased = {os.path.realpath(path) for path in paths if os.path.islink(path)}
    share_of_redirects = rng.choice([0, 0.15, 0.4])
    for page in site.links:
        if rng.random() < 0.3:
            add_false_meta(rng, site, page, random_path(rng, site, names, page))
        if rng.random() < share_of_redirects:
            add_refresh(rng, site, page, random_path(rng, site, names, page))
        elif rng.random() < (0.5 if f"{site.top}/{page}" in aliased else 0.1):
            add_refresh(rng, site, page, path_back(rng, site, names, page))
        elif rng.random() < 0.1:
            add_text(site, page, meta(rng, rng.choice(RELOADS)) + meta(rng, "0; URL"), "gone.md")


def add_links(rng, site, names):
    for page in site.links:
        if page in site.fallbacks and rng.random() < 0.5:
            add_stub_text(rng, site, page, random_path(rng, site, names, page))
            continue
        for _ in range(rng.randint(0, 3)):
            add_decoy(rng, site, page, random_path(rng, site, names, page))
            add_link(rng, site, page, random_path(rng, site, names, page))


def settle_redirects(site):
    """A file with a refresh in <noscript> is a page if it got another link. Redirects aren't pages."""
    for page, refresh in site.fallbacks.items():
        if site.spellings[page] - {refresh.url}:
            del site.redirects[page]
            site.links[page] += [refresh] if refresh.path else []

    for redirect in site.redirects:
        del site.links[redirect]


def random_path(rng, site, names, address):
    """Returns a path that usually leads somewhere from the address."""
    for _ in range(12):
        climbs = [".."] * rng.choice([0, 0, 0, 1, 1, 2])
        steps = rng.choices(names.steps(), k=rng.choice([0, 1, 1, 2, 3]))
        last = rng.choice(names.common * 2 + names.rare + [".", "./", "x/..", f"{names.index}/", None])
        path = "/".join(climbs + steps + ([last] if last else [])) or "."
        if site.published:
            path = as_published(rng, site, names, path)
            if site.click(address, path) == Click() and rng.random() < 0.8:
                continue
        fault = site.click(address, path).fault
        if fault is None or fault not in (MISSING, ABOVE_TOP) and rng.random() < 0.5:
            break
    return path


def as_published(rng, site, names, path):
    """Returns a path that may have another ending, and come by way of the site's own path."""
    if rng.random() < 0.5:
        ending = rng.choice(["", "/", ".html", ".html/"])
        path = re.sub(r"\.(md|markdown|html?)$", ending, path.replace(names.index, "index.md"))
    own = site.published.path
    root = rng.choice([own, own, own, f"/{names.a}/", f"/{names.a}/..{own}", f"{own[:-1] or '/'}-old/"])
    back = "../" * rng.randint(1, 4) + rng.choice([own[1:], own[1:].partition("/")[2]])
    return rng.choice(["", "", root, back]) + path


def path_back(rng, site, names, page):
    """Returns a path that leads to the page, or nearly, by any of its names."""
    tries = [random_path(rng, site, names, page) for _ in range(10)]
    found = [path for path in tries if site.request(page, path).page == page]
    own = posixpath.basename(page)
    return rng.choice(found + [own, f"{own}/", "../" * rng.randint(0, 2) + page])


def draw_pattern(rng, paths):
    """Returns one of the paths, or that of a folder above it, in which some names may have a star."""
    names = rng.choice(paths).split("/")
    names = names[: rng.choice([len(names), rng.randint(1, len(names))])]
    for at, name in enumerate(names):
        start, end = sorted(rng.choices(range(len(name) + 1), k=2))
        names[at] = rng.choice([name, name, f"{name[:start]}*{name[end:]}"])
    return "/".join(names) + rng.choice(["", "", "/"])


def is_markdown(page):
    return not page.lower().endswith((".html", ".htm"))


def add_text(site, page, template, url):
    """Returns the line that the URL is on."""
    text = site.texts[page]
    text += template.replace("LABEL", f"label {len(text)}") + "\n\n"
    site.texts[page] = text.replace("URL", url)
    return text[: text.index("URL")].count("\n") + 1


def spell(rng, site, path, is_href):
    """Returns one of the URLs that mean this path, by the WHATWG's URL standard."""
    slashes = ["/", "/", "\\"] if is_href else ["/"]
    *folders, last = encode(path.removeprefix("/"), safe=rng.choice(["/", "/()&;é"])).split("/")
    folders = [step for name in folders for step in rng.choice(DETOURS) + [name]]
    url = "".join(name + rng.choice(slashes) for name in folders + rng.choice(DETOURS)) + last
    if path.startswith("/"):
        host = site.published.host
        origins = ["", f"//{host}", f"https://{host}", f"http://{host}".upper()] if host else [""]
        url = rng.choice(origins) + rng.choice(slashes) + url
    return url + rng.choice(["", "", "#a/b", "?a=/&b#c"])


def add_link(rng, site, page, path):
    is_href = not is_markdown(page) or rng.random() < 0.2
    url = spell(rng, site, path, is_href)
    if not is_href:
        template = rng.choice(MARKDOWN_LINKS)
        escaped = re.sub(r"[()&]", rng.choice([r"\\\g<0>", lambda c: f"&#{ord(c[0])};"]), url)
    else:
        template, escaped = rng.choice(HTML_LINKS), html.escape(url)
    shown = url.replace("\\", "/")
    site.spellings[page].add(shown)
    site.links[page].append(Link(path, shown, add_text(site, page, template, escaped)))


def leaving(site):
    return OTHER_HOSTS if site.published else LEAVING


def add_decoy(rng, site, page, path):
    if rng.random() < 0.2:
        url = rng.choice(leaving(site) + STAYING)
        site.spellings[page].add(url.replace("\\", "/"))
        add_text(site, page, HTML_LINKS[0], url)
    else:
        templates = HTML_DECOYS + (MARKDOWN_DECOYS if is_markdown(page) else [])
        add_text(site, page, rng.choice(templates), encode(rng.choice([path, "gone.md"])))


def add_stub_text(rng, site, page, path):
    """Adds a decoy, and perhaps a link that's spelled just as the page's refresh is."""
    add_decoy(rng, site, page, path)
    refresh = site.fallbacks[page]
    if rng.random() < 0.5:
        line = add_text(site, page, rng.choice(HTML_LINKS), html.escape(refresh.url))
        site.links[page] += [refresh._replace(line=line)] if refresh.path else []


def meta(rng, content):
    return rng.choice(METAS).replace("TEXT", html.escape(content))


def add_refresh(rng, site, page, path):
    is_internal = rng.random() < 0.9
    url = spell(rng, site, path, True) if is_internal else rng.choice(leaving(site))
    later = meta(rng, rng.choice(RELOADS + ["0; gone.md"])) if rng.random() < 0.3 else ""
    is_fallback = rng.random() < 0.25
    wrapper = rng.choice(NOSCRIPTS if is_fallback else NOT_NOSCRIPTS)
    template = wrapper.replace("META", meta(rng, rng.choice(REFRESHES)) + later)
    line = add_text(site, page, template, html.escape(url))
    if is_internal and site.without_site().request(page, path).page == page:
        site.reloads[page] = path
    else:
        site.redirects[page] = path if is_internal else None
        if is_fallback:
            site.fallbacks[page] = Link(site.redirects[page], url.replace("\\", "/"), line)


def add_false_meta(rng, site, page, path):
    template = rng.choice(FALSE_METAS + (MARKDOWN_FALSE_METAS if is_markdown(page) else []))
    add_text(site, page, template.replace("META", meta(rng, "0; URL")), encode(path))


def encode(path, safe="/"):
    return "".join(c if c in safe else urllib.parse.quote(os.fsencode(c)) for c in path)


def write_pages(site, suggestions):
    """Writes the files, with each suggested link just as the report spells it."""
    for page, text in site.texts.items():
        for source, url in suggestions:
            if source == page:
                text += f"[x]({url})\n" if is_markdown(page) else f'<a href="{url}">x</a>\n'
        with open(f"{site.top}/{page}", "w", encoding="utf-8") as file:
            file.write(text)
