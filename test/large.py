#!/usr/bin/env python3
"""Runs the built program on large and awkward trees, each of which should take seconds at most."""
import os
import re
import sys

from files import link, write
from program import survey


def many_pages(folders):
    """Every other folder is reachable. The rest each hold ten stranded rings of ten pages."""
    write("many/index.md", "".join(f"[x](v1/{n}/0.md) [y](latest/{n}/0.md)\n" for n in range(0, folders, 2)))
    os.symlink("v1", "many/latest")
    for folder in range(folders):
        for page in range(100):
            following = page // 10 * 10 + (page + 1) % 10 if folder % 2 else (page + 1) % 100
            text = f"Some text, with `code`.\n\n- [next]({following}.md) [top](../../index.md)\n\n"
            write(f"many/v1/{folder}/{page}.md", text * 5)

    report = survey("many")
    assert report.startswith(f"{folders * 100 + 1:,} pages, {folders * 50:,} stranded")
    assert report.count("link to") == folders * 5 and "100  v1/0/99.md" in report

    # The reachable folders are now only reached through skipped pages, and each ring loses a page.
    report = survey("many", "--skip", "v1/*/*0.md")
    assert report.startswith(f"{folders * 90 + 1:,} pages, {folders * 45:,} stranded")
    assert report.count("link to") == folders * 5 and "100  v1/0/99.md" in report


def published_pages(count):
    """Each section's page stands in for its folder, and no link names a file."""
    write("published/_index.md", "".join(f"[x](/docs/{n}/)\n" for n in range(count)))
    for n in range(count):
        write(f"published/{n}.md", f"[down](../docs/{n}/a.html)")
        write(f"published/{n}/a.md", "[up](./) <https://example.org/docs>")

    report = survey("published", "--site", "https://example.org/docs/")
    assert report.startswith(f"{2 * count + 1:,} pages, 0 stranded") and "Broken" not in report


def many_homes(count):
    """The front page has an address in each section, where none of the suggested links works."""
    write("homes/index.md", "[Contents](/contents.md)")
    write("homes/contents.md", "".join(f"[x]({n}/intro.md)\n" for n in range(count)))
    for n in range(count):
        link(f"homes/{n}/home.md", "../index.md")
        write(f"homes/{n}/intro.md", "[Home](home.md)")
        for page in range(4):
            write(f"homes/{n}/{page}.md")

    first_ten = sorted(f"{n}/home.md" for n in range(count))[:10]
    warnings = "".join(f"    The link won't work when read at {home}\n" for home in first_ten)
    warnings += "    The link won't work at other addresses either\n"
    report = survey("homes", "--site", "/")
    assert report.count(warnings) == 4 * count and report.count("won't work") == 44 * count


def ring_of_builds(count):
    """Each stranded build links to the latest, and to the one before through a symbolic link."""
    write("ring/index.md")
    link("ring/latest", f"{count:06}")
    write("ring/000001/index.md", "[x](../latest/)")
    for n in range(2, count + 1):
        write(f"ring/{n:06}/index.md", "[x](../latest/) [y](previous.md)")
        link(f"ring/{n:06}/previous.md", f"../{n - 1:06}/index.md")

    entries = re.findall(r"entry  (\d+)/", survey("ring"))
    assert sorted(map(int, entries)) == list(range(2, count - 1, 2))


def unclosed_markup():
    pieces = ["[", "[a](", "[a](<", '[a](b "', "[a]", "![", "a <!--", "<a b='", "<a b ", "- ", "> ", "[^"]
    pieces += ["a <?", "a <![CDATA[", "a <!b", "<ab:", "<code></pre>", "<p><!--\n\n"]
    pieces += ["<a`", "<a@b.", "a\n-|-\n", "a\n|-\n", "[a]: b\n", "[a]: b\n=\n", "<p><script>", "a <textarea>"]
    pages = [piece * 200_000 + "x" for piece in pieces]
    pages.append("".join("`" * size + " " for size in range(1, 2000)))
    pages.append("[" * 200_000 + "]" * 200_000)
    pages.append("- " * 100_000 + "x" + "\n" * 100_000)
    pages.append("> " + "- " * 100_000 + "x" + "\n>" * 100_000)
    pages.append("[a](" + "&" * 500_000 + ")")
    for number, text in enumerate(pages):
        write(f"markup/{number}.md", f"[d]: index.md\n\n{text}\n\n[next]({number + 1}.md)")
    write(f"markup/{len(pages)}.md")
    write("markup/index.md", "[first](0.md)")
    assert " 0 stranded" in survey("markup")


def deep_folders():
    """The deepest path is longer than Linux accepts in one call."""
    name = "folder-with-a-long-name"
    start = os.getcwd()
    write("deep/index.md", f"[down]({name}/)")
    os.chdir("deep")
    for _ in range(300):
        write(f"{name}/index.md", f"[down]({name}/)")
        os.chdir(name)
    write("./index.md")
    os.chdir(start)
    assert survey("deep").startswith("301 pages, 0 stranded")


def many_loops(count):
    write("loops/index.md", "".join(f"[x]({n}/) [y]({n}/a.md)\n" for n in range(count)))
    write("loops/a.md", "[up](../index.md)")
    for n in range(count):
        os.symlink(".", f"loops/{n}")
    assert survey("loops").startswith("2 pages, 0 stranded")


def mutual_links(count):
    """Each folder has a symbolic link to each, so the addresses grow as the factorial of count."""
    write("mutual/index.md", "[x](0/)")
    for folder in range(count):
        write(f"mutual/{folder}/index.md", "".join(f"[x]({n}/)\n" for n in range(count)))
        for n in range(count):
            os.symlink(f"../{n}", f"mutual/{folder}/{n}")
    assert survey("mutual").startswith(f"{count + 1} pages, 0 stranded")


many_pages(int(sys.argv[1]) if len(sys.argv) > 1 else 200)
published_pages(10_000)
many_homes(5000)
ring_of_builds(100_000)
many_loops(200)
mutual_links(6)
deep_folders()
unclosed_markup()
