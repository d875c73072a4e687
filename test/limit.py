#!/usr/bin/env python3
"""Runs the built program on trees on both sides of the limit of 5,000,000 addresses."""
import re

import program
from files import link, write, write_builds

TIMEOUT = 90  # README.md gives 5 to 20 seconds, and this leaves room for a slow machine.


def expect_report(top, distances, *options):
    rows = sorted((clicks, page) for page, clicks in distances.items())
    expected = f"{len(rows):,} pages, 0 stranded. The front page is index.md\n"
    expected += "\nClicks from the front page\n"
    expected += "".join(f"  {clicks:2}  {page}\n" for clicks, page in rows)
    run = program.run(top, *options, timeout=TIMEOUT)
    assert (run.returncode, run.stderr) == (0, "") and run.stdout == expected, run.stderr


def expect_refusal(top, address, *options):
    run = program.run(top, *options, timeout=TIMEOUT)
    assert (run.returncode, run.stdout) == (2, ""), run.returncode
    assert re.fullmatch(rf"stranded: too many addresses: .* {address}\n", run.stderr), run.stderr


def write_sections(top, count):
    """Each page links home through its section's `home -> ..`. Returns the pages' distances."""
    write(f"{top}/index.md", "".join(f"[x]({section}/0.md)\n" for section in range(count)))
    distances = {"index.md": 0}
    for section in range(count):
        link(f"{top}/{section}/home", "..")
        for page in range(20):
            write(f"{top}/{section}/{page}.md", f"[next]({(page + 1) % 20}.md) [home](home/)")
            distances[f"{section}/{page}.md"] = page + 1
    return distances


def sections():
    expect_report("fewer", write_sections("fewer", 300))
    write_sections("more", 600)
    expect_refusal("more", r"\d+/home/\d+/\d+\.md")


def at_the_limit():
    """A chain of 2,000 pages has 2,499 other addresses. A redirect's addresses don't count."""
    distances = {"index.md": 0}
    for page in range(2000):
        write(f"edge/v/{page}.md", f"[next]({min(page + 1, 1999)}.md)")
        distances[f"v/{page}.md"] = max(page, 1)
    write("edge/v/old.md", '<meta http-equiv="refresh" content="0; url=0.md">')
    for alias in range(2499):
        link(f"edge/{alias}", "v")
    aliases = "".join(f"[x]({alias}/old.md)\n" for alias in range(2499))

    # That's 4,998,000 addresses, with one for the front page, and 1,999 from v/1.md on.
    write("edge/index.md", aliases + "[x](v/1.md)")
    expect_report("edge", distances)

    write("edge/index.md", aliases + "[x](v/0.md)")
    expect_refusal("edge", r"\w+/1999\.md")

    # With --site, a page's published names give it no more addresses.
    write("edge/index.md", aliases + "[x](/v/1) [x](v/1.html) [x](../v/1/)")
    expect_report("edge", distances, "--site", "/")

    write("edge/index.md", aliases + "[x](/v/0)")
    expect_refusal("edge", r"\w+/1999\.md", "--site", "/")

    # A skipped page's links are still followed, so its addresses count.
    expect_refusal("edge", r"\w+/1999\.md", "--site", "/", "--skip", "v")


def write_listed_builds(top, count):
    """The front page links to every build of a chain. Returns the pages' distances."""
    write(f"{top}/index.md", "".join(f"[x]({build}/)\n" for build in range(count)))
    write_builds(top, count)
    return {"index.md": 0} | {f"{build}/index.md": 1 for build in range(count)}


def builds():
    expect_report("short", write_listed_builds("short", 2000))
    write_listed_builds("long", 4000)
    expect_refusal("long", r"\d+/(previous/)+index\.md")


sections()
at_the_limit()
builds()
