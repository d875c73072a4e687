#!/usr/bin/env python3
"""Runs the built program on large and awkward trees, each of which should take seconds at most."""
import os
import random
import re
import resource
import sys

from files import link, write, write_builds
from program import survey


def many_pages(folders):
    """Every other folder is reachable. The rest each hold ten stranded rings of ten pages."""
    write("many/index.md", "".join(f"[x](v1/{n}/0.md) [y](latest/{n}/0.md)\n" for n in range(0, folders, 2)))
    os.symlink("v1", "many/latest")
    for folder in range(folders):
        for page in range(100):
            following = page // 10 * 10 + (page + 1) % 10 if folder % 2 else (page + 1) % 100
            text = f"Some text, with `code`.\n\n- [next]({following}.md) [top](../../index.md)\n\n"
            write(f"many/v1/{folder}/{page}.md", text * 5)

    report = survey("many")
    assert report.startswith(f"{folders * 100 + 1:,} pages, {folders * 50:,} stranded")
    assert report.count("link to") == folders * 5 and "100  v1/0/99.md" in report

    # The reachable folders are now only reached through skipped pages, and each ring loses a page.
    report = survey("many", "--skip", "v1/*/*0.md")
    assert report.startswith(f"{folders * 90 + 1:,} pages, {folders * 45:,} stranded")
    assert report.count("link to") == folders * 5 and "100  v1/0/99.md" in report


def published_pages(count):
    """Each section's page stands in for its folder, and no link names a file."""
    write("published/_index.md", "".join(f"[x](/docs/{n}/)\n" for n in range(count)))
    for n in range(count):
        write(f"published/{n}.md", f"[down](../docs/{n}/a.html)")
        write(f"published/{n}/a.md", "[up](./) <https://example.org/docs>")

    report = survey("published", "--site", "https://example.org/docs/")
    assert report.startswith(f"{2 * count + 1:,} pages, 0 stranded") and "Broken" not in report


def many_homes(count):
    """The front page has an address in each section, where none of the suggested links works."""
    write("homes/index.md", "[Contents](/contents.md)")
    write("homes/contents.md", "".join(f"[x]({n}/intro.md)\n" for n in range(count)))
    for n in range(count):
        link(f"homes/{n}/home.md", "../index.md")
        write(f"homes/{n}/intro.md", "[Home](home.md)")
        for page in range(4):
            write(f"homes/{n}/{page}.md")

    first_ten = sorted(f"{n}/home.md" for n in range(count))[:10]
    warnings = "".join(f"    The link won't work when read at {home}\n" for home in first_ten)
    warnings += "    The link won't work at other addresses either\n"
    report = survey("homes", "--site", "/")
    assert report.count(warnings) == 4 * count and report.count("won't work") == 44 * count


def ring_of_builds(count):
    """Each stranded build links to the latest, and to the one before through a symbolic link."""
    write("ring/index.md")
    link("ring/latest", f"{count:06}")
    write("ring/000001/index.md", "[x](../latest/)")
    for n in range(2, count + 1):
        write(f"ring/{n:06}/index.md", "[x](../latest/) [y](previous.md)")
        link(f"ring/{n:06}/previous.md", f"../{n - 1:06}/index.md")

    entries = re.findall(r"entry  (\d+)/", survey("ring"))
    assert sorted(map(int, entries)) == list(range(2, count - 1, 2))


def unclosed_markup():
    pieces = ["[", "[a](", "[a](<", '[a](b "', "[a]", "![", "a <!--", "<a b='", "<a b ", "- ", "> ", "[^"]
    pieces += ["a <?", "a <![CDATA[", "a <!b", "<ab:", "<code></pre>", "<p><!--\n\n"]
    pieces += ["<a`", "<a@b.", "a\n-|-\n", "a\n|-\n", "[a]: b\n", "[a]: b\n=\n", "<p><script>", "a <textarea>"]
    pages = [piece * 200_000 + "x" for piece in pieces]
    pages.append("".join("`" * size + " " for size in range(1, 2000)))
    pages.append("[" * 200_000 + "]" * 200_000)
    pages.append("- " * 100_000 + "x" + "\n" * 100_000)
    pages.append("> " + "- " * 100_000 + "x" + "\n>" * 100_000)
    pages.append("[a](" + "&" * 500_000 + ")")
    for number, text in enumerate(pages):
        write(f"markup/{number}.md", f"[d]: index.md\n\n{text}\n\n[next]({number + 1}.md)")
    write(f"markup/{len(pages)}.md")
    write("markup/index.md", "[first](0.md)")
    assert " 0 stranded" in survey("markup")


def deep_folders():
    """The deepest path is longer than Linux accepts in one call."""
    name = "folder-with-a-long-name"
    start = os.getcwd()
    write("deep/index.md", f"[down]({name}/)")
    os.chdir("deep")
    for _ in range(300):
        write(f"{name}/index.md", f"[down]({name}/)")
        os.chdir(name)
    write("./index.md")
    os.chdir(start)
    assert survey("deep").startswith("301 pages, 0 stranded")


def many_loops(count):
    write("loops/index.md", "".join(f"[x]({n}/) [y]({n}/a.md)\n" for n in range(count)))
    write("loops/a.md", "[up](../index.md)")
    for n in range(count):
        os.symlink(".", f"loops/{n}")
    assert survey("loops").startswith("2 pages, 0 stranded")


def mutual_links(count):
    """Each folder has a symbolic link to each, so the addresses grow as the factorial of count."""
    write("mutual/index.md", "[x](0/)")
    for folder in range(count):
        write(f"mutual/{folder}/index.md", "".join(f"[x]({n}/)\n" for n in range(count)))
        for n in range(count):
            os.symlink(f"../{n}", f"mutual/{folder}/{n}")
    assert survey("mutual").startswith(f"{count + 1} pages, 0 stranded")


def cpu_seconds(top, *options):
    before = resource.getrusage(resource.RUSAGE_CHILDREN).ru_utime
    survey(top, *options)
    return resource.getrusage(resource.RUSAGE_CHILDREN).ru_utime - before


def grows_evenly(name, write_section, *options):
    """Eight times the sections should take about eight times the work, and not 64 times."""
    seconds = []
    for count in 1000, 8000:
        top = f"{name}-{count}"
        write(f"{top}/index.md", "[mirror](fr/)")
        link(f"{top}/fr/index.md", "../index.md")
        for section in range(count):
            write_section(top, section)
        seconds.append(cpu_seconds(top, *options))
    assert seconds[1] < 1 + 20 * seconds[0], seconds


def half_translated(top, section):
    """A page that isn't translated yet is a symbolic link to the English one."""
    write(f"{top}/en/{section}/a.md", "[b](b.md)")
    for language in "en", "de", "it":
        write(f"{top}/{language}/{section}/b.md", "[a](a.md)")
        if language != "en":
            link(f"{top}/{language}/{section}/a.md", f"../../en/{section}/a.md")


def mirrored(top, section):
    """Each link reconnects two pages, but only once another gives the front page a new address."""
    if section == 0:
        link(f"{top}/de/index.md", "../index.md")
        write(f"{top}/languages.md", "[mirror](de/)")
    for name in "ab":
        write(f"{top}/{name}{section}.md")
        write(f"{top}/de/{name}{section}.md")


def drawn(top, section):
    """A few pages and symbolic links, some of which are under the front page's other address."""
    rng = random.Random(section)
    folders = [f"{language}{section}" for language in ("", "fr/", "de/")]
    names = ["index.md", "a.md", "b.md"]
    paths = rng.sample([f"{folder}/{name}" for folder in folders for name in names], 6)
    for page in paths[:4]:
        far = os.path.relpath(rng.choice(paths), os.path.dirname(page))
        targets = rng.sample(names + [far, "next/", "next/a.md", "../a.md"], 2)
        write(f"{top}/{page}", "".join(f"[x]({target})\n" for target in targets))
    for alias in paths[4:]:
        link(f"{top}/{alias}", os.path.abspath(f"{top}/{rng.choice(paths[:4])}"))
    link(f"{top}/{rng.choice(folders)}/next", os.path.abspath(f"{top}/{os.path.dirname(paths[0])}"))
    if rng.random() < 0.3:
        with open(f"{top}/index.md", "a") as front:
            front.write(f"[x]({rng.choice(paths)})\n")


def ring(top, section):
    """Four more builds, each older than the last. Each links to the latest and to one or two before."""
    rng = random.Random(section)
    if section == 0:
        link(f"{top}/latest", "b99999")
    for build in range(99999 - 4 * section, 99995 - 4 * section, -1):
        steps = [1, 2] if rng.random() < 0.3 else [1]
        write(f"{top}/b{build}/index.md", "[x](../latest/)" + "".join(f"[x]({n}.md)" for n in steps))
        for n in steps:
            link(f"{top}/b{build}/{n}.md", f"../b{build - n}/index.md")
    return f"{top}/b{build}/index.md"


def busy_ring(top, section):
    """Only the older builds lead to a long manual, and to a second address of the whole tree."""
    oldest = ring(top, section)
    write(f"{top}/manual/{section}.md", f"[x]({section + 1}.md)")
    if section == 0:
        link(f"{top}/mirror", ".")
    if section > 900:
        with open(oldest, "a") as page:
            page.write("[x](../manual/0.md) [x](../mirror/)")


def ring_and_drawn(top, section):
    ring(top, section)
    drawn(top, section)


def length_is_free(name, write_chain):
    """One long chain of builds should take about as long as many short ones with as many addresses."""
    seconds = []
    for chains, length in (100, 80), (1, 800):
        top = f"{name}-{length}"
        builds = [(chain, build) for chain in range(chains) for build in range(length)]
        write(f"{top}/index.md", "[x](/all.md)")
        write(f"{top}/all.md", "".join(f"[x]({chain}/{build}/)\n" for chain, build in builds))
        for chain in range(chains):
            write_chain(f"{top}/{chain}", length)
        seconds.append(cpu_seconds(top, "--site", "/"))
    assert seconds[1] < 1 + 3 * seconds[0], seconds


def two_way_chain(top, length):
    """The folders make loops, though no link goes round them."""
    for build, folder in enumerate(write_builds(top, length)):
        link(f"{folder}/next", f"../{(build + 1) % length}")


def branching_chain(top, length):
    """The way on isn't the first that's taken, and each address has a link to suggest."""
    for folder in write_builds(top, length, "[x](logs/)"):
        write(f"{folder}/logs/index.md", "[x](../)")
        write(f"{folder}/notes.md")


def broken_chain(top, length):
    """A link is broken at every address, though the report gives none of them."""
    write_builds(top, length, "[x](/gone.md)")


def homing_chain(top, length):
    """The front page has as many addresses as the builds, and a link to suggest fails at each."""
    for folder in write_builds(top, length, "[x](home.md)"):
        link(f"{folder}/home.md", "../../index.md")
    write(f"{top}/../stranded.md")


many_pages(int(sys.argv[1]) if len(sys.argv) > 1 else 200)
published_pages(10_000)
many_homes(5000)
ring_of_builds(100_000)
many_loops(200)
mutual_links(6)
deep_folders()
unclosed_markup()
grows_evenly("drawn", drawn)
grows_evenly("mirrored", mirrored)
grows_evenly("translated", half_translated)
grows_evenly("drawn-skip", drawn, "--skip", "fr/*/a.md", "--skip", "*/b.md")
grows_evenly("mirrored-skip", mirrored, "--skip", "de/a*")
grows_evenly("ring", ring)
grows_evenly("busy-ring", busy_ring, "--skip", "manual/*0.md")
grows_evenly("drawn-ring", ring_and_drawn)
length_is_free("two-way", two_way_chain)
length_is_free("branching", branching_chain)
length_is_free("broken", broken_chain)
length_is_free("homing", homing_chain)
