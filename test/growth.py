#!/usr/bin/env python3
"""Compares the built program's times on pairs of trees, to see how they grow.

The time should grow in step with the pages, and not at all with the length of their addresses.
"""
import os
import random
import resource

from files import link, write, write_builds
from program import survey


def cpu_seconds(top, *options):
    before = resource.getrusage(resource.RUSAGE_CHILDREN).ru_utime
    survey(top, *options)
    return resource.getrusage(resource.RUSAGE_CHILDREN).ru_utime - before


def grows_evenly(name, write_section, *options):
    """Eight times the sections should take about eight times the work, and not 64 times."""
    seconds = []
    for count in 1000, 8000:
        top = f"{name}-{count}"
        write(f"{top}/index.md", "[mirror](fr/)")
        link(f"{top}/fr/index.md", "../index.md")
        for section in range(count):
            write_section(top, section)
        seconds.append(cpu_seconds(top, *options))
    assert seconds[1] < 1 + 20 * seconds[0], seconds


def half_translated(top, section):
    """A page that isn't translated yet is a symbolic link to the English one."""
    write(f"{top}/en/{section}/a.md", "[b](b.md)")
    for language in "en", "de", "it":
        write(f"{top}/{language}/{section}/b.md", "[a](a.md)")
        if language != "en":
            link(f"{top}/{language}/{section}/a.md", f"../../en/{section}/a.md")


def mirrored(top, section):
    """Each link reconnects two pages, but only once another gives the front page a new address."""
    if section == 0:
        link(f"{top}/de/index.md", "../index.md")
        write(f"{top}/languages.md", "[mirror](de/)")
    for name in "ab":
        write(f"{top}/{name}{section}.md")
        write(f"{top}/de/{name}{section}.md")


def drawn(top, section):
    """A few pages and symbolic links, some of which are under the front page's other address."""
    rng = random.Random(section)
    folders = [f"{language}{section}" for language in ("", "fr/", "de/")]
    names = ["index.md", "a.md", "b.md"]
    paths = rng.sample([f"{folder}/{name}" for folder in folders for name in names], 6)
    for page in paths[:4]:
        far = os.path.relpath(rng.choice(paths), os.path.dirname(page))
        targets = rng.sample(names + [far, "next/", "next/a.md", "../a.md"], 2)
        write(f"{top}/{page}", "".join(f"[x]({target})\n" for target in targets))
    for alias in paths[4:]:
        link(f"{top}/{alias}", os.path.abspath(f"{top}/{rng.choice(paths[:4])}"))
    link(f"{top}/{rng.choice(folders)}/next", os.path.abspath(f"{top}/{os.path.dirname(paths[0])}"))
    if rng.random() < 0.3:
        with open(f"{top}/index.md", "a") as front:
            front.write(f"[x]({rng.choice(paths)})\n")


def ring(top, section):
    """Four more builds, each older than the last. Each links to the latest and to one or two before."""
    rng = random.Random(section)
    if section == 0:
        link(f"{top}/latest", "b99999")
    for build in range(99999 - 4 * section, 99995 - 4 * section, -1):
        steps = [1, 2] if rng.random() < 0.3 else [1]
        write(f"{top}/b{build}/index.md", "[x](../latest/)" + "".join(f"[x]({n}.md)" for n in steps))
        for n in steps:
            link(f"{top}/b{build}/{n}.md", f"../b{build - n}/index.md")
    return f"{top}/b{build}/index.md"


def busy_ring(top, section):
    """Only the older builds lead to a long manual, and to a second address of the whole tree."""
    oldest = ring(top, section)
    write(f"{top}/manual/{section}.md", f"[x]({section + 1}.md)")
    if section == 0:
        link(f"{top}/mirror", ".")
    if section > 900:
        with open(oldest, "a") as page:
            page.write("[x](../manual/0.md) [x](../mirror/)")


def ring_and_drawn(top, section):
    ring(top, section)
    drawn(top, section)


def length_is_free(name, write_chain):
    """One long chain of builds should take about as long as many short ones with as many addresses."""
    seconds = []
    for chains, length in (100, 80), (1, 800):
        top = f"{name}-{length}"
        builds = [(chain, build) for chain in range(chains) for build in range(length)]
        write(f"{top}/index.md", "[x](/all.md)")
        write(f"{top}/all.md", "".join(f"[x]({chain}/{build}/)\n" for chain, build in builds))
        for chain in range(chains):
            write_chain(f"{top}/{chain}", length)
        seconds.append(cpu_seconds(top, "--site", "/"))
    assert seconds[1] < 1 + 3 * seconds[0], seconds


def two_way_chain(top, length):
    """The folders make loops, though no link goes round them."""
    for build, folder in enumerate(write_builds(top, length)):
        link(f"{folder}/next", f"../{(build + 1) % length}")


def branching_chain(top, length):
    """The way on isn't the first that's taken, and each address has a link to suggest."""
    for folder in write_builds(top, length, "[x](logs/)"):
        write(f"{folder}/logs/index.md", "[x](../)")
        write(f"{folder}/notes.md")


def broken_chain(top, length):
    """A link is broken at every address, though the report gives none of them."""
    write_builds(top, length, "[x](/gone.md)")


def homing_chain(top, length):
    """The front page has as many addresses as the builds, and a link to suggest fails at each."""
    for folder in write_builds(top, length, "[x](home.md)"):
        link(f"{folder}/home.md", "../../index.md")
    write(f"{top}/../stranded.md")


grows_evenly("drawn", drawn)
grows_evenly("mirrored", mirrored)
grows_evenly("translated", half_translated)
grows_evenly("drawn-skip", drawn, "--skip", "fr/*/a.md", "--skip", "*/b.md")
grows_evenly("mirrored-skip", mirrored, "--skip", "de/a*")
grows_evenly("ring", ring)
grows_evenly("busy-ring", busy_ring, "--skip", "manual/*0.md")
grows_evenly("drawn-ring", ring_and_drawn)

length_is_free("two-way", two_way_chain)
length_is_free("branching", branching_chain)
length_is_free("broken", broken_chain)
length_is_free("homing", homing_chain)
