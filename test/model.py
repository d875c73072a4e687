#!/usr/bin/env python3
"""Compares the built program with a slow reader, on random trees of real files.

The reader joins each link to its address as text, and asks Linux what is there. It never cuts off
a loop, so on a tree that has one, it only checks that what the report says is true.
"""
import os
import posixpath
import random
import re
import subprocess
import sys

FOLDERS = ["", "a", "b", "a/a", "a/b", "b/a"]
PAGE_NAMES = ["index.md", "p.md", "q.md"]
FOLDER_NAMES = ["a", "b", "s", "t"]


def make_tree(rng, top):
    """Returns each page's links, by its real path."""
    pages = {}
    for folder in FOLDERS:
        os.makedirs(f"{top}/{folder}", exist_ok=True)
        for name in PAGE_NAMES:
            path = posixpath.join(folder, name)
            if path == "index.md" or rng.random() < 0.6:
                pages[path] = []

    write_pages(top, pages)
    for _ in range(rng.randint(0, 8)):
        is_page = rng.random() < 0.5
        folder = rng.choice(FOLDERS)
        at = f"{top}/{folder}/{rng.choice(PAGE_NAMES if is_page else FOLDER_NAMES)}"
        target = f"{top}/{rng.choice(list(pages) if is_page else FOLDERS + ['s', 'a/t'])}"
        if os.path.relpath(at, top) not in pages and not os.path.lexists(at):
            os.symlink(rng.choice([target, os.path.relpath(target, f"{top}/{folder}")]), at)

    for path, links in pages.items():
        links.extend(random_link(rng, top, path) for _ in range(rng.randint(0, 3)))
    return pages


def random_link(rng, top, page):
    """Returns a link that usually works from the page's own address."""
    for _ in range(12):
        climbs = [".."] * rng.choice([0, 0, 0, 1, 1, 2])
        folders = rng.choices(FOLDER_NAMES, k=rng.choice([0, 1, 1, 2, 3]))
        link = "/".join(climbs + folders + [rng.choice(PAGE_NAMES + ["."])])
        if click(top, page, link):
            break
    return link


def write_pages(top, pages):
    for path, links in pages.items():
        with open(f"{top}/{path}", "w") as file:
            file.write("".join(f"[link]({link}) `[code](p.md)`\n" for link in links))


def click(top, address, link):
    """Returns the address that a link leads to, or None if it's broken."""
    target = posixpath.normpath(posixpath.join(posixpath.dirname(address), link))
    if target.startswith(".."):
        return None
    if os.path.isdir(f"{top}/{target}"):
        target = posixpath.normpath(f"{target}/index.md")
    return target if os.path.isfile(f"{top}/{target}") else None


def page_at(top, address):
    return os.path.relpath(os.path.realpath(f"{top}/{address}"), top)


def is_looped(top, address):
    names = address.split("/")
    folders = [page_at(top, "/".join(names[:size])) for size in range(len(names))]
    return len(set(folders)) < len(folders)


def browse(top, pages, max_clicks=None):
    """Returns the distances, the broken links, and whether a loop was met.

    With no limit on the clicks, it stays away from addresses that have a loop.
    """
    seen, distances, broken, met_loop = {"index.md": 0}, {}, set(), False
    queue = ["index.md"]
    for address in queue:
        page = page_at(top, address)
        distances.setdefault(page, seen[address])
        for line, link in enumerate(pages[page] if seen[address] != max_clicks else [], 1):
            target = click(top, address, link)
            if target is None:
                broken.add((page, line, posixpath.dirname(address)))
            elif max_clicks is None and is_looped(top, target):
                met_loop = True
            elif target not in seen:
                seen[target] = seen[address] + 1
                queue.append(target)

    return distances, broken, met_loop


def survey(top, pages):
    """Returns the distances, the broken links and the suggestions that the program reports."""
    write_pages(top, pages)
    run = subprocess.run([os.environ["PROGRAM"], top], capture_output=True, text=True)
    assert run.returncode in (0, 1) and not run.stderr, run.stderr
    report = run.stdout
    distances = {page: int(n) for n, page in re.findall(r"^ +(\d+)  (\S+)$", report, re.M)}
    broken = set()
    for page, line, rest in re.findall(r"^  (\S+):(\d+): .*\n((?:    when .*\n)*)", report, re.M):
        for address in re.findall(r"read at ([^,\n]+)", rest) or [page]:
            broken.add((page, int(line), posixpath.dirname(address)))

    stranded = sorted(set(pages) - set(distances))
    assert re.findall(r"^   -  (\S+)$", report, re.M) == stranded
    assert sorted(re.findall(r"^    (?:entry|then) +(\S+)$", report, re.M)) == stranded
    return distances, broken, re.findall(r"^  In (\S+), link to (\S+)$", report, re.M)


def with_links(pages, suggestions):
    return {
        path: links + [link for source, link in suggestions if source == path]
        for path, links in pages.items()
    }


def check(top, pages):
    """Returns whether the tree could be compared exactly."""
    distances, broken, suggestions = survey(top, pages)
    mended = with_links(pages, suggestions)
    without_each = [with_links(pages, set(suggestions) - {one}) for one in suggestions]

    # Writing the links into the files has the effect that the report promises.
    distances_after, _, suggestions_after = survey(top, mended)
    assert len(distances_after) == len(pages) and not suggestions_after
    for fewer in without_each:
        assert len(survey(top, fewer)[0]) < len(pages)

    # Loops or none, a real reader gets there in time, and what's called broken is broken.
    for version, reported in [(pages, distances), (mended, distances_after)]:
        real = browse(top, version, max(reported.values()))[0]
        assert all(real[page] <= clicks for page, clicks in reported.items())
    for page, line, folder in broken:
        assert click(top, posixpath.join(folder, "page"), pages[page][line - 1]) is None

    # Nothing is missed that can be found without going round a loop.
    expected = browse(top, pages)[0]
    assert all(distances[page] <= clicks for page, clicks in expected.items())
    _, all_broken, met_loop = browse(top, mended)
    expected_broken = {link for link in all_broken if link[1] <= len(pages[link[0]])}
    assert expected_broken <= broken
    if met_loop:
        return False

    assert distances == expected and broken == expected_broken
    assert all(len(browse(top, fewer)[0]) < len(pages) for fewer in without_each)
    return True


def main():
    trees = int(sys.argv[1]) if len(sys.argv) > 1 else 200
    exact = 0
    for seed in range(trees):
        top = f"{os.getcwd()}/tree-{seed}"
        try:
            exact += check(top, make_tree(random.Random(seed), top))
        except Exception:
            print(f"tree {seed} failed")
            raise

    print(f"{exact} trees without loops, and {trees - exact} with")
    assert trees / 10 < exact < trees * 9 / 10, "both kinds of tree should be common"


main()
