#!/usr/bin/env python3
"""Compares the built program with a slow reader, on random trees of real files.

The reader joins each link to its address as text, and asks Linux what is there. It cuts loops off
as NOTES.md says, so every tree is compared exactly. In case that rule is itself wrong, the report
is also compared with a reader who never cuts a loop off, and with one who never enters one.
"""
import collections
import os
import posixpath
import random
import re
import subprocess
import sys

FOLDERS = ["", "a", "b", "a/a", "a/b", "b/a"]
PAGE_NAMES = ["index.md", "p.md", "q.md"]
FOLDER_NAMES = ["a", "b", "s", "t"]


def make_tree(rng, top):
    """Returns each page's links, by its real path."""
    pages = {}
    for folder in FOLDERS:
        os.makedirs(f"{top}/{folder}", exist_ok=True)
        for name in PAGE_NAMES:
            path = posixpath.join(folder, name)
            if path == "index.md" or rng.random() < 0.6:
                pages[path] = []

    write_pages(top, pages)
    for _ in range(rng.randint(0, 8)):
        is_page = rng.random() < 0.5
        folder = rng.choice(FOLDERS)
        at = f"{top}/{folder}/{rng.choice(PAGE_NAMES if is_page else FOLDER_NAMES)}"
        target = f"{top}/{rng.choice(list(pages) if is_page else FOLDERS + ['s', 'a/t'])}"
        if os.path.relpath(at, top) not in pages and not os.path.lexists(at):
            os.symlink(rng.choice([target, os.path.relpath(target, f"{top}/{folder}")]), at)

    for path, links in pages.items():
        links.extend(random_link(rng, top, path) for _ in range(rng.randint(0, 3)))
    return pages


def random_link(rng, top, page):
    """Returns a link that usually works from the page's own address."""
    for _ in range(12):
        climbs = [".."] * rng.choice([0, 0, 0, 1, 1, 2])
        folders = rng.choices(FOLDER_NAMES, k=rng.choice([0, 1, 1, 2, 3]))
        link = "/".join(climbs + folders + [rng.choice(PAGE_NAMES + ["."])])
        if click(top, page, link):
            break
    return link


def write_pages(top, pages):
    for path, links in pages.items():
        with open(f"{top}/{path}", "w") as file:
            file.write("".join(f"[link]({link}) `[code](p.md)`\n" for link in links))


def click(top, address, link):
    """Returns the address that a link leads to, or None if it's broken."""
    target = posixpath.normpath(posixpath.join(posixpath.dirname(address), link))
    if target.startswith(".."):
        return None
    if os.path.isdir(f"{top}/{target}"):
        target = posixpath.normpath(f"{target}/index.md")
    return target if os.path.isfile(f"{top}/{target}") else None


def page_at(top, address):
    return os.path.relpath(os.path.realpath(f"{top}/{address}"), top)


def is_looped(top, address):
    names = address.split("/")
    folders = [page_at(top, "/".join(names[:size])) for size in range(len(names))]
    return len(set(folders)) < len(folders)


def after_cut(top, address):
    """Returns the real folder where the address was last cut off, if any, and the folders since."""
    start, names, passed, laps = None, [], ["."], 0
    for name in address.split("/")[:-1]:
        path = f"{passed[-1]}/{name}"
        folder = page_at(top, path)
        is_lap = os.path.islink(f"{top}/{path}") and folder in passed
        laps += is_lap
        if is_lap and laps > 1:
            start, names, passed = folder, [], [folder]
        else:
            names.append(name)
            passed.append(folder)
    return start, tuple(names)


def climbs_into_cut(top, address, link):
    start, names = after_cut(top, address)
    return start is not None and posixpath.normpath(link).split("/").count("..") > len(names)


def browse(top, pages, loops="cut", max_clicks=None):
    """Returns the distances, the broken links, and the addresses that were reached.

    The reader may "cut" loops off, "avoid" them, or "follow" them for up to max_clicks.
    """
    seen, distances, broken = set(), {}, set()
    queue = [("index.md", 0)]
    for address, clicks in queue:
        page, folder = page_at(top, address), after_cut(top, address)
        key = (folder, page) if loops == "cut" else address
        if key in seen:
            continue
        seen.add(key)
        distances.setdefault(page, clicks)
        for line, link in enumerate(pages[page] if clicks != max_clicks else [], 1):
            if loops == "cut" and climbs_into_cut(top, address, link):
                continue
            target = click(top, address, link)
            if target is None:
                broken.add((page, line, folder))
            elif loops != "avoid" or not is_looped(top, target):
                queue.append((target, clicks + 1))

    return distances, broken, [address for address, _ in queue]


def survey(top, pages):
    """Returns the distances, the broken links and the suggestions that the program reports."""
    write_pages(top, pages)
    run = subprocess.run([os.environ["PROGRAM"], top], capture_output=True, text=True)
    assert run.returncode in (0, 1) and not run.stderr, run.stderr
    report = run.stdout
    distances = {page: int(n) for n, page in re.findall(r"^ +(\d+)  (\S+)$", report, re.M)}
    broken = set()
    for page, line, rest in re.findall(r"^  (\S+):(\d+): .*\n((?:    when .*\n)*)", report, re.M):
        for address in re.findall(r"read at ([^,\n]+)", rest) or [page]:
            broken.add((page, int(line), address))

    stranded = sorted(set(pages) - set(distances))
    assert re.findall(r"^   -  (\S+)$", report, re.M) == stranded
    assert sorted(re.findall(r"^    (?:entry|then) +(\S+)$", report, re.M)) == stranded
    return distances, broken, re.findall(r"^  In (\S+), link to (\S+)$", report, re.M)


def with_links(pages, suggestions):
    return {
        path: links + [link for source, link in suggestions if source == path]
        for path, links in pages.items()
    }


def check(top, pages):
    """Returns what the tree had to try."""
    distances, broken, suggestions = survey(top, pages)
    mended = with_links(pages, suggestions)
    without_each = [with_links(pages, set(suggestions) - {one}) for one in suggestions]
    broken_at = {(page, line, after_cut(top, address)) for page, line, address in broken}

    def written(links):
        return {link for link in links if link[1] <= len(pages[link[0]])}

    assert distances == browse(top, pages)[0]
    mended_distances, mended_broken, addresses = browse(top, mended)
    assert len(mended_distances) == len(pages) and broken_at == written(mended_broken)
    assert all(len(browse(top, fewer)[0]) < len(pages) for fewer in without_each)

    # Writing the links into the files has the effect that the report promises.
    distances_after, _, suggestions_after = survey(top, mended)
    assert distances_after == mended_distances and not suggestions_after
    for fewer in without_each:
        assert len(survey(top, fewer)[0]) < len(pages)

    # Loops or none, a real reader gets there in time, and what's called broken is broken.
    for version, reported in [(pages, distances), (mended, distances_after)]:
        real = browse(top, version, "follow", max(reported.values()))[0]
        assert all(real[page] <= clicks for page, clicks in reported.items())
    for page, line, address in broken:
        assert click(top, address, pages[page][line - 1]) is None

    # Nothing is missed that can be found without going round a loop.
    assert all(distances[page] <= clicks for page, clicks in browse(top, pages, "avoid")[0].items())
    assert written(browse(top, mended, "avoid")[1]) <= broken_at

    features = {"a loop" if any(is_looped(top, address) for address in addresses) else "no loop"}
    for address in addresses:
        if after_cut(top, address)[0] is not None:
            features.add("a cut")
        if any(climbs_into_cut(top, address, link) for link in pages[page_at(top, address)]):
            features.add("a climb into a cut")
    return features


def main():
    trees = int(sys.argv[1]) if len(sys.argv) > 1 else 200
    tried = collections.Counter()
    for seed in range(trees):
        top = f"{os.getcwd()}/tree-{seed}"
        try:
            tried.update(check(top, make_tree(random.Random(seed), top)))
        except Exception:
            print(f"tree {seed} failed")
            raise

    print(dict(tried))
    for feature in ["no loop", "a loop", "a cut", "a climb into a cut"]:
        assert tried[feature] > trees / 10, f"too few trees have {feature}"


main()
