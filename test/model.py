#!/usr/bin/env python3
"""Compares the built program with a slow reader, on random trees of real files.

The reader cuts loops off as NOTES.md says, so every tree is compared exactly. In case that rule is
itself wrong, the report is also compared with a reader who never cuts a loop off, and with one who
never enters one.

A comparison is only as good as the trees that are drawn. So each check also returns some features,
as a dict of their names and whether its tree has them, and every feature has to come up often.
"""
import collections
import os
import posixpath
import random
import re
import subprocess
import sys
import urllib.parse
from typing import NamedTuple

import trees
from reader import ABOVE_TOP, FAULTS, MISSING, NO_INDEX, Link, browse

NAME = r"[^\n]+?"
CLUSTER = (
    rf"  In ({NAME}), link to (\S+)\n    entry  ({NAME})\n((?:    then   .*\n)*)"
    r"((?:    also   .*\n)*)((?:    The link won't work when read at .*\n){,10})"
    r"(    The link won't work at other addresses either\n)?"
)
BROKEN_LINK = rf"  ({NAME}):(\d+): (\S+): (.*)\n((?:    when read at .*\n)*)"
ADDRESS = rf"    when read at ({NAME})(, once the links above are added)?\n"
FROM_ROOT = r"(?i)(https?:)?/"


class Cluster(NamedTuple):
    source: str
    url: str
    entry: str
    pages: list
    bypassing: list
    broken_at: list
    is_broken_elsewhere: bool


class Report(NamedTuple):
    front: str
    distances: dict
    clusters: list
    broken: list  # of (page, line, url, fault, address, whether that's reached today)
    broken_from_root: list  # of (page, line, url, fault)
    unread: dict


def run_program(site, front, suggestions=()):
    trees.write_pages(site, suggestions)
    options = [] if front == "." else ["--front", front]
    options += ["--site", site.published.option] if site.published else []
    options += [word for pattern in site.skip for word in ("--skip", pattern)]
    return subprocess.run([os.environ["PROGRAM"], site.top, *options], capture_output=True)


def items(pattern, text):
    """Returns the groups of each match, and checks that the text has nothing else."""
    assert not re.sub(pattern, "", text), text
    return re.findall(pattern, text)


def name(shown):
    raw = re.sub(rb"\\x(..)", lambda escape: bytes.fromhex(escape[1].decode()), shown.encode())
    return os.fsdecode(raw)


def survey(site, front, suggestions=()):
    """Runs the program with those links added, and checks that its report agrees with itself."""
    run = run_program(site, front, suggestions)
    assert not run.stderr, run.stderr
    heading, *parts = (run.stdout.decode() + "\n").split("\n\n")[:-1]
    sections = collections.defaultdict(str, ((part + "\n").split("\n", 1) for part in parts))

    rows = items(r"  ([ \d-]{2,}?)  (.+)\n", sections["Clicks from the front page"])
    distances = {name(page): int(clicks) for clicks, page in rows if clicks != " -"}
    stranded = [name(page) for clicks, page in rows if clicks == " -"]
    assert sorted(list(distances) + stranded) == list(site.listed(site.links))
    assert len(rows) == len(site.listed(site.links))
    counts, front_address = heading.split(". The front page is ")
    assert re.fullmatch(rf"{len(rows)} pages?, {len(stranded)} stranded", counts)

    clusters = []
    for source, url, entry, pages, also, addresses, more in items(CLUSTER, sections["Links to add"]):
        pages = [name(page) for page in items(r"    then   (.+)\n", pages)]
        also = [name(page) for page in items(r"    also   (.+), when the link is read .*\n", also)]
        addresses = [name(address) for address in items(r".* when read at (.+)\n", addresses)]
        clusters.append(Cluster(name(source), url, name(entry), pages, also, addresses, bool(more)))
    listed = [page for one in clusters for page in [one.entry] + one.pages + one.bypassing]
    assert sorted(listed) == sorted(stranded)
    assert not any(site.is_skipped(cluster.source) for cluster in clusters)

    broken, from_root = [], []
    for page, line, url, fault, addresses in items(BROKEN_LINK, sections["Broken links"]):
        if re.match(FROM_ROOT, url):
            assert not addresses
            from_root.append((name(page), int(line), url, fault))
            continue
        for address, is_later in items(ADDRESS, addresses) or [(page, name(page) in stranded)]:
            broken.append((name(page), int(line), url, fault, name(address), not is_later))

    unread = {name(path): why for path, why in items(rf"  ({NAME}): (.*)\n", sections["Not read"])}
    assert run.returncode == (1 if clusters or broken or from_root or unread else 0)
    return Report(name(front_address), distances, clusters, broken, from_root, unread)


def suggested_link(url):
    return Link(os.fsdecode(urllib.parse.unquote_to_bytes(url)), url, None)


def with_links(site, suggestions):
    return {
        page: links + [suggested_link(url) for source, url in suggestions if source == page]
        for page, links in site.links.items()
    }


def check_distances(site, links, start, distances):
    assert distances == site.listed(browse(site, links, [start]).distances)

    # Loops or none, a real reader gets there in time, and one who avoids loops is no quicker.
    real = browse(site, links, [start], "follow", max(distances.values())).distances
    assert all(real[page] <= clicks for page, clicks in distances.items())
    unlooped = site.listed(browse(site, links, [start], "avoid").distances)
    assert all(distances[page] <= clicks for page, clicks in unlooped.items())


def check_suggestions(site, front, start, suggestions):
    """Both the reader and the program find that the links are enough, and that each is needed."""
    mended = survey(site, front, suggestions)
    count = len(site.listed(site.links))
    assert len(mended.distances) == count and not mended.clusters
    check_distances(site, with_links(site, suggestions), start, mended.distances)
    for at in range(len(suggestions)):
        fewer = suggestions[:at] + suggestions[at + 1 :]
        assert len(site.listed(browse(site, with_links(site, fewer), [start]).distances)) < count
        assert len(survey(site, front, fewer).distances) < count


def check_clusters(site, mended, start, clusters):
    """A reader who clicks a cluster's link, and arrives at its entry, can go on to its pages."""
    visits = browse(site, mended, [start]).visits
    for cluster in clusters:
        link = suggested_link(cluster.url)
        landings = [site.click(v.address, link.path) for v in visits if v.page == cluster.source]
        at_entry = [landing for landing in landings if landing.page == cluster.entry]
        assert {cluster.entry, *cluster.pages} <= set(browse(site, site.links, at_entry).distances)
        elsewhere = [landing for landing in landings if landing.page not in (cluster.entry, None)]
        assert set(cluster.bypassing) <= set(browse(site, site.links, elsewhere).distances)


def check_broken_links(site, mended, start, report):
    today = {(v.page, site.after_cut(v.address)) for v in browse(site, site.links, [start]).visits}

    def expected(loops):
        return {
            (page, link.line, link.url, fault, folder, link.line and (page, folder) in today)
            for page, link, fault, folder in browse(site, mended, [start], loops).broken
            if not link.path.startswith("/") and not site.is_skipped(page)
        }

    from_root = {
        (page, link.line, link.url, fault)
        for page, link, fault, _ in browse(site, mended, [start]).broken
        if link.path.startswith("/") and not site.is_skipped(page)
    }
    assert sorted(report.broken_from_root) == sorted(from_root)

    reported = [(*link, site.after_cut(address), now) for *link, address, now in report.broken]
    assert sorted(reported, key=str) == sorted((x for x in expected("cut") if x[1]), key=str)
    assert {x for x in expected("avoid") if x[1]} <= set(reported)
    for page, line, _, fault, address, _ in report.broken:
        [link] = [link for link in site.links[page] if link.line == line]
        assert site.open(address, must_be_folder=False).page == page
        assert site.click(address, link.path, "follow").fault == fault

    failing = {(page, url, at) for page, line, url, _, at, _ in expected("cut") if not line}
    for cluster in report.clusters:
        places = {at for page, url, at in failing if (page, url) == (cluster.source, cluster.url)}
        warned = {site.after_cut(address) for address in cluster.broken_at}
        assert warned <= places and len(warned) == min(len(places), 10)
        assert cluster.is_broken_elsewhere == (len(places) > 10)


def front_page(site, front):
    if re.match(r"/|\.\.(/|$)", posixpath.normpath(front)):
        return None
    start = site.click("page", front)
    return start if start.page and site.after_cut(start.address)[0] is None else None


def compare_with_plain(site, front, distances):
    """--site puts no page farther away."""
    plain = site.without_site()
    if front_page(plain, front):
        before = survey(plain, front).distances
        assert before == site.listed(browse(plain, site.links, [front_page(plain, front)]).distances)
        assert all(distances[page] <= count for page, count in before.items())


def published_features(site, clicks):
    """The kinds of link that --site makes a difference to."""
    plain = site.without_site()
    answers = [(plain.request(*click), site.request(*click)) for click in clicks]
    mended = {without.fault for without, answer in answers if answer.page}
    from_root = [site.request(address, path) for address, path in clicks if path.startswith("/")]
    return {
        **{f"a page, though {fault}": fault in mended for fault in (MISSING, NO_INDEX, ABOVE_TOP)},
        "a climb out of the site": any(
            without.fault and not answer.fault and not answer.address for without, answer in answers
        ),
        "a link from the root": any(answer.page for answer in from_root),
        "a broken link from the root": any(answer.fault for answer in from_root),
    }


def fault_features(site, report):
    """Each reason for a link to be broken. With --site, climbing out isn't one of them."""
    possible = FAULTS - {ABOVE_TOP} if site.published else FAULTS
    found = {fault for _, _, _, fault, *_ in report.broken}
    assert found <= possible, found
    return {fault: fault in found for fault in sorted(possible)}


def skipped_features(site, mended, start, report):
    today = browse(site, site.links, [start])
    skipped = {page for page in site.links if site.is_skipped(page)}
    unlinked = {page: [] if page in skipped else links for page, links in mended.items()}
    reached = browse(site, unlinked, [start]).distances
    entries = [cluster.entry for cluster in report.clusters]
    indexes = {site.request(entry, ".").page for entry in entries}
    return {
        "nothing skipped": not skipped,
        "a skipped page that's stranded": skipped - set(today.distances),
        "a skipped page that's reached": skipped & set(today.distances),
        "a page that's only behind a skipped one": set(site.links) - skipped - set(reached),
        "a broken link on a skipped page": skipped & {page for page, *_ in today.broken},
        "a skipped index that's passed over": skipped & indexes & set(today.distances),
    }


def tree_features(site, front, start, report, visits, clicks):
    answers = [site.request(*click) for click in clicks if site.click(*click).page]
    redirects = [answer for answer in answers if answer.page in site.redirects]
    targets = [site.request(one.address, site.redirects[one.page]) for one in redirects]
    return {
        "no loop": not any(site.is_looped(visit.address) for visit in visits),
        "a loop": any(site.is_looped(visit.address) for visit in visits),
        "a cut": any(site.after_cut(visit.address)[0] for visit in visits),
        "a climb into a cut": any(site.climbs_into_cut(*click) for click in clicks),
        "a front page below the top": "/" in start.address,
        "a front page that redirects": site.request("page", front).page in site.redirects,
        "a redirect to a page": redirects,
        "a redirect at another address": any(one.address != one.page for one in redirects),
        "two redirects in a row": any(target.page in site.redirects for target in targets),
        "a page that reloads itself": site.reloads,
        "a reload that leads elsewhere from another address": any(
            site.request(visit.address, site.reloads[visit.page]).page != visit.page
            for visit in visits
            if visit.page in site.reloads
        ),
        "a page with a refresh in noscript": any(one.page in site.fallbacks for one in visits),
        "a redirect in noscript": any(one.page in site.fallbacks for one in redirects),
        "an escaped suggestion": any("%" in one.url for one in report.clusters),
        "a page that bypasses its entry": any(one.bypassing for one in report.clusters),
        "a suggestion that fails somewhere": any(one.broken_at for one in report.clusters),
    }


def check_report(site, front, start):
    """With --skip, only the features that have to do with it are counted."""
    report = survey(site, front)
    suggestions = [(cluster.source, cluster.url) for cluster in report.clusters]
    mended = with_links(site, suggestions)
    assert report.front == start.address and report.unread == site.unread
    check_distances(site, site.links, start, report.distances)
    check_suggestions(site, front, start, suggestions)
    check_clusters(site, mended, start, report.clusters)
    check_broken_links(site, mended, start, report)
    if site.published:
        compare_with_plain(site, front, report.distances)
    if site.skip:
        return skipped_features(site, mended, start, report)

    visits = browse(site, mended, [start]).visits
    clicks = [(visit.address, link.path) for visit in visits for link in mended[visit.page]]
    features = tree_features(site, front, start, report, visits, clicks) | fault_features(site, report)
    return features | (published_features(site, clicks) if site.published else {})


def check(site, front):
    start = front_page(site, front)
    is_skipped = start and site.is_skipped(start.page)
    features = {"a skipped front page": is_skipped} if site.skip else {"no front page": not start}
    features["a report"] = start and not is_skipped
    if features["a report"]:
        return features | check_report(site, front, start)

    run = run_program(site, front)
    assert run.returncode == 2 and not run.stdout and b"no front page" in run.stderr
    return features


def draw_patterns(rng, site, front):
    """Most pages are stranded, so those that a reader can click to are drawn more often."""
    start = front_page(site, front)
    reached = list(browse(site, site.links, [start]).distances)[1:] if start else []
    paths = list(site.texts) + reached * 10
    return [trees.draw_pattern(rng, paths) for _ in range(rng.randint(1, 3))]


def check_trees(count, is_published, is_skipping=False):
    tried = collections.Counter()
    for seed in range(count):
        base = f"{'published' if is_published else 'tree'}{'-skip' if is_skipping else ''}-{seed}"
        try:
            rng = random.Random(seed)
            site, front = trees.draw(rng, os.path.abspath(base), is_published)
            if is_skipping:
                site.skip = draw_patterns(rng, site, front)
            for feature, is_there in check(site, front).items():
                tried[feature] += bool(is_there)
        except Exception:
            print(f"{base} failed")
            raise

    print(dict(tried))
    rare = {feature: times for feature, times in tried.items() if times < count / 100}
    assert not rare, f"these came up too rarely, or never: {rare}"


def main():
    count = int(sys.argv[1]) if len(sys.argv) > 1 else 500
    check_trees(count, is_published=False)
    check_trees(count, is_published=True)
    check_trees(count, is_published=False, is_skipping=True)
    check_trees(count, is_published=True, is_skipping=True)


main()
