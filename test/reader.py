"""A slow reader for model.py, written from SPEC.md, README.md and NOTES.md.

It joins each link to its address as text, and asks Linux what is there.
"""
import copy
import errno
import functools
import os
import posixpath
import re
import stat
from typing import NamedTuple

INDEX_NAMES = ["index.html", "index.htm", "index.md", "index.markdown", "README.md", "readme.md"]
MAX_REDIRECTS = 20

MISSING = "there's no such file or folder"
ABOVE_TOP = "it climbs out of the documentation folder"
NO_INDEX = "the folder has no index page"
NOT_FOLDER = "a file is used as a folder"
DEAD_REDIRECT = "its redirect leads nowhere"
UNREADABLE = "it leads to a page or a folder that can't be read"
SYMLINK_LEAVES = "a symbolic link leads out of the documentation folder"
SYMLINK_FAULTS = {
    errno.ENOENT: "a symbolic link points to nothing",
    errno.ENOTDIR: NOT_FOLDER,
    errno.ELOOP: "symbolic links point to each other without end",
}
FAULTS = {MISSING, ABOVE_TOP, NO_INDEX, NOT_FOLDER, DEAD_REDIRECT, UNREADABLE, SYMLINK_LEAVES}
FAULTS |= set(SYMLINK_FAULTS.values())


class Link(NamedTuple):
    path: str  # what it means, with no escapes
    url: str
    line: int | None  # None for a suggested link


class Click(NamedTuple):
    """Where a link leads. One that's ignored has neither a page nor a fault."""

    address: str | None = None
    page: str | None = None
    fault: str | None = None


class Published(NamedTuple):
    path: str  # with no escapes, and a slash at each end
    host: str | None
    option: str  # how --site spells them


class Broken(Exception):
    pass


def is_page_name(name):
    return name.lower().endswith((".md", ".markdown", ".html", ".htm"))


class Site:
    """Finds a tree's pages. Whoever writes them fills in their texts, links and redirects."""

    def __init__(self, top, published=None):
        self.top, self.pages, self.unread = top, {}, {}
        self.published = published
        paths = [
            os.path.relpath(f"{folder}/{name}", top)
            for folder, folders, files in os.walk(top)
            for name in folders + files
        ]

        # A page goes by its real path, unless only a symbolic link gives it a page's name.
        for path in sorted(paths, key=lambda path: os.path.islink(f"{top}/{path}")):
            try:
                real, mode = self.look_up(path)
            except Broken as fault:
                self.unread[path] = str(fault)
                continue
            if is_page_name(path) and stat.S_ISFIFO(mode):
                self.unread[real] = "it's a pipe, a socket or a device that can't be used here"
            elif is_page_name(path) and stat.S_ISREG(mode):
                self.pages.setdefault(real, path)

        self.links = {page: [] for page in sorted(self.pages.values())}
        self.texts = {page: "" for page in self.links}
        self.redirects = {}  # the path that each one's target means, or None if that's ignored
        self.reloads = {}  # the same, for the pages whose refresh leads back to them
        self.spellings = {page: set() for page in self.links}  # of all links, even ignored ones
        self.fallbacks = {}  # the refreshes in <noscript> that decide, as Links
        self.skip = []  # the patterns of --skip

    def without_site(self):
        plain = copy.copy(self)
        plain.published = None
        return plain

    def is_skipped(self, page):
        paths = [page[: end.start()] for end in re.finditer(r"/|\Z", page)]
        patterns = [re.escape(text.removesuffix("/")).replace(r"\*", "[^/]*") for text in self.skip]
        return any(re.fullmatch(pattern, path) for pattern in patterns for path in paths)

    def listed(self, by_page):
        """Leaves out the skipped pages."""
        return {page: value for page, value in by_page.items() if not self.is_skipped(page)}

    @functools.cache
    def look_up(self, path):
        """Returns the real path and the mode of a name in a real folder."""
        full = f"{self.top}/{path}"
        if not os.path.lexists(full):
            raise Broken(MISSING)
        real = os.path.relpath(os.path.realpath(full), self.top)
        if real.split("/")[0] == "..":
            raise Broken(SYMLINK_LEAVES)
        try:
            return real, os.stat(full).st_mode
        except OSError as error:
            raise Broken(SYMLINK_FAULTS[error.errno])

    def click(self, address, path, loops="cut"):
        """Follows a link and its redirects. `loops` is as for browse()."""
        for passed in range(MAX_REDIRECTS + 1):
            if path is None or loops == "cut" and self.climbs_into_cut(address, path):
                return Click()
            answer = self.request(address, path)
            if answer.fault:
                return Click(fault=DEAD_REDIRECT) if passed else answer
            if loops == "avoid" and answer.address and self.is_looped(answer.address):
                return Click()
            if answer.page not in self.redirects:
                return answer
            address, path = answer.address, self.redirects[answer.page]
        return Click(fault=DEAD_REDIRECT)

    @functools.cache
    def request(self, address, path):
        target = posixpath.join(posixpath.dirname(address), path)
        if self.published:
            whole = posixpath.normpath(posixpath.join(self.published.path, target))
            if not f"{whole}/".startswith(self.published.path):
                return Click()
            target = whole[len(self.published.path) :]
        elif path.startswith("/"):
            return Click()

        target = posixpath.normpath(target)
        answer = self.try_to_open(target, must_be_folder=path.split("/")[-1] in ("", ".", ".."))
        if self.published and answer.fault in (MISSING, NO_INDEX) and target != ".":
            folder, name = posixpath.split(target)
            for other in self.other_names(name):
                if self.is_file(posixpath.join(folder, other)):
                    return self.try_to_open(posixpath.join(folder, other), must_be_folder=False)
        return answer

    def index_names(self):
        return INDEX_NAMES + (["_index.md"] if self.published else [])

    def other_names(self, name):
        if name == "index.html":
            return self.index_names()
        if name.endswith(".html"):
            return [name.removesuffix("html") + ending for ending in ("md", "markdown")]
        return [name + ending for ending in (".html", ".htm", ".md", ".markdown")]

    def is_file(self, target):
        try:
            return not stat.S_ISDIR(self.walk(target)[1])
        except Broken:
            return False

    def try_to_open(self, target, must_be_folder):
        try:
            return self.open(target, must_be_folder)
        except Broken as fault:
            return Click(fault=str(fault))

    def walk(self, target):
        if target.split("/")[0] == "..":
            raise Broken(ABOVE_TOP)
        real, mode = ".", stat.S_IFDIR
        for name in target.split("/"):
            if not stat.S_ISDIR(mode):
                raise Broken(NOT_FOLDER)
            real, mode = self.look_up(f"{real}/{name}")
        return real, mode

    def open(self, target, must_be_folder):
        real, mode = self.walk(target)
        if stat.S_ISDIR(mode):
            name, real = self.index_of(real)
            target = posixpath.normpath(f"{target}/{name}")
        elif must_be_folder:
            raise Broken(NOT_FOLDER)
        if real in self.unread:
            raise Broken(UNREADABLE)
        return Click(target, self.pages.get(real))

    def index_of(self, folder):
        faults = []
        for name in self.index_names():
            try:
                real, mode = self.look_up(f"{folder}/{name}")
                if not stat.S_ISDIR(mode):
                    return name, real
            except Broken as fault:
                faults += [] if str(fault) == MISSING else [fault]
        raise faults[0] if faults else Broken(NO_INDEX)

    @functools.cache
    def after_cut(self, address):
        """Returns the real folder where an address was last cut off, if any, and the names since."""
        start, names, passed, laps = None, [], ["."], 0
        for name in address.split("/")[:-1]:
            path = f"{passed[-1]}/{name}"
            folder = self.look_up(path)[0]
            is_lap = os.path.islink(f"{self.top}/{path}") and folder in passed
            laps += is_lap
            if is_lap and laps > 1:
                start, names, passed = folder, [], [folder]
            else:
                names.append(name)
                passed.append(folder)
        return start, tuple(names)

    def climbs_into_cut(self, address, path):
        start, names = self.after_cut(address)
        steps = posixpath.normpath(path).split("/")
        climbs = steps.count("..")
        if self.published and start is not None and set(steps) <= {".", ".."}:
            # The other names of a folder with no index are in the one above it.
            climbs += self.try_to_open(start, must_be_folder=True).fault == NO_INDEX
        return start is not None and climbs > len(names)

    @functools.cache
    def is_looped(self, address):
        names = address.split("/")
        prefixes = ["/".join(names[:size]) for size in range(len(names))]
        folders = [os.path.realpath(f"{self.top}/{prefix}") for prefix in prefixes]
        return len(set(folders)) < len(folders)


class Tour(NamedTuple):
    distances: dict  # by page
    visits: list  # of Clicks
    broken: set  # of (page, link, fault, the address's after_cut)


def browse(site, links, starts, loops="cut", max_clicks=None):
    """Clicks every link. The reader may "cut" loops off, "avoid" them or "follow" them."""
    tour, seen = Tour({}, [], set()), set()
    queue = [(start, 0) for start in starts]
    for visit, clicks in queue:
        address, page = visit.address, visit.page
        key = (site.after_cut(address), page) if loops == "cut" else address
        if key in seen:
            continue
        seen.add(key)
        tour.visits.append(visit)
        tour.distances.setdefault(page, clicks)
        for link in links[page] if clicks != max_clicks else []:
            target = site.click(address, link.path, loops)
            if target.fault:
                tour.broken.add((page, link, target.fault, site.after_cut(address)))
            elif target.page:
                queue.append((target, clicks + 1))

    return tour
