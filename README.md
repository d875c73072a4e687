# stranded

Finds the pages of a documentation folder that no reader can reach, groups them into clusters, and
suggests the few links that would reconnect them. It also lists the broken links, and every page's
distance in clicks from the front page. It reads Markdown and HTML, and changes nothing.

## Running it
Build it with `stet release -o out/stranded`. Then run `out/stranded FOLDER`, adding `--front PAGE`
if readers don't start at the folder's index page. For example:

    mkdir -p demo/v2/summer
    ln -s v2 demo/latest
    echo '[Guide](latest/)' > demo/index.md
    echo '[Setup](setup.md) `[example](tips.md)`' > demo/v2/index.md
    echo '[Cache](cache.md)' > demo/v2/summer/profiling.md
    touch demo/v2/tips.md demo/v2/summer/cache.md
    out/stranded demo

prints

    5 pages, 3 stranded. The front page is index.md

    Links to add
      In v2/index.md, link to summer/profiling.md
        entry  v2/summer/profiling.md
        then   v2/summer/cache.md
      In v2/index.md, link to tips.md
        entry  v2/tips.md

    Broken links
      v2/index.md:1: setup.md: there's no such file or folder
        when read at latest/index.md

    Clicks from the front page
       0  index.md
       1  v2/index.md
       -  v2/summer/cache.md
       -  v2/summer/profiling.md
       -  v2/tips.md

Each cluster is a link to add, its entry page, and the other pages that this leads to. The exit code
is 0 if there's nothing to mend, 1 if there is, 2 if the folder or its front page can't be read or
an option is wrong, and 3 if the report couldn't be written.

Symbolic links give a page several addresses, and its links are judged from each one that's reached,
as a browser would: at latest/index.md, `..` undoes `latest`. NOTES.md says how loops are cut off,
and has the other details. A tree of 100,000 pages takes about 4 seconds and 400 MB.

## What's proved, and what's tested
The survey first builds a graph of which address links to which. For any such graph, it's **proved**
that:
- A page's distance is the fewest clicks that lead to it, and it has none only if no clicks do.
- Leaving out any of the suggested links leaves some page stranded.

That the suggested links reach every readable page is **checked on every run**, on that graph, by a
check that's proved right. The program would stop rather than print links that don't. The compiler
checks that it only reads files, and the runtime keeps it inside FOLDER.

The rest is **only tested**: finding links and skipping code examples, following symbolic links and
cutting off loops, building the graph, sorting pages into clusters, finding the broken links, and
writing the report. test/model.py compares the program with a slow reader on random trees of real
files, where it also writes in the suggested links, and leaves each one out in turn.
