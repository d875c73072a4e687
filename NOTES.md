# Notes

## Open questions about the spec
- **Where is a loop cut off?** Stopping at the first lap would strand pages behind the common
  `docs -> .`, so an address may go round once and is judged exactly. When it goes round again, all
  that came before is cut off. Links are still followed from there, but one that climbs back into
  the part that was cut off is neither followed nor called broken.
- **May a symbolic link lead out of the folder?** Here it may not: nothing outside is read, and a
  link through it is listed as broken. If docs/index.md points to ../README.md, survey the folder
  above, with `--front docs/index.md`.
- **Should there be a limit on addresses?** The spec gives none, so there is none. Folders that all
  hold symbolic links to each other can have exponentially many, and each one is judged.

## Rules that must always hold
1. A page's distance is the fewest clicks that take me to it from the front page, and it's called
   stranded only if no clicks do.
2. Once I add the suggested links, every readable page can be reached.
3. If I leave out any one of the suggested links, some page stays stranded.
4. A link is judged from each address at which its page is reached, and no loop of symbolic links
   keeps the survey from ending.
5. A link inside a code example neither reaches a page nor is called broken.
6. The survey changes nothing, and reads nothing outside the folder.
7. If something can't be read, I'm told.
