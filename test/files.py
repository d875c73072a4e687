"""Writes the large trees' files."""
import os


def write(path, text=""):
    os.makedirs(os.path.dirname(path), exist_ok=True)
    with open(path, "w") as file:
        file.write(text)


def link(path, target):
    os.makedirs(os.path.dirname(path), exist_ok=True)
    os.symlink(target, path)


def write_builds(top, count, text=""):
    """Writes a chain of builds, and returns their folders.

    Each build's index has the text, and then links to the build before through its `previous`.
    """
    write(f"{top}/0/index.md", text)
    for build in range(1, count):
        write(f"{top}/{build}/index.md", text + "[x](previous/)")
        link(f"{top}/{build}/previous", f"../{build - 1}")
    return [f"{top}/{build}" for build in range(count)]
