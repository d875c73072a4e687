#!/bin/sh
# Runs the built program, $PROGRAM, on what only a real disk has. It starts in an empty folder.
set -eu

# Runs the program, saves what it prints in the files out and err, and checks its exit code.
expect_exit() {
  expected_code=$1
  shift
  code=0
  "$PROGRAM" "$@" > out 2> err || code=$?
  if [ "$code" != "$expected_code" ]; then
    echo "$*: expected exit code $expected_code, but got $code: $(cat err)"
    exit 1
  fi
}

expect_text() {
  grep -qF -- "$2" "$1" || { echo "expected '$2' in $1, but got: $(cat "$1")"; exit 1; }
}

mkdir -p docs/v2
echo '[a](absolute/a.md) [b](out-and-back/b.md) [c](caf%E9.md)' > docs/index.md
touch docs/v2/a.md docs/v2/b.md "docs/$(printf 'caf\351').md"
ln -s "$(pwd -P)/docs/v2" docs/absolute
ln -s ../docs/v2 docs/out-and-back
ln -s docs link-to-docs
expect_exit 0 link-to-docs
expect_text out '1  caf\xe9.md'

# A pattern needn't be UTF-8 either.
expect_exit 0 docs --skip "$(printf '*\351').md"
expect_text out '3 pages, 0 stranded'

# A pipe doesn't hang the survey, and a page outside isn't read.
mkfifo docs/pipe.md
echo '[x](private-link)' > private.md
ln -s ../private.md docs/out.md
echo '[out](out.md)' >> docs/index.md
expect_exit 1 docs
expect_text out "pipe.md: it's a pipe"
expect_text out 'index.md:2: out.md: a symbolic link leads out'
if grep private-link out || [ -s err ]; then exit 1; fi

code=0
"$PROGRAM" docs > /dev/full 2> err || code=$?
[ "$code" = 3 ]

expect_exit 2 private.md
expect_exit 0 --help
expect_text out usage
