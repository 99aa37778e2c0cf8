#!/bin/sh
# Tests the built program, $PROGRAM, on a real disk. It runs in an empty folder.
set -eu

"$PROGRAM" init books
"$PROGRAM" status books | grep -q '^Received 0.00$'

# Only their owner can read the books.
test "$(ls -l books/journal | cut -c1-10)" = -rw-------

# Each set of books has its own id, even if it's in a folder that an earlier set was in.
mv books earlier
"$PROGRAM" init books
test "$(cat books/journal)" != "$(cat earlier/journal)"
