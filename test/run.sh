#!/bin/sh
# Tests the built program, $PROGRAM, on a real disk. It runs in an empty folder.
set -eu
umask 022

"$PROGRAM" init books
"$PROGRAM" status books | grep -q '^Received 0.00$'

# Only their owner can read the books.
test "$(ls -ld books | cut -c1-10)" = drwx------
test "$(ls -l books/journal | cut -c1-10)" = -rw-------

# That goes for what a run writes too. Nothing is due, so it calls no service.
echo '{"type":"gift","id":"g1","project":"app","amount":1}' |
  PAYOUTS_URL=$URL PAYOUTS_TOKEN=placeholder-token "$PROGRAM" run books --fee 0.25
for file in journal checkpoint; do
  test "$(ls -l books/$file | cut -c1-10)" = -rw-------
done

# Each set of books has its own id, even if it's in a folder that an earlier set was in.
mv books earlier
"$PROGRAM" init books
test "$(head -n 1 books/journal)" != "$(head -n 1 earlier/journal)"
