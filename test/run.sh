#!/bin/sh
# Plays the built program, $PROGRAM. It runs in an empty folder.
set -eu

expect_text() {
  grep -qF -- "$1" out || { echo "expected '$1', but got: $(tail -n 20 out | cut -c 1-200)"; exit 1; }
}

printf '1 9 5 7 2 6 4 8 3\nfill 5 h\nfill 6 o\nfill 8 e\n' | "$PROGRAM" --seed 1 > out
expect_text 'Restored, in 1 move with 0 hints!'

# Hints alone put the widest stone in order.
yes hint | head -n 19 | "$PROGRAM" --strips 19 > out
expect_text 'No strips are left to join.'
