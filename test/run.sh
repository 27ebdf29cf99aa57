#!/bin/sh
# Plays the built program, $PROGRAM. It runs in an empty folder.
set -eu

expect_text() {
  grep -qF -- "$1" out || { echo "expected '$1', but got: $(tail -n 20 out | cut -c 1-200)"; exit 1; }
}

printf '1 9 5 7 2 6 4 8 3\nfill 5 h\nfill 6 o\nfill 8 e\n' | "$PROGRAM" --seed 1 > out
expect_text 'Restored, in 1 move with 0 hints!'

# Hints alone put the widest stone in order.
yes hint | head -n 19 | "$PROGRAM" --strips 19 > out
expect_text 'No strips are left to join.'

# Input that can't be read is reported.
status=0
"$PROGRAM" < . > out 2>&1 || status=$?
[ "$status" = 1 ] || { echo "expected exit code 1, but got $status"; exit 1; }
expect_text 'ox-plows: "standard input"'

# A friend's sentence has no limit on its length. This one has a million letters, and its strips
# differ only in the last line, which is the slowest case for telling them apart.
{
  echo friend
  head -c 1000000 /dev/zero | tr '\0' a
  printf 'the ox plows on\nhint\nreveal\n'
} | "$PROGRAM" --strips 19 > out
expect_text 'It said:'
