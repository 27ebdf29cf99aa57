#!/bin/sh
# Plays the built program, $PROGRAM. It runs in an empty folder.
set -eu

expect_text() {
  grep -qF -- "$1" out || { echo "expected '$1', but got: $(tail -n 20 out | cut -c 1-200)"; exit 1; }
}

printf '1 9 5 7 2 6 4 8 3\nfill 5 h\nfill 6 o\nfill 8 e\n' | "$PROGRAM" --seed 1 > out
expect_text 'Restored, in 1 move with 0 hints!'

# Hints alone put the widest stone in order.
yes hint | head -n 19 | "$PROGRAM" --strips 19 > out
expect_text 'No strips are left to join.'

# The slowest ties to judge are many short pieces that fit nearly anywhere.
{
  printf 'friend\naaaaaaaaaaaaaaaaabc\n'
  seq 1 2 17 | awk '{ print "tie", $1, $1 + 1 }'
  yes hint | head -n 18
} | "$PROGRAM" --strips 19 --seed 1 > out
expect_text 'Restored'

# Input that can't be read is reported.
status=0
"$PROGRAM" < . > out 2>&1 || status=$?
[ "$status" = 1 ] || { echo "expected exit code 1, but got $status"; exit 1; }
expect_text 'ox-plows: "standard input"'

# So is output that can't be written, even its last byte. The file may grow to 16 blocks of 512.
size=$("$PROGRAM" --seed 1 < /dev/null | wc -c)
head -c $((16 * 512 - size + 1)) /dev/zero > nearly-full
status=0
(trap '' XFSZ; ulimit -f 16; exec "$PROGRAM" --seed 1 < /dev/null >> nearly-full 2> out) || status=$?
[ "$status" = 1 ] || { echo "expected exit code 1, but got $status"; exit 1; }
expect_text 'ox-plows: "standard output"'

# A reader that leaves is no error. It takes many runs to leave at each point of the output.
for _ in $(seq 200); do
  { yes show 2> /dev/null | "$PROGRAM" 2>> endings || echo "$?" >> endings; } | head -n 1 > out
done
[ "$(sort -u endings)" = 141 ] || { echo "expected only 141, but got $(sort -u endings)"; exit 1; }

# A friend's sentence has no limit on its length. This one has a million letters, and its strips
# differ only in the last line, which is the slowest case for telling them apart.
{
  echo friend
  head -c 1000000 /dev/zero | tr '\0' a
  printf 'the ox plows on\ntie 1 2 3\nswap 2 9\nhint\nuntie all\nundo\nreveal\n'
} | "$PROGRAM" --strips 19 > out
expect_text 'It said:'

# Nor has a command. This one ties the same strips a million times over.
{ printf 'tie '; yes '1 2' | head -n 1000000 | tr '\n' ' '; } | "$PROGRAM" > out
expect_text 'You named strip 1 twice.'

# Nor has undo. This goes back 20,000 steps, to the stone as it was dealt.
{
  seq 20000 | awk '{ print "swap 1", 2 + $1 % 18 }'
  yes undo | head -n 20001
} | "$PROGRAM" --strips 19 --seed 1 | tail -n 20 > out
expect_text "There's nothing to undo."
expect_text '  1   2   3   4   5   6   7   8   9  10  11  12  13  14  15  16  17  18  19'
