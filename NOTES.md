# Notes

## Open questions about the spec
- **Does a hint glue its two strips together?** Here it doesn't. The spec has the player "join"
  strips too, so to join two strips is to stand them side by side, and they can be parted again.
- **What is "joined correctly" when strips are identical?** Here a strip counts for any of its
  twins. Rarely, every pair on the table is a pair of the original and the text is still wrong. A
  hint then joins two strips that are apart, though their twins stand together elsewhere.
- **What is a letter?** Here it's A to Z, since the game has to know which letters are lopsided.
  Accents are dropped. A sentence with digits or another alphabet is refused rather than changed.

## Rules that must always hold
1. The strips hold every letter of the sentence exactly once, however I move them.
2. The lines run alternately left and right, and a lopsided letter faces the way its line runs.
3. I win exactly when the reading is the original text, even if identical strips have traded places.
4. Every puzzle can be won, and none is won before I've touched it.
5. A hint joins two strips that belong together and that I hadn't joined, and hints alone put the
   strips in order.
6. Nothing gives away the sentence or a worn letter until I win or give up.
7. A mistyped command changes nothing.
