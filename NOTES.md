# Notes

## Open questions about the spec
- **May a hint let a player work out a worn letter?** Rules 5 and 6 pull apart here. A hint says so
  when the order is already right, and where strips are nearly alike, that can turn on a worn letter.
  If strips `?C` and `A?` are right either way round, they're both `AC`. The same goes for an order
  that's right with a gap in its last line. Here hints stay truthful about the order and about twins,
  since otherwise they'd move strips that can win as they stand. They go by nothing else that's hidden.
- **May the wear itself let a player work out a worn letter?** Here it can, since strips that look
  the same are always identical. With `?OO` and `OOO` on the table, the worn letter has to be O. The
  alternative is to wear no strip that has a twin.
- **May a hint undo a join of the player's that was right?** Here it may, if the stone has twins and
  the join has no `=`. Given ABRACADABRA in the pieces BRA, ACA, AB, DA and R, a hint can split AB to
  make ABRA, though all five fit as they are. The alternative is to search every way of placing the
  twins, where a hint now places the longest pieces first.
- **Does a hint glue its two strips together?** Here it doesn't. The spec has the player "join"
  strips too, so to join two strips is to stand them side by side, and they can be parted again.
- **What is "joined correctly" when strips are identical?** Here a strip counts for any of its
  twins. Rarely, every pair on the table is a pair of the original and the text is still wrong. A
  hint then joins two strips that are apart, though their twins stand together elsewhere.
- **What is a letter?** Here it's A to Z, since the game has to know which letters are lopsided.
  Accents are dropped. A sentence with digits or another alphabet is refused rather than changed.
  So is one with Æ, Ø or Ł, which could be spelled out instead. Symbols are dropped like punctuation,
  even those that stand for a word, so "Salt & pepper" is SALTPEPPER. They could be refused instead.
- **Should Ctrl-Z at the friend's prompt leave the program?** Here it does, with 0, as Ctrl-C and
  Ctrl-D do there, because the hidden prompt reports all three alike. They could all go back instead.

## Rules that must always hold
1. The strips hold every letter of the sentence exactly once, however I move them.
2. The lines run alternately left and right, and a lopsided letter faces the way its line runs.
3. I win exactly when the reading is the original text, even if identical strips have traded places.
4. Every puzzle can be won, and none is won before I've touched it.
5. A hint joins two strips that belong together and that I hadn't joined. It never parts two
   strips marked with `=`, and hints alone put the strips in order.
6. Nothing gives away the sentence or a worn letter until I win or give up. (For what can be
   worked out from hints and from the wear, see the first two open questions.)
7. A mistyped command changes nothing.

## Other rules
- The first line runs left or right at random. The reading always follows the true directions, and
  passes over bare stone, so a gap in the last line doesn't stop a win if the text is the same.
- Without `--strips`, a stone is about twice as wide as it's tall, with at most 12 strips. It never
  has more strips than letters.
- One strip in three, rounded up, has a worn letter. A letter that's all that tells its strip from
  another never wears, so a very short sentence may lose fewer, or none.
- The strips are dealt in a wrong order, unless they're so alike that every order is right.
- Strips keep their numbers as they move, and a guess moves with its strip. A guess is shown in
  lower case, and isn't judged until the whole reading is right.
- A hint brings along the strips that are correctly joined to the right of the one it moves. It
  never gives a worn letter. When there's nothing to join it says so, and isn't counted.
- If the player parts a hint's strips, a later hint may join their twins instead. The first pair
  then gets no `=` when it's put back together.
- Swaps, moves and joins count as moves. Guesses and hints don't.
- A won or revealed stone can't be changed. `new` and `friend` drop the current one without asking.
- The program uses all of its own sentences before it repeats any.
- A symbol that's made of letters, such as ⓗ or ™, is carved as those letters, or else refused.
- A friend whose sentence is refused is asked again. An empty line goes back to the current stone.
- An empty command draws the strips again. Commands ignore case and commas. `q` and `exit` mean
  `quit`, `?` means `help`, and a list of strips may begin with `join`.
- The program exits with 0 after `quit` or the end of input, 1 if a game can't read or write, and 2
  for a wrong option. If its output is a pipe that closes, it ends quietly with 141.
