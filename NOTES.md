# Notes

## Open questions about the spec
None.

## Rules that must always hold
1. The strips hold every letter of the sentence exactly once, however I move them.
2. The lines run alternately left and right, and a lopsided letter faces the way its line runs.
3. I win exactly when the reading is the original text, even if identical strips have traded places.
4. Every puzzle can be won, and none is won before I've touched it.
5. A hint joins two strips that belong together and that I hadn't joined. On a stone with no
   identical strips, it cuts only wrong ties and undoes no right join.
6. Nothing gives away the sentence or a worn letter until I win or give up, though I may deduce a
   worn letter from a hint or from the wear.
7. A mistyped command changes nothing.
8. While the game is on, tied strips stay side by side in their order, whatever I type, until I
   untie them, undo their `tie`, or a hint says that it cut the tie. A `=` is never cut.
9. However I've tied the strips, I can still win, and hints alone put them in order.
10. Tying and untying give nothing away: short of a win, a wrong tie gets the same answer as a right
    one.
11. A join, `tie`, `untie`, `move` or `swap` that's accepted and doesn't win, followed at once by
    `undo`, leaves the picture and the count of moves exactly as they were.
12. `undo` never changes a guess, and a refused `undo` changes nothing.
13. At a terminal, a sentence is carved only after it's been typed twice with the same letters, and
    neither typing is shown.
14. While all my ties can stand in one solution, a hint cuts none of them.
15. Every character of a friend's sentence is carved, refused, or of a kind that README.md lists as
    left out.

## Other rules
- The first line runs left or right at random. The reading always follows the true directions, and
  passes over bare stone, so a gap in the last line doesn't stop a win if the text is the same.
- Without `--strips`, a stone is about twice as wide as it's tall, with at most 12 strips. It never
  has more strips than letters.
- One strip in three, rounded up, has a worn letter. A letter that's all that tells its strip from
  another never wears, so a very short sentence may lose fewer, or none.
- The strips are dealt in a wrong order, unless they're so alike that every order is right.
- Strips keep their numbers as they move, and a guess moves with its strip. A guess is shown in
  lower case, and isn't judged until the whole reading is right.
- Strips that look the same are always identical, so with `?OO` and `OOO` on the table, the worn
  letter has to be O.
- `tie` joins pieces as a list of strips does, and ties them end to end. Ties aren't judged, and
  aren't needed to win. A new stone has none, `reveal` drops them all, and a won stone keeps them.
- In a join, `tie`, `move` or `swap`, a strip's number stands for its whole piece. In a list,
  several strips of one piece may follow one another from left to right, even with some left out,
  and count as that piece once. The strip after `before` or `after` isn't part of the list.
- A list that names only one piece, as `1 9` or `tie 1 9` does with `1+9` on the table, is accepted,
  changes nothing and counts as a move.
- Any other command that names a piece twice is refused, and the message shows the piece. An unknown
  or repeated strip is reported ahead of that.
- `untie` moves nothing, and is refused if it has no `+` to cut. `untie 3` cuts every `+` in the
  piece, even beyond a `=`.
- A hint ties its two strips with `=`. Tying the pair again leaves it `=`.
- The strip that a hint moves brings along all that's tied or correctly joined on its right, link by
  link. The hint cuts any `+` on that strip's left and any on its partner's right. If the partner
  would be brought along, it also cuts the leftmost wrong tie between the two. It cuts nothing else,
  and names each cut on a line of its own, from left to right as they stood.
- A hint never gives a worn letter. When there's nothing to join it says so, cuts nothing, and isn't
  counted. It's truthful about that and about twins, even where they turn on a worn letter: if `?C`
  and `A?` are right either way round, they're both `AC`. It goes by nothing else that's hidden.
- In a correct join, a strip counts for any of its twins. Rarely, every pair on the table is a pair
  of the original and the text is still wrong. A hint then joins two strips that are apart, though
  their twins stand together elsewhere.
- A solution is the unbroken stone, with twins free to trade places. An order that wins only with a
  gap in its last line isn't one.
- With twins, a hint judges joins and ties by one solution, which has every tie on the table if any
  solution does, and otherwise every `=`. Among those, it places the longest runs that fit first,
  tied or not, each as far left as it can go. So it may undo a right join that isn't tied, or cut a
  right `+` while the ties can't all stand. Given ABRACADABRA as BRA, ACA, AB, DA and R with no
  ties, it can split AB to make ABRA, though all five fit as they are.
- A swap, a move, a join or a `tie` counts as one move. Guesses, hints, `untie` and `undo` don't
  count, and nor does a move that's taken back.
- Each accepted join, `tie`, `untie`, `move` or `swap` is a step, even if it changed nothing. `undo`
  puts the strips and the `+` ties back as they stood before the latest step that's left, and can
  win. It takes no number, and there's no redo. A new stone has no steps.
- A hint isn't a step, and stays counted. An `undo` that would part a `=` is refused, so the steps
  before it are out of reach too. Any other goes back past the hint. It keeps the `=`, even on a
  pair that had a `+` then, and brings back any other `+` of that time that the hint cut.
- A won or revealed stone can't be changed. `new` and `friend` drop the current one without asking.
- The program uses all of its own sentences before it repeats any.
- An accent is what Unicode calls a nonspacing mark, or such a mark typed alone, as in `don´t`.
  A mark that changes the direction of text is refused as not plain text, though it's invisible. A
  blank that Unicode counts as a letter, such as the Hangul filler, is refused too.
- A friend whose sentence is refused is asked for another. At `again> `, a line that can't be carved,
  or a paste of several lines, just doesn't match, and no character is named.
- At either of the friend's prompts, an empty line goes back to the current stone, with its steps.
  Ctrl-C, Ctrl-D and Ctrl-Z all leave the program, with 0.
- An empty command draws the strips again. Commands ignore case and commas. `q` and `exit` mean
  `quit`, `?` means `help`, and a list of strips may begin with `join`.
- The program exits with 0 after `quit` or the end of input, 1 if a game can't read or write, and 2
  for a wrong option. If its output is a pipe that closes, it ends quietly with 141.
