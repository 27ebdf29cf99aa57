# Notes

## Open questions about the spec
None.

## Rules that must always hold
A *solution* is the unbroken stone, with identical strips (*twins*) free to trade places. An order
that wins only with a gap in its last line isn't one.

1. The strips hold every letter of the sentence exactly once, however I move them.
2. The lines run alternately left and right, and a lopsided letter faces the way its line runs.
3. I win exactly when the reading is the original text, even if twins have traded places.
4. No puzzle is won before I've touched it. However I've tied the strips I can still win, and hints
   alone put them in order.
5. A hint joins two strips that belong together and that I hadn't joined. It cuts none of my ties
   while they can all stand in one solution. On a stone with no twins, it cuts only wrong ties and
   undoes no right join.
6. While the game is on, tied strips stay side by side in their order until I untie them, undo their
   `tie`, or a hint says that it cut the tie. A `=` is never cut.
7. Nothing gives away the sentence or a worn letter until I win or give up, though I may deduce a
   worn letter from a hint or from the wear. Short of a win, tying or untying gets the same answer
   whether the tie is right or wrong.
8. A mistyped or refused command changes nothing. Only `fill` and `reveal` change a guess.
9. A *step* is an accepted join, `tie`, `untie`, `move` or `swap`, even one that changed nothing. A
   step that doesn't win, followed at once by `undo`, leaves the picture and the count of moves
   exactly as they were.
10. At a terminal, a sentence is carved only after it's been typed twice with the same letters, and
    neither typing is shown.
11. Every character of a friend's sentence is carved, refused, or of a kind that README.md lists as
    left out.

## Other rules
### The deal
- The program uses all of its own sentences before it repeats any.
- The first line runs left or right at random. Without `--strips`, a stone is about twice as wide as
  it's tall, with at most 12 strips. It never has more strips than letters.
- One strip in three, rounded up, has a worn letter. A letter that's all that tells its strip from
  another never wears, so a very short sentence may lose fewer, or none. So with `?OO` and `OOO` on
  the table, the worn letter has to be O.
- The strips are dealt in a wrong order, unless they're so alike that every order is right.
- A new stone has no guesses, ties or steps. `new` and `friend` drop the current one without asking.

### Playing
- The reading passes over bare stone, so a gap in the last line doesn't stop a win if the text is
  the same.
- Only a worn strip takes a guess. The guess moves with its strip, and isn't judged until the whole
  reading is right.
- Pieces that a command doesn't name keep their order. `tie` ties the pieces that it lists end to
  end, and a pair that has a `=` keeps it.
- In a list, several strips of one piece may follow one another from left to right, even with some
  left out, and count as that piece once. So `1 9` or `tie 1 9` is accepted with `1+9` on the table,
  and changes nothing. The strip after `before` or `after` isn't part of the list.
- Any other command that names a piece twice is refused, and the message shows the piece. An unknown
  or repeated strip is reported ahead of that.
- `untie` is refused if it has no `+` to cut. `untie 3` cuts every `+` in the piece, even beyond a
  `=`.
- Each step but an `untie` counts as one move, and nothing else does.
- `undo` can win. It takes no number, and there's no redo. When a `=` stops it, the earlier steps
  are out of reach too. When it goes back past a hint, the hint stays counted and keeps its `=`,
  even on a pair that had a `+` then, and any other `+` of that time that the hint cut comes back.
- `reveal` restores the unbroken stone and drops every tie. A won stone keeps its ties.

### Hints
- A hint judges joins and ties by one solution, which has every tie if any solution does, and
  otherwise every `=`. Among those, it places the longest runs that fit first, tied or not, each as
  far left as it can go. So with twins it may undo a right join that isn't tied, or cut a right `+`
  while the ties can't all stand. Given ABRACADABRA as BRA, ACA, AB, DA and R with no ties, it can
  split AB to make ABRA, though all five fit as they are.
- It picks a pair that I haven't made with twins either. Rarely, every pair on the table is a pair
  of the original and the text is still wrong. It then joins two strips that are apart, though their
  twins stand together elsewhere.
- The strip that it moves brings along all that's tied or correctly joined on its right, link by
  link. It cuts any `+` on that strip's left and any on its partner's right. If the partner would be
  brought along, it also cuts the leftmost wrong tie between the two. It cuts nothing else, and
  names each cut on a line of its own, from left to right as they stood.
- It never gives a worn letter. When there's nothing to join it says so, cuts nothing, and isn't
  counted. It's truthful about that and about twins, even where they turn on a worn letter: if `?C`
  and `A?` are right either way round, they're both `AC`.

### A friend's sentence
- An accent is what Unicode calls a nonspacing mark, or such a mark typed alone, as in `don´t`.
  A mark that changes the direction of text is refused as not plain text, though it's invisible. A
  blank that Unicode counts as a letter, such as the Hangul filler, is refused too.
- A friend whose sentence is refused is asked for another. At `again> `, a line that can't be
  carved, or a paste of several lines, just doesn't match, and no character is named.
- At either prompt, an empty line goes back to the current stone, with its steps. Ctrl-C, Ctrl-D and
  Ctrl-Z all leave the program, with 0.

### Commands and exit codes
- An empty command draws the strips again. Commands ignore case and commas. `q` and `exit` mean
  `quit`, `?` means `help`, and a list of strips may begin with `join`.
- The program exits with 0 after `quit` or the end of input, 1 if a game can't read or write, and 2
  for a wrong option. If its output is a pipe that closes, it ends quietly with 141.
