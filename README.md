# As the Ox Plows

A word puzzle for the terminal. A sentence is carved with no spaces, in lines that run alternately
left and right, and the stone is broken into upright strips. Put the strips back in order and
restore the letters that have worn away.

      1   2   3   4   5   6   7   8   9
    ┌───┬───┬───┬───┬───┬───┬───┬───┬───┐
    │ T │ E │ A │ E │ E │ N │ G │ R │ H │
    │ Ɔ │ ꓘ │ ⅃ │ O │[?]│[?]│ T │ T │ Ǝ │
    │ R │ T │ T │ U │ D │ B │ I │ T │ E │
    │ A │ ⅃ │ H │ M │ Ƨ │ U │ Ǝ │[?]│ Ɔ │
    │ R │ D │ W │ H │ I │ T │ E │ E │ R │
    │   │   │ A │   │   │   │   │ Я │   │
    └───┴───┴───┴───┴───┴───┴───┴───┴───┘
    Reading: TEAEENGRHETT??OLKCRTTUDBITEC?EUSMHLARDWHITEERRA

Mirrored letters show that a line runs from right to left. G, Q and Z have no mirrored character,
so they're drawn as `<G`. Look for words that wrap around the end of a line, and for the bare
stone at the end of the last one.

## Playing

    stet build
    tmp/main --seed 1    # deals the stone above

| Type | To |
|-|-|
| `3 7 2` | join strips: 7 and 2 line up to the right of 3. List them all to set the whole order |
| `tie 3 7 2` | join strips and tie them, so that they move as one piece. `+` marks each tie |
| `untie 3 7` | cut the `+` between two strips. `untie 3` cuts every `+` in a piece, and `untie all` every one |
| `move 3 7 before 2` | put one or more strips `before` or `after` another |
| `swap 3 7` | make two strips trade places |
| `undo` | take back your last join, `tie`, `untie`, `move` or `swap`. Type it again for the one before |
| `fill 5 e` | guess the worn letter on strip 5. `fill 5 ?` erases the guess |
| `hint` | have two strips joined and tied for good, which `=` marks. It tells you if it cuts a `+` |
| `reveal` | give up, and see the sentence |
| `new` | start on another of the program's own sentences |
| `friend` | let a friend type a sentence, which the terminal doesn't show |
| `show`, `help`, `quit` | draw the strips again, list the commands, or leave |

In a join, `tie`, `move` or `swap`, a strip's number stands for its whole piece. Ties aren't judged,
and you don't need them to win.

`undo` leaves your guesses and hints as they are, and a move that it takes back isn't counted. It's
refused if going back would part two strips that a hint tied.

`--strips N` cuts each stone into 2 to 19 strips, and more is harder. `--seed N` repeats a series
of puzzles. `--ascii` draws every mirrored letter like `<R`, for a font that lacks them.

## A friend's sentence
The mason carves the letters A to Z. Only spaces, punctuation, accents, invisible characters and
ASCII symbols such as & and $ are left out, so "Salt & pepper" is SALTPEPPER. The marks in "donʼt"
and "Hawaiʻi" count as apostrophes, and ß and ẞ are SS. A symbol that Unicode spells with plain
letters, such as ⓗ or ™, is carved as those. Anything else is refused, including digits, other
alphabets, Æ, Œ, Ø, Ł and symbols such as 🎂, 🆘 and £.

At a terminal, your friend types the sentence twice, unseen. If both lines have the same letters,
the first is carved, and otherwise they start again. This has limits:
- A slip that's made twice is carved.
- The arrow keys do nothing. Correct a slip with Backspace, or start the line again with Ctrl-U.
- Typing is hidden only when the input is the terminal itself, and not in `cat | tmp/main`. Piped
  input is read just once.

## What's proved
**The stone and its reading**
- Cutting puts every letter position on exactly one strip, and every strip is always on the table
  exactly once.
- Each line runs the opposite way to the one above, and starts below where that one ended.
- In any order, the strips are read as they stand, each line in its own direction. The reading has
  each letter position exactly once, with your guess in place of a worn letter.
- The puzzle counts as won exactly when its reading is the sentence's letters.
- The original order with the right guesses wins, and still does if identical strips trade places.

**Dealing**
- The stone carries the sentence's letters, in as many strips as were asked for, or one for each
  letter if that's fewer.
- At most one strip in three, rounded up, loses a letter, and bare stone never wears. Nor does a
  letter that's the only difference between two strips, so strips that look the same are identical.
- No puzzle starts out won, or with a guess. Its strips are in a wrong order, unless its top line is
  all one letter.

**Playing**
- Once the game is over, nothing can be moved, tied, untied, undone, guessed, hinted or revealed.
  A refused command leaves the game as it was.
- Until then, a hint or a reveal is always accepted. A guess is accepted exactly when its strip is
  worn, and an untie exactly when it names a `+`.
- A join, a tie, a swap or a move is accepted exactly when it names strips that exist, and no strip
  or piece twice. In a list, strips of one piece that follow one another from left to right count
  as that piece once.
- A swap trades just the two pieces named. A join, a tie or a move lines its pieces up in the order
  listed, and the rest keep their order.
- A tie ties just the strips that it lines up. An untie cuts just the `+` signs that it names, and
  moves nothing.
- Tied strips always stand side by side, in their order. Short of a reveal, a `=` is never cut, and a
  `+` is cut only by an untie, by an undo, or by a hint that parts its strips.
- Only a guess or a reveal changes your guesses, and a guess changes only the one on its strip.
- A reveal restores the unbroken stone, with no ties.
- Nothing changes what was carved, or a strip's number.
- Carrying out any of these commands can't crash, short of running out of memory or making 2^56
  moves.

**Undo**
- Each accepted join, tie, untie, move or swap is a step, and nothing else is.
- An undo puts back the order, the `+` ties and the count of moves from before the latest step
  that's left. A `+` that has since become `=` stays `=`.
- While a game is on, an undo is refused exactly when no step is left, or going back would part two
  strips that a hint tied.
- A step that doesn't win, followed at once by an undo, leaves the whole game exactly as it was.

**Hints**
- A hint joins and ties two strips, unless every unworn letter of the reading is already right.
- Those two were neighbors in the unbroken stone, or are identical to two that were. You hadn't
  joined them, though you may have joined strips that are identical to them.
- However the strips are tied, hints alone make every unworn letter right, and it takes fewer hints
  than there are strips.
- On a stone with no identical strips, a hint never parts two strips that you've joined as they were
  in the unbroken stone. It may part any other pair, even one from an order that wins with a gap in
  its last line. With identical strips, it may undo a right join that isn't tied.
- On any stone, a hint cuts nothing while one solution has all your ties. A solution is the unbroken
  stone, with identical strips free to trade places. If none has them all, it may cut a right `+`.

**What's hidden** (src/secrecy.stet)
- The screen has the sentence after a win or a reveal. Until then, neither the screen nor the reply
  to a join, a tie, an untie, a swap, a move, an undo or a guess depends on the worn letters, or on
  how the sentence was written.
- A hint depends on them in only two ways: which strips are identical, and whether the order is
  already right. Where strips are nearly alike, that can let you work out a worn letter (NOTES.md).
- These rules start after the deal, which can give a worn letter away too: if a worn strip matches
  another on every other line, the two are identical.
- It isn't proved that the screen and the replies keep the right order of the strips hidden.

**A friend's sentence**
- At a terminal, a sentence is accepted only if the last two lines that were read have its letters,
  and it's the first of the two. That two such lines are always accepted is only tested.

**Where the proofs stop**
- The rest start once a command or a sentence has been read. Picking out a sentence's letters is only
  tested, so it isn't proved that none is dropped.
- They cover the state of the game, and what's hidden. That the screen draws that state correctly is
  only tested.
- They don't rule out a hang. Nor do they rule out a crash, except where that's said above.

## What's only tested
- Hints are withheld only when guesses alone can win. They prefer a pair that you haven't made with
  identical strips either. A hint brings along and cuts just what NOTES.md says, and its message
  names the strips that it joined and each tie that it cut. With identical strips, it keeps the
  longest runs that fit first.
- After any ties and hints you can still win by hand, and a wrong tie gets the same words as a right
  one.
- A new stone has nothing to undo, and going back from the friend's prompt loses no step. A win shows
  the count of moves that weren't taken back.
- An ordinary stone loses its full share of letters, and every wrong order gets dealt. A stone whose
  top line is all one letter is dealt in a wrong order too, if it has one.
- The picture shows the strips, their numbers, each `+` and `=` and the reading as they are, and
  mirrors the right letters.
- Reading commands and friends' sentences, up to a million letters. Each character of Unicode is
  tried, and is carved, refused, or of a kind that's left out.
- The loop that reads and prints: a line that isn't a command changes nothing, a friend's typing
  isn't echoed, and nothing else that's printed gives away a secret, apart from the one character
  that's named when a friend's sentence is refused.
- The exit codes, including those for output that can't be written.
- Parsing, dealing and drawing don't crash. Their indexes are checked as the program runs.
