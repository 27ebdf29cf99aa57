# As the Ox Plows

This is a word puzzle for the terminal. Some ancient inscriptions have no spaces, and turn back at
the end of each line, like an ox plowing a field. The program carves a sentence in that way, breaks
the stone into upright strips and shuffles them. You put the strips back in order, and restore the
few letters that have worn away. The sentence is one of the program's own, or a friend's.

## Building and starting
You need the Stet toolchain. In this folder, run:

    stet build
    tmp/main

The program takes three options:
- `--strips N` cuts each stone into N strips, from 2 to 19. More strips make a harder puzzle.
- `--seed N` deals the same series of puzzles each time that you give the same number.
- `--ascii` draws only ASCII, with `<R` for a mirrored R, in case your font lacks those letters.

## An example
`tmp/main --seed 1` prints its instructions, and then deals this stone. You type what follows `>`.

```text
A stone in 9 strips, with 3 worn letters.

  1   2   3   4   5   6   7   8   9
┌───┬───┬───┬───┬───┬───┬───┬───┬───┐
│ T │ E │ A │ E │ E │ N │ G │ R │ H │
│ Ɔ │ ꓘ │ ⅃ │ O │[?]│[?]│ T │ T │ Ǝ │
│ R │ T │ T │ U │ D │ B │ I │ T │ E │
│ A │ ⅃ │ H │ M │ Ƨ │ U │ Ǝ │[?]│ Ɔ │
│ R │ D │ W │ H │ I │ T │ E │ E │ R │
│   │   │ A │   │   │   │   │ Я │   │
└───┴───┴───┴───┴───┴───┴───┴───┴───┘
Reading: TEAEENGRHETT??OLKCRTTUDBITEC?EUSMHLARDWHITEERRA

> 1 9 5 7 2 6 4 8 3

  1   9   5   7   2   6   4   8   3
┌───┬───┬───┬───┬───┬───┬───┬───┬───┐
│ T │ H │ E │ G │ E │ N │ E │ R │ A │
│ Ɔ │ Ǝ │[?]│ T │ ꓘ │[?]│ O │ T │ ⅃ │
│ R │ E │ D │ I │ T │ B │ U │ T │ T │
│ A │ Ɔ │ Ƨ │ Ǝ │ ⅃ │ U │ M │[?]│ H │
│ R │ R │ I │ E │ D │ T │ H │ E │ W │
│   │   │   │   │   │   │   │ Я │ A │
└───┴───┴───┴───┴───┴───┴───┴───┴───┘
Reading: THEGENERALTO?KT?ECREDITBUTTH?MULESCARRIEDTHEWAR

> fill 5 h

  1   9   5   7   2   6   4   8   3
┌───┬───┬───┬───┬───┬───┬───┬───┬───┐
│ T │ H │ E │ G │ E │ N │ E │ R │ A │
│ Ɔ │ Ǝ │[h]│ T │ ꓘ │[?]│ O │ T │ ⅃ │
│ R │ E │ D │ I │ T │ B │ U │ T │ T │
│ A │ Ɔ │ Ƨ │ Ǝ │ ⅃ │ U │ M │[?]│ H │
│ R │ R │ I │ E │ D │ T │ H │ E │ W │
│   │   │   │   │   │   │   │ Я │ A │
└───┴───┴───┴───┴───┴───┴───┴───┴───┘
Reading: THEGENERALTO?KThECREDITBUTTH?MULESCARRIEDTHEWAR

> fill 6 o

  1   9   5   7   2   6   4   8   3
┌───┬───┬───┬───┬───┬───┬───┬───┬───┐
│ T │ H │ E │ G │ E │ N │ E │ R │ A │
│ Ɔ │ Ǝ │[h]│ T │ ꓘ │[o]│ O │ T │ ⅃ │
│ R │ E │ D │ I │ T │ B │ U │ T │ T │
│ A │ Ɔ │ Ƨ │ Ǝ │ ⅃ │ U │ M │[?]│ H │
│ R │ R │ I │ E │ D │ T │ H │ E │ W │
│   │   │   │   │   │   │   │ Я │ A │
└───┴───┴───┴───┴───┴───┴───┴───┴───┘
Reading: THEGENERALTOoKThECREDITBUTTH?MULESCARRIEDTHEWAR

> fill 8 e

  1   9   5   7   2   6   4   8   3
┌───┬───┬───┬───┬───┬───┬───┬───┬───┐
│ T │ H │ E │ G │ E │ N │ E │ R │ A │
│ Ɔ │ Ǝ │[h]│ T │ ꓘ │[o]│ O │ T │ ⅃ │
│ R │ E │ D │ I │ T │ B │ U │ T │ T │
│ A │ Ɔ │ Ƨ │ Ǝ │ ⅃ │ U │ M │[e]│ H │
│ R │ R │ I │ E │ D │ T │ H │ E │ W │
│   │   │   │   │   │   │   │ Я │ A │
└───┴───┴───┴───┴───┴───┴───┴───┴───┘
Reading: THEGENERALTOoKThECREDITBUTTHeMULESCARRIEDTHEWAR

Restored, in 1 move with 0 hints!
    The general took the credit, but the mules carried the war.

Type new, friend or quit.
```

A mirrored letter shows that its line runs from right to left. G, Q and Z have no mirrored
character, so they're drawn like `<G`. `[?]` is a worn letter, and your guess takes its place in
lower case. The reading under the stone follows each line in its own direction, and you win as soon
as it spells the sentence. To find the order, look for words that wrap around the end of a line, and
for the bare stone at the end of the last one.

## Commands
You name a strip by the number above it, which it keeps as it moves.

| Type | To |
|-|-|
| `3 7 2` | join strips, so that 7 and 2 line up to the right of 3. List them all to set the whole order |
| `tie 3 7 2` | join strips and tie them together. A `+` marks each tie |
| `untie 3 7` | cut the `+` between two strips, without moving them |
| `untie 3`, `untie all` | cut every `+` among the strips that are tied to 3, or every `+` there is |
| `move 3 7 before 2` | put one or more strips `before` or `after` another, in the order listed |
| `swap 3 7` | make two strips trade places |
| `undo` | take back your last join, `tie`, `untie`, `move` or `swap`. Type it again for the one before |
| `fill 5 e` | guess the worn letter on strip 5. `fill 5 ?` erases the guess |
| `hint` | have two strips joined and tied for good. A `=` marks that tie |
| `reveal` | give up, and see the sentence |
| `new` | start on another of the program's own sentences |
| `friend` | let a friend type a sentence for you to solve |
| `show`, `help`, `quit` | draw the strips again, list the commands, or leave |

Strips that are tied together make a *piece*, which moves as one. In a join, `tie`, `move` or
`swap`, any strip's number stands for its whole piece. The program doesn't tell you whether a tie
is right, and you don't need ties to win. A hint may cut a `+` that's in its way, and says so.

`undo` puts the strips and your `+` ties back as they were, and a move that it takes back isn't
counted. It leaves your guesses and hints as they are, so it's refused if going back would part two
strips that a hint tied.

## A friend's sentence
A sentence may be of any length, but it has to be on one line and have at least one letter. The
mason carves only the letters A to Z.
- Spaces, punctuation, accents, invisible characters and ASCII symbols such as & and $ are left out,
  so "Salt & pepper" is SALTPEPPER. The marks in "donʼt" and "Hawaiʻi" count as apostrophes.
- ß and ẞ are carved as SS. A symbol that Unicode spells with plain letters, such as ⓗ or ™, is
  carved as those letters.
- Anything else is refused, including digits, other alphabets, Æ, Œ, Ø, Ł and symbols such as 🎂, 🆘
  and £. The message may name the character, where the player can see it.

At a terminal, your friend types the sentence twice, unseen. If both lines have the same letters,
the first is carved, and otherwise they start again. This has limits:
- A slip that's made twice is carved.
- The arrow keys do nothing. Correct a slip with Backspace, or start the line again with Ctrl-U.
- Typing is hidden only when the input is the terminal itself, and not in `cat | tmp/main`. Piped
  input is read just once.

## What's proved
`stet prove` proves these rules for every sentence and every game.

- **The stone.** The strips hold each letter of the sentence exactly once, however you move them,
  and each line runs the opposite way to the one above. You win exactly when the reading spells the
  sentence, even if identical strips have traded places.
- **The deal.** Every puzzle has an order and guesses that win, and none starts out won. At most one
  strip in three, rounded up, loses a letter, and strips that look the same really are identical.
- **Your commands.** Once a command has been read, joining, tying, untying, moving, swapping,
  guessing and undoing do just what's described above. Tied strips always stand side by side. A
  refused command changes nothing, and a finished game refuses all of these.
- **Hints.** Until every unworn letter reads right, a hint joins two strips that you hadn't joined,
  and that were neighbors on the unbroken stone or are identical to two that were. Hints alone get
  you that far, in fewer hints than there are strips. A hint cuts none of your ties if they all
  fit the unbroken stone at once, with identical strips free to trade places. If no strips are
  identical, it never parts two that you've joined as they were on the unbroken stone.
- **The secret.** After the deal, and until you win or give up, neither the picture nor the answer
  to a command on the strips depends on the worn letters, or on how the sentence was written. A hint
  is the exception, but it goes only by which strips are identical and whether the order is already
  right. You can sometimes work out a worn letter from that, or from the deal.
- **A friend at a terminal.** A sentence is accepted only after it's been typed twice with the same
  letters.

Carrying out a command on the strips can't crash, short of running out of memory or making 2^56
moves. The proofs don't rule out a crash elsewhere, or a hang. Nor do they show that the screen
keeps the right order of the strips hidden.

## What's only tested
`stet test --scripts` tests the rest, including the example above.

- Tests check how commands are read and how a sentence's letters are picked out, so it isn't proved
  that no letter is dropped. They try every character of Unicode, and a million letters.
- They check that the screen draws the game as it stands, mirrors the right letters, and reports the
  moves, hints and cut ties truly.
- They check which two strips a hint picks, what it brings along and which ties it cuts, and that
  it's withheld only when guesses alone can win.
- They check that you can still win by hand after any ties and hints, and that a wrong tie gets the
  same answer as a right one.
- They check that an ordinary stone loses its full share of letters, that every wrong order gets
  dealt, and that even a repetitive stone is dealt out of order if it can be.
- They check that a friend's typing isn't shown, that two lines with the same letters are accepted,
  and that nothing else that's printed gives the sentence away.
- They also cover the options, the exit codes, mistyped commands, and what `new` and `friend` keep
  or drop.
