# As the Ox Plows

A word puzzle for the terminal. A sentence is carved with no spaces, in lines that run alternately
left and right, and the stone is broken into upright strips. Put the strips back in order and
restore the letters that have worn away.

      1   2   3   4   5   6   7   8   9
    ┌───┬───┬───┬───┬───┬───┬───┬───┬───┐
    │ T │ E │ A │ E │ E │ N │ G │ R │ H │
    │ Ɔ │ ꓘ │ ⅃ │ O │[?]│[?]│ T │ T │ Ǝ │
    │ R │ T │ T │ U │ D │ B │ I │ T │ E │
    │ A │ ⅃ │ H │ M │ Ƨ │ U │ Ǝ │[?]│ Ɔ │
    │ R │ D │ W │ H │ I │ T │ E │ E │ R │
    │   │   │ A │   │   │   │   │ Я │   │
    └───┴───┴───┴───┴───┴───┴───┴───┴───┘
    Reading: TEAEENGRHETT??OLKCRTTUDBITEC?EUSMHLARDWHITEERRA

Mirrored letters show that a line runs from right to left. G, Q and Z have no mirrored character,
so they're drawn as `<G`. Look for words that wrap around the end of a line, and for the bare
stone at the end of the last one.

## Playing

    stet build
    tmp/main --seed 1    # deals the stone above

| Type | To |
|-|-|
| `3 7 2` | join strips: 7 and 2 line up to the right of 3. List them all to set the whole order |
| `move 3 7 before 2` | put one or more strips `before` or `after` another |
| `swap 3 7` | make two strips trade places |
| `fill 5 e` | guess the worn letter on strip 5. `fill 5 ?` erases the guess |
| `hint` | have two strips joined for you. `=` marks them while they stay together |
| `reveal` | give up, and see the sentence |
| `new` | start on another of the program's own sentences |
| `friend` | let a friend type a sentence, which the terminal doesn't show |
| `show`, `help`, `quit` | draw the strips again, list the commands, or leave |

`--strips N` cuts each stone into 2 to 19 strips, and more is harder. `--seed N` repeats a series
of puzzles. `--ascii` draws every mirrored letter like `<R`, for a font that lacks them.

## What's proved
- Cutting puts every letter position on exactly one strip, and every strip is always on the table
  exactly once.
- Each line runs the opposite way to the one above, and starts below where that one ended.
- The puzzle counts as won exactly when its reading is the sentence's letters.
- The original order with the right guesses wins, and still does if identical strips trade places.
- A hint's two strips were neighbors in the stone, or are identical to two that were. They weren't
  joined before the hint, and are after it.
- A refused move or guess leaves the game as it was.

These cover the calls that return. That the program doesn't crash is only tested, and indexes and
strip numbers are checked as it runs.

## What's only tested
- The reading of strips that are out of order, against a simple model, for every order of many
  small stones.
- Hints alone put the strips in order, and are withheld only when no strip needs to move. They
  prefer a pair that you haven't made with identical strips either, and on a stone with no
  identical strips they undo no correct join.
- No puzzle starts out won.
- The picture and its mirrored letters, and that nothing gives away a worn letter or the sentence.
- Reading commands and friends' sentences, up to a million letters.
