// Taking steps back.
import server/scenarios
import ../main { with_tool }
import ./helpers { expect_transcript, replies }

test "undo takes back one step after another" with scenarios {
  with_tool(() => expect_transcript("""
    > undo
    There's nothing to undo.
    > 3 7 2
      1   3   7   2   4   5   6   8   9
    > swap 1 9
      9   3   7   2   4   5   6   8   1
    > move 5 8 before 4
      9   3   7   2   5   8   4   6   1
    > undo
      9   3   7   2   4   5   6   8   1
    > undo
      1   3   7   2   4   5   6   8   9
    > undo
      1   2   3   4   5   6   7   8   9
    > undo
    There's nothing to undo.
    """))
}

test "undo brings back ties as they stood" with scenarios {
  with_tool(() => expect_transcript("""
    > tie 1 9 5
      1 + 9 + 5   2   3   4   6   7   8
    > tie 4 8
      1 + 9 + 5   2   3   4 + 8   6   7
    > tie 5 4
      1 + 9 + 5 + 4 + 8   2   3   6   7
    > untie all
      1   9   5   4   8   2   3   6   7
    > undo
      1 + 9 + 5 + 4 + 8   2   3   6   7
    > undo
      1 + 9 + 5   2   3   4 + 8   6   7
    > swap 9 8
      4 + 8   2   3   1 + 9 + 5   6   7
    > undo
      1 + 9 + 5   2   3   4 + 8   6   7
    > undo
      1 + 9 + 5   2   3   4   6   7   8
    > undo
      1   2   3   4   5   6   7   8   9
    """))
}

test "undo keeps guesses, and passes over what was refused" with scenarios {
  with_tool(() => expect_transcript("""
    > tie 1 9
      1 + 9   2   3   4   5   6   7   8
    > swap 2 3
      1 + 9   3   2   4   5   6   7   8
    > fill 5 h
      1 + 9   3   2   4   5   6   7   8
    > swap 1 9
    The piece 1+9 is tied, and moves only as a whole.
    > untie 4
    There's no + there to cut.
    > undo 2
    I don't know that one. Type help for the commands.
    > show
      1 + 9   3   2   4   5   6   7   8
    > undo
      1 + 9   2   3   4   5   6   7   8
    > 6 4
      1 + 9   2   3   5   6   4   7   8
    > undo
      1 + 9   2   3   4   5   6   7   8
    > undo
      1   2   3   4   5   6   7   8   9
    > undo
    There's nothing to undo.
    """))
}

test "undo draws the stone as it was, with the guesses as they are" with scenarios {
  with_tool(() => {
    undone = replies("--seed 1", ["fill 6 a", "swap 5 6", "fill 5 h", "fill 6 ?", "undo", "show"])
    expect undone[5] == replies("--seed 1", ["fill 5 h", "show"])[1]
  })
}

test "undo never parts a hint's strips, and goes past a hint where it can" with scenarios {
  with_tool(() => expect_transcript("""
    > 1 9
      1   9   2   3   4   5   6   7   8
    > swap 9 4
      1   4   2   3   9   5   6   7   8
    > hint
    Hint: strip 9 joins on to the right of strip 1.
      1 = 9   5   4   2   3   6   7   8
    > undo
      1 = 9   2   3   4   5   6   7   8
    > undo
    You can't undo any further, since that would part strips that a hint tied.
    > show
      1 = 9   2   3   4   5   6   7   8
    """))
}

test "a move that's taken back isn't counted" with scenarios {
  with_tool(() => expect_transcript("""
    > swap 1 2
      2   1   3   4   5   6   7   8   9
    > undo
      1   2   3   4   5   6   7   8   9
    > tie 1 9
      1 + 9   2   3   4   5   6   7   8
    > 1 9
      1 + 9   2   3   4   5   6   7   8
    > undo
      1 + 9   2   3   4   5   6   7   8
    > 1 9 5 7 2 6 4 8 3
      1 + 9   5   7   2   6   4   8   3
    > untie all
      1   9   5   7   2   6   4   8   3
    > undo
      1 + 9   5   7   2   6   4   8   3
    > fill 5 h
      1 + 9   5   7   2   6   4   8   3
    > fill 6 o
      1 + 9   5   7   2   6   4   8   3
    > fill 8 e
      1 + 9   5   7   2   6   4   8   3
    Restored, in 2 moves with 0 hints!
        The general took the credit, but the mules carried the war.
    Type new, friend or quit.
    > undo
    This stone is finished. Type new, friend or quit.
    """))
}

test "an undo can be what wins" with scenarios {
  with_tool(() => expect_transcript("""
    > 1 9 5 7 2 6 4 8 3
      1   9   5   7   2   6   4   8   3
    > swap 7 2
      1   9   5   2   7   6   4   8   3
    > fill 5 h
      1   9   5   2   7   6   4   8   3
    > fill 6 o
      1   9   5   2   7   6   4   8   3
    > fill 8 e
      1   9   5   2   7   6   4   8   3
    > undo
      1   9   5   7   2   6   4   8   3
    Restored, in 1 move with 0 hints!
        The general took the credit, but the mules carried the war.
    Type new, friend or quit.
    """))
}

test "a revealed stone refuses undo" with scenarios {
  with_tool(() => expect_transcript("""
    > tie 3 7
      1   2   3 + 7   4   5   6   8   9
    > reveal
      1   9   5   7   2   6   4   8   3
    It said:
        The general took the credit, but the mules carried the war.
    Type new, friend or quit.
    > undo
    This stone is finished. Type new, friend or quit.
    """))
}

test "going back from the friend's prompt loses no step, and a new stone has none" with scenarios {
  with_tool(() => {
    fresh: List<Str> = each(["new"], ["friend", "Meet me at noon."])
    going_back: List<Str> = ["swap 1 2", "swap 3 4", "friend", "", "undo"]
    said = replies("--seed 1", going_back + fresh + ["undo", "show"])
    expect said[4] == said[1] and said[6] == "There's nothing to undo."
  })
}
