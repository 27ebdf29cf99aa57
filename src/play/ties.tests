// Tying and untying strips, and moving the pieces that ties make.
import server/scenarios
import ../main { with_tool }
import ./helpers { expect_transcript, replies }

test "every right pair, tied once in any order, restores the stone" with scenarios {
  with_tool(() => expect_transcript("""
    > tie 8 3
      1   2   4   5   6   7   8 + 3   9
    > tie 5 7
      1   2   4   5 + 7   6   8 + 3   9
    > tie 2 6
      1   2 + 6   4   5 + 7   8 + 3   9
    > tie 1 9
      1 + 9   2 + 6   4   5 + 7   8 + 3
    > tie 4 8
      1 + 9   2 + 6   4 + 8 + 3   5 + 7
    > tie 7 2
      1 + 9   4 + 8 + 3   5 + 7 + 2 + 6
    > tie 9 5
      1 + 9 + 5 + 7 + 2 + 6   4 + 8 + 3
    > tie 6 4
      1 + 9 + 5 + 7 + 2 + 6 + 4 + 8 + 3
    > fill 5 h
      1 + 9 + 5 + 7 + 2 + 6 + 4 + 8 + 3
    > fill 6 o
      1 + 9 + 5 + 7 + 2 + 6 + 4 + 8 + 3
    > fill 8 e
      1 + 9 + 5 + 7 + 2 + 6 + 4 + 8 + 3
    Restored, in 8 moves with 0 hints!
        The general took the credit, but the mules carried the war.
    Type new, friend or quit.
    > untie all
    This stone is finished. Type new, friend or quit.
    """))
}

test "a strip's number stands for its piece" with scenarios {
  with_tool(() => expect_transcript("""
    > tie 1 9 5
      1 + 9 + 5   2   3   4   6   7   8
    > move 9 after 4
      2   3   4   1 + 9 + 5   6   7   8
    > swap 5 8
      2   3   4   8   6   7   1 + 9 + 5
    > move 2 before 9
      3   4   8   6   7   2   1 + 9 + 5
    > 3 5
      3   1 + 9 + 5   4   8   6   7   2
    > 1 5 7
      3   1 + 9 + 5   7   4   8   6   2
    > tie 4 6
      3   1 + 9 + 5   7   4 + 6   8   2
    > tie 9 6
      3   1 + 9 + 5 + 4 + 6   7   8   2
    > move 1 9 5 after 8
      3   7   8   1 + 9 + 5 + 4 + 6   2
    """))
}

test "mistakes with pieces are explained, and change nothing" with scenarios {
  with_tool(() => expect_transcript("""
    > tie 1 9 5
      1 + 9 + 5   2   3   4   6   7   8
    > 9 1
    The piece 1+9+5 is tied, and moves only as a whole.
    > swap 1 5
    The piece 1+9+5 is tied, and moves only as a whole.
    > 1 3 5
    The piece 1+9+5 is tied, and moves only as a whole.
    > move 9 after 1
    The piece 1+9+5 is tied, and moves only as a whole.
    > tie 5 1
    The piece 1+9+5 is tied, and moves only as a whole.
    > tie 3
    List two or more strips to tie, as in: tie 3 7 2
    > tie 3 3
    You named strip 3 twice.
    > tie 3 10
    There's no strip 10.
    > untie
    Name two tied strips, or one, or all, as in: untie 3 7
    > untie 1 5
    There's no + there to cut.
    > untie 3
    There's no + there to cut.
    > show
      1 + 9 + 5   2   3   4   6   7   8
    """))
}

test "ties can be cut, and aren't needed to win" with scenarios {
  with_tool(() => expect_transcript("""
    > tie 1 9 5 7
      1 + 9 + 5 + 7   2   3   4   6   8
    > tie 4 8 3
      1 + 9 + 5 + 7   2   4 + 8 + 3   6
    > untie 5 9
      1 + 9   5 + 7   2   4 + 8 + 3   6
    > swap 1 7
      5 + 7   1 + 9   2   4 + 8 + 3   6
    > untie 3
      5 + 7   1 + 9   2   4   8   3   6
    > untie all
      5   7   1   9   2   4   8   3   6
    > untie all
    There's no + there to cut.
    > 1 9 5 7 2 6 4 8 3
      1   9   5   7   2   6   4   8   3
    > fill 5 h
      1   9   5   7   2   6   4   8   3
    > fill 6 o
      1   9   5   7   2   6   4   8   3
    > fill 8 e
      1   9   5   7   2   6   4   8   3
    Restored, in 4 moves with 0 hints!
        The general took the credit, but the mules carried the war.
    Type new, friend or quit.
    """))
}

test "a new stone has no ties" with scenarios {
  with_tool(() => {
    fresh: List<Str> = each(["new"], ["friend", "Meet me at noon."])
    said = replies("--seed 1", ["hint", "tie 2 3"] + fresh)
    expect said[2].contains("=") and said[2].contains("+")
    expect not said[3].contains("=") and not said[3].contains("+")
  })
}
