// These tests run the real main on a simulated machine.
import server/scenarios { CommandResult, becomes_true, run_command, start_command }
import ./play/helpers { expect_transcript, replies }

pub fn with_tool(scene: fn()) { scenarios.run(main, autostart: false, scene) }

// With this seed, the strips belong in the order 1 9 5 7 2 6 4 8 3.
const general = "The general took the credit, but the mules carried the war."

test "a whole game" with scenarios {
  with_tool(() => {
    said = replies("--seed 1", ["1 9 5 7 2 6 4 8 3", "fill 5 h", "fill 6 o", "fill 8 e", "hint"])
    expect said[0].contains("A stone in 9 strips, with 3 worn letters.")
    expect said[1].contains("Reading: THEGENERALTO?KT?ECREDITBUTTH?MULESCARRIEDTHEWAR\n")
    expect said[..4].all(reply => not reply.contains(general))
    expect said[4].contains("Restored, in 1 move with 0 hints!\n    {general}\n")
    expect said[5].starts_with("This stone is finished.")
  })
}

test "a mistake is explained, and changes nothing" with scenarios {
  with_tool(() => {
    said = replies("--seed 1", ["show", "dance", "swap 1 10", "2 3 2", "fill 1 a", "show"])
    expect said[2..6] == [
      "I don't know that one. Type help for the commands.",
      "There's no strip 10.",
      "You named strip 2 twice.",
      "Strip 1 has no worn letter.",
    ]
    expect said[6] == said[1]
  })
}

test "new deals another sentence, and quit stops reading" with scenarios {
  with_tool(() => {
    said = replies("--seed 1", ["reveal", "new", "reveal", "quit", "help"])
    expect said.size == 5 and said[1].contains(general)
    expect said[3].contains("It said:") and not said[3].contains(general)
  })
}

test "the options" with scenarios {
  with_tool(() => {
    expect replies("--seed 7", ["new"]) == replies("--seed 7", ["new"])
    expect replies("--seed 7", []) != replies("--seed 8", [])
    expect replies("--strips 4", [])[0].contains("A stone in 4 strips")
    expect replies("--ascii", ["hint", "help", "reveal"]).all(reply => reply.is_ascii())
    expect run_command("--strips 20") == CommandResult {
      exit_code: 2,
      stderr: "ox-plows: --strips: must be from 2 to 19 (see --help)\n",
    }
  })
}

test "each reply and prompt is shown before the next line is read" with scenarios {
  with_tool(() => {
    process = start_command("")
    expect becomes_true(1s, () => process.stdout().ends_with("\n> "))
    process.type_text("swap 1 1\n")
    expect becomes_true(1s, () => process.stdout().ends_with("You named strip 1 twice.\n> "))
    process.close_input()
    expect process.wait_for_exit(1s) == 0
  })
}

test "it ends quietly with 141 once nobody reads its output" with scenarios {
  with_tool(() => {
    process = start_command("")
    expect becomes_true(1s, () => process.stdout().ends_with("\n> "))
    process.close_output()
    process.type_text(each("show\n", "hint\n", "dance\n", "help\n", "new\n", "friend\n", ""))
    process.close_input()
    expect process.wait_for_exit(1s) == 141
    expect process.stderr() == ""
  })
}

test "undo takes back one step after another" with scenarios {
  with_tool(() => expect_transcript("""
    > undo
    There's nothing to undo.
    > 3 7 2
      1   3   7   2   4   5   6   8   9
    > swap 1 9
      9   3   7   2   4   5   6   8   1
    > move 5 8 before 4
      9   3   7   2   5   8   4   6   1
    > undo
      9   3   7   2   4   5   6   8   1
    > undo
      1   3   7   2   4   5   6   8   9
    > undo
      1   2   3   4   5   6   7   8   9
    > undo
    There's nothing to undo.
    """))
}

test "undo brings back ties as they stood" with scenarios {
  with_tool(() => expect_transcript("""
    > tie 1 9 5
      1 + 9 + 5   2   3   4   6   7   8
    > tie 4 8
      1 + 9 + 5   2   3   4 + 8   6   7
    > tie 5 4
      1 + 9 + 5 + 4 + 8   2   3   6   7
    > untie all
      1   9   5   4   8   2   3   6   7
    > undo
      1 + 9 + 5 + 4 + 8   2   3   6   7
    > undo
      1 + 9 + 5   2   3   4 + 8   6   7
    > swap 9 8
      4 + 8   2   3   1 + 9 + 5   6   7
    > undo
      1 + 9 + 5   2   3   4 + 8   6   7
    > undo
      1 + 9 + 5   2   3   4   6   7   8
    > undo
      1   2   3   4   5   6   7   8   9
    """))
}

test "undo keeps guesses, and passes over what was refused" with scenarios {
  with_tool(() => expect_transcript("""
    > tie 1 9
      1 + 9   2   3   4   5   6   7   8
    > swap 2 3
      1 + 9   3   2   4   5   6   7   8
    > fill 5 h
      1 + 9   3   2   4   5   6   7   8
    > swap 1 9
    The piece 1+9 is tied, and moves only as a whole.
    > untie 4
    There's no + there to cut.
    > undo 2
    I don't know that one. Type help for the commands.
    > show
      1 + 9   3   2   4   5   6   7   8
    > undo
      1 + 9   2   3   4   5   6   7   8
    > 6 4
      1 + 9   2   3   5   6   4   7   8
    > undo
      1 + 9   2   3   4   5   6   7   8
    > undo
      1   2   3   4   5   6   7   8   9
    > undo
    There's nothing to undo.
    """))
}

test "a move that's taken back isn't counted" with scenarios {
  with_tool(() => expect_transcript("""
    > swap 1 2
      2   1   3   4   5   6   7   8   9
    > undo
      1   2   3   4   5   6   7   8   9
    > tie 1 9
      1 + 9   2   3   4   5   6   7   8
    > 1 9
      1 + 9   2   3   4   5   6   7   8
    > undo
      1 + 9   2   3   4   5   6   7   8
    > 1 9 5 7 2 6 4 8 3
      1 + 9   5   7   2   6   4   8   3
    > untie all
      1   9   5   7   2   6   4   8   3
    > undo
      1 + 9   5   7   2   6   4   8   3
    > fill 5 h
      1 + 9   5   7   2   6   4   8   3
    > fill 6 o
      1 + 9   5   7   2   6   4   8   3
    > fill 8 e
      1 + 9   5   7   2   6   4   8   3
    Restored, in 2 moves with 0 hints!
        The general took the credit, but the mules carried the war.
    Type new, friend or quit.
    > undo
    This stone is finished. Type new, friend or quit.
    """))
}

test "an undo can be what wins" with scenarios {
  with_tool(() => expect_transcript("""
    > 1 9 5 7 2 6 4 8 3
      1   9   5   7   2   6   4   8   3
    > swap 7 2
      1   9   5   2   7   6   4   8   3
    > fill 5 h
      1   9   5   2   7   6   4   8   3
    > fill 6 o
      1   9   5   2   7   6   4   8   3
    > fill 8 e
      1   9   5   2   7   6   4   8   3
    > undo
      1   9   5   7   2   6   4   8   3
    Restored, in 1 move with 0 hints!
        The general took the credit, but the mules carried the war.
    Type new, friend or quit.
    """))
}

test "a revealed stone refuses undo" with scenarios {
  with_tool(() => expect_transcript("""
    > tie 3 7
      1   2   3 + 7   4   5   6   8   9
    > reveal
      1   9   5   7   2   6   4   8   3
    It said:
        The general took the credit, but the mules carried the war.
    Type new, friend or quit.
    > undo
    This stone is finished. Type new, friend or quit.
    """))
}

test "undo draws the stone as it was, with the guesses as they are" with scenarios {
  with_tool(() => {
    undone = replies("--seed 1", ["fill 6 a", "swap 5 6", "fill 5 h", "fill 6 ?", "undo", "show"])
    expect undone[5] == replies("--seed 1", ["fill 5 h", "show"])[1]
  })
}

test "going back from the friend's prompt loses no step, and a new stone has none" with scenarios {
  with_tool(() => {
    fresh: List<Str> = each(["new"], ["friend", "Meet me at noon."])
    going_back: List<Str> = ["swap 1 2", "swap 3 4", "friend", "", "undo"]
    said = replies("--seed 1", going_back + fresh + ["undo", "show"])
    expect said[4] == said[1] and said[6] == "There's nothing to undo."
  })
}

test "undo never parts a hint's strips, and goes past a hint where it can" with scenarios {
  with_tool(() => expect_transcript("""
    > 1 9
      1   9   2   3   4   5   6   7   8
    > swap 9 4
      1   4   2   3   9   5   6   7   8
    > hint
    Hint: strip 9 joins on to the right of strip 1.
      1 = 9   5   4   2   3   6   7   8
    > undo
      1 = 9   2   3   4   5   6   7   8
    > undo
    You can't undo any further, since that would part strips that a hint tied.
    > show
      1 = 9   2   3   4   5   6   7   8
    """))
}

test "the help lists the commands" with scenarios {
  with_tool(() => {
    expect replies("", ["help"])[1].contains("""
        3 7 2              join strips: 7 and 2 line up to the right of 3
        tie 3 7 2          join and tie them (+), so that they move as one piece
        untie 3 7          cut the + between two strips
        untie 3            cut every + in a strip's piece (untie all cuts them all)
        move 3 7 before 2  put one or more strips before, or after, another
        swap 3 7           make two strips trade places
        undo               take back your last join, tie, untie, move or swap
        fill 3 e           restore the worn letter on strip 3 (fill 3 ? erases it)
        hint               join and tie (=) two strips that belong together
        show               draw the strips again
        reveal             give up, and see the sentence
        new                start another puzzle
        friend             let a friend type the sentence, unseen
        help               list these commands
        quit               leave
      """)
  })
}
