// Playing a stone to its end, mistakes, and the commands that aren't about one stone.
import server/scenarios
import ../main { with_tool }
import ./helpers { replies }

const general = "The general took the credit, but the mules carried the war."

test "the right order and the right guesses win, and only then is the sentence shown"
    with scenarios {
  with_tool(() => {
    said = replies("--seed 1", ["1 9 5 7 2 6 4 8 3", "fill 5 h", "fill 6 o", "fill 8 e", "hint"])
    expect said[0].contains("A stone in 9 strips, with 3 worn letters.")
    expect said[1].contains("Reading: THEGENERALTO?KT?ECREDITBUTTH?MULESCARRIEDTHEWAR\n")
    expect said[..4].all(reply => not reply.contains(general))
    expect said[4].contains("Restored, in 1 move with 0 hints!\n    {general}\n")
    expect said[5].starts_with("This stone is finished.")
  })
}

test "a mistake is explained, and changes nothing" with scenarios {
  with_tool(() => {
    said = replies("--seed 1", ["show", "dance", "swap 1 10", "2 3 2", "fill 1 a", "show"])
    expect said[2..6] == [
      "I don't know that one. Type help for the commands.",
      "There's no strip 10.",
      "You named strip 2 twice.",
      "Strip 1 has no worn letter.",
    ]
    expect said[6] == said[1]
  })
}

test "new deals another sentence, and quit stops reading" with scenarios {
  with_tool(() => {
    said = replies("--seed 1", ["reveal", "new", "reveal", "quit", "help"])
    expect said.size == 5 and said[1].contains(general)
    expect said[3].contains("It said:") and not said[3].contains(general)
  })
}

test "the help lists the commands" with scenarios {
  with_tool(() => {
    expect replies("", ["help"])[1].contains("""
        3 7 2              join strips: 7 and 2 line up to the right of 3
        tie 3 7 2          join and tie them (+), so that they move as one piece
        untie 3 7          cut the + between two strips
        untie 3            cut every + in a strip's piece (untie all cuts them all)
        move 3 7 before 2  put one or more strips before, or after, another
        swap 3 7           make two strips trade places
        undo               take back your last join, tie, untie, move or swap
        fill 3 e           restore the worn letter on strip 3 (fill 3 ? erases it)
        hint               join and tie (=) two strips that belong together
        show               draw the strips again
        reveal             give up, and see the sentence
        new                start another puzzle
        friend             let a friend type the sentence, unseen
        help               list these commands
        quit               leave
      """)
  })
}
