// Playing a stone to its end, mistakes, and the commands that aren't about one stone.
import server/scenarios
import ../main { with_tool }
import ./helpers { expect_transcript, replies }

const general = "The general took the credit, but the mules carried the war."

test "the right order and the right guesses win, and only then is the sentence shown"
    with scenarios {
  with_tool(() => {
    said = replies("--seed 1", ["1 9 5 7 2 6 4 8 3", "fill 5 h", "fill 6 o", "fill 8 e", "hint"])
    expect said[0].contains("A stone in 9 strips, with 3 worn letters.")
    expect said[1].contains("Reading: THEGENERALTO?KT?ECREDITBUTTH?MULESCARRIEDTHEWAR\n")
    expect said[..4].all(reply => not reply.contains(general))
    expect said[4].contains("Restored, in 1 move with 0 hints!\n    {general}\n")
    expect said[5].starts_with("This stone is finished.")
  })
}

test "a wrong guess isn't judged, and can be erased" with scenarios {
  with_tool(() => expect_transcript("""
    > 1 9 5 7 2 6 4 8 3
      1   9   5   7   2   6   4   8   3
    Reading: THEGENERALTO?KT?ECREDITBUTTH?MULESCARRIEDTHEWAR
    > fill 5 h
      1   9   5   7   2   6   4   8   3
    Reading: THEGENERALTO?KThECREDITBUTTH?MULESCARRIEDTHEWAR
    > fill 6 a
      1   9   5   7   2   6   4   8   3
    Reading: THEGENERALTOaKThECREDITBUTTH?MULESCARRIEDTHEWAR
    > fill 8 e
      1   9   5   7   2   6   4   8   3
    Reading: THEGENERALTOaKThECREDITBUTTHeMULESCARRIEDTHEWAR
    > fill 6 ?
      1   9   5   7   2   6   4   8   3
    Reading: THEGENERALTO?KThECREDITBUTTHeMULESCARRIEDTHEWAR
    > fill 6 o
      1   9   5   7   2   6   4   8   3
    Reading: THEGENERALTOoKThECREDITBUTTHeMULESCARRIEDTHEWAR
    Restored, in 1 move with 0 hints!
        The general took the credit, but the mules carried the war.
    Type new, friend or quit.
    """))
}

test "identical strips may trade places, though one is worn" with scenarios {
  transcript = """
    > 2 3 1
      2   3   1
    Reading: ABACD?
    > hint
    No strips are left to join. Only a worn letter is missing or wrong.
      2   3   1
    Reading: ABACD?
    > fill 1 c
      2   3   1
    Reading: ABACDc
    Restored, in 1 move with 0 hints!
        aba cdc
    Type new, friend or quit.
    """
  with_tool(() => expect_transcript(transcript, "--seed 1 --strips 3", friend: "aba cdc"))
}

test "a gap in the last line doesn't stop a win" with scenarios {
  transcript = """
    > fill 2 a
      1   2   3
    Reading: AaBDCCE
    > move 3 before 1
      3   1   2
    Reading: aBACDCE
    Restored, in 1 move with 0 hints!
        aba cdc e
    Type new, friend or quit.
    """
  with_tool(() => expect_transcript(transcript, "--seed 1 --strips 3", friend: "aba cdc e"))
}

test "a mistake is explained, and changes nothing" with scenarios {
  with_tool(() => {
    said = replies("--seed 1", ["show", "dance", "swap 1 10", "2 3 2", "fill 1 a", "show"])
    expect said[2..6] == [
      "I don't know that one. Type help for the commands.",
      "There's no strip 10.",
      "You named strip 2 twice.",
      "Strip 1 has no worn letter.",
    ]
    expect said[6] == said[1]
  })
}

test "a mistyped command is answered with its right form, and isn't a step" with scenarios {
  with_tool(() => expect_transcript("""
    > dance
    I don't know that one. Type help for the commands.
    > 3
    List two or more strips to join, as in: 3 7 2
    > swap 3
    Name two strips to swap, as in: swap 3 7
    > move 3 onto 2
    Say which strips go before or after which, as in: move 3 7 before 2
    > fill 5 é
    Name a strip and a letter from A to Z, or ? to erase, as in: fill 3 e
    > fill 1 a
    Strip 1 has no worn letter.
    > swap 0 1
    There's no strip 0.
    > move 2 after 2
    You named strip 2 twice.
    > undo
    There's nothing to undo.
    > show
      1   2   3   4   5   6   7   8   9
    Reading: TEAEENGRHETT??OLKCRTTUDBITEC?EUSMHLARDWHITEERRA
    """))
}

test "commands ignore case and commas, and show, help and quit have short forms" with scenarios {
  with_tool(() => {
    typed: List<Str> = ["JOIN 3, 7", "Move 9,8 BEFORE 1", "Fill 5 H", "", "?", "q", "reveal"]
    said = replies("--seed 1 --ascii", typed)
    expect said[1].starts_with("\n  1   2   3   7   4   5   6   8   9\n")
    expect said[2].starts_with("\n  9   8   1   2   3   7   4   5   6\n")
    expect said[3].ends_with("Reading: HRTEAGEEN?hOTLKCTEETRTTIUDBUSMEHLA?CRERDWEHITAR\n")
    expect said[4] == said[3]
    expect said[5].starts_with("AS THE OX PLOWS") and said[0].starts_with(said[5])
    expect said[6..] == [""]
  })
}

test "new deals another sentence, and quit stops reading" with scenarios {
  with_tool(() => {
    said = replies("--seed 1", ["reveal", "new", "reveal", "quit", "help"])
    expect said.size == 5 and said[1].contains(general)
    expect said[3].contains("It said:") and not said[3].contains(general)
  })
}

test "the help lists the commands" with scenarios {
  with_tool(() => {
    expect replies("", ["help"])[1].contains("""
        3 7 2              join strips: 7 and 2 line up to the right of 3
        tie 3 7 2          join and tie them (+), so that they move as one piece
        untie 3 7          cut the + between two strips
        untie 3            cut every + in a strip's piece (untie all cuts them all)
        move 3 7 before 2  put one or more strips before, or after, another
        swap 3 7           make two strips trade places
        undo               take back your last join, tie, untie, move or swap
        fill 3 e           restore the worn letter on strip 3 (fill 3 ? erases it)
        hint               join and tie (=) two strips that belong together
        show               draw the strips again
        reveal             give up, and see the sentence
        new                start another puzzle
        friend             let a friend type the sentence, unseen
        help               list these commands
        quit               leave
      """)
  })
}

const readme: Str = embed "../../README.md"

test "the example in README.md runs as shown" with scenarios {
  with_tool(() => {
    example = readme.split_text("```")[1].trim_prefix("text\n")
    typed = example.lines().filter_map(line => line.strip_prefix("> "))
    said = replies("--seed 1", typed)
    var screen = copy said[0]
    for turn, line in typed { screen.add("\n> {line}\n{said[turn + 1]}") }
    expect example.starts_with("A stone in") and example.contains("Restored")
    expect screen.ends_with(example)
  })
}
