// A friend's sentence, read from a pipe. terminal.tests has the same prompts at a terminal.
import server/scenarios
import ../main { with_tool }
import ./helpers { replies }

test "a friend's sentence stays hidden until the end" with scenarios {
  with_tool(() => {
    said = replies("", ["friend", "Meet me at the café, at noon!", "hint", "reveal"])
    expect said[1].contains("A stone in 6 strips")
    expect said[..3].all(reply => not reply.contains("Meet me"))
    expect said[3].upper_ascii().contains("READING: MEETMEATTHECAFEATNOON\n")
    expect said[3].contains("It said:\n    Meet me at the café, at noon!\n")
  })
}

test "nothing that's printed depends on the worn letters, or on how a friend wrote" with scenarios {
  with_tool(() => {
    // The third letter wears away, on strip 1. It's guessed each way, and then erased.
    guesses: List<Str> = ["fill 1 e", "fill 1 l", "fill 2 e", "fill 1 ?", "hint"]
    turns = guesses + ["swap 1 2", "3 1", "3 3", "dance", "help", "hint", "hint", "hint", "reveal"]
    one = replies("--seed 1 --strips 3", ["friend", "Meet me at noon."] + turns)
    other = replies("--seed 1 --strips 3", ["friend", "Melt meat, noon!"] + turns)
    expect one[..15] == other[..15] and one[14].contains("Reading: ME?TMEATNOON")
    expect one[15].contains("Meet me at noon.") and other[15].contains("Melt meat, noon!")
  })
}

test "a friend may try again, or go back to the puzzle as it was" with scenarios {
  with_tool(() => {
    said = replies("", ["hint", "show", "friend", "Meet at 9", "...", " ", "friend"])
    expect said[3].contains("The mason can't carve \"9\".")
    expect said[3].contains("That sentence has no letters.")
    expect said[3].ends_with(said[2])
  })
}

test "a symbol is refused by name, unless it's ASCII or spells letters" with scenarios {
  with_tool(() => {
    refused: List<(Str, Str)> = [
      ("Send an 🆘 now", "🆘"),
      ("🇭 🇪 🇱 🇱 🇴 there", "🇭"),
      ("The top 🔟 hits", "🔟"),
      ("⠓⠑⠇⠇⠕ there", "⠓"),
      ("Happy birthday 🎂", "🎂"),
      ("Save the £", "£"),
    ]

    (line, symbol) = refused[each(0..refused.size)]
    salt = "¡Salt & pepper™ — for a few $ + “tips”…"
    said = replies("--seed 1", ["friend", line, salt, "reveal", "show"])
    expect said[1].lines()[1..3] == [
      "sentence> The mason can't carve \"{symbol}\". Spell it with the letters A to Z.",
      "sentence> A stone in 6 strips, with 2 worn letters.",
    ]
    expect said[2].contains("Reading: SaLTPEPPERTMFORAFEWTIpS\n\nIt said:\n    {salt}\n")
  })
}

test "ordinary spellings are carved, but not œ" with scenarios {
  with_tool(() => {
    (line, reading) = each(("donʼt go", "DONTGO"), ("Hawaiʻi", "HAWAII"), ("STRAẞE", "STRASSE"))
    said = replies("--seed 1", ["friend", line, "reveal", "friend", "cœur", "", "show"])
    expect said[1].contains("sentence> A stone in 3 strips, with 1 worn letter.")
    expect said[2].upper_ascii().contains("READING: {reading}\n")
    expect said[2].contains("It said:\n    {line}\n")
    expect said[3].contains("The mason can't carve \"œ\".") and said[3].ends_with(said[2])
  })
}

test "each refusal says why, one letter makes a stone, and input may end at the prompt"
    with scenarios {
  with_tool(() => {
    sentences: List<Str> = ["?!", "ox\u{1b}[2J", "Meet at 9", "I"]
    said = replies("--seed 1 --ascii", ["friend"] + sentences + ["fill 1 i", "friend"])
    asking = "Friend, type a sentence. It won't be shown. An empty line goes back."
    expect said[1] == """
      {asking}
      sentence> That sentence has no letters.
      sentence> That isn't plain text.
      sentence> The mason can't carve "9". Spell it with the letters A to Z.
      sentence> A stone in 1 strip, with 1 worn letter.

        1
      +---+
      |[?]|
      +---+
      Reading: ?

      """
    expect said[2].contains("Reading: i\n\nRestored, in 0 moves with 0 hints!\n    I\n")
    expect said[3..] == ["{asking}\nsentence> \n"]
  })
}
