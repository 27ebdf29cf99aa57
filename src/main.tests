// These tests run the real main on a simulated machine.
import server/scenarios { CommandResult, becomes_true, run_command, start_command }

fn with_tool(scene: fn()) { scenarios.run(main, autostart: false, scene) }

// Plays these lines, and returns what was printed before the first prompt and after each one.
fn replies(arguments: Str, lines: [Str]) -> List<Text> {
  result = run_command(arguments, input: lines.join("\n"))
  expect result.exit_code == 0 and result.stderr == ""
  result.stdout.split_text("\n> ").map(reply => "{reply}")
}

// With this seed, the strips belong in the order 1 9 5 7 2 6 4 8 3.
const general = "The general took the credit, but the mules carried the war."

test "a whole game" with scenarios {
  with_tool(() => {
    said = replies("--seed 1", ["1 9 5 7 2 6 4 8 3", "fill 5 h", "fill 6 o", "fill 8 e", "hint"])
    expect said[0].contains("A stone in 9 strips, with 3 worn letters.")
    expect said[1].contains("Reading: THEGENERALTO?KT?ECREDITBUTTH?MULESCARRIEDTHEWAR\n")
    expect said[..4].all(reply => not reply.contains(general))
    expect said[4].contains("Restored, in 1 move with 0 hints!\n    {general}\n")
    expect said[5].starts_with("This stone is finished.")
  })
}

test "a hint doesn't take back an earlier one" with scenarios {
  with_tool(() => {
    // The two Os are twins, and the Y can be joined to either.
    said = replies("--seed 14159 --strips 11", ["friend", "I love you"] + List.filled(7, "hint"))
    hints = said.filter(reply => reply.starts_with("Hint:"))
    for earlier, reply in hints { expect reply.count("=") == earlier + 1 }
    expect hints[hints.size - 1].contains("Restored")
  })
}

test "a mistake is explained, and changes nothing" with scenarios {
  with_tool(() => {
    said = replies("--seed 1", ["show", "dance", "swap 1 10", "2 3 2", "fill 1 a", "show"])
    expect said[2..6] == [
      "I don't know that one. Type help for the commands.",
      "There's no strip 10.",
      "You named strip 2 twice.",
      "Strip 1 has no worn letter.",
    ]
    expect said[6] == said[1]
  })
}

test "new deals another sentence, and quit stops reading" with scenarios {
  with_tool(() => {
    said = replies("--seed 1", ["reveal", "new", "reveal", "quit", "help"])
    expect said.size == 5 and said[1].contains(general)
    expect said[3].contains("It said:") and not said[3].contains(general)
  })
}

test "the options" with scenarios {
  with_tool(() => {
    expect replies("--seed 7", ["new"]) == replies("--seed 7", ["new"])
    expect replies("--seed 7", []) != replies("--seed 8", [])
    expect replies("--strips 4", [])[0].contains("A stone in 4 strips")
    expect replies("--ascii", ["hint", "help", "reveal"]).all(reply => reply.is_ascii())
    expect run_command("--strips 20") == CommandResult {
      exit_code: 2,
      stderr: "ox-plows: --strips: must be from 2 to 19 (see --help)\n",
    }
  })
}

test "each reply and prompt is shown before the next line is read" with scenarios {
  with_tool(() => {
    process = start_command("")
    expect becomes_true(1s, () => process.stdout().ends_with("\n> "))
    process.type_text("swap 1 1\n")
    expect becomes_true(1s, () => process.stdout().ends_with("You named strip 1 twice.\n> "))
    process.close_input()
    expect process.wait_for_exit(1s) == 0
  })
}

test "it ends quietly with 141 once nobody reads its output" with scenarios {
  with_tool(() => {
    process = start_command("")
    expect becomes_true(1s, () => process.stdout().ends_with("\n> "))
    process.close_output()
    process.type_text(each("show\n", "hint\n", "dance\n", "help\n", "new\n", "friend\n", ""))
    process.close_input()
    expect process.wait_for_exit(1s) == 141
    expect process.stderr() == ""
  })
}

test "a friend's sentence stays hidden until the end" with scenarios {
  with_tool(() => {
    said = replies("", ["friend", "Meet me at the café, at noon!", "hint", "reveal"])
    expect said[1].contains("A stone in 6 strips")
    expect said[..3].all(reply => not reply.contains("Meet me"))
    expect said[3].upper_ascii().contains("READING: MEETMEATTHECAFEATNOON\n")
    expect said[3].contains("It said:\n    Meet me at the café, at noon!\n")
  })
}

test "nothing that's printed depends on the worn letters, or on how a friend wrote" with scenarios {
  with_tool(() => {
    // The third letter wears away, on strip 1. It's guessed each way, and then erased.
    guesses: List<Str> = ["fill 1 e", "fill 1 l", "fill 2 e", "fill 1 ?", "hint"]
    turns = guesses + ["swap 1 2", "3 1", "3 3", "dance", "help", "hint", "hint", "hint", "reveal"]
    one = replies("--seed 1 --strips 3", ["friend", "Meet me at noon."] + turns)
    other = replies("--seed 1 --strips 3", ["friend", "Melt meat, noon!"] + turns)
    expect one[..15] == other[..15] and one[14].contains("Reading: ME?TMEATNOON")
    expect one[15].contains("Meet me at noon.") and other[15].contains("Melt meat, noon!")
  })
}

test "a friend may try again, or go back to the puzzle as it was" with scenarios {
  with_tool(() => {
    said = replies("", ["hint", "show", "friend", "Meet at 9", "...", " ", "friend"])
    expect said[3].contains("The mason can't carve \"9\".")
    expect said[3].contains("That sentence has no letters.")
    expect said[3].ends_with(said[2])
  })
}

test "a terminal doesn't echo the friend's sentence" with scenarios {
  with_tool(() => {
    process = start_command("", has_terminal: true)
    process.type_text("friend\r")
    expect becomes_true(1s, () => process.terminal_output().contains("sentence> "))
    process.type_text("a secret\r")
    expect becomes_true(1s, () => process.terminal_output().contains("A stone in 3 strips"))
    expect not process.terminal_output().contains("secret")

    process.type_text("reveal\r")
    expect becomes_true(1s, () => process.terminal_output().contains("a secret"))
  })
}
