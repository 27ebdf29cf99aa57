// The friend's prompts at a terminal.
//
// The simulated terminal never echoes, so these see only what the program prints. That a real one
// doesn't echo the sentence is checked by test/terminal.py.
import server/scenarios { HostProcess, becomes_true, start_command }
import ../main { with_tool }

// Types the keys at a terminal, and returns all that it shows from then until the next prompt.
fn press(process: HostProcess, keys: Str) -> Text {
  start = process.terminal_output().size
  process.type_text(keys)
  expect becomes_true(1s, () => process.terminal_output()[start..].ends_with("> "))
  process.terminal_output()[start..]
}

// Leaves out the codes that turn bracketed paste on and off, and the space around the text.
fn visible(shown: Str) -> Text {
  shown.replace("\u{1b}[?2004h", "").replace("\u{1b}[?2004l", "").replace("\r", "").trim()
}

fn start_at_terminal() -> HostProcess {
  process = start_command("--seed 1", has_terminal: true)
  expect becomes_true(1s, () => process.terminal_output().ends_with("> "))
  process
}

// What a friend may type, and the letters that arrive. There are none if it can't be carved.
table Typing | keys: Str                                | letters: Str {
  plain      | "the ox plows"                           | "THEOXPLOWS"
  dressed    | "The ôx, plows."                         | "THEOXPLOWS"
  corrected  | "the ox plw\u{7f}ows"                    | "THEOXPLOWS"
  arrowed    | "the ox plws\u{1b}[D\u{1b}[Do"           | "THEOXPLWSO"
  cut_short  | "the ox plow"                            | "THEOXPLOW"
  digit      | "the 0x plows"                           | ""
  no_letters | "?!"                                     | ""
  two_lines  | "\u{1b}[200~the ox plows\ron\u{1b}[201~" | ""
}

test "the program doesn't print a sentence from a terminal until it's revealed" with scenarios {
  with_tool(() => {
    process = start_command("", has_terminal: true)
    process.type_text("friend\r")
    expect becomes_true(1s, () => process.terminal_output().contains("sentence> "))
    process.type_text("a secret\r")
    expect becomes_true(1s, () => process.terminal_output().contains("again> "))
    process.type_text("a secret\r")
    expect becomes_true(1s, () => process.terminal_output().contains("A stone in 3 strips"))
    expect not process.terminal_output().contains("secret")

    process.type_text("reveal\r")
    expect becomes_true(1s, () => process.terminal_output().contains("a secret"))
  })
}

test "a sentence that a stray key has garbled isn't carved" with scenarios {
  with_tool(() => {
    (garbled, meant, reading) = each(
      ("\u{1b}Once upon a time\r", "Once upon a time\r", "READING: ONCEUPONATIME"),
      ("the ox plws\u{1b}[D\u{1b}[Do\r", "the ox plows\r", "READING: THEOXPLOWS"),
    )

    process = start_at_terminal()
    _ = press(process, "friend\r")
    expect press(process, garbled).ends_with("again> ")
    expect press(process, meant).contains("Those don't match. Start again.")
    expect press(process, meant).ends_with("again> ")
    expect press(process, meant).contains("A stone in")
    expect press(process, "reveal\r").upper_ascii().contains(reading)
  })
}

test "a terminal carves a sentence just when it's typed twice with the same letters" (
  typings: [Typing; 6],
) with scenarios {
  with_tool(() => {
    process = start_at_terminal()
    _ = press(process, "friend\r")
    var first: Typing? = none
    for typing in typings {
      shown = press(process, "{typing.keys}\r")
      expect not shown.contains(" pl")
      earlier = first.take() else {
        if typing.letters != "" { first = typing }
        expect shown.ends_with(if first is none { "sentence> " } else { "again> " })
        continue
      }

      if typing.letters != earlier.letters {
        expect visible(shown) == "Those don't match. Start again.\nsentence>"
        continue
      }

      expect shown.contains("A stone in")
      revealed = press(process, "reveal\r")
      expect revealed.upper_ascii().contains("READING: {earlier.letters}\r")
      expect revealed.contains("The ôx, plows.") == (earlier is :dressed)
      _ = press(process, "friend\r")
    }
  })
}

test "an empty line at either prompt goes back to the stone, with its steps" with scenarios {
  with_tool(() => {
    process = start_at_terminal()
    dealt = press(process, "show\r")
    moved = press(process, "swap 1 2\r")
    _ = press(process, "friend\r")
    if each(false, true) { expect press(process, "the ox\r").ends_with("again> ") }
    expect visible(moved).ends_with(visible(press(process, each("\r", "  \r"))))
    expect press(process, "undo\r") == dealt
  })
}

test "Ctrl-C, Ctrl-D and Ctrl-Z leave from either prompt" with scenarios {
  with_tool(() => {
    process = start_at_terminal()
    _ = press(process, "friend\r")
    if each(false, true) { expect press(process, "the ox\r").ends_with("again> ") }
    process.type_text(each("\u{3}", "\u{4}", "\u{1a}"))
    expect process.wait_for_exit(1s) == 0
  })
}
