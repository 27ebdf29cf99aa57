// The options and the standard streams, with the real main on a simulated machine. The tests in
// play/ run it in the same way, to try the game itself.
import server/scenarios { CommandResult, becomes_true, run_command, start_command }
import ./play/helpers { replies }

pub fn with_tool(scene: fn()) { scenarios.run(main, autostart: false, scene) }

test "--seed repeats the puzzles, --strips sets their width and --ascii draws only ASCII"
    with scenarios {
  with_tool(() => {
    expect replies("--seed 7", ["new"]) == replies("--seed 7", ["new"])
    expect replies("--seed 7", []) != replies("--seed 8", [])
    expect replies("--strips 4", [])[0].contains("A stone in 4 strips")
    expect replies("--ascii", ["hint", "help", "reveal"]).all(reply => reply.is_ascii())
    expect run_command("--strips 20") == CommandResult {
      exit_code: 2,
      stderr: "ox-plows: --strips: must be from 2 to 19 (see --help)\n",
    }
  })
}

test "each reply and prompt is shown before the next line is read" with scenarios {
  with_tool(() => {
    process = start_command("")
    expect becomes_true(1s, () => process.stdout().ends_with("\n> "))
    process.type_text("swap 1 1\n")
    expect becomes_true(1s, () => process.stdout().ends_with("You named strip 1 twice.\n> "))
    process.close_input()
    expect process.wait_for_exit(1s) == 0
  })
}

test "it ends quietly with 141 once nobody reads its output" with scenarios {
  with_tool(() => {
    process = start_command("")
    expect becomes_true(1s, () => process.stdout().ends_with("\n> "))
    process.close_output()
    process.type_text(each("show\n", "hint\n", "dance\n", "help\n", "new\n", "friend\n", ""))
    process.close_input()
    expect process.wait_for_exit(1s) == 141
    expect process.stderr() == ""
  })
}
