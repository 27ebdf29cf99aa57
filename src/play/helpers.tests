// The tests in this folder play the real main on a simulated machine, by typing lines at it.
//
// With `--seed 1`, the strips belong in the order 1 9 5 7 2 6 4 8 3, and the worn letters are an H
// on strip 5, an O on strip 6 and an E on strip 8.
import server/scenarios { run_command }

// Plays these lines, and returns what was printed before the first "> " prompt and after each one.
// So what's typed at the friend's prompt gets no reply of its own, and shares that of `friend`.
pub fn replies(arguments: Str, lines: [Str]) -> List<Text> {
  result = run_command(arguments, input: lines.join("\n"))
  expect result.exit_code == 0 and result.stderr == ""
  result.stdout.split_text("\n> ").map(reply => "{reply}")
}

// Plays a transcript, in which "> " marks what's typed, on the first stone or else on one that's
// made of a friend's sentence. It leaves out the stone, and its reading too if the transcript has
// none.
pub fn expect_transcript(transcript: Str, options: Str = "--seed 1", friend: Str? = none) {
  opening: List<Str> = if friend is some(sentence) { ["friend", sentence] } else { [] }
  typed = transcript.lines().filter_map(line => line.strip_prefix("> "))
  said = replies("{options} --ascii", opening + typed)
  first_reply = if friend is none { 1 } else { 2 }
  var played = List<Text>()
  for turn, line in typed {
    played.push("> {line}")
    for printed in said[first_reply + turn].lines() {
      if printed.is_empty() or printed.starts_with("+-") or printed.starts_with("|") { continue }
      if printed.starts_with("Reading:") and not transcript.contains("Reading:") { continue }
      played.push(printed)
    }
  }

  expect played.join("\n") == transcript
}
