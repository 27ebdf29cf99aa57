// Asks a friend for a sentence, which the player mustn't see.
import io
import system
import terminal
import unix
import ./output { say }
import ./sentence { Problem, Sentence }

// An empty line declines, and Ctrl-C or the end of the input leaves the program.
pub type Answer = gave(Sentence) | declined | left

pub fn ask(edit input: io.Reader) -> Answer { without_echo(() => ask_until_answered(edit input)) }

// Nobody sees what's typed at a terminal, so there a sentence has to be typed twice.
fn ask_until_answered(edit input: io.Reader) -> Answer {
  claim if succeeds
      and result is :gave(kept)
      and Terminal.is_terminal(:input) never returned false {
    is_typed_twice(kept)
  }

  say("Friend, type a sentence. It won't be shown. An empty line goes back.")
  loop {
    first = ask_once("sentence> ", edit input) catch Problem(problem) {
      say(problem.message())
      continue
    }

    :gave(meant) = first else return first
    if not Terminal.is_terminal(:input) { return first }
    return confirm(meant, edit input) catch Mismatch(_) {
      say("Those don't match. Start again.")
      continue
    }
  }
}

// The last two lines that were read have the sentence's letters, and it's the first of them.
spec fn is_typed_twice(kept: Sentence) -> Bool {
  lines = read_unseen.calls
  lines.size >= 2
    and lines[lines.size - 2].result is some(some(first))
    and lines[lines.size - 1].result is some(some(second))
    and sentence.parse(first) returns meant
    and sentence.parse(second) returns again
    and meant == kept
    and again.letters == kept.letters
}

type Mismatch {}

// Asks for the sentence again. A line that can't be carved is just a mismatch, so that no character
// of it is named.
fn confirm(meant: Sentence, edit input: io.Reader) -> Answer {
  second = ask_once("again> ", edit input) catch Problem(_) { fail Mismatch {} }
  :gave(again) = second else return second
  if again.letters != meant.letters { fail Mismatch {} }
  :gave(meant)
}

fn ask_once(prompt: LogLine, edit input: io.Reader) -> Answer {
  // A terminal reports a paste of several lines as too large. No limit is set on a line's length,
  // so that's all that this failure can mean.
  typed = read_unseen(prompt, edit input) catch system.FsError.too_large {
    fail Problem.several_lines
  }

  line = typed else return :left
  if line.trim().is_empty() { :declined } else { :gave(sentence.parse(line)) }
}

// Returns none at the end of the input, or after Ctrl-C.
fn read_unseen(prompt: LogLine, edit input: io.Reader) -> List<u8>? {
  terminal.read_secret(prompt) catch terminal.NoTerminal(_) {
    io.write_stdout("{prompt}")
    input.read_line()
  }
}

// A prompt hides only what's typed while it waits. This also hides keys that come between two.
fn without_echo<R, E>(ask: fn() -> R fails E) -> R {
  if not Terminal.is_terminal(:input) { return ask() }
  usual = set_input_mode(:no_echo)
  answer = ask()
  _ = set_input_mode(usual)
  answer
}

// Returns the mode that the terminal was in.
fn set_input_mode(mode: unix.InputMode) -> unix.InputMode {
  match Terminal.set_input_mode(mode) {
    :done(was) => was
    :failed(problem) => fail problem
  }
}
