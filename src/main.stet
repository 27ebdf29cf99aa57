// Reads the options, and then answers the player a line at a time.
import cli
import io
import random { Rng }
import system
import terminal
import unix
import ./command
import ./deal
import ./game { Game }
import ./inscriptions { Deck }
import ./layout
import ./picture { Style }
import ./sentence { Problem, Sentence }

type StripCount = Int where 2 <= it <= layout.max_width, "must be from 2 to 19"

// As the Ox Plows: reassemble an inscription whose lines run alternately left and right.
data Options {
  strips: StripCount?,  // cut each stone into N strips, where more is harder
  seed: Int?,           // deal the same puzzles as the last time with this seed
  ascii: Bool,          // draw only ASCII, with <R for a mirrored R
}

Options is cli.Cli

fn say(text: Str) { io.write_stdout("{text}\n") }

type Session { options: Options, rng: Rng, deck: Deck }

fn Session.style(self) -> Style {
  if @options.ascii { :ascii } else { :unicode }
}

fn Session.start_own(edit self) -> Game { @start(@deck.draw(edit @rng)) }

fn Session.start(edit self, take sentence: Sentence) -> Game {
  game = Game(deal.deal(sentence, @options.strips, edit @rng))
  say(game.summary())
  @show(game)
  game
}

fn Session.show(self, game: Game) {
  say("")
  say(game.show(@style()).join("\n"))
  say("")
}

fn Session.print_help(self) {
  mirrored = if @options.ascii { "<R and <G" } else { "Я and <G" }
  say("""
    AS THE OX PLOWS

    An inscription has broken into upright strips. It has no spaces, and each line
    runs the opposite way to the one above. Letters such as {mirrored} face left,
    so their line is read from right to left. [?] is a letter that has worn away.
    Put the strips in order and restore those letters, until the reading is right.
    """)
  say("")
  for line in command.help.lines() { say("  {line}") }
  say("")
}

fn Session.play(edit self) {
  // A write that fails has to reach main, which chooses the exit code. A plain print's wouldn't.
  claim never uses Console except [io.write_stdout, terminal.read_secret]

  var input = io.stdin()
  @print_help()
  var game = @start_own()
  loop {
    io.write_stdout("> ")
    line = input.read_line() else return say("")
    typed = command.parse(line) catch mistake {
      say(mistake.message)
      continue
    }

    match typed {
      :act(action) => @act(edit game, action)
      :show => @show(game)
      :new => game = @start_own()
      :friend => match without_echo(() => ask_friend(edit input)) {
        :gave(text) => game = @start(text)
        :declined => @show(game)
        :left => return say("")
      }
      :help => @print_help()
      :quit => return
    }
  }
}

fn Session.act(self, edit game: Game, action: command.Action) {
  remark = game.act(action) catch refusal { return say(refusal.message()) }
  if remark is some(text) { say(text) }
  @show(game)
}

type FriendsAnswer = gave(Sentence) | declined | left

// Asks until the friend gives a sentence that can be carved, or an empty line. Nobody sees what's
// typed at a terminal, so there it has to be typed twice.
fn ask_friend(edit input: io.Reader) -> FriendsAnswer {
  claim if succeeds
      and result is :gave(kept)
      and Terminal.is_terminal(:input) never returned false {
    is_typed_twice(kept)
  }

  say("Friend, type a sentence. It won't be shown. An empty line goes back.")
  loop {
    first = ask_once("sentence> ", edit input) catch Problem(problem) {
      say(problem.message())
      continue
    }

    :gave(meant) = first else return first
    if not Terminal.is_terminal(:input) { return first }
    second: FriendsAnswer? = ask_once("again> ", edit input) catch Problem(_) { none }
    match second {
      some(:gave(again)) if again.letters == meant.letters => return first
      some(:declined) => return :declined
      some(:left) => return :left
      else => say("Those don't match. Start again.")
    }
  }
}

// The last two lines that were read have the sentence's letters, and it's the first of them.
spec fn is_typed_twice(kept: Sentence) -> Bool {
  lines = read_unseen.calls
  lines.size >= 2
    and lines[lines.size - 2].result is some(some(first))
    and lines[lines.size - 1].result is some(some(second))
    and sentence.parse(first) returns meant
    and sentence.parse(second) returns again
    and meant == kept
    and again.letters == kept.letters
}

fn ask_once(prompt: LogLine, edit input: io.Reader) -> FriendsAnswer {
  typed = read_unseen(prompt, edit input) catch system.FsError.too_large {
    fail Problem.several_lines
  }

  line = typed else return :left
  if line.trim().is_empty() { :declined } else { :gave(sentence.parse(line)) }
}

// Returns none at the end of the input, or after Ctrl-C.
fn read_unseen(prompt: LogLine, edit input: io.Reader) -> List<u8>? {
  terminal.read_secret(prompt) catch terminal.NoTerminal(_) {
    io.write_stdout("{prompt}")
    input.read_line()
  }
}

// A prompt hides only what's typed while it waits. This also hides keys that come between two.
fn without_echo<R, E>(ask: fn() -> R fails E) -> R {
  if not Terminal.is_terminal(:input) { return ask() }
  usual = set_input_mode(:no_echo)
  answer = ask()
  _ = set_input_mode(usual)
  answer
}

// Returns the mode that the terminal was in.
fn set_input_mode(mode: unix.InputMode) -> unix.InputMode {
  match Terminal.set_input_mode(mode) {
    :done(was) => was
    :failed(problem) => fail problem
  }
}

fn main() -> u8 {
  options = cli.read<Options>("ox-plows") catch e { return cli.report(e) }
  rng = random.new(options.seed else Random.below(Int.max_value()))
  var session = Session { options, rng, deck: Deck() }
  session.play() catch e {
    if e is io.Error { reason: :closed, .. } { return 141 }
    return io.report(1, "ox-plows: {e}")
  }

  0
}
