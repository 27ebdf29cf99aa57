// Reads the options, and then answers the player a line at a time.
import cli
import io
import random { Rng }
import terminal
import ./command
import ./deal
import ./friend
import ./game { Game }
import ./inscriptions { Deck }
import ./layout
import ./output { say }
import ./picture { Style }
import ./sentence { Sentence }

type StripCount = Int where 2 <= it <= layout.max_width, "must be from 2 to 19"

// As the Ox Plows: reassemble an inscription whose lines run alternately left and right.
data Options {
  strips: StripCount?,  // cut each stone into N strips, where more is harder
  seed: Int?,           // deal the same puzzles as the last time with this seed
  ascii: Bool,          // draw only ASCII, with <R for a mirrored R
}

Options is cli.Cli

type Session { options: Options, rng: Rng, deck: Deck }

fn Session.style(self) -> Style {
  if @options.ascii { :ascii } else { :unicode }
}

fn Session.start_own(edit self) -> Game { @start(@deck.draw(edit @rng)) }

fn Session.start(edit self, take sentence: Sentence) -> Game {
  game = Game(deal.deal(sentence, @options.strips, edit @rng))
  say(game.summary())
  @show(game)
  game
}

fn Session.show(self, game: Game) {
  say("")
  say(game.show(@style()).join("\n"))
  say("")
}

fn Session.print_help(self) {
  mirrored = if @options.ascii { "<R and <G" } else { "Я and <G" }
  say("""
    AS THE OX PLOWS

    An inscription has broken into upright strips. It has no spaces, and each line
    runs the opposite way to the one above. Letters such as {mirrored} face left,
    so their line is read from right to left. [?] is a letter that has worn away.
    Put the strips in order and restore those letters, until the reading is right.
    """)
  say("")
  for line in command.help.lines() { say("  {line}") }
  say("")
}

fn Session.play(edit self) {
  // A write that fails has to reach main, which chooses the exit code. A plain print's wouldn't.
  claim never uses Console except [io.write_stdout, terminal.read_secret]

  var input = io.stdin()
  @print_help()
  var game = @start_own()
  loop {
    io.write_stdout("> ")
    line = input.read_line() else return say("")
    typed = command.parse(line) catch mistake {
      say(mistake.message)
      continue
    }

    match typed {
      :act(action) => @act(edit game, action)
      :show => @show(game)
      :new => game = @start_own()
      :friend => match friend.ask(edit input) {
        :gave(text) => game = @start(text)
        :declined => @show(game)
        :left => return say("")
      }
      :help => @print_help()
      :quit => return
    }
  }
}

fn Session.act(self, edit game: Game, action: command.Action) {
  remark = game.act(action) catch refusal { return say(refusal.message()) }
  if remark is some(text) { say(text) }
  @show(game)
}

fn main() -> u8 {
  options = cli.read<Options>("ox-plows") catch e { return cli.report(e) }
  rng = random.new(options.seed else Random.below(Int.max_value()))
  var session = Session { options, rng, deck: Deck() }
  session.play() catch e {
    if e is io.Error { reason: :closed, .. } { return 141 }
    return io.report(1, "ox-plows: {e}")
  }

  0
}
