// The lines that a player can type.
import ./order { Side }
import ./sentence { Letter }

// The numbers are the ones above the strips, as typed. The game checks that they exist.
pub type Action =
  | join(Lineup)
  | tie(Lineup)
  | untie(Scope)
  | swap(Int, Int)
  | move(List<Int>, Side, Int)
  | undo
  | fill(Int, Letter?)
  | hint
  | reveal

// The strips to put side by side, from left to right.
pub type Lineup = List<Int> where it.size > 0

// Which of the player's ties to cut.
pub type Scope = between(Int, Int) | piece(Int) | all

pub type Command = act(Action) | show | new | friend | help | quit

pub table Mistake | message: Str {
  unknown         | "I don't know that one. Type help for the commands."
  bad_join        | "List two or more strips to join, as in: 3 7 2"
  bad_tie         | "List two or more strips to tie, as in: tie 3 7 2"
  bad_untie       | "Name two tied strips, or one, or all, as in: untie 3 7"
  bad_swap        | "Name two strips to swap, as in: swap 3 7"
  bad_move        | "Say which strips go before or after which, as in: move 3 7 before 2"
  bad_fill        | "Name a strip and a letter from A to Z, or ? to erase, as in: fill 3 e"
}

pub const help = """
  3 7 2              join strips: 7 and 2 line up to the right of 3
  tie 3 7 2          join and tie them (+), so that they move as one piece
  untie 3 7          cut the + between two strips
  untie 3            cut every + in a strip's piece (untie all cuts them all)
  move 3 7 before 2  put one or more strips before, or after, another
  swap 3 7           make two strips trade places
  undo               take back your last join, tie, untie, move or swap
  fill 3 e           restore the worn letter on strip 3 (fill 3 ? erases it)
  hint               join and tie (=) two strips that belong together
  show               draw the strips again
  reveal             give up, and see the sentence
  new                start another puzzle
  friend             let a friend type the sentence, unseen
  help               list these commands
  quit               leave
  """

pub fn parse(line: [u8]) -> Command {
  text = line.utf8_lossy().lower_ascii().replace(",", " ")
  words = text.words().list()
  match words {
    [] | ["show"] => :show
    ["new"] => :new
    ["friend"] => :friend
    ["help"] | ["?"] => :help
    ["quit"] | ["exit"] | ["q"] => :quit
    else => :act(parse_action(words))
  }
}

fn parse_action(words: [Str]) -> Action {
  match words {
    ["undo"] => :undo
    ["hint"] => :hint
    ["reveal"] => :reveal
    ["tie", ..] => :tie(parse_lineup(words[1..]) else fail Mistake.bad_tie)
    ["untie", ..] => :untie(parse_scope(words[1..]) else fail Mistake.bad_untie)
    ["swap", ..] => parse_swap(words[1..]) else fail Mistake.bad_swap
    ["move", ..] => parse_move(words[1..]) else fail Mistake.bad_move
    ["fill", ..] => parse_fill(words[1..]) else fail Mistake.bad_fill
    ["join", ..] => :join(parse_lineup(words[1..]) else fail Mistake.bad_join)
    [first, ..] if first.to_int() is not none =>
      :join(parse_lineup(words) else fail Mistake.bad_join)
    else => fail Mistake.unknown
  }
}

fn parse_swap(words: [Str]) -> Action? {
  [a, b] = words else return none
  :swap(try a.to_int(), try b.to_int())
}

fn parse_move(words: [Str]) -> Action? {
  if words.size < 3 { return none }
  side = try Side.from_name(words[words.size - 2])
  :move(try parse_numbers(words[..words.size - 2]), side, try words[words.size - 1].to_int())
}

fn parse_lineup(words: [Str]) -> Lineup? {
  if words.size < 2 { return none }
  try parse_numbers(words)
}

fn parse_scope(words: [Str]) -> Scope? {
  match words {
    ["all"] => :all
    [strip] => :piece(try strip.to_int())
    [a, b] => :between(try a.to_int(), try b.to_int())
    else => none
  }
}

fn parse_fill(words: [Str]) -> Action? {
  [strip, guess] = words else return none
  number = try strip.to_int()
  if guess == "?" { return :fill(number, none) }
  if guess.size != 1 { return none }
  :fill(number, try Letter.of(guess.upper_ascii()[0]))
}

fn parse_numbers(words: [Str]) -> List<Int>? {
  var numbers = List<Int>()
  for word in words { numbers.push(try word.to_int()) }
  numbers
}
