// Plays random games beside a plain model of the rules for ties and undo, which sees only the
// heading.
import random { Rng }
import ./command
import ./deal
import ./game { Game }
import ./picture
import ./samples { text_with_twins }
import ./sentence

// A strip's number, and the sign on its left in the heading.
data Slot { number: Int, sign: Char = ' ' }

type Piece = List<Slot>

fn pieces_on(game: Game) -> List<Piece> {
  var pieces = List<Piece>()
  for cell in game.show(:ascii)[0].bytes.chunks(4) {
    number = cell[1..].utf8_lossy().trim().to_int() else panic("each strip has a number")
    if cell[0] == ' ' { pieces.push([]) }
    pieces[pieces.size - 1].push(Slot { number, sign: Char(cell[0]) })
  }

  pieces
}

fn slots_of(pieces: [Piece]) -> List<Slot> { pieces.flat_map(piece => piece) }

// Returns which piece has this number, and where.
fn place_of(pieces: [Piece], number: Int) -> (Size, Size) {
  for index, piece in pieces {
    if piece.find_where(slot => slot.number == number) is some(at) { return (index, at) }
  }

  panic("every number is on the table")
}

// Returns the pieces that a list names, or none if it names one twice.
fn listed(pieces: [Piece], numbers: [Int]) -> List<Piece>? {
  var found = List<Piece>()
  for run in numbers.chunks_by(number => place_of(pieces, number).0) {
    piece = pieces[place_of(pieces, run[0]).0]
    if found.has(piece) or not run.map(number => place_of(pieces, number)).is_sorted() {
      return none
    }

    found.push(piece)
  }

  found
}

// Puts `lineup` where the anchor stood, and takes the named pieces from everywhere else.
fn rearranged(pieces: [Piece], named: [Piece], anchor: Piece, lineup: [Piece]) -> List<Piece> {
  var after = List<Piece>()
  for piece in pieces {
    if piece == anchor { after.extend(lineup) } else if not named.has(piece) { after.push(piece) }
  }

  after
}

// Returns none if there's no + on the left of any of these strips.
fn cut_before(pieces: [Piece], numbers: [Int]) -> List<Piece>? {
  var after = List<Piece>()
  for slot in slots_of(pieces) {
    if slot.sign == ' ' or (slot.sign == '+' and numbers.has(slot.number)) {
      after.push([Slot { number: slot.number }])
    } else {
      after[after.size - 1].push(slot)
    }
  }

  if after == pieces { none } else { after }
}

// Returns the table after a command that names different strips, or none if it's refused.
fn modeled(pieces: [Piece], action: command.Action) -> List<Piece>? {
  match action {
    :join(numbers) => {
      named = try listed(pieces, numbers)
      rearranged(pieces, named, named[0], named)
    }
    :tie(numbers) => {
      named = try listed(pieces, numbers)
      var tied = slots_of(named)
      for edit slot in tied[1..] {
        if slot.sign == ' ' { slot.sign = '+' }
      }

      rearranged(pieces, named, named[0], [tied])
    }
    :move(group, side, number) => {
      named = try listed(pieces, group)
      anchor = pieces[place_of(pieces, number).0]
      if named.has(anchor) { return none }
      rearranged(
        pieces,
        named,
        anchor,
        if side is :before { named + [anchor] } else { [anchor] + named },
      )
    }
    :swap(a, b) => {
      var after = copy pieces
      after.swap(place_of(pieces, a).0, place_of(pieces, b).0)
      if after == pieces { none } else { after }
    }
    :untie(:between(a, b)) => {
      places = [place_of(pieces, a), place_of(pieces, b)].sorted()
      if places[1] != (places[0].0, places[0].1 + 1) { return none }
      cut_before(pieces, [pieces[places[1].0][places[1].1].number])
    }
    :untie(:piece(number)) =>
      cut_before(pieces, pieces[place_of(pieces, number).0].map(slot => slot.number))
    :untie(:all) => cut_before(pieces, slots_of(pieces).map(slot => slot.number))
    :undo | :fill(_, _) | :hint | :reveal => panic("the model only moves and ties")
  }
}

// Returns a command that names different strips, on a stone with at least four.
fn random_action(width: Size, edit rng: Rng) -> command.Action {
  var numbers: List<Int> = List.filled_by(width, at => at + 1)
  rng.shuffle(edit numbers)
  (first, rest) = (numbers[0], copy numbers[1..2 + rng.below(3)])
  match rng.below(12) {
    0..=1 => :join([first] + rest)
    2..=4 => :tie([first] + rest)
    5 => :move(rest, :before, first)
    6 => :move(rest, :after, first)
    7 => :swap(first, rest[0])
    8..=9 => :untie(:between(first, rest[0]))
    10 => :untie(:piece(first))
    else => :untie(:all)
  }
}

// Returns each tie as its two numbers and its sign, from left to right.
fn ties_on(game: Game) -> List<(Int, Char, Int)> {
  slots = slots_of(pieces_on(game))
  links = List.filled_by(
    slots.size - 1,
    at => (slots[at].number, slots[at + 1].sign, slots[at + 1].number),
  )
  links.filter(link => link.1 != ' ')
}

// Takes a hint, and checks that its message accounts for every sign that came or went.
fn expect_honest_hint(edit game: Game) {
  before = ties_on(game)
  message = game.act(:hint) else panic("a hint always says something")
  after = ties_on(game)
  (made, cut) = (after.filter(tie => not before.has(tie)), before.filter(tie => not after.has(tie)))
  expect cut.all(tie => tie.1 == '+')
  if message.starts_with("No strips are left") {
    expect after == before
    return
  }

  [(left, '=', right)] = made else panic("a hint makes just one tie")
  cuts = cut.map(((a, _, b)) => "\nIt cut your tie between strips {a} and {b}.")
  expect message == "Hint: strip {right} joins on to the right of strip {left}." + cuts.join("")
}

type Width = Int where 4 <= it <= 19

test "ties hold as the model says, and hints alone still finish" (width: Width, seed: Int) {
  var rng = random.new(seed)
  alphabet_size = 2 + rng.below(5)
  text = text_with_twins(width + rng.below(width), alphabet_size, edit rng)
  var game = Game(deal.deal(sentence.parse(text), width, edit rng))
  for _ in 0..20 {
    if game.is_over() { return }
    if rng.chance(0.15) {
      expect_honest_hint(edit game)
      continue
    }

    action = random_action(width, edit rng)
    before = pieces_on(game)
    expected = modeled(before, action)
    is_accepted = (game.act(action) is none) catch _ { false }
    expect is_accepted == (expected is not none) and pieces_on(game) == (expected else before)
  }

  for _ in 1..width {
    if not game.is_over() { expect_honest_hint(edit game) }
  }

  expect game.is_over() or game.act(:hint)?.starts_with("No strips are left") == true
}

// Returns an earlier table with each = that there is now, or none if it has such a pair apart.
fn with_hints(earlier: [Piece], ties: [(Int, Char, Int)]) -> List<Slot>? {
  var slots = slots_of(earlier)
  for (left, sign, right) in ties {
    if sign != '=' { continue }
    at = try slots.find_where(slot => slot.number == right)
    if at == 0 or slots[at - 1].number != left { return none }
    slots[at].sign = '='
  }

  slots
}

data Taken { before: List<Piece>, is_move: Bool }

fn expect_undo(edit game: Game, edit steps: List<Taken>) {
  (table, ties) = (slots_of(pieces_on(game)), ties_on(game))
  expected = if steps.last() is some(step) { with_hints(step.before, ties) } else { none }
  is_accepted = (game.act(:undo) is none) catch _ { false }
  expect is_accepted == (expected is not none)
  expect slots_of(pieces_on(game)) == (expected else table)
  if is_accepted { _ = steps.pop() }
}

test "undo goes back as the model says, and the win counts the moves that are left" (
  width: Width,
  seed: Int,
) {
  var rng = random.new(seed)
  alphabet_size = 2 + rng.below(5)
  text = text_with_twins(width + rng.below(width), alphabet_size, edit rng)
  puzzle = deal.deal(sentence.parse(text), width, edit rng)
  var game = Game(puzzle), steps = List<Taken>()

  // With the right guesses in place, any step, hint or undo may win.
  for strip in 0..width {
    letter = puzzle.stone.worn_letter(strip) else continue
    _ = game.act(:fill(picture.number(puzzle.order, strip), letter))
  }

  for _ in 0..40 {
    if game.is_over() { break }
    match rng.below(20) {
      0 => expect_honest_hint(edit game)
      1..=8 => expect_undo(edit game, edit steps)
      else => {
        (action, before) = (random_action(width, edit rng), pieces_on(game))
        _ = game.act(action) catch _ { continue }
        steps.push(Taken { before, is_move: action is not :untie(_) })
      }
    }
  }

  for _ in 1..width {
    if not game.is_over() { expect_honest_hint(edit game) }
  }

  // Hints may leave two worn strips in each other's places, where they need other guesses.
  for number in 1..=width {
    _ = game.act(:fill(number, 'Z')) catch :over | :not_worn(_) { continue }
    reading = game.show(:ascii).last()?.strip_prefix("Reading: ") else panic("the game is on")
    _ = game.act(:fill(number, text[reading.find('z') else panic("a guess is read")]))
  }

  moves = steps.count(step => step.is_move).with_noun("move", "moves")
  expect game.show(:ascii).any(line => line.starts_with("Restored, in {moves} with"))
}
