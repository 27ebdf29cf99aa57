// One puzzle from its deal to its end, as the player acts on it by the strips' numbers.
part rules, secrecy

import ./command { Action, Scope }
import ./hint { Hint }
import ./order { Join, Order, Side, are_distinct, are_runs_swapped, is_moved, joins_of }
import ./picture { Style }
import ./pieces { NamedTwice, Pieces }
import ./puzzle { Puzzle }
import ./sentence { Letter }
import ./solutions { can_all_stand }
import ./stone { Strip }
import ./ties { Ties }

// All that an undo puts back. Guesses and hints are left as they are.
data Snapshot { order: Order, player_ties: List<Join>, move_count: Size }

pub type Game {
  puzzle: Puzzle,
  dealt: Order,
  ties: Ties = Ties {},
  // The solution that the latest hint went by, which the next one may start from.
  solution: Order,
  move_count: Size = 0,
  // How things stood before each step that hasn't been taken back, with the latest last.
  past: List<Snapshot> = [],
  is_revealed: Bool = false,
}
  claim @dealt.size() == @puzzle.stone.width()
  claim hint.are_on_course(@ties.by_hint, @solution, @puzzle.stone)
  // Tied strips stand side by side, in their order.
  claim @ties.hold_in(@puzzle.order)
  claim every tie in @ties.by_player { not @ties.by_hint.has(tie) }
  claim every earlier in @past {
    earlier.order.size() == @dealt.size() and earlier.order.has_joins(earlier.player_ties)
  }
  // The stone never changes, and nor does a strip's number.
  claim every method {
    identical(@puzzle.stone, old @puzzle.stone) and identical(@dealt, old @dealt)
  }

pub type Refusal =
  | over
  | no_such_strip(Int)
  | named_twice(Int)
  | piece_named_twice(Text)
  | nothing_to_cut
  | nothing_to_undo
  | would_part_hint
  | not_worn(Int)

pub fn Refusal.message(self) -> Text {
  match self {
    :over => "This stone is finished. Type new, friend or quit."
    :no_such_strip(number) => "There's no strip {number}."
    :named_twice(number) => "You named strip {number} twice."
    :piece_named_twice(label) => "The piece {label} is tied, and moves only as a whole."
    :nothing_to_cut => "There's no + there to cut."
    :nothing_to_undo => "There's nothing to undo."
    :would_part_hint => "You can't undo any further, since that would part strips that a hint tied."
    :not_worn(number) => "Strip {number} has no worn letter."
  }
}

pub fn Game.new(take puzzle: Puzzle) -> Game {
  claim identical(result.puzzle, old puzzle) and result.is_over() == (old puzzle).is_won()

  Game { dealt: puzzle.order, solution: order.original(puzzle.stone.width()), puzzle }
}

pub fn Game.is_over(self) -> Bool { @is_revealed or @puzzle.is_won() }

pub fn Game.summary(self) -> Text {
  strips = @dealt.size().with_noun("strip", "strips")
  worn = @puzzle.stone.worn_lines.count(line => line is not none)
  "A stone in {strips}, with {worn.with_noun("worn letter", "worn letters")}."
}

// The sentence is shown only once the game is over.
pub fn Game.show(self, style: Style) -> List<Text> {
  claim if @is_revealed or @puzzle.is_won() {
    result.has("    {@puzzle.stone.sentence.text}")
  } else {
    result == picture.draw(@puzzle, @dealt, @ties, style)
  }

  lines = picture.draw(@puzzle, @dealt, @ties, style)
  if not @is_over() { return lines }

  moves = @move_count.with_noun("move", "moves")
  hints = @ties.by_hint.size.with_noun("hint", "hints")
  verdict = if @is_revealed { "It said:" } else { "Restored, in {moves} with {hints}!" }
  lines + ["", verdict, "    {@puzzle.stone.sentence.text}", "", "Type new, friend or quit."]
}

// This would overflow after 2^56 moves, which is the only way that an action can panic.
fn Game.count_move(edit self) { @move_count += 1 }

// Returns the strips that it lined up.
fn Game.join(edit self, numbers: [Int]) -> List<Strip> {
  proved require numbers.size > 0
  claim never panics except [Game.count_move]
  claim succeeds == (old self).is_list_of_pieces(numbers)
  claim if fails { identical(self, old self) }
  claim if succeeds {
    only_moved(old self, self)
      and result == (old self).strips_listed(numbers)
      and is_lined_up(old @puzzle.order, @puzzle.order, result)
  }

  claim if succeeds {
    every at in 1..result.size { @puzzle.order.are_joined(result[at - 1], result[at]) }
  }

  spec was = @pieces()
  named = @find_strips(numbers)
  strips = @expand(named)
  @puzzle.move(strips[1..], :after, strips[0])
  proof pieces.lining_up_keeps_ties(was, @puzzle.order, strips)
  @count_move()
  strips
}

fn Game.tie(edit self, numbers: [Int]) {
  proved require numbers.size > 0
  claim never panics except [Game.count_move]
  claim succeeds == (old self).is_list_of_pieces(numbers)
  claim if fails { identical(self, old self) }

  joins = joins_of(@join(numbers))
  @ties.by_player += joins.filter(join => not @ties.has(join))
}

fn Game.swap(edit self, a: Int, b: Int) {
  spec was = @pieces()
  strips = @find_strips([a, b])
  (first, second) = (@pieces().run_of(strips[0]), @pieces().run_of(strips[1]))
  if first == second { fail @piece_named_twice(strips[0]) }
  @puzzle.swap_runs(first, second)
  proof pieces.swapping_keeps_ties(was, @puzzle.order, first, second)
  @count_move()
}

fn Game.move(edit self, group: [Int], side: Side, anchor: Int) {
  spec was = @pieces()
  strips = @find_strips([anchor] + group)
  moved = @expand(strips[1..])
  if moved.has(strips[0]) { fail @piece_named_twice(strips[0]) }
  edge = @pieces().edge_of(strips[0], side)
  @puzzle.move(moved, side, edge)
  proof pieces.moving_keeps_ties(was, @puzzle.order, moved, side, edge)
  @count_move()
}

fn Game.untie(edit self, scope: Scope) {
  claim never panics
  claim succeeds == (old @ties.by_player).any(tie => (old self).is_in_scope(tie, scope))
  claim if fails { identical(self, old self) }
  claim @ties.by_player
    == (old @ties.by_player).filter(tie => not (old self).is_in_scope(tie, scope))
  claim identical(@puzzle, old @puzzle)
    and @has_same_hints_as(old self)
    and @move_count == old @move_count
    and @is_revealed == old @is_revealed

  prove every tie in @ties.by_player { tie.left != tie.right } by {
    prove @puzzle.order.column_of(tie.left) + 1 == @puzzle.order.column_of(tie.right)
  }

  // A tie is cut if both of its strips are among these.
  strips = match scope {
    :between(a, b) => @find_strips([a, b])
    :piece(number) => @pieces().piece_of(@find_strip(number))
    :all => @dealt.strips
  }

  prove every tie in @ties.by_player {
    @is_in_scope(tie, scope) == (strips.has(tie.left) and strips.has(tie.right))
  } by {
    prove @puzzle.order.column_of(tie.left) + 1 == @puzzle.order.column_of(tie.right)
    prove @pieces().is_tied_at(@puzzle.order.column_of(tie.right))
  }

  kept = @ties.by_player.filter(tie => not (strips.has(tie.left) and strips.has(tie.right)))
  if kept.size == @ties.by_player.size { fail Refusal.nothing_to_cut }
  @ties.by_player = kept
}

// A hint may have come since the step, and its = is never cut.
fn Game.undo(edit self) {
  earlier = @past.last() else fail Refusal.nothing_to_undo
  if not earlier.order.has_joins(@ties.by_hint) { fail Refusal.would_part_hint }
  @puzzle.arrange(earlier.order)
  @ties.by_player = earlier.player_ties.filter(tie => not @ties.by_hint.has(tie))
  @move_count = earlier.move_count
  _ = @past.pop()
}

fn Game.fill(edit self, number: Int, guess: Letter?) {
  strip = @find_strip(number)
  if @puzzle.stone.worn_lines[strip] is none { fail Refusal.not_worn(number) }
  @puzzle.fill(strip, guess)
}

fn Game.give_up(edit self) {
  @puzzle.restore()
  @ties = Ties {}
  @solution = order.original(@dealt.size())
  @is_revealed = true
}

fn Game.give_hint(edit self) -> Text {
  given = hint.give(edit @puzzle, edit @ties, edit @solution)
    else return "No strips are left to join. Only a worn letter is missing or wrong."

  describe(given, @dealt)
}

fn describe(given: Hint, dealt: Order) -> Text {
  proved require every join in [given.join] + given.cuts {
    join.left < dealt.size() and join.right < dealt.size()
  }

  claim never panics

  (left, right) = numbers_of(given.join, dealt)
  var message = "Hint: strip {right} joins on to the right of strip {left}."
  for cut in given.cuts {
    (a, b) = numbers_of(cut, dealt)
    message.add("\nIt cut your tie between strips {a} and {b}.")
  }

  message
}

fn numbers_of(join: Join, dealt: Order) -> (Int, Int) {
  (picture.number(dealt, join.left), picture.number(dealt, join.right))
}

fn Game.pieces(self) -> Pieces { Pieces { table: @puzzle.order, ties: @ties } }

fn Game.expand(self, named: [Strip]) -> List<Strip> {
  proved require every strip in named { strip < @dealt.size() }

  @pieces().expand(named) catch NamedTwice { strip } { fail @piece_named_twice(strip) }
}

fn Game.piece_named_twice(self, strip: Strip) -> Refusal {
  proved require strip < @dealt.size()
  claim never panics

  :piece_named_twice(picture.label(@pieces().piece_of(strip), @dealt, @ties))
}

fn Game.find_strip(self, number: Int) -> Strip {
  claim succeeds == @has_strip(number)
  claim if succeeds { result == @strip_numbered(number) }

  // A number means the strip that the picture gives that number to.
  claim if succeeds { picture.number(@dealt, result) == number }

  if number < 1 or number > @dealt.size() { fail Refusal.no_such_strip(number) }
  @dealt.strips[number - 1]
}

fn Game.find_strips(self, numbers: [Int]) -> List<Strip> {
  claim succeeds == @are_different_strips(numbers)
  claim if succeeds { result == @strips_numbered(numbers) and are_distinct(result) }

  var strips = List<Strip>()
  for at, number in numbers {
    invariant @are_different_strips(numbers[..at])
      and strips == @strips_numbered(numbers[..at])
      and are_distinct(strips)

    strip = @find_strip(number)
    if strips.has(strip) { fail Refusal.named_twice(number) }
    strips.push(strip)
  }

  strips
}

spec fn only_moved(was: Game, now: Game) -> Bool {
  now.puzzle.guesses == was.puzzle.guesses
    and now.has_same_hints_as(was)
    and now.ties.by_player == was.ties.by_player
    and now.move_count == was.move_count + 1
    and now.is_revealed == was.is_revealed
}

spec fn Game.strips_listed(self, numbers: [Int]) -> [Strip] {
  @pieces().whole(@strips_numbered(numbers))
}

spec fn Game.is_list_of_pieces(self, numbers: [Int]) -> Bool {
  @are_different_strips(numbers) and @pieces().are_named_once(@strips_numbered(numbers))
}

spec fn Game.are_different_pieces(self, a: Int, b: Int) -> Bool {
  @has_strip(a)
    and @has_strip(b)
    and not @pieces().share_a_piece(@strip_numbered(a), @strip_numbered(b))
}

spec fn Game.has_strip(self, number: Int) -> Bool { 1 <= number <= @puzzle.stone.width() }

spec fn Game.are_different_strips(self, numbers: [Int]) -> Bool {
  are_distinct(numbers) and every number in numbers { @has_strip(number) }
}

// The strip that's drawn under this number, if there's such a number.
spec fn Game.strip_numbered(self, number: Int) -> Strip {
  claim result < @puzzle.stone.width()

  @dealt.strips[if @has_strip(number) { number - 1 } else { 0 }]
}

spec fn Game.strips_numbered(self, numbers: [Int]) -> [Strip] {
  numbers.map(number => @strip_numbered(number))
}
