// One puzzle from its deal to its end, as the player acts on it by the strips' numbers.
//
// This file has its state and its screen. Every change goes through `act`, in src/rules.stet.
part rules, actions, numbers, secrecy

import ./command { Action, Scope }
import ./hint { Hint }
import ./order { Join, Order, Side, are_distinct, are_runs_swapped, is_moved, joins_of }
import ./picture { Style }
import ./pieces { NamedTwice, Pieces }
import ./puzzle { Puzzle }
import ./sentence { Letter }
import ./solutions { can_all_stand }
import ./stone { Strip }
import ./ties { Ties }

// All that an undo puts back. Guesses and hints are left as they are.
data Snapshot { order: Order, player_ties: List<Join>, move_count: Size }

pub type Game {
  puzzle: Puzzle,
  dealt: Order,
  ties: Ties = Ties {},
  // The solution that the latest hint went by, which the next one may start from.
  solution: Order,
  move_count: Size = 0,
  // How things stood before each step that hasn't been taken back, with the latest last.
  past: List<Snapshot> = [],
  is_revealed: Bool = false,
}
  claim @dealt.size() == @puzzle.stone.width()
  claim hint.are_on_course(@ties.by_hint, @solution, @puzzle.stone)
  // Tied strips stand side by side, in their order.
  claim @ties.hold_in(@puzzle.order)
  claim every tie in @ties.by_player { not @ties.by_hint.has(tie) }
  claim every earlier in @past {
    earlier.order.size() == @dealt.size() and earlier.order.has_joins(earlier.player_ties)
  }
  // The stone never changes, and nor does a strip's number.
  claim every method {
    identical(@puzzle.stone, old @puzzle.stone) and identical(@dealt, old @dealt)
  }

pub type Refusal =
  | over
  | no_such_strip(Int)
  | named_twice(Int)
  | piece_named_twice(Text)
  | nothing_to_cut
  | nothing_to_undo
  | would_part_hint
  | not_worn(Int)

pub fn Refusal.message(self) -> Text {
  match self {
    :over => "This stone is finished. Type new, friend or quit."
    :no_such_strip(number) => "There's no strip {number}."
    :named_twice(number) => "You named strip {number} twice."
    :piece_named_twice(label) => "The piece {label} is tied, and moves only as a whole."
    :nothing_to_cut => "There's no + there to cut."
    :nothing_to_undo => "There's nothing to undo."
    :would_part_hint => "You can't undo any further, since that would part strips that a hint tied."
    :not_worn(number) => "Strip {number} has no worn letter."
  }
}

pub fn Game.new(take puzzle: Puzzle) -> Game {
  claim identical(result.puzzle, old puzzle) and result.is_over() == (old puzzle).is_won()

  Game { dealt: puzzle.order, solution: order.original(puzzle.stone.width()), puzzle }
}

pub fn Game.is_over(self) -> Bool { @is_revealed or @puzzle.is_won() }

pub fn Game.summary(self) -> Text {
  strips = @dealt.size().with_noun("strip", "strips")
  worn = @puzzle.stone.worn_lines.count(line => line is not none)
  "A stone in {strips}, with {worn.with_noun("worn letter", "worn letters")}."
}

// The sentence is shown only once the game is over.
pub fn Game.show(self, style: Style) -> List<Text> {
  claim if @is_revealed or @puzzle.is_won() {
    result.has("    {@puzzle.stone.sentence.text}")
  } else {
    result == picture.draw(@puzzle, @dealt, @ties, style)
  }

  lines = picture.draw(@puzzle, @dealt, @ties, style)
  if not @is_over() { return lines }

  moves = @move_count.with_noun("move", "moves")
  hints = @ties.by_hint.size.with_noun("hint", "hints")
  verdict = if @is_revealed { "It said:" } else { "Restored, in {moves} with {hints}!" }
  lines + ["", verdict, "    {@puzzle.stone.sentence.text}", "", "Type new, friend or quit."]
}
