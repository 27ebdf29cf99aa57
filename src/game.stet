// One puzzle from its deal to its end, as the player acts on it by the strips' numbers.
import ./command { Action }
import ./hint { Join }
import ./order { Order }
import ./picture { Style }
import ./puzzle { Puzzle }
import ./stone { Strip }

pub type Game {
  puzzle: Puzzle,
  dealt: Order,
  hints: List<Join> = [],
  move_count: Size = 0,
  is_revealed: Bool = false,
}

pub type Refusal = over | no_such_strip(Int) | named_twice(Int) | not_worn(Int)

pub fn Refusal.message(self) -> Text {
  match self {
    :over => "This stone is finished. Type new, friend or quit."
    :no_such_strip(number) => "There's no strip {number}."
    :named_twice(number) => "You named strip {number} twice."
    :not_worn(number) => "Strip {number} has no worn letter."
  }
}

pub fn Game.new(take puzzle: Puzzle) -> Game { Game { dealt: puzzle.order, puzzle } }

pub fn Game.is_over(self) -> Bool { @is_revealed or @puzzle.is_won() }

pub fn Game.summary(self) -> Text {
  strips = @dealt.size().with_noun("strip", "strips")
  worn = @puzzle.stone.worn_lines.count(line => line is not none)
  "A stone in {strips}, with {worn.with_noun("worn letter", "worn letters")}."
}

// The sentence is shown only once the game is over.
pub fn Game.show(self, style: Style) -> List<Text> {
  lines = picture.draw(@puzzle, @dealt, @hints, style)
  if not @is_over() { return lines }

  moves = @move_count.with_noun("move", "moves")
  hints = @hints.size.with_noun("hint", "hints")
  verdict = if @is_revealed { "It said:" } else { "Restored, in {moves} with {hints}!" }
  lines + ["", verdict, "    {@puzzle.stone.sentence.text}", "", "Type new, friend or quit."]
}

// Returns anything that the player should be told besides the new picture.
pub fn Game.act(edit self, action: Action) -> Text? {
  claim if fails { identical(self, old self) }

  if @is_over() { fail Refusal.over }
  match action {
    :swap(a, b) => {
      strips = @find_strips([a, b])
      @puzzle.swap(strips[0], strips[1])
      @move_count += 1
    }
    :move(group, side, anchor) => {
      strips = @find_strips([anchor] + group)
      @puzzle.move(strips[1..], side, strips[0])
      @move_count += 1
    }
    :fill(number, guess) => {
      strip = @find_strip(number)
      if @puzzle.stone.worn_lines[strip] is none { fail Refusal.not_worn(number) }
      @puzzle.fill(strip, guess)
    }
    :hint => return @give_hint()
    :reveal => {
      @puzzle.restore()
      @is_revealed = true
    }
  }

  none
}

fn Game.give_hint(edit self) -> Text {
  join = hint.give(edit @puzzle)
    else return "No strips are left to join. Only a worn letter is missing or wrong."

  @hints.push(join)
  left = picture.number(@dealt, join.left)
  right = picture.number(@dealt, join.right)
  "Hint: strip {right} joins on to the right of strip {left}."
}

fn Game.find_strip(self, number: Int) -> Strip {
  if number < 1 or number > @dealt.size() { fail Refusal.no_such_strip(number) }
  @dealt.strips[number - 1]
}

fn Game.find_strips(self, numbers: [Int]) -> List<Strip> {
  var strips = List<Strip>()
  for number in numbers {
    strip = @find_strip(number)
    if strips.has(strip) { fail Refusal.named_twice(number) }
    strips.push(strip)
  }

  strips
}
