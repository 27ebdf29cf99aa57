import random
import ./deal
import ./samples { puzzle_of, text_with_twins }
import ./sentence { Letter }
import ./turns { Turn }

// The strips belong in the order 2 4 1 3, and the I on strip 4 is worn.
fn sample() -> Game {
  Game(puzzle_of("Dig the grave deep.", [2, 0, 3, 1], worn: [(0, 1)]))
}

fn Game.screen(self) -> Text { @show(:ascii).join("\n") }

test "the strips keep their numbers as they move, and the last letter wins" {
  var game = sample()
  expect game.summary() == "A stone in 4 strips, with 1 worn letter."
  _ = game.act(:swap(1, 2))
  _ = game.act(:move([4], :before, 1))
  _ = game.act(:fill(4, 'U'))
  expect game.screen().starts_with("  2   4   1   3\n")
  expect game.screen().ends_with("Reading: DuGTHEGRAVEDEEP")

  _ = game.act(:fill(4, 'I'))
  expect game.screen().contains("Restored, in 2 moves with 0 hints!\n    Dig the grave deep.")
  expect game.act(:swap(1, 2)) fails :over
}

test "hints name their strips, and don't count once there's nothing to join" {
  var game = sample()
  expect game.act(:hint) == "Hint: strip 4 joins on to the right of strip 2."
  expect game.screen().starts_with("  1   2 = 4   3\n")
  expect game.act(:hint) == "Hint: strip 1 joins on to the right of strip 4."
  expect game.act(:hint) == "No strips are left to join. Only a worn letter is missing or wrong."
  _ = game.act(:fill(4, 'I'))
  expect game.screen().contains("Restored, in 0 moves with 2 hints!")
}

test "a guess, right or wrong, is still on its strip after a hint, a move or a swap" {
  (guess, cell) = each((Letter('I'), "[i]"), (Letter('U'), "[u]"))
  (action, first_line) = each(
    (Action.hint, "| G | D |{cell}| T |"),
    (Action.move([4], :before, 1), "|{cell}| G | D | T |"),
    (Action.swap(2, 4), "| G |{cell}| T | D |"),
  )

  var game = sample()
  _ = game.act(:fill(4, guess))
  _ = game.act(action)
  expect game.show(:ascii)[2] == first_line
}

test "a hint that makes the last join wins with the guess that was already there" {
  var game = sample()
  for action in [Action.fill(4, 'I'), :hint, :hint] { _ = game.act(action) }
  expect game.screen().contains("Restored, in 0 moves with 2 hints!")
}

fn Game.heading(self) -> Text { @show(:ascii)[0] }

test "a hint's two strips move as one piece" {
  (action, heading) = each(
    (Action.join([3, 2]), "  1   3   2 = 4"),
    (Action.join([2, 1]), "  2 = 4   1   3"),
    (Action.join([3, 2, 4, 1]), "  3   2 = 4   1"),
    (Action.join([2, 4]), "  1   2 = 4   3"),
    (Action.swap(1, 4), "  2 = 4   1   3"),
    (Action.move([4], :after, 3), "  1   3   2 = 4"),
    (Action.move([3], :before, 4), "  1   3   2 = 4"),
    (Action.move([1], :after, 2), "  2 = 4   1   3"),
  )

  var game = sample()
  _ = game.act(:hint)
  _ = game.act(action)
  expect game.heading() == heading and game.move_count == 1
}

test "an action that names a piece twice is refused" {
  var game = sample()
  _ = game.act(:hint)
  action = each(
    Action.join([4, 2]),
    :join([2, 1, 4]),
    :swap(2, 4),
    :move([4], :after, 2),
    :move([4, 2], :before, 1),
  )
  expect game.act(action) fails :piece_named_twice("2=4")
}

test "a tie joins pieces end to end, in one move" {
  var game = sample()
  _ = game.act(:tie([4, 1]))
  expect game.heading() == "  2   3   4 + 1"
  _ = game.act(:tie([1, 3, 2]))
  expect game.heading() == "  4 + 1 + 3 + 2" and game.move_count == 2
}

test "tying a hint's pair again leaves it =" {
  var game = sample()
  for action in [Action.hint, :tie([2, 4])] { _ = game.act(action) }
  expect game.heading() == "  1   2 = 4   3"
  _ = game.act(:tie([2, 4, 1]))
  expect game.heading() == "  2 = 4 + 1   3"
  expect game.act(:tie([1, 2])) fails :piece_named_twice("2=4+1")
}

test "a hint names the ties that it cuts, from left to right" {
  var game = sample()
  for action in [Action.tie([1, 4]), :tie([2, 3])] { _ = game.act(action) }
  expect game.act(:hint) == """
    Hint: strip 4 joins on to the right of strip 2.
    It cut your tie between strips 1 and 4.
    It cut your tie between strips 2 and 3.
    """
  expect game.heading() == "  1   2 = 4   3"
}

test "untying cuts the + that it names, and neither moves a strip nor counts as a move" {
  (scope, heading) = each(
    (Scope.between(1, 2), "  1   2 = 4 + 3"),
    (Scope.between(3, 4), "  1 + 2 = 4   3"),
    (Scope.piece(1), "  1   2 = 4   3"),
    (Scope.all, "  1   2 = 4   3"),
  )

  var game = sample()
  for action in [Action.hint, :tie([1, 2, 3]), :untie(scope)] { _ = game.act(action) }
  expect game.heading() == heading and game.move_count == 1
}

test "untying is refused unless it names strips with a + to cut" {
  var game = sample()
  expect game.act(:untie(:all)) fails :nothing_to_cut
  for action in [Action.hint, :tie([1, 3])] { _ = game.act(action) }
  expect game.act(
    :untie(each(Scope.between(2, 4), :between(3, 2), :piece(4)))
  ) fails :nothing_to_cut
  expect game.act(:untie(:between(1, 1))) fails :named_twice(1)
  expect game.act(:untie(:between(1, 5))) fails :no_such_strip(5)
  expect game.act(:untie(:piece(0))) fails :no_such_strip(0)
}

test "undo takes back a step, and only a move comes off the count" {
  action = each(
    Action.join([4, 1]),
    :join([1, 3]),  // They're one piece already, so this changes nothing.
    :tie([4, 2]),
    :untie(:all),
    :swap(1, 2),
    :move([4], :before, 1),
  )

  var game = sample()
  _ = game.act(:tie([1, 3]))
  before = game.screen()
  _ = game.act(action)
  expect game.act(:undo) is none
  expect game.screen() == before and game.move_count == 1
  _ = game.act(:undo)
  expect game.screen() == sample().screen() and game.move_count == 0
  expect game.act(:undo) fails :nothing_to_undo
}

test "a guess, a hint and a refused action aren't steps" {
  var game = sample()
  for action in [Action.fill(4, 'U'), :hint] { _ = game.act(action) }
  expect game.act(:swap(2, 4)) fails :piece_named_twice("2=4")
  expect game.act(:undo) fails :nothing_to_undo
}

test "undo stops where it would part a hint's strips" {
  var game = sample()
  for action in [Action.swap(1, 3), :hint] { _ = game.act(action) }
  hinted = game.screen()
  for action in [Action.swap(1, 2), :undo] { _ = game.act(action) }
  expect game.act(:undo) fails :would_part_hint
  expect game.screen() == hinted and game.move_count == 1
}

test "undo goes back past a hint whose strips stood together, and keeps its =" {
  var game = sample()
  for action in [Action.tie([2, 4]), :untie(:all), :tie([2, 3]), :hint] { _ = game.act(action) }
  expect game.heading() == "  1   2 = 4   3"

  // The second undo would bring back the pair's +.
  for _ in 0..2 {
    _ = game.act(:undo)
    expect game.heading() == "  1   2 = 4   3" and game.move_count == 1
  }

  expect game.act(:untie(:all)) fails :nothing_to_cut
  expect game.act(:undo) fails :would_part_hint
}

test "a hint with nothing to join doesn't stand in undo's way" {
  var game = sample()
  for action in [Action.join([2, 4, 1, 3]), :hint, :undo] { _ = game.act(action) }
  expect game.screen() == sample().screen()
}

test "giving up drops every tie" {
  var game = sample()
  for action in [Action.hint, :tie([1, 3]), :reveal] { _ = game.act(action) }
  expect game.heading() == "  2   4   1   3"
}

test "giving up mends the stone, and isn't a win" {
  var game = sample()
  _ = game.act(:reveal)
  expect game.screen().contains("Reading: DiGTHEGRAVEDEEP\n\nIt said:\n    Dig the grave deep.")
  expect game.act(:hint) fails :over
}

test "an action that names the wrong strips is refused" {
  var game = sample()
  expect game.act(:swap(0, 1)) fails :no_such_strip(0)
  expect game.act(:move([1, 5], :after, 2)) fails :no_such_strip(5)
  expect game.act(:move([1, 3, 1], :after, 2)) fails :named_twice(1)
  expect game.act(:move([1, 2], :after, 2)) fails :named_twice(2)
  expect game.act(:join([2, 1, 2])) fails :named_twice(2)
  expect game.act(:fill(1, 'E')) fails :not_worn(1)
}

// The numbers reach one past each end of the sample's, and a guess may be any letter.
test "whatever is played, the sentence shows just when the reading is right" (
  turns: List<Turn<5, 26>>,
) {
  var game = sample()
  for turn in turns {
    _ = game.act(turn.action()) catch _ { continue }
    screen = game.screen()
    expect screen.contains("Dig the") == screen.contains("Reading: DiGTHEGRAVEDEEP")
  }
}

// Returns the numbers on each side of every = above the strips.
fn Game.marked_on_screen(self) -> Set<(Text, Text)> {
  words = @show(:ascii)[0].replace("=", " = ").words().map(word => "{word}")
  var pairs = Set<(Text, Text)>()
  for at, word in words {
    if word == "=" { pairs.add((words[at - 1], words[at + 1])) }
  }

  pairs
}

test "on stones full of twins, each hint adds a = and takes none away" (seed: Int) {
  var rng = random.new(seed)
  for width in 4..=19 {
    text = text_with_twins(width + rng.below(4), alphabet_size: 3, edit rng)
    var game = Game(deal.deal(sentence.parse(text), width, edit rng))
    while not game.puzzle.is_arranged() {
      before = game.marked_on_screen()
      _ = game.act(:hint)
      after = game.marked_on_screen()
      expect after.has_all(before) and after.size > before.size

      // Now and then the player swaps two pieces.
      if rng.chance(0.3) {
        _ = game.act(:swap(1 + rng.below(width), 1 + rng.below(width))) catch _ { none }
      }
    }
  }
}

test "after any ties and hints on a stone full of twins, the player can win by hand" (seed: Int) {
  var rng = random.new(seed)
  width = 4 + rng.below(16)
  text = text_with_twins(width + rng.below(4), alphabet_size: 3, edit rng)
  var game = Game(deal.deal(sentence.parse(text), width, edit rng))
  for _ in 0..width {
    tie = Action.tie([1 + rng.below(width), 1 + rng.below(width)])
    _ = game.act(if rng.chance(0.3) { :hint } else { tie }) catch _ { none }
  }

  numbers = game.solution.strips.map(strip => picture.number(game.dealt, strip))
  var actions: List<Action> = [:untie(:all), :join(numbers)]
  for strip in 0..width {
    letter = game.puzzle.stone.worn_letter(strip) else continue
    actions.push(:fill(picture.number(game.dealt, strip), letter))
  }

  for action in actions {
    _ = game.act(action) catch :over | :nothing_to_cut { none }
  }

  expect game.puzzle.is_won()
}
