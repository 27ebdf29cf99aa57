// Nothing gives away the sentence or a worn letter while a game is on.
//
// Each rule here compares two games that differ only in what's hidden: the sentence as it was
// written, and the letters that have worn away.
part of game

// Neither the summary nor the picture tells them apart. Nothing calls this. It's a function and not
// a lemma so that its proof knows that these calls return.
pub fn screens_keep_the_secret(a: Game, b: Game, style: Style) -> Bool {
  proved require differ_only_in_secret(a, b)
  claim result

  if a.is_over() or b.is_over() { return true }
  (first, second) = (a.show(style), b.show(style))
  proof picture.views_only_what_shows(a.puzzle, b.puzzle)
  first == second and a.summary() == b.summary()
}

// Nor does any action but a hint or a reveal, accepted or refused. They still differ only in secret
// afterward, so this holds for a whole series.
pub proof fn moves_and_guesses_keep_the_secret(a: Game, b: Game, action: Action) {
  require differ_only_in_secret(a, b), action is not (:hint | :reveal)

  claim if a.is_over() returns false
      and b.is_over() returns false
      and a.played(action) returns first
      and b.played(action) returns second {
    first.reply == second.reply and differ_only_in_secret(first.game, second.game)
  }

  unfold Game.act
  unfold Game.join
  unfold Game.tie
}

// A hint has to know which strips are twins, and whether any has to move. It goes by nothing else
// that's hidden.
pub proof fn hints_keep_the_secret(a: Game, b: Game) {
  require differ_only_in_secret(a, b)
  require a.puzzle.stone.has_same_twins_as(b.puzzle.stone)

  claim if a.is_over() returns false
      and b.is_over() returns false
      and a.puzzle.is_arranged() returns is_arranged
      and b.puzzle.is_arranged() returns other
      and is_arranged == other
      and a.played(:hint) returns first
      and b.played(:hint) returns second {
    first.reply == second.reply and differ_only_in_secret(first.game, second.game)
  }

  unfold Game.act
  unfold hint.give
  solutions.kinds_go_by_twins(a.puzzle.stone, b.puzzle.stone)
}

spec fn differ_only_in_secret(a: Game, b: Game) -> Bool {
  a.puzzle.looks_like(b.puzzle)
    and identical(a.dealt, b.dealt)
    and a.solution == b.solution
    and a.ties == b.ties
    and a.move_count == b.move_count
    and identical(a.past, b.past)
    and a.is_revealed == b.is_revealed
}

data Played { game: Game, reply: Text? }

// Acts on a copy, since a claim can't make a call that edits.
fn Game.played(self, action: Action) -> Played {
  var game = copy self
  reply = game.act(action) catch refusal { refusal.message() }
  Played { game, reply }
}
