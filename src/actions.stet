// Carries out each action for `act`. One that's refused fails before it has changed anything.
part of game

// Returns the strips that it lined up.
fn Game.join(edit self, numbers: [Int]) -> List<Strip> {
  proved require numbers.size > 0
  claim never panics except [Game.count_move]
  claim succeeds == (old self).is_list_of_pieces(numbers)
  claim if fails { identical(self, old self) }
  claim if succeeds {
    only_moved(old self, self)
      and result == (old self).strips_listed(numbers)
      and is_lined_up(old @puzzle.order, @puzzle.order, result)
  }

  claim if succeeds {
    every at in 1..result.size { @puzzle.order.are_joined(result[at - 1], result[at]) }
  }

  spec was = @pieces()
  named = @find_strips(numbers)
  strips = @expand(named)
  @puzzle.move(strips[1..], :after, strips[0])
  proof pieces.lining_up_keeps_ties(was, @puzzle.order, strips)
  @count_move()
  strips
}

spec fn only_moved(was: Game, now: Game) -> Bool {
  now.puzzle.guesses == was.puzzle.guesses
    and now.has_same_hints_as(was)
    and now.ties.by_player == was.ties.by_player
    and now.move_count == was.move_count + 1
    and now.is_revealed == was.is_revealed
}

fn Game.tie(edit self, numbers: [Int]) {
  proved require numbers.size > 0
  claim never panics except [Game.count_move]
  claim succeeds == (old self).is_list_of_pieces(numbers)
  claim if fails { identical(self, old self) }

  joins = joins_of(@join(numbers))
  @ties.by_player += joins.filter(join => not @ties.has(join))
}

fn Game.swap(edit self, a: Int, b: Int) {
  spec was = @pieces()
  strips = @find_strips([a, b])
  (first, second) = (@pieces().run_of(strips[0]), @pieces().run_of(strips[1]))
  if first == second { fail @piece_named_twice(strips[0]) }
  @puzzle.swap_runs(first, second)
  proof pieces.swapping_keeps_ties(was, @puzzle.order, first, second)
  @count_move()
}

fn Game.move(edit self, group: [Int], side: Side, anchor: Int) {
  spec was = @pieces()
  strips = @find_strips([anchor] + group)
  moved = @expand(strips[1..])
  if moved.has(strips[0]) { fail @piece_named_twice(strips[0]) }
  edge = @pieces().edge_of(strips[0], side)
  @puzzle.move(moved, side, edge)
  proof pieces.moving_keeps_ties(was, @puzzle.order, moved, side, edge)
  @count_move()
}

// This would overflow after 2^56 moves, which is the only way that an action can panic.
fn Game.count_move(edit self) { @move_count += 1 }

fn Game.untie(edit self, scope: Scope) {
  claim never panics
  claim succeeds == (old @ties.by_player).any(tie => (old self).is_in_scope(tie, scope))
  claim if fails { identical(self, old self) }
  claim @ties.by_player
    == (old @ties.by_player).filter(tie => not (old self).is_in_scope(tie, scope))
  claim identical(@puzzle, old @puzzle)
    and @has_same_hints_as(old self)
    and @move_count == old @move_count
    and @is_revealed == old @is_revealed

  prove every tie in @ties.by_player { tie.left != tie.right } by {
    prove @puzzle.order.column_of(tie.left) + 1 == @puzzle.order.column_of(tie.right)
  }

  // A tie is cut if both of its strips are among these.
  strips = match scope {
    :between(a, b) => @find_strips([a, b])
    :piece(number) => @pieces().piece_of(@find_strip(number))
    :all => @dealt.strips
  }

  prove every tie in @ties.by_player {
    @is_in_scope(tie, scope) == (strips.has(tie.left) and strips.has(tie.right))
  } by {
    prove @puzzle.order.column_of(tie.left) + 1 == @puzzle.order.column_of(tie.right)
    prove @pieces().is_tied_at(@puzzle.order.column_of(tie.right))
  }

  kept = @ties.by_player.filter(tie => not (strips.has(tie.left) and strips.has(tie.right)))
  if kept.size == @ties.by_player.size { fail Refusal.nothing_to_cut }
  @ties.by_player = kept
}

// A hint may have come since the step, and its = is never cut.
fn Game.undo(edit self) {
  earlier = @past.last() else fail Refusal.nothing_to_undo
  if not earlier.order.has_joins(@ties.by_hint) { fail Refusal.would_part_hint }
  @puzzle.arrange(earlier.order)
  @ties.by_player = earlier.player_ties.filter(tie => not @ties.by_hint.has(tie))
  @move_count = earlier.move_count
  _ = @past.pop()
}

fn Game.fill(edit self, number: Int, guess: Letter?) {
  strip = @find_strip(number)
  if @puzzle.stone.worn_lines[strip] is none { fail Refusal.not_worn(number) }
  @puzzle.fill(strip, guess)
}

fn Game.give_hint(edit self) -> Text {
  given = hint.give(edit @puzzle, edit @ties, edit @solution)
    else return "No strips are left to join. Only a worn letter is missing or wrong."

  describe(given, @dealt)
}

fn describe(given: Hint, dealt: Order) -> Text {
  proved require every join in [given.join] + given.cuts {
    join.left < dealt.size() and join.right < dealt.size()
  }

  claim never panics

  (left, right) = numbers_of(given.join, dealt)
  var message = "Hint: strip {right} joins on to the right of strip {left}."
  for cut in given.cuts {
    (a, b) = numbers_of(cut, dealt)
    message.add("\nIt cut your tie between strips {a} and {b}.")
  }

  message
}

fn numbers_of(join: Join, dealt: Order) -> (Int, Int) {
  (picture.number(dealt, join.left), picture.number(dealt, join.right))
}

fn Game.give_up(edit self) {
  @puzzle.restore()
  @ties = Ties {}
  @solution = order.original(@dealt.size())
  @is_revealed = true
}
