// The one way to act on a game, and the rules for what each action allows and does.
part of game

// Returns anything that the player should be told besides the new picture.
pub fn Game.act(edit self, action: Action) -> Text? {
  claim never panics except [Game.count_move]
  claim succeeds == (old self).allows(action)
  claim if fails { identical(self, old self) }
  claim if succeeds { is_carried_out(action, old self, self) }
  claim if succeeds { is_remembered(action, old self, self) }
  claim if succeeds { @is_revealed == (action is :reveal) }
  claim if action is not (:fill(_, _) | :reveal) { @puzzle.guesses == old @puzzle.guesses }
  claim if action is not (:hint | :reveal) { @has_same_hints_as(old self) }
  claim if action is not (:tie(_) | :untie(_) | :undo | :hint | :reveal) {
    @ties.by_player == old @ties.by_player
  }

  // With no twins, a hint undoes no right join, and so cuts only wrong ties.
  claim if action is :hint and @puzzle.stone.has_no_twins() {
    every strip in 1..@puzzle.stone.width() {
      if (old @puzzle.order).are_joined(strip - 1, strip) {
        @puzzle.order.are_joined(strip - 1, strip)
      }
    }
  }

  // Twins or not, a hint cuts nothing while one solution has every tie.
  claim if action is :hint and can_all_stand(old @puzzle.stone, old @ties) {
    @ties.by_player == old @ties.by_player
  }

  claim if succeeds and action is not :undo {
    @move_count
      == old @move_count + Int(action is :join(_) | :tie(_) | :swap(_, _) | :move(_, _, _))
  }

  if @is_over() { fail Refusal.over }
  before = Snapshot { order: @puzzle.order, player_ties: @ties.by_player, move_count: @move_count }
  match action {
    :join(numbers) => _ = @join(numbers)
    :tie(numbers) => @tie(numbers)
    :untie(scope) => @untie(scope)
    :swap(a, b) => @swap(a, b)
    :move(group, side, anchor) => @move(group, side, anchor)
    :undo => @undo()
    :fill(number, guess) => @fill(number, guess)
    :hint => return @give_hint()
    :reveal => @give_up()
  }

  if action is :join(_) | :tie(_) | :untie(_) | :swap(_, _) | :move(_, _, _) { @past.push(before) }

  none
}

// The game is still on, and the action names only strips that exist, and no piece twice.
spec fn Game.allows(self, action: Action) -> Bool {
  not @is_revealed and not @puzzle.is_won() and match action {
    :join(numbers) | :tie(numbers) => @is_list_of_pieces(numbers)
    :untie(scope) => @ties.by_player.any(tie => @is_in_scope(tie, scope))
    :swap(a, b) => @are_different_pieces(a, b)
    :move(group, _, anchor) => @is_list_of_pieces(group)
      and @has_strip(anchor)
      and every number in group { @are_different_pieces(number, anchor) }
    :undo => @past.last() is some(earlier) and earlier.order.has_joins(@ties.by_hint)
    :fill(number, _) =>
      @has_strip(number) and @puzzle.stone.worn_lines[@strip_numbered(number)] is not none
    :hint | :reveal => true
  }
}

spec fn is_carried_out(action: Action, was: Game, now: Game) -> Bool {
  match action {
    :join(numbers) => is_lined_up(was.puzzle.order, now.puzzle.order, was.strips_listed(numbers))
    :tie(numbers) => {
      strips = was.strips_listed(numbers)
      is_lined_up(was.puzzle.order, now.puzzle.order, strips) and every join: Join {
        now.ties.has(join)
          == (was.ties.has(join) or any at in 1..strips.size {
            join.left == strips[at - 1] and join.right == strips[at]
          })
      }
    }
    :untie(scope) => identical(now.puzzle, was.puzzle)
      and now.ties.by_player == was.ties.by_player.filter(tie => not was.is_in_scope(tie, scope))
    :swap(a, b) => are_runs_swapped(
      was.puzzle.order,
      now.puzzle.order,
      was.pieces().run_of(was.strip_numbered(a)),
      was.pieces().run_of(was.strip_numbered(b)),
    )
    :move(group, side, anchor) => is_moved(
      was.puzzle.order,
      now.puzzle.order,
      was.strips_listed(group),
      side,
      was.pieces().edge_of(was.strip_numbered(anchor), side),
    )
    :undo => was.past.last() is some(earlier)
      and identical(now.puzzle.order, earlier.order)
      and now.ties.by_player == earlier.player_ties.filter(tie => not was.ties.by_hint.has(tie))
      and now.move_count == earlier.move_count
    :fill(number, guess) => identical(now.puzzle.order, was.puzzle.order)
      and now.puzzle.guesses == was.puzzle.guesses.with_item_at(was.strip_numbered(number), guess)
    :hint if was.puzzle.is_arranged() => identical(now, was)
    :hint => now.ties.by_hint.last() is some(join)
      and now.ties.by_hint == was.ties.by_hint + [join]
      and hint.belong_together(was.puzzle.stone, join)
      and not was.puzzle.order.are_joined(join.left, join.right)
      and now.ties.by_player
        == was.ties.by_player.filter(tie => now.puzzle.order.are_joined(tie.left, tie.right))
    :reveal => now.puzzle.looks_unbroken() and now.ties.all().is_empty()
  }
}

// A step adds how things stood to the past, an undo takes the latest off, and the rest leave it.
spec fn is_remembered(action: Action, was: Game, now: Game) -> Bool {
  match action {
    :fill(_, _) | :hint | :reveal => identical(now.past, was.past)
    :undo => was.past.size > 0 and identical(now.past, was.past[..was.past.size - 1])
    else => now.past.last() is some(earlier)
      and identical(now.past[..now.past.size - 1], was.past)
      and identical(earlier.order, was.puzzle.order)
      and earlier.player_ties == was.ties.by_player
      and earlier.move_count == was.move_count
  }
}

// The others line up to the right of the first strip.
spec fn is_lined_up(was: Order, now: Order, strips: [Strip]) -> Bool {
  strips.size > 0 and is_moved(was, now, strips[1..], :after, strips[0])
}

spec fn Game.has_same_hints_as(self, other: Game) -> Bool {
  @ties.by_hint == other.ties.by_hint and identical(@solution, other.solution)
}

spec fn Game.is_in_scope(self, tie: Join, scope: Scope) -> Bool {
  match scope {
    :between(a, b) => @has_strip(a)
      and @has_strip(b)
      and (tie == Join { left: @strip_numbered(a), right: @strip_numbered(b) }
        or tie == Join { left: @strip_numbered(b), right: @strip_numbered(a) })
    :piece(number) =>
      @has_strip(number) and @pieces().share_a_piece(@strip_numbered(number), tie.left)
    :all => true
  }
}

// After a step that doesn't win, an undo is accepted and leaves the whole game as it was. So the
// next undo takes back the step before. Nothing calls this. It returns none if the step wins.
pub fn undo_takes_back(take game: Game, step: Action) -> Game? {
  proved require step is not (:undo | :fill(_, _) | :hint | :reveal)
  claim succeeds == (old game).allows(step)
  claim if succeeds and result is some(after) { identical(after, old game) }

  _ = game.act(step)
  if game.is_over() { return none }
  _ = game.act(:undo)
  game
}
