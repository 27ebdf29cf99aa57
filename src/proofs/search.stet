// The terms and lemmas behind the rule that the search misses no solution.
part of solutions

// Each draft has the settled strips' ties. And for each solution with all of the ties, some draft
// leaves the same columns free as it does, so that the pieces to come will fit in that draft.
spec fn misses_nothing(drafts: [Order], settled: [Strip], kinds: [Strip], ties: Ties) -> Bool {
  splits_no_tie(settled, ties)
    and (every draft in drafts { has_settled_ties(draft, ties, settled) })
    and every goal: Order {
      if fits_with_ties(goal, kinds, ties) { has_one_like(drafts, goal, settled) }
    }
}

spec fn splits_no_tie(settled: [Strip], ties: Ties) -> Bool {
  every tie in ties.all() { settled.has(tie.left) == settled.has(tie.right) }
}

spec fn are_settled_below(strip: Int, ties: Ties, settled: [Strip]) -> Bool {
  every tie in ties.all() { tie.left >= strip or settled.has(tie.left) }
}

// The tried orders have the piece in every place that a draft has room for it.
spec fn are_placings(
  tried: [Order],
  drafts: [Order],
  piece: [Strip],
  kinds: [Strip],
  settled: [Strip],
) -> Bool {
  (every each in tried { fits_kinds(each, kinds) and each.has_in_a_row(piece) })
    and (every each in tried {
      any draft in drafts { leaves_in_place(draft, each, settled) }
    })
    and every goal: Order {
      if fits_kinds(goal, kinds)
          and goal.has_in_a_row(piece)
          and has_one_like(drafts, goal, settled) {
        has_one_like(tried, goal, settled + piece)
      }
    }
}

// The run stands from `home` on, and no strip has moved but its own and those that stood there.
spec fn is_placed(was: Order, now: Order, run: [Strip], home: Size) -> Bool {
  now.size() == was.size()
    and home + run.size <= was.size()
    and (every at, strip in run { now.strips[home + at] == strip })
    and every column, strip in was.strips {
      home <= column < home + run.size or run.has(strip) or now.strips[column] == strip
    }
}

spec fn is_new_piece(piece: [Strip], kinds: [Strip], settled: [Strip]) -> Bool {
  piece.size > 0
    and are_distinct(piece)
    and every strip in piece { 0 <= strip < kinds.size and not settled.has(strip) }
}

spec fn has_room(
  draft: Order,
  piece: [Strip],
  home: Int,
  kinds: [Strip],
  settled: [Strip],
) -> Bool {
  draft.size() == kinds.size
    and 0 <= home
    and home + piece.size <= kinds.size
    and every at, strip in piece {
      0 <= strip < kinds.size
        and kinds[strip] == kinds[home + at]
        and not settled.has(draft.strips[home + at])
    }
}

spec fn has_settled_ties(draft: Order, ties: Ties, settled: [Strip]) -> Bool {
  every tie in ties.all() {
    if settled.has(tie.left) { draft.are_joined(tie.left, tie.right) }
  }
}

spec fn leaves_in_place(was: Order, now: Order, settled: [Strip]) -> Bool {
  now.size() == was.size() and every column, strip in was.strips {
    if settled.has(strip) { now.strips[column] == strip }
  }
}

// The settled strips take up the same columns in both.
spec fn are_alike(a: Order, b: Order, settled: [Strip]) -> Bool {
  a.size() == b.size() and every column in 0..a.size() {
    settled.has(a.strips[column]) == settled.has(b.strips[column])
  }
}

spec fn has_one_like(drafts: [Order], goal: Order, settled: [Strip]) -> Bool {
  any draft in drafts { are_alike(draft, goal, settled) }
}

// A draft that's like the goal has room for a piece where the goal has it, and is then still like
// it.
proof fn piece_has_room(
  draft: Order,
  goal: Order,
  piece: [Strip],
  kinds: [Strip],
  settled: [Strip],
) {
  require fits_kinds(draft, kinds), is_new_piece(piece, kinds, settled)
  require fits_kinds(goal, kinds), goal.has_in_a_row(piece), are_alike(draft, goal, settled)

  spec home = goal.column_of(piece[0])
  claim has_room(draft, piece, home, kinds, settled)
  claim every tried: Order {
    if is_placed(draft, tried, piece, home) { are_alike(tried, goal, settled + piece) }
  }

  pigeonhole_in_range(piece, strip => strip, 0, goal.size())
  orders.joins_make_a_run(goal, piece, piece.size - 1)
  prove every at, strip in piece { goal.strips[home + at] == strip } by {
    orders.joins_make_a_run(goal, piece, at)
  }

  prove every tried: Order {
    if is_placed(draft, tried, piece, home) { are_alike(tried, goal, settled + piece) }
  } by {
    prove leaves_in_place(draft, tried, settled)
    prove every column, strip in goal.strips {
      if piece.has(strip) { tried.strips[column] == strip }
    } by {
      if piece.find(strip) is some(at) {
        prove goal.strips[home + at] == strip and goal.column_of(strip) == column
      }
    }

    prove are_alike(tried, goal, piece) by { unmoved_are_alike(goal, tried, piece) }
  }
}

// Strips that haven't moved take up the same columns as before.
proof fn unmoved_are_alike(was: Order, now: Order, strips: [Strip]) {
  require leaves_in_place(was, now, strips)

  claim are_alike(now, was, strips)

  prove every column, strip in now.strips {
    strips.has(strip) == strips.has(was.strips[column])
  } by {
    prove now.column_of(strip) == column and was.strips[was.column_of(strip)] == strip
  }
}

// Each of the piece's strips is tied to the next, and to no other.
spec fn is_piece_of(piece: [Strip], ties: Ties) -> Bool {
  (every at in 1..piece.size { ties.has(Join { left: piece[at - 1], right: piece[at] }) })
    and every tie in ties.all() {
      if piece.has(tie.left) or piece.has(tie.right) {
        any at in 1..piece.size { piece[at - 1] == tie.left and piece[at] == tie.right }
      }
    }
}

// A piece is settled whole or not at all.
proof fn settled_whole(piece: [Strip], ties: Ties, settled: [Strip], at: Int) {
  require 0 <= at < piece.size, is_piece_of(piece, ties)
  require splits_no_tie(settled, ties)

  claim settled.has(piece[at]) == settled.has(piece[0])

  if at > 0 { settled_whole(piece, ties, settled, at - 1) }
}

// The table's piece is just what the ties make it, so either all of it is settled or none is.
proof fn piece_follows_ties(pieces: Pieces, piece: [Strip], settled: [Strip]) {
  require pieces.ties.hold_in(pieces.table), pieces.is_of_whole_pieces(piece)
  require every at in 1..piece.size {
    pieces.ties.has(Join { left: piece[at - 1], right: piece[at] })
  }

  claim is_piece_of(piece, pieces.ties)
  claim every at, strip in piece {
    if splits_no_tie(settled, pieces.ties) { settled.has(strip) == settled.has(piece[0]) }
  } by {
    settled_whole(piece, pieces.ties, settled, at)
  }
}

// A solution with the ties has the piece in a row somewhere, and that place is among those tried.
proof fn settling_misses_nothing(
  drafts: [Order],
  tried: [Order],
  piece: [Strip],
  settled: [Strip],
  kinds: [Strip],
  ties: Ties,
) {
  require is_piece_of(piece, ties), are_placings(tried, drafts, piece, kinds, settled)

  claim if misses_nothing(drafts, settled, kinds, ties) {
    misses_nothing(tried, settled + piece, kinds, ties)
  }
}
