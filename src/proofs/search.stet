// The terms and lemmas behind the rule that the search misses no solution.
part of solutions

// The run stands from `home` on, and no strip has moved but its own and those that stood there.
spec fn is_placed(was: Order, now: Order, run: [Strip], home: Size) -> Bool {
  now.size() == was.size()
    and home + run.size <= was.size()
    and (every at, strip in run { now.strips[home + at] == strip })
    and every column, strip in was.strips {
      home <= column < home + run.size or run.has(strip) or now.strips[column] == strip
    }
}

spec fn is_new_piece(piece: [Strip], kinds: [Strip], settled: [Strip]) -> Bool {
  piece.size > 0
    and are_distinct(piece)
    and every strip in piece { 0 <= strip < kinds.size and not settled.has(strip) }
}

spec fn has_room(
  draft: Order,
  piece: [Strip],
  home: Int,
  kinds: [Strip],
  settled: [Strip],
) -> Bool {
  draft.size() == kinds.size
    and 0 <= home
    and home + piece.size <= kinds.size
    and every at, strip in piece {
      0 <= strip < kinds.size
        and kinds[strip] == kinds[home + at]
        and not settled.has(draft.strips[home + at])
    }
}

spec fn has_settled_joins(draft: Order, joins: [Join], settled: [Strip]) -> Bool {
  every join in joins {
    if settled.has(join.left) { draft.are_joined(join.left, join.right) }
  }
}

spec fn leaves_in_place(was: Order, now: Order, settled: [Strip]) -> Bool {
  now.size() == was.size() and every column, strip in was.strips {
    if settled.has(strip) { now.strips[column] == strip }
  }
}

// The settled strips take up the same columns in both.
spec fn are_alike(a: Order, b: Order, settled: [Strip]) -> Bool {
  a.size() == b.size() and every column in 0..a.size() {
    settled.has(a.strips[column]) == settled.has(b.strips[column])
  }
}

spec fn has_one_like(drafts: [Order], goal: Order, settled: [Strip]) -> Bool {
  any draft in drafts { are_alike(draft, goal, settled) }
}

// A draft that's like the goal has room for a piece where the goal has it, and is then still like
// it.
proof fn piece_has_room(
  draft: Order,
  goal: Order,
  piece: [Strip],
  kinds: [Strip],
  settled: [Strip],
) {
  require fits_kinds(draft, kinds), is_new_piece(piece, kinds, settled)
  require fits_kinds(goal, kinds), goal.has_in_a_row(piece), are_alike(draft, goal, settled)

  spec home = goal.column_of(piece[0])
  claim has_room(draft, piece, home, kinds, settled)
  claim every tried: Order {
    if is_placed(draft, tried, piece, home) { are_alike(tried, goal, settled + piece) }
  }

  pigeonhole_in_range(piece, strip => strip, 0, goal.size())
  orders.joins_make_a_run(goal, piece, piece.size - 1)
  prove every at, strip in piece { goal.strips[home + at] == strip } by {
    orders.joins_make_a_run(goal, piece, at)
  }

  prove every tried: Order {
    if is_placed(draft, tried, piece, home) { are_alike(tried, goal, settled + piece) }
  } by {
    prove leaves_in_place(draft, tried, settled)
    prove every column, strip in goal.strips {
      if piece.has(strip) { tried.strips[column] == strip }
    } by {
      if piece.find(strip) is some(at) {
        prove goal.strips[home + at] == strip and goal.column_of(strip) == column
      }
    }

    prove are_alike(tried, goal, piece) by { unmoved_are_alike(goal, tried, piece) }
  }
}

// Strips that haven't moved take up the same columns as before.
proof fn unmoved_are_alike(was: Order, now: Order, strips: [Strip]) {
  require leaves_in_place(was, now, strips)

  claim are_alike(now, was, strips)

  prove every column, strip in now.strips {
    strips.has(strip) == strips.has(was.strips[column])
  } by {
    prove now.column_of(strip) == column and was.strips[was.column_of(strip)] == strip
  }
}

proof fn settling_keeps_joins(
  was: Order,
  now: Order,
  joins: [Join],
  settled: [Strip],
  piece: [Strip],
) {
  require every join in joins { settled.has(join.left) == settled.has(join.right) }
  require has_settled_joins(was, joins, settled), leaves_in_place(was, now, settled)
  require is_piece_of(piece, joins), now.has_in_a_row(piece)

  claim has_settled_joins(now, joins, settled + piece)
}

// Each of the piece's strips is joined to the next, and to no other.
spec fn is_piece_of(piece: [Strip], joins: [Join]) -> Bool {
  (every at in 1..piece.size { joins.has(Join { left: piece[at - 1], right: piece[at] }) })
    and every join in joins {
      if piece.has(join.left) or piece.has(join.right) {
        any at in 1..piece.size { piece[at - 1] == join.left and piece[at] == join.right }
      }
    }
}

proof fn piece_follows_joins(pieces: Pieces, piece: [Strip]) {
  require pieces.ties.hold_in(pieces.table), pieces.is_of_whole_pieces(piece)
  require every at in 1..piece.size {
    pieces.ties.has(Join { left: piece[at - 1], right: piece[at] })
  }

  claim is_piece_of(piece, pieces.ties.all())
}

// A piece is settled whole or not at all.
proof fn settled_whole(piece: [Strip], joins: [Join], settled: [Strip], at: Int) {
  require 0 <= at < piece.size, is_piece_of(piece, joins)
  require every join in joins { settled.has(join.left) == settled.has(join.right) }

  claim settled.has(piece[at]) == settled.has(piece[0])

  if at > 0 { settled_whole(piece, joins, settled, at - 1) }
}
