// Finds a solution that has the ties, if there is one.
//
// With twins, a piece may fit in several places, and the first may leave no room for another piece.
// So this tries them all, a piece at a time.
part of solutions

// The fixed strips stay where they are in `start`.
fn fit_ties(table: Order, kinds: [Strip], start: Order, ties: Ties, fixed: [Strip]) -> Order? {
  proved require kinds.size == table.size(), fits_kinds(start, kinds)
  claim never panics
  claim if result is some(found) { fits_with_ties(found, kinds, ties) }

  // With no strip fixed, it never misses one.
  spec is_free = fixed.is_empty() and ties.hold_in(table)
  claim every goal: Order {
    if is_free and fits_with_ties(goal, kinds, ties) { result is not none }
  }

  if ties.hold_in(start) { return copy start }

  // Each draft is a solution that has the ties of the settled strips.
  pieces = Pieces { table, ties }
  var drafts: List<Order> = [start], settled = copy fixed
  for strip in 0..table.size() {
    invariant if is_free {
      every join in ties.all() { settled.has(join.left) == settled.has(join.right) }
    }

    invariant if is_free {
      every join in ties.all() { join.left >= strip or settled.has(join.left) }
    }

    invariant if is_free {
      every draft in drafts { has_settled_joins(draft, ties.all(), settled) }
    }

    // No solution is missed, since some draft always leaves the same columns free as it does.
    invariant every goal: Order {
      if is_free and fits_with_ties(goal, kinds, ties) { has_one_like(drafts, goal, settled) }
    }

    piece = pieces.piece_of(strip)
    prove if is_free { is_piece_of(piece, ties.all()) } by { piece_follows_joins(pieces, piece) }
    prove every at, each in piece {
      if is_free { settled.has(each) == settled.has(piece[0]) }
    } by {
      settled_whole(piece, ties.all(), settled, at)
    }

    if piece.size == 1 or piece.any(each => settled.has(each)) { continue }

    prove every goal: Order {
      if is_free and fits_with_ties(goal, kinds, ties) { goal.has_in_a_row(piece) }
    }

    tried = with_piece(drafts, piece, kinds, settled)
    prove every each in tried {
      if is_free { has_settled_joins(each, ties.all(), settled + piece) }
    } by {
      if drafts.first_where(draft => leaves_in_place(draft, each, settled)) is some(draft) {
        settling_keeps_joins(draft, each, ties.all(), settled, piece)
      }
    }

    settled += piece
    prove every goal: Order {
      if is_free and fits_with_ties(goal, kinds, ties) { has_one_like(tried, goal, settled) }
    }

    drafts = one_of_each(tried, settled)
  }

  drafts.first_where(draft => ties.hold_in(draft))
}

// Puts the piece in each place that each draft has for it.
fn with_piece(drafts: [Order], piece: [Strip], kinds: [Strip], settled: [Strip]) -> List<Order> {
  proved require every draft in drafts { fits_kinds(draft, kinds) }
  proved require is_new_piece(piece, kinds, settled)
  claim never panics
  claim every tried in result { fits_kinds(tried, kinds) and tried.has_in_a_row(piece) }
  claim every tried in result {
    any draft in drafts { leaves_in_place(draft, tried, settled) }
  }

  claim every goal: Order {
    if fits_kinds(goal, kinds)
        and goal.has_in_a_row(piece)
        and has_one_like(drafts, goal, settled) {
      has_one_like(result, goal, settled + piece)
    }
  }

  var found = List<Order>()
  for draft in drafts { found += placings(draft, piece, kinds, settled) }

  found
}

fn placings(draft: Order, piece: [Strip], kinds: [Strip], settled: [Strip]) -> List<Order> {
  proved require fits_kinds(draft, kinds), is_new_piece(piece, kinds, settled)
  claim never panics
  claim every tried in result {
    fits_kinds(tried, kinds)
      and tried.has_in_a_row(piece)
      and leaves_in_place(draft, tried, settled)
  }

  claim every goal: Order {
    if fits_kinds(goal, kinds) and goal.has_in_a_row(piece) and are_alike(draft, goal, settled) {
      has_one_like(result, goal, settled + piece)
    }
  } by {
    piece_has_room(draft, goal, piece, kinds, settled)
  }

  var found = List<Order>()
  for home in 0..kinds.size - piece.size + 1 {
    invariant every earlier in 0..home {
      if has_room(draft, piece, earlier, kinds, settled) {
        any tried in found { is_placed(draft, tried, piece, earlier) }
      }
    }

    if draft.strips[home..home + piece.size].any(rival => settled.has(rival)) { continue }
    found.push(with_run_at(draft, piece, home, kinds) else continue)
  }

  found
}

// If the settled strips take up the same columns in two drafts, the pieces to come fit both alike.
// Keeping just one of those leaves some thousands at most, on the widest stone.
fn one_of_each(drafts: [Order], settled: [Strip]) -> List<Order> {
  claim never panics
  claim every kept in result { drafts.has(kept) }
  claim every goal: Order {
    if has_one_like(drafts, goal, settled) { has_one_like(result, goal, settled) }
  }

  Map.of(drafts, draft => (draft.strips.map(strip => settled.has(strip)), draft)).values()
}

// The run's strips trade places with those in the columns from `home` on, if those are their twins.
fn with_run_at(start: Order, run: [Strip], home: Size, kinds: [Strip]) -> Order? {
  proved require fits_kinds(start, kinds), home + run.size <= kinds.size
  proved require every strip in run { strip < kinds.size }
  claim never panics
  claim (result is not none) == every at, strip in run { kinds[strip] == kinds[home + at] }
  claim if result is some(solution) { fits_kinds(solution, kinds) }
  claim if result is some(solution) and are_distinct(run) { is_placed(start, solution, run, home) }

  if any at, strip in run { kinds[strip] != kinds[home + at] } { return none }
  var solution = start
  for at, strip in run {
    invariant if are_distinct(run) { is_placed(start, solution, run[..at], home) }

    solution.swap(strip, solution.strips[home + at])
  }

  solution
}
