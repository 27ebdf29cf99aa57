// Finds a solution that has the ties, if there is one.
//
// With twins, a piece may fit in several places, and the first may leave no room for another piece.
// So this tries them all, a piece at a time.
part of solutions

// Returns a solution that has the ties, and has the pinned strips where `start` has them.
fn fit_ties(
  table: Order,
  kinds: [Strip],
  take start: Order,
  ties: Ties,
  pinned: [Strip],
) -> Order? {
  proved require kinds.size == table.size(), fits_kinds(start, kinds), ties.hold_in(table)
  claim never panics
  claim if result is some(found) { fits_with_ties(found, kinds, ties) }

  // With no strip pinned, it never misses one. Pins only serve the choice of the longest runs,
  // which isn't proved.
  claim every goal: Order {
    if pinned.is_empty() and fits_with_ties(goal, kinds, ties) { result is not none }
  }

  if ties.hold_in(start) { return start }

  // Each draft is a solution that has the ties of the settled strips.
  pieces = Pieces { table, ties }
  var drafts: List<Order> = [start], settled = copy pinned
  for strip in 0..table.size() {
    invariant if pinned.is_empty() {
      misses_nothing(drafts, settled, kinds, ties) and are_settled_below(strip, ties, settled)
    }

    piece = pieces.piece_of(strip)
    proof piece_follows_ties(pieces, piece, settled)
    if piece.size == 1 or piece.any(each => settled.has(each)) { continue }
    tried = with_piece(drafts, piece, kinds, settled)
    proof settling_misses_nothing(drafts, tried, piece, settled, kinds, ties)
    settled += piece
    drafts = one_of_each(tried, settled)
  }

  drafts.first_where(draft => ties.hold_in(draft))
}

// Puts the piece in each place that each draft has for it.
fn with_piece(drafts: [Order], piece: [Strip], kinds: [Strip], settled: [Strip]) -> List<Order> {
  proved require every draft in drafts { fits_kinds(draft, kinds) }
  proved require is_new_piece(piece, kinds, settled)
  claim never panics
  claim are_placings(result, drafts, piece, kinds, settled)

  var found = List<Order>()
  for draft in drafts { found += placings(draft, piece, kinds, settled) }

  found
}

fn placings(draft: Order, piece: [Strip], kinds: [Strip], settled: [Strip]) -> List<Order> {
  proved require fits_kinds(draft, kinds), is_new_piece(piece, kinds, settled)
  claim never panics
  claim every tried in result {
    fits_kinds(tried, kinds)
      and tried.has_in_a_row(piece)
      and leaves_in_place(draft, tried, settled)
  }

  claim every goal: Order {
    if fits_kinds(goal, kinds) and goal.has_in_a_row(piece) and are_alike(draft, goal, settled) {
      has_one_like(result, goal, settled + piece)
    }
  } by {
    piece_has_room(draft, goal, piece, kinds, settled)
  }

  var found = List<Order>()
  for home in 0..kinds.size - piece.size + 1 {
    invariant every earlier in 0..home {
      if has_room(draft, piece, earlier, kinds, settled) {
        any tried in found { is_placed(draft, tried, piece, earlier) }
      }
    }

    if draft.strips[home..home + piece.size].any(rival => settled.has(rival)) { continue }
    found.push(with_run_at(draft, piece, home, kinds) else continue)
  }

  found
}

// If the settled strips take up the same columns in two drafts, the pieces to come fit both alike.
// Keeping just one of those leaves some thousands at most, on the widest stone.
fn one_of_each(drafts: [Order], settled: [Strip]) -> List<Order> {
  claim never panics
  claim every kept in result { drafts.has(kept) }
  claim every goal: Order {
    if has_one_like(drafts, goal, settled) { has_one_like(result, goal, settled) }
  }

  Map.of(drafts, draft => (draft.strips.map(strip => settled.has(strip)), draft)).values()
}

// The run's strips trade places with those in the columns from `home` on, if those are their twins.
fn with_run_at(start: Order, run: [Strip], home: Size, kinds: [Strip]) -> Order? {
  proved require fits_kinds(start, kinds), home + run.size <= kinds.size
  proved require every strip in run { strip < kinds.size }
  claim never panics
  claim (result is not none) == every at, strip in run { kinds[strip] == kinds[home + at] }
  claim if result is some(solution) { fits_kinds(solution, kinds) }
  claim if result is some(solution) and are_distinct(run) { is_placed(start, solution, run, home) }

  if any at, strip in run { kinds[strip] != kinds[home + at] } { return none }
  var solution = start
  for at, strip in run {
    invariant if are_distinct(run) { is_placed(start, solution, run[..at], home) }

    solution.swap_strips(strip, solution.strips[home + at])
  }

  solution
}
