// A hint joins two strips that belong together and that the player hasn't joined.
//
// It's a join of one solution, which src/solutions.stet chooses. This module picks the join, and
// moves the strips to make it.
part proofs/hint

import ./order as orders { Join, Order, are_distinct, is_moved, joins_of }
import ./puzzle { Puzzle, twins_in_place_are_arranged }
import ./solutions { can_all_stand, is_solution }
import ./stone { Stone, Strip }
import ./ties { Ties }

// The cuts are the player's ties that had to go, from left to right as they stood.
pub data Hint { join: Join, cuts: List<Join> }

// Makes one join and ties it, or returns none if the strips need no more moving. Any of the
// player's ties that this parts is cut. `solution` is the one that the latest hint went by.
pub fn give(edit puzzle: Puzzle, edit ties: Ties, edit solution: Order) -> Hint? {
  proved require ties.hold_in(puzzle.order), are_on_course(ties.by_hint, solution, puzzle.stone)
  claim never panics
  claim ties.hold_in(puzzle.order) and are_on_course(ties.by_hint, solution, puzzle.stone)
  claim (result is none) == (old puzzle).is_arranged()
  claim if result is none {
    identical(puzzle, old puzzle)
      and identical(ties, old ties)
      and identical(solution, old solution)
  }

  claim if result is some(Hint { join, .. }) {
    not (old puzzle).order.are_joined(join.left, join.right)
      and ties.by_hint == (old ties).by_hint + [join]
  }

  claim if result is some(Hint { join, .. }) { belong_together((old puzzle).stone, join) }
  claim identical(puzzle.stone, (old puzzle).stone) and puzzle.guesses == (old puzzle).guesses

  // It reports just the ties that it cuts, and parts none of its solution's joins.
  claim ties.by_player
    == (old ties).by_player.filter(tie => puzzle.order.are_joined(tie.left, tie.right))
  claim if result is some(Hint { cuts, .. }) {
    (every tie in (old ties).by_player { ties.by_player.has(tie) != cuts.has(tie) })
      and every cut in cuts { (old ties).by_player.has(cut) }
  }

  claim keeps_joins_of(solution, (old puzzle).order, puzzle.order)
  claim if can_all_stand((old puzzle).stone, old ties) { ties.by_player == (old ties).by_player }

  if puzzle.is_arranged() { return none }

  kinds = solutions.kinds_of(puzzle.stone)
  solution = solutions.choose(puzzle.order, kinds, solution, ties)
  prove if can_all_stand(puzzle.stone, ties) { ties.hold_in(solution) }
  prove every column, strip in solution.strips { puzzle.stone.are_twins(strip, column) }
  proof some_join_is_missing(puzzle, solution.strips)
  column = choose_gap(puzzle.order, solution.strips, kinds)

  // The join is a true one because each strip is a twin of the one that was carved in its column.
  prove puzzle.stone.are_twins(solution.strips[column - 1], column - 1)
    and puzzle.stone.are_twins(solution.strips[column], column)

  join = solution.join_at(column)
  group = brought_along(puzzle.order, solution, ties, join)
  tied = joins_of(puzzle.order.strips).filter(each => ties.by_player.has(each))
  prove every tie in ties.by_player { tied.has(tie) } by {
    prove joins_of(puzzle.order.strips)[puzzle.order.column_of(tie.left)] == tie
  }

  puzzle.move(group, :after, join.left)
  proof group_moves_whole((old puzzle).order, puzzle.order, solution, group, join)
  prove puzzle.order.has_joins(ties.by_hint + [join])
  prove not ties.by_hint.has(join)
  prove are_distinct(ties.by_hint + [join]) and solution.has_joins(ties.by_hint + [join])
  proof orders.joins_are_fewer_than_strips(solution, ties.by_hint + [join])
  ties.by_hint.push(join)
  prove if solution.has_joins(ties.by_player) { puzzle.order.has_joins(ties.by_player) }
  ties.by_player.retain(tie => puzzle.order.are_joined(tie.left, tie.right))
  Hint { join, cuts: tied.filter(tie => not ties.by_player.has(tie)) }
}

// Each hint has made another join of this solution, so hints alone put the strips in order.
pub spec fn are_on_course(hints: [Join], solution: Order, stone: Stone) -> Bool {
  is_solution(stone, solution)
    and (every join in hints { solution.are_joined(join.left, join.right) })
    and are_distinct(hints)
    and hints.size < solution.size()
}

// The two strips, or twins of theirs, stood side by side in the unbroken stone.
pub spec fn belong_together(stone: Stone, join: Join) -> Bool {
  join.left < stone.width() and join.right < stone.width() and any column in 1..stone.width() {
    stone.are_twins(join.left, column - 1) and stone.are_twins(join.right, column)
  }
}

// Returns a column of the solution whose strip isn't yet joined to the one on its left. If it can,
// it picks a pair that the player hasn't made with twins either.
fn choose_gap(table: Order, solution: [Strip], kinds: [Strip]) -> Size {
  proved require kinds.size == table.size(),
    solution.size == table.size(),
    not table.has_in_a_row(solution)
  claim never panics
  claim 1 <= result < solution.size and not table.are_joined(solution[result - 1], solution[result])

  table_kinds = table.strips.map(strip => kinds[strip])
  var fallback: Size? = none
  for column in 1..solution.size {
    invariant fallback is not none
      or every at in 1..column { table.are_joined(solution[at - 1], solution[at]) }

    if table.are_joined(solution[column - 1], solution[column]) { continue }
    pair = kinds[column - 1..column + 1]
    if count_pairs(table_kinds, pair) < count_pairs(kinds, pair) { return column }
    if fallback is none { fallback = column }
  }

  fallback else panic("strips that are out of order lack some join")
}

// Returns the join's right strip, and all that's tied or correctly joined on its right. If that
// would include the left strip, it stops at the first wrong tie.
fn brought_along(table: Order, solution: Order, ties: Ties, join: Join) -> List<Strip> {
  proved require solution.size() == table.size(), solution.are_joined(join.left, join.right)
  claim never panics
  claim is_run_from(table, solution, result, join.right)
  claim are_distinct(result)
    and every strip in result { strip < table.size() and strip != join.left }

  prove solution.column_of(join.left) + 1 == solution.column_of(join.right)
  start = table.column_of(join.right)
  var end = end_of_run(table, solution, ties, start)
  if start < table.column_of(join.left) < end { end = end_of_run(table, solution, Ties {}, start) }
  group = copy table.strips[start..end]
  prove every at, strip in group {
    strip < table.size() and table.column_of(strip) == start + at
  }

  group
}

// Returns the first column after `start` whose strip is neither tied nor correctly joined to the
// one on its left.
fn end_of_run(table: Order, solution: Order, ties: Ties, start: Size) -> Size {
  require start < table.size()
  proved require solution.size() == table.size()
  claim start < result <= table.size()
  claim result == table.size()
    or not solution.are_joined(table.strips[result - 1], table.strips[result])

  // Correct joins alone never lead back to an earlier strip of the solution.
  claim if ties.all().is_empty() {
    every column in start..result {
      solution.column_of(table.strips[column]) >= solution.column_of(table.strips[start])
    }
  }

  for column in start + 1..table.size() {
    link = table.join_at(column)
    if not ties.has(link) and not solution.are_joined(link.left, link.right) { return column }
  }

  table.size()
}

fn count_pairs(kinds: [Strip], pair: [Strip]) -> Int {
  var count = 0
  for column in 1..kinds.size {
    if kinds[column - 1..column + 1] == pair { count += 1 }
  }

  count
}

// Each of the solution's joins that was on the table still is.
pub spec fn keeps_joins_of(solution: Order, was: Order, now: Order) -> Bool {
  every column in 1..solution.size() {
    (left, right) = (solution.strips[column - 1], solution.strips[column])
    not was.are_joined(left, right) or now.are_joined(left, right)
  }
}
