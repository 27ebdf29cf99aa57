// A hint joins two strips that belong together and that the player hasn't joined.
//
// Twins give a stone several solutions, and a join is only right or wrong in one of them. So a hint
// first finds a solution that the player is close to, and then makes a join of that one. That
// solution has every earlier hint's join, since those are tied for good, and the player's ties too
// if any solution does.
part search, proofs/hint, proofs/search

import ./layout { Width }
import ./order as orders { Join, Order, are_distinct, is_moved, joins_of }
import ./pieces { Pieces, Ties }
import ./puzzle { Puzzle, twins_in_place_are_arranged }
import ./stone { Stone, Strip }

// The joins that hints have tied on one stone, and the solution that the latest one came from.
pub type Hints { pub readonly given: List<Join>, pub readonly solution: Order }
  claim @solution.has_joins(@given) and are_distinct(@given)
  // Each hint makes another of the solution's joins, so hints alone put the strips in order.
  claim @given.size < @solution.size()

// The cuts are the player's ties that had to go, from left to right as they stood.
pub data Hint { join: Join, cuts: List<Join> }

pub fn Hints.new(width: Width) -> Hints { Hints { given: [], solution: orders.original(width) } }

// Makes one join and ties it, or returns none if the strips need no more moving. Any of the
// player's ties that this parts is cut.
pub fn Hints.give(edit self, edit puzzle: Puzzle, edit ties: List<Join>) -> Hint? {
  proved require @are_for(puzzle.stone),
    puzzle.order.has_joins(@given),
    puzzle.order.has_joins(ties)
  claim never panics
  claim @are_for(puzzle.stone) and puzzle.order.has_joins(@given) and puzzle.order.has_joins(ties)
  claim (result is none) == (old puzzle).is_arranged()
  claim if result is none {
    identical(puzzle, old puzzle) and identical(self, old self) and ties == old ties
  }

  claim if result is some(Hint { join, .. }) {
    not (old puzzle).order.are_joined(join.left, join.right) and @given == old @given + [join]
  }

  claim if result is some(Hint { join, .. }) { belong_together((old puzzle).stone, join) }
  claim identical(puzzle.stone, (old puzzle).stone) and puzzle.guesses == (old puzzle).guesses

  // It reports just the ties that it cuts, and parts none of its solution's joins.
  claim ties == (old ties).filter(tie => puzzle.order.are_joined(tie.left, tie.right))
  claim if result is some(Hint { cuts, .. }) {
    (every tie in old ties { ties.has(tie) != cuts.has(tie) })
      and every cut in cuts { (old ties).has(cut) }
  }

  claim keeps_joins_of(@solution, (old puzzle).order, puzzle.order)
  claim if can_all_stand((old puzzle).stone, old @given + old ties) { ties == old ties }

  if puzzle.is_arranged() { return none }

  kinds = kinds_of(puzzle.stone)
  proof twins_are_of_a_kind(puzzle.stone, @solution, kinds)
  closest = @next_solution(puzzle.order, kinds, ties)
  prove every goal: Order {
    if is_unbroken(puzzle.stone, goal) { is_solution(goal, kinds) }
  } by {
    twins_are_of_a_kind(puzzle.stone, goal, kinds)
  }

  prove if can_all_stand(puzzle.stone, @given + ties) { closest.has_joins(ties) }
  solution = closest.strips
  prove every column, strip in solution { puzzle.stone.are_twins(strip, column) }
  proof some_join_is_missing(puzzle, solution)
  column = choose_gap(puzzle.order, solution, kinds)

  // The join is a true one because each strip is a twin of the one that was carved in its column.
  prove puzzle.stone.are_twins(solution[column - 1], column - 1)
    and puzzle.stone.are_twins(solution[column], column)

  join = closest.join_at(column)
  group = brought_along(puzzle.order, closest, ties, join)
  tied = joins_of(puzzle.order.strips).filter(each => ties.has(each))
  prove every tie in ties { tied.has(tie) } by {
    prove joins_of(puzzle.order.strips)[puzzle.order.column_of(tie.left)] == tie
  }

  puzzle.move(group, :after, join.left)
  proof group_moves_whole((old puzzle).order, puzzle.order, closest, group, join)
  prove puzzle.order.has_joins(@given + [join])
  prove not @given.has(join)
  prove are_distinct(@given + [join]) and closest.has_joins(@given + [join])
  proof orders.joins_are_fewer_than_strips(closest, @given + [join])
  @solution = closest
  @given.push(join)
  prove if @solution.has_joins(ties) { puzzle.order.has_joins(ties) }
  ties.retain(tie => puzzle.order.are_joined(tie.left, tie.right))
  Hint { join, cuts: tied.filter(tie => not ties.has(tie)) }
}

// Keeps every tie if some solution does. Otherwise it keeps every earlier hint, as the last did.
fn Hints.next_solution(self, table: Order, kinds: [Strip], ties: [Join]) -> Order {
  proved require kinds.size == table.size(), is_solution(@solution, kinds)
  proved require table.has_joins(@given), table.has_joins(ties)
  claim is_solution(result, kinds) and result.has_joins(@given)
  claim every goal: Order {
    if solves(goal, kinds, @given + ties) { result.has_joins(ties) }
  }

  all_ties = @given + ties
  match solution_with(all_ties, table, kinds, @solution, fixed: []) {
    some(start) => closest_keeping(all_ties, table, kinds, start)
    none => closest_keeping(@given, table, kinds, @solution)
  }
}

// Goes by the table alone if that keeps the joins. Otherwise it works from `start`, which has them.
fn closest_keeping(joins: [Join], table: Order, kinds: [Strip], start: Order) -> Order {
  proved require kinds.size == table.size(), is_solution(start, kinds), start.has_joins(joins)
  claim is_solution(result, kinds) and result.has_joins(joins)

  closest = closest_solution(table, kinds, orders.original(table.size()), keeping: [])
  if closest.has_joins(joins) { return closest }
  closest_solution(table, kinds, start, keeping: joins)
}

pub spec fn Hints.are_for(self, stone: Stone) -> Bool { is_unbroken(stone, @solution) }

// The order is a solution: the unbroken stone, with twins free to trade places.
spec fn is_unbroken(stone: Stone, order: Order) -> Bool {
  order.size() == stone.width()
    and every column, strip in order.strips { stone.are_twins(strip, column) }
}

// The two strips, or twins of theirs, stood side by side in the unbroken stone.
pub spec fn belong_together(stone: Stone, join: Join) -> Bool {
  join.left < stone.width() and join.right < stone.width() and any column in 1..stone.width() {
    stone.are_twins(join.left, column - 1) and stone.are_twins(join.right, column)
  }
}

// Some solution has all of the ties.
pub spec fn can_all_stand(stone: Stone, ties: [Join]) -> Bool {
  any solution: Order {
    is_unbroken(stone, solution) and every tie in ties { solution.are_joined(tie.left, tie.right) }
  }
}

// Returns each strip's kind, which is the first of its twins.
fn kinds_of(stone: Stone) -> List<Strip> {
  claim result.size == stone.width()
  claim every strip, kind in result { kind < stone.width() and stone.are_twins(strip, kind) }
  claim every strip, kind in result {
    every earlier in 0..kind { not stone.are_twins(strip, earlier) }
  }

  var kinds = List<Strip>()
  for strip in 0..stone.width() {
    var kind = 0
    while not stone.are_twins(strip, kind) { kind += 1 }
    kinds.push(kind)
  }

  kinds
}

// Finds a place in the stone for each run of strips on the table, the longest runs first. It passes
// over a place only if that would leave no solution with the joins that it has to keep.
fn closest_solution(table: Order, kinds: [Strip], start: Order, keeping: [Join]) -> Order {
  proved require kinds.size == table.size(), is_solution(start, kinds), start.has_joins(keeping)
  claim never panics
  claim is_solution(result, kinds) and result.has_joins(keeping)

  width = table.size()
  var solution = start, settled = Set<Strip>()
  for length in reverse 2..width + 1 {
    for home in 0..width - length + 1 {
      rivals = solution.strips[home..home + length]
      if rivals.any(strip => settled.has(strip)) { continue }
      for run in find_runs(table, kinds, kinds[home..home + length], settled) {
        tried = with_run_at(solution, run, home, kinds) else continue
        solution =
          solution_with(keeping, table, kinds, tried, fixed: settled.keys() + run) else continue
        settled.extend(run)
        break
      }
    }
  }

  solution
}

spec fn is_solution(order: Order, kinds: [Strip]) -> Bool {
  order.strips.size == kinds.size
    and every column, strip in order.strips { strip < kinds.size and kinds[strip] == kinds[column] }
}

// Finds neighbors on the table that are of the wanted kinds and aren't settled yet. They're listed
// by strip and not by column, so that moving a run doesn't change which one is picked.
fn find_runs(
  table: Order,
  kinds: [Strip],
  wanted: [Strip],
  settled: Set<Strip>,
) -> List<List<Strip>> {
  claim every run in result {
    run.size == wanted.size
      and every at, strip in run { strip < kinds.size and kinds[strip] == wanted[at] }
  }

  var runs = List<List<Strip>>()
  for first in 0..table.size() {
    start = table.column_of(first)
    if start + wanted.size > table.size() { continue }
    run = table.strips[start..start + wanted.size]
    if every at, strip in run { kinds[strip] == wanted[at] and not settled.has(strip) } {
      runs.push(run)
    }
  }

  runs
}

// Returns a column of the solution whose strip isn't yet joined to the one on its left. If it can,
// it picks a pair that the player hasn't made with twins either.
fn choose_gap(table: Order, solution: [Strip], kinds: [Strip]) -> Size {
  proved require kinds.size == table.size(),
    solution.size == table.size(),
    not table.has_in_a_row(solution)
  claim never panics
  claim 1 <= result < solution.size and not table.are_joined(solution[result - 1], solution[result])

  table_kinds = table.strips.map(strip => kinds[strip])
  var fallback: Size? = none
  for column in 1..solution.size {
    invariant fallback is not none
      or every at in 1..column { table.are_joined(solution[at - 1], solution[at]) }

    if table.are_joined(solution[column - 1], solution[column]) { continue }
    pair = kinds[column - 1..column + 1]
    if count_pairs(table_kinds, pair) < count_pairs(kinds, pair) { return column }
    if fallback is none { fallback = column }
  }

  fallback else panic("strips that are out of order lack some join")
}

// Returns the join's right strip, and all that's tied or correctly joined on its right. If that
// would include the left strip, it stops at the first wrong tie.
fn brought_along(table: Order, solution: Order, ties: [Join], join: Join) -> List<Strip> {
  proved require solution.size() == table.size(), solution.are_joined(join.left, join.right)
  claim never panics
  claim is_run_from(table, solution, result, join.right)
  claim are_distinct(result)
    and every strip in result { strip < table.size() and strip != join.left }

  prove solution.column_of(join.left) + 1 == solution.column_of(join.right)
  start = table.column_of(join.right)
  var end = end_of_run(table, solution, ties, start)
  if start < table.column_of(join.left) < end { end = end_of_run(table, solution, [], start) }
  group = copy table.strips[start..end]
  prove every at, strip in group {
    strip < table.size() and table.column_of(strip) == start + at
  }

  group
}

// Returns the first column after `start` whose strip is neither tied nor correctly joined to the
// one on its left.
fn end_of_run(table: Order, solution: Order, ties: [Join], start: Size) -> Size {
  require start < table.size()
  proved require solution.size() == table.size()
  claim start < result <= table.size()
  claim result == table.size()
    or not solution.are_joined(table.strips[result - 1], table.strips[result])

  // Correct joins alone never lead back to an earlier strip of the solution.
  claim if ties.is_empty() {
    every column in start..result {
      solution.column_of(table.strips[column]) >= solution.column_of(table.strips[start])
    }
  }

  for column in start + 1..table.size() {
    link = table.join_at(column)
    if not ties.has(link) and not solution.are_joined(link.left, link.right) { return column }
  }

  table.size()
}

fn count_pairs(kinds: [Strip], pair: [Strip]) -> Int {
  var count = 0
  for column in 1..kinds.size {
    if kinds[column - 1..column + 1] == pair { count += 1 }
  }

  count
}

proof fn twins_are_of_a_kind(stone: Stone, solution: Order, kinds: [Strip]) {
  require is_unbroken(stone, solution), kinds == kinds_of(stone)

  claim is_solution(solution, kinds)

  prove every column, strip in solution.strips { kinds[strip] == kinds[column] } by {
    prove stone.are_twins(strip, kinds[column]) and stone.are_twins(column, kinds[strip])
  }
}

// Each of the solution's joins that was on the table still is.
pub spec fn keeps_joins_of(solution: Order, was: Order, now: Order) -> Bool {
  every column in 1..solution.size() {
    (left, right) = (solution.strips[column - 1], solution.strips[column])
    not was.are_joined(left, right) or now.are_joined(left, right)
  }
}

// The strips' kinds are all that a hint takes from the stone, and they only say which are twins.
pub proof fn kinds_go_by_twins(a: Stone, b: Stone) {
  require a.has_same_twins_as(b)

  claim identical(kinds_of(a), kinds_of(b))
}
