// The solutions of a stone, and which of them a hint goes by.
//
// Twins give a stone several solutions, and a join is only right or wrong in one of them. `choose`
// picks one that the player is close to. It has `fit_ties` find any solution with the ties, and
// then has `place_runs` bring that one closer to the table.
part search, proofs/search

import ./order as orders { Join, Order, are_distinct }
import ./pieces { Pieces, Ties }
import ./stone { Stone, Strip }

// A solution is the unbroken stone, with twins free to trade places.
pub spec fn is_solution(stone: Stone, order: Order) -> Bool {
  order.size() == stone.width()
    and every column, strip in order.strips { stone.are_twins(strip, column) }
}

// Some solution has all of the ties.
pub spec fn can_all_stand(stone: Stone, ties: [Join]) -> Bool {
  any solution: Order {
    is_solution(stone, solution) and every tie in ties { solution.are_joined(tie.left, tie.right) }
  }
}

// Returns each strip's kind, which is the first of its twins.
pub fn kinds_of(stone: Stone) -> List<Strip> {
  claim result.size == stone.width()
  claim every strip, kind in result { kind < stone.width() and stone.are_twins(strip, kind) }
  claim every strip, kind in result {
    every earlier in 0..kind { not stone.are_twins(strip, earlier) }
  }

  claim every order: Order { fits_kinds(order, result) == is_solution(stone, order) }

  var kinds = List<Strip>()
  for strip in 0..stone.width() {
    var kind = 0
    while not stone.are_twins(strip, kind) { kind += 1 }
    kinds.push(kind)
  }

  kinds
}

// Each column holds a strip of the kind that was carved there. This is `is_solution` for the code
// below, which is given the kinds in place of the stone so that it can't go by a worn letter.
pub spec fn fits_kinds(order: Order, kinds: [Strip]) -> Bool {
  order.strips.size == kinds.size
    and every column, strip in order.strips { strip < kinds.size and kinds[strip] == kinds[column] }
}

pub spec fn fits_with_ties(order: Order, kinds: [Strip], joins: [Join]) -> Bool {
  fits_kinds(order, kinds) and every join in joins { order.are_joined(join.left, join.right) }
}

// Returns a solution with every tie if there is one, and otherwise with those that hints gave,
// which the previous hint's solution has. Among those, it favors the longest runs on the table.
pub fn choose(table: Order, kinds: [Strip], previous: Order, given: [Join], ties: [Join]) -> Order {
  proved require kinds.size == table.size(), fits_with_ties(previous, kinds, given)
  proved require table.has_joins(given), table.has_joins(ties)
  claim fits_with_ties(result, kinds, given)
  claim every goal: Order {
    if fits_with_ties(goal, kinds, given + ties) { result.has_joins(ties) }
  }

  (kept, start) = match fit_ties(given + ties, table, kinds, previous, fixed: []) {
    some(found) => (given + ties, found)
    none => (copy given, copy previous)
  }

  // The first try ignores the ties, so that the same table gets the same hint unless a tie is in
  // the way. It's also quick, since it has nothing to search for. Only if it parts a tie are the
  // runs placed again, with the ties kept.
  by_table_alone = place_runs(table, kinds, orders.original(table.size()), keeping: [])
  if by_table_alone.has_joins(kept) { return by_table_alone }
  place_runs(table, kinds, start, keeping: kept)
}

// Finds a place in the stone for each run of strips on the table, the longest runs first. It passes
// over a place only if that would leave no solution with the joins that it has to keep.
fn place_runs(table: Order, kinds: [Strip], start: Order, keeping: [Join]) -> Order {
  proved require kinds.size == table.size(), fits_kinds(start, kinds), start.has_joins(keeping)
  claim never panics
  claim fits_kinds(result, kinds) and result.has_joins(keeping)

  width = table.size()
  var solution = start, settled = Set<Strip>()
  for length in reverse 2..width + 1 {
    for home in 0..width - length + 1 {
      rivals = solution.strips[home..home + length]
      if rivals.any(strip => settled.has(strip)) { continue }
      for run in find_runs(table, kinds, kinds[home..home + length], settled) {
        tried = with_run_at(solution, run, home, kinds) else continue
        solution = fit_ties(keeping, table, kinds, tried, fixed: settled.keys() + run) else continue
        settled.extend(run)
        break
      }
    }
  }

  solution
}

// Finds neighbors on the table that are of the wanted kinds and aren't settled yet. They're listed
// by strip and not by column, so that moving a run doesn't change which one is picked.
fn find_runs(
  table: Order,
  kinds: [Strip],
  wanted: [Strip],
  settled: Set<Strip>,
) -> List<List<Strip>> {
  claim every run in result {
    run.size == wanted.size
      and every at, strip in run { strip < kinds.size and kinds[strip] == wanted[at] }
  }

  var runs = List<List<Strip>>()
  for first in 0..table.size() {
    start = table.column_of(first)
    if start + wanted.size > table.size() { continue }
    run = table.strips[start..start + wanted.size]
    if every at, strip in run { kinds[strip] == wanted[at] and not settled.has(strip) } {
      runs.push(run)
    }
  }

  runs
}

// The strips' kinds are all that a hint takes from the stone, and they only say which are twins.
pub proof fn kinds_go_by_twins(a: Stone, b: Stone) {
  require a.has_same_twins_as(b)

  claim identical(kinds_of(a), kinds_of(b))
}
