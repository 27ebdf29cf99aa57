// The solutions of a stone, and which of them a hint goes by.
//
// Twins give a stone several solutions, and a join is only right or wrong in one of them. `choose`
// picks one that the player is close to. It has `fit_ties` find any solution with the ties, and
// then has `place_runs` bring that one closer to the table.
part search, proofs/search, proofs/solutions

import ./order as orders { Join, Order, are_distinct }
import ./pieces { Pieces }
import ./stone { Stone, Strip }
import ./ties { Ties }

// A solution is the unbroken stone, with twins free to trade places.
pub spec fn is_solution(stone: Stone, order: Order) -> Bool {
  order.size() == stone.width()
    and every column, strip in order.strips { stone.are_twins(strip, column) }
}

// Some solution has all of the ties.
pub spec fn can_all_stand(stone: Stone, ties: Ties) -> Bool {
  any solution: Order {
    is_solution(stone, solution)
      and every tie in ties.all() { solution.are_joined(tie.left, tie.right) }
  }
}

// Returns each strip's kind, which is the first of its twins.
pub fn kinds_of(stone: Stone) -> List<Strip> {
  claim are_kinds_of(stone, result)
  claim every order: Order { fits_kinds(order, result) == is_solution(stone, order) } by {
    kinds_tell_solutions(stone, result, order)
  }

  var kinds = List<Strip>()
  for strip in 0..stone.width() {
    var kind = 0
    while not stone.are_twins(strip, kind) { kind += 1 }
    kinds.push(kind)
  }

  kinds
}

pub spec fn are_kinds_of(stone: Stone, kinds: [Strip]) -> Bool {
  kinds.size == stone.width() and every strip, kind in kinds {
    0 <= kind < stone.width()
      and stone.are_twins(strip, kind)
      and every earlier in 0..kind { not stone.are_twins(strip, earlier) }
  }
}

// Each column holds a strip of the kind that was carved there. This is `is_solution` for the code
// below, which is given the kinds in place of the stone so that it can't go by a worn letter.
pub spec fn fits_kinds(order: Order, kinds: [Strip]) -> Bool {
  order.strips.size == kinds.size
    and every column, strip in order.strips { strip < kinds.size and kinds[strip] == kinds[column] }
}

pub spec fn fits_with_ties(order: Order, kinds: [Strip], ties: Ties) -> Bool {
  fits_kinds(order, kinds) and every tie in ties.all() { order.are_joined(tie.left, tie.right) }
}

// Returns a solution with every tie if there is one, and otherwise with those that hints gave,
// which the previous hint's solution has. Among those, it favors the longest runs on the table.
pub fn choose(table: Order, kinds: [Strip], previous: Order, ties: Ties) -> Order {
  proved require kinds.size == table.size(), ties.hold_in(table)
  proved require fits_kinds(previous, kinds), previous.has_joins(ties.by_hint)
  claim fits_kinds(result, kinds) and result.has_joins(ties.by_hint)
  claim every goal: Order {
    if fits_with_ties(goal, kinds, ties) { ties.hold_in(result) }
  }

  (kept, start) = match fit_ties(table, kinds, copy previous, ties, pinned: []) {
    some(found) => (copy ties, found)
    none => (ties.hints_only(), copy previous)
  }

  // The first try ignores the ties, so that the same table gets the same hint unless a tie is in
  // the way. It's also quick, since it has nothing to search for. Only if it parts a tie are the
  // runs placed again, with the ties kept.
  by_table_alone = place_runs(table, kinds, orders.original(table.size()), Ties {})
  if kept.hold_in(by_table_alone) { return by_table_alone }
  place_runs(table, kinds, start, kept)
}

// Finds a place in the stone for each run of strips on the table, the longest runs first. It passes
// over a place only if that would leave no solution with the ties.
fn place_runs(table: Order, kinds: [Strip], start: Order, ties: Ties) -> Order {
  proved require kinds.size == table.size(), fits_with_ties(start, kinds, ties), ties.hold_in(table)
  claim never panics
  claim fits_with_ties(result, kinds, ties)

  width = table.size()
  var solution = start, settled = Set<Strip>()
  for length in reverse 2..width + 1 {
    for home in 0..width - length + 1 {
      rivals = solution.strips[home..home + length]
      if rivals.any(strip => settled.has(strip)) { continue }
      for run in find_runs(table, kinds, kinds[home..home + length], settled) {
        tried = with_run_at(solution, run, home, kinds) else continue
        solution = fit_ties(table, kinds, tried, ties, pinned: settled.keys() + run) else continue
        settled.extend(run)
        break
      }
    }
  }

  solution
}

// Finds neighbors on the table that are of the wanted kinds and aren't settled yet. They're listed
// by strip and not by column, so that moving a run doesn't change which one is picked.
fn find_runs(
  table: Order,
  kinds: [Strip],
  wanted: [Strip],
  settled: Set<Strip>,
) -> List<List<Strip>> {
  claim every run in result {
    run.size == wanted.size
      and every at, strip in run { strip < kinds.size and kinds[strip] == wanted[at] }
  }

  var runs = List<List<Strip>>()
  for first in 0..table.size() {
    start = table.column_of(first)
    if start + wanted.size > table.size() { continue }
    run = table.strips[start..start + wanted.size]
    if every at, strip in run { kinds[strip] == wanted[at] and not settled.has(strip) } {
      runs.push(run)
    }
  }

  runs
}
