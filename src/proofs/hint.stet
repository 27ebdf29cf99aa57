// The lemmas behind the rules that there's always a join to make, and that making it parts no
// right one.
part of hint

// A table with all of a solution's joins would be that solution, so there's always a hint to give.
proof fn some_join_is_missing(puzzle: Puzzle, solution: [Strip]) {
  require solution.size == puzzle.stone.width()
  require every column, strip in solution {
    0 <= strip < solution.size and puzzle.stone.are_twins(strip, column)
  }

  claim if puzzle.order.has_in_a_row(solution) { puzzle.is_arranged() }

  if puzzle.order.has_in_a_row(solution) {
    orders.joins_make_a_run(puzzle.order, solution, solution.size - 1)
    prove every column, strip in solution { puzzle.order.strips[column] == strip } by {
      orders.joins_make_a_run(puzzle.order, solution, column)
    }

    twins_in_place_are_arranged(puzzle)
  }
}

// The group stands on the table from this strip on, and doesn't end in one of the solution's joins.
spec fn is_run_from(table: Order, solution: Order, group: [Strip], first: Strip) -> Bool {
  first < table.size() and group.size > 0 and {
    start = table.column_of(first)
    end = start + group.size
    end <= table.size()
      and group == table.strips[start..end]
      and (end == table.size() or not solution.are_joined(table.strips[end - 1], table.strips[end]))
  }
}

// Moving such a group to its place makes the hint's join, and parts none of the solution's.
proof fn group_moves_whole(was: Order, now: Order, solution: Order, group: [Strip], join: Join) {
  require solution.size() == was.size(), solution.are_joined(join.left, join.right)
  require not was.are_joined(join.left, join.right), is_run_from(was, solution, group, join.right)
  require is_moved(was, now, group, :after, join.left)

  claim now.are_joined(join.left, join.right) and keeps_joins_of(solution, was, now)

  prove every column in 1..solution.size() {
    if was.are_joined(solution.strips[column - 1], solution.strips[column]) {
      now.are_joined(solution.strips[column - 1], solution.strips[column])
    }
  } by {
    spec left = solution.strips[column - 1]
    spec right = solution.strips[column]
    spec at = was.column_of(right) - was.column_of(join.right)
    prove solution.column_of(left) == column - 1 and solution.column_of(right) == column
    prove was.column_of(left) + 1 == was.column_of(right)

    // A join inside the group moves with it. Any other has neither of its strips in the group.
    if 0 < at < group.size {
      prove group[at - 1] == left and group[at] == right
      orders.group_is_joined(was, now, group, :after, join.left, at)
    } else {
      orders.bystanders_stay_joined(was, now, group, :after, join.left, left, right)
    }
  }
}
