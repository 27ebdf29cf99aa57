// The lemmas about kinds.
part of solutions

// Two strips are of a kind just when they're twins.
proof fn kinds_tell_solutions(stone: Stone, kinds: [Strip], order: Order) {
  require are_kinds_of(stone, kinds)

  claim fits_kinds(order, kinds) == is_solution(stone, order)

  if is_solution(stone, order) {
    prove every column, strip in order.strips { kinds[strip] == kinds[column] } by {
      prove stone.are_twins(strip, kinds[column]) and stone.are_twins(column, kinds[strip])
    }
  }
}

// The strips' kinds are all that a hint takes from the stone, and they only say which are twins.
pub proof fn kinds_go_by_twins(a: Stone, b: Stone) {
  require a.has_same_twins_as(b)

  claim identical(kinds_of(a), kinds_of(b))
}
